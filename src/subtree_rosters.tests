// Checks which subtrees list their labels.
import random
import ./samples { Repeat, chapter_with, entries_from, entry_in, outline }

test "a restart gives a roster to the labels that show it, even if they're leaves away" {
  empty_chapters = List.filled(4 * leaf_capacity, entry_in(0))
  volume = [entry_in(0, :restart(1))] + empty_chapters + chapter_with(3)
  expect Tree.of(volume + volume, outline()).listing(1)?.runs.size == 1
}

test "a tree whose labels only rise has no rosters" {
  expect Tree.of(entries_from(0, 1000), outline()).rosters.is_empty()
}

test "a rising subtree is listed with its sibling only if it's quick to walk" {
  scheme = outline()
  size = each(max_walk, max_walk + 1)
  restarted = Tree.of(chapter_with(max_walk - 1, :restart(1)), scheme)
  rising = Tree.of(chapter_with(size - 1), scheme)
  expect (joined_roster(restarted, rising, 1, scheme) is :too_long) == (size > max_walk)
}

test "a roster that omits carried labels is kept only while their count rises" {
  scheme = outline()
  is_rising = each(true, false)
  entries = List.filled_by(600, index => entry_in(1, :restart(2 * index)))
  tree = Tree.of(if is_rising { entries } else { entries.reversed() }, scheme)
  expect tree.omits_carried(1) == is_rising and not tree.is_listed(1)
}

// README.md promises this many.
type RunCount = Int where 1 <= it <= 128

// Returns a part whose sections are in this many runs. Each begins at a new chapter or a restart.
fn Repeat.part(self, runs: RunCount, edit rng: random.Rng) -> List<Entry<Int>> {
  var entries = List<Entry<Int>>()
  entries.push(if self is :reset_by_a_volume { entry_in(0) } else { entry_in(1, :restart(1)) })
  rarity = 1 << rng.below(8)
  for run in 0..runs {
    entries.push(if rng.below(rarity) == 1 { entry_in(2, :restart(10 * run)) } else { entry_in(1) })
    entries.grow_by(1 + rng.below(2), entry_in(2))
  }

  entries
}

test "a part that's short enough to list stays listed, however its repeats fall in the tree" (
  repeat: Repeat,
  runs: RunCount,
  seed: u32,
) {
  var rng = random.new(seed)
  scheme = repeat.scheme(levels: 2)
  part = repeat.part(runs, edit rng)
  offset = rng.below(part.size)
  var tree = Tree.of(List.filled_by(2000, index => part[(offset + index) % part.size]), scheme)
  expect tree.is_listed(2)

  // Another repeat, at the start of one that's there, moves the boundaries of the subtrees.
  position = part.size - offset
  tree.splice(position, position, part, scheme)
  expect tree.is_listed(2)
}
