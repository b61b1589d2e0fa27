import random
import ./entry { Mark }
import ./scheme { Anchor, Counter }

fn outline() -> Scheme { Scheme.new([Counter { name: "clause", levels: 2 }]) }

// Every seventh entry is at the first level, and the others are at the second.
fn entries_from(first: Int, count: Size) -> List<Entry<Int>> {
  List.filled_by(count, offset => {
    value = first + offset
    Entry { slot: if value % 7 == 0 { 0 } else { 1 }, mark: :next, value }
  })
}

fn Tree.is_in_shape(self) -> Bool {
  match @body {
    :leaf(entries) => @height == 0 and @size == entries.size and @size <= leaf_capacity
    :branch(left, right) => {
      @height == max(left.height, right.height) + 1
        and (left.height - right.height).abs() <= 1
        and min(left.size, right.size) > 0
        and left.is_in_shape()
        and right.is_in_shape()
    }
  }
}

fn Tree.leaf_count(self) -> Int {
  if @body is :branch(left, right) { left.leaf_count() + right.leaf_count() } else { 1 }
}

test "splices of any size keep the order, the balance and the numbers" {
  var rng = random.new(each(0..10))
  scheme = outline()
  var tree = Tree<Int>.of([], scheme), plain = List<Entry<Int>>()
  for step in 0..40 {
    start = rng.below(plain.size + 1)
    end = start + rng.below(min(plain.size - start + 1, 1 << rng.below(11)))
    added = entries_from(step * 1000, rng.below(1 << rng.below(11)))
    plain = plain[..start] + added + plain[end..]
    tree.splice(start, end, added, scheme)
    expect tree.size == plain.size and tree.is_in_shape()
  }

  var clause = 0, subclause = 0
  for position, entry in plain {
    (clause, subclause) = if entry.slot == 0 { (clause + 1, 0) } else { (clause, subclause + 1) }
    expect tree.get(position) == entry
    expect tree.number_after(position + 1, 0, 0, scheme) == clause
    expect tree.number_after(position + 1, 1, 0, scheme) == subclause
  }
}

test "inserting at one end keeps the tree balanced" {
  is_at_top = each(true, false)
  scheme = outline()
  var tree = Tree<Int>.of([], scheme)
  for count in 0..2000 {
    position = if is_at_top { 0 } else { count }
    tree.splice(position, position, entries_from(count, 1), scheme)
  }

  expect tree.is_in_shape() and tree.height <= 8
}

test "leaves are merged as their entries are removed" {
  scheme = outline()
  var tree = Tree.of(entries_from(0, 64 * leaf_capacity), scheme)
  for kept in 1..=64 { tree.splice(kept, kept + leaf_capacity - 1, [], scheme) }

  expect tree.size == 64 and tree.leaf_count() <= 8
}

test "cutting and pasting keeps the balance, and doesn't leave a leaf for every few entries" {
  var rng = random.new(1)
  scheme = outline()
  var tree = Tree.of(entries_from(0, 64 * leaf_capacity), scheme)
  for _ in 0..3000 {
    start = rng.below(tree.size)
    moved = tree.cut(start, min(start + rng.below(1 << rng.below(8)), tree.size), scheme)
    to = rng.below(tree.size + 1)
    tree.splice(to, to, moved, scheme)
  }

  expect tree.size == 64 * leaf_capacity and tree.is_in_shape() and tree.leaf_count() <= 160
}

fn chapter(mark: Mark, sections: Size) -> List<Entry<Int>> {
  [Entry { slot: 0, mark, value: 0 }]
    + List.filled(sections, Entry { slot: 1, mark: :next, value: 0 })
}

fn Tree.is_listed(self, slot: Size) -> Bool {
  @spans(slot) is not none and not @omits_carried(slot)
}

// Expects that each subtree with a listed roster is searched just when it has the wanted label.
fn Lookup.expect_exact(edit self, tree: Tree<Int>, scheme: Scheme) {
  var walk = copy self
  for position in 0..tree.size { walk.visit(tree.get(position), scheme) }
  if tree.is_listed(@slot) {
    expect @may_match(tree, scheme) == (walk.found.size > @found.size)
  }

  if tree.body is :branch(left, right) {
    @expect_exact(left, scheme)
    @expect_exact(right, scheme)
  }

  self = walk
}

test "a roster rules out every label that its subtree lacks, after any edits" {
  var rng = random.new(each(0..6))
  scheme = outline()
  var tree = Tree<Int>.of([], scheme)
  for _ in 0..60 {
    var added =
      chapter(if rng.below(3) == 0 { :restart(rng.below(3)) } else { :next }, rng.below(20))
    if rng.below(4) == 0 {
      added.push(Entry { slot: 1, mark: :restart(rng.below(40)), value: 0 })
    }

    start = rng.below(tree.size + 1)
    tree.splice(start, min(start + rng.below(4), tree.size), added, scheme)
  }

  expect tree.is_listed(1)
  for _ in 0..30 {
    wanted = [rng.below(8), rng.below(40)]
    var lookup = Lookup { slot: 1, wanted, shown: scheme.slots[1].shown, numbers: [0, 0] }
    lookup.expect_exact(tree, scheme)
  }
}

test "a restart gives a roster to the labels that show it, even if they're leaves away" {
  empty_chapters = List.filled(4 * leaf_capacity, 0).flat_map(_ => chapter(:next, 0))
  volume = chapter(:restart(1), 0) + empty_chapters + chapter(:next, 3)
  expect Tree.of(volume + volume, outline()).spans(1)?.size == 1
}

test "a tree whose labels only rise has no rosters" {
  expect Tree.of(entries_from(0, 1000), outline()).rosters.is_empty()
}

test "a rising subtree is listed with its sibling only if it's quick to walk" {
  scheme = outline()
  size = each(max_walk, max_walk + 1)
  restarted = Tree.of(chapter(:restart(1), max_walk - 1), scheme)
  rising = Tree.of(chapter(:next, size - 1), scheme)
  expect (joined_roster(restarted, rising, 1, scheme) is :too_long) == (size > max_walk)
}

test "a roster that omits carried labels is kept only while their count rises" {
  scheme = outline()
  is_rising = each(true, false)
  entries = List.filled_by(600, index => entry_in(1, :restart(2 * index)))
  tree = Tree.of(if is_rising { entries } else { entries.reversed() }, scheme)
  expect tree.omits_carried(1) == is_rising and not tree.is_listed(1)
}

// What makes a part's labels repeat.
type Repeat = restart | restart_within_a_volume | reset_by_a_volume

// README.md promises this many.
type RunCount = Int where 1 <= it <= 128

// The slots are a volume, a chapter and a section.
fn Repeat.scheme(self) -> Scheme {
  volume = Anchor { counter: "volume" }
  Scheme.new([
    Counter { name: "volume" },
    match self {
      :restart => Counter { name: "clause", levels: 2 }
      :restart_within_a_volume => Counter { name: "clause", levels: 2, within: volume }
      :reset_by_a_volume => Counter { name: "clause", levels: 2, reset_by: [volume] }
    },
  ])
}

fn entry_in(slot: Size, mark: Mark = :next) -> Entry<Int> { Entry { slot, mark, value: 0 } }

// Returns a part whose sections are in this many runs. Each begins at a new chapter or a restart.
fn Repeat.part(self, runs: RunCount, edit rng: random.Rng) -> List<Entry<Int>> {
  var entries = List<Entry<Int>>()
  entries.push(if self is :reset_by_a_volume { entry_in(0) } else { entry_in(1, :restart(1)) })
  rarity = 1 << rng.below(8)
  for run in 0..runs {
    entries.push(if rng.below(rarity) == 1 { entry_in(2, :restart(10 * run)) } else { entry_in(1) })
    entries.grow_by(1 + rng.below(2), entry_in(2))
  }

  entries
}

test "a part that's short enough to list stays listed, however its repeats fall in the tree" (
  repeat: Repeat,
  runs: RunCount,
  seed: u32,
) {
  var rng = random.new(seed)
  scheme = repeat.scheme()
  part = repeat.part(runs, edit rng)
  offset = rng.below(part.size)
  var tree = Tree.of(List.filled_by(2000, index => part[(offset + index) % part.size]), scheme)
  expect tree.is_listed(2)

  // Another repeat, at the start of one that's there, moves the boundaries of the subtrees.
  position = part.size - offset
  tree.splice(position, position, part, scheme)
  expect tree.is_listed(2)
}

// Returns how many subtrees a search enters and finds nothing in.
fn Lookup.count_wasted(edit self, tree: Tree<Int>, scheme: Scheme) -> Int {
  found_before = @found.size
  is_entered = @may_match(tree, scheme)
  var wasted = 0
  if is_entered and tree.body is :branch(left, right) {
    wasted += @count_wasted(left, scheme)
    wasted += @count_wasted(right, scheme)
  } else {
    @search(tree, scheme)
  }

  if is_entered and @found.size == found_before { wasted + 1 } else { wasted }
}

// The slots are a volume, three levels of clause and a figure.
fn Repeat.deep_scheme(self, figure_level: Int) -> Scheme {
  volume = Anchor { counter: "volume" }
  clause = Counter { name: "clause", levels: 3 }
  Scheme.new([
    Counter { name: "volume" },
    match self {
      :restart => clause
      :restart_within_a_volume => Counter { ..clause, within: volume }
      :reset_by_a_volume => Counter { ..clause, reset_by: [volume] }
    },
    Counter { name: "figure", within: Anchor { counter: "clause", level: figure_level } },
  ])
}

// Repeats a random volume. Each slot that has a stride carries its numbers on through the whole
// document, in steps of that size. If `has_repeats`, some labels show such a slot between its reset
// and its restart, and some resets begin it again at 1. Otherwise an item may have long prose.
fn carrying_on(
  scheme: Scheme,
  strides: [Int],
  has_repeats: Bool,
  edit rng: random.Rng,
) -> List<Entry<Int>> {
  volume = [0, 1] + List.filled_by(rng.below(24), _ => 1 + rng.below(4))
  begins_again = volume.map(_ => has_repeats and rng.below(3) == 0)
  paragraphs = if not has_repeats and rng.below(2) == 0 { 2 * max_walk } else { 0 }
  long_item = rng.below(volume.size)

  var entries = List<Entry<Int>>(), numbers = List.filled(5, 0), counts = List.filled(5, 0)
  var is_carrying = List.filled(5, false)
  while entries.size < 20_000 {
    for index, slot in volume {
      skips_a_count = scheme.slots[slot].shown.any(
        shown => shown != slot and strides[shown] > 0 and numbers[shown] == 0
      )
      if skips_a_count and not has_repeats { continue }

      if numbers[slot] == 0 or index == 1 {
        is_carrying[slot] = strides[slot] > 0 and not begins_again[index]
      }

      var number = if index == 1 { 1 } else { numbers[slot] + 1 }
      if is_carrying[slot] {
        counts[slot] += strides[slot]
        number = counts[slot]
      }

      entry = entry_in(slot, if number == numbers[slot] + 1 { :next } else { :restart(number) })
      entries.push(entry)
      for other, edit held in numbers { held = entry.effect_on(other, scheme).applied_to(held) }
      if index == long_item { entries.grow_by(paragraphs, entry_in(3, :unnumbered)) }
    }
  }

  entries
}

// Looks up a slot's labels, with some of their numbers changed to low ones.
fn expect_direct_lookups(tree: Tree<Int>, slot: Size, scheme: Scheme, edit rng: random.Rng) {
  for _ in 0..20 {
    position = tree.first(:item, slot, rng.below(tree.size), scheme) else continue
    label = tree.label(position, scheme) else panic("the item is numbered")
    wanted = label.map(number => if rng.below(2) == 0 { number } else { rng.below(4) })
    shown = scheme.slots[slot].shown
    var lookup = Lookup { slot, wanted, shown, numbers: List.filled(shown.size, 0) }
    wasted = lookup.count_wasted(tree, scheme)
    expect wasted <= 3 * tree.height * (lookup.found.size + 1)
  }
}

test "where numbering carries on, a lookup strays from what it finds by just a few paths" (
  repeat: Repeat,
  has_repeats: Bool,
  seed: u32,
) {
  set_time_limit(120s)

  var rng = random.new(seed)
  scheme = repeat.deep_scheme(1 + rng.below(3))
  strides = [0] + List.filled_by(4, _ => [0, 0, 1, 10][rng.below(4)])
  tree = Tree.of(carrying_on(scheme, strides, has_repeats, edit rng), scheme)
  for index, slot in scheme.slots {
    // The other slots' labels only repeat, and one of the limits on lookups may apply to them.
    if slot.shown.any(shown => strides[shown] > 0) {
      expect_direct_lookups(tree, index, scheme, edit rng)
    }
  }
}
