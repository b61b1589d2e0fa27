// Checks which subtrees a lookup enters. What it finds is proved.
import random
import ./entry { Mark }
import ./samples { Repeat, chapter_with, entry_in, outline }
import ./scheme { Anchor, Counter }

// Expects that each subtree with a listed roster is searched just when it has the wanted label.
fn Lookup.expect_exact(edit self, tree: Tree<Int>, scheme: Scheme) {
  var walk = copy self
  for position in 0..tree.size { walk.visit(tree.get(position), scheme) }
  if tree.is_listed(@slot) {
    expect @may_match(tree, scheme) == (walk.found.size > @found.size)
  }

  if tree.body is :branch(left, right) {
    @expect_exact(left, scheme)
    @expect_exact(right, scheme)
  }

  self = walk
}

test "a roster rules out every label that its subtree lacks, after any edits" {
  var rng = random.new(each(0..6))
  scheme = outline()
  var tree = Tree<Int>.of([], scheme)
  for _ in 0..60 {
    mark: Mark = if rng.below(3) == 0 { :restart(rng.below(3)) } else { :next }
    var added = chapter_with(rng.below(20), mark)
    if rng.below(4) == 0 { added.push(entry_in(1, :restart(rng.below(40)))) }

    start = rng.below(tree.size + 1)
    tree.splice(start, min(start + rng.below(4), tree.size), added, scheme)
  }

  expect tree.is_listed(1)
  for _ in 0..30 {
    wanted = [rng.below(8), rng.below(40)]
    var lookup = Lookup { slot: 1, wanted, shown: scheme.slots[1].shown, numbers: [0, 0] }
    lookup.expect_exact(tree, scheme)
  }
}

// Returns how many subtrees a search enters and finds nothing in.
fn Lookup.count_wasted(edit self, tree: Tree<Int>, scheme: Scheme) -> Int {
  found_before = @found.size
  is_entered = @may_match(tree, scheme)
  var wasted = 0
  if is_entered and tree.body is :branch(left, right) {
    wasted += @count_wasted(left, scheme)
    wasted += @count_wasted(right, scheme)
  } else {
    @search(tree, scheme)
  }

  if is_entered and @found.size == found_before { wasted + 1 } else { wasted }
}

// One item of a volume that's repeated.
type Heading {
  slot: Size,
  // Whether it's the volume's first clause, which is 1 unless its count carries on.
  is_first_clause: Bool,
  // Whether it begins again at 1 after a reset, even though its slot's count carries on elsewhere.
  begins_again: Bool,
  // How many unnumbered items follow it.
  paragraphs: Size = 0,
}

// The slots are a volume, three levels of clause and a figure. If `has_repeats`, some headings
// begin again. Otherwise one of them may be followed by too much prose for a roster to walk.
fn random_volume(has_repeats: Bool, edit rng: random.Rng) -> List<Heading> {
  slots = [0, 1] + List.filled_by(rng.below(24), _ => 1 + rng.below(4))
  var volume = List.filled_by(slots.size, index => Heading {
    slot: slots[index],
    is_first_clause: index == 1,
    begins_again: has_repeats and rng.below(3) == 0,
  })

  paragraphs = if not has_repeats and rng.below(2) == 0 { 2 * max_walk } else { 0 }
  volume[rng.below(volume.size)].paragraphs = paragraphs
  volume
}

// Where one slot's numbering has got to.
type Count {
  // How far it steps as it carries on through the whole document, or 0 if it doesn't carry on.
  stride: Int,
  // The slot's number now, and the last one that was carried on, which resets leave alone.
  number: Int = 0,
  carried: Int = 0,
  is_carrying: Bool = false,
}

// Whether it has been reset, and hasn't yet carried on. A label that shows it then repeats.
fn Count.is_skipped(self) -> Bool { @stride > 0 and @number == 0 }

// Returns the mark that gives a heading in this slot its number.
fn Count.next_mark(edit self, heading: Heading) -> Mark {
  if @number == 0 or heading.is_first_clause {
    @is_carrying = @stride > 0 and not heading.begins_again
  }

  var wanted = if heading.is_first_clause { 1 } else { @number + 1 }
  if @is_carrying {
    @carried += @stride
    wanted = @carried
  }

  if wanted == @number + 1 { :next } else { :restart(wanted) }
}

// Repeats a random volume, while each slot that has a stride carries its numbers on. Unless
// `has_repeats`, it leaves out the headings whose labels would show a skipped count.
fn carrying_on(
  scheme: Scheme,
  strides: [Int],
  has_repeats: Bool,
  edit rng: random.Rng,
) -> List<Entry<Int>> {
  volume = random_volume(has_repeats, edit rng)
  var entries = List<Entry<Int>>(), counts = strides.map(stride => Count { stride })
  while entries.size < 20_000 {
    for heading in volume {
      shown = scheme.slots[heading.slot].shown
      if not has_repeats and shown[..shown.size - 1].any(slot => counts[slot].is_skipped()) {
        continue
      }

      entry = entry_in(heading.slot, counts[heading.slot].next_mark(heading))
      entries.push(entry)
      entries.grow_by(heading.paragraphs, entry_in(3, :unnumbered))
      for slot, edit count in counts {
        count.number = entry.effect_on(slot, scheme).applied_to(count.number)
      }
    }
  }

  entries
}

// Looks up a slot's labels, with some of their numbers changed to low ones.
fn expect_direct_lookups(tree: Tree<Int>, slot: Size, scheme: Scheme, edit rng: random.Rng) {
  for _ in 0..20 {
    position = tree.first(:item, slot, rng.below(tree.size), scheme) else continue
    label = tree.label(position, scheme) else panic("the item is numbered")
    wanted = label.map(number => if rng.below(2) == 0 { number } else { rng.below(4) })
    shown = scheme.slots[slot].shown
    var lookup = Lookup { slot, wanted, shown, numbers: List.filled(shown.size, 0) }
    wasted = lookup.count_wasted(tree, scheme)
    expect wasted <= 3 * tree.height * (lookup.found.size + 1)
  }
}

test "where numbering carries on, a lookup strays from what it finds by just a few paths" (
  repeat: Repeat,
  has_repeats: Bool,
  seed: u32,
) {
  set_time_limit(120s)

  var rng = random.new(seed)
  within = Anchor { counter: "clause", level: 1 + rng.below(3) }
  scheme = repeat.scheme(3, [Counter { name: "figure", within }])
  strides = [0] + List.filled_by(4, _ => [0, 0, 1, 10][rng.below(4)])
  tree = Tree.of(carrying_on(scheme, strides, has_repeats, edit rng), scheme)
  for index, slot in scheme.slots {
    // The other slots' labels only repeat, and one of the limits on lookups may apply to them.
    if slot.shown.any(shown => strides[shown] > 0) {
      expect_direct_lookups(tree, index, scheme, edit rng)
    }
  }
}
