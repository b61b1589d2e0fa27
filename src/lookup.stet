// Finds the entries that bear a label, and skips each subtree whose tallies rule the label out.
part of tree

// A lookup that has got as far as `position`.
type Lookup {
  // The slot of the entries to find, and the numbers that their label has.
  slot: Size,
  wanted: [Int],
  // The slots that the label shows, and their numbers at this position.
  shown: [Size],
  numbers: List<Int>,
  position: Size = 0,
  found: List<Size> = [],
}

// Returns the positions of a slot's numbered entries whose label has these numbers, in order.
pub fn Tree.find(self, slot: Size, wanted: [Int], scheme: Scheme) -> List<Size> {
  shown = scheme.slots[slot].shown
  var lookup = Lookup { slot, wanted, shown, numbers: List.filled(shown.size, 0) }
  lookup.search(self, scheme)
  lookup.found
}

fn Lookup.search<T: Owned>(edit self, tree: Tree<T>, scheme: Scheme) {
  if not @may_match(tree.tallies) { return @skip(tree) }

  match tree.body {
    :leaf(entries) => for entry in entries { @visit(entry, scheme) }
    :branch(left, right) => {
      @search(left, scheme)
      @search(right, scheme)
    }
  }
}

fn Lookup.may_match(self, tallies: [Tally]) -> Bool {
  for index, slot in @shown {
    if not tallies[slot].may_reach(@numbers[index], @wanted[index]) { return false }
  }

  tallies[@slot].has(:item)
}

fn Lookup.skip<T: Owned>(edit self, tree: Tree<T>) {
  for index, slot in @shown {
    @numbers[index] = tree.tallies[slot].applied_to(@numbers[index])
  }

  @position += tree.size
}

fn Lookup.visit<T: Owned>(edit self, entry: Entry<T>, scheme: Scheme) {
  for index, slot in @shown {
    @numbers[index] = entry.effect_on(slot, scheme).applied_to(@numbers[index])
  }

  if entry.slot == @slot and entry.mark is not :unnumbered and @numbers == @wanted {
    @found.push(@position)
  }

  @position += 1
}
