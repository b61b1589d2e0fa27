// Finds the entries that bear a label, and skips each subtree whose tallies or roster rule the
// label out.
part of tree

// A lookup that has got as far as `position`.
type Lookup {
  // The slot of the entries to find, and the numbers that their label has.
  slot: Size,
  wanted: [Int],
  // The slots that the label shows, and their numbers at this position.
  shown: [Size],
  numbers: List<Int>,
  position: Size = 0,
  found: List<Size> = [],
}
  claim @wanted.size == @shown.size and @numbers.size == @shown.size
  claim every number in @numbers { number >= 0 }

// Returns the positions of a slot's numbered entries whose label has these numbers, in order.
pub fn Tree.find(self, slot: Size, wanted: [Int], scheme: Scheme) -> List<Size> {
  proved require @is_sound(scheme), scheme.shown_by(slot).size == wanted.size
  claim is_rising_below(result, @size)
  claim every position, entry in @entries() {
    result.has(position)
      == (entry.slot == slot and counted_label(@entries(), position, scheme) == wanted)
  }

  shown = scheme.slots[slot].shown
  var lookup = Lookup { slot, wanted, shown, numbers: List.filled(shown.size, 0) }
  lookup.search(self, scheme)
  lookup.found
}

fn Lookup.search<T: Owned>(edit self, tree: Tree<T>, scheme: Scheme) {
  proved require tree.is_sound(scheme), is_rising_below(@found, @position)
  proved require @shown == scheme.shown_by(@slot)
  claim @has_passed(old self, tree.entries(), scheme)

  if not @may_match(tree, scheme) { return @skip(tree, scheme) }

  match tree.body {
    :leaf(entries) => for index, entry in entries {
      spec midway = self
      @visit(entry, scheme)
      proof passes_both(old self, midway, self, entries[..index], [entry], scheme)
    }
    :branch(left, right) => {
      @search(left, scheme)
      spec midway = self
      @search(right, scheme)
      proof passes_both(old self, midway, self, left.entries(), right.entries(), scheme)
    }
  }
}

// Returns false only if no entry of the subtree bears the label. There are four ways to tell.
fn Lookup.may_match<T: Owned>(self, tree: Tree<T>, scheme: Scheme) -> Bool {
  proved require tree.is_sound(scheme), @shown == scheme.shown_by(@slot)
  claim result or @matches_none(tree.entries(), scheme)

  for index, slot in @shown {
    tally = tree.tallies[slot]

    // 1. One of the label's numbers is outside its slot's ranges. That's enough while labels only
    // rise.
    if not tally.may_reach(@numbers[index], @wanted[index]) {
      proof unreached_number_rules_out(self, tree, index, scheme)
      return false
    }

    // 2. The label has a 0 before its last number, as 2.0.1 does, and no label here shows that 0.
    // Every reset puts 0 in range, but a label seldom shows it, since that takes a skipped level or
    // a restart at 0.
    if @wanted[index] == 0 and slot != @slot and not tally.may_show_zero(@numbers[index]) {
      proof unshown_zero_rules_out(self, tree, index, scheme)
      return false
    }
  }

  // 3. The label ends in 0, and no item here restarts at 0. Resets put that in range too.
  if @wanted.last() == 0 and not tree.tallies[@slot].has(:zero) {
    // An item that counts on is at least 1.
    proof missing_zero_rules_out(self, tree, scheme)
    return false
  }

  // 4. The roster doesn't list the label, and can't have omitted it. This is for labels that
  // repeat, where each number may be in range though no item has them all.
  listing = tree.listing(@slot) else return true
  if listing.omits_carried and @may_be_carried(tree) { return true }
  proof missing_key_rules_out(self, listing, tree, scheme)
  listing.may_have(@numbers, @wanted)
}

// Returns false only if none of the label's numbers is carried anywhere in the subtree.
fn Lookup.may_be_carried<T: Owned>(self, tree: Tree<T>) -> Bool {
  claim result or @carries_none(tree)

  for index, slot in @shown {
    if tree.tallies[slot].may_carry(@wanted[index]) { return true }
  }

  false
}

fn Lookup.skip<T: Owned>(edit self, tree: Tree<T>, scheme: Scheme) {
  proved require tree.is_sound(scheme), is_rising_below(@found, @position)
  proved require @matches_none(tree.entries(), scheme)
  claim @has_passed(old self, tree.entries(), scheme)

  for index, slot in @shown {
    tally = tree.tallies[slot]
    proof tally_counts(tally, effects(tree.entries(), slot, scheme), @numbers[index])
    @numbers[index] = tally.applied_to(@numbers[index])
  }

  @position += tree.size
}

fn Lookup.visit<T: Owned>(edit self, entry: Entry<T>, scheme: Scheme) {
  proved require is_rising_below(@found, @position)
  claim @has_passed(old self, [entry], scheme)

  for index, slot in @shown {
    @numbers[index] = entry.effect_on(slot, scheme).applied_to(@numbers[index])
  }

  if entry.slot == @slot and entry.mark is not :unnumbered and @numbers == @wanted {
    @found.push(@position)
  }

  @position += 1
}
