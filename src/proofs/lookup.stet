part of tree

// One of the lookup's numbers, as it would be after these entries.
spec fn Lookup.number_after<T: Owned>(
  self,
  index: Int,
  entries: [Entry<T>],
  scheme: Scheme,
) -> Int {
  require 0 <= index < @shown.size

  counted(effects(entries, @shown[index], scheme), @numbers[index])
}

// Whether the lookup should find the entry at this offset, if these are the entries ahead of it.
spec fn Lookup.matches<T: Owned>(self, entries: [Entry<T>], offset: Int, scheme: Scheme) -> Bool {
  entry = entries.get(offset) else return false
  entry.slot == @slot and entry.mark is not :unnumbered and every index, number in @wanted {
    @number_after(index, entries[..offset + 1], scheme) == number
  }
}

spec fn Lookup.matches_none<T: Owned>(self, entries: [Entry<T>], scheme: Scheme) -> Bool {
  every offset in 0..entries.size { not @matches(entries, offset, scheme) }
}

// Whether this is what the lookup `before` should be once it has gone past these entries.
spec fn Lookup.has_passed<T: Owned>(
  self,
  before: Lookup,
  entries: [Entry<T>],
  scheme: Scheme,
) -> Bool {
  @slot == before.slot
    and @wanted == before.wanted
    and @shown == before.shown
    and @position == before.position + entries.size
    and is_rising_below(@found, @position)
    and (every index, number in @numbers { number == before.number_after(index, entries, scheme) })
    and every position in 0..@position {
      @found.has(position)
        == if position < before.position {
          before.found.has(position)
        } else {
          before.matches(entries, position - before.position, scheme)
        }
    }
}

proof fn numbers_carry_on<T: Owned>(
  before: Lookup,
  midway: Lookup,
  first: [Entry<T>],
  second: [Entry<T>],
  scheme: Scheme,
) {
  require midway.has_passed(before, first, scheme)
  claim every index in 0..before.shown.size {
    before.number_after(index, first + second, scheme) == midway.number_after(index, second, scheme)
  }
}

proof fn passes_both<T: Owned>(
  before: Lookup,
  midway: Lookup,
  after: Lookup,
  first: [Entry<T>],
  second: [Entry<T>],
  scheme: Scheme,
) {
  require midway.has_passed(before, first, scheme), after.has_passed(midway, second, scheme)
  claim after.has_passed(before, first + second, scheme)

  both = first + second
  numbers_carry_on(before, midway, first, second, scheme)

  prove every offset in first.size..both.size {
    before.matches(both, offset, scheme) == midway.matches(second, offset - first.size, scheme)
  } by {
    more = second[..offset - first.size + 1]
    numbers_carry_on(before, midway, first, more, scheme)
  }
}

proof fn unreached_number_rules_out<T: Owned>(
  lookup: Lookup,
  tree: Tree<T>,
  index: Int,
  scheme: Scheme,
) {
  require tree.is_sound(scheme),
    0 <= index < lookup.shown.size,
    lookup.shown[index] < tree.tallies.size

  spec slot = lookup.shown[index]
  spec tally = tree.tallies[slot]

  require tally.may_reach(lookup.numbers[index], lookup.wanted[index]) returns _
  require not tally.may_reach(lookup.numbers[index], lookup.wanted[index])

  claim lookup.matches_none(tree.entries(), scheme)

  entries = tree.entries()
  prove every offset in 0..entries.size { not lookup.matches(entries, offset, scheme) } by {
    tally_misses_no_number(
      tally,
      effects(entries, slot, scheme),
      lookup.numbers[index],
      lookup.wanted[index],
      offset + 1,
    )
  }
}

proof fn unshown_zero_rules_out<T: Owned>(
  lookup: Lookup,
  tree: Tree<T>,
  index: Int,
  scheme: Scheme,
) {
  require tree.is_sound(scheme), lookup.shown == scheme.shown_by(lookup.slot)
  require 0 <= index < lookup.shown.size, lookup.shown[index] < tree.tallies.size

  spec slot = lookup.shown[index]
  spec tally = tree.tallies[slot]

  require slot != lookup.slot, lookup.wanted[index] == 0
  require not tally.may_show_zero(lookup.numbers[index])

  claim lookup.matches_none(tree.entries(), scheme)

  entries = tree.entries()
  prove every offset in 0..entries.size { not lookup.matches(entries, offset, scheme) } by {
    tally_misses_no_zero(tally, effects(entries, slot, scheme), lookup.numbers[index], offset + 1)
  }
}

// Numbers are never negative, so an item that advances its number doesn't bear 0.
proof fn missing_zero_rules_out<T: Owned>(lookup: Lookup, tree: Tree<T>, scheme: Scheme) {
  require lookup.shown == scheme.shown_by(lookup.slot), lookup.wanted.last() == 0
  require not happens(:zero, effects(tree.entries(), lookup.slot, scheme))
  claim lookup.matches_none(tree.entries(), scheme)
}

spec fn Lookup.carries_none<T: Owned>(self, tree: Tree<T>) -> Bool {
  every index, slot in @shown {
    tree.tallies.get(slot) is some(tally) and not tally.may_carry(@wanted[index])
  }
}

proof fn missing_key_rules_out<T: Owned>(
  lookup: Lookup,
  listing: Listing,
  tree: Tree<T>,
  scheme: Scheme,
) {
  spec entries = tree.entries()

  require tree.is_sound(scheme), lookup.shown == scheme.shown_by(lookup.slot)
  require listing.is_true_of(entries, lookup.slot, scheme)
  require not listing.omits_carried or lookup.carries_none(tree)

  claim listing.has_key(lookup.numbers, lookup.wanted) or lookup.matches_none(entries, scheme)

  prove every offset in 0..entries.size {
    if lookup.matches(entries, offset, scheme) { listing.has_key(lookup.numbers, lookup.wanted) }
  } by {
    listed_label_is_had(
      listing, entries, lookup.slot, offset, lookup.numbers, lookup.wanted, scheme,
    )
    prove every index, slot in lookup.shown {
      if listing.omits_carried {
        origin_after(effects(entries[..offset + 1], slot, scheme)) is not :carried
      }
    } by {
      tally_misses_no_carried_number(
        tree.tallies[slot],
        effects(entries, slot, scheme),
        lookup.numbers[index],
        offset + 1,
      )
    }
  }
}
