part of tree

proof fn branch_sums_up<T: Owned>(left: Tree<T>, right: Tree<T>, slot: Int, scheme: Scheme) {
  require left.is_sound(scheme), right.is_sound(scheme), 0 <= slot < scheme.slots.size
  claim if left.tallies[slot].then(right.tallies[slot]) returns joined {
    joined.sums_up(effects(left.entries() + right.entries(), slot, scheme))
  }

  first = effects(left.entries(), slot, scheme)
  second = effects(right.entries(), slot, scheme)
  joined_tally_sums_up(left.tallies[slot], right.tallies[slot], first, second)
}

proof fn skips_left<T: Owned>(
  left: Tree<T>,
  right: Tree<T>,
  count: Int,
  slot: Int,
  before: Int,
  scheme: Scheme,
) {
  require left.is_sound(scheme), left.size <= count <= left.size + right.size
  require Int.min_value() <= before <= Int.max_value()
  claim if 0 <= slot < left.tallies.size {
    if left.tallies[slot].applied_to(before) returns middle {
      counted(effects(left.entries() + right.entries(), slot, scheme)[..count], before)
        == counted(effects(right.entries(), slot, scheme)[..count - left.size], middle)
    }
  }

  if 0 <= slot < left.tallies.size {
    first = effects(left.entries(), slot, scheme)
    second = effects(right.entries(), slot, scheme)[..count - left.size]
    prove effects(left.entries() + right.entries(), slot, scheme)[..count] == first + second
    tally_counts(left.tallies[slot], first, before)
  }
}
