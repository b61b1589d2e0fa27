part of tally

pub proof fn counts_in_two_parts(first: [Effect], second: [Effect], before: Int) {
  claim counted(first + second, before) == counted(second, counted(first, before))

  if second.size > 0 {
    counts_in_two_parts(first, second[..second.size - 1], before)
  }
}

// A difference in the number before a segment lasts until the segment pins it.
pub proof fn offset_lasts_until_pinned(effects: [Effect], before: Int) {
  claim counted(effects, before)
    == counted(effects, 0) + if happens(:pin, effects) { 0 } else { before }

  if effects.size > 0 {
    offset_lasts_until_pinned(effects[..effects.size - 1], before)
  }
}

pub proof fn origin_is_the_latest(first: [Effect], second: [Effect]) {
  claim origin_after(first + second)
    == if happens(:pin, second) { origin_after(second) } else { origin_after(first) }

  if second.size > 0 { origin_is_the_latest(first, second[..second.size - 1]) }
}

pub proof fn joined_tally_sums_up(left: Tally, right: Tally, first: [Effect], second: [Effect]) {
  require left.sums_up(first), right.sums_up(second)
  claim if left.then(right) returns joined { joined.sums_up(first + second) }

  if left.then(right) returns joined {
    both = first + second
    offset_lasts_until_pinned(second, counted(first, 0))
    origin_is_the_latest(first, second)
    prove every count in 0..=both.size { joined.bounds(both[..count]) } by {
      joined_tally_bounds(left, right, joined, first, second, count)
    }
  }
}

proof fn joined_tally_bounds(
  left: Tally,
  right: Tally,
  joined: Tally,
  first: [Effect],
  second: [Effect],
  count: Int,
) {
  require left.sums_up(first), right.sums_up(second)
  require left.then(right) returns _, left.then(right) == joined
  require 0 <= count <= first.size + second.size
  claim joined.bounds((first + second)[..count])

  prove right.bounds(second[..0])

  if count > first.size {
    more = second[..count - first.size]
    counts_in_two_parts(first, more, 0)
    origin_is_the_latest(first, more)
    offset_lasts_until_pinned(more, counted(first, 0))
  }
}

pub proof fn tally_counts(tally: Tally, effects: [Effect], before: Int) {
  require tally.sums_up(effects), Int.min_value() <= before <= Int.max_value()
  claim if tally.applied_to(before) returns number { number == counted(effects, before) }

  offset_lasts_until_pinned(effects, before)
}

pub proof fn tally_misses_no_number(
  tally: Tally,
  effects: [Effect],
  before: Int,
  wanted: Int,
  count: Int,
) {
  require tally.sums_up(effects), 0 <= count <= effects.size
  require Int.min_value() <= before <= Int.max_value(), Int.min_value() <= wanted <= Int.max_value()
  claim if tally.may_reach(before, wanted) returns false {
    counted(effects[..count], before) != wanted
  }

  offset_lasts_until_pinned(effects[..count], before)
}

pub proof fn tally_misses_no_zero(tally: Tally, effects: [Effect], before: Int, count: Int) {
  require tally.sums_up(effects), 0 < count <= effects.size, 0 <= before <= Int.max_value()
  claim if effects[count - 1] is :show and counted(effects[..count], before) == 0 {
    tally.may_show_zero(before)
  }

  offset_lasts_until_pinned(effects[..count], before)
}

pub proof fn tally_misses_no_carried_number(
  tally: Tally,
  effects: [Effect],
  before: Int,
  count: Int,
) {
  require tally.sums_up(effects), 0 <= count <= effects.size
  claim every wanted: Int {
    if origin_after(effects[..count]) is :carried and counted(effects[..count], before) == wanted {
      tally.may_carry(wanted)
    }
  }
}
