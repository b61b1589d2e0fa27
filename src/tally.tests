fn tally_of(effects: [Effect]) -> Tally {
  var tally = Tally.empty()
  for effect in effects { tally.add(effect) }
  tally
}

test "two joined tallies agree with stepping through their items" (
  first: List<Effect>,
  second: List<Effect>,
  start: Start,
) {
  effects = first + second
  tally = tally_of(first).then(tally_of(second))
  expect tally == tally_of(effects)

  var number: Int = start, shows_zero = false
  for effect in effects {
    number = effect.applied_to(number)
    expect tally.may_reach(start, number)
    shows_zero = shows_zero or (effect is :show and number == 0)
  }

  expect tally.applied_to(start) == number and tally.may_show_zero(start) == shows_zero
  for event in Event.all {
    expect tally.has(event) == effects.any(effect => effect.is_a(event))
  }
}

test "a tally rules out the numbers on either side of those that it reaches" {
  tally = tally_of([:advance, :advance, :restart(7), :advance, :keep, :restart(6)])
  reached = List.filled_by(12, number => number).filter(number => tally.may_reach(1, number))
  expect reached == [1, 2, 3, 6, 7, 8]
}

test "a tally rules out the numbers between those after a reset and those that are carried on" {
  tally = tally_of([:reset, :restart(7), :advance, :reset, :advance, :advance, :restart(1)])
  reached = List.filled_by(12, number => number).filter(number => tally.may_reach(6, number))
  expect reached == [0, 1, 2, 6, 7, 8]
}
