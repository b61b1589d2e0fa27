fn tally_of(effects: [Effect]) -> Tally {
  var tally = Tally.empty()
  for effect in effects { tally = tally.then(Tally.of(effect)) }
  tally
}

test "two joined tallies agree with stepping through their items" (
  first: List<Effect>,
  second: List<Effect>,
  start: Start,
) {
  effects = first + second
  tally = tally_of(first).then(tally_of(second))
  expect tally == tally_of(effects)

  var number: Int = start
  for effect in effects {
    number = effect.applied_to(number)
    expect tally.may_reach(start, number)
  }

  expect tally.applied_to(start) == number
  for event in Event.all {
    expect tally.has(event) == effects.any(effect => effect.is_a(event))
  }
}

test "a tally rules out the numbers on either side of those that it reaches" {
  tally = tally_of([:advance, :advance, :restart(7), :advance, :keep, :restart(6)])
  reached = List.filled_by(12, number => number).filter(number => tally.may_reach(1, number))
  expect reached == [1, 2, 3, 6, 7, 8]
}
