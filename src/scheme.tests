fn book() -> Scheme {
  Scheme.new([
    Counter { name: "clause", levels: 3 },
    Counter { name: "figure", within: Anchor { counter: "clause", level: 2 } },
    Counter { name: "panel", within: Anchor { counter: "figure" } },
    Counter { name: "table" },
    Counter { name: "note", reset_by: [Anchor { counter: "clause" }, Anchor { counter: "table" }] },
  ])
}

fn Scheme.name_of(self, slot: Size) -> Text { "{@slots[slot].counter}{@slots[slot].level}" }

fn reset_by_item(counter: Str, level: Int) -> Text {
  scheme = book()
  source = scheme.slot_of(counter, level)
  targets = List.filled_by(scheme.slots.size, slot => Size(slot))
  targets.filter(slot => scheme.resets(source, slot)).map(slot => scheme.name_of(slot)).join(" ")
}

fn shown_by_item(counter: Str, level: Int) -> Text {
  scheme = book()
  scheme.slots[scheme.slot_of(counter, level)].shown.map(slot => scheme.name_of(slot)).join(" ")
}

test "an item resets deeper levels and dependent counters, and nothing else" {
  expect reset_by_item("clause", 1) == "clause2 clause3 figure1 panel1 note1"
  expect reset_by_item("clause", 2) == "clause3 figure1 panel1"
  expect reset_by_item("clause", 3) == ""
  expect reset_by_item("figure", 1) == "panel1"
  expect reset_by_item("table", 1) == "note1"
  expect reset_by_item("note", 1) == ""
}

test "a label begins with that of the level which its counter is within" {
  expect shown_by_item("clause", 3) == "clause1 clause2 clause3"
  expect shown_by_item("panel", 1) == "clause1 clause2 figure1 panel1"
  expect shown_by_item("note", 1) == "note1"
}

test "a label of several numbers can be repeated just by a reset that it doesn't show" {
  chapter = Anchor { counter: "clause" }
  scheme = Scheme.new([
    Counter { name: "clause", levels: 2 },
    Counter { name: "figure", within: chapter },
    Counter { name: "step", levels: 2, reset_by: [chapter] },
    Counter { name: "note", within: chapter, reset_by: [Anchor { counter: "figure" }] },
  ])

  repeated = scheme.slots.filter(slot => slot.is_repeated_by_resets)
  expect repeated.map(slot => "{slot.counter}{slot.level}").join(" ") == "step2 note1"
}

test "a counter needs a name of its own, and a level" {
  expect Scheme.new([Counter { name: "a" }, Counter { name: "a" }]) fails :declared_twice("a")
  expect Scheme.new([Counter { name: "a", levels: each(0, -1) }]) fails :no_levels("a")
}

test "a counter can't depend on itself, on a later one or on a level that isn't there" {
  name = each("b", "c")
  level = each(0, 2)
  a = Counter { name: "a" }
  c = Counter { name: "c" }
  too_early = Anchor { counter: name }
  no_level = Anchor { counter: "a", level }

  expect Scheme.new([a, Counter { name: "b", within: too_early }, c]) fails :unknown_counter(name)
  expect Scheme.new([Counter { name: "b", reset_by: [too_early] }, c]) fails :unknown_counter(name)
  expect Scheme.new([a, Counter { name: "b", within: no_level }]) fails :unknown_level("a", level)
}

expect "{CounterError.declared_twice("a")}" == `the counter "a" is declared twice`
expect "{CounterError.no_levels("a")}" == `the counter "a" needs at least one level`

expect "{CounterError.too_many_levels("a", 9)}"
  == `the counter "a" brings the levels in all to more than max_levels, which is 9`

expect "{CounterError.unknown_counter("a")}" == `the counter "a" hasn't been declared`
expect "{CounterError.unknown_level("a", 4)}" == `the counter "a" has no level 4`
