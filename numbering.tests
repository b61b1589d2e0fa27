fn clause(level: Int, mark: Mark = :next) -> Item<Text> {
  Item { counter: "clause", level, mark, value: "a clause" }
}

fn plain(counter: Str) -> Item<Text> { Item { counter, value: "a {counter}" } }

fn document(take items: List<Item<Text>>) -> Sequence<Text> {
  var sequence = Sequence<Text>.new([
    Counter { name: "clause", levels: 3 },
    Counter { name: "figure", within: Anchor { counter: "clause" } },
    Counter { name: "step", reset_by: [Anchor { counter: "clause", level: 2 }] },
    Counter { name: "table" },
  ])

  _ = sequence.splice(0, 0, items)
  sequence
}

fn Sequence.labels_text(self) -> Text {
  texts = List.filled_by(@size(), position => @label(position).map(found => "{found}") else "-")
  texts.join(" ")
}

test "an item resets the deeper levels" {
  sequence = document([clause(1), clause(2), clause(3), clause(3), clause(2), clause(1), clause(2)])
  expect sequence.labels_text() == "1 1.1 1.1.1 1.1.2 1.2 2 2.1"
}

test "a skipped level shows as 0" {
  expect document([clause(2), clause(1), clause(3)]).labels_text() == "0.1 1 1.0.1"
}

test "a restart sets its own level, and the count goes on from there" {
  sequence = document([clause(1), clause(2, :restart(7)), clause(2), clause(1, :restart(0))])
  expect sequence.labels_text() == "1 1.7 1.8 0"
}

test "the highest restart can be counted on from" {
  sequence = document([clause(1, :restart(1 << 62)), clause(1)])
  expect sequence.labels_text() == "4611686018427387904 4611686018427387905"
  expect Start.of((1 << 62) + 1) is none and Start.of(-1) is none
}

test "an unnumbered item neither counts nor resets" {
  sequence = document([clause(1), clause(2), clause(1, :unnumbered), clause(2), clause(1)])
  expect sequence.labels_text() == "1 1.1 - 1.2 2"
}

test "a counter is reset only by the levels that it depends on" {
  others = [plain("figure"), plain("step"), plain("table")]
  var items = List<Item<Text>>()
  for level in [1, 3, 2, 1] { items += [clause(level)] + others }
  expect document(items).labels_text() == "1 1.1 1 1 1.0.1 1.2 2 2 1.1 1.3 1 3 2 2.1 1 4"
}

test "labels follow each kind of edit" {
  var sequence = document([clause(1), clause(2), plain("figure")])
  _ = sequence.insert(0, clause(1))
  expect sequence.labels_text() == "1 2 2.1 2.1"
  _ = sequence.set(2, clause(1))
  expect sequence.labels_text() == "1 2 3 3.1"
  _ = sequence.remove(1)
  _ = sequence.push(plain("figure"))
  expect sequence.labels_text() == "1 2 2.1 2.2"
  expect sequence.item(3) == plain("figure")
}

fn Sequence.find_text(self, counter: Str, text: Str) -> List<Size> {
  @find(counter, Label.parse(text) else panic("the test gives a label"))
}

test "a lookup returns every item that a restart gave the label" {
  sequence = document([clause(1), clause(2), clause(1), clause(1, :restart(1)), clause(2)])
  expect sequence.find_text("clause", "1") == [0, 3]
  expect sequence.find_text("clause", "1.1") == [1, 4]
  expect sequence.find_text("clause", "2") == [2]
}

test "a lookup leaves out other counters, unnumbered items and skipped levels" {
  sequence = document([clause(1), clause(3), clause(2), clause(2, :unnumbered), plain("figure")])
  expect sequence.find_text("clause", "1.1") == [2]
  expect sequence.find_text("figure", "1.1") == [4]
  expect sequence.find_text("clause", each("1.0", "2", "1.1.1.1")) == []
  expect sequence.find_text("figure", "1") == []
}

test "a lookup of 0 finds a restart at 0, and not a reset" {
  zero = Item<Text> { counter: "step", mark: :restart(0), value: "a step" }
  sequence = document([clause(2), plain("step"), clause(2), zero, plain("step")])
  expect sequence.find_text("step", "0") == [3]
  expect sequence.find_text("step", "1") == [1, 4]
}

test "a label that no item could bear finds nothing, but an unknown counter is refused" {
  sequence = document([clause(1)])
  expect sequence.find("clause", Label { numbers: [] }) == []
  expect sequence.find("clause", Label { numbers: [each(Int.min_value(), Int.max_value())] }) == []
  expect sequence.find_text("map", "1") fails :unknown_counter("map")
}

fn stretch(counter: Str, start: Size, end: Size) -> Stretch { Stretch { counter, start, end } }

test "a report stops at the item that resets the count" {
  var sequence = document([clause(1), clause(2), clause(3), clause(2), clause(1), clause(2)])
  expect sequence.insert(1, clause(2)) == [stretch("clause", 1, 5)]
}

test "a report stops at a restart, but a deeper restart doesn't hide a changed chapter" {
  var sequence = document([clause(1), clause(2, :restart(5)), clause(1, :restart(9)), clause(1)])
  expect sequence.insert(0, clause(1)) == [stretch("clause", 0, 3)]
}

test "a report has the counters that show the changed number, and not the others" {
  var sequence = document([clause(1), plain("step"), plain("figure"), plain("table"), clause(2)])
  expect sequence.insert(0, clause(1)) == [stretch("clause", 0, 6), stretch("figure", 3, 4)]
}

test "removing an item that reset a counter reports that counter" {
  var sequence = document([plain("step"), clause(1), plain("step"), plain("step")])
  expect sequence.remove(1) == [stretch("step", 1, 3)]
}

test "an edit that renumbers nothing reports only its own items" {
  var sequence = document([clause(1), clause(1), clause(1, :unnumbered)])
  expect sequence.set(0, clause(1, :restart(1))) == [stretch("clause", 0, 1)]
  expect sequence.insert(1, clause(1, :unnumbered)) == [stretch("clause", 1, 2)]
  expect sequence.remove(1) == []
  expect sequence.splice(1, 1, []) == []
  expect sequence.remove(1) == []
}

test "an item that loses its label is reported" {
  var sequence = document([clause(1), clause(1)])
  expect sequence.set(1, clause(1, :unnumbered)) == [stretch("clause", 1, 2)]
}

test "a move compares the labels before all of it with those after" {
  var sequence = document([clause(1), clause(1), clause(1), clause(1)])
  expect sequence.move(0, 1, 1) == [stretch("clause", 0, 2)]
  expect sequence.move(2, 3, 1) == [stretch("clause", 1, 3)]
}

test "a move reports two stretches only if the counter has an unchanged label between them" {
  var restarted = document([clause(1), clause(1), clause(1, :restart(7)), clause(1)])
  expect restarted.move(0, 1, 3) == [stretch("clause", 0, 1), stretch("clause", 3, 4)]

  var interrupted = document([clause(1), clause(1), plain("table"), clause(1, :unnumbered)])
  expect interrupted.move(0, 1, 3) == [stretch("clause", 0, 4)]
}

test "a move back reports the labels that it changed beyond its old place" {
  var sequence = document([clause(1), clause(2), clause(1), clause(2), clause(2)])
  expect sequence.move(3, 4, 1) == [stretch("clause", 1, 3), stretch("clause", 4, 5)]
  expect sequence.labels_text() == "1 1.1 1.2 2 2.1"
}

test "moving nothing, or to where it is, reports nothing" {
  var sequence = document([clause(1), clause(2)])
  expect sequence.move(1, 1, each(0..3)) == [] and sequence.move(0, 2, 0) == []
  expect sequence.labels_text() == "1 1.1"
}

test "a move is refused if its range or its destination doesn't fit" {
  var sequence = document([clause(1), clause(2)])
  (start, end) = each((-1, 1), (2, 1), (1, 3), (3, 3), (Int.min_value(), Int.max_value()))
  expect sequence.move(start, end, 0) fails OutOfRange { start, end, size: 2 }
  position = each(-1, 2, Int.max_value(), Int.min_value())
  expect sequence.move(0, 1, position) fails NoRoom { position, count: 1, size: 2 }
  expect sequence.move(1, 1, 3) fails NoRoom { .. }
  expect sequence.labels_text() == "1 1.1"
}

unique type Token {}

test "items whose values can't be copied can be moved" {
  var sequence = Sequence<Token>.new([Counter { name: "clause", levels: 2 }])
  for level in [1, 2] {
    _ = sequence.push(Item { counter: "clause", level, value: Token {} })
  }

  _ = sequence.move(0, 1, 1)
  expect sequence.labels_text() == "0.1 1"
}

test "a sequence may have no counters, and then refuses every item" {
  var sequence = Sequence<Text>.new([])
  expect sequence.push(clause(1)) fails :unknown_counter("clause")
  expect sequence.splice(0, 0, []) == [] and sequence.size() == 0
}

test "a counter with more levels than memory could hold is refused" {
  levels = each(Int.max_value(), 1_000_000)
  clause = Counter { name: "clause", levels }
  expect Sequence<Text>.new([clause]) fails :too_many_levels("clause", 10_000)

  // The levels of these two add up to 0.
  offsetting = Counter { name: "step", levels: -levels }
  expect Sequence<Text>.new([clause, offsetting]) fails :too_many_levels("clause", 10_000)
}

test "the limit is on the levels of all the counters, and the caller can set it" {
  counters = [Counter { name: "clause", levels: 3 }, Counter { name: "step", levels: 2 }]
  expect Sequence<Text>.new(counters, max_levels: 5) succeeds
  expect Sequence<Text>.new(counters, max_levels: 4) fails :too_many_levels("step", 4)
}

test "a position that has no item is refused" {
  position = each(-1, 2, Int.max_value(), Int.min_value())
  var sequence = document([clause(1), clause(2)])
  expect sequence.item(position) fails NoItem { position, size: 2 }
  expect sequence.label(position) fails NoItem { .. }
  expect sequence.set(position, clause(1)) fails NoItem { .. }
  expect sequence.remove(position) fails NoItem { .. }
  expect sequence.labels_text() == "1 1.1"
}

test "a refused splice changes nothing" {
  var sequence = document([clause(1), clause(2)])
  expect sequence.insert(3, clause(1)) fails OutOfRange { start: 3, end: 3, size: 2 }
  expect sequence.splice(-1, 1, []) fails OutOfRange { .. }
  expect sequence.splice(2, 1, []) fails OutOfRange { .. }
  expect sequence.splice(0, 2, [clause(1), plain("map")]) fails :unknown_counter("map")
  expect sequence.splice(0, 2, [clause(1), clause(4)]) fails :unknown_level("clause", 4)
  expect sequence.push(clause(0)) fails :unknown_level("clause", 0)
  expect sequence.labels_text() == "1 1.1"
}

expect "{OutOfRange { start: 1, end: 3, size: 2 }}" == "1..3 isn't within a sequence of size 2"
expect "{NoItem { position: 2, size: 2 }}" == "a sequence of size 2 has no item at position 2"

expect "{NoRoom { position: 7, count: 2, size: 8 }}"
  == "a sequence of size 8 has no room for 2 items at position 7"
