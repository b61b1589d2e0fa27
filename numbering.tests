import ./tests/helpers {
  clause, clauses_and_figures, find_text, item, labels_text, sequence_of, stretch,
}

fn document(take items: List<Item<Text>>) -> Sequence<Text> {
  step = Counter { name: "step", reset_by: [Anchor { counter: "clause", level: 2 }] }
  sequence_of(clauses_and_figures + [step, Counter { name: "table" }], items)
}

test "an item resets the deeper levels" {
  sequence = document([clause(1), clause(2), clause(3), clause(3), clause(2), clause(1), clause(2)])
  expect labels_text(sequence) == "1 1.1 1.1.1 1.1.2 1.2 2 2.1"
}

test "a skipped level shows as 0" {
  expect labels_text(document([clause(2), clause(1), clause(3)])) == "0.1 1 1.0.1"
}

test "a restart sets its own level, and the count goes on from there" {
  sequence =
    document([clause(1), clause(2, mark: :restart(7)), clause(2), clause(1, mark: :restart(0))])
  expect labels_text(sequence) == "1 1.7 1.8 0"
}

test "the highest restart can be counted on from" {
  sequence = document([clause(1, mark: :restart(1 << 62)), clause(1)])
  expect labels_text(sequence) == "4611686018427387904 4611686018427387905"
  expect Start.of((1 << 62) + 1) is none and Start.of(-1) is none
}

test "an unnumbered item neither counts nor resets" {
  sequence = document([clause(1), clause(2), clause(1, mark: :unnumbered), clause(2), clause(1)])
  expect labels_text(sequence) == "1 1.1 - 1.2 2"
}

test "a counter is reset only by the levels that it depends on" {
  others = [item("figure"), item("step"), item("table")]
  var items = List<Item<Text>>()
  for level in [1, 3, 2, 1] { items += [clause(level)] + others }
  expect labels_text(document(items)) == "1 1.1 1 1 1.0.1 1.2 2 2 1.1 1.3 1 3 2 2.1 1 4"
}

test "a reset carries through a chain of counters, and so does a report" {
  panel = Counter { name: "panel", within: Anchor { counter: "figure" } }
  names = ["clause", "figure", "panel", "panel", "clause", "panel", "figure", "panel"]
  var sequence = sequence_of(clauses_and_figures + [panel], names.map(name => item(name)))
  expect labels_text(sequence) == "1 1.1 1.1.1 1.1.2 2 2.0.1 2.1 2.1.1"
  expect sequence.remove(4) == [stretch("panel", 4, 7), stretch("figure", 5, 6)]
  expect labels_text(sequence) == "1 1.1 1.1.1 1.1.2 1.1.3 1.2 1.2.1"
}

test "a counter may be within one level and reset by a deeper one, which repeats its labels" {
  within = Anchor { counter: "clause" }
  counters = [
    Counter { name: "clause", levels: 2 },
    Counter { name: "figure", within, reset_by: [Anchor { counter: "clause", level: 2 }] },
  ]

  figure = item("figure")
  var sequence = sequence_of(counters, [figure, clause(1), figure, clause(2), figure, figure])
  expect labels_text(sequence) == "0.1 1 1.1 1.1 1.1 1.2"
  expect find_text(sequence, "figure", "1.1") == [2, 4]
  expect find_text(sequence, "figure", "0.1") == [0]
  expect sequence.remove(3) == [stretch("figure", 3, 5)]
  expect labels_text(sequence) == "0.1 1 1.1 1.2 1.3"
}

test "labels follow each kind of edit" {
  var sequence = document([clause(1), clause(2), item("figure")])
  _ = sequence.insert(0, clause(1))
  expect labels_text(sequence) == "1 2 2.1 2.1"
  _ = sequence.set(2, clause(1))
  expect labels_text(sequence) == "1 2 3 3.1"
  _ = sequence.remove(1)
  _ = sequence.push(item("figure"))
  expect labels_text(sequence) == "1 2 2.1 2.2"
  expect sequence.item(3) == item("figure")
}

test "a lookup returns every item that a restart gave the label" {
  sequence = document([clause(1), clause(2), clause(1), clause(1, mark: :restart(1)), clause(2)])
  expect find_text(sequence, "clause", "1") == [0, 3]
  expect find_text(sequence, "clause", "1.1") == [1, 4]
  expect find_text(sequence, "clause", "2") == [2]
}

test "a lookup leaves out other counters, unnumbered items and skipped levels" {
  sequence =
    document([clause(1), clause(3), clause(2), clause(2, mark: :unnumbered), item("figure")])
  expect find_text(sequence, "clause", "1.1") == [2]
  expect find_text(sequence, "figure", "1.1") == [4]
  expect find_text(sequence, "clause", each("1.0", "2", "1.1.1.1")) == []
  expect find_text(sequence, "figure", "1") == []
}

test "a lookup of 0 finds a restart at 0, and not a reset" {
  zero = item("step", mark: :restart(0))
  sequence = document([clause(2), item("step"), clause(2), zero, item("step")])
  expect find_text(sequence, "step", "0") == [3]
  expect find_text(sequence, "step", "1") == [1, 4]
}

test "a label that no item could bear finds nothing, but an unknown counter is refused" {
  sequence = document([clause(1)])
  expect sequence.find("clause", Label { numbers: [] }) == []
  expect sequence.find("clause", Label { numbers: [each(Int.min_value(), Int.max_value())] }) == []
  expect find_text(sequence, "map", "1") fails :unknown_counter("map")
}

test "a report stops at the item that resets the count" {
  var sequence = document([clause(1), clause(2), clause(3), clause(2), clause(1), clause(2)])
  expect sequence.insert(1, clause(2)) == [stretch("clause", 1, 5)]
}

test "a report stops at a restart, but a deeper restart doesn't hide a changed chapter" {
  var sequence =
    document([clause(1), clause(2, mark: :restart(5)), clause(1, mark: :restart(9)), clause(1)])
  expect sequence.insert(0, clause(1)) == [stretch("clause", 0, 3)]
}

test "a report has the counters that show the changed number, and not the others" {
  var sequence = document([clause(1), item("step"), item("figure"), item("table"), clause(2)])
  expect sequence.insert(0, clause(1)) == [stretch("clause", 0, 6), stretch("figure", 3, 4)]
}

test "removing an item that reset a counter reports that counter" {
  var sequence = document([item("step"), clause(1), item("step"), item("step")])
  expect sequence.remove(1) == [stretch("step", 1, 3)]
}

test "an edit that renumbers nothing reports only its own items" {
  var sequence = document([clause(1), clause(1), clause(1, mark: :unnumbered)])
  expect sequence.set(0, clause(1, mark: :restart(1))) == [stretch("clause", 0, 1)]
  expect sequence.insert(1, clause(1, mark: :unnumbered)) == [stretch("clause", 1, 2)]
  expect sequence.remove(1) == []
  expect sequence.splice(1, 1, []) == []
  expect sequence.remove(1) == []
}

test "an item that loses its label is reported" {
  var sequence = document([clause(1), clause(1)])
  expect sequence.set(1, clause(1, mark: :unnumbered)) == [stretch("clause", 1, 2)]
}

test "a clause that loses its label no longer resets the figures after it" {
  var sequence = document([clause(1), item("figure"), clause(1), item("figure")])
  expect labels_text(sequence) == "1 1.1 2 2.1"
  expect sequence.set(2, clause(1, mark: :unnumbered))
    == [stretch("clause", 2, 3), stretch("figure", 3, 4)]
  expect labels_text(sequence) == "1 1.1 - 1.2"
}

test "a moved restart renumbers the items that it passes and those beyond" {
  var sequence = document([clause(1), clause(1), clause(1, mark: :restart(7)), clause(1)])
  expect labels_text(sequence) == "1 2 7 8"
  expect sequence.move(2, 3, 0) == [stretch("clause", 0, 4)]
  expect labels_text(sequence) == "7 8 9 10"
}

test "a move compares the labels before all of it with those after" {
  var sequence = document([clause(1), clause(1), clause(1), clause(1)])
  expect sequence.move(0, 1, 1) == [stretch("clause", 0, 2)]
  expect sequence.move(2, 3, 1) == [stretch("clause", 1, 3)]
}

test "a move reports two stretches only if the counter has an unchanged label between them" {
  var restarted = document([clause(1), clause(1), clause(1, mark: :restart(7)), clause(1)])
  expect restarted.move(0, 1, 3) == [stretch("clause", 0, 1), stretch("clause", 3, 4)]

  var interrupted = document([clause(1), clause(1), item("table"), clause(1, mark: :unnumbered)])
  expect interrupted.move(0, 1, 3) == [stretch("clause", 0, 4)]
}

test "a move back reports the labels that it changed beyond its old place" {
  var sequence = document([clause(1), clause(2), clause(1), clause(2), clause(2)])
  expect sequence.move(3, 4, 1) == [stretch("clause", 1, 3), stretch("clause", 4, 5)]
  expect labels_text(sequence) == "1 1.1 1.2 2 2.1"
}

test "moving nothing, or to where it is, reports nothing" {
  var sequence = document([clause(1), clause(2)])
  expect sequence.move(1, 1, each(0..3)) == [] and sequence.move(0, 2, 0) == []
  expect labels_text(sequence) == "1 1.1"
}

test "a move is refused if its range or its destination doesn't fit" {
  var sequence = document([clause(1), clause(2)])
  (start, end) = each((-1, 1), (2, 1), (1, 3), (3, 3), (Int.min_value(), Int.max_value()))
  expect sequence.move(start, end, 0) fails OutOfRange { start, end, size: 2 }
  position = each(-1, 2, Int.max_value(), Int.min_value())
  expect sequence.move(0, 1, position) fails NoRoom { position, count: 1, size: 2 }
  expect sequence.move(1, 1, 3) fails NoRoom { .. }
  expect labels_text(sequence) == "1 1.1"
}

unique type Token {}

test "items whose values can't be copied can be moved" {
  var sequence = Sequence<Token>.new([Counter { name: "clause", levels: 2 }])
  for level in [1, 2] {
    _ = sequence.push(Item { counter: "clause", level, value: Token {} })
  }

  _ = sequence.move(0, 1, 1)
  expect labels_text(sequence) == "0.1 1"
}

test "a sequence may have no counters, and then refuses every item" {
  var sequence = Sequence<Text>.new([])
  expect sequence.push(clause(1)) fails :unknown_counter("clause")
  expect sequence.splice(0, 0, []) == [] and sequence.size() == 0
}

test "a counter with more levels than memory could hold is refused" {
  levels = each(Int.max_value(), 1_000_000)
  deep = Counter { name: "clause", levels }
  expect Sequence<Text>.new([deep]) fails :too_many_levels("clause", 10_000)

  // The levels of these two add up to 0.
  offsetting = Counter { name: "step", levels: -levels }
  expect Sequence<Text>.new([deep, offsetting]) fails :too_many_levels("clause", 10_000)
}

test "the limit is on the levels of all the counters, and the caller can set it" {
  counters = [Counter { name: "clause", levels: 3 }, Counter { name: "step", levels: 2 }]
  expect Sequence<Text>.new(counters, max_levels: 5) succeeds
  expect Sequence<Text>.new(counters, max_levels: 4) fails :too_many_levels("step", 4)
}

test "a position that has no item is refused" {
  position = each(-1, 2, Int.max_value(), Int.min_value())
  var sequence = document([clause(1), clause(2)])
  expect sequence.item(position) fails NoItem { position, size: 2 }
  expect sequence.label(position) fails NoItem { .. }
  expect sequence.set(position, clause(1)) fails NoItem { .. }
  expect sequence.remove(position) fails NoItem { .. }
  expect labels_text(sequence) == "1 1.1"
}

test "a refused splice changes nothing" {
  var sequence = document([clause(1), clause(2)])
  expect sequence.insert(3, clause(1)) fails OutOfRange { start: 3, end: 3, size: 2 }
  expect sequence.splice(-1, 1, []) fails OutOfRange { .. }
  expect sequence.splice(2, 1, []) fails OutOfRange { .. }
  expect sequence.splice(0, 2, [clause(1), item("map")]) fails :unknown_counter("map")
  expect sequence.splice(0, 2, [clause(1), clause(4)]) fails :unknown_level("clause", 4)
  expect sequence.push(clause(0)) fails :unknown_level("clause", 0)
  expect labels_text(sequence) == "1 1.1"
}

expect "{OutOfRange { start: 1, end: 3, size: 2 }}" == "1..3 isn't within a sequence of size 2"
expect "{NoItem { position: 2, size: 2 }}" == "a sequence of size 2 has no item at position 2"

expect "{NoRoom { position: 7, count: 2, size: 8 }}"
  == "a sequence of size 8 has no room for 2 items at position 7"
