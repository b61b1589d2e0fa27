import numbering { Counter, Handle, Item, NoItem, Sequence }
import sorted { SortedSet }

fn clause(value: Int) -> Item<Int> { Item { counter: "clause", value } }

fn clauses(count: Size) -> Sequence<Int> {
  var sequence = Sequence<Int>.new([Counter { name: "clause", levels: 2 }])
  _ = sequence.splice(0, 0, List.filled_by(count, clause))
  sequence
}

test "a handle follows its item through each kind of edit" {
  var sequence = clauses(4)
  handle = sequence.handle(2)
  _ = sequence.insert(2, clause(9))
  expect sequence.position(handle) == 3
  _ = sequence.remove(0)
  _ = sequence.push(clause(9))
  expect sequence.position(handle) == 2
  _ = sequence.move(2, 4, 0)
  _ = sequence.set(0, Item { counter: "clause", level: 2, value: 7 })
  expect sequence.position(handle) == 0 and sequence.handle(0) == handle
}

test "a handle is gone for good once its item is removed, or a range that holds it is replaced" {
  var sequence = clauses(3)
  handle = sequence.handle(1)
  _ = if each(true, false) { sequence.remove(1) } else { sequence.splice(1, 2, [clause(1)]) }
  expect sequence.handle(1) != handle and sequence.position(handle) is none
}

test "handles can be compared, and used as keys" {
  var sequence = clauses(3)
  handles = [2, 0, 2].map(position => sequence.handle(position))
  expect handles[0] == handles[2] and handles[0] < handles[1]
  expect Set.of(handles).size == 2 and SortedSet.of(handles).size() == 2
}

test "a position that has no item has no handle" {
  var sequence = clauses(2)
  position = each(-1, 2, Int.max_value(), Int.min_value())
  expect sequence.handle(position) fails NoItem { position, size: 2 }
}

test "another sequence's handle is taken for a gone item, or for one of this sequence's" {
  var other = clauses(9), sequence = clauses(2)
  strangers = List.filled_by(9, position => other.handle(position))
  _ = sequence.handle(1)
  expect strangers.filter_map(stranger => sequence.position(stranger)) == [1]
}
