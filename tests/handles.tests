import numbering { Counter, Gone, Handle, NoItem, Sequence }
import sorted { SortedSet }
import ./helpers { clause, sequence_of }

fn clauses(count: Size) -> Sequence<Text> {
  sequence_of([Counter { name: "clause", levels: 2 }], List.filled(count, clause(1)))
}

test "a handle follows its item through each kind of edit" {
  var sequence = clauses(4)
  handle = sequence.handle(2)
  _ = sequence.insert(2, clause(1))
  expect sequence.position(handle) == 3
  _ = sequence.remove(0)
  _ = sequence.push(clause(1))
  expect sequence.position(handle) == 2
  _ = sequence.move(2, 4, 0)
  _ = sequence.set(0, clause(2, "Fees"))
  expect sequence.position(handle) == 0 and sequence.handle(0) == handle
}

test "a handle is gone for good once its item is removed, or a range that holds it is replaced" {
  var sequence = clauses(3)
  handle = sequence.handle(1)
  _ = if each(true, false) { sequence.remove(1) } else { sequence.splice(1, 2, [clause(1)]) }
  expect sequence.handle(1) != handle and sequence.position(handle) is none
}

test "handles can be compared, and used as keys" {
  var sequence = clauses(3)
  handles = [2, 0, 2].map(position => sequence.handle(position))
  expect handles[0] == handles[2] and handles[0] < handles[1]
  expect Set.of(handles).size == 2 and SortedSet.of(handles).size() == 2
}

test "a position that has no item has no handle" {
  var sequence = clauses(2)
  position = each(-1, 2, Int.max_value(), Int.min_value())
  expect sequence.handle(position) fails NoItem { position, size: 2 }
}

test "another sequence's handle is taken for a gone item, or for one of this sequence's" {
  var other = clauses(9), sequence = clauses(2)
  strangers = List.filled_by(9, position => other.handle(position))
  _ = sequence.handle(1)
  expect strangers.filter_map(stranger => sequence.position(stranger)) == [1]
}

// Returns the handles of all the items, by position.
fn handles_of(edit sequence: Sequence<Text>) -> List<Handle> {
  List.filled_by(sequence.size(), position => sequence.handle(position))
}

test "an item may cite any others and itself, and citing twice is the same as once" {
  var sequence = clauses(3)
  handles = handles_of(edit sequence)
  for target in [2, 1, 0, 2] { sequence.cite(handles[1], handles[target]) }
  sequence.cite(handles[0], handles[2])
  expect sequence.targets(handles[1]).sorted() == handles and sequence.citers(handles[2]) == [0, 1]

  for _ in 0..2 { sequence.withdraw(handles[1], handles[2]) }
  expect sequence.targets(handles[1]).sorted() == handles[..2]
  expect sequence.citers(handles[2]) == [0]
}

test "removing an item drops the references that it makes, and breaks those to it" {
  var sequence = clauses(4)
  handles = handles_of(edit sequence)
  for (citer, target) in [(1, 0), (1, 1), (1, 2), (2, 1), (3, 1), (3, 2)] {
    sequence.cite(handles[citer], handles[target])
  }

  _ = sequence.splice(1, 3, [])
  expect sequence.citers(handles[0]) == [] and sequence.targets(handles[1]) == []
  expect sequence.citers(handles[1]) == [1] and sequence.targets(handles[3]) == handles[1..3]
  expect sequence.broken_citers() == [1]

  sequence.withdraw(handles[3], handles[1])
  expect sequence.broken_citers() == [1]
  _ = sequence.remove(1)
  expect sequence.broken_citers() == []
}

test "citing is refused if either item is gone" {
  var sequence = clauses(2)
  gone = sequence.handle(0)
  kept = sequence.handle(1)
  _ = sequence.remove(0)
  expect sequence.cite(gone, kept) fails Gone { handle: gone }
  expect sequence.cite(kept, gone) fails Gone { handle: gone }
  expect sequence.targets(kept) == [] and sequence.citers(kept) == []
  expect "{Gone { handle: gone }}" == "an item that's gone can't cite or be cited"
}

test "no call crashes on another sequence's handle" {
  var other = clauses(9), sequence = clauses(each(0, 2))
  own = handles_of(edit sequence)
  stranger = handles_of(edit other)[8]
  for handle in own + [stranger] {
    expect sequence.cite(handle, stranger) fails Gone { .. }
    sequence.withdraw(handle, stranger)
    sequence.withdraw(stranger, handle)
  }

  expect sequence.targets(stranger) == [] and sequence.citers(stranger) == []
  expect sequence.reference_label(stranger) is none
  expect sequence.broken_citers() == []
}
