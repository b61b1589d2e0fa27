// Builds the long documents that the scripts time, and checks what a lookup finds in one.
import numbering { Counter, Item, Label, Mark, Sequence }
import ./timing { verify }

pub fn item(counter: Str, level: Int = 1, mark: Mark = :next) -> Item<Int> {
  Item { counter, level, mark, value: 0 }
}

// Returns `head` and then as many parts as it takes to reach `size`. `part` is given their indexes.
pub fn document(
  counters: [Counter],
  size: Int,
  part: fn(Int) -> List<Item<Int>>,
  head: [Item<Int>] = [],
) -> Sequence<Int> {
  var items = copy head, index = 0
  while items.size < size {
    items.append(part(index))
    index += 1
  }

  var sequence = Sequence<Int>.new(counters)
  _ = sequence.splice(0, 0, items)
  sequence
}

pub fn verify_found(
  sequence: Sequence<Int>,
  counter: Str,
  take numbers: List<Int>,
  positions: [Size],
) {
  verify(sequence.find(counter, Label { numbers }) == positions, "the positions found")
}
