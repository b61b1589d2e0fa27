// Checks a sequence's items, lookups and stretches against what the model found.
import numbering { Counter, Item, Label, Sequence, Stretch }

pub fn expect_items(sequence: Sequence<Int>, items: [Item<Int>], labels: [List<Int>?]) {
  expect sequence.size() == items.size
  for position, item in items {
    expect sequence.item(position) == item
    expect sequence.label(position)?.numbers == labels[position]
  }
}

// Looks up an item's label under every counter, and the labels that are one away from it.
pub fn expect_lookups(
  sequence: Sequence<Int>,
  counters: [Counter],
  items: [Item<Int>],
  labels: [List<Int>?],
  near: [Int],
) {
  var tries: List<List<Int>> = [copy near]
  for index in 0..near.size {
    var numbers = copy near
    numbers[index] += 1
    tries.push(numbers)
  }

  for counter in counters {
    for numbers in tries {
      var bearers = List<Size>()
      for position, item in items {
        if item.counter == counter.name and labels[position] == numbers { bearers.push(position) }
      }

      expect sequence.find(counter.name, Label { numbers }) == bearers
    }
  }
}

// The stretches have to cover each stale item, begin and end at one, and cover no other numbered
// item. A counter may have `most` of them, with one of its labels between any two.
pub fn expect_report(stretches: [Stretch], items: [Item<Int>], is_stale: [Bool], most: Int = 1) {
  for position, item in items {
    is_covered = stretches.any(
      stretch => stretch.counter == item.counter and stretch.start <= position < stretch.end
    )
    if is_stale[position] or item.mark is not :unnumbered {
      expect is_covered == is_stale[position]
    }
  }

  for index, stretch in stretches {
    expect stretches.count(other => other.counter == stretch.counter) <= most
    if stretches[..index].last_where(other => other.counter == stretch.counter) is some(earlier) {
      expect earlier.end < stretch.start
      expect items[earlier.end..stretch.start].any(
        item => item.counter == stretch.counter and item.mark is not :unnumbered
      )
    }

    for edge in [Int(stretch.start), stretch.end - 1] {
      expect is_stale[edge] and items[edge].counter == stretch.counter
    }
  }

  expect stretches.map(stretch => stretch.start).is_sorted()
}
