// Makes random edits under random declarations, and compares the package with the model.
import numbering { Item, Sequence }
import random
import ./checks { expect_items, expect_lookups, expect_report }
import ./drawing { random_count, random_counters, random_item }
import ./helpers { sequence_of }
import ./model

test "any edits leave what counting from the beginning finds" (seed: u32) {
  var rng = random.new(seed)
  counters = random_counters(edit rng)
  rarity = 4 << rng.below(6)
  var sequence = Sequence<Int>.new(counters), items = List<Item<Int>>(), labels = List<List<Int>?>()
  for step in 0..12 {
    start = rng.below(items.size + 1)
    end = min(start + random_count(edit rng), items.size)
    count = if step == 0 { rng.below(300) } else { random_count(edit rng) }
    added = List.filled_by(count, _ => random_item(edit rng, counters, rarity))

    stretches = sequence.splice(start, end, added)
    items = items[..start] + added + items[end..]
    old_labels = replace(edit labels, model.labels(counters, items))
    rest = start + count
    is_stale = List.filled_by(items.size, position => {
      if position < start { return labels[position] != old_labels[position] }
      position < rest or labels[position] != old_labels[position - rest + end]
    })

    expect_report(stretches, items, is_stale)
    expect_items(sequence, items, labels)
    if rng.choice(labels) is some(some(near)) {
      expect_lookups(sequence, counters, items, labels, near)
    }
  }
}

test "any moves change only the order, and report just the labels that they changed" (seed: u32) {
  var rng = random.new(seed)
  counters = random_counters(edit rng)
  rarity = 4 << rng.below(6)
  var items =
    List.filled_by(2 + rng.below(4 << rng.below(7)), _ => random_item(edit rng, counters, rarity))
  var sequence = sequence_of(counters, items), labels = model.labels(counters, items)
  for _ in 0..12 {
    start = rng.below(items.size)
    end = min(start + 1 + random_count(edit rng), items.size)
    to = rng.below(items.size - (end - start) + 1)

    stretches = sequence.move(start, end, to)
    items = model.moved(items, start, end, to)
    old_labels = model.moved(labels, start, end, to)
    labels = model.labels(counters, items)
    is_stale = List.filled_by(items.size, position => {
      (to != start and to <= position < to + end - start)
        or labels[position] != old_labels[position]
    })

    expect_report(stretches, items, is_stale, most: 2)
    expect_items(sequence, items, labels)
    if rng.choice(labels) is some(some(near)) {
      expect_lookups(sequence, counters, items, labels, near)
    }
  }
}

// A part that's repeated many times gives rosters at every height, some of them too long to keep.
test "lookups in a long, repetitive document find what counting finds" (seed: u32) {
  set_time_limit(120s)

  var rng = random.new(seed)
  counters = random_counters(edit rng)
  rarity = 4 << rng.below(8)
  part =
    List.filled_by(1 + rng.below(4 << rng.below(9)), _ => random_item(edit rng, counters, rarity))
  var items = List.filled_by(1500, position => part[position % part.size])
  var sequence = sequence_of(counters, items)
  for _ in 0..5 {
    position = rng.below(items.size)
    items[position] = random_item(edit rng, counters, 4)
    _ = sequence.set(position, items[position])
  }

  labels = model.labels(counters, items)
  for _ in 0..4 {
    if rng.choice(labels) is some(some(near)) {
      expect_lookups(sequence, counters, items, labels, near)
    }
  }
}
