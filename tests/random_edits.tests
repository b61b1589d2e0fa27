// Makes random edits under random declarations, and compares the package with the model.
import numbering { Anchor, Counter, Gone, Handle, Item, Label, Mark, Sequence, Start, Stretch }
import random { Rng }
import ./helpers { sequence_of }
import ./model { Document }

fn random_anchor(edit rng: Rng, counters: [Counter]) -> Anchor {
  counter = counters[rng.below(counters.size)]
  Anchor { counter: counter.name, level: 1 + rng.below(counter.levels) }
}

fn random_counters(edit rng: Rng) -> List<Counter> {
  var counters = List<Counter>()
  for index in 0..1 + rng.below(4) {
    var counter = Counter { name: "counter {index}", levels: 1 + rng.below(3) }
    if index > 0 {
      if rng.below(2) == 0 { counter.within = random_anchor(edit rng, counters) }
      for _ in 0..rng.below(3) { counter.reset_by.push(random_anchor(edit rng, counters)) }
    }

    counters.push(counter)
  }

  counters
}

// Usually low, so that labels repeat. The others are at the radix of src/roster.stet, where two
// labels can share a key, and at the top, where sums come nearest to overflowing.
fn random_start(edit rng: Rng) -> Start {
  offset = rng.below(5)
  match rng.below(8) {
    0 => 2_654_435 + offset
    1 => (1 << 62) - offset
    else => offset
  }
}

// One item in `rarity` is a restart, and as many are unnumbered. A high rarity also favors the last
// counter's deepest level, which gives long runs that nothing resets.
fn random_item(edit rng: Rng, counters: [Counter], rarity: Int) -> Item<Int> {
  last = counters[counters.size - 1]
  anchor = if rng.below(rarity) < 4 {
    random_anchor(edit rng, counters)
  } else {
    Anchor { counter: last.name, level: last.levels }
  }

  mark: Mark = match rng.below(rarity) {
    0 => :restart(random_start(edit rng))
    1 => :unnumbered
    else => :next
  }

  Item { counter: anchor.counter, level: anchor.level, mark, value: rng.below(1_000_000) }
}

// Usually 0 or 1, and sometimes enough to fill several leaves.
fn random_count(edit rng: Rng) -> Size {
  rng.below(if rng.below(4) == 0 { 150 } else { 2 })
}

fn expect_items(sequence: Sequence<Int>, items: [Item<Int>], labels: [List<Int>?]) {
  expect sequence.size() == items.size
  for position, item in items {
    expect sequence.item(position) == item
    expect sequence.label(position)?.numbers == labels[position]
  }
}

// Looks up an item's label under every counter, and the labels that are one away from it.
fn expect_lookups(
  sequence: Sequence<Int>,
  counters: [Counter],
  items: [Item<Int>],
  labels: [List<Int>?],
  near: [Int],
) {
  var tries: List<List<Int>> = [copy near]
  for index in 0..near.size {
    var numbers = copy near
    numbers[index] += 1
    tries.push(numbers)
  }

  for counter in counters {
    for numbers in tries {
      var bearers = List<Size>()
      for position, item in items {
        if item.counter == counter.name and labels[position] == numbers { bearers.push(position) }
      }

      expect sequence.find(counter.name, Label { numbers }) == bearers
    }
  }
}

// The stretches have to cover each stale item, begin and end at one, and cover no other numbered
// item. A counter may have `most` of them, with one of its labels between any two.
fn expect_report(stretches: [Stretch], items: [Item<Int>], is_stale: [Bool], most: Int = 1) {
  for position, item in items {
    is_covered = stretches.any(
      stretch => stretch.counter == item.counter and stretch.start <= position < stretch.end
    )
    if is_stale[position] or item.mark is not :unnumbered {
      expect is_covered == is_stale[position]
    }
  }

  for index, stretch in stretches {
    expect stretches.count(other => other.counter == stretch.counter) <= most
    if stretches[..index].last_where(other => other.counter == stretch.counter) is some(earlier) {
      expect earlier.end < stretch.start
      expect items[earlier.end..stretch.start].any(
        item => item.counter == stretch.counter and item.mark is not :unnumbered
      )
    }

    for edge in [Int(stretch.start), stretch.end - 1] {
      expect is_stale[edge] and items[edge].counter == stretch.counter
    }
  }

  expect stretches.map(stretch => stretch.start).is_sorted()
}

test "any edits leave what counting from the beginning finds" (seed: u32) {
  var rng = random.new(seed)
  counters = random_counters(edit rng)
  rarity = 4 << rng.below(6)
  var sequence = Sequence<Int>.new(counters), items = List<Item<Int>>(), labels = List<List<Int>?>()
  for step in 0..12 {
    start = rng.below(items.size + 1)
    end = min(start + random_count(edit rng), items.size)
    count = if step == 0 { rng.below(300) } else { random_count(edit rng) }
    added = List.filled_by(count, _ => random_item(edit rng, counters, rarity))

    stretches = sequence.splice(start, end, added)
    items = items[..start] + added + items[end..]
    old_labels = replace(edit labels, model.labels(counters, items))
    rest = start + count
    is_stale = List.filled_by(items.size, position => {
      if position < start { return labels[position] != old_labels[position] }
      position < rest or labels[position] != old_labels[position - rest + end]
    })

    expect_report(stretches, items, is_stale)
    expect_items(sequence, items, labels)
    if rng.choice(labels) is some(some(near)) {
      expect_lookups(sequence, counters, items, labels, near)
    }
  }
}

test "any moves change only the order, and report just the labels that they changed" (seed: u32) {
  var rng = random.new(seed)
  counters = random_counters(edit rng)
  rarity = 4 << rng.below(6)
  var items =
    List.filled_by(2 + rng.below(4 << rng.below(7)), _ => random_item(edit rng, counters, rarity))
  var sequence = sequence_of(counters, items), labels = model.labels(counters, items)
  for _ in 0..12 {
    start = rng.below(items.size)
    end = min(start + 1 + random_count(edit rng), items.size)
    to = rng.below(items.size - (end - start) + 1)

    stretches = sequence.move(start, end, to)
    items = model.moved(items, start, end, to)
    old_labels = model.moved(labels, start, end, to)
    labels = model.labels(counters, items)
    is_stale = List.filled_by(items.size, position => {
      (to != start and to <= position < to + end - start)
        or labels[position] != old_labels[position]
    })

    expect_report(stretches, items, is_stale, most: 2)
    expect_items(sequence, items, labels)
    if rng.choice(labels) is some(some(near)) {
      expect_lookups(sequence, counters, items, labels, near)
    }
  }
}

// A sequence, its model, and the handles that it has given, by the model's ids.
type Trial { sequence: Sequence<Int>, document: Document, handles: Map<Int, Handle> = Map() }

// Asks for a random item's handle, and returns its id. Sometimes it's an earlier one, which may be
// gone.
fn Trial.pick(edit self, edit rng: Rng) -> Int {
  if not @handles.is_empty() and rng.below(4) == 0 {
    return @handles.key_at(rng.below(@handles.size))
  }

  position = rng.below(@document.ids.size)
  id = @document.ids[position]
  handle = @sequence.handle(position)
  expect @handles.all((other, given) => (given == handle) == (other == id))
  @handles[id] = handle
  id
}

// Makes or withdraws a random reference. Some name an item that's gone, or a reference that isn't
// there.
fn Trial.refer(edit self, edit rng: Rng) {
  citer = @pick(edit rng)
  target = @pick(edit rng)
  match rng.below(6) {
    0 => @withdraw(citer, target)
    1 => if rng.choice(@document.references) is some((from, to)) { @withdraw(from, to) }
    else => if @document.ids.has(citer) and @document.ids.has(target) {
      @sequence.cite(@handles[citer], @handles[target])
      @document.references.push_unique((citer, target))
    } else {
      expect @sequence.cite(@handles[citer], @handles[target]) fails Gone { .. }
    }
  }
}

fn Trial.withdraw(edit self, citer: Int, target: Int) {
  @sequence.withdraw(@handles[citer], @handles[target])
  @document.references.retain(reference => reference != (citer, target))
}

fn Trial.expect_agreement(self) {
  shown = @document.reference_labels()
  for id, handle in @handles {
    expect @sequence.reference_label(handle)?.numbers == shown.get(id)
    expect @sequence.position(handle) == @document.ids.find(id)
    expect @sequence.citers(handle) == @document.citers(target => target == id)
    made = @document.references.filter(((citer, _)) => citer == id)
    expect @sequence.targets(handle).sorted()
      == made.map(((_, target)) => @handles[target]).sorted()
  }

  expect @sequence.broken_citers() == @document.citers(target => not @document.ids.has(target))
}

// Makes a random edit in both, which leaves at least one item.
fn Trial.change(edit self, edit rng: Rng, item: Item<Int>) {
  size = @document.ids.size
  start = rng.below(size)
  end = min(start + rng.below(2 << rng.below(5)), size)
  match rng.below(6) {
    0 => {
      _ = @sequence.set(start, item)
      @document.items[start] = item
    }
    1 if size > 1 => {
      _ = @sequence.remove(start)
      @document.splice(start, start + 1, [])
    }
    2 => {
      _ = @sequence.insert(start, item)
      @document.splice(start, start, [item])
    }
    3 => {
      added = List.filled(1 + rng.below(8), item)
      _ = @sequence.splice(start, end, added)
      @document.splice(start, end, added)
    }
    else => {
      to = rng.below(size - (end - start) + 1)
      _ = @sequence.move(start, end, to)
      @document.move(start, end, to)
    }
  }
}

fn Trial.new(counters: [Counter], items: [Item<Int>]) -> Trial {
  var trial = Trial { sequence: sequence_of(counters, items), document: Document { counters } }
  trial.document.splice(0, 0, items)
  trial
}

fn run_trial(edit rng: Rng, counters: [Counter], new_item: fn(edit Rng) -> Item<Int>) {
  items = List.filled_by(1 + rng.below(4 << rng.below(6)), _ => new_item(edit rng))
  var trial = Trial.new(counters, items)
  for _ in 0..30 {
    for _ in 0..rng.below(6) { trial.refer(edit rng) }
    old_names = trial.document.names()
    item = new_item(edit rng)
    trial.change(edit rng, item)
    names = trial.document.names()
    expect trial.sequence.citers_to_redraw()
      == trial.document.citers(target => names.get(target) != old_names.get(target))
    trial.expect_agreement()
  }
}

test "handles and references follow any edits, which list just the stale citers" (seed: u32) {
  set_time_limit(120s)

  var rng = random.new(seed)
  counters = random_counters(edit rng)
  rarity = 4 << rng.below(4)
  run_trial(edit rng, counters, (edit source) => random_item(edit source, counters, rarity))
}

test "references stay right where most items are unnumbered" (seed: u32) {
  set_time_limit(120s)

  var rng = random.new(seed)
  counters = random_counters(edit rng)
  spacing = 2 << rng.below(4)
  run_trial(edit rng, counters, (edit source) => {
    item = random_item(edit source, counters, 4)
    if source.below(spacing) == 0 { item } else { Item { ..item, mark: :unnumbered } }
  })
}

// Goes back or forward to a saved copy. The model never gives an id to a second item.
fn Trial.restore(edit self, saved: Trial) {
  @sequence.restore(saved.sequence)
  @document = Document { ..saved.document, next_id: @document.next_id }
  @handles = saved.handles
}

test "a handle leads to its own item or is gone, through any undo and redo" (seed: u32) {
  set_time_limit(120s)

  var rng = random.new(seed)
  counters = random_counters(edit rng)
  items = List.filled_by(1 + rng.below(12), _ => random_item(edit rng, counters, 4))
  var trial = Trial.new(counters, items), copies = List<Trial>()

  // Every handle that was ever given, with its item's id.
  var owners = Map<Handle, Int>()
  for _ in 0..40 {
    match rng.below(6) {
      0 => copies.push(trial)
      1 => if rng.choice(copies) is some(saved) { trial.restore(saved) }
      2 => {
        item = random_item(edit rng, counters, 4)
        trial.change(edit rng, item)
      }
      else => trial.refer(edit rng)
    }

    expect_items(trial.sequence, trial.document.items, model.labels(counters, trial.document.items))
    trial.expect_agreement()
    for id, handle in trial.handles { expect owners.get_or_insert(handle, id) == id }
    for handle, id in owners {
      position = trial.sequence.position(handle)
      expect position is none or position == trial.document.ids.find(id)
    }
  }
}

// A part that's repeated many times gives rosters at every height, some of them too long to keep.
test "lookups in a long, repetitive document find what counting finds" (seed: u32) {
  set_time_limit(120s)

  var rng = random.new(seed)
  counters = random_counters(edit rng)
  rarity = 4 << rng.below(8)
  part =
    List.filled_by(1 + rng.below(4 << rng.below(9)), _ => random_item(edit rng, counters, rarity))
  var items = List.filled_by(1500, position => part[position % part.size])
  var sequence = sequence_of(counters, items)
  for _ in 0..5 {
    position = rng.below(items.size)
    items[position] = random_item(edit rng, counters, 4)
    _ = sequence.set(position, items[position])
  }

  labels = model.labels(counters, items)
  for _ in 0..4 {
    if rng.choice(labels) is some(some(near)) {
      expect_lookups(sequence, counters, items, labels, near)
    }
  }
}
