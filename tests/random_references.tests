// Makes random references, edits, undo and redo, and compares the package with the model.
import numbering { Counter, Gone, Handle, Item, Sequence }
import random { Rng }
import ./checks { expect_items }
import ./drawing { random_counters, random_item }
import ./helpers { sequence_of }
import ./model { Document }

// A sequence, its model, and the handles that it has given, by the model's ids.
type Trial { sequence: Sequence<Int>, document: Document, handles: Map<Int, Handle> = Map() }

// Asks for a random item's handle, and returns its id. Sometimes it's an earlier one, which may be
// gone.
fn Trial.pick(edit self, edit rng: Rng) -> Int {
  if not @handles.is_empty() and rng.below(4) == 0 {
    return @handles.key_at(rng.below(@handles.size))
  }

  position = rng.below(@document.ids.size)
  id = @document.ids[position]
  handle = @sequence.handle(position)
  expect @handles.all((other, given) => (given == handle) == (other == id))
  @handles[id] = handle
  id
}

// Makes or withdraws a random reference. Some name an item that's gone, or a reference that isn't
// there.
fn Trial.refer(edit self, edit rng: Rng) {
  citer = @pick(edit rng)
  target = @pick(edit rng)
  match rng.below(6) {
    0 => @withdraw(citer, target)
    1 => if rng.choice(@document.references) is some((from, to)) { @withdraw(from, to) }
    else => if @document.ids.has(citer) and @document.ids.has(target) {
      @sequence.cite(@handles[citer], @handles[target])
      @document.references.push_unique((citer, target))
    } else {
      expect @sequence.cite(@handles[citer], @handles[target]) fails Gone { .. }
    }
  }
}

fn Trial.withdraw(edit self, citer: Int, target: Int) {
  @sequence.withdraw(@handles[citer], @handles[target])
  @document.references.retain(reference => reference != (citer, target))
}

fn Trial.expect_agreement(self) {
  cited = @document.reference_labels()
  for id, handle in @handles {
    expect @sequence.reference_label(handle)?.numbers == cited.get(id)
    expect @sequence.position(handle) == @document.ids.find(id)
    expect @sequence.citers(handle) == @document.citers(target => target == id)
    made = @document.references.filter(((citer, _)) => citer == id)
    expect @sequence.targets(handle).sorted()
      == made.map(((_, target)) => @handles[target]).sorted()
  }

  expect @sequence.broken_citers() == @document.citers(target => not @document.ids.has(target))
}

// Makes a random edit in both, which leaves at least one item.
fn Trial.change(edit self, edit rng: Rng, item: Item<Int>) {
  size = @document.ids.size
  start = rng.below(size)
  end = min(start + rng.below(2 << rng.below(5)), size)
  match rng.below(6) {
    0 => {
      _ = @sequence.set(start, item)
      @document.items[start] = item
    }
    1 if size > 1 => {
      _ = @sequence.remove(start)
      @document.splice(start, start + 1, [])
    }
    2 => {
      _ = @sequence.insert(start, item)
      @document.splice(start, start, [item])
    }
    3 => {
      added = List.filled(1 + rng.below(8), item)
      _ = @sequence.splice(start, end, added)
      @document.splice(start, end, added)
    }
    else => {
      to = rng.below(size - (end - start) + 1)
      _ = @sequence.move(start, end, to)
      @document.move(start, end, to)
    }
  }
}

fn Trial.new(counters: [Counter], items: [Item<Int>]) -> Trial {
  var trial = Trial { sequence: sequence_of(counters, items), document: Document { counters } }
  trial.document.splice(0, 0, items)
  trial
}

fn run_trial(edit rng: Rng, counters: [Counter], new_item: fn(edit Rng) -> Item<Int>) {
  items = List.filled_by(1 + rng.below(4 << rng.below(6)), _ => new_item(edit rng))
  var trial = Trial.new(counters, items)
  for _ in 0..30 {
    for _ in 0..rng.below(6) { trial.refer(edit rng) }
    old_names = trial.document.names()
    item = new_item(edit rng)
    trial.change(edit rng, item)
    names = trial.document.names()
    expect trial.sequence.citers_to_redraw()
      == trial.document.citers(target => names.get(target) != old_names.get(target))
    trial.expect_agreement()
  }
}

test "handles and references follow any edits, which list just the stale citers" (seed: u32) {
  set_time_limit(120s)

  var rng = random.new(seed)
  counters = random_counters(edit rng)
  rarity = 4 << rng.below(4)
  run_trial(edit rng, counters, (edit source) => random_item(edit source, counters, rarity))
}

test "references stay right where most items are unnumbered" (seed: u32) {
  set_time_limit(120s)

  var rng = random.new(seed)
  counters = random_counters(edit rng)
  spacing = 2 << rng.below(4)
  run_trial(edit rng, counters, (edit source) => {
    item = random_item(edit source, counters, 4)
    if source.below(spacing) == 0 { item } else { Item { ..item, mark: :unnumbered } }
  })
}

// Goes back or forward to a saved copy. The model never gives an id to a second item.
fn Trial.restore(edit self, saved: Trial) {
  @sequence.restore(saved.sequence)
  @document = Document { ..saved.document, next_id: @document.next_id }
  @handles = saved.handles
}

test "a handle leads to its own item or is gone, through any undo and redo" (seed: u32) {
  set_time_limit(120s)

  var rng = random.new(seed)
  counters = random_counters(edit rng)
  items = List.filled_by(1 + rng.below(12), _ => random_item(edit rng, counters, 4))
  var trial = Trial.new(counters, items), copies = List<Trial>()

  // Every handle that was ever given, with its item's id.
  var owners = Map<Handle, Int>()
  for _ in 0..40 {
    match rng.below(6) {
      0 => copies.push(trial)
      1 => if rng.choice(copies) is some(saved) { trial.restore(saved) }
      2 => {
        item = random_item(edit rng, counters, 4)
        trial.change(edit rng, item)
      }
      else => trial.refer(edit rng)
    }

    expect_items(trial.sequence, trial.document.items, model.labels(counters, trial.document.items))
    trial.expect_agreement()
    for id, handle in trial.handles { expect owners.get_or_insert(handle, id) == id }
    for handle, id in owners {
      position = trial.sequence.position(handle)
      expect position is none or position == trial.document.ids.find(id)
    }
  }
}
