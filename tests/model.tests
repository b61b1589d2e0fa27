// A slow and plain reading of the spec, which counts from the beginning. It works from the
// declarations themselves, and calls none of the package's code.
import numbering { Anchor, Counter, Item }

// Returns each item's numbers, or none if it's unnumbered.
pub fn labels(counters: [Counter], items: [Item<Int>]) -> List<List<Int>?> {
  var counts = Map.of(counters, counter => (counter.name, List.filled(counter.levels, 0)))
  var found = List<List<Int>?>()
  for item in items {
    if item.mark is :unnumbered {
      found.push(none)
      continue
    }

    edit own = counts.get(item.counter) else panic("the test uses declared counters")
    own[item.level - 1] = if item.mark is :restart(start) { start } else { own[item.level - 1] + 1 }
    own[item.level..].fill(0)
    for counter in counters {
      if depends_on(counters, counter, item) {
        counts[counter.name] = List.filled(counter.levels, 0)
      }
    }

    found.push(numbers(counters, counts, item.counter, item.level))
  }

  found
}

fn named(counters: [Counter], name: Str) -> Counter {
  counters.first_where(counter => counter.name == name) else panic("the counter is declared")
}

fn depends_on(counters: [Counter], counter: Counter, item: Item<Int>) -> Bool {
  (counter.within is some(within) and is_under(counters, within, item))
    or counter.reset_by.any(anchor => is_under(counters, anchor, item))
}

fn is_under(counters: [Counter], anchor: Anchor, item: Item<Int>) -> Bool {
  (anchor.counter == item.counter and item.level <= anchor.level)
    or depends_on(counters, named(counters, anchor.counter), item)
}

fn numbers(counters: [Counter], counts: Map<Text, List<Int>>, name: Str, level: Int) -> List<Int> {
  own = copy (counts.get(name) else panic("the counter is declared"))[..level]
  anchor = named(counters, name).within else return own
  numbers(counters, counts, anchor.counter, anchor.level) + own
}

// Returns a list with start..end moved, so that it begins at `to`.
pub fn moved<T: Copy + Owned>(rows: [T], start: Int, end: Int, to: Int) -> List<T> {
  others = rows[..start] + rows[end..]
  others[..to] + rows[start..end] + others[to..]
}

// Every item has an id from the start, which is kept beside it.
pub data Document {
  counters: List<Counter>,
  items: List<Item<Int>> = [],
  ids: List<Int> = [],
  next_id: Int = 0,
  // Each is a citer's id and its target's.
  references: List<(Int, Int)> = [],
}

pub fn Document.splice(edit self, start: Int, end: Int, added: [Item<Int>]) {
  @items = @items[..start] + added + @items[end..]
  @ids = @ids[..start] + List.filled_by(added.size, offset => @next_id + offset) + @ids[end..]
  @next_id += added.size
  @references = @references.filter(((citer, _)) => @ids.has(citer))
}

pub fn Document.move(edit self, start: Int, end: Int, to: Int) {
  @items = moved(@items, start, end, to)
  @ids = moved(@ids, start, end, to)
}

// Returns the positions of the items that cite one whose id passes a test.
pub fn Document.citers(self, is_wanted: fn(Int) -> Bool) -> List<Size> {
  citing = @references.filter(((_, target)) => is_wanted(target)).map(((citer, _)) => citer)
  var positions = List<Size>()
  for position, id in @ids {
    if citing.has(id) { positions.push(position) }
  }

  positions
}

// Returns the numbers that a reference to each item shows, by its id, for those that have any.
pub fn Document.reference_labels(self) -> Map<Int, List<Int>> {
  var cited = Map<Int, List<Int>>(), latest = Map<Text, List<Int>>()
  for position, label in labels(@counters, @items) {
    counter = @items[position].counter
    if label is some(own) { latest[counter] = own }
    if latest.get(counter) is some(nearest) { cited[@ids[position]] = nearest }
  }

  cited
}

// Returns each item's counter, its own numbers and those that a reference to it shows, by its id.
pub fn Document.names(self) -> Map<Int, (Text, List<Int>?, List<Int>?)> {
  cited = @reference_labels()
  var names = Map<Int, (Text, List<Int>?, List<Int>?)>()
  for position, label in labels(@counters, @items) {
    names[@ids[position]] = (@items[position].counter, label, cited.get(@ids[position]))
  }

  names
}
