// Finds the watched items in an edit's stretches. Each counter's are kept apart, since a stretch
// may span any number of other counters' items, which an edit mustn't visit.

import ./changes { Stretch }
import ./handle { Handle }
import ./sparse { Sparse }

// A counter gets its row when one of its items is first watched.
pub type Watched { size: Size = 0, rows: Map<Text, Sparse> = Map() }

pub fn Watched.new() -> Watched { Watched {} }

pub fn Watched.add(edit self, counter: Str, position: Size, handle: Handle) {
  @rows.get_or_insert(counter, Sparse.gap(@size)).set(position, handle)
}

pub fn Watched.remove(edit self, position: Size) {
  for _, edit row in @rows {
    if row.get(position) is not none { row.set(position, none) }
  }
}

// Returns the watched items that the stretches cover.
pub fn Watched.within(self, stretches: [Stretch]) -> List<Handle> {
  var found = List<Handle>()
  for stretch in stretches {
    row = @rows.get(stretch.counter) else continue
    found.append(row.within(stretch.start, stretch.end))
  }

  found
}

// Follows an edit that put `count` new items in place of start..end.
pub fn Watched.splice(edit self, start: Size, end: Size, count: Size) {
  for _, edit row in @rows { _ = row.splice(start, end, Sparse.gap(count)) }
  @size += count - (end - start)
}

pub fn Watched.move(edit self, start: Size, end: Size, to: Size) {
  for _, edit row in @rows { row.move(start, end, to) }
}
