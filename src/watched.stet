// Finds the watched items in an edit's stretches. Each counter's are kept apart, since a stretch
// may span any number of other counters' items, which an edit mustn't visit.

import ./changes { Stretch, moved_list }
import ./handle { Handle }
import ./sparse { Sparse, empty_places, is_within }

// A counter gets its row when one of its items is first watched.
pub type Watched { pub readonly size: Size = 0, rows: Map<Text, Sparse> = Map() }
  claim every _, row in @rows { row.size == @size }

pub fn Watched.new() -> Watched { Watched {} }

pub fn Watched.add(edit self, counter: Str, position: Size, handle: Handle) {
  require position < @size
  claim every name: Text {
    before = (old self).row(name)
    @row(name) == if name == counter { before.with_item_at(position, handle) } else { before }
  }

  @rows.get_or_insert(counter, Sparse.gap(@size)).set(position, handle)
}

pub fn Watched.remove(edit self, position: Size) {
  require position < @size
  claim every name: Text {
    @row(name) == (old self).row(name).with_item_at(position, none)
  }

  for _, edit row in @rows {
    if row.get(position) is not none { row.set(position, none) }
  }
}

// Returns the watched items that the stretches cover.
pub fn Watched.within(self, stretches: [Stretch]) -> List<Handle> {
  claim every handle: Handle { result.has(handle) == @covers(handle, stretches) }

  var found = List<Handle>()
  for stretch in stretches {
    row = @rows.get(stretch.counter) else continue
    found.append(row.within(stretch.start, stretch.end))
  }

  found
}

// Follows an edit that put `count` new items in place of start..end.
pub fn Watched.splice(edit self, start: Size, end: Size, count: Size) {
  require start <= end <= @size
  claim @size == old @size + count - (end - start)
  claim every name: Text {
    before = (old self).row(name)
    @row(name) == before[..start] + empty_places(count) + before[end..]
  }

  for _, edit row in @rows {
    invariant every name: Text {
      @rows.has(name) == (old @rows).has(name)
        and if (old @rows).get(name) is some(before) {
          places = before.places()
          @rows[name].places()
            == if _rest.has(name) {
              places
            } else {
              places[..start] + empty_places(count) + places[end..]
            }
        }
    }

    _ = row.splice(start, end, Sparse.gap(count))
  }

  @size += count - (end - start)
  prove empty_places(@size)
    == empty_places(old @size)[..start] + empty_places(count) + empty_places(old @size)[end..]
}

pub fn Watched.move(edit self, start: Size, end: Size, to: Size) {
  require start <= end <= @size, to + end - start <= @size
  claim every name: Text {
    @row(name) == moved_list((old self).row(name), start, end, to)
  }

  for _, edit row in @rows { row.move(start, end, to) }
}

// The handle of each item that's watched under a counter.
pub spec fn Watched.row(self, counter: Str) -> [Handle?] {
  claim result.size == @size

  if @rows.get(counter) is some(row) { row.places() } else { empty_places(@size) }
}

pub spec fn Watched.covers(self, handle: Handle, stretches: [Stretch]) -> Bool {
  any stretch in stretches {
    is_within(handle, @row(stretch.counter), stretch.start, stretch.end)
  }
}
