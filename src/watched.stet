// Finds the watched items in an edit's stretches. Each counter's are kept apart, since a stretch
// may hold any number of other counters' items, which an edit mustn't visit. So are its
// unnumbered ones, whose references change in other stretches than its labels do.

import ./changes { Stretch }
import ./handle { Handle }
import ./lists { moved_list }
import ./sparse { Sparse, empty_places, is_within }

pub data Group { counter: Text, is_numbered: Bool }

// A group gets its row when one of its items is first watched.
pub type Watched { pub readonly size: Size = 0, rows: Map<Group, Sparse> = Map() }
  claim every _, row in @rows { row.size == @size }

pub fn Watched.new() -> Watched { Watched {} }

pub fn Watched.add(edit self, group: Group, position: Size, handle: Handle) {
  require position < @size
  claim every other: Group {
    before = (old self).row(other)
    @row(other) == if other == group { before.with_item_at(position, handle) } else { before }
  }

  @rows.get_or_insert(group, Sparse.gap(@size)).set(position, handle)
}

pub fn Watched.remove(edit self, position: Size) {
  require position < @size
  claim every group: Group {
    @row(group) == (old self).row(group).with_item_at(position, none)
  }

  for _, edit row in @rows {
    // Kept for a user's release, as src/proofs/README.md explains.
    invariant every group: Group {
      @rows.has(group) == (old @rows).has(group)
        and if (old @rows).get(group) is some(before) {
          places = before.places()
          @rows[group].size == @size
            and @rows[group].places()
              == if _rest.has(group) { places } else { places.with_item_at(position, none) }
        }
    }

    if row.get(position) is not none { row.set(position, none) }
  }
}

// Returns the counters that may have an unnumbered item that's watched.
pub fn Watched.borrowing_counters(self) -> List<Text> {
  claim every counter: Text {
    result.has(counter) or @row(Group { counter, is_numbered: false }) == empty_places(@size)
  }

  var counters = List<Text>()
  for group, _ in @rows {
    invariant every other, _ in @rows {
      other.is_numbered or _rest.has(other) or counters.has(other.counter)
    }

    if not group.is_numbered { counters.push(group.counter) }
  }

  counters
}

// Returns either the numbered or the unnumbered watched items that the stretches cover.
pub fn Watched.within(self, stretches: [Stretch], is_numbered: Bool) -> List<Handle> {
  claim every handle: Handle {
    result.has(handle) == @covers(handle, stretches, is_numbered)
  }

  var found = List<Handle>()
  for stretch in stretches {
    row = @rows.get(Group { counter: stretch.counter, is_numbered }) else continue
    found.append(row.within(stretch.start, stretch.end))
  }

  found
}

// Follows an edit that put `count` new items in place of start..end.
pub fn Watched.splice(edit self, start: Size, end: Size, count: Size) {
  require start <= end <= @size
  claim @size == old @size + count - (end - start)
  claim every group: Group {
    before = (old self).row(group)
    @row(group) == before[..start] + empty_places(count) + before[end..]
  }

  for _, edit row in @rows {
    invariant every group: Group {
      @rows.has(group) == (old @rows).has(group)
        and if (old @rows).get(group) is some(before) {
          places = before.places()
          @rows[group].places()
            == if _rest.has(group) {
              places
            } else {
              places[..start] + empty_places(count) + places[end..]
            }
        }
    }

    _ = row.splice(start, end, Sparse.gap(count))
  }

  @size += count - (end - start)
  prove empty_places(@size)
    == empty_places(old @size)[..start] + empty_places(count) + empty_places(old @size)[end..]
}

pub fn Watched.move(edit self, start: Size, end: Size, to: Size) {
  require start <= end <= @size, to + end - start <= @size
  claim every group: Group {
    @row(group) == moved_list((old self).row(group), start, end, to)
  }

  for _, edit row in @rows { row.move(start, end, to) }
}

// The handle of each item that's watched in a group.
pub spec fn Watched.row(self, group: Group) -> [Handle?] {
  claim result.size == @size

  if @rows.get(group) is some(row) { row.places() } else { empty_places(@size) }
}

pub spec fn Watched.covers(self, handle: Handle, stretches: [Stretch], is_numbered: Bool) -> Bool {
  any stretch in stretches {
    row = @row(Group { counter: stretch.counter, is_numbered })
    is_within(handle, row, stretch.start, stretch.end)
  }
}
