// Finds the nearest entry that has a given effect on a slot, by skipping the subtrees that have
// none.
part of tree

// Returns the first position, from `start` on, at which the event happens to the slot.
pub fn Tree.first(self, event: Event, slot: Size, start: Int, scheme: Scheme) -> Size? {
  proved require @is_sound(scheme)
  claim if result is some(found) {
    start <= found < @size and @happens_at(found, event, slot, scheme)
  }

  claim every position in max(start, 0)..(result else @size) {
    not @happens_at(position, event, slot, scheme)
  }

  if start >= @size or not @tallies[slot].has(event) { return none }

  match @body {
    :leaf(entries) => {
      for position in max(start, 0)..entries.size {
        if entries[position].effect_on(slot, scheme).is_a(event) { return position }
      }

      none
    }
    :branch(left, right) => {
      if left.first(event, slot, start, scheme) is some(position) { return position }
      left.size + (try right.first(event, slot, start - left.size, scheme))
    }
  }
}

// Returns the last position before `end` at which the event happens to the slot.
pub fn Tree.last(self, event: Event, slot: Size, end: Int, scheme: Scheme) -> Size? {
  proved require @is_sound(scheme)
  claim if result is some(found) {
    found < min(end, @size) and @happens_at(found, event, slot, scheme)
  }

  claim every position in 0..min(end, @size) {
    if @happens_at(position, event, slot, scheme) { result is some(found) and position <= found }
  }

  if end <= 0 or not @tallies[slot].has(event) { return none }

  match @body {
    :leaf(entries) => {
      for position in reverse 0..min(end, entries.size) {
        if entries[position].effect_on(slot, scheme).is_a(event) { return position }
      }

      none
    }
    :branch(left, right) => {
      if right.last(event, slot, end - left.size, scheme) is some(position) {
        return left.size + position
      }

      left.last(event, slot, end, scheme)
    }
  }
}

pub spec fn Tree.happens_at(self, position: Int, event: Event, slot: Int, scheme: Scheme) -> Bool {
  @entries().get(position) is some(entry) and entry.effect(slot, scheme).is_a(event)
}
