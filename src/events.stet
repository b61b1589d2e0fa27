// Finds the nearest entry that has a given effect on a slot, by skipping the subtrees that have
// none.
part of tree

// Returns the first position, from `start` on, at which the event happens to the slot.
pub fn Tree.first(self, event: Event, slot: Size, start: Int, scheme: Scheme) -> Size? {
  proved require @is_sound(scheme)
  claim if result is some(found) {
    start <= found < @size and @happens_at(found, event, slot, scheme)
  }

  claim every position in max(start, 0)..(result else @size) {
    not @happens_at(position, event, slot, scheme)
  }

  // It goes down once to `start`, if that's inside the tree, and once to the event that it finds.
  claim cost.steps() <= @descents(0 < start < @size, result is not none)
  claim if start <= 0 and @has(event, slot) { result is not none }

  if start >= @size or not @tallies[slot].has(event) { return none }

  match @body {
    :leaf(entries) => {
      for position in max(start, 0)..entries.size {
        if entries[position].effect_on(slot, scheme).is_a(event) { return position }
      }

      none
    }
    :branch(left, right) => {
      if left.first(event, slot, start, scheme) is some(position) { return position }
      left.size + (try right.first(event, slot, start - left.size, scheme))
    }
  }
}

// Returns the last position before `end` at which the event happens to the slot.
pub fn Tree.last(self, event: Event, slot: Size, end: Int, scheme: Scheme) -> Size? {
  proved require @is_sound(scheme)
  claim if result is some(found) {
    found < min(end, @size) and @happens_at(found, event, slot, scheme)
  }

  claim every position in 0..min(end, @size) {
    if @happens_at(position, event, slot, scheme) { result is some(found) and position <= found }
  }

  claim cost.steps() <= @descents(0 < end < @size, result is not none)
  claim if end >= @size and @has(event, slot) { result is not none }

  if end <= 0 or not @tallies[slot].has(event) { return none }

  match @body {
    :leaf(entries) => {
      for position in reverse 0..min(end, entries.size) {
        if entries[position].effect_on(slot, scheme).is_a(event) { return position }
      }

      none
    }
    :branch(left, right) => {
      if right.last(event, slot, end - left.size, scheme) is some(position) {
        return left.size + position
      }

      left.last(event, slot, end, scheme)
    }
  }
}

pub spec fn Tree.happens_at(self, position: Int, event: Event, slot: Int, scheme: Scheme) -> Bool {
  @entries().get(position) is some(entry) and entry.effect(slot, scheme).is_a(event)
}

spec fn Tree.has(self, event: Event, slot: Int) -> Bool {
  @tallies.get(slot) is some(tally) and tally.has(event)
}

spec fn Tree.descents(self, to_edge: Bool, to_event: Bool) -> Int {
  (if to_edge { @descent_steps() } else { 0 }) + (if to_event { @descent_steps() } else { 0 })
}
