part of scheme

// Whether items in `source` advance or reset a level that the counter is anchored to.
spec fn Scheme.reaches_an_anchor(self, source: Int, counter: Counter) -> Bool {
  any anchor in counter.declared_anchors() {
    any parent in 0..@slots.size {
      @is_slot_of(parent, anchor.counter, anchor.level)
        and (source == parent or @is_reset(parent, source))
    }
  }
}

// Whether a slot is the right one for a level of the counter that's being added to this scheme.
spec fn Scheme.is_new_slot(self, slot: Slot, counter: Counter, level: Int) -> Bool {
  slot.counter == counter.name
    and slot.level == level
    and slot.is_reset_by.size == @slots.size + level - 1
    and every source, is_reset in slot.is_reset_by {
      is_reset == (source >= @slots.size or @reaches_an_anchor(source, counter))
    }
}

// Whether a counter can be added to this scheme.
spec fn Scheme.has_room_for(self, counter: Counter) -> Bool {
  counter.levels >= 1
    and (every slot in @slots { slot.counter != counter.name })
    and every anchor in counter.declared_anchors() { @has_level(anchor.counter, anchor.level) }
}

// Whether this is `before` with one more counter.
spec fn Scheme.extends(self, before: Scheme, counter: Counter) -> Bool {
  first = before.slots.size
  before.has_room_for(counter)
    and @slots.size == first + counter.levels
    and @slots[..first] == before.slots
    and every index in first..@slots.size {
      before.is_new_slot(@slots[index], counter, index - first + 1)
    }
}

proof fn has_room_for_what_may_follow(scheme: Scheme, counters: [Counter], counter: Counter) {
  require scheme.lays_out(counters), are_well_declared(counters)
  claim scheme.has_room_for(counter) == may_follow(counters, counter)
}

proof fn nothing_depends_on_a_new_name(counters: [Counter], name: Str, source: Str, level: Int) {
  require every counter in counters {
    every anchor in counter.declared_anchors() { anchor.counter != source }
  }

  claim not depends(counters, name, source, level)
  decreases counters.size

  if counters.last() is some(last) {
    earlier = counters[..counters.size - 1]
    nothing_depends_on_a_new_name(earlier, name, source, level)
    prove every anchor in last.declared_anchors() {
      not depends(earlier, anchor.counter, source, level)
    } by {
      nothing_depends_on_a_new_name(earlier, anchor.counter, source, level)
    }
  }
}

proof fn declaring_follows(before: Scheme, after: Scheme, counters: [Counter], counter: Counter) {
  require before.follows(counters), after.extends(before, counter)
  claim after.follows(counters + [counter])

  all = counters + [counter]

  prove every target in after.slots {
    every source_index, source in after.slots {
      if source_index >= before.slots.size {
        not depends(all, target.counter, source.counter, source.level)
      }
    }
  } by {
    nothing_depends_on_a_new_name(all, target.counter, counter.name, source.level)
  }
}

proof fn declaring_lays_out(before: Scheme, after: Scheme, counters: [Counter], counter: Counter) {
  require before.lays_out(counters), after.extends(before, counter)
  require every index in before.slots.size..after.slots.size {
    after.is_labeled_for(index, counter)
  }

  claim after.lays_out(counters + [counter])

  prove every level in 1..=counter.levels {
    after.is_slot_of(before.slots.size + level - 1, counter.name, level)
  }
}
