// Turns the caller's counters into a flat list of slots. A slot is one level of one counter, and
// holds one number of a label. The rest of the package knows counters only by their slots.

part proofs/scheme

// Each slot has a list as long as the slots before it, so this many can take 450 MB.
pub const default_max_levels = 10_000

// Names a level of a counter. The items at that level and at shallower ones are what another
// counter depends on.
pub data Anchor { counter: Text, level: Int = 1 }

// Declares a counter. Its anchors have to name counters that are declared before it, which rules
// out cycles.
pub data Counter {
  name: Text,
  levels: Int = 1,
  // Resets this counter, and begins its labels, as the chapter does in "Figure 3.1".
  within: Anchor? = none,
  // These reset this counter too, but aren't shown in its labels.
  reset_by: List<Anchor> = [],
}

// Why a counter's declaration, or a mention of one, was refused.
pub type CounterError =
  | declared_twice(Text)
  | no_levels(Text)
  // With this counter, the levels of all the counters would pass this limit.
  | too_many_levels(Text, Size)
  | unknown_counter(Text)
  | unknown_level(Text, Int)

CounterError is Shown {
  fn text(self) -> Text {
    match self {
      :declared_twice(name) => "the counter \"{name}\" is declared twice"
      :no_levels(name) => "the counter \"{name}\" needs at least one level"
      :too_many_levels(name, limit) =>
        "the counter \"{name}\" brings the levels in all to more than max_levels, which is {limit}"
      :unknown_counter(name) => "the counter \"{name}\" hasn't been declared"
      :unknown_level(name, level) => "the counter \"{name}\" has no level {level}"
    }
  }
}

pub type Slot {
  pub readonly counter: Text,
  pub readonly level: Int,
  // The slots whose numbers make up the label of an item in this one.
  pub readonly shown: List<Size>,
  // Says for each earlier slot whether its items reset this one. No later slot's do.
  is_reset_by: List<Bool>,
  // Whether its labels have several numbers, and are reset by an item that they don't show. A
  // single number counts up without gaps after each reset, so its range is all that a lookup needs.
  pub readonly is_repeated_by_resets: Bool,
}

pub type Scheme { pub readonly slots: List<Slot> }
  // A counter's slots differ in their levels, and in how many numbers their labels have.
  claim every later in 0..@slots.size {
    every earlier in 0..later {
      if @slots[earlier].counter == @slots[later].counter {
        @slots[earlier].level < @slots[later].level
          and @slots[earlier].shown.size < @slots[later].shown.size
      }
    }
  }
  // An item shows or resets each number that its counter's other levels show.
  claim every index, slot in @slots {
    every other in @slots {
      if other.counter == slot.counter {
        every shown in other.shown { slot.shown.has(shown) or @is_reset(shown, index) }
      }
    }
  }
  // A label ends with its own slot's number, and whatever changes one of its numbers resets the
  // rest.
  claim every index, slot in @slots { slot.shown.last() == index and @is_nested(slot.shown) }
  // A slot's number has the same place in every label that shows it.
  claim every slot in @slots {
    every place, shown in slot.shown { @shown_by(shown).size == place + 1 }
  }

pub fn Scheme.new(counters: [Counter], max_levels: Size = default_max_levels) -> Scheme
    fails CounterError {
  claim succeeds == (are_well_declared(counters) and total_levels(counters) <= max_levels)
  claim if succeeds { result.slots.size <= max_levels }
  claim if succeeds { result.follows(counters) and result.lays_out(counters) }

  var scheme = Scheme { slots: [] }
  for index, counter in counters {
    // The limit holds on the way too, even if a later counter is refused.
    invariant scheme.slots.size == total_levels(counters[..index]) <= max_levels

    if counter.levels > max_levels - scheme.slots.size {
      fail :too_many_levels(counter.name, max_levels)
    }

    spec before = scheme
    proof has_room_for_what_may_follow(scheme, counters[..index], counter)
    scheme.declare(counter)
    proof declaring_follows(before, scheme, counters[..index], counter)
    proof declaring_lays_out(before, scheme, counters[..index], counter)
  }

  scheme
}

fn Scheme.declare(edit self, counter: Counter) fails CounterError {
  claim succeeds == (old self).has_room_for(counter)
  claim if succeeds { @extends(old self, counter) }
  claim if succeeds {
    every index in old @slots.size..@slots.size { @is_labeled_for(index, counter) }
  }

  if @has_counter(counter.name) { fail :declared_twice(counter.name) }
  if counter.levels < 1 { fail :no_levels(counter.name) }

  parents = counter.anchors().map(anchor => @slot_of(anchor.counter, anchor.level))
  var is_reset_by = List.filled_by(
    @slots.size,
    source => parents.any(parent => source == parent or @resets(source, parent)),
  )
  var shown = List<Size>()
  if counter.within is some(anchor) { shown = @slots[@slot_of(anchor.counter, anchor.level)].shown }

  spec before = self
  spec prefix = shown
  var slots = List<Slot>()
  first = @slots.size

  // Kept for a user's release, as src/proofs/README.md explains.
  prove @is_nested(prefix)
  prove every place, slot in prefix {
    slot < first
      and @shown_by(slot).size == place + 1
      and @reaches_an_anchor(slot, counter)
      and every source in 0..slot {
        if @is_reset(slot, source) { @reaches_an_anchor(source, counter) }
      }
  }

  for index in 0..counter.levels {
    invariant slots.size == index and is_reset_by.size == first + index
    invariant shown == prefix + range_list(first, first + index)
    invariant every source, is_reset in is_reset_by {
      is_reset == (source >= first or before.reaches_an_anchor(source, counter))
    }

    invariant every done, slot in slots {
      before.is_new_slot(slot, counter, done + 1)
        and slot.shown == prefix + range_list(first, first + done + 1)
    }

    shown.push(first + index)

    // It's reset by each of the other slots that it shows, so any more are ones that it doesn't.
    is_repeated_by_resets = shown.size > 1 and is_reset_by.count(is_reset => is_reset) >= shown.size
    slots.push(Slot {
      counter: counter.name,
      level: index + 1,
      shown,
      is_reset_by,
      is_repeated_by_resets,
    })

    is_reset_by.push(true)
  }

  @slots.append(slots)
}

fn Counter.anchors(self) -> List<Anchor> {
  if @within is some(anchor) { @reset_by + [anchor] } else { @reset_by }
}

fn Scheme.has_counter(self, counter: Str) -> Bool { @slots.any(slot => slot.counter == counter) }

pub fn Scheme.slot_of(self, counter: Str, level: Int) -> Size fails CounterError {
  claim succeeds == @has_level(counter, level)
  claim if succeeds { @is_slot_of(result, counter, level) }

  if not @has_counter(counter) { fail :unknown_counter(counter) }

  @slots.find_where(slot => slot.counter == counter and slot.level == level)
    else fail :unknown_level(counter, level)
}

// Returns the counter's slot whose labels have this many numbers, if it has one.
pub fn Scheme.slot_showing(self, counter: Str, count: Size) -> Size? fails CounterError {
  claim succeeds == @slots.any(slot => slot.counter == counter)
  claim if succeeds {
    every index, slot in @slots {
      (result == index) == (slot.counter == counter and slot.shown.size == count)
    }
  }

  claim if succeeds and result is some(index) { index < @slots.size }

  if not @has_counter(counter) { fail :unknown_counter(counter) }

  @slots.find_where(slot => slot.counter == counter and slot.shown.size == count)
}

// Whether a numbered item in `source` puts the number in `target` back to 0.
pub fn Scheme.resets(self, source: Size, target: Size) -> Bool {
  claim result == @is_reset(target, source)

  source < target and @slots[target].is_reset_by[source]
}

// Whether the label of an item in `source` shows the number in `target`.
pub fn Scheme.shows(self, source: Size, target: Size) -> Bool {
  claim result == @shown_by(source).has(target)

  target <= source and @slots[source].shown.get(@slots[target].shown.size - 1) == target
}

pub spec fn Scheme.is_reset(self, target: Int, source: Int) -> Bool {
  0 <= source < target and @slots.get(target) is some(slot) and slot.is_reset_by.get(source) == true
}

pub spec fn Scheme.is_nested(self, shown: [Size]) -> Bool {
  every later in 0..shown.size {
    every earlier in 0..later {
      @is_reset(shown[later], shown[earlier]) and every source in 0..shown[earlier] {
        if @is_reset(shown[earlier], source) { @is_reset(shown[later], source) }
      }
    }
  }
}

pub spec fn Scheme.has_level(self, counter: Str, level: Int) -> Bool {
  @slots.any(slot => slot.counter == counter and slot.level == level)
}

pub spec fn Scheme.is_slot_of(self, index: Int, counter: Str, level: Int) -> Bool {
  @slots.get(index) is some(slot) and slot.counter == counter and slot.level == level
}

pub spec fn Scheme.shown_by(self, index: Int) -> [Size] {
  if @slots.get(index) is some(slot) { slot.shown } else { [] }
}

spec fn Counter.declared_anchors(self) -> [Anchor] {
  if @within is some(anchor) { @reset_by + [anchor] } else { @reset_by }
}

pub spec fn are_well_declared(counters: [Counter]) -> Bool {
  every index, counter in counters { may_follow(counters[..index], counter) }
}

pub spec fn total_levels(counters: [Counter]) -> Int { counters.sum(counter => counter.levels) }

// Whether a counter has a level, a new name, and anchors only at the levels of earlier counters.
spec fn may_follow(earlier: [Counter], counter: Counter) -> Bool {
  counter.levels >= 1
    and (every other in earlier { other.name != counter.name })
    and every anchor in counter.declared_anchors() {
      any other in earlier {
        other.name == anchor.counter and 1 <= anchor.level <= other.levels
      }
    }
}

// Whether the counter called `name` is declared to depend on this level of `source`, directly or
// through other counters.
pub spec fn depends(counters: [Counter], name: Str, source: Str, level: Int) -> Bool {
  decreases counters.size

  last = counters.last() else return false
  earlier = counters[..counters.size - 1]
  if last.name != name { return depends(earlier, name, source, level) }
  any anchor in last.declared_anchors() {
    (anchor.counter == source and level <= anchor.level)
      or depends(earlier, anchor.counter, source, level)
  }
}

// Whether an item resets just the deeper levels of its counter, and the counters that depend on it.
pub spec fn Scheme.follows(self, counters: [Counter]) -> Bool {
  (every counter in counters {
    every anchor in counter.declared_anchors() { @has_level(anchor.counter, anchor.level) }
  })
    and (every target_index, target in @slots {
      every source_index, source in @slots {
        @is_reset(target_index, source_index)
          == if source.counter == target.counter {
            source.level < target.level
          } else {
            depends(counters, target.counter, source.counter, source.level)
          }
      }
    })
    and every slot in @slots {
      not depends(counters, slot.counter, slot.counter, slot.level)
    }
}

// Whether the slots are just the declared levels, each with the label that its counter asks for.
pub spec fn Scheme.lays_out(self, counters: [Counter]) -> Bool {
  (every counter in counters {
    every level in 1..=counter.levels { @has_level(counter.name, level) }
  })
    and every index in 0..@slots.size {
      any counter in counters { @is_labeled_for(index, counter) }
    }
}

// Whether a slot is one of a counter's, and its label is the level above's and then its own number.
// Above the first level is whatever the counter is within.
spec fn Scheme.is_labeled_for(self, index: Int, counter: Counter) -> Bool {
  slot = @slots.get(index) else return false
  if slot.counter != counter.name or not 1 <= slot.level <= counter.levels { return false }
  if slot.level > 1 { return @continues_label(index, slot.counter, slot.level - 1) }
  anchor = counter.within else return slot.shown == [index]
  @continues_label(index, anchor.counter, anchor.level)
}

spec fn Scheme.continues_label(self, index: Int, counter: Str, level: Int) -> Bool {
  any above in 0..index {
    @is_slot_of(above, counter, level) and @shown_by(index) == @shown_by(above) + [index]
  }
}
