// Turns the caller's counters into a flat list of slots. A slot is one level of one counter, and
// holds one number of a label. The rest of the package knows counters only by their slots.

// Names a level of a counter. The items at that level and at shallower ones are what another
// counter depends on.
pub data Anchor { counter: Text, level: Int = 1 }

// Declares a counter. Its anchors have to name counters that are declared before it, which rules
// out cycles.
pub data Counter {
  name: Text,
  levels: Int = 1,
  // Resets this counter, and begins its labels, as the chapter does in "Figure 3.1".
  within: Anchor? = none,
  // These reset this counter too, but aren't shown in its labels.
  reset_by: List<Anchor> = [],
}

// Why a counter's declaration, or a mention of one, was refused.
pub type CounterError =
  | declared_twice(Text)
  | no_levels(Text)
  | unknown_counter(Text)
  | unknown_level(Text, Int)

CounterError is Shown {
  fn text(self) -> Text {
    match self {
      :declared_twice(name) => "the counter \"{name}\" is declared twice"
      :no_levels(name) => "the counter \"{name}\" needs at least one level"
      :unknown_counter(name) => "the counter \"{name}\" hasn't been declared"
      :unknown_level(name, level) => "the counter \"{name}\" has no level {level}"
    }
  }
}

pub type Slot {
  pub readonly counter: Text,
  pub readonly level: Int,
  // The slots whose numbers make up the label of an item in this one.
  pub readonly shown: List<Size>,
  // Says for each earlier slot whether its items reset this one. No later slot's do.
  is_reset_by: List<Bool>,
}

pub type Scheme { pub readonly slots: List<Slot> }

pub fn Scheme.new(counters: [Counter]) -> Scheme fails CounterError {
  var scheme = Scheme { slots: [] }
  for counter in counters { scheme.declare(counter) }
  scheme
}

fn Scheme.declare(edit self, counter: Counter) fails CounterError {
  if @has_counter(counter.name) { fail :declared_twice(counter.name) }
  if counter.levels < 1 { fail :no_levels(counter.name) }

  var parents = counter.reset_by.map(anchor => @slot_of(anchor.counter, anchor.level))
  var prefix = List<Size>()
  if counter.within is some(anchor) {
    parent = @slot_of(anchor.counter, anchor.level)
    parents.push(parent)
    prefix = @slots[parent].shown
  }

  for level in 1..=counter.levels {
    slot = @slots.size
    is_reset_by = List.filled_by(slot, other => parents.any(parent => @moves(other, parent)))
    prefix.push(slot)
    @slots.push(Slot { counter: counter.name, level, shown: prefix, is_reset_by })
    parents = [slot]
  }
}

fn Scheme.has_counter(self, counter: Str) -> Bool { @slots.any(slot => slot.counter == counter) }

pub fn Scheme.slot_of(self, counter: Str, level: Int) -> Size fails CounterError {
  claim succeeds == @has_level(counter, level)
  claim if succeeds { @is_slot_of(result, counter, level) }

  if not @has_counter(counter) { fail :unknown_counter(counter) }

  @slots.find_where(slot => slot.counter == counter and slot.level == level)
    else fail :unknown_level(counter, level)
}

// Returns the counter's slot whose labels have this many numbers, if it has one.
pub fn Scheme.slot_showing(self, counter: Str, count: Size) -> Size? fails CounterError {
  if not @has_counter(counter) { fail :unknown_counter(counter) }

  @slots.find_where(slot => slot.counter == counter and slot.shown.size == count)
}

// Whether a numbered item in `source` puts the number in `target` back to 0.
pub fn Scheme.resets(self, source: Size, target: Size) -> Bool {
  claim result == @is_reset(target, source)

  source < target and @slots[target].is_reset_by[source]
}

// Whether a numbered item in `source` either advances or resets `target`.
fn Scheme.moves(self, source: Size, target: Size) -> Bool {
  source == target or @resets(source, target)
}

pub spec fn Scheme.is_reset(self, target: Int, source: Int) -> Bool {
  0 <= source < target and @slots.get(target) is some(slot) and slot.is_reset_by.get(source) == true
}

pub spec fn Scheme.has_level(self, counter: Str, level: Int) -> Bool {
  @slots.any(slot => slot.counter == counter and slot.level == level)
}

pub spec fn Scheme.is_slot_of(self, index: Int, counter: Str, level: Int) -> Bool {
  @slots.get(index) is some(slot) and slot.counter == counter and slot.level == level
}

pub spec fn Scheme.shown_by(self, index: Int) -> [Size] {
  if @slots.get(index) is some(slot) { slot.shown } else { [] }
}
