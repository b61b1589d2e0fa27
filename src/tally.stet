// Sums up what a segment does to one slot's number, so that the segment can be skipped. A segment
// is any number of consecutive items, such as those of a subtree.

part proofs/tally

// A count can start this high and still not overflow, however many items follow.
pub type Start = Int where 0 <= it <= 1 << 62

// What one item does to one slot's number. An item in that slot advances or restarts it, and an
// item elsewhere keeps or resets it, or keeps it and shows it in its own label.
pub type Effect = keep | show | advance | restart(Start) | reset

pub fn Effect.applied_to(self, number: Int) -> Int {
  match self {
    :keep | :show => number
    :advance => number + 1
    :restart(start) => start
    :reset => 0
  }
}

// A segment's first restart or reset pins the number: from there on, it doesn't depend on what came
// before the segment. Until then it's open. It's fresh after a reset or a restart at 0 or 1, and
// carried after a higher restart, which usually carries a count on from earlier in the document.
pub type Origin = open | fresh | carried

// Returns what this effect pins the number as, or :open if it doesn't pin it.
pub fn Effect.origin(self) -> Origin {
  match self {
    :keep | :show | :advance => :open
    :restart(start) if start > 1 => :carried
    :restart(_) | :reset => :fresh
  }
}

// The default is the tally of an empty segment.
pub type Tally {
  // Whether any of the segment's numbered items are in this slot.
  has_item: Bool = false,
  // Whether any of them restart at 0. A reset brings the number to 0 too, but no item bears that.
  has_zero: Bool = false,
  // Whether another slot's label shows the number before the segment changes it, or while it's
  // pinned at 0. The second takes a skipped level, so most resets don't lead to it.
  shows_unchanged: Bool = false,
  shows_zero: Bool = false,
  // How often the number advances before it's pinned.
  added: Int = 0,
  // The number at the end of the segment, counted from 0.
  last: Int = 0,
  pub readonly origin: Origin = :open,
  // The fresh numbers have one range, from 0, and the carried ones have another. A single range
  // would reach down to 0 in every segment that has a reset, and so rule out no earlier number.
  fresh_high: Int = -1,
  carried_low: Int = Int.max_value(),
  carried_high: Int = -1,
}

pub fn Tally.empty() -> Tally {
  claim result.sums_up([])

  Tally {}
}

// Adds one more item to the segment.
pub fn Tally.add(edit self, effect: Effect) {
  claim every effects: [Effect] {
    if (old self).sums_up(effects) { @sums_up(effects + [effect]) }
  }

  match effect {
    :keep => {}
    :show => if @last == 0 {
      if @origin is :open { @shows_unchanged = true } else { @shows_zero = true }
    }
    :advance => {
      @has_item = true
      @reach(@last + 1)
    }
    :restart(start) => {
      @has_item = true
      @has_zero = @has_zero or start == 0
      @origin = effect.origin()
      if @origin is :carried { @carried_low = min(@carried_low, start) }
      @reach(start)
    }
    :reset => {
      @origin = :fresh
      @reach(0)
    }
  }
}

// Sets the last number, and widens the range for its origin to hold it.
fn Tally.reach(edit self, number: Int) {
  @last = number
  match @origin {
    :open => @added = number
    :fresh => @fresh_high = max(@fresh_high, number)
    :carried => @carried_high = max(@carried_high, number)
  }
}

// Returns the tally of this segment followed by another.
pub fn Tally.then(self, next: Tally) -> Tally {
  // This goes on into the next segment, until that pins the number.
  var first = self
  if next.shows_unchanged { first.add(:show) }
  first.reach(@last + next.added)
  Tally {
    has_item: @has_item or next.has_item,
    has_zero: @has_zero or next.has_zero,
    shows_unchanged: first.shows_unchanged,
    shows_zero: first.shows_zero or next.shows_zero,
    added: first.added,
    last: next.applied_to(@last),
    origin: if next.origin is :open { @origin } else { next.origin },
    fresh_high: max(first.fresh_high, next.fresh_high),
    carried_low: min(@carried_low, next.carried_low),
    carried_high: max(first.carried_high, next.carried_high),
  }
}

// Returns the number after the segment, given the number before it.
pub fn Tally.applied_to(self, number: Int) -> Int {
  if @origin is :open { number + @added } else { @last }
}

// Returns false only if the number is never `wanted` during the segment, given the number before
// it.
pub fn Tally.may_reach(self, number: Int, wanted: Int) -> Bool {
  number <= wanted <= number + @added or 0 <= wanted <= @fresh_high or @may_carry(wanted)
}

// Returns false only if the number is never `wanted` while it's carried.
pub fn Tally.may_carry(self, wanted: Int) -> Bool { @carried_low <= wanted <= @carried_high }

// Whether a later segment carries a lower number than this one does.
pub fn Tally.falls_to(self, later: Tally) -> Bool { later.carried_low < @carried_high }

// Returns false only if no other slot's label shows a 0 here, given the number before the segment.
pub fn Tally.may_show_zero(self, number: Int) -> Bool {
  @shows_zero or (number == 0 and @shows_unchanged)
}

// What a search can look for: a numbered item in the slot, one whose number is 0, or an item that
// pins its number.
pub type Event = item | zero | pin

pub fn Effect.is_a(self, event: Event) -> Bool {
  match event {
    :item => self is :advance | :restart(_)
    :zero => self is :restart(0)
    :pin => self is :restart(_) | :reset
  }
}

pub fn Tally.has(self, event: Event) -> Bool {
  match event {
    :item => @has_item
    :zero => @has_zero
    :pin => @origin is not :open
  }
}

// The number after a segment, found by stepping through it.
pub spec fn counted(effects: [Effect], before: Int) -> Int {
  claim if before >= 0 { result >= 0 }

  last = effects.last() else return before
  number = counted(effects[..effects.size - 1], before)
  match last {
    :keep | :show => number
    :advance => number + 1
    :restart(start) => start
    :reset => 0
  }
}

pub spec fn happens(event: Event, effects: [Effect]) -> Bool {
  effects.any(effect => effect.is_a(event))
}

// Where the number after a segment is counted from.
pub spec fn origin_after(effects: [Effect]) -> Origin {
  claim (result is not :open) == happens(:pin, effects)

  last = effects.last() else return :open
  if last.is_a(:pin) { last.origin() } else { origin_after(effects[..effects.size - 1]) }
}

// Whether this is a true tally of a segment.
pub spec fn Tally.sums_up(self, effects: [Effect]) -> Bool {
  opaque

  @has_item == happens(:item, effects)
    and @has_zero == happens(:zero, effects)
    and @origin == origin_after(effects)
    and @last == counted(effects, 0)
    and (@origin is not :open or @added == @last)
    and every count in 0..=effects.size { @bounds(effects[..count]) }
}

// Whether the tally allows for the number that's reached from 0 by the first part of its segment.
spec fn Tally.bounds(self, first_part: [Effect]) -> Bool {
  number = counted(first_part, 0)
  is_shown_zero = number == 0 and first_part.last() is some(:show)
  match origin_after(first_part) {
    :open => number <= @added and (@shows_unchanged or not is_shown_zero)
    :fresh => number <= @fresh_high and (@shows_zero or not is_shown_zero)
    :carried => number > 1 and @carried_low <= number <= @carried_high
  }
}
