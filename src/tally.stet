// Sums up what a run of items does to one slot's number, so that the run can be skipped.

part proofs/tally

// A count can start this high and still not overflow, however many items follow.
pub type Start = Int where 0 <= it <= 1 << 62

// What one item does to one slot's number. An item in that slot advances or restarts it, and an
// item elsewhere keeps or resets it.
pub type Effect = keep | advance | restart(Start) | reset

pub fn Effect.applied_to(self, number: Int) -> Int {
  match self {
    :keep => number
    :advance => number + 1
    :restart(start) => start
    :reset => 0
  }
}

// A run's first restart or reset pins the number: from there on, it doesn't depend on what came
// before the run. These are the lowest, the highest and the last of its values from there on.
data Pinned { low: Int, high: Int, last: Int }

// The default is the tally of an empty run.
pub type Tally {
  // Whether any of the run's numbered items are in this slot.
  has_item: Bool = false,
  // Whether any of them restart at 0. A reset brings the number to 0 too, but no item bears that.
  has_zero: Bool = false,
  // How often the number advances before it's pinned.
  added: Int = 0,
  pinned: Pinned? = none,
}

pub fn Tally.empty() -> Tally {
  claim result.sums_up([])

  Tally {}
}

pub fn Tally.of(effect: Effect) -> Tally {
  claim result.sums_up([effect])

  match effect {
    :keep => Tally {}
    :advance => Tally { has_item: true, added: 1 }
    :restart(start) => Tally { has_item: true, has_zero: start == 0, pinned: pinned_at(start) }
    :reset => Tally { pinned: pinned_at(0) }
  }
}

fn pinned_at(number: Int) -> Pinned { Pinned { low: number, high: number, last: number } }

// Returns the tally of this run followed by another.
pub fn Tally.then(self, next: Tally) -> Tally {
  has_item = @has_item or next.has_item
  has_zero = @has_zero or next.has_zero
  first = @pinned
    else return Tally { has_item, has_zero, added: @added + next.added, pinned: next.pinned }

  peak = first.last + next.added
  second = next.pinned else pinned_at(peak)
  pinned = Pinned {
    low: min(first.low, second.low),
    high: max(max(first.high, peak), second.high),
    last: second.last,
  }

  Tally { has_item, has_zero, added: @added, pinned }
}

// Returns the number after the run, given the number before it.
pub fn Tally.applied_to(self, number: Int) -> Int {
  if @pinned is some(pinned) { pinned.last } else { number + @added }
}

// Returns false only if the number is never `wanted` during the run, given the number before it.
pub fn Tally.may_reach(self, number: Int, wanted: Int) -> Bool {
  number <= wanted <= number + @added
    or (@pinned is some(pinned) and pinned.low <= wanted <= pinned.high)
}

// What a search can look for: a numbered item in the slot, one whose number is 0, or an item that
// pins its number.
pub type Event = item | zero | pin

pub fn Effect.is_a(self, event: Event) -> Bool {
  match event {
    :item => self is :advance | :restart(_)
    :zero => self is :restart(0)
    :pin => self is :restart(_) | :reset
  }
}

pub fn Tally.has(self, event: Event) -> Bool {
  match event {
    :item => @has_item
    :zero => @has_zero
    :pin => @pinned is not none
  }
}

// The number after a run, found by stepping through it.
pub spec fn counted(effects: [Effect], before: Int) -> Int {
  claim if before >= 0 { result >= 0 }

  last = effects.last() else return before
  number = counted(effects[..effects.size - 1], before)
  match last {
    :keep => number
    :advance => number + 1
    :restart(start) => start
    :reset => 0
  }
}

pub spec fn happens(event: Event, effects: [Effect]) -> Bool {
  effects.any(effect => effect.is_a(event))
}

// Whether this is a true tally of a run.
pub spec fn Tally.sums_up(self, effects: [Effect]) -> Bool {
  opaque

  @has_item == happens(:item, effects)
    and @has_zero == happens(:zero, effects)
    and (@pinned is not none) == happens(:pin, effects)
    and counted(effects, 0) == (if @pinned is some(pinned) { pinned.last } else { @added })
    and every count in 0..=effects.size { @bounds(effects[..count]) }
}

// Whether the tally allows for the number that's reached from 0 by the first part of its run.
spec fn Tally.bounds(self, first_part: [Effect]) -> Bool {
  number = counted(first_part, 0)
  if happens(:pin, first_part) {
    @pinned is some(pinned) and pinned.low <= number <= pinned.high
  } else {
    0 <= number <= @added
  }
}
