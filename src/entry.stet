import ./scheme { Scheme }
import ./tally { Effect, Start, counted }

// How an item gets its number: one more than its level had, a given one, or none at all.
pub type Mark = next | restart(Start) | unnumbered

// An item as it's stored, with a slot in place of its counter and level.
pub data Entry<T: Owned> { slot: Size, mark: Mark, value: T }

// Returns what this item does to the number in a slot.
pub fn Entry.effect_on(self, slot: Size, scheme: Scheme) -> Effect {
  claim result == @effect(slot, scheme)

  match @mark {
    :unnumbered => :keep
    :next if slot == @slot => :advance
    :restart(start) if slot == @slot => :restart(start)
    _ if scheme.resets(@slot, slot) => :reset
    else => if scheme.shows(@slot, slot) { :show } else { :keep }
  }
}

// Whether this item restarts one of the numbers that a slot's labels show.
pub fn Entry.restarts_label(self, slot: Size, scheme: Scheme) -> Bool {
  @mark is :restart(_) and scheme.slots[slot].shown.has(@slot)
}

pub spec fn Entry.counter(self, scheme: Scheme) -> Text? { scheme.slots.get(@slot)?.counter }

pub spec fn Entry.effect(self, slot: Int, scheme: Scheme) -> Effect {
  if @mark is :unnumbered { return :keep }
  if slot != @slot {
    if scheme.is_reset(slot, @slot) { return :reset }
    return if scheme.shown_by(@slot).any(shown => shown == slot) { :show } else { :keep }
  }

  if @mark is :restart(start) { :restart(start) } else { :advance }
}

pub spec fn effects<T: Owned>(entries: [Entry<T>], slot: Int, scheme: Scheme) -> [Effect] {
  entries.map(entry => entry.effect(slot, scheme))
}

// The numbers in the label at a position, found by counting from the beginning.
pub spec fn counted_label<T: Owned>(entries: [Entry<T>], position: Int, scheme: Scheme) -> [Int]? {
  entry = try entries.get(position)
  if entry.mark is :unnumbered { return none }
  scheme.shown_by(entry.slot)
    .map(slot => counted(effects(entries, slot, scheme)[..position + 1], 0))
}
