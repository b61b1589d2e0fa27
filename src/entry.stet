import ./scheme { Scheme }
import ./tally { Effect, Start }

// How an item gets its number: one more than its level had, a given one, or none at all.
pub type Mark = next | restart(Start) | unnumbered

// An item as it's stored, with a slot in place of its counter and level.
pub data Entry<T: Owned> { slot: Size, mark: Mark, value: T }

// Returns what this item does to the number in a slot.
pub fn Entry.effect_on(self, slot: Size, scheme: Scheme) -> Effect {
  match @mark {
    :unnumbered => :keep
    :next if slot == @slot => :advance
    :restart(start) if slot == @slot => :restart(start)
    else => if scheme.resets(@slot, slot) { :reset } else { :keep }
  }
}
