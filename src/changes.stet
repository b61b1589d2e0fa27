// Makes an edit, and works out whose labels it changed without visiting those items.
//
// The items after an edit do the same things to each number as they did before. So a number that's
// the same just after the edit stays the same, and one that differs goes on differing until an item
// pins it. A label has changed exactly when a number that it shows still differs.
import ./entry { Entry }
import ./scheme { Scheme }
import ./tree { Tree }

// Says that a counter's items in start..end need to be drawn again. Other counters' items may lie
// between them. The positions are those after the edit.
pub data Stretch { counter: Text, start: Size, end: Size }

// Replaces the entries in start..end, and returns at most one stretch for each counter, in order of
// their starts. They cover the new entries and those whose labels changed.
pub fn splice<T: Owned>(
  edit tree: Tree<T>,
  start: Size,
  end: Size,
  take added: List<Entry<T>>,
  scheme: Scheme,
) -> List<Stretch> {
  proved require tree.is_sound(scheme)
  require start <= end <= tree.size
  spec before = (old tree).entries()
  claim tree.is_sound(scheme)
  claim identical(tree.entries(), before[..start] + old added + before[end..])

  var stretches = List<Stretch>()
  for offset, entry in added {
    include(edit stretches, scheme.slots[entry.slot].counter, start + offset)
  }

  rest = start + added.size
  old_numbers = List.filled_by(scheme.slots.size, slot => tree.number_after(end, slot, 0, scheme))
  tree.splice(start, end, added, scheme)
  settled = List.filled_by(
    scheme.slots.size,
    slot => settled_at(tree, slot, rest, old_numbers[slot], scheme),
  )
  for slot in 0..scheme.slots.size {
    include_changed(edit stretches, tree, slot, rest, settled, scheme)
  }

  stretches.sort_by(stretch => stretch.start)
  stretches
}

// Returns the position from which a slot has the numbers that it had before the edit. `rest` is
// where the items after the edit begin, and `old_number` is what the slot used to hold just before
// them.
fn settled_at<T: Owned>(
  tree: Tree<T>,
  slot: Size,
  rest: Size,
  old_number: Int,
  scheme: Scheme,
) -> Size {
  proved require tree.is_sound(scheme)

  if tree.number_after(rest, slot, 0, scheme) == old_number { return rest }
  tree.first(:pin, slot, rest, scheme) else tree.size
}

// Covers a slot's numbered items, from `rest` until all the numbers that they show have settled.
fn include_changed<T: Owned>(
  edit stretches: List<Stretch>,
  tree: Tree<T>,
  slot: Size,
  rest: Size,
  settled: [Size],
  scheme: Scheme,
) {
  var end = rest
  for shown in scheme.slots[slot].shown { end = max(end, settled[shown]) }
  if end == rest { return }

  first = tree.first(:item, slot, rest, scheme) else return
  if first >= end { return }
  last = tree.last(:item, slot, end, scheme) else panic("the first item is before the end")
  include(edit stretches, scheme.slots[slot].counter, first)
  include(edit stretches, scheme.slots[slot].counter, last)
}

// Widens a counter's stretch to cover a position, or starts one there.
fn include(edit stretches: List<Stretch>, counter: Str, position: Size) {
  if stretches.find_where(stretch => stretch.counter == counter) is some(index) {
    edit stretch = stretches[index]
    stretch.start = min(stretch.start, position)
    stretch.end = max(stretch.end, position + 1)
  } else {
    stretches.push(Stretch { counter, start: position, end: position + 1 })
  }
}
