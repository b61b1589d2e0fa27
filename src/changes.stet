// Makes an edit, and works out whose labels it changed without visiting those items.
//
// The items after an edit do the same things to each number as they did before. So a number that's
// the same just after the edit stays the same, and one that differs goes on differing until an item
// pins it. A label has changed exactly when a number that it shows still differs.

part moves, proofs/changes, proofs/moves

import ./entry { Entry, counted_label, effects }
import ./lists { moved_list, position_before_move }
import ./plan { Plan }
import ./scheme { Scheme }
import ./tally { counted, counts_in_two_parts, offset_lasts_until_pinned }
import ./tree { Tree }

// Says that a counter's items in start..end need to be drawn again. Other counters' items may lie
// between them. The positions are those after the edit.
pub data Stretch { counter: Text, start: Size, end: Size }

// Replaces the entries in start..end, and returns at most one stretch for each counter, in order of
// their starts. They cover the new entries and those whose labels changed, and no other label.
pub fn splice<T: Owned>(
  edit tree: Tree<T>,
  start: Size,
  end: Size,
  take added: List<Entry<T>>,
  scheme: Scheme,
) -> List<Stretch> {
  proved require tree.is_sound(scheme)
  require start <= end <= tree.size
  spec before = (old tree).entries()
  claim tree.is_sound(scheme)
  claim identical(tree.entries(), before[..start] + old added + before[end..])
  claim reports_changes(result, before, tree.entries(), start, start + old added.size, scheme)

  var stretches = cover(added, start, scheme)
  rest = start + added.size
  old_numbers = numbers_after(tree, end, scheme)
  tree.splice(start, end, added, scheme)

  spec stale = stale_flags(before, tree.entries(), start, rest, scheme)
  spec history = History { before, start, end, stale }
  include_block(edit stretches, tree, rest, tree.size, old_numbers, proof_only(history), scheme)

  // The labels before the edit are as they were.
  prove every position in 0..start {
    counted_label(tree.entries(), position, scheme) == counted_label(before, position, scheme)
  }

  stretches
}

// Returns the stretches that cover some new entries, which begin at `start`.
fn cover<T: Owned>(added: [Entry<T>], start: Size, scheme: Scheme) -> List<Stretch> {
  claim cover_just(result, added, start, scheme)

  var stretches = List<Stretch>()
  for offset, entry in added {
    include(edit stretches, scheme.slots[entry.slot].counter, start + offset, start + offset + 1)
  }

  stretches
}

// Returns each slot's number after the first `count` entries.
fn numbers_after<T: Owned>(tree: Tree<T>, count: Size, scheme: Scheme) -> List<Int> {
  proved require tree.is_sound(scheme)
  require count <= tree.size
  claim are_numbers_after(result, tree.entries(), count, scheme)

  List.filled_by(scheme.slots.size, slot => tree.number_after(count, slot, 0, scheme))
}

// Covers the changed labels in rest..limit, which is a block, and sorts the stretches. They already
// cover any new entries that are just before the block. `old_numbers` are what the slots used to
// hold at its start.
fn include_block<T: Owned>(
  edit stretches: List<Stretch>,
  tree: Tree<T>,
  rest: Size,
  limit: Size,
  old_numbers: [Int],
  history: ProofOnly<History<T>>,
  scheme: Scheme,
) {
  proved require tree.is_sound(scheme), history.led_to(tree.entries(), rest, limit, scheme)
  proved require are_numbers_after(old_numbers, history.before, history.end, scheme)
  proved require cover_just(stretches, tree.entries()[history.start..rest], history.start, scheme)
  claim has_no_counter_twice(stretches) and are_in_order(stretches)
  claim reports_part(stretches, tree.entries(), history.stale, history.start, limit, scheme)

  settled = List.filled_by(
    scheme.slots.size,
    slot => settled_at(tree, slot, rest, old_numbers[slot], scheme),
  )

  spec start = history.start
  for slot in 0..scheme.slots.size {
    invariant every done in 0..slot {
      covers_unsettled(stretches, tree, done, rest, limit, settled, scheme)
    }

    invariant every stretch in stretches {
      stretch.has_due_edges(tree, start, rest, limit, settled, scheme)
    }

    include_changed(edit stretches, tree, slot, rest, limit, settled, scheme)
  }

  spec unsorted = stretches
  stretches.sort_by(stretch => stretch.start)

  // The new entries are covered.
  prove every position in start..rest {
    covers(stretches, tree.entries()[position].slot, position, scheme)
  }

  // Each entry of the block is covered too, unless all the numbers that it shows have settled.
  prove every position in rest..limit {
    covers(stretches, tree.entries()[position].slot, position, scheme)
      or not history.stale[position]
  } by {
    uncovered_label_stays(unsorted, history, tree, rest, limit, position, settled, scheme)
  }

  prove every stretch in stretches { stretch.is_tight(tree.entries(), history.stale, scheme) } by {
    due_edges_make_it_tight(stretch, history, tree, rest, limit, settled, scheme)
  }
}

// Returns the position from which a slot has the numbers that it had before the edit. `rest` is
// where a block begins, and `old_number` is what the slot used to hold there.
fn settled_at<T: Owned>(
  tree: Tree<T>,
  slot: Size,
  rest: Size,
  old_number: Int,
  scheme: Scheme,
) -> Size {
  proved require tree.is_sound(scheme)
  claim is_settled_at(result, tree, slot, rest, old_number, scheme)

  if tree.number_after(rest, slot, 0, scheme) == old_number { return rest }
  tree.first(:pin, slot, rest, scheme) else tree.size
}

// Covers a slot's numbered items in rest..limit, until all the numbers that they show have settled.
fn include_changed<T: Owned>(
  edit stretches: List<Stretch>,
  tree: Tree<T>,
  slot: Size,
  rest: Size,
  limit: Size,
  settled: [Size],
  scheme: Scheme,
) {
  proved require tree.is_sound(scheme)
  claim only_grew(old stretches, stretches)
  claim covers_unsettled(stretches, tree, slot, rest, limit, settled, scheme)
  claim if has_no_counter_twice(old stretches) { has_no_counter_twice(stretches) }
  claim every start in 0..=rest {
    if every stretch in old stretches {
      stretch.has_due_edges(tree, start, rest, limit, settled, scheme)
    } {
      every stretch in stretches {
        stretch.has_due_edges(tree, start, rest, limit, settled, scheme)
      }
    }
  }

  var end = rest
  shown = scheme.slots[slot].shown
  for index, shown_slot in shown {
    invariant end >= rest
      and every done in shown[..index] { done < settled.size and settled[done] <= end }
    invariant end == rest
      or any done in shown[..index] { done < settled.size and settled[done] == end }

    end = max(end, settled[shown_slot])
  }

  end = min(end, limit)
  if end <= rest { return }

  first = tree.first(:item, slot, rest, scheme) else return
  if first >= end { return }
  last = tree.last(:item, slot, end, scheme) else panic("the first item is before the end")
  include(edit stretches, scheme.slots[slot].counter, first, last + 1)
}

// Widens a counter's stretch to cover start..end, or adds one.
fn include(edit stretches: List<Stretch>, counter: Str, start: Size, end: Size) {
  claim only_grew(old stretches, stretches) and covers_range(stretches, counter, start, end)
  claim if has_no_counter_twice(old stretches) { has_no_counter_twice(stretches) }

  if stretches.find_where(stretch => stretch.counter == counter) is some(index) {
    edit stretch = stretches[index]
    stretch.start = min(stretch.start, start)
    stretch.end = max(stretch.end, end)
  } else {
    stretches.push(Stretch { counter, start, end })
  }
}

// Whether the stretches are in order, one at most for each counter, and cover every stale entry and
// no other label. The new entries are in start..rest.
pub spec fn reports_changes<T: Owned>(
  stretches: [Stretch],
  before: [Entry<T>],
  after: [Entry<T>],
  start: Int,
  rest: Int,
  scheme: Scheme,
) -> Bool {
  stale = stale_flags(before, after, start, rest, scheme)
  has_no_counter_twice(stretches)
    and are_in_order(stretches)
    and reports_part(stretches, after, stale, 0, after.size, scheme)
}

// Whether the stretches lie within start..end, and cover every stale entry there and no other
// label.
pub spec fn reports_part<T: Owned>(
  stretches: [Stretch],
  entries: [Entry<T>],
  stale: [Bool],
  start: Int,
  end: Int,
  scheme: Scheme,
) -> Bool {
  0 <= start <= end <= entries.size
    and stale.size == entries.size
    and (every stretch in stretches {
      start <= stretch.start and stretch.end <= end and stretch.is_tight(entries, stale, scheme)
    })
    and every position in start..end {
      if stale[position] { covers(stretches, entries[position].slot, position, scheme) }
    }
}

// Says for each entry whether it's new, or its label isn't what it was.
pub spec fn stale_flags<T: Owned>(
  before: [Entry<T>],
  after: [Entry<T>],
  start: Int,
  rest: Int,
  scheme: Scheme,
) -> [Bool] {
  range_list(0, after.size).map(position => {
    old_position = if position < start { position } else { position + before.size - after.size }
    start <= position < rest
      or counted_label(after, position, scheme) != counted_label(before, old_position, scheme)
  })
}

// Whether a stretch lies within the entries, begins and ends at stale ones of its counter, and has
// no numbered one between them that isn't stale.
spec fn Stretch.is_tight<T: Owned>(
  self,
  entries: [Entry<T>],
  stale: [Bool],
  scheme: Scheme,
) -> Bool {
  @start < @end <= entries.size
    and stale.size == entries.size
    and (every edge in @edges() { entries[edge].counter(scheme) == @counter and stale[edge] })
    and every position in @start..@end {
      if is_labeled_by(entries[position], @counter, scheme) { stale[position] }
    }
}

spec fn are_in_order(stretches: [Stretch]) -> Bool {
  every index in 1..stretches.size { stretches[index - 1].start <= stretches[index].start }
}

spec fn Stretch.edges(self) -> [Int] { [Int(@start), @end - 1] }

spec fn has_no_counter_twice(stretches: [Stretch]) -> Bool {
  every later in 0..stretches.size {
    every earlier in 0..later { stretches[earlier].counter != stretches[later].counter }
  }
}

pub spec fn is_labeled_by<T: Owned>(entry: Entry<T>, counter: Str, scheme: Scheme) -> Bool {
  entry.counter(scheme) == counter and entry.mark is not :unnumbered
}

spec fn covers(stretches: [Stretch], slot: Int, position: Int, scheme: Scheme) -> Bool {
  scheme.slots.get(slot) is some(found)
    and covers_range(stretches, found.counter, position, position + 1)
}

pub spec fn covers_range(stretches: [Stretch], counter: Str, start: Int, end: Int) -> Bool {
  any stretch in stretches {
    stretch.counter == counter and stretch.start <= start and end <= stretch.end
  }
}
