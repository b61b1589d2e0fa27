part of changes

spec fn only_grew(before: [Stretch], after: [Stretch]) -> Bool {
  every stretch in before { spans(after, stretch.counter, stretch.start, stretch.end) }
}

// Whether `settled` is `rest` if the slot's number there is what it used to be, and otherwise is
// the first position from there that pins it, or the end of the tree.
spec fn is_settled_at<T: Owned>(
  settled: Int,
  tree: Tree<T>,
  slot: Int,
  rest: Int,
  old_number: Int,
  scheme: Scheme,
) -> Bool {
  0 <= rest <= tree.size
    and rest <= settled <= tree.size
    and (every position in rest..settled { not tree.happens_at(position, :pin, slot, scheme) })
    and if counted(effects(tree.entries(), slot, scheme)[..rest], 0) == old_number {
      settled == rest
    } else {
      settled == tree.size or tree.happens_at(settled, :pin, slot, scheme)
    }
}

// Whether each numbered item of a slot, from `rest` on, is covered unless its numbers have settled.
spec fn covers_unsettled<T: Owned>(
  stretches: [Stretch],
  tree: Tree<T>,
  slot: Int,
  rest: Int,
  settled: [Size],
  scheme: Scheme,
) -> Bool {
  every position in rest..tree.size {
    if tree.happens_at(position, :item, slot, scheme) {
      covers(stretches, slot, position, scheme) or every shown in scheme.shown_by(slot) {
        shown < settled.size and settled[shown] <= position
      }
    }
  }
}

// Whether the entry at a position is numbered, and shows a number that hasn't settled.
spec fn is_unsettled<T: Owned>(
  position: Int,
  tree: Tree<T>,
  settled: [Size],
  scheme: Scheme,
) -> Bool {
  tree.entries().get(position) is some(entry)
    and entry.mark is not :unnumbered
    and any shown in scheme.shown_by(entry.slot) {
      shown < settled.size and position < settled[shown]
    }
}

// Whether a stretch begins and ends at entries of its counter that are new or unsettled.
spec fn Stretch.has_due_edges<T: Owned>(
  self,
  tree: Tree<T>,
  start: Int,
  rest: Int,
  settled: [Size],
  scheme: Scheme,
) -> Bool {
  start <= @start < @end <= tree.size and every edge in @edges() {
    is_in_counter(tree.entries()[edge], @counter, scheme)
      and (edge < rest or is_unsettled(edge, tree, settled, scheme))
  }
}

proof fn settled_number_stays<T: Owned>(
  before: [Entry<T>],
  tree: Tree<T>,
  end: Int,
  rest: Int,
  position: Int,
  slot: Int,
  settled: Int,
  scheme: Scheme,
) {
  require 0 <= end <= before.size, 0 <= rest <= settled <= position < tree.size
  require identical(before[end..], tree.entries()[rest..])

  spec old_effects = effects(before, slot, scheme)
  spec new_effects = effects(tree.entries(), slot, scheme)

  require is_settled_at(settled, tree, slot, rest, counted(old_effects[..end], 0), scheme)

  claim counted(new_effects[..position + 1], 0)
    == counted(old_effects[..position - rest + end + 1], 0)

  common = new_effects[rest..position + 1]
  counts_in_two_parts(old_effects[..end], common, 0)
  offset_lasts_until_pinned(common, counted(new_effects[..rest], 0))
}

proof fn uncovered_label_stays<T: Owned>(
  stretches: [Stretch],
  before: [Entry<T>],
  tree: Tree<T>,
  end: Int,
  rest: Int,
  position: Int,
  settled: [Size],
  scheme: Scheme,
) {
  require 0 <= end <= before.size, 0 <= rest <= position < tree.size
  require identical(before[end..], tree.entries()[rest..])
  require every slot in 0..scheme.slots.size {
    covers_unsettled(stretches, tree, slot, rest, settled, scheme)
  }

  require every slot, settles in settled {
    is_settled_at(
      settles,
      tree,
      slot,
      rest,
      counted(effects(before, slot, scheme)[..end], 0),
      scheme,
    )
  }

  spec entry = tree.entries()[position]
  claim covers(stretches, entry.slot, position, scheme)
    or counted_label(tree.entries(), position, scheme)
      == counted_label(before, position - rest + end, scheme)

  if entry.mark is not :unnumbered
      and entry.slot < scheme.slots.size
      and not covers(stretches, entry.slot, position, scheme) {
    prove every slot in scheme.shown_by(entry.slot) {
      counted(effects(tree.entries(), slot, scheme)[..position + 1], 0)
        == counted(effects(before, slot, scheme)[..position - rest + end + 1], 0)
    } by {
      settled_number_stays(before, tree, end, rest, position, slot, settled[slot], scheme)
    }
  }
}

proof fn unsettled_number_differs<T: Owned>(
  before: [Entry<T>],
  tree: Tree<T>,
  end: Int,
  rest: Int,
  position: Int,
  slot: Int,
  settled: Int,
  scheme: Scheme,
) {
  require 0 <= end <= before.size, 0 <= rest <= position < settled <= tree.size
  require identical(before[end..], tree.entries()[rest..])

  spec old_effects = effects(before, slot, scheme)
  spec new_effects = effects(tree.entries(), slot, scheme)

  require is_settled_at(settled, tree, slot, rest, counted(old_effects[..end], 0), scheme)

  claim counted(new_effects[..position + 1], 0)
    != counted(old_effects[..position - rest + end + 1], 0)

  common = new_effects[rest..position + 1]
  offset_lasts_until_pinned(common, counted(new_effects[..rest], 0))
  offset_lasts_until_pinned(common, counted(old_effects[..end], 0))
}

proof fn unsettled_label_differs<T: Owned>(
  before: [Entry<T>],
  tree: Tree<T>,
  end: Int,
  rest: Int,
  position: Int,
  settled: [Size],
  scheme: Scheme,
) {
  require 0 <= end <= before.size, 0 <= rest <= position < tree.size
  require identical(before[end..], tree.entries()[rest..])
  require every slot, settles in settled {
    is_settled_at(
      settles,
      tree,
      slot,
      rest,
      counted(effects(before, slot, scheme)[..end], 0),
      scheme,
    )
  }

  claim if is_unsettled(position, tree, settled, scheme) {
    counted_label(tree.entries(), position, scheme)
      != counted_label(before, position - rest + end, scheme)
  }

  shown = scheme.shown_by(tree.entries()[position].slot)
  if shown.find_where(slot => slot < settled.size and position < settled[slot]) is some(index) {
    unsettled_number_differs(
      before,
      tree,
      end,
      rest,
      position,
      shown[index],
      settled[shown[index]],
      scheme,
    )
  }
}

// Each earlier entry of the counter shows the last one's unsettled number, since it would otherwise
// have pinned it.
proof fn due_edges_make_it_tight<T: Owned>(
  stretch: Stretch,
  before: [Entry<T>],
  tree: Tree<T>,
  start: Int,
  end: Int,
  rest: Int,
  settled: [Size],
  scheme: Scheme,
) {
  require 0 <= end <= before.size, 0 <= start <= rest <= tree.size
  require identical(before[end..], tree.entries()[rest..])
  require every slot, settles in settled {
    is_settled_at(
      settles,
      tree,
      slot,
      rest,
      counted(effects(before, slot, scheme)[..end], 0),
      scheme,
    )
  }

  require stretch.has_due_edges(tree, start, rest, settled, scheme)
  claim stretch.is_tight(before, tree.entries(), start, rest, scheme)

  after = tree.entries()
  last = stretch.end - 1
  prove every position in max(rest, stretch.start)..stretch.end {
    if is_in_counter(after[position], stretch.counter, scheme)
        and after[position].mark is not :unnumbered {
      is_stale(position, before, after, start, rest, scheme)
    }
  } by {
    if scheme.shown_by(after[last].slot)
          .first_where(slot => slot < settled.size and last < settled[slot])
        is some(slot) {
      prove not tree.happens_at(position, :pin, slot, scheme)
    }

    unsettled_label_differs(before, tree, end, rest, position, settled, scheme)
  }
}
