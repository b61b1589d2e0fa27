part of changes

// What a proof knows of a block of entries that an edit kept together. It began at `end` in
// `before`, and now follows any new entries that begin at `start`.
pub spec data History<T: Owned> { before: [Entry<T>], start: Int, end: Int, stale: [Bool] }

// Whether the block is now at rest..limit, and the flags say which entries up to there are stale.
pub spec fn History.led_to(self, after: [Entry<T>], rest: Int, limit: Int, scheme: Scheme) -> Bool {
  0 <= @start <= rest <= limit <= after.size
    and 0 <= @end <= @before.size - (limit - rest)
    and identical(@before[@end..@end + limit - rest], after[rest..limit])
    and @stale.size == after.size
    and every position in @start..limit {
      @stale[position]
        == (position < rest
          or counted_label(after, position, scheme)
            != counted_label(@before, position - rest + @end, scheme))
    }
}

spec fn are_numbers_after<T: Owned>(
  numbers: [Int],
  entries: [Entry<T>],
  count: Int,
  scheme: Scheme,
) -> Bool {
  0 <= count <= entries.size
    and numbers.size == scheme.slots.size
    and every slot, number in numbers {
      number == counted(effects(entries, slot, scheme)[..count], 0)
    }
}

// Whether the stretches cover some entries that begin at `start`, and begin and end at those.
spec fn cover_just<T: Owned>(
  stretches: [Stretch],
  added: [Entry<T>],
  start: Int,
  scheme: Scheme,
) -> Bool {
  has_no_counter_twice(stretches)
    and (every offset, entry in added { covers(stretches, entry.slot, start + offset, scheme) })
    and every stretch in stretches {
      stretch.start < stretch.end and every edge in stretch.edges() {
        start <= edge < start + added.size
          and added[edge - start].counter(scheme) == stretch.counter
      }
    }
}

spec fn only_grew(before: [Stretch], after: [Stretch]) -> Bool {
  every stretch in before {
    covers_range(after, stretch.counter, stretch.start, stretch.end)
  }
}

// Whether `settled` is `rest` if the slot's number there is what it used to be, and otherwise is
// the first position from there that pins it, or the end of the tree.
spec fn is_settled_at<T: Owned>(
  settled: Int,
  tree: Tree<T>,
  slot: Int,
  rest: Int,
  old_number: Int,
  scheme: Scheme,
) -> Bool {
  0 <= rest <= tree.size
    and rest <= settled <= tree.size
    and (every position in rest..settled { not tree.happens_at(position, :pin, slot, scheme) })
    and if counted(effects(tree.entries(), slot, scheme)[..rest], 0) == old_number {
      settled == rest
    } else {
      settled == tree.size or tree.happens_at(settled, :pin, slot, scheme)
    }
}

// Whether each numbered item of a slot in rest..limit is covered unless its numbers have settled.
spec fn covers_unsettled<T: Owned>(
  stretches: [Stretch],
  tree: Tree<T>,
  slot: Int,
  rest: Int,
  limit: Int,
  settled: [Size],
  scheme: Scheme,
) -> Bool {
  every position in rest..limit {
    if tree.happens_at(position, :item, slot, scheme) {
      covers(stretches, slot, position, scheme) or every shown in scheme.shown_by(slot) {
        shown < settled.size and settled[shown] <= position
      }
    }
  }
}

// Whether the entry at a position is numbered, and shows a number that hasn't settled.
spec fn is_unsettled<T: Owned>(
  position: Int,
  tree: Tree<T>,
  settled: [Size],
  scheme: Scheme,
) -> Bool {
  tree.entries().get(position) is some(entry)
    and entry.mark is not :unnumbered
    and any shown in scheme.shown_by(entry.slot) {
      shown < settled.size and position < settled[shown]
    }
}

// Whether a stretch begins and ends at entries of its counter that are new or unsettled.
spec fn Stretch.has_due_edges<T: Owned>(
  self,
  tree: Tree<T>,
  start: Int,
  rest: Int,
  limit: Int,
  settled: [Size],
  scheme: Scheme,
) -> Bool {
  start <= @start < @end <= min(limit, tree.size) and every edge in @edges() {
    tree.entries()[edge].counter(scheme) == @counter
      and (edge < rest or is_unsettled(edge, tree, settled, scheme))
  }
}

// Whether `settled` has the position at which each slot's number is again what it used to be.
spec fn History.settles_at(
  self,
  settled: [Size],
  tree: Tree<T>,
  rest: Int,
  scheme: Scheme,
) -> Bool {
  0 <= @end <= @before.size and every slot, settles in settled {
    old_number = counted(effects(@before, slot, scheme)[..@end], 0)
    is_settled_at(settles, tree, slot, rest, old_number, scheme)
  }
}

proof fn number_differs_until_settled<T: Owned>(
  history: History<T>,
  tree: Tree<T>,
  rest: Int,
  limit: Int,
  position: Int,
  slot: Int,
  settled: [Size],
  scheme: Scheme,
) {
  require history.led_to(tree.entries(), rest, limit, scheme), rest <= position < limit
  require history.settles_at(settled, tree, rest, scheme), 0 <= slot < settled.size

  spec old_effects = effects(history.before, slot, scheme)
  spec new_effects = effects(tree.entries(), slot, scheme)
  spec old_position = position - rest + history.end

  claim (counted(new_effects[..position + 1], 0) != counted(old_effects[..old_position + 1], 0))
    == (position < settled[slot])

  common = new_effects[rest..position + 1]
  counts_in_two_parts(old_effects[..history.end], common, 0)
  offset_lasts_until_pinned(common, counted(new_effects[..rest], 0))
}

proof fn uncovered_label_stays<T: Owned>(
  stretches: [Stretch],
  history: History<T>,
  tree: Tree<T>,
  rest: Int,
  limit: Int,
  position: Int,
  settled: [Size],
  scheme: Scheme,
) {
  require history.led_to(tree.entries(), rest, limit, scheme), rest <= position < limit
  require history.settles_at(settled, tree, rest, scheme)
  require every slot in 0..scheme.slots.size {
    covers_unsettled(stretches, tree, slot, rest, limit, settled, scheme)
  }

  spec entry = tree.entries()[position]
  claim covers(stretches, entry.slot, position, scheme) or not history.stale[position]

  old_position = position - rest + history.end
  if entry.mark is not :unnumbered
      and entry.slot < scheme.slots.size
      and not covers(stretches, entry.slot, position, scheme) {
    prove every slot in scheme.shown_by(entry.slot) {
      counted(effects(tree.entries(), slot, scheme)[..position + 1], 0)
        == counted(effects(history.before, slot, scheme)[..old_position + 1], 0)
    } by {
      number_differs_until_settled(history, tree, rest, limit, position, slot, settled, scheme)
    }
  }
}

proof fn unsettled_label_differs<T: Owned>(
  history: History<T>,
  tree: Tree<T>,
  rest: Int,
  limit: Int,
  position: Int,
  settled: [Size],
  scheme: Scheme,
) {
  require history.led_to(tree.entries(), rest, limit, scheme), rest <= position < limit
  require history.settles_at(settled, tree, rest, scheme)
  claim if is_unsettled(position, tree, settled, scheme) { history.stale[position] }

  shown = scheme.shown_by(tree.entries()[position].slot)
  if shown.find_where(slot => slot < settled.size and position < settled[slot]) is some(index) {
    number_differs_until_settled(
      history,
      tree,
      rest,
      limit,
      position,
      shown[index],
      settled,
      scheme,
    )
  }
}

// Each earlier entry of the counter shows the last one's unsettled number, since it would otherwise
// have pinned it.
proof fn due_edges_make_it_tight<T: Owned>(
  stretch: Stretch,
  history: History<T>,
  tree: Tree<T>,
  rest: Int,
  limit: Int,
  settled: [Size],
  scheme: Scheme,
) {
  require history.led_to(tree.entries(), rest, limit, scheme)
  require history.settles_at(settled, tree, rest, scheme)
  require stretch.has_due_edges(tree, history.start, rest, limit, settled, scheme)
  claim stretch.is_tight(tree.entries(), history.stale, scheme)

  after = tree.entries()
  last = stretch.end - 1
  prove every position in max(rest, stretch.start)..stretch.end {
    if is_labeled_by(after[position], stretch.counter, scheme) { history.stale[position] }
  } by {
    if scheme.shown_by(after[last].slot)
          .first_where(slot => slot < settled.size and last < settled[slot])
        is some(slot) {
      prove not tree.happens_at(position, :pin, slot, scheme)
    }

    unsettled_label_differs(history, tree, rest, limit, position, settled, scheme)
  }
}
