part of changes

spec fn only_grew(before: [Stretch], after: [Stretch]) -> Bool {
  every stretch in before { spans(after, stretch.counter, stretch.start, stretch.end) }
}

// Whether a slot's number is what it used to be at `rest`, or else is pinned at `settled`, if
// that's in the tree.
spec fn is_settled_at<T: Owned>(
  settled: Int,
  tree: Tree<T>,
  slot: Int,
  rest: Int,
  old_number: Int,
  scheme: Scheme,
) -> Bool {
  0 <= rest <= tree.size
    and rest <= settled
    and (counted(effects(tree.entries(), slot, scheme)[..rest], 0) == old_number
      or settled == tree.size
      or tree.happens_at(settled, :pin, slot, scheme))
}

// Whether each numbered item of a slot, from `rest` on, is covered unless its numbers have settled.
spec fn covers_unsettled<T: Owned>(
  stretches: [Stretch],
  tree: Tree<T>,
  slot: Int,
  rest: Int,
  settled: [Size],
  scheme: Scheme,
) -> Bool {
  every position in rest..tree.size {
    if tree.happens_at(position, :item, slot, scheme) {
      covers(stretches, slot, position, scheme) or every shown in scheme.shown_by(slot) {
        shown < settled.size and settled[shown] <= position
      }
    }
  }
}

proof fn settled_number_stays<T: Owned>(
  before: [Entry<T>],
  tree: Tree<T>,
  end: Int,
  rest: Int,
  position: Int,
  slot: Int,
  settled: Int,
  scheme: Scheme,
) {
  require 0 <= end <= before.size, 0 <= rest <= settled <= position < tree.size
  require identical(before[end..], tree.entries()[rest..])

  spec old_effects = effects(before, slot, scheme)
  spec new_effects = effects(tree.entries(), slot, scheme)

  require is_settled_at(settled, tree, slot, rest, counted(old_effects[..end], 0), scheme)

  claim counted(new_effects[..position + 1], 0)
    == counted(old_effects[..position - rest + end + 1], 0)

  common = new_effects[rest..position + 1]
  counts_in_two_parts(old_effects[..end], common, 0)
  offset_lasts_until_pinned(common, counted(new_effects[..rest], 0))
  offset_lasts_until_pinned(common, counted(old_effects[..end], 0))
}

proof fn uncovered_label_stays<T: Owned>(
  stretches: [Stretch],
  before: [Entry<T>],
  tree: Tree<T>,
  end: Int,
  rest: Int,
  position: Int,
  settled: [Size],
  scheme: Scheme,
) {
  require 0 <= end <= before.size, 0 <= rest <= position < tree.size
  require identical(before[end..], tree.entries()[rest..])
  require every slot in 0..scheme.slots.size {
    covers_unsettled(stretches, tree, slot, rest, settled, scheme)
  }

  require every slot, settles in settled {
    is_settled_at(
      settles,
      tree,
      slot,
      rest,
      counted(effects(before, slot, scheme)[..end], 0),
      scheme,
    )
  }

  spec entry = tree.entries()[position]
  claim covers(stretches, entry.slot, position, scheme)
    or counted_label(tree.entries(), position, scheme)
      == counted_label(before, position - rest + end, scheme)

  if entry.mark is not :unnumbered
      and entry.slot < scheme.slots.size
      and not covers(stretches, entry.slot, position, scheme) {
    prove every slot in scheme.shown_by(entry.slot) {
      counted(effects(tree.entries(), slot, scheme)[..position + 1], 0)
        == counted(effects(before, slot, scheme)[..position - rest + end + 1], 0)
    } by {
      settled_number_stays(before, tree, end, rest, position, slot, settled[slot], scheme)
    }
  }
}
