// Moves entries, and works out whose labels that changed.
//
// A move keeps two blocks together: the entries that it passes, and those beyond both them and the
// moved ones. Each block is reported as the one after a splice is, together with the moved entries
// if they're now just before it.
part of changes

// Makes a move, and returns at most two stretches for each counter, in order of their starts. They
// cover the moved entries and those whose labels changed, and no other label.
pub fn move<T: Owned>(edit tree: Tree<T>, plan: Plan, scheme: Scheme) -> List<Stretch> {
  proved require tree.is_sound(scheme), plan.size == tree.size, plan.keeps_items
  spec before = (old tree).entries()
  claim tree.is_sound(scheme)
    and identical(tree.entries(), moved_list(before, plan.start, plan.end, plan.to))
  claim reports_move(result, before, tree.entries(), plan.start, plan.end, plan.to, scheme)

  Plan { start, end, to, .. } = plan
  passed = plan.passed()
  beyond = plan.beyond()
  passed_numbers = numbers_after(tree, passed.start, scheme)
  beyond_numbers = numbers_after(tree, beyond.start, scheme)
  moved = tree.cut(start, end, scheme)
  covered = cover(moved, to, scheme)
  tree.splice(to, to, moved, scheme)

  var near = List<Stretch>(), far = List<Stretch>()
  if to > start { far = covered } else { near = covered }

  spec stale = stale_flags_of_move(before, tree.entries(), start, end, to, scheme)
  spec first = History { before, start: min(start, to), end: passed.start, stale }
  spec second = History { before, start: passed.new_end(), end: beyond.start, stale }
  include_block(
    edit near,
    tree,
    passed.to,
    passed.new_end(),
    passed_numbers,
    proof_only(first),
    scheme,
  )
  include_block(edit far, tree, beyond.to, tree.size, beyond_numbers, proof_only(second), scheme)

  // The labels before both the moved and the passed entries are as they were.
  prove every position in 0..min(start, to) { not stale[position] } by {
    label_ignores_later_entries(before, tree.entries(), position, scheme)
  }

  merged(near, far, tree, proof_only(stale), proof_only(second.start), scheme)
}

// Puts two reports together. A counter keeps two stretches only if it has a label between them.
fn merged<T: Owned>(
  take near: List<Stretch>,
  far: [Stretch],
  tree: Tree<T>,
  stale: ProofOnly<[Bool]>,
  middle: ProofOnly<Int>,
  scheme: Scheme,
) -> List<Stretch> {
  proved require tree.is_sound(scheme)
  proved require has_no_counter_twice(near), are_in_order(near)
  proved require has_no_counter_twice(far), are_in_order(far)
  proved require reports_part(near, tree.entries(), stale, 0, middle, scheme)
  proved require reports_part(far, tree.entries(), stale, middle, tree.size, scheme)
  claim are_in_order(result) and are_split_by_labels(result, tree.entries(), scheme)
  claim reports_part(result, tree.entries(), stale, 0, tree.size, scheme)

  spec first = near
  var stretches = near, apart = List<Stretch>()
  for done, later in far {
    invariant stretches.size == first.size and every index, stretch in stretches {
      stretch.counter == first[index].counter
        and stretch.start == first[index].start
        and stretch.end >= first[index].end
        and stretch.is_tight(tree.entries(), stale, scheme)
        and (stretch.end == first[index].end
          or any other in far[..done] { other.counter == stretch.counter })
    }

    invariant every stretch in far[..done] {
      covers_range(stretches, stretch.counter, stretch.start, stretch.end) or apart.has(stretch)
    }

    invariant every stretch in apart { far[..done].has(stretch) }
    invariant has_no_counter_twice(apart) and are_in_order(apart)
    invariant done == 0 or every stretch in apart { stretch.start <= far[done - 1].start }
    invariant every one in stretches {
      every other in apart {
        if one.counter == other.counter {
          labels_any(tree.entries(), one.counter, one.end, other.start, scheme)
        }
      }
    }

    if stretches.find_where(stretch => stretch.counter == later.counter) is some(index)
        and not has_label(tree, later.counter, stretches[index].end, later.start, scheme) {
      stretches[index].end = later.end
    } else {
      apart.push(later)
    }
  }

  stretches + apart
}

// Whether a counter has a numbered entry in start..end.
fn has_label<T: Owned>(
  tree: Tree<T>,
  counter: Str,
  start: Size,
  end: Size,
  scheme: Scheme,
) -> Bool {
  proved require tree.is_sound(scheme)
  claim result == labels_any(tree.entries(), counter, start, end, scheme)

  for index, slot in scheme.slots {
    if slot.counter == counter
        and tree.first(:item, index, start, scheme) is some(position)
        and position < end {
      return true
    }
  }

  false
}

// Whether the stretches are in order, two at most for each counter, and cover every entry that a
// move left stale and no other label.
pub spec fn reports_move<T: Owned>(
  stretches: [Stretch],
  before: [Entry<T>],
  after: [Entry<T>],
  start: Int,
  end: Int,
  to: Int,
  scheme: Scheme,
) -> Bool {
  stale = stale_flags_of_move(before, after, start, end, to, scheme)
  are_in_order(stretches)
    and are_split_by_labels(stretches, after, scheme)
    and reports_part(stretches, after, stale, 0, after.size, scheme)
}

// Whether no counter has three stretches, and any that has two has one of its labels between them.
spec fn are_split_by_labels<T: Owned>(
  stretches: [Stretch],
  entries: [Entry<T>],
  scheme: Scheme,
) -> Bool {
  every later, second in stretches {
    every earlier, first in stretches[..later] {
      if first.counter == second.counter {
        labels_any(entries, first.counter, first.end, second.start, scheme)
          and every other in stretches[..earlier] { other.counter != first.counter }
      }
    }
  }
}

spec fn labels_any<T: Owned>(
  entries: [Entry<T>],
  counter: Str,
  start: Int,
  end: Int,
  scheme: Scheme,
) -> Bool {
  any position in max(start, 0)..min(end, entries.size) {
    is_labeled_by(entries[position], counter, scheme)
  }
}

// Says for each entry whether it was moved, or its label isn't what it was before the whole move.
pub spec fn stale_flags_of_move<T: Owned>(
  before: [Entry<T>],
  after: [Entry<T>],
  start: Int,
  end: Int,
  to: Int,
  scheme: Scheme,
) -> [Bool] {
  range_list(0, after.size).map(position => {
    to <= position < to + end - start
      or counted_label(after, position, scheme)
        != counted_label(before, position_before_move(position, start, end, to), scheme)
  })
}
