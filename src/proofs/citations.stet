part of citations

// Whether the references are as they were, but for those from and to some gone items.
spec fn Citations.has_dropped(self, before: References, gone: [Handle]) -> Bool {
  every target: Handle {
    @references.broken.has(target)
        == (@references.has_citer(target) and (before.broken.has(target) or gone.has(target)))
      and every citer: Handle {
        @references.cites(citer, target) == (before.cites(citer, target) and not gone.has(citer))
      }
  }
}

spec fn Name.is_of<T: Owned>(self, entries: [Entry<T>], position: Int, scheme: Scheme) -> Bool {
  entries.get(position) is some(entry)
    and is_in_group(entry, @group, scheme)
    and cited_label(entries, position, scheme) == @numbers
}

spec fn Citations.is_named<T: Owned>(
  self,
  target: Handle,
  name: Name,
  entries: [Entry<T>],
  scheme: Scheme,
) -> Bool {
  @places().find(target) is some(position) and name.is_of(entries, position, scheme)
}

// Whether a block's loans are noted for every counter that has an unnumbered item that's watched.
spec fn Citations.notes<T: Owned>(
  self,
  loans: Loans,
  block: Block,
  entries: [Entry<T>],
  scheme: Scheme,
) -> Bool {
  opaque

  loans.are_of(block, entries, scheme) and every counter: Text {
    block.start == block.end
      or loans.has_noted(counter)
      or @watched.row(Group { counter, is_numbered: false }) == empty_places(@watched.size)
  }
}

spec fn Citations.covers(self, target: Handle, own: [Stretch], borrowed: [Stretch]) -> Bool {
  @watched.covers(target, own, true) or @watched.covers(target, borrowed, false)
}

spec fn Citations.watches_only_cited(self) -> Bool {
  @watched.size == @places().size and every group: Group {
    every position, place in @watched.row(group) { place is none or @is_cited_at(position) }
  }
}

// Whether no more items are cited than before, and just those that no longer are have stopped being
// watched.
spec fn Citations.unwatches(self, before: Citations) -> Bool {
  @places() == before.places()
    and @watched.size == before.watched.size
    and (every position in 0..@watched.size {
      if @is_cited_at(position) { before.is_cited_at(position) }
    })
    and every group: Group {
      every position, place in @watched.row(group) {
        place == if @is_cited_at(position) { before.watched.row(group)[position] } else { none }
      }
    }
}

proof fn dropping_keeps_consistent(
  earlier: Citations,
  later: Citations,
  removed: [Handle],
  start: Int,
  end: Int,
  count: Int,
) {
  spec before = earlier.places()

  require earlier.is_consistent(), 0 <= start <= end <= before.size, count >= 0
  require later.places() == before[..start] + empty_places(count) + before[end..]
  require every handle: Handle { removed.has(handle) == is_within(handle, before, start, end) }
  require later.has_dropped(earlier.references, removed), later.handles.keeps_given(earlier.handles)

  claim later.is_consistent() and later.keeps_references(earlier)

  // This keeps the proof's search short.
  prove every handle: Handle {
    before.has(handle) == (later.places().has(handle) or removed.has(handle))
      and not (later.places().has(handle) and removed.has(handle))
  }
}

proof fn splice_keeps_watching<T: Owned>(
  earlier: Citations,
  later: Citations,
  before: [Entry<T>],
  after: [Entry<T>],
  start: Int,
  end: Int,
  count: Int,
  scheme: Scheme,
) {
  require earlier.watches(before, scheme), identical(later.references, earlier.references)
  require 0 <= start <= end <= before.size,
    count >= 0,
    after.size == before.size + count - (end - start)
  require identical(after[..start], before[..start]),
    identical(after[start + count..], before[end..])
  require later.places()
    == earlier.places()[..start] + empty_places(count) + earlier.places()[end..]
  require later.watched.size == after.size
  require every group: Group {
    row = earlier.watched.row(group)
    later.watched.row(group) == row[..start] + empty_places(count) + row[end..]
  }

  claim later.watches(after, scheme)
}

proof fn move_keeps_watching<T: Owned>(
  earlier: Citations,
  later: Citations,
  before: [Entry<T>],
  after: [Entry<T>],
  start: Int,
  end: Int,
  to: Int,
  scheme: Scheme,
) {
  require earlier.watches(before, scheme), identical(later.references, earlier.references)
  require 0 <= start <= end <= before.size, 0 <= to <= before.size - (end - start)
  require identical(after, moved_list(before, start, end, to))
  require later.places() == moved_list(earlier.places(), start, end, to)
  require later.watched.size == after.size
  require every group: Group {
    later.watched.row(group) == moved_list(earlier.watched.row(group), start, end, to)
  }

  claim later.watches(after, scheme)
}

// A splice leaves no place to the handles that it removed, and gives none to the new items.
proof fn removed_is_gone(
  target: Handle,
  before: [Handle?],
  after: [Handle?],
  start: Int,
  end: Int,
  count: Int,
) {
  require are_distinct(before), 0 <= start <= end <= before.size, count >= 0
  require after == before[..start] + empty_places(count) + before[end..]
  claim if is_within(target, before, start, end) {
    before.find(target) is not none and after.find(target) is none
  }

  claim not is_within(target, after, start, start + count)
}

// A cited item is found in the stretches just if it's stale and has a label.
proof fn covered_if_stale<T: Owned>(
  citations: Citations,
  target: Handle,
  position: Int,
  entries: [Entry<T>],
  stale: [Bool],
  stretches: [Stretch],
  scheme: Scheme,
) {
  require citations.watches(entries, scheme),
    changes.reports_part(stretches, entries, stale, 0, entries.size, scheme)
  require 0 <= position < entries.size,
    citations.places()[position] == target,
    citations.references.has_citer(target)
  claim citations.watched.covers(target, stretches, true)
    == (stale[position] and entries[position].mark is not :unnumbered)
}

// A cited item is found among the borrowers just if it's unnumbered, and in one of their stretches.
proof fn covered_if_borrowing<T: Owned>(
  citations: Citations,
  target: Handle,
  position: Int,
  entries: [Entry<T>],
  borrowed: [Stretch],
  scheme: Scheme,
) {
  require citations.watches(entries, scheme), citations.references.has_citer(target)
  require 0 <= position < entries.size, citations.places()[position] == target
  claim citations.watched.covers(target, borrowed, false)
    == (entries[position].mark is :unnumbered
      and entries.get(position)?.counter(scheme) is some(counter)
      and changes.covers_range(borrowed, counter, position, position + 1))
}

// A block's changes find a cited item just if it's in the block, and borrows another label than it
// did.
proof fn covered_if_lent_another<T: Owned>(
  target: Handle,
  now: Int,
  earlier: Citations,
  later: Citations,
  before: [Entry<T>],
  after: [Entry<T>],
  stale: [Bool],
  block: Block,
  stretches: [Stretch],
  loans: Loans,
  borrowed: [Stretch],
  scheme: Scheme,
) {
  spec start = block.start
  spec end = block.end
  spec to = block.to

  require earlier.watches(before, scheme), earlier.references.has_citer(target)
  require later.watches(after, scheme), later.references.has_citer(target)
  require 0 <= now < after.size, later.places()[now] == target
  require changes.History { before, start: to, end: start, stale }.led_to(
    after,
    to,
    to + end - start,
    scheme,
  )
  require changes.reports_part(stretches, after, stale, 0, after.size, scheme)
  require earlier.notes(loans, block, before, scheme)
  require loans.has_changes(borrowed, stretches, after, scheme)
  require if to <= now < to + end - start { earlier.places()[now - to + start] == target }

  claim later.watched.covers(target, borrowed, false)
    == (to <= now < to + end - start
      and after[now].mark is :unnumbered
      and cited_label(after, now, scheme) != cited_label(before, now - to + start, scheme))

  covered_if_borrowing(later, target, now, after, borrowed, scheme)
  if after[now].mark is :unnumbered and after.get(now)?.counter(scheme) is some(counter) {
    lenders.changes_stay_in_block(loans, borrowed, stretches, after, counter, now, scheme)
    if to <= now < to + end - start {
      prove earlier.watched.row(Group { counter, is_numbered: false })[now - to + start] == target
      lenders.changes_are_exact(
        loans, borrowed, stretches, before, after, stale, block, counter, now, scheme,
      )
    }
  }
}

// An item whose entry is as it was has changed just if its own label or its borrowed one has.
proof fn changed_if_relabeled<T: Owned>(
  target: Handle,
  was: Int,
  now: Int,
  old_places: [Handle?],
  places: [Handle?],
  before: [Entry<T>],
  after: [Entry<T>],
  scheme: Scheme,
) {
  require old_places.find(target) == was, places.find(target) == now
  require 0 <= was < before.size, 0 <= now < after.size, identical(before[was], after[now])
  claim is_changed(target, old_places, places, before, after, scheme)
    == if after[now].mark is :unnumbered {
      cited_label(after, now, scheme) != cited_label(before, was, scheme)
    } else {
      counted_label(after, now, scheme) != counted_label(before, was, scheme)
    }

  // A reference to a numbered item changes just when its own label does.
  lenders.shows_own_label(before, was, scheme)
  lenders.shows_own_label(after, now, scheme)
}

// An item that a splice kept as it was is found in the stretches just if it has changed.
proof fn splice_changes<T: Owned>(
  target: Handle,
  earlier: Citations,
  later: Citations,
  before: [Entry<T>],
  after: [Entry<T>],
  start: Int,
  end: Int,
  count: Int,
  stretches: [Stretch],
  rest: Loans,
  borrowed: [Stretch],
  scheme: Scheme,
) {
  require earlier.watches(before, scheme), earlier.references.has_citer(target)
  require later.watches(after, scheme), later.references.has_citer(target)
  require 0 <= start <= end <= before.size,
    count >= 0,
    after.size == before.size + count - (end - start)
  require earlier.places().size == before.size
  require identical(after[..start], before[..start]),
    identical(after[start + count..], before[end..])
  require later.places()[..start] == earlier.places()[..start],
    later.places()[start + count..] == earlier.places()[end..]
  require changes.reports_changes(stretches, before, after, start, start + count, scheme)
  require earlier.notes(
    rest,
    Block { start: end, end: before.size, to: start + count },
    before,
    scheme,
  )
  require rest.has_changes(borrowed, stretches, after, scheme)
  claim is_within(target, earlier.places(), start, end)
    or is_within(target, later.places(), start, start + count)
    or later.covers(target, stretches, borrowed)
      == is_changed(target, earlier.places(), later.places(), before, after, scheme)

  if later.places().find(target) is some(now) and not start <= now < start + count {
    stale = changes.stale_flags(before, after, start, start + count, scheme)
    covered_if_stale(later, target, now, after, stale, stretches, scheme)
    was = if now < start { now } else { now - start - count + end }
    prove earlier.places()[was] == target and identical(before[was], after[now])
    changed_if_relabeled(target, was, now, earlier.places(), later.places(), before, after, scheme)
    covered_if_lent_another(
      target,
      now,
      earlier,
      later,
      before,
      after,
      stale,
      Block { start: end, end: before.size, to: start + count },
      stretches,
      rest,
      borrowed,
      scheme,
    )
    if now < start {
      lenders.cited_label_ignores_later_entries(before, after, now, scheme)
    }
  }
}

// So is an item that a move didn't move.
proof fn move_changes<T: Owned>(
  target: Handle,
  earlier: Citations,
  later: Citations,
  before: [Entry<T>],
  after: [Entry<T>],
  start: Int,
  end: Int,
  to: Int,
  stretches: [Stretch],
  passed: Loans,
  near: [Stretch],
  rest: Loans,
  far: [Stretch],
  scheme: Scheme,
) {
  require earlier.watches(before, scheme), earlier.references.has_citer(target)
  require later.watches(after, scheme), later.references.has_citer(target)
  require 0 <= start <= end <= before.size, 0 <= to <= before.size - (end - start)
  require earlier.places().size == before.size
  require identical(after, moved_list(before, start, end, to))
  require later.places() == moved_list(earlier.places(), start, end, to)
  require changes.reports_move(stretches, before, after, start, end, to, scheme)
  require later.places().has(target) == earlier.places().has(target)

  spec plan = Plan.of_move(before.size, start, end, to)

  require earlier.notes(passed, plan.passed(), before, scheme)
  require earlier.notes(rest, plan.beyond(), before, scheme)
  require passed.has_changes(near, stretches, after, scheme)
  require rest.has_changes(far, stretches, after, scheme)

  claim is_within(target, earlier.places(), start, end)
    or later.covers(target, stretches, near + far)
      == is_changed(target, earlier.places(), later.places(), before, after, scheme)

  if later.places().find(target) is some(now) {
    was = lists.position_before_move(now, start, end, to)
    prove earlier.places()[was] == target and identical(before[was], after[now])
    stale = changes.stale_flags_of_move(before, after, start, end, to, scheme)
    covered_if_stale(later, target, now, after, stale, stretches, scheme)
    changed_if_relabeled(target, was, now, earlier.places(), later.places(), before, after, scheme)
    changes.move_keeps_two_blocks(before, after, start, end, to, scheme)
    covered_if_lent_another(
      target,
      now,
      earlier,
      later,
      before,
      after,
      stale,
      plan.passed(),
      stretches,
      passed,
      near,
      scheme,
    )
    covered_if_lent_another(
      target,
      now,
      earlier,
      later,
      before,
      after,
      stale,
      plan.beyond(),
      stretches,
      rest,
      far,
      scheme,
    )
    prove later.watched.covers(target, near + far, false)
      == (later.watched.covers(target, near, false) or later.watched.covers(target, far, false))
    if now < min(start, to) {
      lenders.cited_label_ignores_later_entries(before, after, now, scheme)
    }
  }
}

// The citers of just the changed items are the ones to redraw.
proof fn citers_are_stale<T: Owned>(
  earlier: Citations,
  later: Citations,
  changed: [Handle],
  before: [Entry<T>],
  after: [Entry<T>],
  scheme: Scheme,
) {
  require every target: Handle {
    if later.references.has_citer(target) {
      changed.has(target)
        == is_changed(target, earlier.places(), later.places(), before, after, scheme)
    }
  }

  require is_rising_below(later.to_redraw, later.places().size)
  require every position, place in later.places() {
    later.to_redraw.has(position)
      == (place is some(citer) and changed.any(target => later.references.cites(citer, target)))
  }

  claim later.lists_stale_citers(earlier, before, after, scheme)
}
