part of citations

spec fn Name.is_of<T: Owned>(self, entries: [Entry<T>], position: Int, scheme: Scheme) -> Bool {
  entries.get(position) is some(entry)
    and is_in_group(entry, @group, scheme)
    and cited_label(entries, position, scheme) == @numbers
}

spec fn Citations.is_named<T: Owned>(
  self,
  target: Handle,
  name: Name,
  entries: [Entry<T>],
  scheme: Scheme,
) -> Bool {
  @places().find(target) is some(position) and name.is_of(entries, position, scheme)
}

// Whether a block's loans are noted for every counter that has an unnumbered item that's watched.
spec fn Citations.notes<T: Owned>(
  self,
  loans: Loans,
  block: Block,
  entries: [Entry<T>],
  scheme: Scheme,
) -> Bool {
  opaque

  loans.are_of(block, entries, scheme) and every counter: Text {
    block.start == block.end
      or loans.has_noted(counter)
      or @watched.row(Group { counter, is_numbered: false }) == empty_places(@watched.size)
  }
}

spec fn Citations.covers(self, target: Handle, own: [Stretch], borrowed: [Stretch]) -> Bool {
  @watched.covers(target, own, true) or @watched.covers(target, borrowed, false)
}

// Whether it's true of the citations and entries that it was taken from.
spec fn Snapshot.is_sound(self, scheme: Scheme) -> Bool {
  @citations.watches(@entries, scheme)
    and @plan.size == @entries.size
    and @citations.notes(@passed, @plan.passed(), @entries, scheme)
    and @citations.notes(@beyond, @plan.beyond(), @entries, scheme)
    and (every target, name in @old_names { @citations.is_named(target, name, @entries, scheme) })
    and every target: Handle {
      @old_names.has(target)
        == (@plan.keeps_items and @citations.references.has_citer(target) and @takes_out(target))
    }
}

spec fn Snapshot.takes_out(self, handle: Handle) -> Bool {
  is_within(handle, @citations.places(), @plan.start, @plan.end)
}

spec fn Snapshot.removes(self, handle: Handle) -> Bool {
  not @plan.keeps_items and @takes_out(handle)
}

// Whether the edit went as planned, reported these stretches, and made no new reference.
spec fn Snapshot.led_to(
  self,
  later: Citations,
  after: [Entry<T>],
  stretches: [Stretch],
  scheme: Scheme,
) -> Bool {
  later.watches(after, scheme)
    and @plan.keeps(@entries, after)
    and keeps_places(@plan, @citations.places(), later.places())
    and changes.reports_part(
      stretches,
      after,
      changes.stale_flags_of(@plan, @entries, after, scheme),
      0,
      after.size,
      scheme,
    )
    and every target: Handle {
      if later.references.has_citer(target) { @citations.references.has_citer(target) }
    }
}

// Whether each item that an edit kept has kept its handle, and no new one has any.
spec fn keeps_places(plan: Plan, before: [Handle?], after: [Handle?]) -> Bool {
  plan.keeps(before, after)
    and after[plan.to..plan.to + plan.count]
      == if plan.keeps_items { before[plan.start..plan.end] } else { empty_places(plan.count) }
}

spec fn Snapshot.has_changed(
  self,
  target: Handle,
  later: Citations,
  after: [Entry<T>],
  scheme: Scheme,
) -> Bool {
  is_changed(target, @citations.places(), later.places(), @entries, after, scheme)
}

// A splice leaves no place to the handles that it removed, and gives none to the new items.
proof fn removed_is_gone(target: Handle, before: [Handle?], after: [Handle?], plan: Plan) {
  require are_distinct(before), keeps_places(plan, before, after)
  claim if not plan.keeps_items and is_within(target, before, plan.start, plan.end) {
    before.find(target) is not none and after.find(target) is none
  }

  claim plan.keeps_items or not is_within(target, after, plan.to, plan.to + plan.count)
}

// A cited item is found in the stretches just if it's stale and has a label.
proof fn covered_if_stale<T: Owned>(
  citations: Citations,
  target: Handle,
  position: Int,
  entries: [Entry<T>],
  stale: [Bool],
  stretches: [Stretch],
  scheme: Scheme,
) {
  require citations.watches(entries, scheme),
    changes.reports_part(stretches, entries, stale, 0, entries.size, scheme)
  require 0 <= position < entries.size,
    citations.places()[position] == target,
    citations.references.has_citer(target)
  claim citations.watched.covers(target, stretches, true)
    == (stale[position] and entries[position].mark is not :unnumbered)
}

// A cited item is found among the borrowers just if it's unnumbered, and in one of their stretches.
proof fn covered_if_borrowing<T: Owned>(
  citations: Citations,
  target: Handle,
  position: Int,
  entries: [Entry<T>],
  borrowed: [Stretch],
  scheme: Scheme,
) {
  require citations.watches(entries, scheme), citations.references.has_citer(target)
  require 0 <= position < entries.size, citations.places()[position] == target
  claim citations.watched.covers(target, borrowed, false)
    == (entries[position].mark is :unnumbered
      and entries.get(position)?.counter(scheme) is some(counter)
      and changes.covers_range(borrowed, counter, position, position + 1))
}

// A block's changes find a cited item just if it's in the block, and borrows another label than it
// did.
proof fn covered_if_lent_another<T: Owned>(
  target: Handle,
  snapshot: Snapshot<T>,
  later: Citations,
  after: [Entry<T>],
  stretches: [Stretch],
  block: Block,
  loans: Loans,
  borrowed: [Stretch],
  scheme: Scheme,
) {
  spec earlier = snapshot.citations
  spec before = snapshot.entries
  spec (start, end, to) = (block.start, block.end, block.to)
  spec now = later.places().find(target) else 0

  require snapshot.is_sound(scheme), snapshot.led_to(later, after, stretches, scheme)
  require block == snapshot.plan.passed() or block == snapshot.plan.beyond()
  require earlier.notes(loans, block, before, scheme)
  require loans.has_changes(borrowed, stretches, after, scheme)
  require later.references.has_citer(target), later.places().has(target)

  claim later.watched.covers(target, borrowed, false)
    == (to <= now < to + end - start
      and after[now].mark is :unnumbered
      and cited_label(after, now, scheme) != cited_label(before, now - to + start, scheme))

  covered_if_borrowing(later, target, now, after, borrowed, scheme)
  if after[now].mark is :unnumbered and after.get(now)?.counter(scheme) is some(counter) {
    lenders.changes_stay_in_block(loans, borrowed, stretches, after, counter, now, scheme)
    if to <= now < to + end - start {
      prove earlier.watched.row(Group { counter, is_numbered: false })[now - to + start] == target
      stale = changes.stale_flags_of(snapshot.plan, before, after, scheme)
      changes.edit_keeps_two_blocks(snapshot.plan, before, after, scheme)
      lenders.changes_are_exact(
        loans, borrowed, stretches, before, after, stale, block, counter, now, scheme,
      )
    }
  }
}

// An item whose entry is as it was has changed just if its own label or its borrowed one has.
proof fn changed_if_relabeled<T: Owned>(
  target: Handle,
  was: Int,
  now: Int,
  old_places: [Handle?],
  places: [Handle?],
  before: [Entry<T>],
  after: [Entry<T>],
  scheme: Scheme,
) {
  require old_places.find(target) == was, places.find(target) == now
  require 0 <= was < before.size, 0 <= now < after.size, identical(before[was], after[now])
  claim is_changed(target, old_places, places, before, after, scheme)
    == if after[now].mark is :unnumbered {
      cited_label(after, now, scheme) != cited_label(before, was, scheme)
    } else {
      counted_label(after, now, scheme) != counted_label(before, was, scheme)
    }

  // A reference to a numbered item showed its own label before the edit.
  lenders.shows_own_label(before, was, scheme)

  // It does afterward too, so it changes just when that label does.
  lenders.shows_own_label(after, now, scheme)
}

// An item that an edit didn't take out is found in the stretches just if it has changed.
proof fn kept_item_changes<T: Owned>(
  target: Handle,
  snapshot: Snapshot<T>,
  later: Citations,
  after: [Entry<T>],
  stretches: [Stretch],
  near: [Stretch],
  far: [Stretch],
  scheme: Scheme,
) {
  require snapshot.is_sound(scheme), snapshot.led_to(later, after, stretches, scheme)
  require snapshot.passed.has_changes(near, stretches, after, scheme)
  require snapshot.beyond.has_changes(far, stretches, after, scheme)
  require later.references.has_citer(target)
  claim snapshot.takes_out(target)
    or later.covers(target, stretches, near + far)
      == snapshot.has_changed(target, later, after, scheme)

  plan = snapshot.plan
  earlier = snapshot.citations
  before = snapshot.entries
  if not snapshot.takes_out(target) and later.places().find(target) is some(now) {
    was = plan.position_before(now)
    prove not plan.to <= now < plan.to + plan.count
    prove earlier.places()[was] == target and identical(before[was], after[now])
    stale = changes.stale_flags_of(plan, before, after, scheme)
    covered_if_stale(later, target, now, after, stale, stretches, scheme)
    changed_if_relabeled(target, was, now, earlier.places(), later.places(), before, after, scheme)
    covered_if_lent_another(
      target,
      snapshot,
      later,
      after,
      stretches,
      plan.passed(),
      snapshot.passed,
      near,
      scheme,
    )
    covered_if_lent_another(
      target,
      snapshot,
      later,
      after,
      stretches,
      plan.beyond(),
      snapshot.beyond,
      far,
      scheme,
    )
    prove later.watched.covers(target, near + far, false)
      == (later.watched.covers(target, near, false) or later.watched.covers(target, far, false))
    if now < min(plan.start, plan.to) {
      lenders.cited_label_ignores_later_entries(before, after, now, scheme)
    }
  }
}

// The citers of just the changed items are the ones to redraw.
proof fn citers_are_stale<T: Owned>(
  snapshot: Snapshot<T>,
  later: Citations,
  changed: [Handle],
  after: [Entry<T>],
  scheme: Scheme,
) {
  require every target: Handle {
    if later.references.has_citer(target) {
      changed.has(target) == snapshot.has_changed(target, later, after, scheme)
    }
  }

  require is_rising_below(later.to_redraw, later.places().size)
  require every position, place in later.places() {
    later.to_redraw.has(position)
      == (place is some(citer) and changed.any(target => later.references.cites(citer, target)))
  }

  claim later.lists_stale_citers(snapshot.citations, snapshot.entries, after, scheme)
}
