part of citations

// Whether the references are as they were, but for those from and to some gone items.
spec fn Citations.has_dropped(self, before: References, gone: [Handle]) -> Bool {
  every target: Handle {
    @references.broken.has(target)
        == (@references.has_citer(target) and (before.broken.has(target) or gone.has(target)))
      and every citer: Handle {
        @references.cites(citer, target) == (before.cites(citer, target) and not gone.has(citer))
      }
  }
}

spec fn Name.is_of<T: Owned>(self, entries: [Entry<T>], position: Int, scheme: Scheme) -> Bool {
  entries.get(position) is some(entry)
    and is_in_group(entry, @group, scheme)
    and shown_label(entries, position, scheme) == @numbers
}

spec fn Citations.is_named<T: Owned>(
  self,
  target: Handle,
  name: Name,
  entries: [Entry<T>],
  scheme: Scheme,
) -> Bool {
  @places().find(target) is some(position) and name.is_of(entries, position, scheme)
}

spec fn Citations.watches_only_cited(self) -> Bool {
  @watched.size == @places().size and every group: Group {
    every position, place in @watched.row(group) { place is none or @is_cited_at(position) }
  }
}

// Whether no more items are cited than before, and just those that no longer are have stopped being
// watched.
spec fn Citations.unwatches(self, before: Citations) -> Bool {
  @places() == before.places()
    and @watched.size == before.watched.size
    and (every position in 0..@watched.size {
      if @is_cited_at(position) { before.is_cited_at(position) }
    })
    and every group: Group {
      every position, place in @watched.row(group) {
        place == if @is_cited_at(position) { before.watched.row(group)[position] } else { none }
      }
    }
}

proof fn unwatching_keeps_watching<T: Owned>(
  earlier: Citations,
  later: Citations,
  entries: [Entry<T>],
  scheme: Scheme,
) {
  require earlier.watches(entries, scheme),
    if earlier.watches_only_cited() { later.unwatches(earlier) }
  claim later.watches(entries, scheme)
}

proof fn splice_keeps_watching<T: Owned>(
  earlier: Citations,
  later: Citations,
  before: [Entry<T>],
  after: [Entry<T>],
  start: Int,
  end: Int,
  count: Int,
  scheme: Scheme,
) {
  require earlier.watches(before, scheme), identical(later.references, earlier.references)
  require 0 <= start <= end <= before.size,
    count >= 0,
    after.size == before.size + count - (end - start)
  require identical(after[..start], before[..start]),
    identical(after[start + count..], before[end..])
  require later.places()
    == earlier.places()[..start] + empty_places(count) + earlier.places()[end..]
  require later.watched.size == after.size
  require every group: Group {
    row = earlier.watched.row(group)
    later.watched.row(group) == row[..start] + empty_places(count) + row[end..]
  }

  claim later.watches(after, scheme)
}

proof fn move_keeps_watching<T: Owned>(
  earlier: Citations,
  later: Citations,
  before: [Entry<T>],
  after: [Entry<T>],
  start: Int,
  end: Int,
  to: Int,
  scheme: Scheme,
) {
  require earlier.watches(before, scheme), identical(later.references, earlier.references)
  require 0 <= start <= end <= before.size, 0 <= to <= before.size - (end - start)
  require identical(after, moved_list(before, start, end, to))
  require later.places() == moved_list(earlier.places(), start, end, to)
  require later.watched.size == after.size
  require every group: Group {
    later.watched.row(group) == moved_list(earlier.watched.row(group), start, end, to)
  }

  claim later.watches(after, scheme)
}

// A cited item is found in the stretches just if it's stale and has a label.
proof fn covered_if_stale<T: Owned>(
  citations: Citations,
  target: Handle,
  position: Int,
  entries: [Entry<T>],
  stale: [Bool],
  stretches: [Stretch],
  scheme: Scheme,
) {
  require citations.watches(entries, scheme),
    changes.reports_part(stretches, entries, stale, 0, entries.size, scheme)
  require 0 <= position < entries.size,
    citations.places()[position] == target,
    citations.references.has_citer(target)
  claim citations.watched.covers(target, stretches, true)
    == (stale[position] and entries[position].mark is not :unnumbered)
}

// An item that a splice kept as it was is found in the stretches just if it has changed.
proof fn splice_changes<T: Owned>(
  target: Handle,
  earlier: Citations,
  later: Citations,
  before: [Entry<T>],
  after: [Entry<T>],
  start: Int,
  end: Int,
  count: Int,
  stretches: [Stretch],
  scheme: Scheme,
) {
  require later.watches(after, scheme), later.references.has_citer(target)
  require 0 <= start <= end <= before.size,
    count >= 0,
    after.size == before.size + count - (end - start)
  require earlier.places().size == before.size
  require identical(after[..start], before[..start]),
    identical(after[start + count..], before[end..])
  require later.places()[..start] == earlier.places()[..start],
    later.places()[start + count..] == earlier.places()[end..]
  require changes.reports_changes(stretches, before, after, start, start + count, scheme)
  claim is_within(target, earlier.places(), start, end)
    or is_within(target, later.places(), start, start + count)
    or later.watched.covers(target, stretches, true)
      == is_changed(target, earlier.places(), later.places(), before, after, scheme)

  if later.places().find(target) is some(now) and not start <= now < start + count {
    stale = changes.stale_flags(before, after, start, start + count, scheme)
    covered_if_stale(later, target, now, after, stale, stretches, scheme)
  }
}

// So is an item that a move didn't move.
proof fn move_changes<T: Owned>(
  target: Handle,
  earlier: Citations,
  later: Citations,
  before: [Entry<T>],
  after: [Entry<T>],
  start: Int,
  end: Int,
  to: Int,
  stretches: [Stretch],
  scheme: Scheme,
) {
  require later.watches(after, scheme), later.references.has_citer(target)
  require 0 <= start <= end <= before.size, 0 <= to <= before.size - (end - start)
  require earlier.places().size == before.size
  require identical(after, moved_list(before, start, end, to))
  require later.places() == moved_list(earlier.places(), start, end, to)
  require changes.reports_move(stretches, before, after, start, end, to, scheme)
  require later.places().has(target) == earlier.places().has(target)
  claim is_within(target, earlier.places(), start, end)
    or later.watched.covers(target, stretches, true)
      == is_changed(target, earlier.places(), later.places(), before, after, scheme)

  if later.places().find(target) is some(now) {
    was = changes.origin(now, start, end, to)
    prove earlier.places()[was] == target and identical(before[was], after[now])
    stale = changes.stale_flags_of_move(before, after, start, end, to, scheme)
    covered_if_stale(later, target, now, after, stale, stretches, scheme)
  }
}
