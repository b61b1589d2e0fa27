part of citations

// Whether the references are as they were, but for those from and to some gone items.
spec fn Citations.has_dropped(self, before: References, gone: [Handle]) -> Bool {
  every target: Handle {
    @references.broken.has(target)
        == (@references.has_citer(target) and (before.broken.has(target) or gone.has(target)))
      and every citer: Handle {
        @references.cites(citer, target) == (before.cites(citer, target) and not gone.has(citer))
      }
  }
}

spec fn Citations.watches_only_cited(self) -> Bool {
  @watched.size == @places().size and every group: Group {
    every position, place in @watched.row(group) { place is none or @is_cited_at(position) }
  }
}

// Whether no more items are cited than before, and just those that no longer are have stopped being
// watched.
spec fn Citations.unwatches(self, before: Citations) -> Bool {
  @places() == before.places()
    and @watched.size == before.watched.size
    and (every position in 0..@watched.size {
      if @is_cited_at(position) { before.is_cited_at(position) }
    })
    and every group: Group {
      every position, place in @watched.row(group) {
        place == if @is_cited_at(position) { before.watched.row(group)[position] } else { none }
      }
    }
}

proof fn dropping_keeps_consistent(
  earlier: Citations,
  later: Citations,
  removed: [Handle],
  plan: Plan,
) {
  spec (start, end, count) = (plan.start, plan.end, plan.count)
  spec before = earlier.places()

  require earlier.is_consistent(), plan.size == before.size
  require later.places() == before[..start] + empty_places(count) + before[end..]
  require every handle: Handle { removed.has(handle) == is_within(handle, before, start, end) }
  require later.has_dropped(earlier.references, removed), later.handles.keeps_given(earlier.handles)

  claim later.is_consistent() and later.keeps_references(earlier)

  // Kept for a user's release, as src/proofs/README.md explains.
  prove every handle: Handle {
    before.has(handle) == (later.places().has(handle) or removed.has(handle))
      and not (later.places().has(handle) and removed.has(handle))
  }
}

proof fn splice_keeps_watching<T: Owned>(
  snapshot: Snapshot<T>,
  later: Citations,
  after: [Entry<T>],
  scheme: Scheme,
) {
  spec (start, end, count) = (snapshot.plan.start, snapshot.plan.end, snapshot.plan.count)
  spec earlier = snapshot.citations

  require snapshot.is_sound(scheme), identical(later.references, earlier.references)
  require not snapshot.plan.keeps_items, snapshot.plan.keeps(snapshot.entries, after)
  require later.places()
    == earlier.places()[..start] + empty_places(count) + earlier.places()[end..]
  require later.watched.size == after.size
  require every group: Group {
    row = earlier.watched.row(group)
    later.watched.row(group) == row[..start] + empty_places(count) + row[end..]
  }

  claim later.watches(after, scheme)
}

proof fn move_keeps_watching<T: Owned>(
  snapshot: Snapshot<T>,
  later: Citations,
  after: [Entry<T>],
  scheme: Scheme,
) {
  spec (start, end, to) = (snapshot.plan.start, snapshot.plan.end, snapshot.plan.to)
  spec earlier = snapshot.citations

  require snapshot.is_sound(scheme), identical(later.references, earlier.references)
  require identical(after, moved_list(snapshot.entries, start, end, to))
  require later.places() == moved_list(earlier.places(), start, end, to)
  require later.watched.size == after.size
  require every group: Group {
    later.watched.row(group) == moved_list(earlier.watched.row(group), start, end, to)
  }

  claim later.watches(after, scheme)
}
