// Works out which citing items an edit leaves stale, in the same way for every kind of edit.
//
// Every label in a stretch has changed, apart from those of the items that were set or moved, which
// are compared one by one. So the other changed targets are just the cited items in the stretches
// that are numbered, and the unnumbered ones that now borrow another label.
part of citations

// What has to be noted before an edit, to tell afterward which cited items it changed.
type Snapshot<T: Owned> {
  plan: Plan,
  // The names of the cited items that it sets or moves.
  old_names: Map<Handle, Name>,
  // What its two blocks borrow.
  passed: Loans,
  beyond: Loans,
  citations: ProofOnly<Citations>,
  entries: ProofOnly<List<Entry<T>>>,
}

// What a reference to an item shows, and whether that label is the item's own.
type Name { group: Group, numbers: List<Int>? }

fn Citations.snapshot<T: Owned>(self, plan: Plan, tree: Tree<T>, scheme: Scheme) -> Snapshot<T> {
  proved require tree.is_sound(scheme), @watches(tree.entries(), scheme), plan.size == tree.size
  claim result.is_sound(scheme) and result.plan == plan
  claim identical(result.citations, self) and identical(result.entries, tree.entries())

  // Only a counter whose unnumbered items have been cited takes any time.
  counters = @watched.borrowing_counters()
  Snapshot {
    plan,
    old_names: if plan.keeps_items { @names(plan.start, plan.end, tree, scheme) } else { Map() },
    passed: Loans.before_edit(tree, plan.passed(), counters, scheme),
    beyond: Loans.before_edit(tree, plan.beyond(), counters, scheme),
    citations: proof_only(self),
    entries: proof_only(tree.entries()),
  }
}

// Lists the items to redraw after an edit, given the handles that it removed and its stretches.
fn Citations.list_stale_citers<T: Owned>(
  edit self,
  snapshot: Snapshot<T>,
  removed: [Handle],
  stretches: [Stretch],
  tree: Tree<T>,
  scheme: Scheme,
) {
  proved require tree.is_sound(scheme), snapshot.is_sound(scheme)
  proved require snapshot.led_to(self, tree.entries(), stretches, scheme)
  proved require every handle: Handle { removed.has(handle) == snapshot.removes(handle) }
  claim identical(self, Citations { ..old self, to_redraw: @to_redraw })
  claim @lists_stale_citers(snapshot.citations, snapshot.entries, tree.entries(), scheme)

  if @references.is_empty() {
    @to_redraw = []
    return
  }

  near = snapshot.passed.changes(stretches, tree, scheme)
  far = snapshot.beyond.changes(stretches, tree, scheme)
  spec parts = (near, far)
  renumbered = @renumbered(stretches, near + far)
  var changed = @renamed(snapshot.old_names, renumbered, tree, scheme)
  changed.extend(removed)
  prove every target: Handle {
    if @references.has_citer(target) {
      changed.has(target) == snapshot.has_changed(target, self, tree.entries(), scheme)
    }
  } by {
    kept_item_changes(target, snapshot, self, tree.entries(), stretches, parts.0, parts.1, scheme)

    // Kept for a user's release, as src/proofs/README.md explains.
    removed_is_gone(target, snapshot.citations.places(), @places(), snapshot.plan)
  }

  @to_redraw = @citers(changed)

  // Kept for a user's release, as src/proofs/README.md explains.
  proof citers_are_stale(snapshot, self, changed, tree.entries(), scheme)
}

// Returns the cited items that show another label, given the stretches in which items' own labels
// changed, and those in which borrowed ones did.
fn Citations.renumbered(self, own: [Stretch], borrowed: [Stretch]) -> List<Handle> {
  claim every target: Handle { result.has(target) == @covers(target, own, borrowed) }

  @watched.within(own, is_numbered: true) + @watched.within(borrowed, is_numbered: false)
}

// Returns the names of the cited items in start..end.
fn Citations.names<T: Owned>(
  self,
  start: Size,
  end: Size,
  tree: Tree<T>,
  scheme: Scheme,
) -> Map<Handle, Name> {
  proved require tree.is_sound(scheme)
  claim every target: Handle {
    result.has(target)
      == (@references.has_citer(target) and is_within(target, @places(), start, end))
  }

  claim every target, name in result { @is_named(target, name, tree.entries(), scheme) }

  var names = Map<Handle, Name>()
  handles = @handles.within(start, end)
  for done, handle in handles {
    invariant every target: Handle {
      names.has(target) == (@references.has_citer(target) and handles[..done].has(target))
    }

    if @references.is_cited(handle) { names[handle] = name_at(@position_of(handle), tree, scheme) }
  }

  names
}

// Returns the cited items whose names an edit changed, given the old names of those that it set or
// moved, and which of the others it renumbered.
fn Citations.renamed<T: Owned>(
  self,
  old_names: Map<Handle, Name>,
  take renumbered: List<Handle>,
  tree: Tree<T>,
  scheme: Scheme,
) -> List<Handle> {
  proved require tree.is_sound(scheme)
  claim every target: Handle {
    result.has(target)
      == if old_names.get(target) is some(name) {
        not @is_named(target, name, tree.entries(), scheme)
      } else {
        (old renumbered).has(target)
      }
  }

  var targets = renumbered
  if not old_names.is_empty() { targets.retain(target => not old_names.has(target)) }
  for target, old_name in old_names {
    if name_at(@position_of(target), tree, scheme) != old_name { targets.push(target) }
  }

  targets
}

fn name_at<T: Owned>(position: Size, tree: Tree<T>, scheme: Scheme) -> Name {
  proved require tree.is_sound(scheme)
  claim result.is_of(tree.entries(), position, scheme)

  group = group_of(tree.get(position), scheme)
  Name { group, numbers: reference_label(tree, position, scheme) }
}
