// Makes each edit, keeps the handles and references in step with it, and works out which citing
// items it leaves stale.
//
// A splice, a set and a move each take a snapshot, change the tree and the handles in their own
// way, and then list the stale citers. src/stale_citers.stet has the first and last of those steps.

part stale_citers, proofs/citations, proofs/stale_citers

import ./changes { Stretch }
import ./entry { Entry, counted_label }
import ./handle { Handle }
import ./lenders { Loans, cited_label, reference_label }
import ./lists { is_rising_below, moved_list }
import ./plan { Block, Plan }
import ./references { References }
import ./scheme { Scheme }
import ./sparse { HandleTable, are_distinct, empty_places, is_within }
import ./tree { Tree }
import ./watched { Group, Watched }

pub type Citations {
  pub readonly handles: HandleTable = HandleTable.new(),
  pub readonly references: References = References.new(),
  // The items that are cited.
  watched: Watched = Watched.new(),
  // The positions of the items that cite something that the latest edit changed.
  pub readonly to_redraw: List<Size> = [],
}

pub fn Citations.new() -> Citations { Citations {} }

pub fn Citations.give_handle(edit self, position: Size) -> Handle {
  proved require @is_consistent()
  claim @is_consistent()

  @handles.give(position)
}

// Becomes a saved copy, which then gives no handle that either of them has given.
pub fn Citations.restore(edit self, take saved: Citations) {
  dropped = replace(edit self, saved)
  @handles.skip_given(dropped.handles)
}

pub fn Citations.cite<T: Owned>(
  edit self,
  citer: Handle,
  target: Handle,
  tree: Tree<T>,
  scheme: Scheme,
) {
  proved require @is_consistent(), @places().has(citer), @places().has(target)
  proved require @watches(tree.entries(), scheme)
  claim @is_consistent() and identical(@handles, old @handles) and @to_redraw == old @to_redraw
  claim @references.differs_at(old @references, citer, target) and @references.cites(citer, target)
  claim @watches(tree.entries(), scheme)

  if not @references.is_cited(target) { @watch(target, tree, scheme) }
  @references.add(citer, target)
}

pub fn Citations.withdraw(edit self, citer: Handle, target: Handle) {
  claim identical(@handles, old @handles) and @to_redraw == old @to_redraw
  claim @references.differs_at(old @references, citer, target)
    and not @references.cites(citer, target)
  claim every other: Handle {
    @references.broken.has(other)
      == ((old @references.broken).has(other)
        and (other != target or @references.has_citer(target)))
  }

  claim if (old self).watches_only_cited() { @unwatches(old self) }

  @references.remove(citer, target)
  if not @references.is_cited(target) and @handles.position_of(target) is some(position) {
    @watched.remove(position)
  }
}

// Returns the positions of the items that cite any of these, in order.
pub fn Citations.citers(self, targets: [Handle]) -> List<Size> {
  claim is_rising_below(result, @places().size)
  claim every position, place in @places() {
    result.has(position)
      == (place is some(citer) and targets.any(target => @references.cites(citer, target)))
  }

  @handles.positions_of(@references.citers(targets))
}

// Replaces the entries in start..end with new items.
pub fn Citations.splice<T: Owned>(
  edit self,
  edit tree: Tree<T>,
  start: Size,
  end: Size,
  take added: List<Entry<T>>,
  scheme: Scheme,
) -> List<Stretch> {
  proved require tree.is_sound(scheme)
  proved require @is_consistent(), @watches(tree.entries(), scheme)
  require start <= end <= tree.size
  spec before = (old tree).entries()
  claim tree.is_sound(scheme)
    and identical(tree.entries(), before[..start] + old added + before[end..])
  claim changes.reports_changes(
    result,
    before,
    tree.entries(),
    start,
    start + old added.size,
    scheme,
  )
  claim @places()
    == (old self).places()[..start] + empty_places(old added.size) + (old self).places()[end..]
  claim @is_consistent() and @keeps_references(old self)
  claim @watches(tree.entries(), scheme)
  claim @lists_stale_citers(old self, before, tree.entries(), scheme)

  count = added.size
  snapshot = @snapshot(Plan.of_splice(tree.size, start, end, count), tree, scheme)
  stretches = changes.splice(edit tree, start, end, added, scheme)
  @watched.splice(start, end, count)
  removed = @handles.splice(start, end, count)
  proof splice_keeps_watching(snapshot, self, tree.entries(), scheme)
  @drop_all(removed)
  @list_stale_citers(snapshot, removed, stretches, tree, scheme)

  // Kept for a user's release, as src/proofs/README.md explains.
  proof dropping_keeps_consistent(old self, self, removed, snapshot.plan)
  stretches
}

// Replaces an item's entry. It's still the same item.
pub fn Citations.set<T: Owned>(
  edit self,
  edit tree: Tree<T>,
  position: Size,
  take entry: Entry<T>,
  scheme: Scheme,
) -> List<Stretch> {
  proved require tree.is_sound(scheme)
  proved require @is_consistent(), @watches(tree.entries(), scheme)
  require position < tree.size
  spec before = (old tree).entries()
  claim tree.is_sound(scheme)
    and identical(tree.entries(), before[..position] + [old entry] + before[position + 1..])
  claim changes.reports_changes(result, before, tree.entries(), position, position + 1, scheme)
  claim @places() == (old self).places()
  claim @is_consistent() and @keeps_references(old self)
  claim @watches(tree.entries(), scheme)
  claim @lists_stale_citers(old self, before, tree.entries(), scheme)

  snapshot = @snapshot(Plan.of_set(tree.size, position), tree, scheme)
  stretches = changes.splice(edit tree, position, position + 1, [entry], scheme)

  // If it's cited, it may have to be watched in another group.
  if snapshot.old_names.keys().first() is some(target) {
    @watched.remove(position)
    @watch(target, tree, scheme)
  }

  prove @watches(tree.entries(), scheme)
  @list_stale_citers(snapshot, [], stretches, tree, scheme)
  stretches
}

// Moves the items in start..end so that they begin at `to`.
pub fn Citations.move<T: Owned>(
  edit self,
  edit tree: Tree<T>,
  start: Size,
  end: Size,
  to: Size,
  scheme: Scheme,
) -> List<Stretch> {
  proved require tree.is_sound(scheme)
  proved require @is_consistent(), @watches(tree.entries(), scheme)
  require start <= end <= tree.size, to + end - start <= tree.size
  spec before = (old tree).entries()
  claim tree.is_sound(scheme) and identical(tree.entries(), moved_list(before, start, end, to))
  claim if start == end or to == start {
    result.is_empty()
  } else {
    changes.reports_move(result, before, tree.entries(), start, end, to, scheme)
  }

  claim @places() == moved_list((old self).places(), start, end, to)
  claim @is_consistent() and @keeps_references(old self)
  claim @watches(tree.entries(), scheme)
  claim @lists_stale_citers(old self, before, tree.entries(), scheme)

  if start == end or to == start {
    @to_redraw = []
    return []
  }

  snapshot = @snapshot(Plan.of_move(tree.size, start, end, to), tree, scheme)
  stretches = changes.move(edit tree, snapshot.plan, scheme)
  @watched.move(start, end, to)
  @handles.move(start, end, to)
  proof move_keeps_watching(snapshot, self, tree.entries(), scheme)
  @list_stale_citers(snapshot, [], stretches, tree, scheme)
  stretches
}

fn Citations.drop_all(edit self, removed: [Handle]) {
  proved require every target in @references.broken { @references.has_citer(target) }
  proved require @watches_only_cited()
  claim identical(@handles, old @handles) and @has_dropped(old @references, removed)
  claim @unwatches(old self)

  for done, gone in removed {
    invariant identical(@handles, old @handles) and @has_dropped(old @references, removed[..done])

    @drop(gone)
  }
}

// Drops the references that a removed item made, and breaks those to it.
fn Citations.drop(edit self, gone: Handle) {
  proved require every target in @references.broken { @references.has_citer(target) }
  claim identical(@handles, old @handles) and @has_dropped(old @references, [gone])
  claim if (old self).watches_only_cited() { @unwatches(old self) }

  targets = @references.targets(gone)
  for done, target in targets {
    invariant identical(@handles, old @handles)
    invariant if (old self).watches_only_cited() { @unwatches(old self) }
    invariant every from: Handle {
      every to: Handle {
        @references.cites(from, to)
          == ((old @references).cites(from, to) and not (from == gone and targets[..done].has(to)))
      }
    }

    invariant every other: Handle {
      @references.broken.has(other)
        == ((old @references.broken).has(other) and @references.has_citer(other))
    }

    @withdraw(gone, target)
  }

  @references.break_those_to(gone)
}

fn Citations.watch<T: Owned>(edit self, target: Handle, tree: Tree<T>, scheme: Scheme) {
  proved require @watched.size == tree.size, @places().size == tree.size
  claim identical(self, Citations { ..old self, watched: @watched }) and @watched.size == tree.size
  claim every group: Group {
    every position, place in @watched.row(group) {
      is_added =
        @places()[position] == target and is_in_group(tree.entries()[position], group, scheme)
      place == if is_added { some(target) } else { (old @watched).row(group)[position] }
    }
  }

  position = @position_of(target)
  @watched.add(group_of(tree.get(position), scheme), position, target)
}

fn Citations.position_of(self, handle: Handle) -> Size {
  claim @places().find(handle) == result

  @handles.position_of(handle) else panic("the item isn't gone")
}

fn group_of<T: Owned>(entry: Entry<T>, scheme: Scheme) -> Group {
  Group { counter: scheme.slots[entry.slot].counter, is_numbered: entry.mark is not :unnumbered }
}

// Each item's handle, if it has been given one.
pub spec fn Citations.places(self) -> [Handle?] { @handles.places() }

// Whether every citer is in the sequence, every target is or once was, and the broken ones are
// listed.
pub spec fn Citations.is_consistent(self) -> Bool {
  every target: Handle {
    @references.broken.has(target) == (@references.has_citer(target) and not @places().has(target))
      and every citer: Handle {
        if @references.cites(citer, target) { @places().has(citer) and @handles.has_given(target) }
      }
  }
}

// Whether an edit kept just the references whose citers are still there, and forgot no handle that
// was given.
pub spec fn Citations.keeps_references(self, before: Citations) -> Bool {
  @handles.keeps_given(before.handles) and every citer: Handle {
    every target: Handle {
      @references.cites(citer, target)
        == (before.references.cites(citer, target) and @places().has(citer))
    }
  }
}

// Whether the watched items are just those that are cited, each in its own group.
pub spec fn Citations.watches<T: Owned>(self, entries: [Entry<T>], scheme: Scheme) -> Bool {
  @watched.size == entries.size and @places().size == entries.size and every group: Group {
    every position, place in @places() {
      is_wanted = @is_cited_at(position) and is_in_group(entries[position], group, scheme)
      @watched.row(group)[position] == if is_wanted { place } else { none }
    }
  }
}

spec fn is_in_group<T: Owned>(entry: Entry<T>, group: Group, scheme: Scheme) -> Bool {
  entry.counter(scheme) == group.counter and group.is_numbered == (entry.mark is not :unnumbered)
}

spec fn Citations.is_cited_at(self, position: Int) -> Bool {
  @places().get(position) is some(some(handle)) and @references.has_citer(handle)
}

// Whether the items to redraw are just those that cite something that an edit changed, in order.
pub spec fn Citations.lists_stale_citers<T: Owned>(
  self,
  earlier: Citations,
  before: [Entry<T>],
  after: [Entry<T>],
  scheme: Scheme,
) -> Bool {
  is_rising_below(@to_redraw, @places().size) and every position, place in @places() {
    @to_redraw.has(position)
      == (place is some(citer) and any target: Handle {
        @references.cites(citer, target)
          and is_changed(target, earlier.places(), @places(), before, after, scheme)
      })
  }
}

// Whether an edit removed an item, gave it another counter or label, or gave references to it
// another label to show.
spec fn is_changed<T: Owned>(
  target: Handle,
  old_places: [Handle?],
  places: [Handle?],
  before: [Entry<T>],
  after: [Entry<T>],
  scheme: Scheme,
) -> Bool {
  was = old_places.find(target) else return false
  now = places.find(target) else return true
  after.get(now)?.counter(scheme) != before.get(was)?.counter(scheme)
    or counted_label(after, now, scheme) != counted_label(before, was, scheme)
    or cited_label(after, now, scheme) != cited_label(before, was, scheme)
}
