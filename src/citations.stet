// Makes each edit, keeps the handles and references in step with it, and works out which citing
// items it leaves stale.
//
// Every label in a stretch has changed, apart from those of the items that were set or moved, which
// are compared one by one. So the other changed targets are just the cited items in the stretches
// that are numbered, and the unnumbered ones that now borrow another label.

part proofs/citations

import ./changes { Stretch }
import ./entry { Entry, counted_label }
import ./handle { Handle }
import ./lenders { Loans, cited_label, reference_label }
import ./lists { is_rising_below, moved_list }
import ./plan { Block, Plan }
import ./references { References }
import ./scheme { Scheme }
import ./sparse { HandleTable, are_distinct, empty_places, is_within }
import ./tree { Tree }
import ./watched { Group, Watched }

pub type Citations {
  pub readonly handles: HandleTable = HandleTable.new(),
  pub readonly references: References = References.new(),
  // The items that are cited.
  watched: Watched = Watched.new(),
  // The positions of the items that cite something that the latest edit changed.
  pub readonly to_redraw: List<Size> = [],
}

// What a reference to an item shows, and whether that label is the item's own.
type Name { group: Group, numbers: List<Int>? }

pub fn Citations.new() -> Citations { Citations {} }

pub fn Citations.give_handle(edit self, position: Size) -> Handle {
  proved require @is_consistent()
  claim @is_consistent()

  @handles.give(position)
}

// Becomes a saved copy, which then gives no handle that either of them has given.
pub fn Citations.restore(edit self, take saved: Citations) {
  dropped = replace(edit self, saved)
  @handles.skip_given(dropped.handles)
}

pub fn Citations.cite<T: Owned>(
  edit self,
  citer: Handle,
  target: Handle,
  tree: Tree<T>,
  scheme: Scheme,
) {
  proved require @is_consistent(), @places().has(citer), @places().has(target)
  proved require @watches(tree.entries(), scheme)
  claim @is_consistent() and identical(@handles, old @handles) and @to_redraw == old @to_redraw
  claim @references.differs_at(old @references, citer, target) and @references.cites(citer, target)
  claim @watches(tree.entries(), scheme)

  if not @references.is_cited(target) { @watch(target, tree, scheme) }
  @references.add(citer, target)
}

pub fn Citations.withdraw(edit self, citer: Handle, target: Handle) {
  claim identical(@handles, old @handles) and @to_redraw == old @to_redraw
  claim @references.differs_at(old @references, citer, target)
    and not @references.cites(citer, target)
  claim every other: Handle {
    @references.broken.has(other)
      == ((old @references.broken).has(other)
        and (other != target or @references.has_citer(target)))
  }

  claim if (old self).watches_only_cited() { @unwatches(old self) }

  @references.remove(citer, target)
  if not @references.is_cited(target) and @handles.position_of(target) is some(position) {
    @watched.remove(position)
  }
}

// Returns the positions of the items that cite any of these, in order.
pub fn Citations.citers(self, targets: [Handle]) -> List<Size> {
  claim is_rising_below(result, @places().size)
  claim every position, place in @places() {
    result.has(position)
      == (place is some(citer) and targets.any(target => @references.cites(citer, target)))
  }

  @handles.positions_of(@references.citers(targets))
}

// Replaces the entries in start..end with new items.
pub fn Citations.splice<T: Owned>(
  edit self,
  edit tree: Tree<T>,
  start: Size,
  end: Size,
  take added: List<Entry<T>>,
  scheme: Scheme,
) -> List<Stretch> {
  proved require tree.is_sound(scheme)
  proved require @is_consistent(), @watches(tree.entries(), scheme)
  require start <= end <= tree.size
  spec before = (old tree).entries()
  claim tree.is_sound(scheme)
    and identical(tree.entries(), before[..start] + old added + before[end..])
  claim changes.reports_changes(
    result,
    before,
    tree.entries(),
    start,
    start + old added.size,
    scheme,
  )
  claim @places()
    == (old self).places()[..start] + empty_places(old added.size) + (old self).places()[end..]
  claim @is_consistent() and @keeps_references(old self)
  claim @watches(tree.entries(), scheme)
  claim @lists_stale_citers(old self, before, tree.entries(), scheme)

  count = added.size
  rest = @loans(Plan.of_splice(tree.size, start, end, count).beyond(), tree, scheme)
  stretches = changes.splice(edit tree, start, end, added, scheme)
  @watched.splice(start, end, count)
  removed = @handles.splice(start, end, count)
  proof splice_keeps_watching(old self, self, before, tree.entries(), start, end, count, scheme)
  spec spliced = @handles
  for done, gone in removed {
    invariant identical(@handles, spliced) and @has_dropped(old @references, removed[..done])
    invariant @watches(tree.entries(), scheme)

    @drop(gone)
  }

  borrowed = rest.changes(stretches, tree, scheme)
  renumbered = @renumbered(stretches, borrowed)
  prove every target: Handle {
    if @references.has_citer(target) {
      (removed + renumbered).has(target)
        == is_changed(target, (old self).places(), @places(), before, tree.entries(), scheme)
    }
  } by {
    splice_changes(
      target,
      old self,
      self,
      before,
      tree.entries(),
      start,
      end,
      count,
      stretches,
      rest,
      borrowed,
      scheme,
    )

    // This keeps the proof's search short.
    removed_is_gone(target, (old self).places(), @places(), start, end, count)
  }

  spec dropped = removed
  spec changed = removed + renumbered
  @to_redraw = @citers(removed + renumbered)

  // These keep the proof's search short.
  proof citers_are_stale(old self, self, changed, before, tree.entries(), scheme)
  proof dropping_keeps_consistent(old self, self, dropped, start, end, count)
  stretches
}

// Replaces an item's entry. It's still the same item.
pub fn Citations.set<T: Owned>(
  edit self,
  edit tree: Tree<T>,
  position: Size,
  take entry: Entry<T>,
  scheme: Scheme,
) -> List<Stretch> {
  proved require tree.is_sound(scheme)
  proved require @is_consistent(), @watches(tree.entries(), scheme)
  require position < tree.size
  spec before = (old tree).entries()
  claim tree.is_sound(scheme)
    and identical(tree.entries(), before[..position] + [old entry] + before[position + 1..])
  claim changes.reports_changes(result, before, tree.entries(), position, position + 1, scheme)
  claim @places() == (old self).places()
  claim @is_consistent() and @keeps_references(old self)
  claim @watches(tree.entries(), scheme)
  claim @lists_stale_citers(old self, before, tree.entries(), scheme)

  old_names = @names(position, position + 1, tree, scheme)
  rest = @loans(Plan.of_set(tree.size, position).beyond(), tree, scheme)
  stretches = changes.splice(edit tree, position, position + 1, [entry], scheme)

  // If it's cited, it may have to be watched in another group.
  if old_names.keys().first() is some(target) {
    @watched.remove(position)
    @watch(target, tree, scheme)
  }

  prove @watches(tree.entries(), scheme)
  borrowed = rest.changes(stretches, tree, scheme)
  renumbered = @renumbered(stretches, borrowed)
  renamed = @renamed(old_names, renumbered, tree, scheme)
  prove every target: Handle {
    if @references.has_citer(target) {
      renamed.has(target)
        == is_changed(target, @places(), @places(), before, tree.entries(), scheme)
    }
  } by {
    splice_changes(
      target,
      old self,
      self,
      before,
      tree.entries(),
      position,
      position + 1,
      1,
      stretches,
      rest,
      borrowed,
      scheme,
    )
  }

  @to_redraw = @citers(renamed)
  stretches
}

// Moves the items in start..end so that they begin at `to`.
pub fn Citations.move<T: Owned>(
  edit self,
  edit tree: Tree<T>,
  start: Size,
  end: Size,
  to: Size,
  scheme: Scheme,
) -> List<Stretch> {
  proved require tree.is_sound(scheme)
  proved require @is_consistent(), @watches(tree.entries(), scheme)
  require start <= end <= tree.size, to + end - start <= tree.size
  spec before = (old tree).entries()
  claim tree.is_sound(scheme) and identical(tree.entries(), moved_list(before, start, end, to))
  claim if start == end or to == start {
    result.is_empty()
  } else {
    changes.reports_move(result, before, tree.entries(), start, end, to, scheme)
  }

  claim @places() == moved_list((old self).places(), start, end, to)
  claim @is_consistent() and @keeps_references(old self)
  claim @watches(tree.entries(), scheme)
  claim @lists_stale_citers(old self, before, tree.entries(), scheme)

  if start == end or to == start {
    @to_redraw = []
    return []
  }

  old_names = @names(start, end, tree, scheme)
  plan = Plan.of_move(tree.size, start, end, to)
  passed = @loans(plan.passed(), tree, scheme)
  rest = @loans(plan.beyond(), tree, scheme)
  stretches = changes.move(edit tree, plan, scheme)
  @watched.move(start, end, to)
  @handles.move(start, end, to)
  proof move_keeps_watching(old self, self, before, tree.entries(), start, end, to, scheme)
  near = passed.changes(stretches, tree, scheme)
  far = rest.changes(stretches, tree, scheme)
  spec parts = (near, far)
  renumbered = @renumbered(stretches, near + far)
  renamed = @renamed(old_names, renumbered, tree, scheme)
  prove every target: Handle {
    if @references.has_citer(target) {
      renamed.has(target)
        == is_changed(target, (old self).places(), @places(), before, tree.entries(), scheme)
    }
  } by {
    move_changes(
      target,
      old self,
      self,
      before,
      tree.entries(),
      start,
      end,
      to,
      stretches,
      passed,
      parts.0,
      rest,
      parts.1,
      scheme,
    )
  }

  @to_redraw = @citers(renamed)

  // This keeps the proof's search short.
  proof citers_are_stale(old self, self, renamed, before, tree.entries(), scheme)
  stretches
}

// Drops the references that a removed item made, and breaks those to it.
fn Citations.drop(edit self, gone: Handle) {
  proved require every target in @references.broken { @references.has_citer(target) }
  claim identical(@handles, old @handles) and @has_dropped(old @references, [gone])
  claim if (old self).watches_only_cited() { @unwatches(old self) }

  targets = @references.targets(gone)
  for done, target in targets {
    invariant identical(@handles, old @handles)
    invariant if (old self).watches_only_cited() { @unwatches(old self) }
    invariant every from: Handle {
      every to: Handle {
        @references.cites(from, to)
          == ((old @references).cites(from, to) and not (from == gone and targets[..done].has(to)))
      }
    }

    invariant every other: Handle {
      @references.broken.has(other)
        == ((old @references.broken).has(other) and @references.has_citer(other))
    }

    @withdraw(gone, target)
  }

  @references.break_those_to(gone)
}

// Notes what a block borrows. Only a counter whose unnumbered items have been cited takes any time.
fn Citations.loans<T: Owned>(self, block: Block, tree: Tree<T>, scheme: Scheme) -> Loans {
  proved require tree.is_sound(scheme)
  claim @notes(result, block, tree.entries(), scheme)

  Loans.before_edit(tree, block, @watched.borrowing_counters(), scheme)
}

// Returns the cited items that show another label, given the stretches in which items' own labels
// changed, and those in which borrowed ones did.
fn Citations.renumbered(self, own: [Stretch], borrowed: [Stretch]) -> List<Handle> {
  claim every target: Handle { result.has(target) == @covers(target, own, borrowed) }

  @watched.within(own, is_numbered: true) + @watched.within(borrowed, is_numbered: false)
}

// Returns the names of the cited items in start..end.
fn Citations.names<T: Owned>(
  self,
  start: Size,
  end: Size,
  tree: Tree<T>,
  scheme: Scheme,
) -> Map<Handle, Name> {
  proved require tree.is_sound(scheme)
  claim every target: Handle {
    result.has(target)
      == (@references.has_citer(target) and is_within(target, @places(), start, end))
  }

  claim every target, name in result { @is_named(target, name, tree.entries(), scheme) }

  var names = Map<Handle, Name>()
  handles = @handles.within(start, end)
  for done, handle in handles {
    invariant every target: Handle {
      names.has(target) == (@references.has_citer(target) and handles[..done].has(target))
    }

    if @references.is_cited(handle) { names[handle] = name_at(@position_of(handle), tree, scheme) }
  }

  names
}

// Returns the cited items whose names an edit changed, given the old names of those that it set or
// moved, and which of the others it renumbered.
fn Citations.renamed<T: Owned>(
  self,
  old_names: Map<Handle, Name>,
  renumbered: [Handle],
  tree: Tree<T>,
  scheme: Scheme,
) -> List<Handle> {
  proved require tree.is_sound(scheme)
  claim every target: Handle {
    result.has(target)
      == if old_names.get(target) is some(name) {
        not @is_named(target, name, tree.entries(), scheme)
      } else {
        renumbered.has(target)
      }
  }

  var targets = renumbered.filter(target => not old_names.has(target))
  for target, old_name in old_names {
    if name_at(@position_of(target), tree, scheme) != old_name { targets.push(target) }
  }

  targets
}

fn Citations.watch<T: Owned>(edit self, target: Handle, tree: Tree<T>, scheme: Scheme) {
  proved require @watched.size == tree.size, @places().size == tree.size
  claim identical(self, Citations { ..old self, watched: @watched }) and @watched.size == tree.size
  claim every group: Group {
    every position, place in @watched.row(group) {
      is_added =
        @places()[position] == target and is_in_group(tree.entries()[position], group, scheme)
      place == if is_added { some(target) } else { (old @watched).row(group)[position] }
    }
  }

  position = @position_of(target)
  @watched.add(group_of(tree.get(position), scheme), position, target)
}

fn Citations.position_of(self, handle: Handle) -> Size {
  claim @places().find(handle) == result

  @handles.position_of(handle) else panic("the item isn't gone")
}

fn name_at<T: Owned>(position: Size, tree: Tree<T>, scheme: Scheme) -> Name {
  proved require tree.is_sound(scheme)
  claim result.is_of(tree.entries(), position, scheme)

  group = group_of(tree.get(position), scheme)
  Name { group, numbers: reference_label(tree, position, scheme) }
}

fn group_of<T: Owned>(entry: Entry<T>, scheme: Scheme) -> Group {
  Group { counter: scheme.slots[entry.slot].counter, is_numbered: entry.mark is not :unnumbered }
}

// Each item's handle, if it has been given one.
pub spec fn Citations.places(self) -> [Handle?] { @handles.places() }

// Whether every citer is in the sequence, every target is or once was, and the broken ones are
// listed.
pub spec fn Citations.is_consistent(self) -> Bool {
  every target: Handle {
    @references.broken.has(target) == (@references.has_citer(target) and not @places().has(target))
      and every citer: Handle {
        if @references.cites(citer, target) { @places().has(citer) and @handles.has_given(target) }
      }
  }
}

// Whether an edit kept just the references whose citers are still there, and forgot no handle that
// was given.
pub spec fn Citations.keeps_references(self, before: Citations) -> Bool {
  @handles.keeps_given(before.handles) and every citer: Handle {
    every target: Handle {
      @references.cites(citer, target)
        == (before.references.cites(citer, target) and @places().has(citer))
    }
  }
}

// Whether the watched items are just those that are cited, each in its own group.
pub spec fn Citations.watches<T: Owned>(self, entries: [Entry<T>], scheme: Scheme) -> Bool {
  @watched.size == entries.size and @places().size == entries.size and every group: Group {
    every position, place in @places() {
      is_wanted = @is_cited_at(position) and is_in_group(entries[position], group, scheme)
      @watched.row(group)[position] == if is_wanted { place } else { none }
    }
  }
}

spec fn is_in_group<T: Owned>(entry: Entry<T>, group: Group, scheme: Scheme) -> Bool {
  entry.counter(scheme) == group.counter and group.is_numbered == (entry.mark is not :unnumbered)
}

spec fn Citations.is_cited_at(self, position: Int) -> Bool {
  @places().get(position) is some(some(handle)) and @references.has_citer(handle)
}

// Whether the items to redraw are just those that cite something that an edit changed, in order.
pub spec fn Citations.lists_stale_citers<T: Owned>(
  self,
  earlier: Citations,
  before: [Entry<T>],
  after: [Entry<T>],
  scheme: Scheme,
) -> Bool {
  is_rising_below(@to_redraw, @places().size) and every position, place in @places() {
    @to_redraw.has(position)
      == (place is some(citer) and any target: Handle {
        @references.cites(citer, target)
          and is_changed(target, earlier.places(), @places(), before, after, scheme)
      })
  }
}

// Whether an edit removed an item, gave it another counter or label, or gave references to it
// another label to show.
spec fn is_changed<T: Owned>(
  target: Handle,
  old_places: [Handle?],
  places: [Handle?],
  before: [Entry<T>],
  after: [Entry<T>],
  scheme: Scheme,
) -> Bool {
  was = old_places.find(target) else return false
  now = places.find(target) else return true
  after.get(now)?.counter(scheme) != before.get(was)?.counter(scheme)
    or counted_label(after, now, scheme) != counted_label(before, was, scheme)
    or cited_label(after, now, scheme) != cited_label(before, was, scheme)
}
