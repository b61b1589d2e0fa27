// Makes each edit, keeps the handles and references in step with it, and works out which citing
// items it leaves stale.
//
// Every label in a stretch has changed, apart from those of the items that were set or moved, which
// are compared one by one. So the other changed targets are just the cited items in the stretches.

part proofs/citations

import ./changes { Stretch, moved_list }
import ./entry { Entry }
import ./handle { Handle }
import ./references { References }
import ./scheme { Scheme }
import ./sparse { Handles, empty_places, is_within }
import ./tree { Tree, is_rising_below }
import ./watched { Watched }

pub type Citations {
  pub readonly handles: Handles = Handles.new(),
  pub readonly references: References = References.new(),
  // The items that are cited and numbered.
  watched: Watched = Watched.new(),
  // The positions of the items that cite something that the latest edit changed.
  pub readonly to_redraw: List<Size> = [],
}

// What a reference to an item shows.
type Name { counter: Text, numbers: List<Int>? }

pub fn Citations.new() -> Citations { Citations {} }

pub fn Citations.give_handle(edit self, position: Size) -> Handle {
  proved require @is_consistent()
  claim @is_consistent()

  @handles.give(position)
}

pub fn Citations.cite<T: Owned>(
  edit self,
  citer: Handle,
  target: Handle,
  tree: Tree<T>,
  scheme: Scheme,
) {
  proved require @is_consistent(), @places().has(citer), @places().has(target)
  claim @is_consistent() and identical(@handles, old @handles) and @to_redraw == old @to_redraw
  claim @references.differs_at(old @references, citer, target) and @references.cites(citer, target)

  if not @references.is_cited(target) { @watch(target, tree, scheme) }
  @references.add(citer, target)
}

pub fn Citations.withdraw(edit self, citer: Handle, target: Handle) {
  claim identical(@handles, old @handles) and @to_redraw == old @to_redraw
  claim @references.differs_at(old @references, citer, target)
    and not @references.cites(citer, target)
  claim every other: Handle {
    @references.broken.has(other)
      == ((old @references.broken).has(other)
        and (other != target or @references.has_citer(target)))
  }

  @references.remove(citer, target)
  if not @references.is_cited(target) and @handles.position_of(target) is some(position) {
    @watched.remove(position)
  }
}

// Returns the positions of the items that cite any of these, in order.
pub fn Citations.citers(self, targets: [Handle]) -> List<Size> {
  claim is_rising_below(result, @places().size)
  claim every position, place in @places() {
    result.has(position)
      == (place is some(citer) and targets.any(target => @references.cites(citer, target)))
  }

  @handles.positions_of(@references.citers(targets))
}

// Replaces the entries in start..end with new items.
pub fn Citations.splice<T: Owned>(
  edit self,
  edit tree: Tree<T>,
  start: Size,
  end: Size,
  take added: List<Entry<T>>,
  scheme: Scheme,
) -> List<Stretch> {
  proved require tree.is_sound(scheme)
  proved require @is_consistent(), @places().size == tree.size
  require start <= end <= tree.size
  spec before = (old tree).entries()
  claim tree.is_sound(scheme)
    and identical(tree.entries(), before[..start] + old added + before[end..])
  claim changes.reports_changes(
    result,
    before,
    tree.entries(),
    start,
    start + old added.size,
    scheme,
  )
  claim @places()
    == (old self).places()[..start] + empty_places(old added.size) + (old self).places()[end..]
  claim @is_consistent() and @keeps_references(old self)

  @watched.splice(start, end, added.size)
  removed = @handles.splice(start, end, added.size)
  spec spliced = @handles
  for done, gone in removed {
    invariant identical(@handles, spliced) and @has_dropped(old @references, removed[..done])

    @drop(gone)
  }

  stretches = changes.splice(edit tree, start, end, added, scheme)
  @to_redraw = @citers(removed + @watched.within(stretches))
  stretches
}

// Replaces an item's entry. It's still the same item.
pub fn Citations.set<T: Owned>(
  edit self,
  edit tree: Tree<T>,
  position: Size,
  take entry: Entry<T>,
  scheme: Scheme,
) -> List<Stretch> {
  proved require tree.is_sound(scheme)
  proved require @is_consistent(), @places().size == tree.size
  require position < tree.size
  spec before = (old tree).entries()
  claim tree.is_sound(scheme)
    and identical(tree.entries(), before[..position] + [old entry] + before[position + 1..])
  claim changes.reports_changes(result, before, tree.entries(), position, position + 1, scheme)
  claim @places() == (old self).places()
  claim @is_consistent() and @keeps_references(old self)

  old_names = @names(position, position + 1, tree, scheme)
  stretches = changes.splice(edit tree, position, position + 1, [entry], scheme)

  // If it's cited, it may have to be watched under another counter, or under none.
  for target, _ in old_names {
    @watched.remove(position)
    @watch(target, tree, scheme)
  }

  @to_redraw = @citers(@renamed(old_names, stretches, tree, scheme))
  stretches
}

// Moves the items in start..end so that they begin at `to`.
pub fn Citations.move<T: Owned>(
  edit self,
  edit tree: Tree<T>,
  start: Size,
  end: Size,
  to: Size,
  scheme: Scheme,
) -> List<Stretch> {
  proved require tree.is_sound(scheme)
  proved require @is_consistent(), @places().size == tree.size
  require start <= end <= tree.size, to + end - start <= tree.size
  spec before = (old tree).entries()
  claim tree.is_sound(scheme) and identical(tree.entries(), moved_list(before, start, end, to))
  claim if start == end or to == start {
    result.is_empty()
  } else {
    changes.reports_move(result, before, tree.entries(), start, end, to, scheme)
  }

  claim @places() == moved_list((old self).places(), start, end, to)
  claim @is_consistent() and @keeps_references(old self)

  if start == end or to == start {
    @to_redraw = []
    return []
  }

  old_names = @names(start, end, tree, scheme)
  stretches = changes.move(edit tree, start, end, to, scheme)
  @watched.move(start, end, to)
  @handles.move(start, end, to)
  @to_redraw = @citers(@renamed(old_names, stretches, tree, scheme))
  stretches
}

// Drops the references that a removed item made, and breaks those to it.
fn Citations.drop(edit self, gone: Handle) {
  proved require every target in @references.broken { @references.has_citer(target) }
  claim identical(@handles, old @handles) and @has_dropped(old @references, [gone])

  targets = @references.targets(gone)
  for done, target in targets {
    invariant identical(@handles, old @handles)
    invariant every from: Handle {
      every to: Handle {
        @references.cites(from, to)
          == ((old @references).cites(from, to) and not (from == gone and targets[..done].has(to)))
      }
    }

    invariant every other: Handle {
      @references.broken.has(other)
        == ((old @references.broken).has(other) and @references.has_citer(other))
    }

    @withdraw(gone, target)
  }

  @references.break_those_to(gone)
}

// Returns the names of the cited items in start..end.
fn Citations.names<T: Owned>(
  self,
  start: Size,
  end: Size,
  tree: Tree<T>,
  scheme: Scheme,
) -> Map<Handle, Name> {
  proved require tree.is_sound(scheme)

  var names = Map<Handle, Name>()
  for handle in @handles.within(start, end) {
    if @references.is_cited(handle) { names[handle] = name_at(@position_of(handle), tree, scheme) }
  }

  names
}

// Returns the cited items whose names an edit changed, given the old names of those that it set or
// moved.
fn Citations.renamed<T: Owned>(
  self,
  old_names: Map<Handle, Name>,
  stretches: [Stretch],
  tree: Tree<T>,
  scheme: Scheme,
) -> List<Handle> {
  proved require tree.is_sound(scheme)

  var targets = @watched.within(stretches).filter(target => not old_names.has(target))
  for target, old_name in old_names {
    if name_at(@position_of(target), tree, scheme) != old_name { targets.push(target) }
  }

  targets
}

fn Citations.watch<T: Owned>(edit self, target: Handle, tree: Tree<T>, scheme: Scheme) {
  position = @position_of(target)
  entry = tree.get(position)
  if entry.mark is not :unnumbered {
    @watched.add(scheme.slots[entry.slot].counter, position, target)
  }
}

fn Citations.position_of(self, handle: Handle) -> Size {
  @handles.position_of(handle) else panic("the item isn't gone")
}

fn name_at<T: Owned>(position: Size, tree: Tree<T>, scheme: Scheme) -> Name {
  proved require tree.is_sound(scheme)

  counter = scheme.slots[tree.get(position).slot].counter
  Name { counter, numbers: tree.label(position, scheme) }
}

// Each item's handle, if it has been given one.
pub spec fn Citations.places(self) -> [Handle?] { @handles.places() }

// Whether every citer is in the sequence, every target is or once was, and the broken ones are
// listed.
pub spec fn Citations.is_consistent(self) -> Bool {
  every target: Handle {
    @references.broken.has(target) == (@references.has_citer(target) and not @places().has(target))
      and every citer: Handle {
        if @references.cites(citer, target) { @places().has(citer) and @handles.has_given(target) }
      }
  }
}

// Whether an edit kept just the references whose citers are still there, and forgot no handle that
// was given.
pub spec fn Citations.keeps_references(self, before: Citations) -> Bool {
  @handles.keeps_given(before.handles) and every citer: Handle {
    every target: Handle {
      @references.cites(citer, target)
        == (before.references.cites(citer, target) and @places().has(citer))
    }
  }
}
