// Keeps a sequence's handles and references in step with its edits, and works out which citing
// items each edit leaves stale.
//
// Every label in a stretch has changed, apart from those of the items that were set or moved, which
// are compared one by one. So the other changed targets are just the watched items in the
// stretches.

import ./changes { Stretch }
import ./handle { Handle }
import ./references { References }
import ./scheme { Scheme }
import ./sparse { Handles, Sparse }
import ./tree { Tree }

pub type Citations {
  pub readonly handles: Handles = Handles.new(),
  pub readonly references: References = References.new(),
  // The items that are cited and numbered. Each counter's are kept apart, since a stretch may span
  // any number of other counters' items, which an edit mustn't visit.
  watched: Map<Text, Sparse> = Map(),
  // The positions of the items that cite something that the latest edit changed.
  pub readonly to_redraw: List<Size> = [],
}

// What a reference to an item shows.
pub type Name { counter: Text, numbers: List<Int>? }

pub fn Citations.new() -> Citations { Citations {} }

pub fn Citations.give_handle(edit self, position: Size) -> Handle { @handles.give(position) }

// Neither item may be gone.
pub fn Citations.cite<T: Owned>(
  edit self,
  citer: Handle,
  target: Handle,
  tree: Tree<T>,
  scheme: Scheme,
) {
  if not @references.is_cited(target) { @watch(target, tree, scheme) }
  @references.add(citer, target)
}

pub fn Citations.withdraw(edit self, citer: Handle, target: Handle) {
  @references.remove(citer, target)
  if not @references.is_cited(target) { @unwatch(target) }
}

// Returns the positions of the items that cite any of these, in order.
pub fn Citations.citers(self, targets: [Handle]) -> List<Size> {
  var positions = @references.citers(targets).map(citer => @position_of(citer))
  positions.sort()
  positions
}

// Returns the names of the cited items in start..end. Call it before those are set or moved.
pub fn Citations.names<T: Owned>(
  self,
  start: Size,
  end: Size,
  tree: Tree<T>,
  scheme: Scheme,
) -> Map<Handle, Name> {
  proved require tree.is_sound(scheme)

  var names = Map<Handle, Name>()
  for handle in @handles.within(start, end) {
    if @references.is_cited(handle) { names[handle] = name_at(@position_of(handle), tree, scheme) }
  }

  names
}

// Follows an edit that put `count` new items in place of start..end.
pub fn Citations.follow_splice(
  edit self,
  start: Size,
  end: Size,
  count: Size,
  stretches: [Stretch],
) {
  for _, edit row in @watched { _ = row.splice(start, end, Sparse.gap(count)) }
  removed = @handles.splice(start, end, count)
  for gone in removed {
    for target in @references.targets(gone) { @withdraw(gone, target) }
    @references.break_those_to(gone)
  }

  @to_redraw = @citers(removed + @watched_in(stretches))
}

// Follows an edit that replaced an item in place. `old_names` has it, if it's cited.
pub fn Citations.follow_set<T: Owned>(
  edit self,
  old_names: Map<Handle, Name>,
  stretches: [Stretch],
  tree: Tree<T>,
  scheme: Scheme,
) {
  proved require tree.is_sound(scheme)

  // It may have changed its counter, or gained or lost its label.
  for target, _ in old_names {
    @unwatch(target)
    @watch(target, tree, scheme)
  }

  @to_redraw = @citers(@renamed(old_names, stretches, tree, scheme))
}

pub fn Citations.follow_move<T: Owned>(
  edit self,
  start: Size,
  end: Size,
  to: Size,
  old_names: Map<Handle, Name>,
  stretches: [Stretch],
  tree: Tree<T>,
  scheme: Scheme,
) {
  proved require tree.is_sound(scheme)

  for _, edit row in @watched { row.move(start, end, to) }
  @handles.move(start, end, to)
  @to_redraw = @citers(@renamed(old_names, stretches, tree, scheme))
}

// Follows an edit that changed nothing.
pub fn Citations.follow_nothing(edit self) { @to_redraw = [] }

// Returns the cited items whose names an edit changed, given the old names of those that it set or
// moved.
fn Citations.renamed<T: Owned>(
  self,
  old_names: Map<Handle, Name>,
  stretches: [Stretch],
  tree: Tree<T>,
  scheme: Scheme,
) -> List<Handle> {
  proved require tree.is_sound(scheme)

  var targets = @watched_in(stretches).filter(target => not old_names.has(target))
  for target, old_name in old_names {
    if name_at(@position_of(target), tree, scheme) != old_name { targets.push(target) }
  }

  targets
}

// Returns the cited items whose labels are in the stretches.
fn Citations.watched_in(self, stretches: [Stretch]) -> List<Handle> {
  var targets = List<Handle>()
  for stretch in stretches {
    row = @watched.get(stretch.counter) else continue
    targets.append(row.within(stretch.start, stretch.end))
  }

  targets
}

fn Citations.watch<T: Owned>(edit self, target: Handle, tree: Tree<T>, scheme: Scheme) {
  position = @position_of(target)
  entry = tree.get(position)
  if entry.mark is :unnumbered { return }
  @watched.get_or_insert(scheme.slots[entry.slot].counter, Sparse.gap(tree.size))
    .set(position, target)
}

fn Citations.unwatch(edit self, target: Handle) {
  position = @handles.position_of(target) else return
  for _, edit row in @watched {
    if row.get(position) is not none { row.set(position, none) }
  }
}

fn Citations.position_of(self, handle: Handle) -> Size {
  @handles.position_of(handle) else panic("the item isn't gone")
}

fn name_at<T: Owned>(position: Size, tree: Tree<T>, scheme: Scheme) -> Name {
  proved require tree.is_sound(scheme)

  Name {
    counter: scheme.slots[tree.get(position).slot].counter,
    numbers: tree.label(position, scheme),
  }
}
