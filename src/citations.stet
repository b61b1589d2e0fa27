// Makes each edit, keeps the handles and references in step with it, and works out which citing
// items it leaves stale.
//
// Every label in a stretch has changed, apart from those of the items that were set or moved, which
// are compared one by one. So the other changed targets are just the cited items in the stretches.

import ./changes { Stretch }
import ./entry { Entry }
import ./handle { Handle }
import ./references { References }
import ./scheme { Scheme }
import ./sparse { Handles }
import ./tree { Tree }
import ./watched { Watched }

pub type Citations {
  pub readonly handles: Handles = Handles.new(),
  pub readonly references: References = References.new(),
  // The items that are cited and numbered.
  watched: Watched = Watched.new(),
  // The positions of the items that cite something that the latest edit changed.
  pub readonly to_redraw: List<Size> = [],
}

// What a reference to an item shows.
type Name { counter: Text, numbers: List<Int>? }

pub fn Citations.new() -> Citations { Citations {} }

pub fn Citations.give_handle(edit self, position: Size) -> Handle { @handles.give(position) }

// Neither item may be gone.
pub fn Citations.cite<T: Owned>(
  edit self,
  citer: Handle,
  target: Handle,
  tree: Tree<T>,
  scheme: Scheme,
) {
  if not @references.is_cited(target) { @watch(target, tree, scheme) }
  @references.add(citer, target)
}

pub fn Citations.withdraw(edit self, citer: Handle, target: Handle) {
  @references.remove(citer, target)
  if not @references.is_cited(target) and @handles.position_of(target) is some(position) {
    @watched.remove(position)
  }
}

// Returns the positions of the items that cite any of these, in order.
pub fn Citations.citers(self, targets: [Handle]) -> List<Size> {
  var positions = @references.citers(targets).map(citer => @position_of(citer))
  positions.sort()
  positions
}

// Replaces the entries in start..end with new items.
pub fn Citations.splice<T: Owned>(
  edit self,
  edit tree: Tree<T>,
  start: Size,
  end: Size,
  take added: List<Entry<T>>,
  scheme: Scheme,
) -> List<Stretch> {
  proved require tree.is_sound(scheme)

  @watched.splice(start, end, added.size)
  removed = @handles.splice(start, end, added.size)
  for gone in removed {
    for target in @references.targets(gone) { @withdraw(gone, target) }
    @references.break_those_to(gone)
  }

  stretches = changes.splice(edit tree, start, end, added, scheme)
  @to_redraw = @citers(removed + @watched.within(stretches))
  stretches
}

// Replaces an item's entry. It's still the same item.
pub fn Citations.set<T: Owned>(
  edit self,
  edit tree: Tree<T>,
  position: Size,
  take entry: Entry<T>,
  scheme: Scheme,
) -> List<Stretch> {
  proved require tree.is_sound(scheme)

  old_names = @names(position, position + 1, tree, scheme)
  stretches = changes.splice(edit tree, position, position + 1, [entry], scheme)

  // If it's cited, it may have to be watched under another counter, or under none.
  for target, _ in old_names {
    @watched.remove(position)
    @watch(target, tree, scheme)
  }

  @to_redraw = @citers(@renamed(old_names, stretches, tree, scheme))
  stretches
}

// Moves the items in start..end so that they begin at `to`.
pub fn Citations.move<T: Owned>(
  edit self,
  edit tree: Tree<T>,
  start: Size,
  end: Size,
  to: Size,
  scheme: Scheme,
) -> List<Stretch> {
  proved require tree.is_sound(scheme)

  if start == end or to == start {
    @to_redraw = []
    return []
  }

  old_names = @names(start, end, tree, scheme)
  stretches = changes.move(edit tree, start, end, to, scheme)
  @watched.move(start, end, to)
  @handles.move(start, end, to)
  @to_redraw = @citers(@renamed(old_names, stretches, tree, scheme))
  stretches
}

// Returns the names of the cited items in start..end.
fn Citations.names<T: Owned>(
  self,
  start: Size,
  end: Size,
  tree: Tree<T>,
  scheme: Scheme,
) -> Map<Handle, Name> {
  proved require tree.is_sound(scheme)

  var names = Map<Handle, Name>()
  for handle in @handles.within(start, end) {
    if @references.is_cited(handle) { names[handle] = name_at(@position_of(handle), tree, scheme) }
  }

  names
}

// Returns the cited items whose names an edit changed, given the old names of those that it set or
// moved.
fn Citations.renamed<T: Owned>(
  self,
  old_names: Map<Handle, Name>,
  stretches: [Stretch],
  tree: Tree<T>,
  scheme: Scheme,
) -> List<Handle> {
  proved require tree.is_sound(scheme)

  var targets = @watched.within(stretches).filter(target => not old_names.has(target))
  for target, old_name in old_names {
    if name_at(@position_of(target), tree, scheme) != old_name { targets.push(target) }
  }

  targets
}

fn Citations.watch<T: Owned>(edit self, target: Handle, tree: Tree<T>, scheme: Scheme) {
  position = @position_of(target)
  entry = tree.get(position)
  if entry.mark is not :unnumbered {
    @watched.add(scheme.slots[entry.slot].counter, position, target)
  }
}

fn Citations.position_of(self, handle: Handle) -> Size {
  @handles.position_of(handle) else panic("the item isn't gone")
}

fn name_at<T: Owned>(position: Size, tree: Tree<T>, scheme: Scheme) -> Name {
  proved require tree.is_sound(scheme)

  counter = scheme.slots[tree.get(position).slot].counter
  Name { counter, numbers: tree.label(position, scheme) }
}
