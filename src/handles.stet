// Gives out handles, and finds where each one's item is now.
//
// A node of a Sparse doesn't know its parent, so a map has that link for each handle, and a
// position is the sum of the offsets on the way to the root. An edit rewrites only the links below
// the nodes that it built.
part of sparse

pub type Handles {
  row: Sparse = Sparse.gap(0),
  // A gone handle has no link.
  links: Map<Handle, Link> = Map(),
  // How many have been given. No number is used twice, so a gone handle stays gone.
  given: Size = 0,
}

// A handle's position is its parent's plus the offset. The root's is just the offset.
type Link { parent: Handle?, offset: Int }

pub fn Handles.new() -> Handles { Handles {} }

// Returns the handle of the item at a position, and gives it one if it has none.
pub fn Handles.give(edit self, position: Size) -> Handle {
  if @row.get(position) is some(known) { return known }

  handle = numbered(@given)
  @given += 1
  @row.set(position, handle)
  @row.relink(none, 0, edit @links)
  handle
}

// Returns the position of a handle's item, or none if it's gone.
pub fn Handles.position_of(self, handle: Handle) -> Size? {
  var link = try @links.get(handle), position = 0
  while link.parent is some(parent) {
    position += link.offset
    link = @links[parent]
  }

  position + link.offset
}

// Returns the handles that have been given to the items in start..end.
pub fn Handles.within(self, start: Size, end: Size) -> List<Handle> { @row.within(start, end) }

// Follows an edit that put `count` new items in place of start..end, and returns the handles that
// are now gone.
pub fn Handles.splice(edit self, start: Size, end: Size, count: Size) -> List<Handle> {
  gone = @row.splice(start, end, Sparse.gap(count)).within(0, end - start)
  for handle in gone { @links.swap_remove(handle) }
  @row.relink(none, 0, edit @links)
  gone
}

pub fn Handles.move(edit self, start: Size, end: Size, to: Size) {
  @row.move(start, end, to)
  @row.relink(none, 0, edit @links)
}

// Brings a subtree's links up to date. Its first place is at `start`, counted from its parent.
fn Sparse.relink(edit self, parent: Handle?, start: Int, edit links: Map<Handle, Link>) {
  :node(left, handle, right) = edit @body else return
  links[handle] = Link { parent, offset: start + left.size }
  if @is_linked { return }

  left.relink(handle, -left.size, edit links)
  right.relink(handle, 1, edit links)
  @is_linked = true
}
