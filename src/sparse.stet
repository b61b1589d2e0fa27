// A list with a place for each item of a sequence, which holds the handles of some of those items.
//
// It's an AVL tree with a node for each handle. A gap between handles is stored as just its size,
// so time and memory go by the number of handles, and an edit doesn't visit those that it shifts.

part handle_table, proofs/handle_table

import ./handle { Handle, number_of, numbered }
import ./lists { is_rising_below, moved_list, position_before_move }

pub type Sparse {
  pub readonly size: Size,
  height: Size,
  // Whether `relink` has recorded where this node's children hang, since the node was built.
  is_linked: Bool = false,
  body: Body,
}
  claim match @body {
    :gap => @height == 0
    :node(left, _, right) => @size == left.size + 1 + right.size
      and @height == max(left.height, right.height) + 1
      and can_be_siblings(left, right, 1)
  }

type Body = gap | node(Sparse, Handle, Sparse)

// Returns a list of this many empty places.
pub fn Sparse.gap(size: Size) -> Sparse {
  claim result.places() == empty_places(size)

  Sparse { size, height: 0, body: :gap }
}

pub fn Sparse.get(self, position: Size) -> Handle? {
  require position < @size
  claim result == @places()[position]

  match @body {
    :gap => none
    :node(left, _, _) if position < left.size => left.get(position)
    :node(left, _, right) if position > left.size => right.get(position - left.size - 1)
    :node(_, handle, _) => handle
  }
}

// Returns the handles in start..end, in order.
pub fn Sparse.within(self, start: Size, end: Size) -> List<Handle> {
  claim every handle: Handle {
    result.has(handle) == is_within(handle, @places(), start, end)
  }

  var found = List<Handle>()
  @collect(start, end, edit found)
  found
}

fn Sparse.collect(self, start: Int, end: Int, edit found: List<Handle>) {
  claim every wanted: Handle {
    found.has(wanted) == ((old found).has(wanted) or is_within(wanted, @places(), start, end))
  }

  :node(left, handle, right) = @body else return
  if start < left.size { left.collect(start, end, edit found) }
  if start <= left.size < end { found.push(handle) }
  if end > left.size + 1 {
    right.collect(start - left.size - 1, end - left.size - 1, edit found)
  }
}

pub fn Sparse.set(edit self, position: Size, place: Handle?) {
  require position < @size
  claim @places() == (old self).places().with_item_at(position, place)
  claim every links: Links {
    if (old self).is_true_to(links) { @is_true_to(links) }
  }

  empty = Sparse.gap(0)
  _ = @splice(
    position,
    position + 1,
    if place is some(handle) { node(empty, handle, empty) } else { Sparse.gap(1) },
  )
}

// Replaces the places in start..end with others, and returns the old ones.
pub fn Sparse.splice(edit self, start: Size, end: Size, take added: Sparse) -> Sparse {
  require start <= end <= @size
  spec before = (old self).places()
  claim @places() == before[..start] + (old added).places() + before[end..]
  claim result.places() == before[start..end]
  claim every links: Links {
    if (old self).is_true_to(links) and (old added).is_true_to(links) {
      @is_true_to(links) and result.is_true_to(links)
    }
  }

  (first, tail) = replace(edit self, Sparse.gap(0)).split(end)
  (head, removed) = first.split(start)
  self = concat(concat(head, added), tail)
  removed
}

// Moves the places in start..end so that they begin at `to`.
pub fn Sparse.move(edit self, start: Size, end: Size, to: Size) {
  require start <= end <= @size, to + end - start <= @size
  claim @places() == moved_list((old self).places(), start, end, to)
  claim every links: Links {
    if (old self).is_true_to(links) { @is_true_to(links) }
  }

  moved = @splice(start, end, Sparse.gap(0))
  _ = @splice(to, to, moved)
}

// Returns the first `count` places, and the rest.
fn Sparse.split(take self, count: Size) -> (Sparse, Sparse) {
  require count <= @size
  spec before = (old self).places()
  claim result.0.places() == before[..count] and result.1.places() == before[count..]
  claim every links: Links {
    if (old self).is_true_to(links) { result.0.is_true_to(links) and result.1.is_true_to(links) }
  }

  if count == 0 { return (Sparse.gap(0), self) }
  if count == @size { return (self, Sparse.gap(0)) }
  if @body is :gap { return (Sparse.gap(count), Sparse.gap(@size - count)) }

  (left, handle, right) = @into_parts()
  if count <= left.size {
    (head, rest) = left.split(count)
    (head, join(rest, handle, right))
  } else {
    (rest, tail) = right.split(count - left.size - 1)
    (join(left, handle, rest), tail)
  }
}

// Puts one list after another.
fn concat(take left: Sparse, take right: Sparse) -> Sparse {
  claim result.places() == (old left).places() + (old right).places()
  claim every links: Links {
    if (old left).is_true_to(links) and (old right).is_true_to(links) { result.is_true_to(links) }
  }

  if left.size == 0 { return right }
  if right.body is :gap { return left.padded(right.size) }
  (gap, handle, rest) = right.split_at_first_handle()
  join(left.padded(gap), handle, rest)
}

// Adds empty places at the end.
fn Sparse.padded(take self, count: Size) -> Sparse {
  claim result.places() == (old self).places() + empty_places(count)
  claim result.height == old @height
  claim every links: Links {
    if (old self).is_true_to(links) { result.is_true_to(links) }
  }

  if count == 0 { return self }
  if @body is :gap { return Sparse.gap(@size + count) }
  (left, handle, right) = @into_parts()
  node(left, handle, right.padded(count))
}

// Returns the number of places before the first handle, that handle, and the places after it.
fn Sparse.split_at_first_handle(take self) -> (Size, Handle, Sparse) {
  claim (old self).places() == empty_places(result.0) + [some(result.1)] + result.2.places()
  claim every links: Links {
    if (old self).is_true_to(links) { result.2.is_true_to(links) }
  }

  (left, handle, right) = @into_parts()
  if left.body is :gap { return (left.size, handle, right) }
  (gap, first, rest) = left.split_at_first_handle()
  (gap, first, join(rest, handle, right))
}

// Puts a handle between two lists, whatever their heights.
fn join(take left: Sparse, handle: Handle, take right: Sparse) -> Sparse {
  claim result.places() == (old left).places() + [some(handle)] + (old right).places()
  claim 0 <= result.height - max(old left.height, old right.height) <= 1
  claim every links: Links {
    if (old left).is_true_to(links) and (old right).is_true_to(links) { result.is_true_to(links) }
  }

  if left.height > right.height + 1 {
    (outer, top, inner) = left.into_parts()
    rebalanced(outer, top, join(inner, handle, right))
  } else if right.height > left.height + 1 {
    (inner, top, outer) = right.into_parts()
    rebalanced(join(left, handle, inner), top, outer)
  } else {
    node(left, handle, right)
  }
}

// Joins two lists whose heights differ by at most two, with a rotation if they differ by two.
fn rebalanced(take left: Sparse, handle: Handle, take right: Sparse) -> Sparse {
  proved require can_be_siblings(left, right, 2)
  claim result.places() == (old left).places() + [some(handle)] + (old right).places()
  claim 0 <= result.height - max(old left.height, old right.height) <= 1
  claim if can_be_siblings(old left, old right, 1) {
    result.height > max(old left.height, old right.height)
  }

  claim every links: Links {
    if (old left).is_true_to(links) and (old right).is_true_to(links) { result.is_true_to(links) }
  }

  if left.height > right.height + 1 {
    (outer, top, inner) = left.into_parts()
    if outer.height >= inner.height { return node(outer, top, node(inner, handle, right)) }
    (first, middle, second) = inner.into_parts()
    node(node(outer, top, first), middle, node(second, handle, right))
  } else if right.height > left.height + 1 {
    (inner, top, outer) = right.into_parts()
    if outer.height >= inner.height { return node(node(left, handle, inner), top, outer) }
    (first, middle, second) = inner.into_parts()
    node(node(left, handle, first), middle, node(second, top, outer))
  } else {
    node(left, handle, right)
  }
}

fn node(take left: Sparse, handle: Handle, take right: Sparse) -> Sparse {
  proved require can_be_siblings(left, right, 1)

  height = max(left.height, right.height) + 1
  Sparse { size: left.size + 1 + right.size, height, body: :node(left, handle, right) }
}

fn Sparse.into_parts(take self) -> (Sparse, Handle, Sparse) {
  :node(left, handle, right) = take @body else panic("a list that has some height is a node")
  (left, handle, right)
}

pub spec fn Sparse.places(self) -> [Handle?] {
  claim result.size == @size

  match @body {
    :gap => empty_places(@size)
    :node(left, handle, right) => left.places() + [some(handle)] + right.places()
  }
}

pub spec fn empty_places(count: Int) -> [Handle?] { range_list(0, count).map(_ => none) }

// Whether a handle has one of the places in start..end.
pub spec fn is_within(handle: Handle, places: [Handle?], start: Int, end: Int) -> Bool {
  any position in max(start, 0)..min(end, places.size) { places[position] == handle }
}

// Whether the heights of two lists differ by at most `limit`.
spec fn can_be_siblings(left: Sparse, right: Sparse, limit: Int) -> Bool {
  -limit <= left.height - right.height <= limit
}
