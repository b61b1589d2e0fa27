// Gives out handles, and finds where each one's item is now.
//
// A node of a Sparse doesn't know its parent, so a map has that link for each handle, and a
// position is the sum of the offsets on the way to the root. An edit rewrites only the links below
// the nodes that it built.
part of sparse

pub type HandleTable {
  row: Sparse = Sparse.gap(0),
  // A gone handle has no link.
  links: Links = Map(),
  // How many have been given, even since a copy that has been restored. No number is used twice.
  given: Size = 0,
}
  claim are_distinct(@row.places())
  claim every handle, _ in @links { @row.places().has(handle) }
  claim every place in @row.places() {
    if place is some(handle) { number_of(handle) < @given }
  }
  claim @row.is_true_to(@links) and @row.hangs_from(none, 0, @links)

type Links = Map<Handle, Link>

// A handle's position is its parent's plus the offset. The root's is just the offset.
type Link { parent: Handle?, offset: Int }

pub fn HandleTable.new() -> HandleTable {
  claim result.places().is_empty()

  HandleTable {}
}

// Returns the handle of the item at a position, and gives it one if it has none.
pub fn HandleTable.give(edit self, position: Size) -> Handle {
  require position < @row.size
  spec before = (old self).places()
  claim @places() == before.with_item_at(position, result) and @keeps_given(old self)
  claim if before[position] is some(known) {
    result == known
  } else {
    not (old self).has_given(result)
  }

  if @row.get(position) is some(known) { return known }

  handle = numbered(@given)
  @given += 1
  @row.set(position, handle)
  @row.relink(none, 0, edit @links)
  handle
}

// Makes sure that no handle that `other` has given is given again.
pub fn HandleTable.skip_given(edit self, other: HandleTable) {
  claim @places() == (old self).places()
  claim every handle: Handle {
    @has_given(handle) == ((old self).has_given(handle) or other.has_given(handle))
  }

  @given = max(@given, other.given)
}

// Returns the position of a handle's item, or none if it's gone.
pub fn HandleTable.position_of(self, handle: Handle) -> Size? {
  claim if result is some(found) { found < @places().size }
  claim every position, place in @places() { (result == position) == (place == handle) }

  proof all_links_lead_up(@row, @links)
  var link = try @links.get(handle), position = 0
  spec own = @places().find(handle) else 0
  while link.parent is some(parent) {
    invariant link.leads_up(own - position, @places())

    position += link.offset
    link = @links[parent]
  }

  position + link.offset
}

// Returns the positions of some items, in order. None of them may be gone.
pub fn HandleTable.positions_of(self, handles: Set<Handle>) -> List<Size> {
  claim is_rising_below(result, @places().size)
  claim every position, place in @places() {
    result.has(position) == (place is some(handle) and handles.has(handle))
  }

  keys = handles.keys()
  var positions = List<Size>()
  for done, handle in keys {
    invariant positions.size == done and every index, position in positions {
      position < @places().size and @places()[position] == keys[index]
    }

    positions.push(@position_of(handle) else panic("the item isn't gone"))
  }

  spec unsorted = positions
  prove unsorted.all_distinct(position => position)
  positions.sort()
  proof permutation_distinct(positions, unsorted, position => position)
  positions
}

// Returns the handles that have been given to the items in start..end.
pub fn HandleTable.within(self, start: Size, end: Size) -> List<Handle> {
  claim every handle: Handle {
    result.has(handle) == is_within(handle, @places(), start, end)
  }

  @row.within(start, end)
}

// Follows an edit that put `count` new items in place of start..end, and returns the handles that
// are now gone.
pub fn HandleTable.splice(edit self, start: Size, end: Size, count: Size) -> List<Handle> {
  require start <= end <= @row.size
  spec before = (old self).places()
  claim @places() == before[..start] + empty_places(count) + before[end..]
    and @keeps_given(old self)
  claim every handle: Handle { result.has(handle) == is_within(handle, before, start, end) }

  gone = @row.splice(start, end, Sparse.gap(count)).within(0, end - start)
  for done, handle in gone {
    invariant every other: Handle {
      @links.get(other) == if gone[..done].has(other) { none } else { (old @links).get(other) }
    }

    @links.swap_remove(handle)
  }

  proof links_stay_true(@row, old @links, @links)
  @row.relink(none, 0, edit @links)
  gone
}

pub fn HandleTable.move(edit self, start: Size, end: Size, to: Size) {
  require start <= end <= @row.size, to + end - start <= @row.size
  claim @places() == moved_list((old self).places(), start, end, to) and @keeps_given(old self)
  claim every handle: Handle { @places().has(handle) == (old self).places().has(handle) }

  // Kept for a user's release, as src/proofs/README.md explains.
  proof move_keeps_handles(@row.places(), start, end, to)
  @row.move(start, end, to)
  @row.relink(none, 0, edit @links)
}

// Brings a subtree's links up to date. Its first place is at `start`, counted from its parent.
fn Sparse.relink(edit self, parent: Handle?, start: Int, edit links: Links) {
  proved require are_distinct(@places()), @is_true_to(links)
  claim @places() == (old self).places() and @height == old @height
  claim @is_true_to(links) and @hangs_from(parent, start, links)
  claim every other: Handle {
    @places().has(other) or links.get(other) == (old links).get(other)
  }

  :node(left, handle, right) = edit @body else return
  links[handle] = Link { parent, offset: start + left.size }
  proof links_stay_true(left, old links, links)
  proof links_stay_true(right, old links, links)
  if @is_linked { return }

  spec first = links
  left.relink(handle, -left.size, edit links)
  proof links_stay_true(right, first, links)
  spec second = links
  right.relink(handle, 1, edit links)
  proof links_stay_true(left, second, links)
  @is_linked = true
}

// Each item's handle, if it has been given one.
pub spec fn HandleTable.places(self) -> [Handle?] {
  claim are_distinct(result)
  claim every place in result {
    if place is some(handle) { @has_given(handle) }
  }

  @row.places()
}

pub spec fn HandleTable.has_given(self, handle: Handle) -> Bool { number_of(handle) < @given }

pub spec fn HandleTable.keeps_given(self, before: HandleTable) -> Bool { @given >= before.given }

pub spec fn are_distinct(places: [Handle?]) -> Bool {
  every later, place in places {
    place is none or every earlier in 0..later { places[earlier] != place }
  }
}
