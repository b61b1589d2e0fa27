part of sparse

// Whether every node that's marked as linked has true links to it from its children.
spec fn Sparse.is_true_to(self, links: Links) -> Bool {
  :node(left, handle, right) = @body else return true
  left.is_true_to(links)
    and right.is_true_to(links)
    and if @is_linked {
      left.hangs_from(handle, -left.size, links) and right.hangs_from(handle, 1, links)
    }
}

// Whether the top node is marked as linked, and its own link is true.
spec fn Sparse.hangs_from(self, parent: Handle?, start: Int, links: Links) -> Bool {
  :node(left, handle, _) = @body else return true
  @is_linked
    and links.get(handle) is some(link)
    and link.parent == parent
    and link.offset == start + left.size
}

// Whether this is a true link for the handle at a position.
spec fn Link.leads_up(self, position: Int, places: [Handle?]) -> Bool {
  if @parent is none {
    @offset == position
  } else {
    places.get(position - @offset) == some(@parent)
  }
}

proof fn links_stay_true(row: Sparse, before: Links, after: Links) {
  require row.is_true_to(before)
  require every place in row.places() {
    if place is some(handle) { after.get(handle) == before.get(handle) }
  }

  claim row.is_true_to(after)
  claim if row.body is :node(_, handle, _) { after.get(handle) == before.get(handle) }

  if row.body is :node(left, _, right) {
    links_stay_true(left, before, after)
    links_stay_true(right, before, after)
  }
}

proof fn link_leads_up(row: Sparse, parent: Handle?, start: Int, links: Links, position: Int) {
  require row.is_true_to(links), row.hangs_from(parent, start, links), 0 <= position < row.size
  claim if row.places()[position] is some(handle) {
    links.get(handle) is some(link)
      and ((link.parent == parent and link.offset == start + position)
        or (link.parent is not none and link.leads_up(position, row.places())))
  }

  if row.body is :node(left, top, right) {
    if position < left.size { link_leads_up(left, top, -left.size, links, position) }
    if position > left.size {
      link_leads_up(right, top, 1, links, position - left.size - 1)
    }
  }
}

proof fn all_links_lead_up(row: Sparse, links: Links) {
  require row.is_true_to(links), row.hangs_from(none, 0, links)
  claim every position, place in row.places() {
    if place is some(handle) {
      links.get(handle) is some(link) and link.leads_up(position, row.places())
    }
  } by {
    link_leads_up(row, none, 0, links, position)
  }
}

proof fn move_keeps_handles(places: [Handle?], start: Int, end: Int, to: Int) {
  require 0 <= start <= end <= places.size, 0 <= to <= places.size - (end - start)

  spec moved = moved_list(places, start, end, to)
  claim every handle: Handle { moved.has(handle) == places.has(handle) }
  claim if are_distinct(places) { are_distinct(moved) }

  // Each place comes from one in the old list.
  prove every position, place in moved {
    place == places[position_before_move(position, start, end, to)]
  }

  // Moving them back finds each old one.
  prove every position, place in places {
    place == moved[position_before_move(position, to, to + end - start, start)]
  }
}
