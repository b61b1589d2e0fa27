// Moves entries, and works out whose labels that changed.
//
// A move keeps two runs together: the entries that it passes, and those beyond both them and the
// moved ones. Each run is reported as the one after a splice is, together with the moved entries if
// they're now just before it.
part of changes

// Moves the entries in start..end so that they begin at `to`, and returns at most two stretches for
// each counter, in order of their starts. They cover the moved entries and those whose labels
// changed, and no other label.
pub fn move<T: Owned>(
  edit tree: Tree<T>,
  start: Size,
  end: Size,
  to: Size,
  scheme: Scheme,
) -> List<Stretch> {
  proved require tree.is_sound(scheme)
  require start <= end <= tree.size, to + end - start <= tree.size
  spec before = (old tree).entries()
  claim tree.is_sound(scheme)

  moved_end = to + end - start
  beyond = max(end, moved_end)
  passed_numbers = numbers_after(tree, if to > start { end } else { to }, scheme)
  beyond_numbers = numbers_after(tree, beyond, scheme)
  moved = tree.cut(start, end, scheme)
  covered = cover(moved, to, scheme)
  tree.splice(to, to, moved, scheme)

  spec stale = stale_flags_of_move(before, tree.entries(), start, end, to, scheme)
  var near = List<Stretch>(), far = List<Stretch>()
  if to > start {
    far = covered
    spec history = History { before, start, end, stale }
    include_run(edit near, tree, start, to, passed_numbers, proof_only(history), scheme)
  } else {
    near = covered
    spec history = History { before, start: to, end: to, stale }
    include_run(edit near, tree, moved_end, end, passed_numbers, proof_only(history), scheme)
  }

  spec history = History { before, start: if to > start { to } else { end }, end: beyond, stale }
  include_run(edit far, tree, beyond, tree.size, beyond_numbers, proof_only(history), scheme)
  merged(near, far, tree, scheme)
}

// Puts two reports together. A counter keeps two stretches only if it has a label between them.
fn merged<T: Owned>(
  take near: List<Stretch>,
  far: [Stretch],
  tree: Tree<T>,
  scheme: Scheme,
) -> List<Stretch> {
  proved require tree.is_sound(scheme)

  var stretches = near, apart = List<Stretch>()
  for later in far {
    if stretches.find_where(stretch => stretch.counter == later.counter) is some(index)
        and not has_label(tree, later.counter, stretches[index].end, later.start, scheme) {
      stretches[index].end = later.end
    } else {
      apart.push(later)
    }
  }

  stretches + apart
}

// Whether a counter has a numbered entry in start..end.
fn has_label<T: Owned>(
  tree: Tree<T>,
  counter: Str,
  start: Size,
  end: Size,
  scheme: Scheme,
) -> Bool {
  proved require tree.is_sound(scheme)

  for index, slot in scheme.slots {
    if slot.counter == counter
        and tree.first(:item, index, start, scheme) is some(position)
        and position < end {
      return true
    }
  }

  false
}

// Says for each entry whether it was moved, or its label isn't what it was before the whole move.
spec fn stale_flags_of_move<T: Owned>(
  before: [Entry<T>],
  after: [Entry<T>],
  start: Int,
  end: Int,
  to: Int,
  scheme: Scheme,
) -> [Bool] {
  range_list(0, after.size).map(position => {
    to <= position < to + end - start
      or counted_label(after, position, scheme)
        != counted_label(before, origin(position, start, end, to), scheme)
  })
}

// Where the item at a position was, before a move.
pub spec fn origin(position: Int, start: Int, end: Int, to: Int) -> Int {
  count = end - start
  if to <= position < to + count { return position - to + start }
  among_others = if position < to { position } else { position - count }
  if among_others < start { among_others } else { among_others + count }
}
