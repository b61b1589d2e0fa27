// Finds the label that a reference shows. An unnumbered item borrows it from a lender, which is the
// nearest numbered item of its counter before it. A numbered item is its own lender.

import ./changes { is_labeled_by }
import ./entry { Entry, counted_label, counter_at }
import ./scheme { Scheme }
import ./tree { Tree }

// Returns the numbers that a reference to an entry shows, or none if it has no lender.
pub fn reference_label<T: Owned>(tree: Tree<T>, position: Size, scheme: Scheme) -> List<Int>? {
  require position < tree.size
  proved require tree.is_sound(scheme)
  claim result == shown_label(tree.entries(), position, scheme)

  entry = tree.get(position)
  if entry.mark is not :unnumbered { return tree.label(position, scheme) }
  label_before(tree, scheme.slots[entry.slot].counter, position, scheme)
}

// Returns the numbers in a counter's last label before `end`.
fn label_before<T: Owned>(tree: Tree<T>, counter: Str, end: Size, scheme: Scheme) -> List<Int>? {
  proved require tree.is_sound(scheme)
  claim result == lent_label(tree.entries(), counter, end, scheme)

  tree.label(try last_numbered(tree, counter, end, scheme), scheme)
}

// Returns the position of a counter's last numbered entry before `end`.
fn last_numbered<T: Owned>(tree: Tree<T>, counter: Str, end: Size, scheme: Scheme) -> Size? {
  proved require tree.is_sound(scheme)
  claim result == lender_before(tree.entries(), counter, end, scheme)

  var last: Size? = none
  for index, slot in scheme.slots {
    if slot.counter == counter and tree.last(:item, index, end, scheme) is some(position) {
      last = max(position, last else position)
    }
  }

  last
}

// The numbers that a reference to the entry at a position shows.
pub spec fn shown_label<T: Owned>(entries: [Entry<T>], position: Int, scheme: Scheme) -> [Int]? {
  lent_label(entries, try counter_at(entries, position, scheme), position + 1, scheme)
}

spec fn lent_label<T: Owned>(
  entries: [Entry<T>],
  counter: Str,
  end: Int,
  scheme: Scheme,
) -> [Int]? {
  counted_label(entries, try lender_before(entries, counter, end, scheme), scheme)
}

// The position of a counter's last numbered entry before `end`, found by stepping back.
spec fn lender_before<T: Owned>(
  entries: [Entry<T>],
  counter: Str,
  end: Int,
  scheme: Scheme,
) -> Int? {
  decreases end

  if end <= 0 { return none }
  if entries.get(end - 1) is some(entry) and is_labeled_by(entry, counter, scheme) {
    return end - 1
  }

  lender_before(entries, counter, end - 1, scheme)
}
