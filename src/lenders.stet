// Finds the label that a reference shows. An unnumbered item borrows it from a lender, which is the
// nearest numbered item of its counter before it. A numbered item is its own lender.
//
// It also finds whose borrowed labels an edit changed, without visiting those items. In a block
// that the edit kept together, a counter's items all borrow one label from before the block, until
// its first numbered item. The others have kept their lenders, so they change just when those do.

part proofs/lenders

import ./changes { History, Stretch, covers_range, is_labeled_by }
import ./entry { Entry, counted_label }
import ./plan { Block }
import ./scheme { Scheme }
import ./tree { Tree }

// What a block borrowed before an edit, which leaves it at start..end.
pub type Loans {
  start: Size,
  end: Size,
  // For some counters, the last label before the block, as it was before the edit.
  old_labels: Map<Text, List<Int>?>,
}

// Returns the numbers that a reference to an entry shows, or none if it has no lender.
pub fn reference_label<T: Owned>(tree: Tree<T>, position: Size, scheme: Scheme) -> List<Int>? {
  require position < tree.size
  proved require tree.is_sound(scheme)
  claim result == cited_label(tree.entries(), position, scheme)

  entry = tree.get(position)
  if entry.mark is not :unnumbered { return tree.label(position, scheme) }
  label_before(tree, scheme.slots[entry.slot].counter, position, scheme)
}

// Notes what a block borrows under some counters. An empty one takes no time.
pub fn Loans.before_edit<T: Owned>(
  tree: Tree<T>,
  block: Block,
  counters: [Text],
  scheme: Scheme,
) -> Loans {
  proved require tree.is_sound(scheme)
  claim result.are_of(block, tree.entries(), scheme)
  claim block.start == block.end or every counter in counters { result.has_noted(counter) }

  var old_labels = Map<Text, List<Int>?>()
  if block.start != block.end {
    for counter in counters {
      old_labels[counter] = label_before(tree, counter, block.start, scheme)
    }
  }

  Loans { start: block.to, end: block.new_end(), old_labels }
}

// Returns stretches that cover just the entries in the block whose references the edit changed,
// under the counters that were noted. `report` has the stretches whose own labels it changed.
pub fn Loans.changes<T: Owned>(
  self,
  report: [Stretch],
  tree: Tree<T>,
  scheme: Scheme,
) -> List<Stretch> {
  proved require tree.is_sound(scheme)
  claim @has_changes(result, report, tree.entries(), scheme)

  if @old_labels.is_empty() { return [] }

  var stretches = List<Stretch>()
  for counter, old_label in @old_labels {
    invariant every name: Text {
      every position in 0..tree.size {
        covers_range(stretches, name, position, position + 1)
          == (not _rest.has(name) and @changes_head(name, position, tree.entries(), scheme))
      }
    }

    if label_before(tree, counter, @start, scheme) != old_label {
      end = @next_lender(tree, counter, @start, scheme)
      stretches.push(Stretch { counter, start: @start, end })
    }
  }

  for done, stretch in report {
    invariant every name: Text {
      every position in 0..tree.size {
        covers_range(stretches, name, position, position + 1)
          == (@changes_head(name, position, tree.entries(), scheme)
            or @changes_lender(name, position, report[..done], tree.entries(), scheme))
      }
    }

    counter = stretch.counter
    if not @old_labels.has(counter) { continue }
    start = @next_lender(tree, counter, stretch.start, scheme)
    end = @next_lender(tree, counter, stretch.end, scheme)
    stretches.push(Stretch { counter, start, end })
  }

  stretches
}

// Returns the position of a counter's first numbered entry in the block from `from` on, or else the
// block's end.
fn Loans.next_lender<T: Owned>(
  self,
  tree: Tree<T>,
  counter: Str,
  from: Size,
  scheme: Scheme,
) -> Size {
  proved require tree.is_sound(scheme)
  claim result == lender_from(tree.entries(), counter, max(from, @start), @end, scheme)

  var next = @end
  for index, slot in scheme.slots {
    invariant next == @end
      or (max(from, @start) <= next < @end and is_lender(tree.entries(), next, counter, scheme))
    invariant every position in max(from, @start)..next {
      if is_lender(tree.entries(), position, counter, scheme) {
        tree.entries()[position].slot >= index
      }
    }

    if slot.counter == counter
        and tree.first(:item, index, max(from, @start), scheme) is some(position) {
      next = min(next, position)
    }
  }

  next
}

// Returns the numbers in a counter's last label before `end`.
fn label_before<T: Owned>(tree: Tree<T>, counter: Str, end: Size, scheme: Scheme) -> List<Int>? {
  proved require tree.is_sound(scheme)
  claim result == lent_label(tree.entries(), counter, end, scheme)

  tree.label(try last_numbered(tree, counter, end, scheme), scheme)
}

// Returns the position of a counter's last numbered entry before `end`.
fn last_numbered<T: Owned>(tree: Tree<T>, counter: Str, end: Size, scheme: Scheme) -> Size? {
  proved require tree.is_sound(scheme)
  claim result == lender_before(tree.entries(), counter, end, scheme)

  var last: Size? = none
  for index, slot in scheme.slots {
    invariant if last is some(found) {
      found < end and is_lender(tree.entries(), found, counter, scheme)
    }

    invariant every position in 0..end {
      if is_lender(tree.entries(), position, counter, scheme)
          and tree.entries()[position].slot < index {
        last is some(found) and position <= found
      }
    }

    if slot.counter == counter and tree.last(:item, index, end, scheme) is some(position) {
      last = max(position, last else position)
    }
  }

  last
}

// The numbers that a reference to the entry at a position shows.
pub spec fn cited_label<T: Owned>(entries: [Entry<T>], position: Int, scheme: Scheme) -> [Int]? {
  lent_label(entries, try entries.get(position)?.counter(scheme), position + 1, scheme)
}

spec fn lent_label<T: Owned>(
  entries: [Entry<T>],
  counter: Str,
  end: Int,
  scheme: Scheme,
) -> [Int]? {
  counted_label(entries, try lender_before(entries, counter, end, scheme), scheme)
}

// The position of a counter's last numbered entry before `end`, found by stepping back.
spec fn lender_before<T: Owned>(
  entries: [Entry<T>],
  counter: Str,
  end: Int,
  scheme: Scheme,
) -> Int? {
  decreases end
  claim if result is some(found) {
    0 <= found < end and is_lender(entries, found, counter, scheme)
  }

  claim every position in 0..end {
    if is_lender(entries, position, counter, scheme) { result is some(found) and position <= found }
  }

  if end <= 0 { return none }
  if is_lender(entries, end - 1, counter, scheme) { return end - 1 }
  lender_before(entries, counter, end - 1, scheme)
}

spec fn is_lender<T: Owned>(
  entries: [Entry<T>],
  position: Int,
  counter: Str,
  scheme: Scheme,
) -> Bool {
  entries.get(position) is some(entry) and is_labeled_by(entry, counter, scheme)
}
