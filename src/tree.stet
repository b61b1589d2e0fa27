// Holds the entries in order, in an AVL tree whose leaves are short lists. No number is stored.
// Each subtree has a tally for each slot instead, so an edit only touches one or two paths from the
// root, however many labels it changes.

part events, lookup

import ./entry { Entry }
import ./scheme { Scheme }
import ./tally { Event, Tally }

const leaf_capacity = 32

pub type Tree<T: Owned> {
  pub readonly size: Size,
  height: Size,
  tallies: List<Tally>,
  body: Body<T>,
}

type Body<T: Owned> = leaf(List<Entry<T>>) | branch(Tree<T>, Tree<T>)

pub fn Tree.of(take entries: List<Entry<T>>, scheme: Scheme) -> Tree<T> {
  count = entries.size
  split_off_tree(edit entries, count, scheme)
}

// Moves the last `count` entries into a tree. Working from the end moves each entry only once.
fn split_off_tree<T: Owned>(edit entries: List<Entry<T>>, count: Size, scheme: Scheme) -> Tree<T> {
  require count <= entries.size

  if count <= leaf_capacity { return leaf(entries.split_off(entries.size - count), scheme) }
  right = split_off_tree(edit entries, count / 2, scheme)
  left = split_off_tree(edit entries, count - count / 2, scheme)
  join(left, right, scheme)
}

pub fn Tree.get(self, position: Size) -> read Entry<T> {
  require position < @size

  match @body {
    :leaf(entries) => entries[position]
    :branch(left, _) if position < left.size => left.get(position)
    :branch(left, right) => right.get(position - left.size)
  }
}

// Returns the number in a slot after the first `count` entries, given the number before them.
pub fn Tree.number_after(self, count: Size, slot: Size, before: Int, scheme: Scheme) -> Int {
  require count <= @size

  match @body {
    :leaf(entries) => {
      var number = before
      for entry in entries[..count] { number = entry.effect_on(slot, scheme).applied_to(number) }
      number
    }
    :branch(left, _) if count < left.size => left.number_after(count, slot, before, scheme)
    :branch(left, right) => {
      right.number_after(count - left.size, slot, left.tallies[slot].applied_to(before), scheme)
    }
  }
}

// Replaces the entries in start..end with new ones.
pub fn Tree.splice(edit self, start: Size, end: Size, take added: List<Entry<T>>, scheme: Scheme) {
  require start <= end <= @size

  whole = replace(edit self, Tree { size: 0, height: 0, tallies: [], body: :leaf([]) })
  self = whole.spliced(start, end, added, scheme)
}

fn Tree.spliced(
  take self,
  start: Size,
  end: Size,
  take added: List<Entry<T>>,
  scheme: Scheme,
) -> Tree<T> {
  require start <= end <= @size

  if start == 0 and end == @size { return Tree.of(added, scheme) }

  match take @body {
    :leaf(stored) => {
      var entries = stored
      rest = entries.split_off(end)
      entries.truncate(start)
      entries.append(added)
      entries.append(rest)
      Tree.of(entries, scheme)
    }
    :branch(left, right) => {
      middle = left.size
      if end <= middle {
        join(left.spliced(start, end, added, scheme), right, scheme)
      } else if start >= middle {
        join(left, right.spliced(start - middle, end - middle, added, scheme), scheme)
      } else {
        head = left.spliced(start, middle, added, scheme)
        join(head, right.spliced(0, end - middle, [], scheme), scheme)
      }
    }
  }
}

// Puts one tree after another, whatever their heights.
fn join<T: Owned>(take left: Tree<T>, take right: Tree<T>, scheme: Scheme) -> Tree<T> {
  if left.size == 0 { return right }
  if right.size == 0 { return left }

  if left.height > right.height + 1 {
    (outer, inner) = left.into_children()
    rebalanced(outer, join(inner, right, scheme))
  } else if right.height > left.height + 1 {
    (inner, outer) = right.into_children()
    rebalanced(join(left, inner, scheme), outer)
  } else if left.height == 0 and right.height == 0 and left.size + right.size <= leaf_capacity {
    // Without this, removals could leave a whole leaf, with its tallies, for each entry.
    var entries = left.into_entries()
    entries.append(right.into_entries())
    leaf(entries, scheme)
  } else {
    branch(left, right)
  }
}

// Joins two trees whose heights differ by at most two, with a rotation if they differ by two.
fn rebalanced<T: Owned>(take left: Tree<T>, take right: Tree<T>) -> Tree<T> {
  if left.height > right.height + 1 {
    (outer, inner) = left.into_children()
    if outer.height >= inner.height { return branch(outer, branch(inner, right)) }
    (first, second) = inner.into_children()
    branch(branch(outer, first), branch(second, right))
  } else if right.height > left.height + 1 {
    (inner, outer) = right.into_children()
    if outer.height >= inner.height { return branch(branch(left, inner), outer) }
    (first, second) = inner.into_children()
    branch(branch(left, first), branch(second, outer))
  } else {
    branch(left, right)
  }
}

fn leaf<T: Owned>(take entries: List<Entry<T>>, scheme: Scheme) -> Tree<T> {
  tallies = List.filled_by(scheme.slots.size, slot => tally_of(entries, slot, scheme))
  Tree { size: entries.size, height: 0, tallies, body: :leaf(entries) }
}

fn tally_of<T: Owned>(entries: [Entry<T>], slot: Size, scheme: Scheme) -> Tally {
  var tally = Tally.empty()
  for entry in entries { tally = tally.then(Tally.of(entry.effect_on(slot, scheme))) }
  tally
}

fn branch<T: Owned>(take left: Tree<T>, take right: Tree<T>) -> Tree<T> {
  Tree {
    size: left.size + right.size,
    height: max(left.height, right.height) + 1,
    tallies: List.filled_by(
      left.tallies.size,
      slot => left.tallies[slot].then(right.tallies[slot]),
    ),
    body: :branch(left, right),
  }
}

fn Tree.into_children(take self) -> (Tree<T>, Tree<T>) {
  :branch(left, right) = take @body else panic("a tree that has some height is a branch")
  (left, right)
}

fn Tree.into_entries(take self) -> List<Entry<T>> {
  :leaf(entries) = take @body else panic("a tree that has no height is a leaf")
  entries
}
