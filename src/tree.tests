import random
import ./samples { entries_from, outline }

fn Tree.is_in_shape(self) -> Bool {
  match @body {
    :leaf(entries) => @height == 0 and @size == entries.size and @size <= leaf_capacity
    :branch(left, right) => {
      @height == max(left.height, right.height) + 1
        and (left.height - right.height).abs() <= 1
        and min(left.size, right.size) > 0
        and left.is_in_shape()
        and right.is_in_shape()
    }
  }
}

fn Tree.leaf_count(self) -> Int {
  if @body is :branch(left, right) { left.leaf_count() + right.leaf_count() } else { 1 }
}

// This is here so that the tests of both rosters and lookups can use it.
fn Tree.is_listed(self, slot: Size) -> Bool {
  @listing(slot) is some(listing) and not listing.omits_carried
}

test "splices of any size keep the order, the balance and the numbers" {
  var rng = random.new(each(0..10))
  scheme = outline()
  var tree = Tree<Int>.of([], scheme), plain = List<Entry<Int>>()
  for step in 0..40 {
    start = rng.below(plain.size + 1)
    end = start + rng.below(min(plain.size - start + 1, 1 << rng.below(11)))
    added = entries_from(step * 1000, rng.below(1 << rng.below(11)))
    plain = plain[..start] + added + plain[end..]
    tree.splice(start, end, added, scheme)
    expect tree.size == plain.size and tree.is_in_shape()
  }

  var clause = 0, subclause = 0
  for position, entry in plain {
    (clause, subclause) = if entry.slot == 0 { (clause + 1, 0) } else { (clause, subclause + 1) }
    expect tree.get(position) == entry
    expect tree.number_after(position + 1, 0, 0, scheme) == clause
    expect tree.number_after(position + 1, 1, 0, scheme) == subclause
  }
}

test "inserting at one end keeps the tree balanced" {
  is_at_top = each(true, false)
  scheme = outline()
  var tree = Tree<Int>.of([], scheme)
  for count in 0..2000 {
    position = if is_at_top { 0 } else { count }
    tree.splice(position, position, entries_from(count, 1), scheme)
  }

  expect tree.is_in_shape() and tree.height <= 8
}

test "leaves are merged as their entries are removed" {
  scheme = outline()
  var tree = Tree.of(entries_from(0, 64 * leaf_capacity), scheme)
  for kept in 1..=64 { tree.splice(kept, kept + leaf_capacity - 1, [], scheme) }

  expect tree.size == 64 and tree.leaf_count() <= 8
}

test "cutting and pasting keeps the balance, and doesn't leave a leaf for every few entries" {
  var rng = random.new(1)
  scheme = outline()
  var tree = Tree.of(entries_from(0, 64 * leaf_capacity), scheme)
  for _ in 0..3000 {
    start = rng.below(tree.size)
    moved = tree.cut(start, min(start + rng.below(1 << rng.below(8)), tree.size), scheme)
    to = rng.below(tree.size + 1)
    tree.splice(to, to, moved, scheme)
  }

  expect tree.size == 64 * leaf_capacity and tree.is_in_shape() and tree.leaf_count() <= 160
}
