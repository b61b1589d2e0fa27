// Holds the entries in order, in an AVL tree whose leaves are short lists. No number is stored.
// Each subtree has a tally for each slot instead, so an edit only touches one or two paths from the
// root, however many labels it changes.

part events, lookup, subtree_rosters, proofs/lookup, proofs/tree

import ./entry { Entry, counted_label, effects }
import ./lists { is_rising_below }
import ./roster { Draft, Listing, Roster, listed_label_is_had, no_labels }
import ./scheme { Scheme }
import ./tally {
  Event, Tally, counted, happens, joined_tally_sums_up, origin_after,
  tally_misses_no_carried_number, tally_counts, tally_misses_no_number, tally_misses_no_zero,
}

const leaf_capacity = 32

pub type Tree<T: Owned> {
  pub readonly size: Size,
  height: Size,
  tallies: List<Tally>,
  // By slot. Those past the end of the list are rising.
  rosters: List<Roster>,
  body: Body<T>,
}
  claim @size == match @body {
    :leaf(entries) => entries.size
    :branch(left, right) => left.size + right.size
  }
  // The tree is balanced, so its height is at most about twice the logarithm of its size.
  claim match @body {
    :leaf(entries) => @height == 0 and entries.size <= leaf_capacity
    :branch(left, right) =>
      @height == max(left.height, right.height) + 1 and can_be_siblings(left, right, 1)
  }
  claim @height == 0 or 1 << (@height / 2) <= @size

type Body<T: Owned> = leaf(List<Entry<T>>) | branch(Tree<T>, Tree<T>)

pub fn Tree.of(take entries: List<Entry<T>>, scheme: Scheme) -> Tree<T> {
  claim result.is_sound(scheme) and identical(result.entries(), old entries)

  count = entries.size
  split_off_tree(edit entries, count, scheme)
}

// Moves the last `count` entries into a tree. Working from the end moves each entry only once.
// allow(deep-input): each call halves the count.
fn split_off_tree<T: Owned>(edit entries: List<Entry<T>>, count: Size, scheme: Scheme) -> Tree<T> {
  require count <= entries.size
  spec kept = old entries.size - count
  claim result.is_sound(scheme) and identical(result.entries(), (old entries)[kept..])
  claim identical(entries, (old entries)[..kept])
  claim terminates

  if count <= leaf_capacity { return leaf(entries.split_off(entries.size - count), scheme) }
  right = split_off_tree(edit entries, count / 2, scheme)
  left = split_off_tree(edit entries, count - count / 2, scheme)
  join(left, right, scheme)
}

pub fn Tree.get(self, position: Size) -> read Entry<T> {
  require position < @size
  claim identical(result, @entries()[position])

  match @body {
    :leaf(entries) => entries[position]
    :branch(left, _) if position < left.size => left.get(position)
    :branch(left, right) => right.get(position - left.size)
  }
}

// Returns the numbers in an entry's label, or none if it's unnumbered.
pub fn Tree.label(self, position: Size, scheme: Scheme) -> List<Int>? {
  require position < @size
  proved require @is_sound(scheme)
  claim result == counted_label(@entries(), position, scheme)

  entry = @get(position)
  if entry.mark is :unnumbered { return none }
  scheme.slots[entry.slot].shown.map(slot => @number_after(position + 1, slot, 0, scheme))
}

// Returns the number in a slot after the first `count` entries, given the number before them.
pub fn Tree.number_after(self, count: Size, slot: Size, before: Int, scheme: Scheme) -> Int {
  require count <= @size
  proved require @is_sound(scheme)
  claim result == counted(effects(@entries(), slot, scheme)[..count], before)

  match @body {
    :leaf(entries) => {
      var number = before
      for entry in entries[..count] { number = entry.effect_on(slot, scheme).applied_to(number) }
      number
    }
    :branch(left, _) if count < left.size => left.number_after(count, slot, before, scheme)
    :branch(left, right) => {
      proof skips_left(left, right, count, slot, before, scheme)
      right.number_after(count - left.size, slot, left.tallies[slot].applied_to(before), scheme)
    }
  }
}

// Replaces the entries in start..end with new ones.
pub fn Tree.splice(edit self, start: Size, end: Size, take added: List<Entry<T>>, scheme: Scheme) {
  require start <= end <= @size
  proved require @is_sound(scheme)
  spec before = (old self).entries()
  claim @is_sound(scheme) and identical(@entries(), before[..start] + old added + before[end..])

  whole = replace(edit self, placeholder())
  self = whole.spliced(start, end, added, scheme)
}

// Stands in for a tree while an edit takes that apart.
fn placeholder<T: Owned>() -> Tree<T> {
  Tree { size: 0, height: 0, tallies: [], rosters: [], body: :leaf([]) }
}

fn Tree.spliced(
  take self,
  start: Size,
  end: Size,
  take added: List<Entry<T>>,
  scheme: Scheme,
) -> Tree<T> {
  require start <= end <= @size
  proved require @is_sound(scheme)
  spec before = (old self).entries()
  claim result.is_sound(scheme)
  claim identical(result.entries(), before[..start] + old added + before[end..])

  if start == 0 and end == @size { return Tree.of(added, scheme) }

  match take @body {
    :leaf(stored) => {
      var entries = stored
      rest = entries.split_off(end)
      entries.truncate(start)
      entries.append(added)
      entries.append(rest)
      Tree.of(entries, scheme)
    }
    :branch(left, right) => {
      middle = left.size
      if end <= middle {
        join(left.spliced(start, end, added, scheme), right, scheme)
      } else if start >= middle {
        join(left, right.spliced(start - middle, end - middle, added, scheme), scheme)
      } else {
        head = left.spliced(start, middle, added, scheme)
        join(head, right.spliced(0, end - middle, [], scheme), scheme)
      }
    }
  }
}

// Removes the entries in start..end, and returns them.
pub fn Tree.cut(edit self, start: Size, end: Size, scheme: Scheme) -> List<Entry<T>> {
  require start <= end <= @size
  proved require @is_sound(scheme)
  spec before = (old self).entries()
  claim @is_sound(scheme) and identical(@entries(), before[..start] + before[end..])
  claim identical(result, before[start..end])

  var removed = List<Entry<T>>()
  whole = replace(edit self, placeholder())
  self = whole.without(start, end, edit removed, scheme)
  removed
}

fn Tree.without(
  take self,
  start: Size,
  end: Size,
  edit removed: List<Entry<T>>,
  scheme: Scheme,
) -> Tree<T> {
  require start <= end <= @size
  proved require @is_sound(scheme)
  spec before = (old self).entries()
  claim result.is_sound(scheme) and identical(result.entries(), before[..start] + before[end..])
  claim identical(removed, old removed + before[start..end])

  if start == end { return self }

  match take @body {
    :leaf(stored) => {
      var entries = stored
      rest = entries.split_off(end)
      removed.append(entries.split_off(start))
      entries.append(rest)
      leaf(entries, scheme)
    }
    :branch(left, right) => {
      middle = left.size
      head = left.without(min(start, middle), min(end, middle), edit removed, scheme)
      tail = right.without(max(start - middle, 0), max(end - middle, 0), edit removed, scheme)
      join(head, tail, scheme)
    }
  }
}

// Puts one tree after another, whatever their heights.
fn join<T: Owned>(take left: Tree<T>, take right: Tree<T>, scheme: Scheme) -> Tree<T> {
  proved require left.is_sound(scheme), right.is_sound(scheme)
  claim result.is_sound(scheme)
  claim identical(result.entries(), (old left).entries() + (old right).entries())
  claim 0 <= result.height - max(old left.height, old right.height) <= 1

  if left.size == 0 { return right }
  if right.size == 0 { return left }

  if left.height > right.height + 1 {
    (outer, inner) = left.into_children()
    rebalanced(outer, join(inner, right, scheme), scheme)
  } else if right.height > left.height + 1 {
    (inner, outer) = right.into_children()
    rebalanced(join(left, inner, scheme), outer, scheme)
  } else if left.height == 0 and right.height == 0 and left.size + right.size <= leaf_capacity {
    // Without this, removals could leave a whole leaf, with its tallies, for each entry.
    var entries = left.into_entries()
    entries.append(right.into_entries())
    leaf(entries, scheme)
  } else {
    branch(left, right, scheme)
  }
}

// Joins two trees whose heights differ by at most two, with a rotation if they differ by two.
fn rebalanced<T: Owned>(take left: Tree<T>, take right: Tree<T>, scheme: Scheme) -> Tree<T> {
  proved require left.is_sound(scheme), right.is_sound(scheme)
  proved require can_be_siblings(left, right, 2)
  claim result.is_sound(scheme)
  claim identical(result.entries(), (old left).entries() + (old right).entries())
  claim 0 <= result.height - max(old left.height, old right.height) <= 1
  claim if can_be_siblings(old left, old right, 1) {
    result.height > max(old left.height, old right.height)
  }

  if left.height > right.height + 1 {
    (outer, inner) = left.into_children()
    if outer.height >= inner.height { return branch(outer, branch(inner, right, scheme), scheme) }
    (first, second) = inner.into_children()
    branch(branch(outer, first, scheme), branch(second, right, scheme), scheme)
  } else if right.height > left.height + 1 {
    (inner, outer) = right.into_children()
    if outer.height >= inner.height { return branch(branch(left, inner, scheme), outer, scheme) }
    (first, second) = inner.into_children()
    branch(branch(left, first, scheme), branch(second, outer, scheme), scheme)
  } else {
    branch(left, right, scheme)
  }
}

fn leaf<T: Owned>(take entries: List<Entry<T>>, scheme: Scheme) -> Tree<T> {
  proved require entries.size <= leaf_capacity
  claim result.is_sound(scheme) and identical(result.entries(), old entries)

  tallies = List.filled_by(scheme.slots.size, slot => tally_of(entries, slot, scheme))
  rosters = leaf_rosters(entries, tallies, scheme)
  Tree { size: entries.size, height: 0, tallies, rosters, body: :leaf(entries) }
}

fn tally_of<T: Owned>(entries: [Entry<T>], slot: Size, scheme: Scheme) -> Tally {
  claim result.sums_up(effects(entries, slot, scheme))

  var tally = Tally.empty()
  for entry in entries { tally.add(entry.effect_on(slot, scheme)) }

  tally
}

fn branch<T: Owned>(take left: Tree<T>, take right: Tree<T>, scheme: Scheme) -> Tree<T> {
  proved require left.is_sound(scheme), right.is_sound(scheme)
  proved require can_be_siblings(left, right, 1)
  claim result.is_sound(scheme)
  claim identical(result.entries(), (old left).entries() + (old right).entries())

  tallies = List.filled_by(scheme.slots.size, slot => left.tallies[slot].then(right.tallies[slot]))
  prove every slot, tally in tallies {
    tally.sums_up(effects(left.entries() + right.entries(), slot, scheme))
  } by {
    branch_sums_up(left, right, slot, scheme)
  }

  rosters = branch_rosters(left, right, scheme)
  height = max(left.height, right.height) + 1
  Tree { size: left.size + right.size, height, tallies, rosters, body: :branch(left, right) }
}

fn Tree.into_children(take self) -> (Tree<T>, Tree<T>) {
  :branch(left, right) = take @body else panic("a tree that has some height is a branch")
  (left, right)
}

fn Tree.into_entries(take self) -> List<Entry<T>> {
  :leaf(entries) = take @body else panic("a tree that has no height is a leaf")
  entries
}

pub spec fn Tree.entries(self) -> [Entry<T>] {
  claim result.size == @size

  match @body {
    :leaf(entries) => entries
    :branch(left, right) => left.entries() + right.entries()
  }
}

// Whether every subtree has a true tally for each of the scheme's slots, and only true rosters.
pub spec fn Tree.is_sound(self, scheme: Scheme) -> Bool {
  @tallies.size == scheme.slots.size
    and (every slot, tally in @tallies { tally.sums_up(effects(@entries(), slot, scheme)) })
    and are_true_of(@rosters, @entries(), scheme)
    and if @body is :branch(left, right) { left.is_sound(scheme) and right.is_sound(scheme) }
}

// Whether neither tree is empty, and their heights differ by at most `gap`.
spec fn can_be_siblings<T: Owned>(left: Tree<T>, right: Tree<T>, gap: Int) -> Bool {
  left.size > 0 and right.size > 0 and -gap <= left.height - right.height <= gap
}
