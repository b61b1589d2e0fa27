// An editable sequence of leveled items, such as clauses, figures and steps, that derives labels
// such as 3.2.1 on demand.
//
// Positions start at 0, and levels at 1. A call that's refused changes nothing. Each edit returns
// the stretches that hold its new items and all the items whose labels it changed. After it,
// `citers_to_redraw` lists the items whose cross-references it changed.

pub module

import ./src/changes
import ./src/citations { Citations }
import ./src/entry { Entry, counted_label }
import ./src/handle
import ./src/label
import ./src/lenders
import ./src/lists { is_rising_below, moved_list }
import ./src/scheme { Scheme }
import ./src/sparse { empty_places }
import ./src/tally
import ./src/tree { Tree }

pub type Anchor = scheme.Anchor
pub type Counter = scheme.Counter
pub type CounterError = scheme.CounterError
pub type Handle = handle.Handle
pub type Label = label.Label
pub type Mark = entry.Mark
pub type Start = tally.Start
pub type Stretch = changes.Stretch

// The value is the caller's own, such as a heading's text.
pub data Item<T: Owned> { counter: Text, level: Int = 1, mark: Mark = :next, value: T }

// A call named the positions start..end, which aren't a part of a sequence of this size.
pub data OutOfRange { start: Int, end: Int, size: Int }

OutOfRange is Shown {
  fn text(self) -> Text { "{@start}..{@end} isn't within a sequence of size {@size}" }
}

// A call named an item at this position, and a sequence of this size has none there.
pub data NoItem { position: Int, size: Int }

NoItem is Shown {
  fn text(self) -> Text {
    "a sequence of size {@size} has no item at position {@position}"
  }
}

// A move asked for `count` items to begin at this position, and they wouldn't lie within a sequence
// of this size.
pub data NoRoom { position: Int, count: Int, size: Int }

NoRoom is Shown {
  fn text(self) -> Text {
    items = @count.with_noun("item", "items")
    "a sequence of size {@size} has no room for {items} at position {@position}"
  }
}

// A reference was to be made from or to an item that's gone.
pub data Gone { handle: Handle }

Gone is Shown {
  fn text(self) -> Text { "an item that's gone can't cite or be cited" }
}

pub type Sequence<T: Owned> {
  scheme: Scheme,
  tree: Tree<T>,
  citations: Citations = Citations.new(),
}
  claim @tree.is_sound(@scheme)
  claim @citations.is_consistent() and @citations.watches(@tree.entries(), @scheme)
  // No call forgets that a handle was given, so it's never given to another item.
  claim every pub method {
    every handle: Handle {
      if (old self).has_given(handle) { @has_given(handle) }
    }
  }
  // A handle that's gone stays gone, unless a copy that has its item is restored.
  claim every pub method except [restore] {
    every handle: Handle {
      if (old self).has_lost(handle) { @has_lost(handle) }
    }
  }

// Returns an empty sequence whose items may name these counters. They may have `max_levels` levels
// in all (10,000 by default), since the memory that they need grows with the square of that number.
pub fn Sequence.new(
  counters: [Counter],
  max_levels: Size = scheme.default_max_levels,
) -> Sequence<T> fails CounterError {
  claim succeeds
    == (scheme.are_well_declared(counters) and scheme.total_levels(counters) <= max_levels)
  claim if succeeds { result.scheme.slots.size <= max_levels }
  claim if succeeds { result.size() == 0 }
  claim if succeeds {
    result.scheme.follows(counters) and result.scheme.lays_out(counters)
  }

  declared = Scheme.new(counters, max_levels)
  Sequence { tree: Tree.of([], declared), scheme: declared }
}

pub fn Sequence.size(self) -> Size { @tree.size }

// Returns a copy of an item.
pub fn Sequence.item<T: Owned + Copy>(self, position: Int) -> Item<T> fails NoItem {
  claim succeeds == (0 <= position < @size())
  claim if succeeds { stores(@tree.entries()[position], result, @scheme) }

  @check_item(position)
  stored = @tree.get(position)
  slot = @scheme.slots[stored.slot]
  Item { counter: slot.counter, level: slot.level, mark: stored.mark, value: stored.value }
}

// Returns an item's label, or none if it's unnumbered.
pub fn Sequence.label(self, position: Int) -> Label? fails NoItem {
  claim succeeds == (0 <= position < @size())
  claim if succeeds { result?.numbers == @counted_label(position) }

  @check_item(position)
  Label { numbers: try @tree.label(position, @scheme) }
}

// Returns the positions of all of a counter's items that bear a label, in order. Restarts and
// resets can give several items the same one.
pub fn Sequence.find(self, counter: Str, wanted: Label) -> List<Size> fails CounterError {
  claim succeeds == @scheme.slots.any(slot => slot.counter == counter)
  claim if succeeds { is_rising_below(result, @size()) }
  claim if succeeds {
    every position in 0..@size() {
      result.has(position)
        == (@tree.entries()[position].counter(@scheme) == counter
          and @counted_label(position) == wanted.numbers)
    }
  }

  slot = @scheme.slot_showing(counter, wanted.numbers.size) else return []
  @tree.find(slot, wanted.numbers, @scheme)
}

// Returns the handle of the item at a position, which is the same each time that it's asked for.
// It means something only in this sequence. An item has none until then, so this takes `edit self`.
pub fn Sequence.handle(edit self, position: Int) -> Handle fails NoItem {
  claim succeeds == (0 <= position < (old self).size())
  claim if fails { identical(self, old self) }
  claim if succeeds {
    @handles() == (old self).handles().with_item_at(position, result)
  }

  claim if succeeds and (old self).handles()[position] is some(known) { result == known }
  claim if succeeds and (old self).handles()[position] is none { not (old self).has_given(result) }
  claim if succeeds { @has_given(result) }
  claim @has_same_items(old self) and identical(@citations.references, old @citations.references)

  @check_item(position)
  @citations.give_handle(position)
}

// Returns the position that a handle's item has now, or none if it's gone.
pub fn Sequence.position(self, handle: Handle) -> Size? {
  claim if result is some(found) { found < @size() }
  claim every position, place in @handles() { (result == position) == (place == handle) }

  @citations.handles.position_of(handle)
}

// Returns the label that a reference to an item shows: its own, or else that of the nearest
// numbered item of its counter before it. That's none if there's no such item, or this one is gone.
pub fn Sequence.reference_label(self, target: Handle) -> Label? {
  claim every position, place in @handles() {
    every lender in 0..=position {
      if place == target
          and @may_lend(lender, position)
          and every nearer in lender + 1..=position { not @may_lend(nearer, position) } {
        result?.numbers == @counted_label(lender)
      }
    }
  }

  claim (result is not none)
    == (@handles().find(target) is some(position)
      and any lender in 0..=position { @may_lend(lender, position) })

  Label { numbers: try lenders.reference_label(@tree, try @position(target), @scheme) }
}

// Makes one item cite another, or itself. Citing it again changes nothing.
pub fn Sequence.cite(edit self, citer: Handle, target: Handle) fails Gone {
  claim succeeds == ((old self).handles().has(citer) and (old self).handles().has(target))
  claim if succeeds {
    @cites(citer, target) and @differs_at(old self, citer, target)
  }

  claim if fails { identical(self, old self) }

  if @position(citer) is none { fail Gone { handle: citer } }
  if @position(target) is none { fail Gone { handle: target } }
  @citations.cite(citer, target, @tree, @scheme)
}

// Withdraws a reference, if there is one. It may be broken.
pub fn Sequence.withdraw(edit self, citer: Handle, target: Handle) {
  claim not @cites(citer, target) and @differs_at(old self, citer, target)

  @citations.withdraw(citer, target)
}

// Returns what an item cites, gone items included. Their order changes only when it cites or
// withdraws.
pub fn Sequence.targets(self, citer: Handle) -> List<Handle> {
  claim every target: Handle { result.has(target) == @cites(citer, target) }
  claim result.all_distinct(target => target)

  @citations.references.targets(citer)
}

// Returns the positions of the items that cite one, in order. It may be gone.
pub fn Sequence.citers(self, target: Handle) -> List<Size> {
  claim is_rising_below(result, @size())
  claim every position, place in @handles() {
    result.has(position) == (place is some(citer) and @cites(citer, target))
  }

  @citations.citers([target])
}

// Returns the positions of the items that have a broken reference, to an item that's gone, in
// order.
pub fn Sequence.broken_citers(self) -> List<Size> {
  claim is_rising_below(result, @size())
  claim every position, place in @handles() {
    result.has(position)
      == (place is some(citer)
        and any target: Handle { @cites(citer, target) and not @handles().has(target) })
  }

  @citations.citers(@citations.references.broken.keys())
}

// Returns the positions of the items that cite something that the latest edit changed, in order.
// The edit removed it, or changed its counter, its label or its `reference_label`. Ask after each
// edit, since the next one replaces the answer.
pub fn Sequence.citers_to_redraw(self) -> List<Size> {
  claim result == @citations.to_redraw

  copy @citations.to_redraw
}

// Adds an item at the end.
pub fn Sequence.push(edit self, take item: Item<T>) -> List<Stretch> fails CounterError {
  claim succeeds == is_declared(old item, old @scheme)
  claim if succeeds {
    @follows_edit(old self, (old self).size(), (old self).size(), [old item], result)
      and @replaces_handles(old self, (old self).size(), (old self).size(), 1)
  }

  claim if fails { identical(self, old self) }

  @replace_entries(@size(), @size(), to_entries([item], @scheme))
}

// Adds an item, which then has this position.
pub fn Sequence.insert(edit self, position: Int, take item: Item<T>) -> List<Stretch>
    fails OutOfRange | CounterError {
  claim succeeds == (0 <= position <= (old self).size() and is_declared(old item, old @scheme))
  claim if succeeds {
    @follows_edit(old self, position, position, [old item], result)
      and @replaces_handles(old self, position, position, 1)
  }

  claim if fails { identical(self, old self) }

  @splice(position, position, [item])
}

// Replaces an item, as when its words, its level or its mark change. It keeps its handle and its
// references.
pub fn Sequence.set(edit self, position: Int, take item: Item<T>) -> List<Stretch>
    fails NoItem | CounterError {
  claim succeeds == (0 <= position < (old self).size() and is_declared(old item, old @scheme))
  claim if succeeds {
    @follows_edit(old self, position, position + 1, [old item], result)
      and @handles() == (old self).handles()
  }

  claim if fails { identical(self, old self) }

  @check_item(position)
  @citations.set(edit @tree, position, to_entry(item, @scheme), @scheme)
}

pub fn Sequence.remove(edit self, position: Int) -> List<Stretch> fails NoItem {
  claim succeeds == (0 <= position < (old self).size())
  claim if succeeds { @follows_edit(old self, position, position + 1, [], result) }
  claim if succeeds { @replaces_handles(old self, position, position + 1, 0) }
  claim if fails { identical(self, old self) }

  @check_item(position)
  @replace_entries(position, position + 1, [])
}

// Replaces the items in start..end with any number of others. This is the quick way to load, paste
// or cut many items. The handles of the old ones are gone.
pub fn Sequence.splice(edit self, start: Int, end: Int, take items: List<Item<T>>) -> List<Stretch>
    fails OutOfRange | CounterError {
  claim succeeds
    == (0 <= start <= end <= (old self).size()
      and (old items).all(item => is_declared(item, old @scheme)))
  claim if succeeds { @follows_edit(old self, start, end, old items, result) }
  claim if succeeds { @replaces_handles(old self, start, end, old items.size) }
  claim if fails { identical(self, old self) }

  @check_range(start, end)
  @replace_entries(start, end, to_entries(items, @scheme))
}

// Moves the items in start..end, so that the first of them then has the position `to`. They count
// as new in the stretches, and a counter has two of those if an unchanged label lies between them.
pub fn Sequence.move(edit self, start: Int, end: Int, to: Int) -> List<Stretch>
    fails OutOfRange | NoRoom {
  claim succeeds
    == (0 <= start <= end <= (old self).size() and 0 <= to <= (old self).size() - (end - start))
  claim if succeeds { @follows_move(old self, start, end, to, result) }
  claim if fails { identical(self, old self) }

  @check_range(start, end)
  count = end - start
  if not 0 <= to <= @size() - count { fail NoRoom { position: to, count, size: @size() } }
  @citations.move(edit @tree, start, end, to, @scheme)
}

// Goes back or forward to a copy of this sequence that was saved, and hasn't been changed or asked
// for a handle since. Its items, references and handles replace this one's, and every other handle
// that this one has given is gone. Redraw everything afterward.
//
// Don't assign the copy instead. It doesn't know of the handles that were given since it was saved,
// and would give them again to other items.
pub fn Sequence.restore(edit self, take saved: Sequence<T>) {
  claim @has_same_items(old saved) and @handles() == (old saved).handles()
  claim identical(@citations.references, (old saved).citations.references)
  claim every handle: Handle {
    if (old self).has_given(handle) { (old saved).handles().has(handle) or @has_lost(handle) }
  }

  @scheme = take saved.scheme
  @tree = take saved.tree
  @citations.restore(take saved.citations)
}

fn Sequence.replace_entries(
  edit self,
  start: Size,
  end: Size,
  take added: List<Entry<T>>,
) -> List<Stretch> {
  @citations.splice(edit @tree, start, end, added, @scheme)
}

fn Sequence.check_item(self, position: Int) fails NoItem {
  if not 0 <= position < @size() { fail NoItem { position, size: @size() } }
}

fn Sequence.check_range(self, start: Int, end: Int) fails OutOfRange {
  if not 0 <= start <= end <= @size() { fail OutOfRange { start, end, size: @size() } }
}

fn to_entries<T: Owned>(take items: List<Item<T>>, declared: Scheme) -> List<Entry<T>> {
  claim succeeds == (old items).all(item => is_declared(item, declared))
  claim if succeeds {
    result.size == old items.size
      and every index, entry in result { stores(entry, (old items)[index], declared) }
  }

  var entries = List<Entry<T>>()
  for item in take items { entries.push(to_entry(item, declared)) }
  entries
}

fn to_entry<T: Owned>(take item: Item<T>, declared: Scheme) -> Entry<T> {
  slot = declared.slot_of(item.counter, item.level)
  Entry { slot, mark: item.mark, value: take item.value }
}

// The claims above are written in terms of these definitions, which are never compiled.

// The numbers in an item's label, found by counting from the beginning.
pub spec fn Sequence.counted_label(self, position: Int) -> [Int]? {
  counted_label(@tree.entries(), position, @scheme)
}

// Whether the item at `lender` is numbered, and has the same counter as the one at `position`.
pub spec fn Sequence.may_lend(self, lender: Int, position: Int) -> Bool {
  @counted_label(lender) is not none
    and @tree.entries().get(position)?.counter(@scheme) is some(counter)
    and @tree.entries().get(lender)?.counter(@scheme) == counter
}

// Each item's handle, if it has been given one.
pub spec fn Sequence.handles(self) -> [Handle?] { @citations.places() }

pub spec fn Sequence.has_given(self, handle: Handle) -> Bool {
  @citations.handles.has_given(handle)
}

// Whether this sequence gave the handle, and it's gone now.
pub spec fn Sequence.has_lost(self, handle: Handle) -> Bool {
  @has_given(handle) and not @handles().has(handle)
}

pub spec fn Sequence.cites(self, citer: Handle, target: Handle) -> Bool {
  @citations.references.cites(citer, target)
}

// Whether there has been no edit since `before`.
pub spec fn Sequence.has_same_items(self, before: Sequence<T>) -> Bool {
  identical(@scheme, before.scheme)
    and identical(@tree, before.tree)
    and @citations.to_redraw == before.citations.to_redraw
}

// Whether this is `before`, apart from one reference that may have come or gone.
pub spec fn Sequence.differs_at(self, before: Sequence<T>, citer: Handle, target: Handle) -> Bool {
  @has_same_items(before)
    and @handles() == before.handles()
    and @citations.references.differs_at(before.citations.references, citer, target)
}

// Whether the handles of start..end have made way for `count` items that have none, and the others
// are as they were.
pub spec fn Sequence.replaces_handles(
  self,
  before: Sequence<T>,
  start: Int,
  end: Int,
  count: Int,
) -> Bool {
  0 <= start <= end <= before.size()
    and @handles() == before.handles()[..start] + empty_places(count) + before.handles()[end..]
}

// Whether an edit dropped just the references that its removed items made, and listed just the
// items that cite something that it changed.
pub spec fn Sequence.updates_references(self, before: Sequence<T>) -> Bool {
  @citations.keeps_references(before.citations)
    and @citations.lists_stale_citers(
      before.citations,
      before.tree.entries(),
      @tree.entries(),
      @scheme,
    )
}

// Whether this is `before` with `items` in place of start..end, and no other change, and whether
// the report covers those items and every label that changed, and no other label.
pub spec fn Sequence.follows_edit(
  self,
  before: Sequence<T>,
  start: Int,
  end: Int,
  items: [Item<T>],
  report: [Stretch],
) -> Bool {
  entries = @tree.entries()
  rest = start + items.size
  0 <= start <= end <= before.size()
    and @size() - rest == before.size() - end
    and identical(@scheme, before.scheme)
    and identical(entries[..start], before.tree.entries()[..start])
    and identical(entries[rest..], before.tree.entries()[end..])
    and changes.reports_changes(report, before.tree.entries(), entries, start, rest, @scheme)
    and @updates_references(before)
    and every index, item in items { stores(entries[start + index], item, @scheme) }
}

// Whether this is `before` with start..end moved to `to`, and no other change, and whether the
// report covers the moved items and every label that changed, and no other label.
pub spec fn Sequence.follows_move(
  self,
  before: Sequence<T>,
  start: Int,
  end: Int,
  to: Int,
  report: [Stretch],
) -> Bool {
  entries = @tree.entries()
  0 <= start <= end <= before.size()
    and 0 <= to <= before.size() - (end - start)
    and identical(@scheme, before.scheme)
    and identical(entries, moved_list(before.tree.entries(), start, end, to))
    and @handles() == moved_list(before.handles(), start, end, to)
    and @updates_references(before)
    and if start == end or to == start {
      report.is_empty()
    } else {
      changes.reports_move(report, before.tree.entries(), entries, start, end, to, @scheme)
    }
}

spec fn is_declared<T: Owned>(item: Item<T>, declared: Scheme) -> Bool {
  declared.has_level(item.counter, item.level)
}

spec fn stores<T: Owned>(stored: Entry<T>, item: Item<T>, declared: Scheme) -> Bool {
  declared.is_slot_of(stored.slot, item.counter, item.level)
    and stored.mark == item.mark
    and identical(stored.value, item.value)
}
