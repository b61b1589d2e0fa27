part of lenders

// The position of a counter's first numbered entry in from..end, or else `end`.
spec fn lender_from<T: Owned>(
  entries: [Entry<T>],
  counter: Str,
  from: Int,
  end: Int,
  scheme: Scheme,
) -> Int {
  decreases end - from
  claim result == end or (from <= result < end and is_lender(entries, result, counter, scheme))
  claim every position in from..result { not is_lender(entries, position, counter, scheme) }

  if from >= end { return end }
  if is_lender(entries, from, counter, scheme) { return from }
  lender_from(entries, counter, from + 1, end, scheme)
}

// Whether these are what a block of `before` borrowed.
pub spec fn Loans.are_of<T: Owned>(self, block: Block, before: [Entry<T>], scheme: Scheme) -> Bool {
  @start == block.to
    and @end == block.to + block.end - block.start
    and every counter, old_label in @old_labels {
      old_label == lent_label(before, counter, block.start, scheme)
    }
}

pub spec fn Loans.has_noted(self, counter: Str) -> Bool { @old_labels.has(counter) }

// Whether a position borrows from before the block, where the counter's last label has changed.
spec fn Loans.changes_head<T: Owned>(
  self,
  counter: Str,
  position: Int,
  entries: [Entry<T>],
  scheme: Scheme,
) -> Bool {
  @old_labels.get(counter) is some(old_label)
    and old_label != lent_label(entries, counter, @start, scheme)
    and @start <= position < lender_from(entries, counter, @start, @end, scheme)
}

// Whether a position's lender is in both the block and the report.
spec fn Loans.changes_lender<T: Owned>(
  self,
  counter: Str,
  position: Int,
  report: [Stretch],
  entries: [Entry<T>],
  scheme: Scheme,
) -> Bool {
  @has_noted(counter) and any stretch in report {
    stretch.counter == counter
      and lender_from(entries, counter, max(stretch.start, @start), @end, scheme) <= position
      and position < lender_from(entries, counter, max(stretch.end, @start), @end, scheme)
  }
}

// Whether the stretches cover just those two kinds of position.
pub spec fn Loans.has_changes<T: Owned>(
  self,
  stretches: [Stretch],
  report: [Stretch],
  entries: [Entry<T>],
  scheme: Scheme,
) -> Bool {
  opaque

  every counter: Text {
    every position in 0..entries.size {
      covers_range(stretches, counter, position, position + 1)
        == (@changes_head(counter, position, entries, scheme)
          or @changes_lender(counter, position, report, entries, scheme))
    }
  }
}

// A numbered entry is its own lender.
pub proof fn shows_own_label<T: Owned>(entries: [Entry<T>], position: Int, scheme: Scheme) {
  require 0 <= position < entries.size
  claim if entries[position].mark is not :unnumbered
      and entries[position].slot < scheme.slots.size {
    cited_label(entries, position, scheme) == counted_label(entries, position, scheme)
  }
}

pub proof fn cited_label_ignores_later_entries<T: Owned>(
  before: [Entry<T>],
  after: [Entry<T>],
  position: Int,
  scheme: Scheme,
) {
  require 0 <= position < min(before.size, after.size)
  require identical(before[..position + 1], after[..position + 1])
  claim cited_label(after, position, scheme) == cited_label(before, position, scheme)

  if after.get(position)?.counter(scheme) is some(counter) {
    block_keeps_lender(before, after, 0, 0, position + 1, counter, scheme)
  }
}

// The last lender in the first `count` entries of a block is the same entry wherever the block is.
proof fn block_keeps_lender<T: Owned>(
  before: [Entry<T>],
  after: [Entry<T>],
  start: Int,
  to: Int,
  count: Int,
  counter: Str,
  scheme: Scheme,
) {
  require count >= 0, 0 <= start <= before.size - count, 0 <= to <= after.size - count
  require identical(before[start..start + count], after[to..to + count])

  spec was = lender_before(before, counter, start + count, scheme)
  spec now = lender_before(after, counter, to + count, scheme)
  claim if now is some(lender) and lender >= to {
    was == lender - to + start
  } else {
    was == lender_before(before, counter, start, scheme)
      and now == lender_before(after, counter, to, scheme)
  }

  if count > 0 {
    block_keeps_lender(before, after, start, to, count - 1, counter, scheme)
  }
}

pub proof fn changes_stay_in_block<T: Owned>(
  loans: Loans,
  stretches: [Stretch],
  report: [Stretch],
  entries: [Entry<T>],
  counter: Text,
  position: Int,
  scheme: Scheme,
) {
  require loans.has_changes(stretches, report, entries, scheme), 0 <= position < entries.size
  claim if covers_range(stretches, counter, position, position + 1) {
    loans.start <= position < loans.end
  }
}

// A block's changes cover one of its positions just if the label that's lent there has changed.
pub proof fn changes_are_exact<T: Owned>(
  loans: Loans,
  stretches: [Stretch],
  report: [Stretch],
  before: [Entry<T>],
  after: [Entry<T>],
  stale: [Bool],
  block: Block,
  counter: Text,
  position: Int,
  scheme: Scheme,
) {
  spec start = block.start
  spec end = block.end
  spec to = block.to

  require loans.are_of(block, before, scheme), loans.has_changes(stretches, report, after, scheme)
  require History { before, start: to, end: start, stale }.led_to(
    after,
    to,
    to + end - start,
    scheme,
  )
  require changes.reports_part(report, after, stale, 0, after.size, scheme)
  require loans.has_noted(counter), to <= position < to + end - start

  claim covers_range(stretches, counter, position, position + 1)
    == (lent_label(after, counter, position + 1, scheme)
      != lent_label(before, counter, position - to + start + 1, scheme))

  // Its lender is either the same entry of the block as it was, or the last one before the block.
  block_keeps_lender(before, after, start, to, position + 1 - to, counter, scheme)
  if lender_before(after, counter, position + 1, scheme) is some(lender) and lender >= to {
    prove loans.changes_lender(counter, position, report, after, scheme)
      == covers_range(report, counter, lender, lender + 1)
  }
}
