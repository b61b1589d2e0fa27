part of changes

proof fn label_ignores_later_entries<T: Owned>(
  before: [Entry<T>],
  after: [Entry<T>],
  position: Int,
  scheme: Scheme,
) {
  require 0 <= position < min(before.size, after.size)
  require identical(before[..position + 1], after[..position + 1])
  claim counted_label(after, position, scheme) == counted_label(before, position, scheme)
}

pub proof fn move_keeps_two_blocks<T: Owned>(
  before: [Entry<T>],
  after: [Entry<T>],
  start: Int,
  end: Int,
  to: Int,
  scheme: Scheme,
) {
  require 0 <= start <= end <= before.size, 0 <= to <= before.size - (end - start)
  require identical(after, moved_list(before, start, end, to))

  spec stale = stale_flags_of_move(before, after, start, end, to, scheme)
  spec moved_end = to + end - start
  spec beyond = max(end, moved_end)
  claim History { before, start: beyond, end: beyond, stale }.led_to(
    after, beyond, after.size, scheme,
  )
  claim if to > start {
    History { before, start, end, stale }.led_to(after, start, to, scheme)
  } else {
    History { before, start: moved_end, end: to, stale }.led_to(after, moved_end, end, scheme)
  }
}
