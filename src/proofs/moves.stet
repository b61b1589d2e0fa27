part of changes

proof fn label_ignores_later_entries<T: Owned>(
  before: [Entry<T>],
  after: [Entry<T>],
  position: Int,
  scheme: Scheme,
) {
  require 0 <= position < min(before.size, after.size)
  require identical(before[..position + 1], after[..position + 1])
  claim counted_label(after, position, scheme) == counted_label(before, position, scheme)
}

proof fn gap_without_labels_is_tight<T: Owned>(
  near: [Stretch],
  far: [Stretch],
  index: Int,
  done: Int,
  entries: [Entry<T>],
  stale: [Bool],
  middle: Int,
  scheme: Scheme,
) {
  require 0 <= index < near.size, 0 <= done < far.size, near[index].counter == far[done].counter
  require reports_part(near, entries, stale, 0, middle, scheme)
  require reports_part(far, entries, stale, middle, entries.size, scheme)
  require not labels_any(entries, near[index].counter, near[index].end, far[done].start, scheme)
  claim Stretch { ..near[index], end: far[done].end }.is_tight(entries, stale, scheme)
}
