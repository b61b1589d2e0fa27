part of changes

pub proof fn label_ignores_later_entries<T: Owned>(
  before: [Entry<T>],
  after: [Entry<T>],
  position: Int,
  scheme: Scheme,
) {
  require 0 <= position < min(before.size, after.size)
  require identical(before[..position + 1], after[..position + 1])
  claim counted_label(after, position, scheme) == counted_label(before, position, scheme)
}
