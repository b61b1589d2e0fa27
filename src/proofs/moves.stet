part of changes

proof fn label_ignores_later_entries<T: Owned>(
  before: [Entry<T>],
  after: [Entry<T>],
  position: Int,
  scheme: Scheme,
) {
  require 0 <= position < min(before.size, after.size)
  require identical(before[..position + 1], after[..position + 1])
  claim counted_label(after, position, scheme) == counted_label(before, position, scheme)
}

// The flags that an edit's stretches report.
pub spec fn stale_flags_of<T: Owned>(
  plan: Plan,
  before: [Entry<T>],
  after: [Entry<T>],
  scheme: Scheme,
) -> [Bool] {
  if plan.to == plan.start {
    stale_flags(before, after, plan.start, plan.start + plan.count, scheme)
  } else {
    stale_flags_of_move(before, after, plan.start, plan.end, plan.to, scheme)
  }
}

pub proof fn edit_keeps_two_blocks<T: Owned>(
  plan: Plan,
  before: [Entry<T>],
  after: [Entry<T>],
  scheme: Scheme,
) {
  require plan.keeps(before, after)

  spec stale = stale_flags_of(plan, before, after, scheme)
  claim every block in [plan.passed(), plan.beyond()] {
    History { before, start: block.to, end: block.start, stale }.led_to(
      after,
      block.to,
      block.new_end(),
      scheme,
    )
  }
}
