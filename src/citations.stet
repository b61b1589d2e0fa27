// Keeps a sequence's handles and references in step with its edits.

import ./handle { Handle }
import ./references { References }
import ./sparse { Handles }

pub type Citations {
  pub readonly handles: Handles = Handles.new(),
  pub readonly references: References = References.new(),
}

pub fn Citations.new() -> Citations { Citations {} }

pub fn Citations.give_handle(edit self, position: Size) -> Handle { @handles.give(position) }

// Neither item may be gone.
pub fn Citations.cite(edit self, citer: Handle, target: Handle) { @references.add(citer, target) }

pub fn Citations.withdraw(edit self, citer: Handle, target: Handle) {
  @references.remove(citer, target)
}

// Returns the positions of the items that cite any of these, in order.
pub fn Citations.citers(self, targets: [Handle]) -> List<Size> {
  var positions = @references.citers(targets)
    .map(citer => @handles.position_of(citer) else panic("a gone item cites nothing"))
  positions.sort()
  positions
}

// Follows an edit that put `count` new items in place of start..end.
pub fn Citations.follow_splice(edit self, start: Size, end: Size, count: Size) {
  for gone in @handles.splice(start, end, count) {
    for target in @references.targets(gone) { @withdraw(gone, target) }
    @references.break_those_to(gone)
  }
}

pub fn Citations.follow_move(edit self, start: Size, end: Size, to: Size) {
  @handles.move(start, end, to)
}
