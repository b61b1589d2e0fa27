// Stands for one item, wherever edits take it. A handle means something only in the sequence that
// gave it. Another sequence may take it for a gone item, or for any of its own.
//
// Handles are ordered by when they were first given, and not by where their items are.
pub type Handle { number: Size }

Handle is Equal, Ordered

pub fn numbered(number: Size) -> Handle { Handle { number } }

pub spec fn number_of(handle: Handle) -> Int { handle.number }
