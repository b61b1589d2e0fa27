// The terms that claims use for plain lists.

// Whether positions are in order, with none twice, and all before `end`.
pub spec fn is_rising_below(positions: [Size], end: Int) -> Bool {
  every later, position in positions {
    position < end and every earlier in 0..later { positions[earlier] < position }
  }
}

// The list with start..end moved, so that it begins at `to`.
pub spec fn moved_list<T: Exact>(rows: [T], start: Int, end: Int, to: Int) -> [T] {
  require 0 <= start <= end <= rows.size, 0 <= to <= rows.size - (end - start)

  others = rows[..start] + rows[end..]
  others[..to] + rows[start..end] + others[to..]
}

// Where the item at a position was, before that move.
pub spec fn position_before_move(position: Int, start: Int, end: Int, to: Int) -> Int {
  count = end - start
  if to <= position < to + count { return position - to + start }
  among_others = if position < to { position } else { position - count }
  if among_others < start { among_others } else { among_others + count }
}
