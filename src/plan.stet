// Works out where an edit leaves each entry, so that a splice, a set and a move can be treated
// alike.

// An edit of `size` entries, which takes out start..end and puts `count` entries in. The first of
// those then has the position `to`.
pub data Plan {
  size: Size,
  start: Size,
  end: Size,
  to: Size,
  count: Size,
  // Whether it puts in the same items that it takes out, so that they keep their handles.
  keeps_items: Bool,
}
  where start <= end <= size
    and to + end - start <= size
    and size + count - (end - start) <= Size.largest()
    and if keeps_items { count == end - start } else { to == start }

// A segment that an edit keeps together. It's at start..end before the edit, and then begins at
// `to`.
pub data Block { start: Size, end: Size, to: Size }

pub fn Plan.of_splice(size: Size, start: Size, end: Size, count: Size) -> Plan {
  Plan { size, start, end, to: start, count, keeps_items: false }
}

pub fn Plan.of_set(size: Size, position: Size) -> Plan {
  Plan { size, start: position, end: position + 1, to: position, count: 1, keeps_items: true }
}

pub fn Plan.of_move(size: Size, start: Size, end: Size, to: Size) -> Plan {
  Plan { size, start, end, to, count: end - start, keeps_items: true }
}

// Returns the entries that a move passes. Other edits pass none.
pub fn Plan.passed(self) -> Block {
  if @to > @start {
    Block { start: @end, end: @to + @end - @start, to: @start }
  } else {
    Block { start: @to, end: @start, to: @to + @count }
  }
}

// Returns the entries after all those that are taken out, put in or passed.
pub fn Plan.beyond(self) -> Block {
  others = max(@start, @to)
  Block { start: others + @end - @start, end: @size, to: others + @count }
}

// Returns where it ends after the edit.
pub fn Block.new_end(self) -> Size { @to + @end - @start }

// Whether a list has the size that the edit leaves, and is as it was apart from what's put in.
pub spec fn Plan.keeps<T: Exact>(self, before: [T], after: [T]) -> Bool {
  first = min(@start, @to)
  before.size == @size
    and after.size == @size + @count - (@end - @start)
    and identical(after[..first], before[..first])
    and every block in [@passed(), @beyond()] {
      identical(after[block.to..block.new_end()], before[block.start..block.end])
    }
}

// Where an entry that the edit didn't put in was before it.
pub spec fn Plan.position_before(self, position: Int) -> Int {
  among_others = if position < @to { position } else { position - @count }
  if among_others < @start { among_others } else { among_others + @end - @start }
}
