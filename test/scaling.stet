// Checks that calls don't scan, on documents whose shapes each depend on one way to skip items.
import numbering { Anchor, Counter, Item, Label, Sequence }
import ./documents { document, item, verify_found }
import ./timing { Pair, verify }

const counters: List<Counter> = [
  Counter { name: "clause", levels: 3 },
  Counter { name: "figure", within: Anchor { counter: "clause" } },
  Counter { name: "step", levels: 2, reset_by: [Anchor { counter: "clause", level: 2 }] },
]

fn check_scaling<E>(
  name: Str,
  build: fn(Int) -> Sequence<Int> fails E,
  call: fn(edit Sequence<Int>) fails E,
) {
  var pair = Pair.of(build)
  pair.check(name, call)
}

fn long_clause(size: Int) -> Sequence<Int> {
  head = [item("clause"), item("step"), item("figure")]
  document(counters, size, _ => [item("clause", 3)], head)
}

fn short_chapters(size: Int) -> Sequence<Int> {
  document(counters, size, _ => [item("clause"), item("clause", 2)])
}

// Numbers that were imported from another program are often a restart on every chapter.
fn imported_chapters(size: Int) -> Sequence<Int> {
  document(counters, size, index => [item("clause", 1, :restart(2 * index)), item("clause", 2)])
}

fn check_labels() {
  check_scaling("label the last item", short_chapters, (edit sequence) => {
    last = sequence.size() - 1
    verify(sequence.label(last) == Label { numbers: [sequence.size() / 2, 1] }, "the last label")
    verify(sequence.item(last).level == 2, "the last item")
  })
}

fn check_lookups() {
  check_scaling("find the only step", long_clause, (edit sequence) => {
    verify_found(sequence, "step", [1], [1])
  })

  check_scaling("find by the last number", long_clause, (edit sequence) => {
    verify_found(sequence, "clause", [1, 0, sequence.size() / 2], [sequence.size() / 2 + 2])
  })

  check_scaling("find by the first number", short_chapters, (edit sequence) => {
    verify_found(sequence, "clause", [sequence.size() / 4, 1], [sequence.size() / 2 - 1])
  })

  check_scaling("find among rising restarts", imported_chapters, (edit sequence) => {
    verify_found(sequence, "clause", [sequence.size() / 2, 1], [sequence.size() / 2 + 1])
  })
}

// The first chapter has 30 sections and the next three have 5, so there's no 3.10.
fn volume(level: Int) -> List<Item<Int>> {
  var items = [item("clause", level, :restart(1))] + List.filled(30, item("clause", level + 1))
  for _ in 0..3 {
    items += [item("clause", level)] + List.filled(5, item("clause", level + 1))
  }

  items
}

fn volumes(size: Int) -> Sequence<Int> { document(counters, size, _ => volume(1)) }

// The volumes are all in one part, so each label's first number comes from far before it.
fn volumes_in_a_part(size: Int) -> Sequence<Int> {
  document(counters, size, _ => volume(2), head: [item("clause")])
}

// The restarts are added afterward, one edit at a time.
fn edited_volumes(size: Int) -> Sequence<Int> {
  var sequence = document(counters, size, _ => [item("clause")] + volume(1)[1..])
  for position in 0..sequence.size() by 49 {
    _ = sequence.set(position, item("clause", 1, :restart(1)))
  }

  sequence
}

// A manual has 10 chapters of 8 sections, and so 80 runs of subsections. Only a chapter's first
// section has more than three, so there's no 2.2.5.
fn manuals(size: Int) -> Sequence<Int> {
  var items = List<Item<Int>>()
  for chapter in 0..10 {
    items.push(item("clause", 1, if chapter == 0 { :restart(1) } else { :next }))
    for section in 0..8 {
      items.push(item("clause", 2))
      items.grow_by(if section == 0 { 9 } else { 3 }, item("clause", 3))
    }
  }

  document(counters, size, _ => items)
}

// Each section has steps 10, 20 and 30, and then some clauses.
fn steps_by_tens(size: Int, clauses: Size) -> Sequence<Int> {
  steps = List.filled_by(3, index => item("step", 1, :restart(10 * (index + 1))))
  document(
    counters,
    size,
    _ => [item("clause", 2)] + steps + List.filled(clauses, item("clause", 3)),
  )
}

// Each section has steps 1, 1.1, 1.2, 2 and 2.1, with no restart.
fn substeps(size: Int) -> Sequence<Int> {
  steps = List.filled_by(5, index => item("step", if index % 3 == 0 { 1 } else { 2 }))
  document(counters, size, _ => [item("clause", 2)] + steps)
}

// No item bears these labels, though each of their numbers is in range all through the document.
fn check_lookups_among_repeats() {
  check_scaling("find among volumes", volumes, (edit sequence) => {
    verify_found(sequence, "clause", [3, 10], [])
  })

  check_scaling("find among volumes in a part", volumes_in_a_part, (edit sequence) => {
    verify_found(sequence, "clause", [1, 3, 10], [])
  })

  check_scaling("find among edited volumes", edited_volumes, (edit sequence) => {
    verify_found(sequence, "clause", [3, 10], [])
  })

  check_scaling("find among manuals", manuals, (edit sequence) => {
    verify_found(sequence, "clause", [2, 2, 5], [])
  })

  for clauses in [0, 2000] {
    name = "find between steps that {clauses} clauses follow"
    check_scaling(
      name,
      size => steps_by_tens(size, clauses),
      (edit sequence) => { verify_found(sequence, "step", [15], []) },
    )
  }

  check_scaling("find a step 0", substeps, (edit sequence) => {
    verify_found(sequence, "step", [0], [])
  })

  check_scaling("find among substeps", substeps, (edit sequence) => {
    verify_found(sequence, "step", [2, 2], [])
  })
}

// A roster mustn't grow with the document, or be made by walking it.
fn check_edits_among_restarts() {
  check_scaling("edit volumes", volumes, (edit sequence) => {
    insert_and_remove(edit sequence, 1, item("clause"))
  })

  check_scaling("edit imported chapters", imported_chapters, (edit sequence) => {
    insert_and_remove(edit sequence, 1, item("clause", 2))
  })

  check_scaling("restart a long clause", long_clause, (edit sequence) => {
    insert_and_remove(edit sequence, 1, item("clause", 3, :restart(1)))
  })
}

// Edits look forward for the first item that they renumber, and back for the last.
fn check_edits() {
  for halves, name in ["start", "middle", "end"] {
    check_scaling("edit the {name} of a long clause", long_clause, (edit sequence) => {
      insert_and_remove(edit sequence, halves, item("clause"))
    })

    check_scaling("edit the {name} of short chapters", short_chapters, (edit sequence) => {
      insert_and_remove(edit sequence, halves, item("clause", 2))
    })
  }
}

fn insert_and_remove(edit sequence: Sequence<Int>, halves: Int, added: Item<Int>) {
  // An odd position is just before a short chapter's section, which is then renumbered.
  position = min(sequence.size() * halves / 2 + 1, sequence.size() - 1)
  verify(not sequence.insert(position, added).is_empty(), "an insert is reported")
  _ = sequence.remove(position)
}

fn main() {
  check_labels()
  check_lookups()
  check_lookups_among_repeats()
  check_edits()
  check_edits_among_restarts()
}
