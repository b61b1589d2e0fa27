// Checks that lookups don't scan a document whose restarts carry its numbering on past resets.
//
// Each document's parts have ten items.
import numbering { Anchor, Counter, Item, Sequence }
import ./documents { document, item, verify_found }
import ./timing { Pair }

const counters: List<Counter> = [
  Counter { name: "clause", levels: 2 },
  Counter { name: "step", levels: 2, reset_by: [Anchor { counter: "clause" }] },
  Counter { name: "note", reset_by: [Anchor { counter: "clause" }] },
]

// The steps run 1, 1.1, 1.2, 2 and so on, with three in each clause.
fn steps(index: Int) -> List<Item<Int>> {
  substeps = List.filled(2, item("step", 2))
  first = [item("step", 1, :restart(3 * index + 1))] + substeps
  other = [item("step")] + substeps
  [item("clause")] + first + other + other
}

// The notes run 10, 20, 30 and so on, with nine in each clause.
fn notes(index: Int) -> List<Item<Int>> {
  [item("clause")]
    + List.filled_by(9, offset => item("note", 1, :restart(10 * (9 * index + offset + 1))))
}

// The chapters are 1 and 2 in every volume, and the sections run on through them.
fn volume(index: Int) -> List<Item<Int>> {
  others = List.filled(3, item("clause", 2))
  first = [item("clause", 1, :restart(1)), item("clause", 2, :restart(8 * index + 1))] + others
  first + [item("clause"), item("clause", 2, :restart(8 * index + 5))] + others
}

fn check_steps() {
  var pair = Pair.of(size => document(counters, size, steps))
  pair.check("find an early step", (edit sequence) => verify_found(sequence, "step", [2, 1], [5]))
  pair.check("find no step", (edit sequence) => verify_found(sequence, "step", [2, 3], []))
  pair.check("find no step 0.1", (edit sequence) => verify_found(sequence, "step", [0, 1], []))
  pair.check("find the last step", (edit sequence) => {
    verify_found(sequence, "step", [sequence.size() / 10 * 3, 2], [sequence.size() - 1])
  })

  break_the_count(edit pair.small)
  break_the_count(edit pair.large)
  pair.check("find steps where the count is broken", (edit sequence) => {
    middle = sequence.size() / 2
    verify_found(sequence, "step", [2, 1], [5, middle + 5])
    verify_found(sequence, "step", [middle / 10 * 3 + 2, 1], [])
    verify_found(sequence, "step", [0, 1], [sequence.size() - 10])
  })
}

// The middle clause doesn't carry on, and the last one begins with a substep.
fn break_the_count(edit sequence: Sequence<Int>) {
  _ = sequence.set(sequence.size() / 2 + 1, item("step"))
  _ = sequence.insert(sequence.size() - 9, item("step", 2))
}

// Each clause's first step is a substep, 0.1, and every third clause's steps begin again at 1.
fn mixed_steps(index: Int) -> List<Item<Int>> {
  var items = steps(index)
  if index % 3 == 1 { items[1] = item("step") }
  [item("clause"), item("step", 2)] + items[1..9]
}

// Each of these labels' numbers is in range in every clause.
fn check_mixed_steps() {
  var pair = Pair.of(size => document(counters, size, mixed_steps))
  pair.check("find no step 0.2", (edit sequence) => verify_found(sequence, "step", [0, 2], []))
  pair.check("find no step 3.2", (edit sequence) => verify_found(sequence, "step", [3, 2], []))
  pair.check("find a carried step", (edit sequence) => verify_found(sequence, "step", [7, 1], [23]))
}

fn check_notes() {
  var pair = Pair.of(size => document(counters, size, notes))
  pair.check("find an early note", (edit sequence) => verify_found(sequence, "note", [20], [2]))
  pair.check("find no note", (edit sequence) => verify_found(sequence, "note", [25], []))
  pair.check("find the last note", (edit sequence) => {
    verify_found(sequence, "note", [sequence.size() * 9], [sequence.size() - 1])
  })
}

fn check_volumes() {
  var pair = Pair.of(size => document(counters, size, volume))
  pair.check("find a section", (edit sequence) => verify_found(sequence, "clause", [1, 2], [2]))
  pair.check("find no section", (edit sequence) => verify_found(sequence, "clause", [1, 5], []))
  pair.check("find the last section", (edit sequence) => {
    verify_found(sequence, "clause", [2, sequence.size() / 10 * 8], [sequence.size() - 1])
  })
}

fn main() {
  check_steps()
  check_mixed_steps()
  check_notes()
  check_volumes()
}
