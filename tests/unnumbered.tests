// Cites the unnumbered paragraphs of a short contract.
import numbering { Anchor, Counter, Handle, Item, Label, Mark, Sequence }

fn clause(level: Int, value: Str, mark: Mark = :next) -> Item<Text> {
  Item { counter: "clause", level, mark, value }
}

fn figure(value: Str, mark: Mark = :next) -> Item<Text> { Item { counter: "figure", mark, value } }

fn contract() -> Sequence<Text> {
  var sequence = Sequence<Text>.new([
    Counter { name: "clause", levels: 3 },
    Counter { name: "figure", within: Anchor { counter: "clause" } },
  ])

  _ = sequence.splice(0, 0, [
    clause(1, "Preamble", :unnumbered),
    clause(1, "Scope"),
    figure("Logo", :unnumbered),
    clause(1, "Payment"),
    clause(2, "Fees"),
    clause(2, "Interest"),
    figure("Rates"),
    clause(3, "Proviso", :unnumbered),
    clause(1, "Note", :unnumbered),
    clause(1, "Ending"),
    figure("Key", :unnumbered),
  ])

  sequence
}

// This can't edit the sequence.
fn shown(sequence: Sequence<Text>, target: Handle) -> Text {
  sequence.reference_label(target).map(label => "{label}") else "-"
}

fn shown_at(edit sequence: Sequence<Text>, position: Int) -> Text {
  target = sequence.handle(position)
  shown(sequence, target)
}

test "a paragraph is cited by the clause before it, but doesn't bear that label" {
  var sequence = contract()
  expect shown_at(edit sequence, each(5, 7, 8)) == "2.2"
  expect sequence.label(7) is none and sequence.label(8) is none
  expect sequence.find("clause", Label { numbers: [2, 2] }) == [5]
}

test "there's no label to show before a counter's first numbered item" {
  var sequence = contract()
  expect shown_at(edit sequence, each(0, 2)) == "-"
}

test "another counter's item makes no difference, even if it resets this one" {
  var sequence = contract()
  expect shown_at(edit sequence, each(6, 10)) == "2.1"
}

test "a reference to a paragraph follows its clause's number" {
  var sequence = contract()
  proviso = sequence.handle(7)
  _ = sequence.insert(1, clause(1, "Parties"))
  expect shown(sequence, proviso) == "3.2" and shown_at(edit sequence, 11) == "3.1"
}

test "a paragraph is cited by the clause that it's moved to, until it has a label of its own" {
  var sequence = contract()
  proviso = sequence.handle(7)
  _ = sequence.move(7, 8, 2)
  expect shown(sequence, proviso) == "1" and shown_at(edit sequence, 8) == "2.2"
  _ = sequence.set(2, clause(2, "Proviso", :restart(7)))
  expect shown(sequence, proviso) == "1.7"
}

test "there's no label to show for an item that's gone" {
  var sequence = contract()
  proviso = sequence.handle(7)
  _ = sequence.remove(7)
  expect shown(sequence, proviso) == "-" and shown_at(edit sequence, 7) == "2.2"
}

// Preamble cites Proviso, and Scope cites Key.
fn citing_contract() -> Sequence<Text> {
  var sequence = contract()
  for (citer, target) in [(0, 7), (1, 10)] {
    sequence.cite(sequence.handle(citer), sequence.handle(target))
  }

  sequence
}

test "renumbering a clause redraws what cites a paragraph in it, even beyond the stretch" {
  var sequence = citing_contract()
  expect sequence.insert(4, clause(2, "Deposit")).map(stretch => stretch.end) == [7]
  expect shown_at(edit sequence, 8) == "2.3" and sequence.citers_to_redraw() == [0]
  _ = sequence.insert(2, clause(1, "Parties"))
  expect sequence.citers_to_redraw() == [0, 1]
}

test "putting a paragraph in another clause redraws what cites it, though nothing is renumbered" {
  var sequence = citing_contract()
  _ = sequence.insert(6, clause(3, "Late payment"))
  expect shown_at(edit sequence, 8) == "2.2.1" and sequence.citers_to_redraw() == [0]
  _ = sequence.move(6, 7, each(5, 9))
  expect sequence.citers_to_redraw() == [0]
}

test "a reference is redrawn when it loses its label, or gains one" {
  var sequence = citing_contract()
  expect sequence.remove(6) == []
  expect shown_at(edit sequence, 9) == "-" and sequence.citers_to_redraw() == [1]
  expect sequence.broken_citers() == []
  _ = sequence.set(2, figure("Logo"))
  expect shown_at(edit sequence, 9) == "1.1" and sequence.citers_to_redraw() == [1]
}

test "a reference to a paragraph isn't redrawn while it shows the same label" {
  var sequence = citing_contract()
  _ = sequence.splice(5, 6, [clause(2, "Penalties")])
  expect sequence.citers_to_redraw() == []
  _ = sequence.move(4, 5, 5)
  expect sequence.citers_to_redraw() == []
  _ = sequence.move(7, 8, 8)
  expect sequence.citers_to_redraw() == []
}

test "an item that loses its own label is still a change, even if it borrows the same one" {
  var sequence = citing_contract()
  for mark in [Mark.restart(2), Mark.unnumbered] {
    _ = sequence.set(7, clause(2, "Proviso", mark))
    expect shown_at(edit sequence, 7) == "2.2" and sequence.citers_to_redraw() == [0]
  }
}
