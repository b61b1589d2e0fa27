// Cites the unnumbered paragraphs of a short contract.
import numbering { Handle, Label, Mark, Sequence }
import ./helpers { clause, clauses_and_figures, item, label_text, sequence_of }

fn with_paragraphs() -> Sequence<Text> {
  sequence_of(clauses_and_figures, [
    clause(1, "Preamble", :unnumbered),
    clause(1, "Scope"),
    item("figure", "Logo", :unnumbered),
    clause(1, "Payment"),
    clause(2, "Fees"),
    clause(2, "Interest"),
    item("figure", "Rates"),
    clause(3, "Proviso", :unnumbered),
    clause(1, "Note", :unnumbered),
    clause(1, "Ending"),
    item("figure", "Key", :unnumbered),
  ])
}

// This can't edit the sequence.
fn reference_text(sequence: Sequence<Text>, target: Handle) -> Text {
  label_text(sequence.reference_label(target))
}

fn reference_at(edit sequence: Sequence<Text>, position: Int) -> Text {
  target = sequence.handle(position)
  reference_text(sequence, target)
}

test "a paragraph is cited by the clause before it, but doesn't bear that label" {
  var sequence = with_paragraphs()
  expect reference_at(edit sequence, each(5, 7, 8)) == "2.2"
  expect sequence.label(7) is none and sequence.label(8) is none
  expect sequence.find("clause", Label { numbers: [2, 2] }) == [5]
}

test "there's no label to show before a counter's first numbered item" {
  var sequence = with_paragraphs()
  expect reference_at(edit sequence, each(0, 2)) == "-"
}

test "another counter's item makes no difference, even if it resets this one" {
  var sequence = with_paragraphs()
  expect reference_at(edit sequence, each(6, 10)) == "2.1"
}

test "a reference to a paragraph follows its clause's number" {
  var sequence = with_paragraphs()
  proviso = sequence.handle(7)
  _ = sequence.insert(1, clause(1, "Parties"))
  expect reference_text(sequence, proviso) == "3.2" and reference_at(edit sequence, 11) == "3.1"
}

test "a paragraph is cited by the clause that it's moved to, until it has a label of its own" {
  var sequence = with_paragraphs()
  proviso = sequence.handle(7)
  _ = sequence.move(7, 8, 2)
  expect reference_text(sequence, proviso) == "1" and reference_at(edit sequence, 8) == "2.2"
  _ = sequence.set(2, clause(2, "Proviso", :restart(7)))
  expect reference_text(sequence, proviso) == "1.7"
}

test "there's no label to show for an item that's gone" {
  var sequence = with_paragraphs()
  proviso = sequence.handle(7)
  _ = sequence.remove(7)
  expect reference_text(sequence, proviso) == "-" and reference_at(edit sequence, 7) == "2.2"
}

// Preamble cites Proviso, and Scope cites Key.
fn citing_paragraphs() -> Sequence<Text> {
  var sequence = with_paragraphs()
  for (citer, target) in [(0, 7), (1, 10)] {
    sequence.cite(sequence.handle(citer), sequence.handle(target))
  }

  sequence
}

test "renumbering a clause redraws what cites a paragraph in it, even beyond the stretch" {
  var sequence = citing_paragraphs()
  expect sequence.insert(4, clause(2, "Deposit")).map(stretch => stretch.end) == [7]
  expect reference_at(edit sequence, 8) == "2.3" and sequence.citers_to_redraw() == [0]
  _ = sequence.insert(2, clause(1, "Parties"))
  expect sequence.citers_to_redraw() == [0, 1]
}

test "putting a paragraph in another clause redraws what cites it, though nothing is renumbered" {
  var sequence = citing_paragraphs()
  _ = sequence.insert(6, clause(3, "Late payment"))
  expect reference_at(edit sequence, 8) == "2.2.1" and sequence.citers_to_redraw() == [0]
  _ = sequence.move(6, 7, each(5, 9))
  expect sequence.citers_to_redraw() == [0]
}

test "a reference is redrawn when it loses its label, or gains one" {
  var sequence = citing_paragraphs()
  expect sequence.remove(6) == []
  expect reference_at(edit sequence, 9) == "-" and sequence.citers_to_redraw() == [1]
  expect sequence.broken_citers() == []
  _ = sequence.set(2, item("figure", "Logo"))
  expect reference_at(edit sequence, 9) == "1.1" and sequence.citers_to_redraw() == [1]
}

test "a reference to a paragraph isn't redrawn while it shows the same label" {
  var sequence = citing_paragraphs()
  _ = sequence.splice(5, 6, [clause(2, "Penalties")])
  expect sequence.citers_to_redraw() == []
  _ = sequence.move(4, 5, 5)
  expect sequence.citers_to_redraw() == []
  _ = sequence.move(7, 8, 8)
  expect sequence.citers_to_redraw() == []
}

test "an item that loses its own label is still a change, even if it borrows the same one" {
  var sequence = citing_paragraphs()
  for mark in [Mark.restart(2), Mark.unnumbered] {
    _ = sequence.set(7, clause(2, "Proviso", mark))
    expect reference_at(edit sequence, 7) == "2.2" and sequence.citers_to_redraw() == [0]
  }
}
