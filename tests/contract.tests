// Edits a short contract that has cross-references.
import numbering { Gone, NoRoom, Sequence }
import ./helpers { clause, clauses_and_figures, item, label_text, sequence_of, stretch }

fn contract() -> Sequence<Text> {
  var sequence = sequence_of(clauses_and_figures, [
    clause(1, "Scope"),
    clause(1, "Payment"),
    clause(2, "Fees"),
    item("figure", "Rates"),
    clause(2, "Interest"),
    clause(1, "Ending"),
    clause(2, "Notice"),
    clause(1, "Law"),
  ])

  for (citer, target) in [(0, 4), (6, 3), (6, 0), (7, 5)] {
    sequence.cite(sequence.handle(citer), sequence.handle(target))
  }

  sequence
}

fn row(sequence: Sequence<Text>, position: Int) -> Text {
  "{sequence.item(position).value} {label_text(sequence.label(position))}"
}

fn rows(sequence: Sequence<Text>) -> Text {
  List.filled_by(sequence.size(), position => row(sequence, position)).join(", ")
}

test "an insert redraws what cites a renumbered clause, and not a figure that only shifted" {
  var sequence = contract()
  interest = sequence.handle(4)
  expect sequence.insert(2, clause(2, "Deposit")) == [stretch("clause", 2, 6)]
  expect sequence.position(interest) == 5 and row(sequence, 5) == "Interest 2.3"
  expect sequence.citers_to_redraw() == [0] and row(sequence, 4) == "Rates 2.1"
}

test "moved items keep their handles and references" {
  var sequence = contract()
  scope = sequence.handle(0)
  notice = sequence.handle(6)
  expect sequence.move(5, 7, 1) == [stretch("clause", 1, 7), stretch("figure", 5, 6)]
  expect rows(sequence)
    == "Scope 1, Ending 2, Notice 2.1, Payment 3, Fees 3.1, Rates 3.1, Interest 3.2, Law 4"
  expect sequence.citers_to_redraw() == [0, 2, 7]
  expect sequence.position(notice) == 2 and sequence.citers(scope) == [2]
}

test "a move leaves out the unchanged labels that it passes" {
  var sequence = contract()
  expect sequence.move(2, 3, 6) == [stretch("clause", 3, 4), stretch("clause", 6, 7)]
  expect row(sequence, 3) == "Interest 2.1" and row(sequence, 6) == "Fees 3.2"
  expect sequence.citers_to_redraw() == [0]
}

test "a moved item is new for stretches, but not for references" {
  var sequence = contract()
  expect sequence.move(5, 7, 7) fails NoRoom { .. }
  expect sequence.move(5, 7, 5) == [] and sequence.citers_to_redraw() == []
  expect sequence.move(3, 4, 4) == [stretch("figure", 4, 5)]
  expect row(sequence, 4) == "Rates 2.1" and sequence.citers_to_redraw() == []
}

test "a reference to a removed item stays broken, even if one like it is put back" {
  var sequence = contract()
  interest = sequence.handle(4)
  expect sequence.remove(4) == []
  expect sequence.citers_to_redraw() == [0] and sequence.broken_citers() == [0]

  _ = sequence.insert(4, clause(2, "Interest"))
  expect sequence.handle(4) != interest and sequence.position(interest) is none
  expect sequence.citers_to_redraw() == [] and sequence.broken_citers() == [0]
  expect sequence.cite(sequence.handle(7), interest) fails Gone { handle: interest }

  sequence.withdraw(sequence.handle(0), interest)
  expect sequence.broken_citers() == []
}

test "new words redraw no citing item, but a lost label does" {
  var sequence = contract()
  interest = sequence.handle(4)
  expect sequence.set(4, clause(2, "Late interest")) == [stretch("clause", 4, 5)]
  expect sequence.position(interest) == 4 and sequence.citers_to_redraw() == []

  _ = sequence.set(4, clause(2, "Late interest", :unnumbered))
  expect sequence.citers_to_redraw() == [0] and sequence.broken_citers() == []
}

test "another counter redraws a citing item, even if the label is the same" {
  var sequence = contract()
  expect sequence.set(3, clause(2, "Rates", :restart(1))) == [stretch("clause", 3, 4)]
  expect row(sequence, 3) == "Rates 2.1" and sequence.citers_to_redraw() == [6]
}

test "an unnumbered target changes with its clause or its counter, or by gaining a label" {
  var sequence = contract()
  _ = sequence.set(4, clause(2, "Interest", :unnumbered))
  _ = sequence.insert(2, clause(2, "Deposit"))
  expect sequence.citers_to_redraw() == [0]
  _ = sequence.set(5, clause(3, "Late interest", :unnumbered))
  expect sequence.citers_to_redraw() == []
  _ = sequence.set(5, item("figure", "Interest", :unnumbered))
  expect sequence.citers_to_redraw() == [0]
  _ = sequence.set(5, item("figure", "Interest"))
  expect sequence.citers_to_redraw() == [0]
  _ = sequence.remove(4)
  expect sequence.citers_to_redraw() == [0, 6]
}

test "the items to redraw are those of the latest edit that wasn't refused" {
  var sequence = contract()
  _ = sequence.remove(4)
  expect sequence.move(0, 9, 0) fails _
  expect sequence.set(0, clause(4, "Scope")) fails _
  sequence.cite(sequence.handle(1), sequence.handle(2))
  expect sequence.citers_to_redraw() == [0]

  _ = if each(true, false) { sequence.move(1, 2, 1) } else { sequence.splice(1, 1, []) }
  expect sequence.citers_to_redraw() == []
}

test "an item that cites itself is redrawn even if it withdraws, but not once it's removed" {
  var sequence = sequence_of(clauses_and_figures, [clause(1, "Scope"), clause(1, "Payment")])
  payment = sequence.handle(1)
  sequence.cite(payment, payment)
  _ = sequence.insert(0, clause(1))
  expect sequence.citers_to_redraw() == [2]

  sequence.withdraw(payment, payment)
  expect sequence.citers_to_redraw() == [2] and sequence.citers(payment) == []

  sequence.cite(payment, payment)
  _ = sequence.remove(2)
  expect sequence.citers_to_redraw() == [] and sequence.broken_citers() == []
}

test "no edit reorders what an item cites, since that wouldn't be redrawn" {
  var sequence = contract()
  notice = sequence.handle(6)
  targets = sequence.targets(notice)
  _ = sequence.move(3, 4, 0)
  _ = sequence.set(1, clause(2, "Scope"))
  _ = sequence.remove(0)
  expect sequence.targets(notice) == targets and targets.size == 2
}
