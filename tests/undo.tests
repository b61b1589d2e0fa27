// Goes back to saved copies, and forward again.
import numbering { Counter, Gone, Sequence }
import ./helpers { clause, clauses_and_figures, item, labels_text, sequence_of }

fn three_clauses() -> Sequence<Text> {
  items = [clause(1, "Scope"), clause(1, "Payment"), clause(1, "Ending")]
  sequence_of([Counter { name: "clause" }], items)
}

test "a handle that was given since a copy was saved leads to no other item after going back" {
  var book = three_clauses()
  saved = copy book
  payment = book.handle(1)
  book.restore(saved)
  ending = book.handle(2)
  expect payment != ending and book.position(ending) == 2
  expect book.position(payment) is none and book.reference_label(payment) is none
}

test "going back and forward brings back just the handles and references that each copy had" {
  var book = three_clauses()
  ending = book.handle(2)
  book.cite(book.handle(0), ending)
  first = copy book
  _ = book.remove(2)
  _ = book.push(clause(1, "Notice"))
  notice = book.handle(2)
  second = copy book

  book.restore(first)
  expect book.position(ending) == 2 and book.reference_label(ending)?.numbers == [3]
  expect book.broken_citers() == [] and book.position(notice) is none

  _ = book.push(clause(1, "Law"))
  law = book.handle(3)
  expect book.position(notice) is none
  expect book.cite(law, notice) fails Gone { handle: notice }

  book.restore(second)
  expect book.position(notice) == 2 and book.broken_citers() == [0]
  expect book.position(ending) is none and book.position(law) is none

  _ = book.push(clause(1, "Annex"))
  expect book.handle(3) != law and book.position(law) is none
}

test "the items to redraw are the copy's, and later handles still sort last" {
  var book = three_clauses()
  book.cite(book.handle(0), book.handle(2))
  _ = book.insert(0, clause(1, "Terms"))
  saved = copy book
  _ = book.push(clause(1, "Law"))
  law = book.handle(4)
  book.restore(saved)
  expect book.citers_to_redraw() == [1] and book.handle(0) > law
}

test "restoring one copy twice gives an item a new handle each time" {
  var book = sequence_of(clauses_and_figures, [clause(1, "Scope"), clause(1, "Payment")])
  scope = book.handle(0)
  saved = copy book
  var payments = List.filled(1, book.handle(1))
  for _ in 0..2 {
    book.restore(saved)
    payments.push(book.handle(1))
  }

  expect Set.of(payments).size == 3
  expect payments.map(payment => book.position(payment)) == [none, none, 1]
  expect book.position(scope) == 0
}

test "an unrelated sequence is restored with its counters" {
  var book = sequence_of([Counter { name: "clause" }], [clause(1)])
  handle = book.handle(0)
  book.restore(sequence_of([Counter { name: "step" }], [item("step"), item("step")]))
  expect labels_text(book) == "1 2" and book.position(handle) is none
  expect book.push(clause(1)) fails :unknown_counter("clause")
  _ = book.push(item("step"))
  expect labels_text(book) == "1 2 3"
}
