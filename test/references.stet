// Checks that handles, references and moves don't scan, or visit references that they don't affect.
import numbering { Counter, Item, Sequence }
import ./documents { document, item }
import ./timing { Pair, large_size, verify }

// Returns first-level clauses, with `other` at every tenth position.
fn clauses_with(size: Int, other: Item<Int>) -> Sequence<Int> {
  counters = [Counter { name: "clause", levels: 3 }, Counter { name: "table" }]
  document(counters, size, position => [if position % 10 == 5 { other } else { item("clause") }])
}

fn cite(edit sequence: Sequence<Int>, citer: Int, target: Int) {
  sequence.cite(sequence.handle(citer), sequence.handle(target))
}

// The last tenth of the clauses cite the first, and the first cites the last.
fn citing_the_first(size: Int) -> Sequence<Int> {
  var sequence = clauses_with(size, item("clause"))
  for position in size - size / 10..size { cite(edit sequence, position, 0) }
  cite(edit sequence, 0, size - 1)
  sequence
}

// Each of the other items is cited by the clause before it.
fn citing_others(size: Int, other: Item<Int>) -> Sequence<Int> {
  var sequence = clauses_with(size, other)
  for position in 5..size by 10 { cite(edit sequence, position - 1, position) }
  sequence
}

// Every tenth clause was once cited. Each reference was withdrawn, or its citer was replaced.
fn once_cited(size: Int) -> Sequence<Int> {
  var sequence = citing_others(size, item("clause"))
  for position in 5..size by 10 {
    if position % 20 == 5 {
      sequence.withdraw(sequence.handle(position - 1), sequence.handle(position))
    } else {
      _ = sequence.splice(position - 1, position, [item("clause")])
    }
  }

  sequence
}

// Two clauses, and then unnumbered ones to the end. The first cites every tenth of those.
fn citing_paragraphs(size: Int) -> Sequence<Int> {
  var sequence = clauses_with(2, item("clause"))
  _ = sequence.splice(2, 2, List.filled(size - 2, item("clause", 2, :unnumbered)))
  for position in 5..size by 10 { cite(edit sequence, 0, position) }
  sequence
}

fn check_a_much_cited_clause() {
  var pair = Pair.of(citing_the_first)
  pair.check("renumber its citers", (edit sequence) => {
    size = sequence.size()
    last = sequence.handle(size - 1)
    _ = sequence.insert(1, item("clause"))
    verify(sequence.citers_to_redraw() == [0], "only the first clause is redrawn")
    verify(sequence.position(last) == size, "the last clause's handle follows it")
    _ = sequence.remove(1)
  })

  pair.check("reword it", (edit sequence) => {
    _ = sequence.set(0, item("clause"))
    verify(sequence.citers_to_redraw() == [], "new words redraw no citer")
  })

  pair.check("cite it, list and withdraw", (edit sequence) => {
    first = sequence.handle(0)
    middle = sequence.handle(sequence.size() / 2)
    sequence.cite(middle, first)
    sequence.cite(first, middle)
    verify(sequence.targets(middle) == [first] and sequence.citers(middle) == [0], "the lists")
    sequence.withdraw(middle, first)
    sequence.withdraw(first, middle)
  })

  pair.check("break a reference and list it", (edit sequence) => {
    citer = sequence.size() - 2
    _ = sequence.push(item("clause"))
    target = sequence.handle(citer + 2)
    cite(edit sequence, citer, citer + 2)
    cite(edit sequence, citer + 2, 0)
    _ = sequence.remove(citer + 2)
    verify(sequence.broken_citers() == [citer], "the broken reference is listed")
    sequence.withdraw(sequence.handle(citer), target)
  })

  _ = pair.small.set(0, item("table"))
  _ = pair.large.set(0, item("table"))
  pair.check("move it, with the same label", (edit sequence) => move_far_and_back(edit sequence))
}

fn check_a_long_clause() {
  var pair = Pair.of(citing_paragraphs)
  pair.check("label a reference to a far paragraph", (edit sequence) => {
    last = sequence.handle(sequence.size() - 1)
    verify(sequence.reference_label(last)?.numbers == [2], "a paragraph borrows its clause's label")
  })

  pair.check("reword, replace and swap their clause", (edit sequence) => {
    _ = sequence.set(1, item("clause"))
    verify(sequence.citers_to_redraw() == [], "new words redraw no citer")
    _ = sequence.splice(1, 2, [item("clause")])
    verify(sequence.citers_to_redraw() == [], "a new clause 2 redraws no citer")
    for _ in 0..2 {
      _ = sequence.move(0, 1, 1)
      verify(sequence.citers_to_redraw() == [], "another clause 2 redraws no citer")
    }

    verify(sequence.citers(sequence.handle(5)) == [0], "the paragraphs are still cited")
  })

  pair.check("move a cited paragraph past the others", (edit sequence) => {
    last = sequence.size() - 1
    for (from, to) in [(5, last), (last, 5)] {
      _ = sequence.move(from, from + 1, to)
      verify(sequence.citers_to_redraw() == [], "a move within a clause redraws no citer")
    }
  })

  pair.check("give the last of them another clause", (edit sequence) => {
    position = sequence.size() - 10
    _ = sequence.insert(position, item("clause"))
    verify(sequence.citers_to_redraw() == [0], "the last cited paragraph's citer is redrawn")
    _ = sequence.remove(position)
  })
}

// These are within the stretches of edits that don't change them.
fn check_unaffected_references(name: Str, take pair: Pair) {
  pair.check("insert above {name}", (edit sequence) => {
    _ = sequence.insert(0, item("clause"))
    verify(sequence.citers_to_redraw() == [], "an insert redraws no citer")
    _ = sequence.remove(0)
  })

  pair.check("move past {name}", (edit sequence) => move_far_and_back(edit sequence))
}

fn move_far_and_back(edit sequence: Sequence<Int>) {
  last = sequence.size() - 1
  for (from, to) in [(0, last), (last, 0)] {
    verify(sequence.move(from, from + 1, to).size == 1, "a move reports one stretch")
    verify(sequence.citers_to_redraw() == [], "a move redraws no citer")
  }
}

fn check_renumbered_headings() {
  var sequence = citing_others(large_size, item("clause", 1, :unnumbered))
  time("insert above cited headings", () => { _ = sequence.insert(0, item("clause")) })
  verify(sequence.citers_to_redraw().size == large_size / 10, "an insert redraws their citers")
  time("move past cited headings", () => { _ = sequence.move(0, 1, large_size) })
  verify(sequence.citers_to_redraw().size == large_size / 10, "a move redraws their citers")
}

// Makes each edit as large as it can be. Any that took quadratic time would never finish.
fn check_the_largest_edits() {
  var sequence = clauses_with(large_size, item("clause"))
  time("cite a million items", () => {
    for position in 0..large_size { cite(edit sequence, position, large_size - 1 - position) }
  })

  time("renumber them", () => { _ = sequence.insert(0, item("clause")) })
  verify(sequence.citers_to_redraw().size == large_size, "every citer is redrawn")
  time("move them", () => { _ = sequence.move(1, large_size + 1, 0) })
  verify(sequence.citers_to_redraw().size == large_size, "every moved citer is redrawn")
  saved = copy sequence
  time("remove half", () => { _ = sequence.splice(0, large_size / 2, []) })
  verify(sequence.broken_citers().size == large_size / 2, "the other half's references are broken")
  time("undo that", () => sequence.restore(saved))
  verify(sequence.broken_citers() == [], "going back mends them")
}

fn time<E>(name: Str, call: fn() fails E) {
  start = Clock.monotonic()
  call()
  Console.print("{name}: {Clock.monotonic() - start}")
}

fn main() {
  check_a_much_cited_clause()
  check_a_long_clause()
  check_unaffected_references("cited tables", Pair.of(size => citing_others(size, item("table"))))
  unnumbered = item("table", 1, :unnumbered)
  check_unaffected_references("unnumbered tables", Pair.of(size => citing_others(size, unnumbered)))
  check_unaffected_references("clauses that were cited", Pair.of(once_cited))
  check_renumbered_headings()
  check_the_largest_edits()
}
