// Checks and times the calls on a million items. If any kind of call scanned from the start, its
// rounds would take minutes, and this would fail.
import numbering { Anchor, Counter, Item, Label, Sequence, Stretch }
import random
import ./timing { verify }

const chapters = 10_000
const sections = 33
const rounds = 20_000
const time_limit = 30s

// A chapter is its heading, and then a heading, a figure and a step for each section.
const chapter_size = 1 + 3 * sections

fn book() -> Sequence<Int> {
  var items = List<Item<Int>>()
  for chapter in 0..chapters {
    items.push(Item { counter: "clause", value: chapter })
    for section in 0..sections {
      items.push(Item { counter: "clause", level: 2, value: section })
      items.push(Item { counter: "figure", value: section })
      items.push(Item { counter: "step", value: section })
    }
  }

  var sequence = Sequence<Int>.new([
    Counter { name: "clause", levels: 6 },
    Counter { name: "figure", within: Anchor { counter: "clause" } },
    Counter { name: "step" },
  ])

  _ = sequence.splice(0, 0, items)
  sequence
}

// Runs many rounds, each with the position and the label of a random section.
fn time_rounds<E>(name: Str, round: fn(Int, Label) fails E) {
  var rng = random.new(1)
  start = Clock.monotonic()
  for _ in 0..rounds {
    chapter = rng.below(chapters)
    section = rng.below(sections)
    round(chapter * chapter_size + 1 + 3 * section, Label { numbers: [chapter + 1, section + 1] })
    verify(Clock.monotonic() - start < time_limit, "{name} is quick")
  }

  Console.print("{name}: {(Clock.monotonic() - start) / rounds}")
}

// A word processor may have a counter of nine levels for each of a document's lists.
fn check_many_counters() {
  counters = List.filled_by(1000, index => Counter { name: "list {index}", levels: 9 })
  var sequence = Sequence<Int>.new(counters)
  _ = sequence.splice(0, 0, counters.map(counter => Item { counter: counter.name, value: 0 }))
  verify(sequence.find("list 999", Label { numbers: [1] }) == [999], "find among many counters")
}

fn main() {
  check_many_counters()

  start = Clock.monotonic()
  var sequence = book()
  size = sequence.size()
  Console.print("load {size} items: {Clock.monotonic() - start}")

  time_rounds("label", (position, label) => verify(sequence.label(position) == label, "label"))
  time_rounds(
    "find",
    (position, label) => verify(sequence.find("clause", label) == [position], "find"),
  )

  time_rounds("insert and remove a first chapter", (_, _) => {
    added = sequence.insert(0, Item { counter: "clause", value: 0 })
    verify(added.map(stretch => stretch.end) == [size - 1, size], "the report of an insert")
    verify(sequence.remove(0).size == 2, "the report of a removal")
  })

  time_rounds("remove and put back a section", (position, label) => {
    section = sequence.item(position)
    _ = sequence.remove(position)
    end = label.numbers[0] * chapter_size - 2
    expected = Stretch { counter: "clause", start: position, end }
    verify(sequence.insert(position, section) == [expected], "the report of a section")
  })

  // Numbers that were imported from another program are often a restart on every chapter.
  for chapter in 0..chapters {
    heading = Item { counter: "clause", mark: :restart(chapter + 1), value: chapter }
    _ = sequence.set(chapter * chapter_size, heading)
  }

  time_rounds(
    "find among restarts",
    (position, label) => verify(sequence.find("clause", label) == [position], "find"),
  )
}
