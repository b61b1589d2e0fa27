// Builds and prints the small documents that the tests of the package's calls use.
import numbering { Anchor, Counter, Item, Label, Mark, Sequence, Stretch }

// Clauses have three levels, and figures are within the first.
pub const clauses_and_figures: List<Counter> = [
  Counter { name: "clause", levels: 3 },
  Counter { name: "figure", within: Anchor { counter: "clause" } },
]

pub fn clause(level: Int, value: Str = "a clause", mark: Mark = :next) -> Item<Text> {
  Item { counter: "clause", level, mark, value }
}

// Returns a first-level item of any counter.
pub fn item(counter: Str, value: Str = "an item", mark: Mark = :next) -> Item<Text> {
  Item { counter, mark, value }
}

pub fn sequence_of<T: Owned>(counters: [Counter], take items: List<Item<T>>) -> Sequence<T> {
  var sequence = Sequence<T>.new(counters)
  _ = sequence.splice(0, 0, items)
  sequence
}

pub fn stretch(counter: Str, start: Size, end: Size) -> Stretch { Stretch { counter, start, end } }

pub fn label_text(label: Label?) -> Text { label.map(found => "{found}") else "-" }

// Returns all the labels, as in "1 1.1 - 2".
pub fn labels_text<T: Owned>(sequence: Sequence<T>) -> Text {
  List.filled_by(sequence.size(), position => label_text(sequence.label(position))).join(" ")
}

pub fn find_text(sequence: Sequence<Text>, counter: Str, label: Str) -> List<Size> {
  sequence.find(counter, Label.parse(label) else panic("the test gives a label"))
}
