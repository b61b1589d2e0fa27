// Numbers a short manual, edits it, and draws again only the rows that each edit reports.
import numbering { Anchor, Counter, Item, Label, Sequence, Stretch }

fn print_row(manual: Sequence<Text>, position: Int) {
  item = manual.item(position)
  label = manual.label(position).map(found => "{item.counter} {found}") else ""
  Console.print("  {position}  {label.pad_end(12)}{item.value}")
}

// A real display would also leave out the rows that are off the screen.
fn refresh(manual: Sequence<Text>, stretches: [Stretch]) {
  for stretch in stretches {
    for position in stretch.start..stretch.end {
      if manual.item(position).counter == stretch.counter { print_row(manual, position) }
    }
  }
}

fn main() {
  var manual = Sequence<Text>.new([
    Counter { name: "clause", levels: 3 },
    Counter { name: "figure", within: Anchor { counter: "clause" } },
    Counter { name: "step", reset_by: [Anchor { counter: "clause", level: 2 }] },
  ])

  _ = manual.splice(0, 0, [
    Item { counter: "clause", mark: :unnumbered, value: "Foreword" },
    Item { counter: "clause", value: "Assembly" },
    Item { counter: "clause", level: 2, value: "The frame" },
    Item { counter: "step", value: "Unfold the legs" },
    Item { counter: "figure", value: "The legs, unfolded" },
    Item { counter: "step", value: "Tighten the bolts" },
    Item { counter: "clause", level: 2, value: "The seat" },
    Item { counter: "step", value: "Slide it on" },
  ])

  Console.print("The manual:")
  for position in 0..manual.size() { print_row(manual, position) }

  Console.print("A new first clause renumbers the clauses and the figure, but no step:")
  renumbered = manual.insert(1, Item { counter: "clause", value: "Safety" })
  refresh(manual, renumbered)

  Console.print("A restart makes a second clause 1:")
  restarted = manual.push(Item { counter: "clause", mark: :restart(1), value: "Spare parts" })
  refresh(manual, restarted)

  Console.print("A lookup finds both:")
  for position in manual.find("clause", Label { numbers: [1] }) { print_row(manual, position) }
}
