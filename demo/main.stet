// Numbers a short manual that has cross-references, edits it, and draws again only the rows that
// each edit reports.
import numbering { Anchor, Counter, Handle, Item, Label, Sequence, Stretch }

fn label_text(manual: Sequence<Text>, position: Int) -> Text? {
  "{manual.item(position).counter} {try manual.label(position)}"
}

fn reference_text(manual: Sequence<Text>, target: Handle) -> Text? {
  "{manual.item(try manual.position(target)).counter} {try manual.reference_label(target)}"
}

fn print_row(edit manual: Sequence<Text>, position: Int) {
  var words = manual.item(position).value
  for target in manual.targets(manual.handle(position)) {
    words.add(" (see {reference_text(manual, target) else "???"})")
  }

  label = label_text(manual, position) else ""
  Console.print("  {position}  {label.pad_end(12)}{words}")
}

// A real display would also leave out the rows that are off the screen.
fn refresh(edit manual: Sequence<Text>, stretches: [Stretch]) {
  for stretch in stretches {
    for position in stretch.start..stretch.end {
      if manual.item(position).counter == stretch.counter { print_row(edit manual, position) }
    }
  }

  for position in manual.citers_to_redraw() { print_row(edit manual, position) }
}

fn main() {
  var manual = Sequence<Text>.new([
    Counter { name: "clause", levels: 3 },
    Counter { name: "figure", within: Anchor { counter: "clause" } },
    Counter { name: "step", reset_by: [Anchor { counter: "clause", level: 2 }] },
  ])

  _ = manual.splice(0, 0, [
    Item { counter: "clause", mark: :unnumbered, value: "Foreword" },
    Item { counter: "clause", value: "Assembly" },
    Item { counter: "clause", level: 2, value: "The frame" },
    Item { counter: "step", value: "Unfold the legs" },
    Item { counter: "figure", value: "The legs, unfolded" },
    Item { counter: "step", value: "Tighten the bolts" },
    Item { counter: "clause", level: 2, value: "The seat" },
    Item { counter: "step", value: "Slide it on" },
    Item { counter: "clause", level: 3, mark: :unnumbered, value: "It bears 100 kg at most" },
  ])

  figure = manual.handle(4)
  manual.cite(manual.handle(7), figure)
  manual.cite(manual.handle(0), manual.handle(8))

  Console.print("The manual:")
  for position in 0..manual.size() { print_row(edit manual, position) }

  Console.print(
    "A new first clause renumbers the clauses and the figure, and the references follow:"
  )
  renumbered = manual.insert(1, Item { counter: "clause", value: "Safety" })
  refresh(edit manual, renumbered)

  Console.print("A restart makes a second clause 1:")
  restarted = manual.push(Item { counter: "clause", mark: :restart(1), value: "Spare parts" })
  refresh(edit manual, restarted)

  Console.print("A lookup finds both:")
  for position in manual.find("clause", Label { numbers: [1] }) { print_row(edit manual, position) }

  Console.print("Moving the frame's section to the first clause changes the references again:")
  moved = manual.move(3, 7, 2)
  refresh(edit manual, moved)

  Console.print("Removing the figure breaks the reference to it:")
  removed = manual.remove(manual.position(figure) else panic("the figure is still there"))
  refresh(edit manual, removed)
  Console.print("Rows to mend before publishing: {manual.broken_citers()}")
}
