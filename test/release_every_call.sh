#!/usr/bin/env bash
# Releases a program that makes every call, with a record of its own as the value. A release only
# proves what its program reaches, so this fails too if the package has a call that isn't made here.
source "$(dirname "$0")/fresh_project.bash"

for call in $(sed -n 's/^pub fn \(Sequence\|Label\)\.\([a-z_]*\).*/\2/p' \
    "$package/numbering.stet" "$package/src/label.stet"); do
  grep -qF ".$call(" "$0" || { echo "The program doesn't call $call."; exit 1; }
done

release every_call "[0] [0] 1 Law
2.1 [2]
[0]
[]
[0]" <<'EOF'
import docs/numbering { Anchor, Counter, Item, Label, Sequence }

data Heading { words: Text }

fn item(counter: Str, words: Str) -> Item<Heading> { Item { counter, value: Heading { words } } }

fn main() {
  var book = Sequence<Heading>.new([
    Counter { name: "clause", levels: 2 },
    Counter { name: "figure", within: Anchor { counter: "clause" } },
  ])

  _ = book.splice(0, 0, [item("clause", "Scope"), item("figure", "Rates")])
  _ = book.push(item("clause", "Ending"))
  _ = book.insert(2, item("clause", "Payment"))
  _ = book.set(3, item("clause", "Law"))
  law = book.handle(3)
  rates = book.handle(1)
  book.cite(law, rates)
  _ = book.move(3, 4, 0)
  targets = book.targets(law).size
  Console.print("{book.citers_to_redraw()} {book.citers(rates)} {targets} {book.item(0).value.words}")

  if book.reference_label(rates) is some(label) and book.label(2) == Label.parse("2.1") {
    Console.print("{label} {book.find("figure", label)}")
  }

  saved = copy book
  _ = book.remove(book.position(rates) else book.size())
  Console.print("{book.broken_citers()}")
  book.withdraw(law, rates)
  Console.print("{book.broken_citers()}")
  book.restore(saved)
  Console.print("{book.citers(rates)}")
}
EOF
