# numbering
An editable sequence of leveled items, such as clauses, figures and steps, that derives labels such as 3.2.1 on demand. It honors restarts, unnumbered items and independent counters, and each edit says which rows a display has to refresh.

Add it to a Stet project with `stet add PATH_TO_THIS_FOLDER docs/numbering`, and then:

```stet
import docs/numbering { Anchor, Counter, Item, Label, Sequence }

fn main() {
  var book = Sequence<Text>.new([
    Counter { name: "clause", levels: 3 },
    Counter { name: "figure", within: Anchor { counter: "clause" } },
  ])

  _ = book.push(Item { counter: "clause", value: "Assembly" })  // 1
  _ = book.push(Item { counter: "clause", level: 2, value: "The frame" })  // 1.1
  _ = book.push(Item { counter: "figure", value: "The legs" })  // 1.1

  // Prints "refresh clause 0..3" and "refresh figure 3..4".
  for stretch in book.insert(0, Item { counter: "clause", value: "Safety" }) {
    Console.print("refresh {stretch.counter} {stretch.start}..{stretch.end}")
  }

  if book.label(3) is some(label) { Console.print("Figure {label}") }  // Figure 2.1
  Console.print("{book.find("clause", Label { numbers: [2, 1] })}")  // [2]
}
```

demo/main.stet is a longer example, with a display that redraws only what changed.

## Counters and items
A `Counter` has a `name` and some `levels` (1 by default). It's independent unless it names a level of an earlier counter, by an `Anchor { counter, level }`:
- `within: anchor` resets it at each item of that level or a shallower one, and begins its labels with that level's numbers, as in Figure 3.1.
- `reset_by: [anchors]` resets it in the same way, and adds nothing to its labels.

The counters may have 10,000 levels in all, unless you pass `Sequence.new` another `max_levels`. Declare no more than you need, since unused levels cost time and memory too.

An `Item` has a `counter`, a `level` (1 by default), a `value` of your own, and a `mark`: `:next` (the default), `:restart(n)` to take the number n, or `:unnumbered`.

## Calls
Items are named by their positions, from 0.

| Call | What it does |
|-|-|
| `size()`, `item(position)` | Return the number of items, and a copy of one. A value that can't be copied can't be read back. |
| `label(position)` | Returns an item's `Label`, or none if it's unnumbered. A label prints as 3.2.1, and has its `numbers` if you want letters or Roman numerals. |
| `find(counter, label)` | Returns the positions of all the items that bear a label, in order. `Label.parse("3.2.1")` reads one from text. |
| `push(item)`, `insert(position, item)`, `set(position, item)`, `remove(position)` | Edit one item. |
| `splice(start, end, items)` | Replaces a range with any number of items. Use it to load, cut or paste. |

Each edit returns a list of `Stretch { counter, start, end }`, in order of their starts, with at most one for each counter. A stretch says to redraw that counter's items in `start..end`, by their positions after the edit. Every numbered one of them is new or has a new label. Other counters' items may lie between them, and needn't be redrawn.

A bad position fails with `NoItem` or `OutOfRange`, and a bad counter or level with `CounterError`.

## Speed
A label takes logarithmic time, and so does an edit of one item, however many labels it changes. On a million items, test/million.stet measured about 1 µs for a label, 2 µs for a lookup and 2 to 6 µs for an edit, in under 100 MB.

Those figures are for 8 levels in all. The time of an edit and the memory for each item grow with that total, whether or not the levels are used: 40,000 items under a thousand counters of nine levels took 1.5 GB, and 1 ms an edit. So restart one counter for each list, and don't give each its own. An edit's time also grows with the square of one counter's levels, and was 0.5 ms for a thousand.

A lookup skips each part of the sequence whose range of numbers rules the label out, which is enough while labels only rise. Where restarts or `reset_by` repeat them, each part also lists its labels, in runs such as 3.1 to 3.30. So a lookup takes logarithmic time for each item that it finds, even among 20,000 volumes that each restart at 1. Keeping those lists makes an edit among restarts take 10 to 70 µs with three levels, and up to 120 µs with nine. A million restarts took up to 280 MB.

A part isn't listed if it has more than 128 runs, or several hundred items in a row with no restart, since that would slow edits further. If a document repeats such a part, a lookup may have to look into each repeat, so its time grows with the document. On a million items, that took up to 1 ms for volumes of 130 to 300 chapters, and 5 ms for sections of 130 steps that go up by tens. When every item restarted at a random number it took 7 ms, which is a scan of the whole sequence.

## What's proved
- `Sequence.new` accepts counters just when each has a name of its own and at least one level, its anchors name levels of earlier counters, and all their levels fit in `max_levels`.
- Every label is the one that's found by counting from the beginning, and has the levels that its counter declares.
- An item resets just its counter's deeper levels, and the counters that depend on it, directly or through others.
- A lookup returns every item that bears the label and no other, in order and once each.
- An edit's stretches cover its new items and every item whose label changed, and no other numbered item of their counters. Each lies within the sequence, and begins and ends at a new or changed item. They're in order, with at most one for each counter.
- An edit changes only the items that it names. It's refused just when a position, a counter or a level doesn't exist, and then it changes nothing.
- The tree that holds the items stays balanced, with a height of at most 2 log2(size) + 1.

The proofs are checked for sequences whose values are Ints, and the code never looks at a value. They cover the calls that return: indexes and sums that aren't proved safe are checked at run time.

## What's only tested
- The speed of labels, lookups and edits. test/scaling.stet times them on a thousand items and on a million, in a document for each way of skipping items, and fails if the larger is over 20 times slower. The slow lookups under Speed were only measured by hand, as was memory.
- That a repeated part of up to 128 runs is listed. The proofs only say that a list hides no item.
- Which error a refusal gives.
- Printing and parsing labels.

Random edits under random declarations, and lookups in long repetitive documents, are also compared with a plain model.
