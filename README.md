# numbering
This Stet package numbers the clauses, figures and steps of a document, with labels such as 3.2.1 that stay right as you edit it. An item may restart its count or go unnumbered, and may cite other items. After each edit, the package tells you which rows of your display to redraw. It stays quick on a million items.

## Getting started
Run `stet add PATH_TO_THIS_FOLDER docs/numbering` in your project. Then put this in src/main.stet, and run it with `stet run`.

```stet
import docs/numbering { Anchor, Counter, Item, Label, Sequence }

fn main() {
  var book = Sequence<Text>.new([
    Counter { name: "clause", levels: 3 },
    Counter { name: "figure", within: Anchor { counter: "clause" } },
  ])

  _ = book.push(Item { counter: "clause", value: "Assembly" })  // 1
  _ = book.push(Item { counter: "clause", level: 2, value: "The frame" })  // 1.1
  _ = book.push(Item { counter: "figure", value: "The legs" })  // 1.1

  // Prints "refresh clause 0..3" and "refresh figure 3..4".
  for stretch in book.insert(0, Item { counter: "clause", value: "Safety" }) {
    Console.print("refresh {stretch.counter} {stretch.start}..{stretch.end}")
  }

  if book.label(3) is some(label) { Console.print("Figure {label}") }  // Figure 2.1
  Console.print("{book.find("clause", Label { numbers: [2, 1] })}")  // [2]
}
```

demo/main.stet is a longer example, with live cross-references and a display that redraws only what changed.

## Counters and items
A `Counter` has a `name` and some `levels`, which is 1 by default. It counts on its own unless it names a level of an earlier counter, with an `Anchor { counter, level }`:
- `within: anchor` resets it at each item of that level or a shallower one, and begins its labels with that level's numbers, as in Figure 3.1.
- `reset_by: [anchors]` resets it in the same way, and adds nothing to its labels.

Resets carry through a chain, so if panels are within figures and figures within clauses, a clause resets both. The counters may have 10,000 levels in all, unless you pass `Sequence.new` another `max_levels`.

An `Item` has a `counter`, a `level` that is 1 by default, a `value` of your own and a `mark`. The default mark, `:next`, takes the next number. `:restart(n)` takes the number n, from 0 to 2^62. An `:unnumbered` item has no label, and the others are numbered as if it weren't there.

## Reading and editing
Positions count from 0, and a range `start..end` leaves out `end`.

| Call | What it does |
|-|-|
| `size()`, `item(position)` | Return the number of items, and a copy of one. A value that can't be copied can't be read back. |
| `label(position)` | Returns an item's `Label`, or none if it's unnumbered. A label prints as 3.2.1, and has its `numbers` if you want letters or Roman numerals. |
| `find(counter, label)` | Returns the positions of all the items that bear a label, in order. `Label.parse("3.2.1")` reads one from text. |
| `push(item)`, `insert(position, item)`, `set(position, item)`, `remove(position)` | Edit one item. |
| `splice(start, end, items)` | Replaces a range with any number of items. Use it to load, cut or paste. |
| `move(start, end, to)` | Moves a range, so that its first item then has the position `to`. |

Each edit returns a list of `Stretch { counter, start, end }`. A stretch tells you to redraw that counter's items in `start..end`, by their positions after the edit. Other counters' items may lie between them, and needn't be redrawn.

A bad position fails with `NoItem` or `OutOfRange`, a move's bad destination with `NoRoom`, and a bad counter or level with `CounterError`.

## Handles and cross-references
A `Handle` stands for one item, wherever edits take it. This goes on with the book above:

```stet
legs = book.handle(3)
book.cite(book.handle(0), legs)  // Safety says "see figure 2.1".

_ = book.move(1, 4, 0)  // Assembly now comes first.
Console.print("{book.citers_to_redraw()}")  // [3], where Safety is now
if book.reference_label(legs) is some(label) {
  Console.print("see figure {label}")  // see figure 1.1
}
```

| Call | What it does |
|-|-|
| `handle(position)` | Returns an item's handle, the same one each time. It needs a sequence that you can edit. |
| `position(handle)` | Returns the item's position now, or none if it's gone. |
| `reference_label(target)` | Returns the `Label` that a reference to an item shows, if there is one. |
| `cite(citer, target)` | Makes one item cite another, or itself. Twice is the same as once. It fails with `Gone` if either is gone. |
| `withdraw(citer, target)` | Withdraws a reference, if there is one. |
| `targets(citer)` | Returns the handles of what an item cites. Their order changes only when it cites or withdraws. |
| `citers(target)`, `broken_citers()` | Return the positions, in order, of the items that cite this one, or any that's gone. |
| `citers_to_redraw()` | Returns the positions, in order, of the items that cite something that the latest edit changed. |

After each edit, redraw its stretches and `citers_to_redraw()`. Don't wait, since the next edit replaces that list.

A reference to an unnumbered item, such as a proviso in clause 2.2, shows the label of the nearest numbered item of the same counter before it, whatever their levels and whatever lies between them.

`set` and `move` keep an item's handle and its references. If you `remove` it or `splice` over it, its handle is gone and the references that it made are dropped. References to it stay, broken, until they're withdrawn.

Handles can be compared and used as keys. They sort by when they were first given, and not by position.

**A handle means something only in the sequence that gave it,** and in later copies of that sequence. Any other sequence takes it for a gone item or for one of its own, and can't tell you of the mistake.

## Undo and redo
Save a `copy` of the sequence, and go back or forward to it with `restore`. This goes on with the book too:

```stet
before = copy book
_ = book.remove(2)  // This removes the figure.
after = copy book

for (step, saved) in [("undone", before), ("redone", after)] {
  book.restore(saved)
  shown = book.reference_label(legs).map(label => "{label}") else "???"
  Console.print("{step}: see figure {shown}")  // 1.1, and then ???
}
```

`restore` reports no stretches, so redraw everything. A handle that the copy had leads where it did there, even if its item was removed in between. Every other handle is gone, unless you later restore a copy that has it. So an item that had no handle in the copy gets a new one when you next ask.

**Don't undo by `book = saved`,** unless you drop every handle that was given since that copy was made. The copy doesn't know of those, and would give them again to other items. For the same reason, keep one sequence as the document, and don't edit the saved copies or ask them for handles.

## Speed and memory
On a million items with 8 levels in all, a label takes about 1 µs, a lookup 2 µs, an edit of one item 2 to 6 µs and a move 12 µs. The sequence takes under 100 MB. An edit takes no longer for renumbering more items, or for moving them further. These things cost more:
- **Every declared level costs time and memory,** even if it's unused. Under a thousand counters of nine levels, 40,000 items took 1.8 GB and 1 to 3 ms an edit. So restart one counter for each list, and don't give each its own. An edit's time also grows with the square of one counter's levels.
- **Restarts, and labels that `reset_by` repeats, slow the edits among them** to between 10 and 120 µs. A million restarts took up to 290 MB.
- **Each handle takes 120 bytes.** With one for every item, an edit takes 30 to 40 µs.
- **An edit takes time for each reference that it affects.** When a million items each cited another, they took 760 MB, and an insert that changed every reference took half a second. Once any of a counter's unnumbered items has been cited, every edit takes a few microseconds more for that counter.
- **A copy takes time and memory for the whole sequence,** and `restore` takes time to free the one that it replaces.

A lookup stays quick when labels repeat, as in 20,000 volumes that each restart at 1, and when restarts carry a count on from clause to clause. But it slows as the document grows in three cases, where the times are for a million items:
- **The parts that repeat have more than 128 runs of labels between them,** even if no one part has. A run is a series in which only the last number goes up, by one, such as 3.1 to 3.30. A lookup took up to 1 ms among volumes of 130 to 300 chapters, or among two kinds of clause with 100 runs each and 175 together. It took 5 ms among sections of 130 steps that go up by tens.
- **A part that repeats has several hundred items in a row with no restart.** A lookup may then look into every repeat.
- **Items restart at unrelated numbers.** A lookup took 0.4 ms when one item in ten did, and up to 7 ms when all did.

## What's proved
- `Sequence.new` accepts counters just when each has a name of its own and at least one level, its anchors name levels of earlier counters, and all their levels fit in `max_levels`.
- Every label is the one that's found by counting from the beginning. A numbered item resets just its counter's deeper levels and the counters that depend on it, and an unnumbered one resets nothing.
- A lookup returns every item that bears the label and no other, in order and once each.
- An edit's stretches cover every item that it put in, moved or gave another label, and no other numbered item of their counters. Each begins and ends at an item that needs redrawing. Moving nothing, or to where it is, reports nothing.
- The stretches are in order of their starts, with at most one for each counter. A move may give a counter two, but only if an unchanged label of that counter lies between them.
- An edit changes only the items that it names, and a move changes only their order. An edit is refused just when a position, a counter or a level doesn't exist, or a move doesn't fit, and then it changes nothing.
- A handle follows its item through every edit. Once the item is removed, the handle stays gone, unless a copy that has it is restored.
- `restore` leaves the copy's items, references and handles, and every other handle that the sequence has given is then gone. An item that has no handle is never given one that the sequence gave before.
- Citing and withdrawing change just that one reference, and citing is refused just when either item is gone. An edit drops just the references that its removed items made.
- The lists of an item's targets, of its citers and of the items with a broken reference are exact, with no repeats.
- A reference shows its target's own label, or else that of the nearest numbered item of its counter before it. It has none to show just when there's no such item, or the target is gone.
- After an edit, `citers_to_redraw()` lists exactly the items that cite something that the edit removed, or whose counter, `label` or `reference_label` it changed.
- The trees that hold the items and the handles stay balanced.

The proofs cover the calls that return, and don't rule out a panic or an endless loop. They follow a handle only in the sequence that gave it, and can't tell whether what you pass to `restore` is a copy of that sequence. They're checked with Ints as the values, but the code never looks at a value.

## What's only tested
- The scripts in test/ time calls on a thousand items and on a million, and fail if the larger is over 20 times slower. Other tests check that lookups skip repeated parts of up to 128 runs, and numbering that carries on. The figures above were only measured, and no test checks them.
- The scripts also release a program that makes every call from a fresh project, and slow/releases.sh does that for the examples above and the demo.
- Tests check which error a refusal gives, how labels are printed and parsed, that edits keep the order of an item's targets, and that another sequence's handle causes no panic.
- Random edits, lookups, references, undo and redo are also compared with a plain model.
