# numbering
An editable sequence of leveled items, such as clauses, figures and steps, that derives labels such as 3.2.1 on demand. It honors restarts, unnumbered items and independent counters, keeps cross-references right, and says after each edit which rows a display has to refresh.

Add it to a Stet project with `stet add PATH_TO_THIS_FOLDER docs/numbering`, and then:

```stet
import docs/numbering { Anchor, Counter, Item, Label, Sequence }

fn main() {
  var book = Sequence<Text>.new([
    Counter { name: "clause", levels: 3 },
    Counter { name: "figure", within: Anchor { counter: "clause" } },
  ])

  _ = book.push(Item { counter: "clause", value: "Assembly" })  // 1
  _ = book.push(Item { counter: "clause", level: 2, value: "The frame" })  // 1.1
  _ = book.push(Item { counter: "figure", value: "The legs" })  // 1.1

  // Prints "refresh clause 0..3" and "refresh figure 3..4".
  for stretch in book.insert(0, Item { counter: "clause", value: "Safety" }) {
    Console.print("refresh {stretch.counter} {stretch.start}..{stretch.end}")
  }

  if book.label(3) is some(label) { Console.print("Figure {label}") }  // Figure 2.1
  Console.print("{book.find("clause", Label { numbers: [2, 1] })}")  // [2]
}
```

demo/main.stet is a longer example, with live cross-references and a display that redraws only what changed.

## Counters and items
A `Counter` has a `name` and some `levels` (1 by default). It's independent unless it names a level of an earlier counter, by an `Anchor { counter, level }`:
- `within: anchor` resets it at each item of that level or a shallower one, and begins its labels with that level's numbers, as in Figure 3.1.
- `reset_by: [anchors]` resets it in the same way, and adds nothing to its labels.

The counters may have 10,000 levels in all, unless you pass `Sequence.new` another `max_levels`. Declare no more than you need, since unused levels cost time and memory too.

An `Item` has a `counter`, a `level` (1 by default), a `value` of your own, and a `mark`: `:next` (the default), `:restart(n)` to take the number n, or `:unnumbered`.

## Calls
Items are named by their positions, from 0.

| Call | What it does |
|-|-|
| `size()`, `item(position)` | Return the number of items, and a copy of one. A value that can't be copied can't be read back. |
| `label(position)` | Returns an item's `Label`, or none if it's unnumbered. A label prints as 3.2.1, and has its `numbers` if you want letters or Roman numerals. |
| `find(counter, label)` | Returns the positions of all the items that bear a label, in order. `Label.parse("3.2.1")` reads one from text. |
| `push(item)`, `insert(position, item)`, `set(position, item)`, `remove(position)` | Edit one item. |
| `splice(start, end, items)` | Replaces a range with any number of items. Use it to load, cut or paste. |
| `move(start, end, to)` | Moves a range, so that its first item then has the position `to`. The items keep their handles, references, levels and marks. |

Each edit returns a list of `Stretch { counter, start, end }`, in order of their starts, with at most one for each counter. A move may return two, if an unchanged label lies between them. A stretch says to redraw that counter's items in `start..end`, by their positions after the edit. Every numbered one of them is new, was moved or has a new label. Other counters' items may lie between them, and needn't be redrawn.

A bad position fails with `NoItem` or `OutOfRange`, a move's bad destination with `NoRoom`, and a bad counter or level with `CounterError`.

## Handles and cross-references
A `Handle` stands for one item, wherever edits take it. To go on with the book above:

```stet
legs = book.handle(3)
book.cite(book.handle(0), legs)  // Safety says "see figure 2.1".

_ = book.move(1, 4, 0)  // Assembly now comes first.
Console.print("{book.citers_to_redraw()}")  // [3], where Safety is now
if book.reference_label(legs) is some(label) {
  Console.print("see figure {label}")  // see figure 1.1
}
```

| Call | What it does |
|-|-|
| `handle(position)` | Returns an item's handle, the same one each time. An item has none until you ask, so this call needs a sequence that you can edit. |
| `position(handle)` | Returns the item's position now, or none if it's gone. |
| `reference_label(target)` | Returns the `Label` that a reference to an item shows, or none if there's none to show or the item is gone. It only reads. |
| `cite(citer, target)` | Makes one item cite any other, or itself. Twice is the same as once. It fails with `Gone` if either is gone. |
| `withdraw(citer, target)` | Withdraws a reference, if there is one. |
| `targets(citer)` | Returns the handles of what an item cites. Their order changes only when it cites or withdraws. |
| `citers(target)` | Returns the positions of the items that cite one. |
| `broken_citers()` | Returns the positions of the items that cite one that's gone. |
| `citers_to_redraw()` | Returns the positions of the items that cite something that the latest edit removed, or gave another counter, label or `reference_label`. |

A reference to a numbered item shows its own label. One to an unnumbered item, such as a proviso in clause 2.2, borrows the label of the nearest numbered item of the same counter before it, whatever the level of either. Other counters' items between them make no difference, even those that reset this counter. The proviso still has no `label`, and `find` doesn't return it.

After each edit, redraw its stretches and `citers_to_redraw()`. The next edit replaces that list. Positions are always listed in order, without repeats.

`set` and `move` keep an item's handle. `remove`, or a `splice` over it, makes the handle gone and drops the references that the item made. References to it stay, broken, until they're withdrawn.

Handles can be compared and used as keys. They're ordered by when they were first given, and not by position.

**A handle means something only in the sequence that gave it,** and in copies of that sequence that are made afterward. Any other sequence takes it for a gone item or for one of its own, and can't tell you of the mistake.

## Undo and redo
Save a `copy` of the sequence, and go back or forward to it with `restore`. To go on with the book:

```stet
before = copy book
_ = book.remove(2)  // This removes the figure.
after = copy book

for (step, saved) in [("undone", before), ("redone", after)] {
  book.restore(saved)
  shown = book.reference_label(legs).map(label => "{label}") else "???"
  Console.print("{step}: see figure {shown}")  // 1.1, and then ???
}
```

The items, labels and references are then the copy's, and `restore` reports no stretches, so redraw everything. A handle that the copy had leads where it did there, even if its item was removed in between. Every other handle is gone, unless you later restore a copy that has it. So an item that had no handle in the copy gets a new one when you next ask. Making a copy takes time and memory for the whole sequence, and `restore` takes time to free the one that it replaces.

**Don't undo by `book = saved`,** unless you drop every handle that was given since that copy was made. The copy doesn't know of those, and would give them again to other items. For the same reason, keep one sequence as the document and only read the saved copies. If a copy gives a handle of its own, by `handle`, that's another sequence's handle.

## Speed
A label takes logarithmic time, and so does an edit of one item, however many labels it changes. On a million items, test/million.stet measured about 1 µs for a label, 2 µs for a lookup and 2 to 6 µs for an edit, in under 100 MB.

Those figures are for 8 levels in all. The time of an edit and the memory for each item grow with that total, whether or not the levels are used: 40,000 items under a thousand counters of nine levels took 1.8 GB, and 1 to 3 ms an edit. So restart one counter for each list, and don't give each its own. An edit's time also grows with the square of one counter's levels, and was 0.5 ms for a thousand.

Handles and references take logarithmic time too. An edit also takes that for each reference that it affects, and at most that for each item that it adds, removes or moves. It takes none for other references, or for the distance moved. A document with no handles takes no more memory for them, and about 0.2 µs more for an edit. On a million items, moving one at random took 12 µs. With a handle for every item, that took 40 µs, an insert 30 µs and `position` 0.5 µs, and each handle added 120 bytes. When every item also cited another, the whole took 760 MB, and an insert that left all million references stale took half a second.

`reference_label` takes logarithmic time however far back the numbered item is, and took 0.3 µs across a million paragraphs. Once a counter's unnumbered items have been cited, each edit takes a few more searches for that counter, which were 1 to 3 µs. It still visits no reference that it leaves unchanged, unless it sets or moves the target.

A lookup skips each part of the sequence whose ranges of numbers rule the label out. That's enough while labels only rise, or restarts carry a count on past resets, as when each clause's steps go on from the last clause's. Where restarts or `reset_by` repeat them, each part also lists its labels, in runs such as 3.1 to 3.30. So a lookup takes logarithmic time for each item that it finds, even among 20,000 volumes that each restart at 1. Keeping those lists makes an edit among restarts take 10 to 70 µs with three levels, and up to 120 µs with nine. A million restarts took up to 290 MB.

A part with more than 128 runs leaves out the labels whose count is carried on, so a few that repeat among those, such as a step 0.1 in each clause, are still listed.

Labels aren't listed beyond 128 other runs, or across several hundred items in a row with no restart, since that would slow edits further. So a lookup's time grows with the document in these three cases. The times are for a million items.
- **Repeated parts have more than 128 runs between them,** even if no one part has. That took up to 1 ms for volumes of 130 to 300 chapters, or for two kinds of clause with 100 runs each and 175 together, and 5 ms for sections of 130 steps that go up by tens.
- **A repeated part has several hundred items in a row with no restart.** A lookup may have to look into each repeat.
- **Items restart at unrelated numbers,** even just one item in ten. That took 0.4 ms, and up to 7 ms when every item did, which is a scan of the whole sequence.

## What's proved
- `Sequence.new` accepts counters just when each has a name of its own and at least one level, its anchors name levels of earlier counters, and all their levels fit in `max_levels`.
- Every label is the one that's found by counting from the beginning. It has a number for each level down to the item's own, after the numbers of whatever its counter is `within`.
- A numbered item resets just its counter's deeper levels, and the counters that depend on it, directly or through others. An unnumbered item resets nothing.
- A lookup returns every item that bears the label and no other, in order and once each.
- An edit's stretches cover every item that it put in, moved or gave another label, and no other numbered item of their counters. Each lies within the sequence, and begins and ends at an item that needs redrawing.
- The stretches are in order, with at most one for each counter. A move may give a counter two, but only if an unchanged label of that counter lies between them. Moving nothing, or to where it is, reports nothing.
- An edit changes only the items that it names, and a move changes only their order. An edit is refused just when a position, a counter or a level doesn't exist, or a move doesn't fit, and then it changes nothing.
- An item's handle is the same each time, follows it through every edit, and leads to its position and no other. Once the item is removed, the handle stays gone, unless a copy that has it is restored.
- `restore` leaves the copy's items, references and handles, and every other handle that the sequence has given is then gone. An item that has no handle is never given one that the sequence has given before, even before a `restore`.
- Citing and withdrawing change just that one reference. Citing is refused just when either item is gone, and then changes nothing. An edit drops just the references that its removed items made.
- The lists of an item's targets, of its citers and of the items with a broken reference are exact, with no repeats.
- A reference shows its target's own label, or else that of the nearest numbered item of its counter before it. It has none to show just when there's no such item, or the target is gone.
- After an edit, `citers_to_redraw()` lists exactly the items that cite something that the edit removed, or whose counter, `label` or `reference_label` it changed.
- The trees that hold the items and the handles stay balanced. How long a call takes is only tested.

The proofs have three limits:
- They cover the calls that return, and don't rule out a panic or an endless loop. An index or a sum that isn't proved safe is checked at run time, and would panic before it gave a wrong answer.
- They follow a handle only from the sequence that gave it, and can't tell whether what you pass to `restore` is a copy of that sequence.
- They're checked for sequences whose values are Ints. The code never looks at a value, so other types are treated the same way.

## What's only tested
- The speed of labels, lookups and edits. test/scaling.stet times them on a thousand items and on a million, in a document for each way of skipping items, and fails if the larger is over 20 times slower. test/carrying_on.stet does the same for lookups where numbering carries on, and test/references.stet for handles, references, borrowed labels and moves. The slow lookups under Speed were only measured by hand, as were memory and the figures for handles.
- That a repeated part of up to 128 runs is listed, and that a lookup goes nearly straight to its items in random documents whose numbering carries on. The proofs only say that no item is skipped.
- That a program which uses the package can be released from a fresh project. The scripts in test/ release one that makes every call, and slow/releases.sh releases the examples above and the demo.
- Which error a refusal gives.
- That another sequence's handle causes no panic, and that edits keep the order of an item's targets.
- Printing and parsing labels.

Random edits, moves, references, undo and redo under random declarations, and lookups in long repetitive documents, are also compared with a plain model.
