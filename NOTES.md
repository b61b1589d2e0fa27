# Notes

## Open questions about the spec
None.

## Rules that must always hold
1. Every label is the one that I'd get by counting from the beginning.
2. An item resets only its counter's deeper levels, and the counters declared to depend on it.
3. If I redraw just the reported stretches and citing items after each edit, no stale label or reference is left on my display.
4. Looking up a label gives me every item that bears it, duplicates included, and no other.
5. An edit changes only the items that I named, a move changes only their order, and a refused call changes nothing.
6. No call scans a long document: I pay for the items and references that it returns, adds, removes, moves or affects, and next to nothing for the labels that it changes, the distance moved, or handles that I don't use. The exceptions are going back to a copy, which counts as replacing every item, and these three kinds of lookup, which aren't worth a second index or slower edits. Restarts that only carry a count onward are never an exception, whatever resets come between.
   - A lookup among repeated parts that have more than 128 runs of labels between them, even if no one part has.
   - A lookup among repeats of a part that has several hundred items in a row with no restart.
   - A lookup where items restart at unrelated numbers, even just one in ten.
7. A handle always leads to its own item, or is gone because that item was removed or I restored a copy that didn't have the handle. It never leads to another, through any undo or redo done as README.md says.
8. A reference shows its target's own label, or else that of the nearest numbered item of its counter before it, and never any other.
9. A program that uses the package as README.md says can be released from a fresh project, with no extra steps.

## Other rules
- A skipped level shows 0, so a third-level item straight after 2 is 2.0.1. It isn't an item, so 2.0 isn't found just because 2.0.1 exists.
- A restart sets only the item's own level, and resets what any item at that level does.
- A lookup finds only the items of the counter that it names, and nothing if the label has too many or too few numbers. It's refused if that counter isn't declared.
- `Label.parse` takes only digits with single dots between them, and ignores leading zeros.
- An item that's put in by `set` or `splice`, or is moved, is in a stretch even if its label is the same. An item that was removed, or that only shifted and kept its label, isn't reported.
- A move is refused if its range or its destination doesn't fit, even if it has no items.
- An item has changed for its citers if it was removed, or if its counter, its own label or the label that a reference to it shows is different. Any one of those is enough, even if the edit didn't touch the item, or the reference reads as it did.
- The citers to redraw are those of the latest edit that wasn't refused, even if that edit did nothing. Getting a handle, citing and withdrawing aren't edits. After `restore`, the list is the copy's.
- The items that cite a gone item can be listed by its handle.
- `restore` takes any sequence, with its counters. An unrelated one isn't refused, and takes my handles for gone items or for its own.
