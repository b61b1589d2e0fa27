# Notes

## Open questions about the spec
None.

## Rules that must always hold
1. Every label is the one that I'd get by counting from the beginning.
2. An item resets only its counter's deeper levels, and the counters declared to depend on it.
3. If I redraw just the reported stretches and citing items after each edit, no stale label or reference is left on my display.
4. Looking up a label gives me every item that bears it, duplicates included, and no other.
5. An edit changes only the items that I named, a move changes only their order, and a refused call changes nothing.
6. A long document stays quick: no call scans it. An edit may take time for each item that it adds, removes or moves and each reference that it affects, but not for the labels that it changes, the distance moved or other references. Going back to a copy counts as replacing every item. A document that uses no handles pays next to nothing for them. Where restarts only carry a count onward, a lookup is as quick as in any other document, whatever resets come between. The exceptions are these lookups of a label, which may look into every repeat or every item, and which get no second index and no help from slower edits:
   - among repeated parts that have more than 128 runs of labels between them, even if no one part has, such as volumes of 130 chapters, sections of 130 steps that go up by tens, or two kinds of clause with 100 runs each and 175 together;
   - among repeats of a part that has several hundred items in a row with no restart;
   - where items restart at unrelated numbers, even just one in ten.
7. A handle always leads to its own item, or is gone because that item was removed or I restored a copy that didn't have the handle. It never leads to another, through any undo or redo done as README.md says.
8. A reference shows its target's own label, or else that of the nearest numbered item of its counter before it, and never any other. That gives an unnumbered item no label of its own, and no lookup finds it.
9. A program that uses the package as README.md says can be released from a fresh project, with no extra steps.

## Other rules
- A dependency carries through a chain. If panels depend on figures and figures on chapters, a chapter resets both.
- An unnumbered item resets nothing. The items after it are numbered as if it weren't there.
- A skipped level shows 0, so a third-level item straight after 2 is 2.0.1. It isn't an item, so 2.0 isn't found just because 2.0.1 exists.
- Clause 1.2 and figure 1.2 are different labels.
- A restart's number is from 0 to 2^62, so that counting on from it can't overflow. It sets only the item's own level, and resets what any item at that level does.
- An item that's put in by `set` or `splice`, or is moved, counts as new for stretches, and is reported even if its label is the same. A removed item isn't reported, and nor is one whose position shifted but whose label stayed.
- A move of no items is still refused if its range or its destination doesn't fit.
- The citing items to redraw are those of the latest edit that wasn't refused, even if that edit did nothing. Getting a handle, citing and withdrawing aren't edits, and leave that list alone. After `restore`, the list is the copy's.
- `restore` takes any sequence, with its counters. An unrelated one isn't refused, and takes my handles for gone items or for its own.
- By rule 3, an unnumbered item has changed for the items that cite it whenever their references have another label to show, even if the edit didn't touch it.
- An item that changes its counter, or gains or loses a label of its own, has changed for the items that cite it, even if their references show the same label as before.
- A gone item cites nothing, and the items that still cite it can be listed by its handle.
- A lookup of a label with too many or too few numbers finds nothing. A lookup under an undeclared counter is refused.
- `Label.parse` takes only digits with single dots between them, and ignores leading zeros.
