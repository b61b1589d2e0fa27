# Notes

## Open questions about the spec
- **Rule 6 isn't fully met. Should edits be slowed to meet it?** Taken as no, for now. If a document repeats a part whose labels are too many to list (README.md, Speed), a lookup may look into each repeat, which took up to 5 ms for a million items, nearly as long as a scan. Raising `max_spans` and `max_walk` shortens those lookups and lengthens edits in proportion. Probably no index keeps both logarithmic: with a volume for each row of a matrix, restarts that move volumes in and out of range and then lookups would multiply it by a vector faster than any known method. That argument doesn't cover labels of one number, such as steps that go up by tens. A second index could make those quick, at the price of more code, memory and time for each edit.
- **Does a document need hundreds of counters, or levels without limit?** Taken as no. Every part of the tree keeps a tally for every declared level, so a counter for each list makes memory grow with the square of the document (README.md, Speed). Keeping tallies only for the levels that a part uses would mend that. The default of 10,000 levels in all isn't from the spec.
- **Does a dependency carry through a chain?** Taken as yes. If panels depend on figures and figures on chapters, a chapter resets both. Otherwise a chapter's first panel could be 4.0.3.
- **Does an unnumbered item reset anything?** Taken as no. It has no label, and the items after it are numbered as if it weren't there.
- **What does a skipped level show?** Taken as 0, so a third-level item straight after 2 is 2.0.1. Showing 2.1.1 would make duplicates that no restart asked for.
- **Are clause 1.2 and figure 1.2 the same label?** Taken as no. A lookup names a counter.
- **Does a lookup have to stay quick when most items restart at unrelated numbers?** Taken as no. It's still right, but may then visit every item. No index was found that avoids this for labels of several levels and keeps edits logarithmic.

## Rules that must always hold
1. Every label is the one that I'd get by counting from the beginning.
2. An item resets only its counter's deeper levels, and the counters declared to depend on it.
3. If I refresh just the reported stretches after an edit, no stale label is left on my display.
4. Looking up a label gives me every item that bears it, duplicates included, and no other.
5. An edit changes only the items that I named, and a refused edit changes nothing.
6. A long document stays quick: labels, lookups and edits don't scan from the start, apart from the lookups in the last question above.

## Other rules
- A restart's number is from 0 to 2^62, so that counting on from it can't overflow. It sets only the item's own level, and resets what any item at that level does.
- An item that's put in by `set` or `splice` counts as new, and is reported even if it has its predecessor's label. A removed item isn't reported, and nor is one whose position shifted but whose label stayed.
- A lookup of a label with too many or too few numbers finds nothing. A lookup under an undeclared counter is refused.
- A skipped level isn't an item, so 2.0 isn't found just because 2.0.1 exists.
- `Label.parse` takes only digits with single dots between them, and ignores leading zeros.
