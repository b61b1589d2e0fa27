# Reviews

## 2027-01-09, of 90a63d2
**No bug was found.**

### What I tried
All of it was through callers that aren't committed.
- 300,000 random splices, sets and moves under 3,000 random declarations, against a model written afresh from README.md and NOTES.md. Up to 95% of the items were unnumbered, or all were restarts, some at 2^62. Labels, lookups, stretches, handles, reference labels, broken citers and citers to redraw all agreed.
- Positions, levels and label numbers from the least Int to the greatest, an empty label, a counter with an empty name, and odd text for `Label.parse`. Nothing panicked.
- Values that can't be copied, NaN, a sequence inside a sequence, and values of 1 MB, which don't slow an edit.
- Times on up to a million items: one item citing all, all citing one, cutting and withdrawing those, varied volumes, scattered restarts, and up to a thousand counters.
- The demo, and README.md's two examples in a fresh project by `stet add`. They print what they say.

### For the owner to decide
These are gaps that README.md or NOTES.md names, at least in part. The worst is first.

1. **Should a handle be safe after an undo that restores a copy?** Today it can lead to another item, with no warning. With clauses Scope, Payment and Ending, run `saved = copy book`, `payment = book.handle(1)`, `book = saved` and `book.handle(2)`. Now `payment` leads to Ending, and `reference_label(payment)` is 3 where Payment is 2. README.md warns that a handle doesn't work in an earlier copy. But copying is the plain way to build undo, rule 7 says "never leads to another", and the demo asks for a handle whenever it draws a row.
2. **Should the citers to redraw build up until they're read?** With Scope citing Ending, insert a clause between them and then push another. `citers_to_redraw()` is now empty, though Ending went from 3 to 4. That's as documented, but a display that makes two edits for one command, and asks once, keeps a stale reference.
3. **Does rule 6's last exception also cover a minority of restarts?** It says "where most items restart at unrelated numbers", but a lookup's time grows with the document when far fewer do, and nothing repeats. I restarted first-level clauses at random numbers below 10 million, and looked up a label that one item bears. With a restart at every third item, that took 3 µs on 10,000 items and 2 ms on a million. At every tenth, it took 1 µs and 0.35 ms. Both are quicker than the 7 ms that's accepted already, so "many" in place of "most" may be all that's needed.
4. **Is it all right that cited paragraphs cost more when there are many counters?** README.md gives 1 to 3 µs an edit for each such counter. On 4,000 items under a thousand counters of nine levels, citing one unnumbered item of each took a `set` that changed nothing from 1 ms to 23 ms, and a move from 2 ms to 45 ms. The `set` was as slow after every reference was withdrawn. With a hundred counters it went from 0.08 ms to 0.3 ms. README.md already advises against so many counters.
