# Reviews

## 2027-01-09, a second review, of 11ad467
**Two bugs were found.** Neither gives a wrong label.

### Bugs
1. **A program that calls `move` can't be released.**
   - *Input:* run `stet new app tool empty`, and in that folder `stet add PATH_TO_THIS_FOLDER docs/numbering`, as README.md says. Put this in src/main.stet, and run `stet release`.
     ```stet
     import docs/numbering { Counter, Item, Sequence }

     fn main() {
       var book = Sequence<Text>.new([Counter { name: "clause" }])
       _ = book.push(Item { counter: "clause", value: "Scope" })
       _ = book.push(Item { counter: "clause", value: "Payment" })
       _ = book.move(0, 1, 1)
     }
     ```
   - *Right answer:* it's released. SPEC.md asks for a package that other programs import, and README.md offers `move` and calls it proved.
   - *What happened:* nothing was built, and it exited with 1: `release: FAILED: 2 claims aren't proved (deps/docs.numbering/src/handles.stet:16, deps/docs.numbering/src/handles.stet:130)`. The prover reached its limit, and didn't call either claim false. The program's own `stet prove` fails in the same way, though `stet run` and `stet build` work.
   - *How far it goes:* README.md's two examples put together, a copy of the demo, a web page and a `Sequence<Int>` all fail like that. `--thorough`, `--fresh` and copying in proofs/found/ don't help. A program that makes every other call is released, until one `move` is added. The package's own `stet prove --thorough` and `stet release` pass, and so does the program's `stet prove deps`, so none of those shows it.
2. **A lookup's time grows with the document when steps carry on their numbering from clause to clause,** though their labels only rise.
   - *Input:* declare `Counter { name: "clause" }` and `Counter { name: "step", levels: 2, reset_by: [Anchor { counter: "clause" }] }`. For each i from 0, add a clause and then three steps, each with two substeps. Mark the first of the three `:restart(3 * i + 1)`, so that the steps run 1, 1.1, 1.2, 2 and so on through the whole document. Look up step 2.1.
   - *Right answer:* its one position, in logarithmic time. Rule 6 says that no call scans, and none of its exceptions fits: no label repeats, and just one item in ten restarts, at the very next number. README.md says that ranges are "enough while labels only rise". Gap 3 of the first review differs, since its restarts were at random numbers.
   - *What happened:* the position was right, but it took 3 µs on 10,000 items, 29 µs on 100,000 and 1 ms on a million. Looking up each item's label once took **245 s** on a million items. The same items without `reset_by` have the same labels, and took 0.2 µs and **0.5 s**. Lookups grew in the same way for notes that carry on by tens, and for sections that carry on through volumes whose chapters restart at 1.

### What I tried
All of it was through programs that import the package by `stet add`, and aren't committed.
- Releasing those programs, and a web page that cites, moves and looks up among restarts at 2^62, whose test passed.
- Lookups and edits in 15 shapes of document, on up to a million items, including imported, falling, mistyped and carried-on numbers.
- Long sessions: over a million rounds of inserting, citing and removing, 600,000 moves, 1,800 large pastes and cuts, and thinning two million items to 30,000. Nothing panicked, slowed down or kept taking more memory.
- Restarts under 3 to 10,000 levels. Edits with three and nine levels took about what README.md says.
- Handles as keys and sorted, a frozen copy read by many tasks while the original is edited, a record as the value, and the wording of five refusals.

### For the owner to decide
1. **Is rule 6's limit of 128 runs meant for one repeated part, or for all the different ones together?** Give steps three levels, reset by each clause, with no restart. Let the clauses alternate between 20 steps of 5 substeps and 5 steps of 20, each substep with one item under it. Each clause has only 100 runs, but two together have 175. Looking up step 10.10.1, which no item bears, took 3 µs on 10,000 items and 0.6 ms on a million. The rule's examples suggest that one clause has to be over the limit.

## 2027-01-09, of 90a63d2
**No bug was found.**

### What I tried
All of it was through callers that aren't committed.
- 300,000 random splices, sets and moves under 3,000 random declarations, against a model written afresh from README.md and NOTES.md. Up to 95% of the items were unnumbered, or all were restarts, some at 2^62. Labels, lookups, stretches, handles, reference labels, broken citers and citers to redraw all agreed.
- Positions, levels and label numbers from the least Int to the greatest, an empty label, a counter with an empty name, and odd text for `Label.parse`. Nothing panicked.
- Values that can't be copied, NaN, a sequence inside a sequence, and values of 1 MB, which don't slow an edit.
- Times on up to a million items: one item citing all, all citing one, cutting and withdrawing those, varied volumes, scattered restarts, and up to a thousand counters.
- The demo, and README.md's two examples in a fresh project by `stet add`. They print what they say.

### For the owner to decide
These are gaps that README.md or NOTES.md names, at least in part. The worst is first.

1. **Should a handle be safe after an undo that restores a copy?** Today it can lead to another item, with no warning. With clauses Scope, Payment and Ending, run `saved = copy book`, `payment = book.handle(1)`, `book = saved` and `book.handle(2)`. Now `payment` leads to Ending, and `reference_label(payment)` is 3 where Payment is 2. README.md warns that a handle doesn't work in an earlier copy. But copying is the plain way to build undo, rule 7 says "never leads to another", and the demo asks for a handle whenever it draws a row.
2. **Should the citers to redraw build up until they're read?** With Scope citing Ending, insert a clause between them and then push another. `citers_to_redraw()` is now empty, though Ending went from 3 to 4. That's as documented, but a display that makes two edits for one command, and asks once, keeps a stale reference.
3. **Does rule 6's last exception also cover a minority of restarts?** It says "where most items restart at unrelated numbers", but a lookup's time grows with the document when far fewer do, and nothing repeats. I restarted first-level clauses at random numbers below 10 million, and looked up a label that one item bears. With a restart at every third item, that took 3 µs on 10,000 items and 2 ms on a million. At every tenth, it took 1 µs and 0.35 ms. Both are quicker than the 7 ms that's accepted already, so "many" in place of "most" may be all that's needed.
4. **Is it all right that cited paragraphs cost more when there are many counters?** README.md gives 1 to 3 µs an edit for each such counter. On 4,000 items under a thousand counters of nine levels, citing one unnumbered item of each took a `set` that changed nothing from 1 ms to 23 ms, and a move from 2 ms to 45 ms. The `set` was as slow after every reference was withdrawn. With a hundred counters it went from 0.08 ms to 0.3 ms. README.md already advises against so many counters.
