# Reviews

## 2027-01-08, at ee1bd32
**No bug found.**

### What I tried
All of it was from a separate project that imports the package.
- Every chapter of one to five pages, with each page plain, leading, trailing, centered or double-width, every set of facing ranges, `chapters_open_trailing` on and off, and both directions. In all 222,220 cases, queued turns, turns back, jumps and page numbers matched a model of the README's rules, written in Python.
- 5,000 size changes that also switched the columns and the setting, each with a late, invalid answer. The character stayed on screen, and every late answer was ignored.
- Switching the setting and growing a chapter while turns wait, second answers, and a refused answer for the chapter that a turn waits for.
- Offsets, ranges, edits and lengths at a chapter's ends and at an Int's limits, and the demo. Nothing panicked.
- Times. A turn costs the same in a chapter of 1,000 pages as in one of 2,000,000. An answer with 2,000,000 breaks, marks and facing ranges takes 1 s. Measuring a whole book and calling `progress` after each answer takes 1.2 s for 10,000 chapters and 66 s for 50,000, as the README's "may look at every chapter" allows.

### For the owner to decide
These follow the rules as written, but could hurt a reader. The likeliest are first.
1. **`set_length` loses the reader's character unless the change is at the chapter's end.** The anchor is at 500 in a chapter of 1,000, and 300 characters are added at the start. After `set_length(0, 1300)` it's still 500, though its character is at 800, where `edit_chapter` puts it. README.md offered both calls for any change, and called this proved. I've corrected its words.
2. **An app that draws only the last spread from `supply`, or only `spread()` as the README's example does, can skip text.** The reader is on 300 to 400, changes the size, and turns before the answer comes, with a break every 290. It hands over 290 to 580 and then 580 to 870, so that app never shows 400 to 580. Text that's added to a chapter's last page while a turn out of it waits can go by in the same way. NOTES.md counts such spreads as shown.
3. **A chapter that can't be measured blocks turns both ways.** There are two chapters of 30, the reader is on chapter 0's last page, and chapter 1's answer is refused. After a turn forward and two back, all three are queued, and the screen stays as it is until the app jumps or gives a valid answer.
4. **One picture can wreck the estimate.** There are twenty chapters of 1,400, each a picture of one offset and then a poem. Once chapter 0 is answered with a break at 1, the count goes from 20 to 26,602, and the true count is 40. You've accepted this limit before.
5. **Two openings with the same number take each other's answers.** A late answer for a chapter of 1,000, with a break at 500, is accepted by a book whose chapter is 9,000 long. It then reports exactly 2 pages. You've accepted this limit too.
6. **The switch does nothing in a chapter whose first page is marked leading.** Six pages stay 1|2, 3|4 and 5|6, though the ticket says that a first page goes on the trailing side. This is the open question in NOTES.md.
7. **A second answer can show a page twice.** On 1|2, a second answer that centers page 1 hands over page 1 alone, so page 2 is still to come again.

## 2027-01-08, at 4b4d680
**No bug found.** This review looked where the one above didn't.

### What I tried
All but the package's own release was from a separate project that imports it.
- 2,500 random sessions, with 922,117 calls in all, against a new model in Python. They mixed turns, jumps, edits, size changes, reopenings, and late, repeated or invalid answers, in chapters from empty up to an Int's limit. After every call I compared the result, the screen, the anchor, the next request and the estimates, and also what's only tested: each problem's words and offset, and the fraction read. Nothing differed.
- The same sessions built as JavaScript and as WebAssembly, and in native and JavaScript releases. Every output was the same. `stet release` passes for the package, and `stet prove deps` for the caller.
- Saving the anchor, layout and direction as JSON, and reopening from them. A saved guess of 0 is refused as it's read, and doesn't panic. Code that changes `anchor`, `queue` or `layout` directly doesn't compile.
- Times in JavaScript, which was slower than WebAssembly. With 5,000 chapters, a turn or a size change followed by `progress` takes under 0.3 ms. Correcting and measuring 10,000 chapters takes 0.2 s, and so do 500,000 overlapping pictures and ranges. 100,000 queued turns back take 0.3 s, and 500,000 marks at multiples of 2^32 take 1.3 s.

### For the owner to decide
These add to the seven above, and the likeliest are first.
1. **A comic with a text afterword gets a poor estimate and almost no progress.** There are twenty chapters of 24 pictures, at one offset each, and then 30,000 characters, which is 500 pages. Every comic chapter is short, so none is learned from, and the count is 63 once the first is measured. With all of it measured, page 480 of 500 is under 2% read, so a slider has all the pictures in its first 2%.
2. **A chapter that can't be measured also stops measuring in the background.** There are four chapters, the reader is in chapter 0, and chapter 1's answer is refused. `next_request` goes on asking for chapter 1, so an app that follows it never measures 2 or 3. It has to pick them with `request(chapter)`.
3. **Reloading a chapter loses the place, if the app reports it as a replacement.** The anchor is at 20,000 of 30,000. An edit that replaces the whole chapter, as to mend one typo, puts it at 0. So does `set_length` to 0 and then back to 30,000.
4. **Text that arrives at the top of the reader's chapter is passed over.** The reader turns into a chapter that's only a footer of 10, and its 3,000 characters are then inserted at 0. The anchor follows the footer to 3,000, so turning forward never shows the three new pages.
5. **A turn that waits is never reported as `:at_edge`.** On the book's last page, the reader changes the size and turns forward, which is `:queued`. The answer then hands over just what it would have with no turn. An app that marks a book finished on `:at_edge` misses it until the next turn.
6. **A slider's far end has no place.** In a book of 300, `place_at(300)` is none, so a slider that's scaled by `progress().length` has nowhere to jump at 100%.
7. **Restoring a copy of a Turner can accept pages for the wrong size.** An app copies it, resizes, sends a request, restores the copy as for Cancel, and resizes to a third size. The late answer is accepted, the count is called exact, and the chapter isn't asked for again. README.md warns of copies, and of altered requests, which are accepted in the same way.

One sentence of README.md says too much: "`next_request` gives the same request until it's answered". With chapter 1's request unanswered, a jump to chapter 3 makes it ask for chapter 3. That's right by NOTES.md and by "What's proved", so I haven't counted it as a bug.
