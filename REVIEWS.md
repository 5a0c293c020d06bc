# Reviews

## 2027-01-08, at ee1bd32
**No bug found.**

### What I tried
All of it was from a separate project that imports the package.
- Every chapter of one to five pages, with each page plain, leading, trailing, centered or double-width, every set of facing ranges, `chapters_open_trailing` on and off, and both directions. In all 222,220 cases, queued turns, turns back, jumps and page numbers matched a model of the README's rules, written in Python.
- 5,000 size changes that also switched the columns and the setting, each with a late, invalid answer. The character stayed on screen, and every late answer was ignored.
- Switching the setting and growing a chapter while turns wait, second answers, and a refused answer for the chapter that a turn waits for.
- Offsets, ranges, edits and lengths at a chapter's ends and at an Int's limits, and the demo. Nothing panicked.
- Times. A turn costs the same in a chapter of 1,000 pages as in one of 2,000,000. An answer with 2,000,000 breaks, marks and facing ranges takes 1 s. Measuring a whole book and calling `progress` after each answer takes 1.2 s for 10,000 chapters and 66 s for 50,000, as the README's "may look at every chapter" allows.

### For the owner to decide
These follow the rules as written, but could hurt a reader. The likeliest are first.
1. **`set_length` loses the reader's character unless the change is at the chapter's end.** The anchor is at 500 in a chapter of 1,000, and 300 characters are added at the start. After `set_length(0, 1300)` it's still 500, though its character is at 800, where `edit_chapter` puts it. README.md offered both calls for any change, and called this proved. I've corrected its words.
2. **An app that draws only the last spread from `supply`, or only `spread()` as the README's example does, can skip text.** The reader is on 300 to 400, changes the size, and turns before the answer comes, with a break every 290. It hands over 290 to 580 and then 580 to 870, so that app never shows 400 to 580. Text that's added to a chapter's last page while a turn out of it waits can go by in the same way. NOTES.md counts such spreads as shown.
3. **A chapter that can't be measured blocks turns both ways.** There are two chapters of 30, the reader is on chapter 0's last page, and chapter 1's answer is refused. After a turn forward and two back, all three are queued, and the screen stays as it is until the app jumps or gives a valid answer.
4. **One picture can wreck the estimate.** There are twenty chapters of 1,400, each a picture of one offset and then a poem. Once chapter 0 is answered with a break at 1, the count goes from 20 to 26,602, and the true count is 40. You've accepted this limit before.
5. **Two openings with the same number take each other's answers.** A late answer for a chapter of 1,000, with a break at 500, is accepted by a book whose chapter is 9,000 long. It then reports exactly 2 pages. You've accepted this limit too.
6. **The switch does nothing in a chapter whose first page is marked leading.** Six pages stay 1|2, 3|4 and 5|6, though the ticket says that a first page goes on the trailing side. This is the open question in NOTES.md.
7. **A second answer can show a page twice.** On 1|2, a second answer that centers page 1 hands over page 1 alone, so page 2 is still to come again.
