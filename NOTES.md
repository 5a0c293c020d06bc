# Notes

## Rules that must always hold
1. However often I change the type size or rotate the screen, the same character stays on screen until I turn or jump.
2. Turning forward through the book shows me every page exactly once, in order.
3. Every offset of a double-width picture is on one page, and that page fills its spread.
4. A turn that has to wait isn't lost. Unless the size or the text changes meanwhile, my turns, including those taken back, leave me where I'd have been if nothing had needed measuring.
5. I never see pages that were measured for an opening with another number, for an earlier size or for an earlier text.
6. An edit that doesn't remove my character keeps me on it.
7. My page number is never beyond the page count, and both are exact once the whole book is measured.
8. Measuring a short chapter never changes how many pages another chapter is estimated to have. README.md says what's short.
9. With two columns, every page that isn't double-width is where its earliest mark says, and a facing range's two pages are seen together unless it gives way. README.md says when it does.
10. I see a blank only where the rules for marks, facing ranges, a chapter's first page and other pages call for one.
11. With two columns and `chapters_open_trailing`, a chapter's first page is on the trailing side and faces a blank, unless it's double-width, is marked, or is in a facing range that's kept.
12. Every turn that's refused at a cover is reported exactly once, whether or not it waited.

Rules 1 to 3 hold whatever is marked, and however chapters open.

## Other rules
- A spread never holds pages of two chapters, so pages don't swap sides as earlier chapters are measured. Pictures that should face each other go in one chapter, with an offset for each and a facing range over both.
- The spreads that queued turns go past count as shown. They're handed to the caller in order, and it decides whether to flick through them.
- A double-width picture is one page that fills a spread. With one page on screen it's still shown whole, and the caller scales it.
- A chapter's length may change in pages or in content, and the place is kept through both.
- A turn in either direction puts the anchor on the first character of the new spread. One that's refused at a cover leaves it alone.
- While a turn is queued, the screen stays as it is, and later turns queue behind it, even ones that go the other way, unless they take a turn back. README.md says when they do.
- A queued turn that outlasts a size change or an edit turns the new pages, so that no text is skipped. It may then land somewhere other than a turn that hadn't waited.
- A page that no mark, facing range or setting places goes on the trailing side if the page before it in its chapter is on the leading side, and otherwise on the leading side. A side that gets no page is blank.
- A blank isn't a page, and no spread is all blank. Marks, facing ranges and `chapters_open_trailing` change neither the page count nor the estimates. With one column they have no effect, though marks and ranges are still checked.
- `chapters_open_trailing` is off unless it's given, and is part of the layout, so switching it is a size change. Where it gives way on a chapter's first page, it doesn't move a later one instead.
- An empty chapter has one page with nothing on it, which is counted and can be marked. The chapter counts as one offset in the progress. A book with no chapters is refused.
- A chapter's start and end may be listed as breaks, and add no page. A repeated or unsorted break is refused.
- If several breaks are inside pictures, the problem gives the earliest, whatever order the pictures came in. Any other fault in the answer is reported first.
- An offset that's given two different placements is refused, even if neither mark would have counted. If there are several, the problem gives the earliest.
- A second answer to the same request replaces the first, marks and facing ranges included. The reader's spread is returned to be redrawn only if the answer changes it. If it pairs the pages differently, I may see one of them again.
- An answer to an outdated request is ignored and not refused, even if its breaks, pictures, marks or facing ranges are invalid. A request with another opening's number is outdated even if this book has no such chapter, but one with this opening's number is then refused.
- When an empty chapter gains text, a reader who's in it stays at its start.
- When nobody is waiting, the nearest unmeasured chapter is asked for, and the later of two that are equally near.
- The estimate never learns from a chapter's last page, even one that's longer than the others. README.md says when that misleads it.
- The fraction read is the share of the content before the anchor, so it doesn't move with the size, and is short of 100% on the last spread. There, `last_page` equals `page_count`.
