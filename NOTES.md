# Notes

## Rules that must always hold
1. The same character stays on screen until I turn or jump, however often I change the type size or rotate the screen, and through any edit that doesn't remove it.
2. Turning forward through the book shows me every page exactly once, in order.
3. Every offset of a double-width picture is on one page, and that page fills its spread.
4. A turn that has to wait isn't lost. Unless the size or the text changes meanwhile, my turns, including those taken back, leave me where I'd have been if nothing had needed measuring.
5. Every turn that's refused at either end of the book is reported exactly once, whether or not it waited.
6. I never see pages that were measured for an opening with another number, for an earlier size or for an earlier text.
7. My page number is never beyond the page count, and both are exact once the whole book is measured.
8. Measuring a short chapter never changes how many pages another chapter is estimated to have. README.md says what's short.
9. With two columns, every page is on the side that README.md's rules give it, and I see a blank only where they call for one. So a page that isn't double-width is where its earliest mark says, and a facing range's two pages are seen together unless it gives way. With `chapters_open_trailing`, a chapter's first page is on the trailing side and faces a blank, unless it's double-width, is marked, or is in a facing range that's kept.

## Other rules
- A turn that's refused at either end of the book leaves the anchor alone.
- An empty chapter's one page can be marked. When the chapter gains text, a reader who's in it stays at its start.
- A book with no chapters fails to open.
- A chapter's start and end may be listed as breaks, and add no page.
- An answer with several faults fails with the first of these: a bad break, a bad picture, a bad mark, a bad facing range, and a break inside a picture. Of several breaks inside pictures, or several offsets with two placements, the problem gives the earliest, whatever order they came in.
- Two different placements for one offset fail even if neither mark would have counted.
- An answer for a chapter that the book doesn't have fails if its request has this opening's number, and is stale if it has another.
- The fraction read is the share of the content before the anchor, so it doesn't move with the size, and is short of 100% on the last spread. There, `last_page` equals `page_count`.
