# pageturner
This package keeps a reader's place in a book whose pages are recalculated whenever the font or window changes. Your app measures chapters when it's asked to, and passes in turns and jumps. The package tells it which pages to draw, how far along the reader is, and what to measure next. It does no input or output, and never sees the text.

## A first app
You need five terms:
- An **offset** is a position in a chapter, in characters, bytes or any other unit. Chapters and offsets both count from 0. A range's `end` is the first offset after it.
- The **anchor** is the character that marks the reader's place, as a chapter and an offset.
- A **spread** is what's on screen at one time, which is one page or two.
- An **opening** is one use of a book, from when you open it until you close it. You give each a number.
- An **answer** is your measurement of a chapter that the package requested. It lists the **breaks**, which are the offsets at which pages start.

Add the package to a Stet project with `stet add PATH/TO/THIS/FOLDER books/pageturner`. Then put this in src/main.stet, and run it with `stet run`.

```stet
import books/pageturner { Layout, Turner }

fn main() {
  lengths: List<Int> = [900, 2500]
  opening = 1  // Use a new number each time that you open or reopen a book.
  var book = Turner(lengths, opening, Layout { columns: :two })
  book.turn(:forward)  // Nothing is measured yet, so this turn waits.
  measure(edit book, lengths, 500)
  draw(book)  // Chapter 1: 0 to 500, and 500 to 1000

  book.turn(:forward)  // The anchor is now character 1000.
  book.resize(Layout { columns: :one })
  measure(edit book, lengths, 300)
  draw(book)  // Chapter 1: 900 to 1200
}

// Your layout engine goes here. This one puts the same number of characters on every page.
fn measure(edit book: Turner, lengths: [Int], per_page: Int) {
  while book.is_waiting() and book.next_request() is some(request) {
    page_count = lengths[request.chapter].ceil_div(per_page)
    book.supply(request, List.filled_by(page_count, page => page * per_page))
  }
}

fn draw(book: Turner) {
  pages = (book.spread() else return).pages()
  ranges = pages.map(page => "{page.start} to {page.end}")
  Console.print("Chapter {pages[0].chapter}: {ranges.join(", and ")}")
}
```

**An app that draws only `spread()`, as this one does, can skip text.** Here chapter 0 is never drawn, because the waiting turn goes past it as soon as it's measured. If a size change or an edit adds text to the reader's spread while a turn waits, that goes by in the same way. `supply` returns every spread that came on screen, so show each of those if the reader mustn't miss any.

**Give every opening a new number,** as from a counter. Two openings with the same number can't be told apart, so each may accept the other's answers and show the wrong pages. The same goes for two copies of one Turner, as when you restore an old copy to cancel a size change.

demo/main.stet is a fuller reader, with word wrapping, a cover picture, facing pages and a double-width picture. Run it from this folder with `stet run demo/main.stet`.

## The calls
| Call | What it does |
|-|-|
| `Turner(lengths, opening, layout, direction)` | Opens a book at its start. `opening` may be any Int. The layout has `columns`, which is `:one` or `:two`, the switch `chapters_open_trailing`, and a `page_length_guess`. You can read back `book.opening`, `book.layout` and `book.direction`. |
| `spread()` | Returns `:single(page)`, `:wide(page)`, `:centered(page)` or `:pair(left, right)`. It's none until the reader's chapter is measured. |
| `next_request()` | Returns the chapter to measure next. `is_waiting()` says whether the reader is held up by it, and `request(chapter)` lets you pick another. |
| `supply(request, breaks, wide, marks, facing)` | Gives an answer. The last three lists may be left out. |
| `turn(:forward)`, `turn(:back)` | Turns one spread. |
| `jump(place)` | Goes to a chapter and offset, and drops any waiting turns. Save `book.anchor`, and jump to it to reopen the book. |
| `resize(layout)` | Replaces the whole layout, forgets every measurement and keeps the anchor. Call it when the font, the window or the orientation changes. |
| `set_direction(direction)` | Mirrors each spread for `:left_to_right` or `:right_to_left`, and needs no measuring. |
| `edit_chapter(chapter, edit)`, `set_length(chapter, length)` | Says that a chapter's text has changed. |
| `progress()` | Returns the position by content, and page numbers that are estimates until `is_exact`. |
| `place_at(position)` | Turns a slider's position, from 0 to `progress().length`, into a place. The far end gives the book's last character, and a position outside that range gives none. |

A call with bad input fails with a `Problem`, and changes nothing. **The exception is a `page_length_guess` below 1, which panics** where you build the `Layout`. If you work it out from the window's size, pass `max(guess, 1)`.

A turn takes time in the logarithm of its chapter's page count. `progress`, `place_at`, `next_request`, `resize` and edits may look at every chapter.

## Measuring
The next request is for the chapter that the reader is waiting for, or else the nearest unmeasured one, and the later of two that are equally near. Measuring may take as long as it likes, and answers may come in any order. `next_request` doesn't move on just because you've called it, so it may give a request that you're still working on.

`supply` ends in one of three ways:
- It returns `:accepted(shown, refused)`. `shown` has the reader's own spread if that's new or changed, and then one for each waiting turn that moved. The last is on screen, and if there are none, the screen is as it was. `refused` is explained under "Turns".
- It returns `:stale`, and changes nothing, if the request is from another opening, or from before a size change or an edit to its chapter. A stale answer never fails, even if it's invalid.
- It fails, and you can answer the request again, if:
  - anything is outside the chapter (`:outside_chapter`);
  - a break is repeated or out of order (`:break_out_of_order`), or is inside a picture (`:break_in_picture`);
  - a picture or a facing range doesn't end after it starts (`:empty_picture`, `:empty_facing_range` or `:reversed_range`); or
  - an offset is marked with two different placements (`:conflicting_marks`).

Repeating an answer changes nothing. A different answer to the same request replaces the first, and if it cuts or pairs the pages differently, the reader may see one of them again.

**Pictures.** Give each picture at least one offset, since two pages can't start at the same one. An empty chapter counts as one offset, and has one page. List each double-width picture in `wide`, as a `Picture { start, end }`. Its page fills a spread as `:wide(page)`, even with one column, where you scale it to fit. Pictures may come in any order, and may repeat or overlap. A break may be at a picture's start or end.

**A chapter that can't be measured** goes on being requested ahead of farther ones, and a turn into it goes on waiting, and holds up later turns. There are two ways out:
- Answer with no breaks, as in `book.supply(request, [])`. That makes the chapter one page, where you can show an error, and the requests move on. You can replace that answer later.
- Call `book.jump(book.anchor)`. That drops the waiting turns and keeps the reader's place. The chapter is still requested.

## Turns
| `turn` returns | What happened |
|-|-|
| `:moved` | The neighboring spread is on screen, and the anchor is on its first character. |
| `:at_edge` | The turn was **refused**, because the book has no more pages that way. |
| `:queued` | The turn **waits**, because it needs a chapter that isn't measured, or other turns are waiting. The screen stays as it is. `book.queue` lists the waiting turns, and answers take them in order. |
| `:taken_back` | The turn canceled the newest waiting one. The screen stays as it is. If no turn is left waiting, the anchor goes to the spread's first character. |

A turn takes back a waiting one if all three of these hold, and otherwise it waits too:
- The reader's spread is on screen.
- All the waiting turns go the other way.
- There are at least as many chapters beyond the reader's, in that direction, as waiting turns. With fewer, one of them might be refused, and then the two turns wouldn't cancel.

A waiting turn may be refused when an answer lets it go on. That answer lists it in `refused`, in order, as `:forward` or `:back`. So to learn that a book is finished, look for `:forward` there, as well as for `:at_edge` from a turn forward. A turn that a jump drops is never refused or listed.

A waiting turn outlasts a size change or an edit, and turns the new pages. It may then land somewhere other than a turn that hadn't waited.

## When the text changes
`Edit { start, end, inserted }` replaces that range of a chapter with so many new offsets. Only that chapter has to be measured again, and the anchor stays on its character.

- **Text that's inserted at the anchor goes before the reader,** unless the chapter was empty. So turning forward may never show it. If a chapter's text arrives above a footer that the reader is on, jump to the chapter's start.
- **If an edit removes the anchor's character, its new place is a guess.** It keeps its offset, but goes no further than the first character after the inserted text, or the chapter's last character. So a plain deletion leaves it at the gap. If you know just what changed, report only that.
- **Report a replacement or a reload as one edit.** A deletion and then an insertion loses the place, and so does `set_length` to 0 and back.
- **`set_length` takes the change to be at the chapter's end.** The anchor keeps its offset, or goes to the last character if that offset is gone. If the text before it grew or shrank, that's a different character, so use `edit_chapter`.

## Which side a page goes on
With two columns, a chapter's pages pair up from its start. The **leading** side is the one where reading starts, which is the left when reading left to right, and the other is the **trailing** side. An answer can change the pairing, as for a cover picture, or a figure and its caption:

```
cover = Mark { offset: 0, placement: :centered }
figure = FacingRange { start: 2800, end: 3100 }
book.supply(request, breaks, marks: [cover], facing: [figure])
```

The first of these rules that applies to a page places it:
1. A **double-width** page fills its spread.
2. A **mark** puts the page that holds its offset on the `:leading` or `:trailing` side, or makes it `:centered`, on a spread of its own at its ordinary width. If a page has several marks, the one with the earliest offset counts.
3. A **facing range** that lies on exactly two pages puts them in one spread. On one page, or on three or more, it has no effect. It gives way, and the answer is still accepted, if:
   - either of its pages is double-width or centered;
   - its first page is marked trailing, or its second is marked leading; or
   - its first page is the second page of another facing range that's kept. Earlier pages are settled first.
4. With **`chapters_open_trailing`**, a chapter's first page goes on the trailing side and faces a blank. That includes the book's first chapter, and one that has a single page or is empty. If an earlier rule places that page, the switch does nothing in its chapter.
5. **Any other page** goes on the trailing side if the page before it in its chapter is on the leading side, and otherwise on the leading side.

A side that gets no page is **blank**, and is none in the `:pair`. A spread is never all blank. A blank isn't a page, so it changes neither the page numbers nor the estimates.

| Six pages, with a break every 10 | The spreads, left to right |
|-|-|
| Nothing else | 1\|2, 3\|4, 5\|6 |
| Offset 0 centered | 1 centered, 2\|3, 4\|5, 6\|blank |
| Offsets 0 and 40 trailing, and 25 leading | blank\|1, 2\|blank, 3\|4, blank\|5, 6\|blank |
| A facing range from 15 to 25 | 1\|blank, 2\|3, 4\|5, 6\|blank |
| `chapters_open_trailing` | blank\|1, 2\|3, 4\|5, 6\|blank |
| The same, with offset 0 leading or a facing range from 5 to 15 | 1\|2, 3\|4, 5\|6 |

A spread never holds pages of two chapters, so pages don't swap sides as earlier chapters are measured. Put pictures that should face each other in one chapter, with a facing range over both.

Marks and facing ranges belong to their answer, so give them each time. They may come in any order, and may repeat or overlap. With one column they're checked but have no effect, and every spread is `:single` or `:wide`.

`chapters_open_trailing` suits comics that were drawn for a first page that stands alone, and novels whose chapters open on the right. It's off unless it's given, and has no effect with one column. It's part of the layout, so give it in every `resize`, and switch it like this:

```
book.resize(Layout { ..book.layout, chapters_open_trailing: true })
```

## How pages are estimated
A measured chapter counts its true pages. The rest are estimated from the mean length of the pages measured so far. Short chapters are left out of that mean altogether, and so is the last page of every other chapter. Until there's a page to learn from, `page_length_guess` is used, which is 1,500 by default.

A chapter is **short** if its length is less than a quarter of the book's mean chapter length, which is `progress().length` divided by the number of chapters, with no rounding. An edit to any chapter can change which are short.

So a few pictures or title pages at the front don't set the estimate for a novel. But a long chapter that's unlike the rest can still mislead it. So can chapters whose text is nearly all on their last page, such as a picture followed by a poem.

**Give a full-page picture about as many offsets as a page of text,** since the estimate and the fraction read both go by offsets. Take a comic with twenty chapters of 24 pictures, and then an afterword of 30,000 characters. With one offset for each picture, its 500 pages are estimated at 63 once the first chapter is measured, and page 480 is always under 2% read. With 1,500 each, the estimate is 500, and page 480 is about 96% read.

## What's proved
`stet prove` checks these for every input, whatever the marks, facing ranges and layout. A name in brackets is a proof in laws/, and the other proofs are beside the code.

- **The place is kept.** With no turn waiting, any number of size changes, direction changes and answers leaves the anchor where it was, and its character is on screen whenever its chapter is measured (`reflow`). Edits and new lengths move the anchor just as "When the text changes" says, and none lowers its offset by more than the chapter shrinks.
- **Turning forward from the start hands you every page exactly once,** in order, however the turns are interleaved with answers and direction changes (`read_while_measuring`). If you give a valid answer whenever the reader waits, they reach the last page (`read_through`).
- **A double-width picture is never split.** It's all on one page, which fills its spread, and pages are cut at exactly the breaks of their chapter's latest accepted answer (`look_at_pictures`).
- **Waiting doesn't change where turns lead.** Once none is waiting, the reader is where the same turns, including those taken back, lead in a book that had those pages from the start. The same turns have been reported as refused, once each and in the same order (`turn_in_both`).
- **Every page is on the side that the five rules give it,** and there's no blank that they don't call for (`look_at_sides`). A spread's two pages are from one chapter, with the earlier on the leading side.
- **No outdated page is shown.** After an opening, a size change or an edit, an affected chapter shows nothing until an answer is accepted (`look_after_opening`, `look_after_change`). That's never an answer to an earlier request, or to another opening's (`answer_late`, `answer_another_opening`).
- **Page numbers** are never beyond the page count, and are exact once every chapter is measured. Measuring a short chapter never changes another's estimate. The position counts the offsets before the anchor, and `place_at` returns the place at a position.
- **The calls do as described.** That covers which chapter is requested, which answers are accepted, stale or failed, what `supply` and `turn` return, and when a turn waits or is taken back. Every valid jump, edit and new length is accepted, as long as the book's length fits in an Int. Only `resize` changes the layout, only `set_direction` changes the direction, and no call changes the opening's number.
- **No length or offset causes an overflow** or an index out of range.

### Where the proofs stop
- "Every page exactly once" is about a reading with no jump, turn back, size change or edit, and it counts every spread that `supply` returns.
- "Waiting doesn't change where turns lead" is proved when only turns and answers happen meanwhile. After a size change or an edit, the waiting turns are proved to be kept, and to turn the new pages or be reported as refused.
- Neither of those two rules covers a second answer that gives a chapter different pages, or puts them on different sides. For "every page exactly once", that only matters in the chapter on screen.
- The package trusts your measurements and edits, and only keeps whole the pictures that you list. It also trusts you to hand each request back unaltered, and to give each opening a number of its own.
- Two things are checked at run time: that a `page_length_guess` is at least 1, and that a chapter's count of revisions fits in an Int.

## What's only tested
- The rest of the rule for estimates is only tested: that every chapter that isn't short is learned from, and the numbers that come of it.
- So is the rule that marks, facing ranges and `chapters_open_trailing` leave the estimates alone.
- So are the fraction read, which `Problem` a call fails with, and the offset that it gives.

`stet test --scripts` runs all of these:

| Where | What it checks |
|-|-|
| tests/model.tests | It compares generated mixes of every call with a plain model, and waiting turns with those in a measured book. |
| tests/estimates.tests | It compares the estimates with another model. |
| pageturner.tests, and the rest of tests/ | They have examples, a subject to a file. Those on pictures and sides also generate answers that may clash. |
| The tests in src/ | They have examples of pages, spreads and single turns. |
| proved.tests | It runs the proved rules on small books. |
| test/import.sh | It adds the package to a new project, runs the first example above, and proves a program that makes every call. |
| The programs in test/ | They try a million pages in 10,000 chapters, a million each of pictures, marks and facing ranges, and two million turns taken back. |
