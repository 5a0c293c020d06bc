# pageturner
Keeps a reader's place in a book whose pages are recalculated whenever the font or window changes. You measure chapters when asked, and pass in turns and jumps. It tells you which pages to draw, how far along the reader is, and what to measure next. It does no input or output, and never sees the text.

Add it to a Stet project with `stet add PATH/TO/THIS/FOLDER books/pageturner`.

```stet
import books/pageturner { Layout, Turner }

fn main() {
  lengths: List<Int> = [900, 2500]
  opening = 1  // Use a new number each time that you open or reopen a book.
  var book = Turner(lengths, opening, Layout { columns: :two })
  book.turn(:forward)  // Nothing is measured yet, so this is queued.
  measure(edit book, lengths, 500)
  draw(book)  // Chapter 1: 0 to 500, and 500 to 1000

  book.turn(:forward)  // The anchor is now character 1000.
  book.resize(Layout { columns: :one })
  measure(edit book, lengths, 300)
  draw(book)  // Chapter 1: 900 to 1200
}

// Your layout engine goes here. This one puts the same number of characters on every page.
fn measure(edit book: Turner, lengths: [Int], per_page: Int) {
  while book.is_waiting() and book.next_request() is some(request) {
    page_count = lengths[request.chapter].ceil_div(per_page)
    book.supply(request, List.filled_by(page_count, page => page * per_page))
  }
}

fn draw(book: Turner) {
  pages = (book.spread() else return).pages()
  ranges = pages.map(page => "{page.start} to {page.end}")
  Console.print("Chapter {pages[0].chapter}: {ranges.join(", and ")}")
}
```

demo/main.stet is a fuller reader, with word wrapping, a cover, facing pages and a double-width picture. Run it with `stet run demo/main.stet`.

## The calls
| Call | What it does |
|-|-|
| `Turner(lengths, opening, layout, direction)` | Opens a book at its start. `opening` is any Int that you choose for this opening, which you can read back as `book.opening`. Each request carries it. The layout has `columns`, which is `:one` or `:two`, the switch `chapters_open_trailing`, and a `page_length_guess` for early estimates. You can read it back as `book.layout`. |
| `spread()` | Returns what to draw: `:single(page)`, `:wide(page)`, `:centered(page)` or `:pair(left, right)`, where a side may be blank. It's none until the reader's chapter is measured. |
| `next_request()` | Returns the chapter to measure next. `is_waiting()` says whether the reader is held up by it, and `request(chapter)` lets you pick another. |
| `supply(request, breaks, wide, marks, facing)` | Takes the offsets at which pages start, a `Picture { start, end }` for each double-width picture, and any marks and facing ranges. The last three may be left out. It returns `:stale`, or `:accepted(shown, refused)` with the spreads that came on screen and the waiting turns that met a cover. |
| `turn(:forward)`, `turn(:back)` | Returns `:moved`, `:queued`, `:taken_back` or `:at_edge`. `queue` has the turns that are waiting. |
| `jump(place)` | Goes to a chapter and offset. Save `anchor`, and jump to it to reopen the book. |
| `resize(layout)` | Forgets every measurement. Call it when the font, the window or the orientation changes, or to switch `chapters_open_trailing`. |
| `set_direction(direction)` | Swaps the sides of each spread, blanks included, for `:left_to_right` or `:right_to_left`. |
| `edit_chapter(chapter, edit)`, `set_length(chapter, length)` | Says that a chapter's text has changed. `Edit { start, end, inserted }` replaces that range with so many new offsets. `set_length` takes the change to be at the chapter's end, so use `edit_chapter` for any other. |
| `progress()` | Returns the position by content, and page numbers that are estimates until `is_exact`. |
| `place_at(position)` | Turns a slider's position, from 0 to `progress().length`, into a place to jump to. It's none for any other position. |

- Offsets may be bytes, characters or any other unit. Give each picture at least one offset, since two pages can't start at the same one. Give a full-page picture about as many as a page of text, or the progress can be far off (see "How pages are estimated").
- A picture's `end` is the first offset after it, as a page's is. It has to lie within its chapter, and an empty chapter counts as one offset. Pictures may come in any order, and may repeat or overlap.
- A break may be at a picture's start or end. An answer with one between them fails with `:break_in_picture(offset)`, and you can answer the request again.
- If an edit removes the anchor's character, as when you report a reload as replacing the whole chapter, the anchor keeps its offset. But it goes no further than the first character after the inserted text, or the chapter's last character, so a plain deletion leaves it at the gap. **This is a guess,** since nothing says where the character went. If you know just what changed, report only that. Report a replacement as one edit, and not as a deletion and then an insertion.
- Measuring may take as long as it likes, and answers may come in any order. `next_request` doesn't move on just because you've called it, so it may give a request that you're still working on. Answering one twice does no harm.
- Give a book a new number each time that you open or reopen it, as from a counter. An answer to a request with another number is `:stale`, and is never refused. **Two openings with the same number can't be told apart,** and nor can two copies of one Turner, so each may accept the other's answers.
- Bad input fails with a `Problem`, and changes nothing. The exception is a `page_length_guess` below 1, which panics where you build the `Layout`. If you work it out from the window's size, pass `max(guess, 1)`.
- A turn takes time in the logarithm of its chapter's page count. `progress`, `place_at`, `next_request`, `resize` and edits may look at every chapter.

## Turns that wait
A turn is queued if it needs a chapter that isn't measured, or if other turns are waiting. But it **takes back** the newest waiting turn instead, and returns `:taken_back`, if:
- the reader's spread is on screen;
- all the waiting turns go the other way; and
- there are at least as many chapters beyond the reader's, in their direction, as waiting turns. With fewer, one of them might be refused at a cover, and then the two turns wouldn't cancel.

The screen stays as it is. If no turn is left waiting, the anchor goes to the spread's first character.

A waiting turn may meet a cover when an answer lets it go on. That answer lists it in `refused`, in order, as `:forward` or `:back`. So to learn that a book is finished, look for `:forward` there, as well as for `:at_edge` from a turn forward. A turn that a jump drops is never refused or listed.

**A chapter that can't be measured** goes on being requested, ahead of farther ones, and a turn into it goes on waiting. There are two ways out:
- Give an answer with no breaks, as in `book.supply(request, [])`. That makes the chapter one page, where you can show an error, and the requests move on. You can replace that answer later.
- Jump to the anchor, as in `book.jump(book.anchor)`. That drops the waiting turns and keeps the reader's place. The chapter is still requested.

## Which side a page goes on
With two columns, a chapter's pages pair up from its start. An answer can change that, as for a cover, a chapter that opens on the right, or a figure and its caption:

```
cover = Mark { offset: 0, placement: :centered }
figure = FacingRange { start: 2800, end: 3100 }
book.supply(request, breaks, marks: [cover], facing: [figure])
```

A **mark** places the page that holds its offset. If a page has several, the one with the earliest offset counts. A double-width page ignores its marks.

| Placement | Where the page goes |
|-|-|
| `:leading` | On the side where reading starts, which is the left when reading left to right. |
| `:trailing` | On the other side. |
| `:centered` | On a spread of its own, at its ordinary width. It's returned as `:centered(page)`. |

A **facing range** has a start and an end, as a picture does, but may have breaks inside it. If it lies on exactly two pages, they share a spread. On one page, or on three or more, it has no effect. Wishes can clash at some type sizes, so it gives way, and the answer is still accepted, if:
- either of its pages is double-width or centered;
- its first page is trailing by its mark, or its second is leading by its mark; or
- its first page is the second page of another facing range that's kept. Earlier pages are settled first.

A chapter's **first page** that isn't double-width, marked or in a facing range that's kept goes on the trailing side if the layout has `chapters_open_trailing`, as the next section explains.

**Every other page** goes on the trailing side if the page before it in its chapter is on the leading side, and otherwise on the leading side. A spread never holds pages of two chapters.

A side that gets no page is **blank**, and is none in the `:pair`. That can be either side, but never both. A blank isn't a page, and isn't numbered or counted, so marks and facing ranges don't change the page count or the estimates.

| Six pages, with a break every 10 | The spreads, left to right |
|-|-|
| Nothing else | 1\|2, 3\|4, 5\|6 |
| Offset 0 centered | 1 centered, 2\|3, 4\|5, 6\|blank |
| Offsets 0 and 40 trailing, and 25 leading | blank\|1, 2\|blank, 3\|4, blank\|5, 6\|blank |
| A facing range from 15 to 25 | 1\|blank, 2\|3, 4\|5, 6\|blank |

- With one column, marks and facing ranges are checked but have no effect, and a centered page is `:single`.
- They belong to their answer, so give them each time. A size change or an edit forgets them along with the breaks, and a second answer replaces them. Changing direction mirrors each spread, and needs no measuring.
- Both may come in any order, and may repeat. Ranges may overlap.
- An answer fails with `:outside_chapter(offset)` if a mark or a range isn't within its chapter, with `:empty_facing_range(offset)` or `:reversed_range` if a range doesn't end after it starts, and with `:conflicting_marks(offset)` if one offset has two different placements. An outdated answer is still `:stale`.

## Opening chapters on the right
Many comics were drawn for a first page that stands alone, and some readers like each chapter of a novel to open on the right, as in print. One switch does both, and suits a reading app's menu:

```
book.resize(Layout { ..book.layout, chapters_open_trailing: true })
```

With it on and two columns, each chapter's first page goes on the trailing side, which is the right when reading left to right, and faces a blank. That includes the book's first chapter, and one that has a single page or is empty. The later pages follow the rules above.

What the book says about a first page comes before the switch. If that page is double-width, is marked, or is in a facing range that's kept, the chapter is as it would be with the switch off.

| Six pages, with the switch on | The spreads, left to right |
|-|-|
| Nothing else | blank\|1, 2\|3, 4\|5, 6\|blank |
| Offset 0 centered | 1 centered, 2\|3, 4\|5, 6\|blank |
| Offset 0 leading, or a facing range from 5 to 15 | 1\|2, 3\|4, 5\|6 |

- It's off unless it's given, and has no effect with one column. Its blanks change neither the page count nor the estimates, and a change of direction mirrors them.
- Give it in the layout when you open the book, and switch it with `resize`, which forgets the measurements and keeps the anchor. `resize` replaces the whole layout, so give it each time, as `..book.layout` does. Edits and jumps leave it alone.

## How pages are estimated
A measured chapter counts its true pages. The rest are estimated from the mean length of the pages measured so far, leaving out each chapter's last page, and all the pages of a short chapter. Until a chapter that isn't short has been measured at more than one page, `page_length_guess` is used, which is 1,500 by default.

A chapter is **short** if its length is less than a quarter of the book's mean chapter length. The mean is `progress().length` divided by the number of chapters, with no rounding, and exactly a quarter isn't short. Today's lengths decide, so an edit to any chapter can change which are short.

So a few pictures or title pages at the front don't set the estimate for a novel. But a long chapter that's unlike the rest can still mislead it. So can chapters whose text is nearly all on their last page, such as a picture followed by a poem.

**Pictures with one offset each count for almost nothing beside text,** both in the estimate and in the fraction read, which go by offsets. Take a comic with twenty chapters of 24 such pictures, and then an afterword of 30,000 characters. Once its first chapter is measured, its 500 pages are estimated at 63. Page 480 is under 2% read, however much is measured. So give a full-page picture about as many offsets as a page of text. With 1,500 each, that comic is estimated at 500 pages, and page 480 is about 96% read.

## What's proved
The **anchor** is the character that marks the reader's place. A name in brackets is that rule's proof in proved.stet, and the other proofs are beside the code. The rules all hold whatever marks and facing ranges the answers give, and with `chapters_open_trailing` on or off.

**The reader's place**
- With no turn waiting, any number of size changes, direction changes and measurements leaves the anchor where it was. Whenever its chapter is measured, its character is on screen (`reflow`).
- `edit_chapter` leaves the anchor on its character. If that's removed, the anchor keeps its offset, but goes no further than the first character after the inserted text, or the chapter's last character. No edit lowers its offset by more than the chapter shrinks.
- `set_length` leaves the anchor at its offset, or on the chapter's last character if that offset is gone. If the text before the anchor grew or shrank, that's a different character.
- Every valid jump, edit and new length is accepted, as long as the book's length fits in an Int.
- Only `set_direction` changes the reading direction, and only `resize` changes the layout. No call changes the opening's number.

**Turns**
- Turning forward from the start hands you every page exactly once, in order, however the turns are interleaved with answers and direction changes (`read_while_measuring`). If you give a valid answer whenever the reader waits, they reach the last page (`read_through`).
- A turn that moves, in either direction, goes to the neighboring spread and puts the anchor on its first character. A turn is refused only at the book's start or end.
- A turn takes back the newest waiting one on just the three conditions above. The screen stays as it is, and so does the anchor, unless no turn is left waiting. Then it goes to the spread's first character.
- Queued turns are taken in order. The oldest waits only for the reader's own chapter or the one that it leads into. Unless it's taken back, only a jump drops one. The reader ends up where the same turns, including those taken back, lead in a book that had those pages from the start (`turn_in_both`).
- Every turn that's refused at a cover is reported exactly once: as `:at_edge`, or if it waited, by the answer that takes it. Once no turn is waiting, the reports are those of a book that had its pages from the start, in the same order (`turn_in_both`).
- `supply` returns the reader's own spread if that's new or changed, and then one for each queued turn that moved. The last is the one on screen, and if there are none, the screen is as it was. Repeating a chapter's latest answer changes nothing, and returns no spread or refused turn.
- The next request is for the chapter that the reader is waiting for, or else the nearest unmeasured one, and the later of two that are equally near.

**What's drawn,** whether it comes from `spread` or from `supply`
- An answer to a current request is refused if anything in it is outside the chapter, a break is repeated, out of order or inside a picture, a picture or a facing range doesn't end after it starts, or an offset has two different placements. It then changes nothing. Any other is accepted.
- A chapter's pages are cut at exactly the breaks of its latest accepted answer. Each double-width picture is all on one page, which fills its spread (`look_at_pictures`).
- No spread is all blank. If one has two pages, they're from one chapter, and the earlier is on the leading side.
- With two columns, every page is on the side that the rules above give it, by its chapter's latest accepted answer. A page that isn't double-width is where its earliest mark says. If a facing range lies on exactly two pages, they share a spread unless it gives way. With one column, every spread is `:single` or `:wide` (`look_at_sides`).
- With two columns and `chapters_open_trailing`, a chapter's first page is on the trailing side and faces a blank, unless it's double-width, is marked, or is in a facing range that's kept. With the switch off, and the same exceptions, it's on the leading side (`look_at_sides`).
- A blank comes after a page only at its chapter's end, or if the next page is double-width, is marked leading or centered, or is the first of a facing range that's kept. A blank comes before a page only if that's marked trailing and doesn't follow a leading page of its chapter, or if it's a chapter's first and `chapters_open_trailing` is on (`look_at_sides`).
- A size change outdates every chapter, and an edit or a new length outdates only its own. No page of an outdated chapter is shown until a new answer is accepted (`look_after_change`). An answer to an earlier request for that chapter is never accepted, and changes nothing (`answer_late`).
- A book that's just been opened shows no page of a chapter until an answer for it is accepted (`look_after_opening`). An answer to a request from an opening with another number is never accepted or refused, and changes nothing (`answer_another_opening`).

**Progress**
- The position counts the offsets before the anchor, and `place_at` returns the place that has a given position. The book's length gives the last chapter's last character, or its offset 0 if it's empty. Negative and larger positions have no place.
- The page numbers are never beyond the page count, and are exact once every chapter is measured.
- Measuring a short chapter never changes how many pages another chapter is estimated to have.

No length or offset causes an overflow or an index out of range.

## Where the proofs stop
- "Every page exactly once" is about a reading with no jump, turn back, size change or edit. It counts every spread that `supply` returns, so if you draw only the last, the reader misses the others.
- That queued turns end where they would have in a measured book, and that the same ones are refused, is proved when only turns and answers happen meanwhile. After a size change or an edit, they're proved to be kept, and they turn the new pages, or are reported if they meet a cover.
- Neither of those two rules covers a second answer that gives a chapter different pages, or puts them on different sides. For "every page exactly once", that only matters in the chapter on screen.
- The package never sees the text, so it trusts your measurements and edits. Only the pictures that you list are kept whole.
- It also trusts you to hand each request back unaltered, and to give each opening a number of its own.

## What's only tested
- The rest of the rule for estimates: that every chapter that isn't short is learned from, and the numbers that come of it.
- That marks, facing ranges and `chapters_open_trailing` leave the estimates alone.
- Which `Problem` a refused call fails with, which offset it gives, and the fraction read.

tests/model.tests compares generated mixes of calls, new openings, late answers, layouts, marks and facing ranges with a plain model, and turns that wait with those in a measured book. tests/estimates.tests compares the estimates with another model. Both also compare the anchor, `is_waiting` and the next request after every call. tests/pictures.tests draws breaks and pictures that may clash, and tests/sides.tests has examples of marks, facing ranges and chapters that open on the right, and draws marks that may clash. proved.tests runs the laws on turns, pictures, sides and outdated pages with small books. test/large_book.stet reads a million pages in 10,000 chapters, test/many_pictures.stet a million pictures in one, and test/many_marks.stet a million marks and a million facing ranges. test/many_turns.stet takes back two million turns. test/import.sh adds the package to a new project, runs the first example above, and proves a program that makes every call.

Two things are checked at run time: that a `page_length_guess` is at least 1, and that a chapter's count of revisions fits in an Int.
