# pageturner
Keeps a reader's place in a book whose pages are recalculated whenever the font or window changes. You measure chapters when asked, and pass in turns and jumps. It tells you which pages to draw, how far along the reader is, and what to measure next. It does no input or output, and never sees the text.

Add it to a Stet project with `stet add PATH/TO/THIS/FOLDER books/pageturner`.

```stet
import books/pageturner { Layout, Turner }

fn main() {
  lengths: List<Int> = [900, 2500]
  var book = Turner(lengths, Layout { columns: :two })
  book.turn(:forward)  // Nothing is measured yet, so this is queued.
  measure(edit book, lengths, 500)
  draw(book)  // Chapter 1: 0 to 500, and 500 to 1000

  book.turn(:forward)  // The anchor is now character 1000.
  book.resize(Layout { columns: :one })
  measure(edit book, lengths, 300)
  draw(book)  // Chapter 1: 900 to 1200
}

// Your layout engine goes here. This one puts the same number of characters on every page.
fn measure(edit book: Turner, lengths: [Int], per_page: Int) {
  while book.is_waiting() and book.next_request() is some(request) {
    page_count = lengths[request.chapter].ceil_div(per_page)
    book.supply(request, List.filled_by(page_count, page => page * per_page))
  }
}

fn draw(book: Turner) {
  pages = (book.spread() else return).pages()
  ranges = pages.map(page => "{page.start} to {page.end}")
  Console.print("Chapter {pages[0].chapter}: {ranges.join(", and ")}")
}
```

demo/main.stet is a fuller reader, with word wrapping, facing pages and a double-width picture. Run it with `stet run demo/main.stet`.

## The calls
| Call | What it does |
|-|-|
| `Turner(lengths, layout, direction)` | Opens a book at its start. The layout has `columns`, which is `:one` or `:two`, and a `page_length_guess` for early estimates. |
| `spread()` | Returns what to draw: `:single(page)`, `:wide(page)` or `:pair(left, right)`, where a side may be blank. It's none until the reader's chapter is measured. |
| `next_request()` | Returns the chapter to measure next. `is_waiting()` says whether the reader is held up by it, and `request(chapter)` lets you pick another. |
| `supply(request, breaks, wide)` | Takes the offsets at which pages start, and those of double-width pictures. It returns `:stale`, or `:accepted` with the spreads that came on screen. |
| `turn(:forward)`, `turn(:back)` | Returns `:moved`, `:queued` or `:at_edge`. `queue` has the turns that are waiting. |
| `jump(place)` | Goes to a chapter and offset. Save `anchor`, and jump to it to reopen the book. |
| `resize(layout)` | Forgets every measurement. Call it when the font, the window or the orientation changes. |
| `set_direction(direction)` | Swaps the sides of each spread, for `:left_to_right` or `:right_to_left`. |
| `edit_chapter(chapter, edit)`, `set_length(chapter, length)` | Says that a chapter's text has changed. |
| `progress()` | Returns the position by content, and page numbers that are estimates until `is_exact`. |
| `place_at(position)` | Turns a slider's position into a place to jump to. |

- Offsets may be bytes, characters or any other unit. Give each picture at least one offset, since two pages can't start at the same one.
- Measuring may take as long as it likes, and answers may come in any order. A request doesn't say which book it's from, so hand it back only to the Turner that made it.
- Bad input fails with a `Problem`, and changes nothing.
- A turn takes time in the logarithm of its chapter's page count. `progress`, `place_at`, `next_request`, `resize` and edits may look at every chapter.

## How pages are estimated
A measured chapter counts its true pages. The rest are estimated from the mean length of the pages measured so far, leaving out each chapter's last page, and all the pages of a short chapter. Until a chapter that isn't short has been measured at more than one page, `page_length_guess` is used, which is 1,500 by default.

A chapter is **short** if its length is less than a quarter of the book's mean chapter length. The mean is `progress().length` divided by the number of chapters, with no rounding, and exactly a quarter isn't short. Today's lengths decide, so an edit to any chapter can change which are short.

So a few pictures or title pages at the front don't set the estimate for a novel. But a long chapter that's unlike the rest can still mislead it.

## What's proved
- With no turn waiting, any number of size changes, direction changes and measurements leaves the anchor where it was. Whenever its chapter is measured, its character is on screen.
- Turning forward from the start of a measured book shows every page exactly once, in order, and comes to an end. A turn in either direction goes to the neighboring spread, and is refused only at the covers.
- The pages are cut at exactly the breaks that you supplied, and every valid answer to a current request is accepted.
- A page with a double-width picture is a whole spread. In a pair, the earlier page is on the side where reading starts.
- Queued turns are taken in order, wait only while they need a measurement, and lead where they would have with more chapters measured. Only a jump drops them. The chapter that they need is the next request.
- A size change or an edit outdates the measurements and requests that it affects, and an answer to an outdated request changes nothing.
- An edit leaves the anchor on its character, unless it removes that character.
- The page numbers are never beyond the page count, and are exact once every chapter is measured.
- Measuring a short chapter never changes how many pages another chapter is estimated to have.
- No length or offset causes an overflow or an index out of range.

The laws that span several calls are in proved.stet, and the rest are beside the code.

## What's only tested
- The list of spreads that `supply` returns, and so that every page is handed to you once when turns had to wait.
- Where the anchor goes when its character is removed.
- The rest of the rule for estimates: that every chapter that isn't short is learned from, and the numbers that come of it.

tests/model.tests compares generated mixes of calls and late answers with a plain model, and tests/estimates.tests compares the estimates with another. test/large_book.stet reads a million pages in 10,000 chapters.

Two things are checked at run time: that a queued turn leads to a measured chapter, and that a chapter's count of revisions fits in an Int.
