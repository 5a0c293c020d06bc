// The rules that take several calls to state. This file is only here for its proofs, and the
// package's users can't import it.

import ./pageturner { Direction, Layout, Page, Place, Request, Turner, has_character }

// Anything that happens while the reader only changes settings. An answer may be late or invalid.
pub type Reflow = resize(Layout) | set_direction(Direction) | supply(Request, List<Int>, List<Int>)

// Any number of size changes without a turn keeps the same character on screen.
pub fn reflow(edit book: Turner, changes: [Reflow]) {
  require book.queue.is_empty()

  claim book.anchor == old book.anchor
  claim if book.is_measured(book.anchor.chapter) {
    book.spread() is some(shown)
      and any page in shown.pages() { has_character(page, old book.anchor) }
  }

  for change in changes {
    invariant book.anchor == old book.anchor and book.queue.is_empty()

    match change {
      :resize(layout) => book.resize(layout)
      :set_direction(direction) => book.set_direction(direction)
      :supply(request, breaks, wide) => _ = book.supply(request, breaks, wide) catch _ { continue }
    }
  }
}

// Turning forward from the start of a measured book shows every page exactly once: the pages seen
// run from the first to the last, and each comes straight after the one before.
pub fn read_through(edit book: Turner) -> List<Page> {
  require book.next_request() is none and book.anchor == Place { chapter: 0, offset: 0 }

  claim terminates
  claim result.size >= 1 and result[0].chapter == 0 and result[0].index == 0
  claim every at in 1..result.size { book.is_next_page(result[at - 1], result[at]) }
  claim book.is_last_page(result[result.size - 1])

  var seen = pages_on_screen(book)
  loop {
    invariant book.queue.is_empty() and book.next_request() is none
    invariant seen.size >= 1 and seen[0].chapter == 0 and seen[0].index == 0
    invariant every at in 1..seen.size { book.is_next_page(seen[at - 1], seen[at]) }
    invariant seen.last() == pages_on_screen(book).last()
    decreases (book.chapter_count() - book.anchor.chapter, Int.max_value() - book.anchor.offset)

    if book.turn(:forward) != :moved { return seen }
    seen.append(pages_on_screen(book))
  }
}

fn pages_on_screen(book: Turner) -> List<Page> { book.spread()?.pages() else [] }

// Whatever spread is on screen, a page with a double-width picture is the whole of it.
pub fn look_at_pictures(edit book: Turner, request: Request, breaks: [Int], wide: [Int]) {
  claim if succeeds and (old book).is_current(request) and book.spread() is some(shown) {
    every page in shown.pages() {
      every offset in wide {
        if has_character(page, Place { chapter: request.chapter, offset }) { shown == :wide(page) }
      }
    }
  }

  book.supply(request, breaks, wide)
}
