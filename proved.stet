// The rules that take several calls to state. This file is only here for its proofs, and the
// package's users can't import it. The rules are in laws/, a subject to a file, and what they share
// is below.

part laws/turns, laws/pictures, laws/sides, laws/outdated

import ./pageturner {
  Direction, Edit, Layout, Page, Picture, Place, Request, Spread, Supplied, Turn, Turned, Turner,
  has_character,
}
import ./src/answers { Answer, are_consistent }
import ./src/offsets { holds }
import ./src/pairing { Half, Wish, half_of, is_kept }
import ./src/spread { has_offset, leading_page, offsets_end, trailing_page }
import ./src/wishes { wishes_of }

// A caller passes an answer's lists one by one, so these three do too.
fn give(edit book: Turner, request: Request, answer: Answer) -> Supplied {
  book.supply(request, answer.breaks, answer.wide, answer.marks, answer.facing)
}

spec fn is_valid(book: Turner, chapter: Int, answer: Answer) -> Bool {
  book.is_valid_answer(chapter, answer.breaks, answer.wide, answer.marks, answer.facing)
}

spec fn is_held(book: Turner, chapter: Int, answer: Answer) -> Bool {
  book.has_answer(chapter, answer.breaks, answer.wide, answer.marks, answer.facing)
}

// Every call that changes a Turner, with any arguments.
pub type Call =
  | turn(Turn)
  | jump(Place)
  | resize(Layout)
  | set_direction(Direction)
  | edit_chapter(Int, Edit)
  | set_length(Int, Int)
  | supply(Request, Answer)

// Returns the spreads that the call handed over, or none unless it was an answer that was accepted.
fn make(edit book: Turner, call: Call) -> List<Spread>? {
  match call {
    :turn(turn) => book.turn(turn)
    :jump(place) => book.jump(place)
    :resize(layout) => book.resize(layout)
    :set_direction(direction) => book.set_direction(direction)
    :edit_chapter(index, change) => book.edit_chapter(index, change)
    :set_length(index, length) => book.set_length(index, length)
    :supply(request, answer) => if give(edit book, request, answer) is :accepted(shown, _) {
      return shown
    }
  }

  none
}

// Returns every spread that's on screen or handed over, from now until an answer for the chapter is
// accepted.
fn watch(edit book: Turner, chapter: Int, calls: [Call]) -> List<Spread> {
  claim are_as_measured(old book, chapter, result)

  var screens = on_screen(book)
  for call in calls {
    invariant book.has_no_new_pages(old book, chapter)
      and are_as_measured(old book, chapter, screens)

    handed = make(edit book, call) catch _ { none }
    if handed is some(spreads) {
      if call is :supply(request, _) and request.chapter == chapter { break }
      screens.append(spreads)
    }

    screens.append(on_screen(book))
  }

  screens
}

fn on_screen(book: Turner) -> List<Spread> { [book.spread() else return []] }

spec fn are_as_measured(book: Turner, chapter: Int, screens: [Spread]) -> Bool {
  every shown in screens {
    every page in shown.pages() { page.chapter != chapter or book.is_as_measured(shown, page) }
  }
}
