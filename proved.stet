// The rules that take several calls to state. This file is only here for its proofs, and the
// package's users can't import it. The rules are in laws/, a subject to a file, and what they share
// is below.

part laws/turns, laws/pictures, laws/sides, laws/outdated

import ./pageturner {
  Direction, Edit, Layout, Page, Picture, Place, Request, Spread, Supplied, Turn, Turned, Turner,
  has_character,
}
import ./src/answers { Answer, are_consistent }
import ./src/offsets { holds }
import ./src/pairing { Half, Wish, half_of, is_kept }
import ./src/spread { has_offset, leading_page, offsets_end, trailing_page }
import ./src/wishes { wishes_of }

// A caller passes an answer's lists one by one, so these three do too.
fn give(edit book: Turner, request: Request, answer: Answer) -> Supplied {
  book.supply(request, answer.breaks, answer.wide, answer.marks, answer.facing)
}

spec fn is_valid(book: Turner, chapter: Int, answer: Answer) -> Bool {
  book.is_valid_answer(chapter, answer.breaks, answer.wide, answer.marks, answer.facing)
}

spec fn is_held(book: Turner, chapter: Int, answer: Answer) -> Bool {
  book.has_answer(chapter, answer.breaks, answer.wide, answer.marks, answer.facing)
}

// Every call that changes a Turner, with any arguments.
pub type Call =
  | turn(Turn)
  | jump(Place)
  | resize(Layout)
  | set_direction(Direction)
  | edit_chapter(Int, Edit)
  | set_length(Int, Int)
  | supply(Request, Answer)

// Returns the spreads that the call handed over, or none unless it was an answer that was accepted.
fn make(edit book: Turner, call: Call) -> List<Spread>? {
  match call {
    :turn(turn) => book.turn(turn)
    :jump(place) => book.jump(place)
    :resize(layout) => book.resize(layout)
    :set_direction(direction) => book.set_direction(direction)
    :edit_chapter(index, change) => book.edit_chapter(index, change)
    :set_length(index, length) => book.set_length(index, length)
    :supply(request, answer) => if give(edit book, request, answer) is :accepted(shown, _) {
      return shown
    }
  }

  none
}

// A spread that was handed over or on screen, and the book as it was then.
pub data Sight { book: Turner, shown: Spread }

// Returns what's seen from now until an answer for the chapter is accepted.
fn watch(edit book: Turner, chapter: Int, calls: [Call]) -> List<Sight> {
  claim every sight in result { sight.has_nothing_new(old book, chapter) }

  var seen = on_screen(book)
  for call in calls {
    invariant is_unchanged_or_outdated(book, old book, chapter)

    handed = make(edit book, call) catch _ { none }
    if handed is not none and call is :supply(request, _) and request.chapter == chapter { break }
    if handed is some(spreads) { seen.append(sights(book, spreads)) }
    seen.append(on_screen(book))
  }

  seen
}

fn sights(book: Turner, spreads: [Spread]) -> List<Sight> {
  spreads.map(shown => Sight { book, shown })
}

fn on_screen(book: Turner) -> List<Sight> { [Sight { book, shown: book.spread() else return [] }] }

spec fn Sight.has_nothing_new(self, earlier: Turner, chapter: Int) -> Bool {
  @book.is_fit_to_draw(@shown) and is_unchanged_or_outdated(@book, earlier, chapter)
}

// A size change or an edit may drop a chapter's pages, but then none of them are shown.
spec fn is_unchanged_or_outdated(book: Turner, earlier: Turner, chapter: Int) -> Bool {
  book.has_no_new_pages(earlier, chapter)
    and if book.is_measured(chapter) { book.layout == earlier.layout }
}

// Gives an answer, and returns what's seen until its chapter's next answer is accepted.
fn watch_answer(edit book: Turner, request: Request, answer: Answer, later: [Call]) -> List<Sight> {
  claim if succeeds {
    every sight in result { sight.is_drawn_from(request.chapter, answer) }
  }

  :accepted(handed, _) = give(edit book, request, answer) else return []
  first = sights(book, handed)
  first + watch(edit book, request.chapter, later)
}

// Whether any of the chapter's pages that are seen come from this answer.
spec fn Sight.is_drawn_from(self, chapter: Int, answer: Answer) -> Bool {
  @book.is_fit_to_draw(@shown)
    and if @book.is_measured(chapter) {
      is_held(@book, chapter, answer) and is_valid(@book, chapter, answer)
    }
}
