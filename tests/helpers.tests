// What the example tests share.

import ../pageturner { Layout, Page, Picture, Place, Spread, Supplied, Turn, Turner }

pub const two_up = Layout { columns: :two }

pub fn at(chapter: Int, offset: Int) -> Place { Place { chapter, offset } }

pub fn picture(start: Int, end: Int) -> Picture { Picture { start, end } }

// A page of chapter 0.
pub fn page(index: Int, start: Int, end: Int) -> Page { Page { chapter: 0, index, start, end } }

// Measures a chapter as if every page held the same number of characters.
pub fn measure(edit book: Turner, index: Int, page_length: Int) -> ignorable Supplied {
  count = book.chapters[index].length.ceil_div(page_length)
  book.supply(book.request(index), List.filled_by(count, page => page * page_length))
}

// Opens a book at offset 25 of its first chapter, which is the only one that's measured. If that
// has 30 characters, the reader is on its last page.
pub fn at_end_of_first(lengths: [Int]) -> Turner {
  var book = Turner(lengths, opening: 1)
  measure(edit book, 0, 10)
  book.jump(at(0, 25))
  book
}

pub fn spreads_in(supplied: Supplied) -> List<Spread> {
  :accepted(spreads, _) = supplied else panic("the answer was stale")
  spreads
}

// Returns every spread of a measured book, and checks that turning back meets the same ones.
pub fn all_spreads(take book: Turner) -> List<Spread> {
  book.jump(at(0, 0))
  forward = spreads_to_the_end(edit book, :forward)
  expect spreads_to_the_end(edit book, :back).reversed() == forward
  forward
}

fn spreads_to_the_end(edit book: Turner, turn: Turn) -> List<Spread> {
  var spreads = List<Spread>()
  loop {
    expect not book.is_waiting()
    spreads.push(book.spread() else panic("the book is measured"))
    if book.turn(turn) == :at_edge { return spreads }
  }
}

// Says which text a spread has, as in "1:20-40" for the characters 20 to 39 of chapter 1.
fn text_range(shown: Spread) -> Text {
  pages = shown.pages()
  "{pages[0].chapter}:{pages[0].start}-{pages[pages.size - 1].end}"
}

pub fn screen(book: Turner) -> Text { text_range(book.spread() else return "nothing") }

pub fn shown_by(supplied: Supplied) -> List<Text> { spreads_in(supplied).map(text_range) }
