// Reads a book of 10,000 chapters and a million pages from cover to cover. Every turn is made
// before anything is measured, which is as long as the queue can usefully get.

import pageturner { Layout, Picture, Turner }

const chapter_count = 10_000
const pages_per_chapter = 100
const page_length = 1000

fn main() -> u8 {
  lengths = List.filled(chapter_count, pages_per_chapter * page_length)
  breaks = List.filled_by(pages_per_chapter, page => page * page_length)
  picture = Picture { start: 7 * page_length, end: 8 * page_length }
  page_count = chapter_count * pages_per_chapter

  var book = Turner(lengths, opening: 1, Layout { columns: :two }), seen = 0, is_in_order = true
  for _ in 0..page_count { book.turn(:forward) }
  while book.next_request() is some(request) {
    :accepted(spreads, _) = book.supply(request, breaks, wide: [picture]) else return 1
    for page in spreads.flat_map(spread => spread.pages()) {
      if page.chapter * pages_per_chapter + page.index != seen { is_in_order = false }
      seen += 1
    }
  }

  progress = book.progress()
  Console.print("saw {seen} pages, and ended on {progress.last_page} of {progress.page_count}")
  if is_in_order and seen == page_count and progress.last_page == page_count { 0 } else { 1 }
}
