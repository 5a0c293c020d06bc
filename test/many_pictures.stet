// Answers for a chapter of a million pages and a million pictures, listed backward. It would take
// hours if each break were compared with each picture.

import pageturner { Picture, Turner }

const page_count = 1_000_000
const page_length = 1000
const length = page_count * page_length

fn main() -> u8 {
  breaks = List.filled_by(page_count, page => page * page_length)
  one_a_page = breaks.reversed().map(start => Picture { start, end: start + page_length })
  to_the_end = breaks.reversed().map(start => Picture { start, end: length })

  var book = Turner([length], opening: 1)
  request = book.request(0)
  _ = book.supply(request, breaks, to_the_end) catch problem {
    Console.print("refused, since {problem}")
    if problem != :break_in_picture(page_length) { return 1 }
  }

  if book.spread() is not none { return 1 }

  book.supply(request, breaks, one_a_page)
  var seen = 0
  while book.spread() is some(:wide(page)) and page.index == seen {
    seen += 1
    book.turn(:forward)
  }

  Console.print("saw {seen} double-width pages")
  if seen == page_count { 0 } else { 1 }
}
