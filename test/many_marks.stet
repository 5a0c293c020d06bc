// Answers for a chapter of a million pages, with a million marks and then a million facing ranges,
// listed backward. It would take hours if each were compared with each page, or with each other.

import pageturner { FacingRange, Layout, Mark, Place, Turner }

const page_count = 1_000_000
const page_length = 1000

// Counts the spreads by turning back from the last, which mustn't mean pairing from the first.
fn count_spreads(edit book: Turner) -> Int {
  book.jump(Place { chapter: 0, offset: page_count * page_length - 1 })
  var count = 1
  while book.turn(:back) == :moved { count += 1 }

  count
}

fn main() -> u8 {
  breaks = List.filled_by(page_count, page => page * page_length)
  marks = breaks.reversed().map(offset => Mark { offset, placement: :trailing })

  // Each page but the first is asked to face the next, so every other range gives way.
  facing = breaks[2..].reversed().map(at => FacingRange { start: at - 1, end: at + 1 })

  var book = Turner([page_count * page_length], opening: 1, Layout { columns: :two })
  request = book.request(0)
  book.supply(request, breaks, marks: marks)
  with_marks = count_spreads(edit book)
  book.supply(request, breaks, facing: facing)
  with_ranges = count_spreads(edit book)

  Console.print("saw {with_marks} spreads with marks, and {with_ranges} with facing ranges")
  if with_marks == page_count and with_ranges == page_count / 2 + 1 { 0 } else { 1 }
}
