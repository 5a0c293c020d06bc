// Double-width pictures, in examples and then in generated answers.

import pageturner { Columns, Layout, Page, Picture, Spread, Turner }
import ./helpers { all_spreads, at, page, picture, screen, shown_by, two_up }

test "a picture has to take up at least one offset, and lie within its chapter" {
  var book = Turner([30, 0], opening: 1)
  request = book.request(0)
  expect book.supply(request, [20], [picture(10, 10)]) fails :empty_picture(10)
  expect book.supply(request, [20], [picture(15, 10)]) fails :reversed_range
  expect book.supply(request, [20], [picture(-1, 5)]) fails :outside_chapter(-1)
  expect book.supply(request, [20], [picture(25, 31)]) fails :outside_chapter(31)
  expect screen(book) == "nothing"
  expect shown_by(book.supply(request, [20], [picture(20, 30)])) == ["0:0-20"]

  book.jump(at(1, 0))
  expect book.supply(book.request(1), [], [picture(0, 2)]) fails :outside_chapter(2)
  expect book.supply(book.request(1), [], [picture(0, 1)])
    == :accepted([:wide(Page { chapter: 1, index: 0, start: 0, end: 0 })], [])
}

test "a break inside a picture is refused, and the request can be answered again" {
  var book = Turner([30], opening: 1, two_up)
  request = book.request(0)
  wide = [picture(10, 20)]
  expect book.supply(request, [10, 15, 20], wide) fails :break_in_picture(15)
  expect screen(book) == "nothing" and book.next_request() == request

  book.supply(request, [10, 20], wide)
  spreads: List<Spread> = [
    :pair(page(0, 0, 10), none),
    :wide(page(1, 10, 20)),
    :pair(page(2, 20, 30), none),
  ]
  expect all_spreads(book) == spreads

  expect book.supply(request, [11], wide) fails :break_in_picture(11)
  expect book.supply(request, [19], wide) fails :break_in_picture(19)
  expect all_spreads(book) == spreads

  book.supply(request, [5, 25], wide)
  expect all_spreads(book)[1] == :wide(page(1, 5, 25))
}

test "pictures that overlap share one page, and no break may be inside either" {
  var book = Turner([30], opening: 1)
  request = book.request(0)
  wide = [picture(12, 20), picture(5, 14)]
  expect book.supply(request, [5, 14, 20], wide) fails :break_in_picture(14)
  expect book.supply(request, [8, 9, 16], wide) fails :break_in_picture(8)
  book.supply(request, [5, 20], wide)
  expect all_spreads(book)[1] == :wide(page(1, 5, 20))
}

test "an outdated answer with a break inside a picture is ignored, and not refused" {
  var book = Turner([30], opening: 1)
  late = book.request(0)
  book.resize(Layout {})
  expect book.supply(late, [15], [picture(10, 20)]) == :stale
}

type Offset = Int where 0 <= it <= 12
type Pictures = List<(Offset, Offset)> where it.size <= 4

fn offsets(start: Int, end: Int) -> List<Int> { List.filled_by(end - start, at => start + at) }

fn spread_at(edit book: Turner, offset: Int) -> Spread? {
  book.jump(book.place_at(offset) else panic("it's in the book"))
  book.spread()
}

// This draws breaks and pictures with no regard for each other, which model.tests never does, and
// looks at each offset of each picture.
test "an answer is refused just if it would split a picture, and each fills one spread" (
  length: Offset,
  drawn_breaks: List<Offset>,
  drawn_pictures: Pictures,
  columns: Columns,
) {
  extent = max(length, 1)
  breaks = offsets(0, length + 1).filter(offset => drawn_breaks.has(offset))
  wide = drawn_pictures.map(((a, b)) => {
    Picture { start: min(a % extent, b % extent), end: max(a % extent, b % extent) + 1 }
  })

  var book = Turner([length], opening: 1, Layout { columns })
  request = book.request(0)

  // A break parts the offset that it's at from the one before.
  covered = wide.map(picture => offsets(picture.start, picture.end))
  if breaks.first_where(at => covered.any(each => each.has(at - 1) and each.has(at))) is some(at) {
    expect book.supply(request, breaks, wide) fails :break_in_picture(named) and named == at
    expect book.spread() is none
    return
  }

  book.supply(request, breaks, wide)
  for picture in wide {
    first = spread_at(edit book, picture.start)
    expect first is some(:wide(_))
    for offset in picture.start..picture.end { expect spread_at(edit book, offset) == first }
  }
}
