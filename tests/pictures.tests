// Draws breaks and pictures with no regard for each other, which model.tests never does, and looks
// at each offset of each picture.

import pageturner { Columns, Layout, Picture, Spread, Turner }

type Offset = Int where 0 <= it <= 12
type Pictures = List<(Offset, Offset)> where it.size <= 4

fn offsets(start: Int, end: Int) -> List<Int> { List.filled_by(end - start, at => start + at) }

fn spread_at(edit book: Turner, offset: Int) -> Spread? {
  book.jump(book.place_at(offset) else panic("it's in the book"))
  book.spread()
}

test "an answer is refused just if it would split a picture, and each fills one spread" (
  length: Offset,
  drawn_breaks: List<Offset>,
  drawn_pictures: Pictures,
  columns: Columns,
) {
  extent = max(length, 1)
  breaks = offsets(0, length + 1).filter(offset => drawn_breaks.has(offset))
  wide = drawn_pictures.map(((a, b)) => {
    Picture { start: min(a % extent, b % extent), end: max(a % extent, b % extent) + 1 }
  })

  var book = Turner([length], opening: 1, Layout { columns })
  request = book.request(0)

  // A break parts the offset that it's at from the one before.
  covered = wide.map(picture => offsets(picture.start, picture.end))
  if breaks.first_where(at => covered.any(each => each.has(at - 1) and each.has(at))) is some(at) {
    expect book.supply(request, breaks, wide) fails :break_in_picture(named) and named == at
    expect book.spread() is none
    return
  }

  book.supply(request, breaks, wide)
  for picture in wide {
    first = spread_at(edit book, picture.start)
    expect first is some(:wide(_))
    for offset in picture.start..picture.end { expect spread_at(edit book, offset) == first }
  }
}
