// Examples of opening a book and keeping a place in it. Each other subject has a file in tests/.

import ./tests/helpers { at, measure, screen, two_up }

test "a book opens at its start, with nothing to draw until that's measured" {
  var book = Turner([25, 40], opening: 1)
  expect screen(book) == "nothing"
  expect measure(edit book, 0, 10) is :accepted(_, _)
  expect book.spread() == :single(Page { chapter: 0, index: 0, start: 0, end: 10 })
}

test "a book needs chapters, whose lengths aren't negative" {
  expect Turner([], opening: 1) fails :no_chapters
  expect Turner([3, -1], opening: 1) fails :negative_length(-1)
}

test "an opening keeps its number, which may be any Int, and its requests give it" {
  opening = each(Int.min_value(), -1, 0, Int.max_value())
  var book = Turner([25, 40], opening)
  book.resize(two_up)
  book.set_length(1, 50)
  measure(edit book, 0, 10)
  expect book.opening == opening
  expect book.request(0).opening == opening and book.next_request()?.opening == opening
}

test "the place doesn't drift through many size changes" {
  var book = Turner([100], opening: 1)
  book.jump(at(0, 57))
  for (page_length, layout, expected) in [
    (10, Layout {}, "0:50-60"),
    (13, two_up, "0:52-78"),
    (29, Layout {}, "0:29-58"),
    (45, two_up, "0:0-90"),
    (10, Layout {}, "0:50-60"),
  ] {
    book.resize(layout)
    expect screen(book) == "nothing"
    measure(edit book, 0, page_length)
    expect screen(book) == expected and book.anchor == at(0, 57)
  }
}

test "changing direction swaps the sides, with nothing to measure" {
  var book = Turner([20], opening: 1, two_up)
  measure(edit book, 0, 10)
  :pair(left, right) = book.spread() else panic("expected a pair")
  book.set_direction(:right_to_left)
  expect book.spread() == :pair(right, left)
}

test "a place or a chapter outside the book is refused" {
  var book = Turner([25, 0], opening: 1)
  index = each(-1, 2)
  expect book.jump(at(index, 0)) fails :no_such_chapter(_)
  expect book.request(index) fails :no_such_chapter(_)
  request = Request { opening: 1, chapter: index, revision: 0 }
  expect book.supply(request, []) fails :no_such_chapter(_)
  expect book.jump(at(0, 25)) fails :outside_chapter(25)
  expect book.jump(at(0, -1)) fails :outside_chapter(-1)
  expect book.jump(at(1, 1)) fails :outside_chapter(1)
  expect book.jump(at(1, 0)) succeeds
}
