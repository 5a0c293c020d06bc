// Examples of edits and new lengths, and of where they leave the reader.

import pageturner { Edit, Turner }
import ./helpers { at, measure, screen }

// Returns where an anchor ends up when part of a chapter of 100 characters is replaced.
fn anchor_after(offset: Int, start: Int, end: Int, inserted: Int) -> Int {
  var book = Turner([100], opening: 1)
  book.jump(at(0, offset))
  book.edit_chapter(0, Edit { start, end, inserted })
  book.anchor.offset
}

test anchor_after {
  50, 51, 90, 3  => 50
  50, 50, 50, 7  => 57
  50, 10, 50, 5  => 15
  50, 40, 60, 5  => 45
  50, 40, 100, 0 => 39
  50, 0, 100, 0  => 0
}

test "a reader keeps their offset through a reload, as far as the new text goes" {
  (change, expected) = each(
    (Edit { start: 0, end: 30_000, inserted: 30_001 }, 20_000),
    (Edit { start: 0, end: 30_000, inserted: 10_000 }, 9_999),
    (Edit { start: 19_000, end: 21_000, inserted: 500 }, 19_500),
    (Edit { start: 19_000, end: 21_000 }, 19_000),
  )

  var book = Turner([30_000], opening: 1)
  book.jump(at(0, 20_000))
  book.edit_chapter(0, change)
  expect book.anchor == at(0, expected)
}

test "only the edited chapter is measured again, and an answer for its old text is ignored" {
  var book = Turner([30, 30], opening: 1)
  for index in 0..2 { measure(edit book, index, 10) }
  late = book.request(1)
  book.edit_chapter(1, Edit { start: 0, end: 0, inserted: 5 })
  expect screen(book) == "0:0-10" and book.next_request()?.chapter == 1
  expect book.supply(late, [10, 20]) == :stale
}

test "a new length keeps the anchor, unless it cuts that off" {
  var book = Turner([0], opening: 1)
  book.set_length(0, 100)
  expect book.anchor == at(0, 0)
  book.jump(at(0, 99))
  book.set_length(0, 200)
  expect book.anchor == at(0, 99)
  book.set_length(0, 40)
  expect book.anchor == at(0, 39)
}

test "an edit that doesn't fit its chapter is refused" {
  var book = Turner([10, 10], opening: 1)
  most = Int.max_value()
  expect book.edit_chapter(2, Edit { start: 0, end: 0 }) fails :no_such_chapter(2)
  expect book.edit_chapter(0, Edit { start: -1, end: 0 }) fails :outside_chapter(-1)
  expect book.edit_chapter(0, Edit { start: 0, end: 11 }) fails :outside_chapter(11)
  expect book.edit_chapter(0, Edit { start: 5, end: 4 }) fails :reversed_range
  expect book.edit_chapter(0, Edit { start: 0, end: 0, inserted: -1 }) fails :negative_length(-1)
  expect book.edit_chapter(0, Edit { start: 0, end: 0, inserted: most }) fails :too_long
  expect book.set_length(0, most - 9) fails :too_long
  expect book.set_length(0, -1) fails :negative_length(-1)
  expect book.set_length(0, most - 10) succeeds
}
