// Examples of turns that move, wait, or meet an end of the book.

import pageturner { Layout, Page, Spread, Turn, Turner }
import ./helpers { at, at_end_of_first, measure, page, screen, shown_by, two_up }

test "turns go from cover to cover, and a refused one leaves the anchor alone" {
  var book = Turner([30, 10], opening: 1, two_up)
  for index in 0..2 { measure(edit book, index, 10) }
  book.jump(at(0, 15))
  expect book.turn(:back) == :at_edge and book.anchor == at(0, 15)
  expect book.turn(:forward) == :moved and screen(book) == "0:20-30"
  expect book.turn(:forward) == :moved and screen(book) == "1:0-10"
  expect book.turn(:forward) == :at_edge and book.anchor == at(1, 0)
}

test "turns into unmeasured chapters wait, and then pass through each spread" {
  var book = Turner([10, 20, 30], opening: 1)
  expect shown_by(measure(edit book, 0, 10)) == ["0:0-10"]
  for _ in 0..4 { expect book.turn(:forward) == :queued }
  expect screen(book) == "0:0-10"
  expect shown_by(measure(edit book, 1, 10)) == ["1:0-10", "1:10-20"] and book.queue.size == 2
  expect shown_by(measure(edit book, 2, 10)) == ["2:0-10", "2:10-20"] and book.queue.is_empty()
  expect screen(book) == "2:10-20"
}

test "a turn back into an unmeasured chapter lands on its last spread" {
  var book = Turner([45, 10], opening: 1, two_up)
  book.jump(at(1, 0))
  book.turn(:back)
  expect shown_by(measure(edit book, 0, 10)).is_empty()
  expect shown_by(measure(edit book, 1, 10)) == ["1:0-10", "0:40-45"]
}

test "a queued turn past the end doesn't cancel a later turn back" {
  var book = Turner([20], opening: 1)
  for turn in [Turn.forward, :forward, :forward, :back] { book.turn(turn) }
  expect shown_by(measure(edit book, 0, 10)) == ["0:0-10", "0:10-20", "0:0-10"]
}

test "an answer says that a waiting turn met the end of the book" {
  var book = at_end_of_first([30])
  book.resize(Layout {})
  var unturned = copy book
  last = Spread.single(page(2, 20, 30))
  expect book.turn(:forward) == :queued
  expect measure(edit book, 0, 10) == :accepted([last], [:forward]) and book.anchor == at(0, 25)
  expect measure(edit book, 0, 10) == :accepted([], [])
  expect measure(edit unturned, 0, 10) == :accepted([last], [])
}

test "an answer lists the turns that met either cover, in order" {
  var book = Turner([20], opening: 1)
  for turn in [Turn.back, :forward, :forward, :forward, :back, :back] { book.turn(turn) }
  expect measure(edit book, 0, 10) is :accepted(_, refused)
    and refused == [:back, :forward, :forward, :back]
}

test "each answer lists only the refused turns that it took" {
  var book = Turner([20, 10], opening: 1)
  for turn in [Turn.back, :forward, :forward, :forward] { expect book.turn(turn) == :queued }
  expect measure(edit book, 0, 10)
    == :accepted([:single(page(0, 0, 10)), :single(page(1, 10, 20))], [:back])
  expect book.queue == [:forward, :forward]
  expect measure(edit book, 1, 10)
    == :accepted([:single(Page { chapter: 1, index: 0, start: 0, end: 10 })], [:forward])
}

test "a turn can't overtake one that's waiting" {
  var book = Turner([20, 10], opening: 1)
  measure(edit book, 0, 10)
  book.turn(:forward)
  for turn in [Turn.forward, :forward, :back] { expect book.turn(turn) == :queued }
  measure(edit book, 1, 10)
  expect screen(book) == "0:10-20"
}

test "a queued turn outlasts a size change, but not a jump" {
  var book = Turner([40], opening: 1)
  book.turn(:forward)
  book.resize(two_up)
  measure(edit book, 0, 5)
  expect screen(book) == "0:10-20"

  book.resize(Layout {})
  book.turn(:forward)
  book.jump(at(0, 25))
  measure(edit book, 0, 10)
  expect screen(book) == "0:20-30"
}

test "a queued turn skips no text when the pages shrink while it waits" {
  var book = Turner([1000, 1000], opening: 1)
  measure(edit book, 0, 500)
  book.turn(:forward)
  expect book.turn(:forward) == :queued
  if each(true, false) { book.resize(Layout {}) } else { book.set_length(0, 1100) }
  expect shown_by(measure(edit book, 0, 100)) == ["0:500-600", "0:600-700"]
}

test "a jump to the anchor drops the waiting turns, and keeps the place" {
  var book = at_end_of_first([30, 30])
  for turn in [Turn.forward, :forward, :back] { expect book.turn(turn) == :queued }
  book.jump(book.anchor)
  expect not book.is_waiting() and book.anchor == at(0, 25) and screen(book) == "0:20-30"
  expect book.next_request()?.chapter == 1
}
