// Examples of when a turn takes back a waiting one, and when it doesn't.

import pageturner { Edit, Layout, Spread, Turn, Turner }
import ./helpers { at, at_end_of_first, measure, page, screen, shown_by, two_up }

test "a reader can turn away from a chapter that isn't measured" {
  var book = at_end_of_first([30, 30])
  expect book.turn(:forward) == :queued
  expect book.turn(:back) == :taken_back
  expect book.queue.is_empty() and not book.is_waiting()
  expect screen(book) == "0:20-30" and book.anchor == at(0, 20)
  expect book.turn(:back) == :moved and screen(book) == "0:10-20"
}

test "only the newest waiting turn is taken back, and the anchor stays while another waits" {
  var book = at_end_of_first([30, 30, 30, 30])
  for _ in 0..2 { expect book.turn(:forward) == :queued }
  expect book.turn(:back) == :taken_back and book.queue == [:forward] and book.anchor == at(0, 25)
  expect shown_by(measure(edit book, 1, 10)) == ["1:0-10"]
}

test "a turn forward takes back a waiting turn back" {
  var book = Turner([30, 30, 30, 30], opening: 1)
  measure(edit book, 3, 10)
  book.jump(at(3, 0))
  for _ in 0..2 { expect book.turn(:back) == :queued }
  expect book.turn(:forward) == :taken_back
  expect shown_by(measure(edit book, 2, 10)) == ["2:20-30"]
}

test "a waiting turn that might meet a cover isn't taken back" {
  var book = at_end_of_first([30, 10])
  for turn in [Turn.forward, :forward, :back] { expect book.turn(turn) == :queued }
  supplied = measure(edit book, 1, 10)
  expect shown_by(supplied) == ["1:0-10", "0:20-30"] and book.anchor == at(0, 20)
  expect supplied is :accepted(_, refused) and refused == [:forward]
}

test "no turn is taken back with nothing on screen, or while the waiting ones go both ways" {
  var book = at_end_of_first(each([30, 10][..], [30, 10, 10, 10, 10][..]))
  book.resize(Layout {})
  for turn in [Turn.forward, :back, :forward] { expect book.turn(turn) == :queued }
  expect shown_by(measure(edit book, 0, 10)) == ["0:20-30"]
  expect book.turn(each(Turn.all)) == :queued
}

test "taking a turn back goes to the first of two pages, when reading right to left" {
  var book = Turner([40, 40], opening: 1, two_up, :right_to_left)
  measure(edit book, 0, 10)
  book.jump(at(0, 35))
  last = Spread.pair(page(3, 30, 40), page(2, 20, 30))
  expect book.spread() == last
  expect book.turn(:forward) == :queued
  expect book.turn(:back) == :taken_back and book.spread() == last and book.anchor == at(0, 20)
  expect book.turn(:back) == :moved and book.spread() == :pair(page(1, 10, 20), page(0, 0, 10))
}

test "a turn can be taken back once an answer has taken those that went the other way" {
  var book = Turner([10, 10, 10], opening: 1)
  for turn in [Turn.back, :forward, :forward] { expect book.turn(turn) == :queued }
  expect measure(edit book, 0, 10) == :accepted([:single(page(0, 0, 10))], [:back])
  expect book.turn(:back) == :taken_back and book.queue == [:forward]
  expect shown_by(measure(edit book, 1, 10)) == ["1:0-10"] and book.queue.is_empty()
}

test "the turns that a jump dropped don't stop a later one from being taken back" {
  var book = Turner([10, 10, 10], opening: 1)
  measure(edit book, 1, 10)
  book.jump(at(1, 5))
  for _ in 0..2 { expect book.turn(:forward) == :queued }
  book.jump(book.anchor)
  expect book.queue.is_empty()
  expect book.turn(:back) == :queued
  expect book.turn(:forward) == :taken_back
  expect not book.is_waiting() and book.anchor == at(1, 0)
}

test "no turn is taken back after an edit has cleared the screen" {
  var book = at_end_of_first([30, 30])
  expect book.turn(:forward) == :queued
  book.edit_chapter(0, Edit { start: 0, end: 30, inserted: 40 })
  expect book.anchor == at(0, 25)
  expect book.turn(:back) == :queued
  supplied = measure(edit book, 0, 10)
  expect shown_by(supplied) == ["0:20-30", "0:30-40", "0:20-30"] and book.anchor == at(0, 20)
  expect supplied is :accepted(_, refused) and refused.is_empty()
}
