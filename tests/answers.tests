// Examples of which chapter is asked for, and of answers that are late, repeated or invalid.

import pageturner { FacingRange, Layout, Mark, Picture, Request, Turner }
import ./helpers { at, at_end_of_first, measure, picture, screen, shown_by, two_up }

test "chapters are asked for outward from the reader, ahead first" {
  var book = Turner([10, 10, 10, 10, 10, 10], opening: 1), asked = List<(Int, Bool)>()
  book.jump(at(2, 0))
  while book.next_request() is some(request) {
    asked.push((request.chapter, book.is_waiting()))
    book.supply(request, [])
  }

  expect asked == [(2, true), (3, false), (1, false), (4, false), (0, false), (5, false)]
}

test "the chapter that a turn is waiting for is asked for first" {
  var book = Turner([10, 10, 10], opening: 1)
  book.jump(at(1, 0))
  measure(edit book, 1, 10)
  book.turn(:back)
  expect book.is_waiting() and book.next_request()?.chapter == 0
}

test "a chapter whose answer is refused is asked for until an answer makes it one page" {
  var book = at_end_of_first([30, 30, 30, 30])
  request = book.request(1)
  expect book.supply(request, [40]) fails :outside_chapter(40)
  expect book.next_request() == request
  expect book.supply(request, []) == :accepted([], []) and book.next_request()?.chapter == 2
  expect book.turn(:forward) == :moved and screen(book) == "1:0-30"
}

test "a measurement that was begun before a size change is ignored" {
  var book = Turner([100], opening: 1)
  late = book.request(0)
  book.resize(Layout {})
  expect book.supply(late, [50]) == :stale and screen(book) == "nothing"
  measure(edit book, 0, 10)
  expect book.supply(late, [50]) == :stale and screen(book) == "0:0-10"
}

test "a late answer from the last book is ignored, even one that this book would refuse" {
  closed = Turner([1000, 1000, 1000], opening: 1)
  var book = Turner([9000, 4000], opening: 2)
  expect book.supply(closed.request(0), [500]) == :stale
  expect screen(book) == "nothing" and book.next_request()?.chapter == 0
  expect book.supply(closed.request(2), [500, 100]) == :stale
  expect book.supply(closed.request(1), [500, 100]) == :stale
  expect shown_by(measure(edit book, 0, 1500)) == ["0:0-1500"] and screen(book) == "0:0-1500"
}

test "a late answer from before the book was reopened doesn't take a queued turn" {
  var closed = Turner([1000, 1000], opening: 0), book = Turner([1000, 1000], opening: -1)
  closed.resize(Layout {})
  book.resize(Layout {})
  book.supply(book.request(0), [])
  expect book.turn(:forward) == :queued
  expect book.supply(closed.request(1), [700]) == :stale and book.queue == [:forward]
  expect shown_by(book.supply(book.request(1), [400])) == ["1:0-400"]
}

test "a second answer replaces the first, unless it's refused" {
  var book = Turner([100], opening: 1)
  request = book.request(0)
  book.supply(request, [10])
  book.supply(request, [20])
  expect book.supply(request, [30, 30]) fails :break_out_of_order(30)
  expect screen(book) == "0:0-20"
}

test "a request that's answered twice hands over no page twice" {
  var book = Turner([10, 20], opening: 1)
  var asked = List<Request>()
  var shown = shown_by(measure(edit book, 0, 10))

  // The caller starts measuring after each turn, and the second comes before the first answer.
  for _ in 0..2 {
    book.turn(:forward)
    asked.push(book.next_request() else panic("a turn is waiting"))
  }

  for request in asked { shown.append(shown_by(book.supply(request, [10]))) }
  expect shown == ["0:0-10", "1:0-10", "1:10-20"]
}

test "a second answer hands over the reader's spread only if it changes it" {
  var book = Turner([100], opening: 1, two_up)
  request = book.request(0)
  expect shown_by(book.supply(request, [10, 20])) == ["0:0-20"]
  expect shown_by(book.supply(request, [0, 10, 20, 30])).is_empty()
  expect shown_by(book.supply(request, [15, 20])) == ["0:0-20"]
  expect shown_by(book.supply(request, [15, 20], wide: [picture(0, 1)])) == ["0:0-15"]
}

// Answers for a chapter of 30, and returns the words of the problem if there is one.
fn verdict(breaks: [Int], wide: [Picture], marks: [Mark], facing: [FacingRange]) -> Text {
  var book = Turner([30], opening: 1)
  supplied = book.supply(book.request(0), breaks, wide, marks, facing) catch fault {
    return "{fault}"
  }

  if supplied is :accepted(_, _) { "accepted" } else { "stale" }
}

test "an answer's faults are reported one at a time, and a break inside a picture comes last" {
  wide = [picture(5, 15), picture(25, 25)]
  marks = [Mark { offset: 3, placement: :leading }, Mark { offset: 3, placement: :trailing }]
  facing = [FacingRange { start: 7, end: 7 }]
  expect verdict([20, 10], wide, marks, facing)
    == "the page break at 10 isn't after the one before it"
  expect verdict([10, 20], wide, marks, facing)
    == "the picture at 25 has to take up at least one offset"
  expect verdict([10, 20], wide[..1], marks, facing)
    == "offset 3 is marked with two different placements"
  expect verdict([10, 20], wide[..1], [], facing)
    == "the facing range at 7 has to have at least one offset"
  expect verdict([10, 20], wide[..1], [], [])
    == "the page break at 10 is inside a double-width picture"
  expect verdict([10, 20], [], [], []) == "accepted"
}
