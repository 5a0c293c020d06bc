import ./tests/helpers {
  all_spreads, at, at_end_of_first, measure, page, picture, screen, shown_by, two_up,
}

test "a book opens at its start, with nothing to draw until that's measured" {
  var book = Turner([25, 40], opening: 1)
  expect screen(book) == "nothing"
  expect measure(edit book, 0, 10) is :accepted(_, _)
  expect book.spread() == :single(Page { chapter: 0, index: 0, start: 0, end: 10 })
}

test "a book needs chapters, whose lengths aren't negative" {
  expect Turner([], opening: 1) fails :no_chapters
  expect Turner([3, -1], opening: 1) fails :negative_length(-1)
}

test "an opening keeps its number, which may be any Int, and its requests give it" {
  opening = each(Int.min_value(), -1, 0, Int.max_value())
  var book = Turner([25, 40], opening)
  book.resize(two_up)
  book.set_length(1, 50)
  measure(edit book, 0, 10)
  expect book.opening == opening
  expect book.request(0).opening == opening and book.next_request()?.opening == opening
}

test "the place doesn't drift through many size changes" {
  var book = Turner([100], opening: 1)
  book.jump(at(0, 57))
  for (page_length, layout, expected) in [
    (10, Layout {}, "0:50-60"),
    (13, two_up, "0:52-78"),
    (29, Layout {}, "0:29-58"),
    (45, two_up, "0:0-90"),
    (10, Layout {}, "0:50-60"),
  ] {
    book.resize(layout)
    expect screen(book) == "nothing"
    measure(edit book, 0, page_length)
    expect screen(book) == expected and book.anchor == at(0, 57)
  }
}

test "a measurement that was begun before a size change is ignored" {
  var book = Turner([100], opening: 1)
  late = book.request(0)
  book.resize(Layout {})
  expect book.supply(late, [50]) == :stale and screen(book) == "nothing"
  measure(edit book, 0, 10)
  expect book.supply(late, [50]) == :stale and screen(book) == "0:0-10"
}

test "a late answer from the last book is ignored, even one that this book would refuse" {
  closed = Turner([1000, 1000, 1000], opening: 1)
  var book = Turner([9000, 4000], opening: 2)
  expect book.supply(closed.request(0), [500]) == :stale
  expect screen(book) == "nothing" and book.next_request()?.chapter == 0
  expect book.supply(closed.request(2), [500, 100]) == :stale
  expect book.supply(closed.request(1), [500, 100]) == :stale
  expect shown_by(measure(edit book, 0, 1500)) == ["0:0-1500"] and screen(book) == "0:0-1500"
}

test "a late answer from before the book was reopened doesn't take a queued turn" {
  var closed = Turner([1000, 1000], opening: 0), book = Turner([1000, 1000], opening: -1)
  closed.resize(Layout {})
  book.resize(Layout {})
  book.supply(book.request(0), [])
  expect book.turn(:forward) == :queued
  expect book.supply(closed.request(1), [700]) == :stale and book.queue == [:forward]
  expect shown_by(book.supply(book.request(1), [400])) == ["1:0-400"]
}

test "a second answer replaces the first, unless it's refused" {
  var book = Turner([100], opening: 1)
  request = book.request(0)
  book.supply(request, [10])
  book.supply(request, [20])
  expect book.supply(request, [30, 30]) fails :break_out_of_order(30)
  expect screen(book) == "0:0-20"
}

test "a request that's answered twice hands over no page twice" {
  var book = Turner([10, 20], opening: 1)
  var asked = List<Request>()
  var shown = shown_by(measure(edit book, 0, 10))

  // The caller starts measuring after each turn, and the second comes before the first answer.
  for _ in 0..2 {
    book.turn(:forward)
    asked.push(book.next_request() else panic("a turn is waiting"))
  }

  for request in asked { shown.append(shown_by(book.supply(request, [10]))) }
  expect shown == ["0:0-10", "1:0-10", "1:10-20"]
}

test "a second answer hands over the reader's spread only if it changes it" {
  var book = Turner([100], opening: 1, two_up)
  request = book.request(0)
  expect shown_by(book.supply(request, [10, 20])) == ["0:0-20"]
  expect shown_by(book.supply(request, [0, 10, 20, 30])).is_empty()
  expect shown_by(book.supply(request, [15, 20])) == ["0:0-20"]
  expect shown_by(book.supply(request, [15, 20], wide: [picture(0, 1)])) == ["0:0-15"]
}

test "a picture has to take up at least one offset, and lie within its chapter" {
  var book = Turner([30, 0], opening: 1)
  request = book.request(0)
  expect book.supply(request, [20], [picture(10, 10)]) fails :empty_picture(10)
  expect book.supply(request, [20], [picture(15, 10)]) fails :reversed_range
  expect book.supply(request, [20], [picture(-1, 5)]) fails :outside_chapter(-1)
  expect book.supply(request, [20], [picture(25, 31)]) fails :outside_chapter(31)
  expect screen(book) == "nothing"
  expect shown_by(book.supply(request, [20], [picture(20, 30)])) == ["0:0-20"]

  book.jump(at(1, 0))
  expect book.supply(book.request(1), [], [picture(0, 2)]) fails :outside_chapter(2)
  expect book.supply(book.request(1), [], [picture(0, 1)])
    == :accepted([:wide(Page { chapter: 1, index: 0, start: 0, end: 0 })], [])
}

test "a break inside a picture is refused, and the request can be answered again" {
  var book = Turner([30], opening: 1, two_up)
  request = book.request(0)
  wide = [picture(10, 20)]
  expect book.supply(request, [10, 15, 20], wide) fails :break_in_picture(15)
  expect screen(book) == "nothing" and book.next_request() == request

  book.supply(request, [10, 20], wide)
  spreads: List<Spread> = [
    :pair(page(0, 0, 10), none),
    :wide(page(1, 10, 20)),
    :pair(page(2, 20, 30), none),
  ]
  expect all_spreads(book) == spreads

  expect book.supply(request, [11], wide) fails :break_in_picture(11)
  expect book.supply(request, [19], wide) fails :break_in_picture(19)
  expect all_spreads(book) == spreads

  book.supply(request, [5, 25], wide)
  expect all_spreads(book)[1] == :wide(page(1, 5, 25))
}

test "pictures that overlap share one page, and no break may be inside either" {
  var book = Turner([30], opening: 1)
  request = book.request(0)
  wide = [picture(12, 20), picture(5, 14)]
  expect book.supply(request, [5, 14, 20], wide) fails :break_in_picture(14)
  expect book.supply(request, [8, 9, 16], wide) fails :break_in_picture(8)
  book.supply(request, [5, 20], wide)
  expect all_spreads(book)[1] == :wide(page(1, 5, 20))
}

test "an outdated answer with a break inside a picture is ignored, and not refused" {
  var book = Turner([30], opening: 1)
  late = book.request(0)
  book.resize(Layout {})
  expect book.supply(late, [15], [picture(10, 20)]) == :stale
}

// Answers for a chapter of 30, and returns the words of the problem if there is one.
fn verdict(breaks: [Int], wide: [Picture], marks: [Mark], facing: [FacingRange]) -> Text {
  var book = Turner([30], opening: 1)
  supplied = book.supply(book.request(0), breaks, wide, marks, facing) catch fault {
    return "{fault}"
  }

  if supplied is :accepted(_, _) { "accepted" } else { "stale" }
}

test "an answer's faults are reported one at a time, and a break inside a picture comes last" {
  wide = [picture(5, 15), picture(25, 25)]
  marks = [Mark { offset: 3, placement: :leading }, Mark { offset: 3, placement: :trailing }]
  facing = [FacingRange { start: 7, end: 7 }]
  expect verdict([20, 10], wide, marks, facing)
    == "the page break at 10 isn't after the one before it"
  expect verdict([10, 20], wide, marks, facing)
    == "the picture at 25 has to take up at least one offset"
  expect verdict([10, 20], wide[..1], marks, facing)
    == "offset 3 is marked with two different placements"
  expect verdict([10, 20], wide[..1], [], facing)
    == "the facing range at 7 has to have at least one offset"
  expect verdict([10, 20], wide[..1], [], [])
    == "the page break at 10 is inside a double-width picture"
  expect verdict([10, 20], [], [], []) == "accepted"
}

test "changing direction swaps the sides, with nothing to measure" {
  var book = Turner([20], opening: 1, two_up)
  measure(edit book, 0, 10)
  :pair(left, right) = book.spread() else panic("expected a pair")
  book.set_direction(:right_to_left)
  expect book.spread() == :pair(right, left)
}

test "a place or a chapter outside the book is refused" {
  var book = Turner([25, 0], opening: 1)
  index = each(-1, 2)
  expect book.jump(at(index, 0)) fails :no_such_chapter(_)
  expect book.request(index) fails :no_such_chapter(_)
  request = Request { opening: 1, chapter: index, revision: 0 }
  expect book.supply(request, []) fails :no_such_chapter(_)
  expect book.jump(at(0, 25)) fails :outside_chapter(25)
  expect book.jump(at(0, -1)) fails :outside_chapter(-1)
  expect book.jump(at(1, 1)) fails :outside_chapter(1)
  expect book.jump(at(1, 0)) succeeds
}

test "turns go from cover to cover, and a refused one leaves the anchor alone" {
  var book = Turner([30, 10], opening: 1, two_up)
  for index in 0..2 { measure(edit book, index, 10) }
  book.jump(at(0, 15))
  expect book.turn(:back) == :at_edge and book.anchor == at(0, 15)
  expect book.turn(:forward) == :moved and screen(book) == "0:20-30"
  expect book.turn(:forward) == :moved and screen(book) == "1:0-10"
  expect book.turn(:forward) == :at_edge and book.anchor == at(1, 0)
}

test "turns into unmeasured chapters wait, and then pass through each spread" {
  var book = Turner([10, 20, 30], opening: 1)
  expect shown_by(measure(edit book, 0, 10)) == ["0:0-10"]
  for _ in 0..4 { expect book.turn(:forward) == :queued }
  expect screen(book) == "0:0-10"
  expect shown_by(measure(edit book, 1, 10)) == ["1:0-10", "1:10-20"] and book.queue.size == 2
  expect shown_by(measure(edit book, 2, 10)) == ["2:0-10", "2:10-20"] and book.queue.is_empty()
  expect screen(book) == "2:10-20"
}

test "a turn back into an unmeasured chapter lands on its last spread" {
  var book = Turner([45, 10], opening: 1, two_up)
  book.jump(at(1, 0))
  book.turn(:back)
  expect shown_by(measure(edit book, 0, 10)).is_empty()
  expect shown_by(measure(edit book, 1, 10)) == ["1:0-10", "0:40-45"]
}

test "a queued turn past the end doesn't cancel a later turn back" {
  var book = Turner([20], opening: 1)
  for turn in [Turn.forward, :forward, :forward, :back] { book.turn(turn) }
  expect shown_by(measure(edit book, 0, 10)) == ["0:0-10", "0:10-20", "0:0-10"]
}

test "an answer says that a waiting turn met the end of the book" {
  var book = at_end_of_first([30])
  book.resize(Layout {})
  var unturned = copy book
  last = Spread.single(page(2, 20, 30))
  expect book.turn(:forward) == :queued
  expect measure(edit book, 0, 10) == :accepted([last], [:forward]) and book.anchor == at(0, 25)
  expect measure(edit book, 0, 10) == :accepted([], [])
  expect measure(edit unturned, 0, 10) == :accepted([last], [])
}

test "an answer lists the turns that met either cover, in order" {
  var book = Turner([20], opening: 1)
  for turn in [Turn.back, :forward, :forward, :forward, :back, :back] { book.turn(turn) }
  expect measure(edit book, 0, 10) is :accepted(_, refused)
    and refused == [:back, :forward, :forward, :back]
}

test "each answer lists only the refused turns that it took" {
  var book = Turner([20, 10], opening: 1)
  for turn in [Turn.back, :forward, :forward, :forward] { expect book.turn(turn) == :queued }
  expect measure(edit book, 0, 10)
    == :accepted([:single(page(0, 0, 10)), :single(page(1, 10, 20))], [:back])
  expect book.queue == [:forward, :forward]
  expect measure(edit book, 1, 10)
    == :accepted([:single(Page { chapter: 1, index: 0, start: 0, end: 10 })], [:forward])
}

test "a turn can't overtake one that's waiting" {
  var book = Turner([20, 10], opening: 1)
  measure(edit book, 0, 10)
  book.turn(:forward)
  for turn in [Turn.forward, :forward, :back] { expect book.turn(turn) == :queued }
  measure(edit book, 1, 10)
  expect screen(book) == "0:10-20"
}

test "a reader can turn away from a chapter that isn't measured" {
  var book = at_end_of_first([30, 30])
  expect book.turn(:forward) == :queued
  expect book.turn(:back) == :taken_back
  expect book.queue.is_empty() and not book.is_waiting()
  expect screen(book) == "0:20-30" and book.anchor == at(0, 20)
  expect book.turn(:back) == :moved and screen(book) == "0:10-20"
}

test "only the newest waiting turn is taken back, and the anchor stays while another waits" {
  var book = at_end_of_first([30, 30, 30, 30])
  for _ in 0..2 { expect book.turn(:forward) == :queued }
  expect book.turn(:back) == :taken_back and book.queue == [:forward] and book.anchor == at(0, 25)
  expect shown_by(measure(edit book, 1, 10)) == ["1:0-10"]
}

test "a turn forward takes back a waiting turn back" {
  var book = Turner([30, 30, 30, 30], opening: 1)
  measure(edit book, 3, 10)
  book.jump(at(3, 0))
  for _ in 0..2 { expect book.turn(:back) == :queued }
  expect book.turn(:forward) == :taken_back
  expect shown_by(measure(edit book, 2, 10)) == ["2:20-30"]
}

test "a waiting turn that might meet a cover isn't taken back" {
  var book = at_end_of_first([30, 10])
  for turn in [Turn.forward, :forward, :back] { expect book.turn(turn) == :queued }
  supplied = measure(edit book, 1, 10)
  expect shown_by(supplied) == ["1:0-10", "0:20-30"] and book.anchor == at(0, 20)
  expect supplied is :accepted(_, refused) and refused == [:forward]
}

test "no turn is taken back with nothing on screen, or while the waiting ones go both ways" {
  var book = at_end_of_first(each([30, 10][..], [30, 10, 10, 10, 10][..]))
  book.resize(Layout {})
  for turn in [Turn.forward, :back, :forward] { expect book.turn(turn) == :queued }
  expect shown_by(measure(edit book, 0, 10)) == ["0:20-30"]
  expect book.turn(each(Turn.all)) == :queued
}

test "taking a turn back goes to the first of two pages, when reading right to left" {
  var book = Turner([40, 40], opening: 1, two_up, :right_to_left)
  measure(edit book, 0, 10)
  book.jump(at(0, 35))
  last = Spread.pair(page(3, 30, 40), page(2, 20, 30))
  expect book.spread() == last
  expect book.turn(:forward) == :queued
  expect book.turn(:back) == :taken_back and book.spread() == last and book.anchor == at(0, 20)
  expect book.turn(:back) == :moved and book.spread() == :pair(page(1, 10, 20), page(0, 0, 10))
}

test "a turn can be taken back once an answer has taken those that went the other way" {
  var book = Turner([10, 10, 10], opening: 1)
  for turn in [Turn.back, :forward, :forward] { expect book.turn(turn) == :queued }
  expect measure(edit book, 0, 10) == :accepted([:single(page(0, 0, 10))], [:back])
  expect book.turn(:back) == :taken_back and book.queue == [:forward]
  expect shown_by(measure(edit book, 1, 10)) == ["1:0-10"] and book.queue.is_empty()
}

test "the turns that a jump dropped don't stop a later one from being taken back" {
  var book = Turner([10, 10, 10], opening: 1)
  measure(edit book, 1, 10)
  book.jump(at(1, 5))
  for _ in 0..2 { expect book.turn(:forward) == :queued }
  book.jump(book.anchor)
  expect book.queue.is_empty()
  expect book.turn(:back) == :queued
  expect book.turn(:forward) == :taken_back
  expect not book.is_waiting() and book.anchor == at(1, 0)
}

test "no turn is taken back after an edit has cleared the screen" {
  var book = at_end_of_first([30, 30])
  expect book.turn(:forward) == :queued
  book.edit_chapter(0, Edit { start: 0, end: 30, inserted: 40 })
  expect book.anchor == at(0, 25)
  expect book.turn(:back) == :queued
  supplied = measure(edit book, 0, 10)
  expect shown_by(supplied) == ["0:20-30", "0:30-40", "0:20-30"] and book.anchor == at(0, 20)
  expect supplied is :accepted(_, refused) and refused.is_empty()
}

test "a queued turn outlasts a size change, but not a jump" {
  var book = Turner([40], opening: 1)
  book.turn(:forward)
  book.resize(two_up)
  measure(edit book, 0, 5)
  expect screen(book) == "0:10-20"

  book.resize(Layout {})
  book.turn(:forward)
  book.jump(at(0, 25))
  measure(edit book, 0, 10)
  expect screen(book) == "0:20-30"
}

test "a queued turn skips no text when the pages shrink while it waits" {
  var book = Turner([1000, 1000], opening: 1)
  measure(edit book, 0, 500)
  book.turn(:forward)
  expect book.turn(:forward) == :queued
  if each(true, false) { book.resize(Layout {}) } else { book.set_length(0, 1100) }
  expect shown_by(measure(edit book, 0, 100)) == ["0:500-600", "0:600-700"]
}

test "chapters are asked for outward from the reader, ahead first" {
  var book = Turner([10, 10, 10, 10, 10, 10], opening: 1), asked = List<(Int, Bool)>()
  book.jump(at(2, 0))
  while book.next_request() is some(request) {
    asked.push((request.chapter, book.is_waiting()))
    book.supply(request, [])
  }

  expect asked == [(2, true), (3, false), (1, false), (4, false), (0, false), (5, false)]
}

test "the chapter that a turn is waiting for is asked for first" {
  var book = Turner([10, 10, 10], opening: 1)
  book.jump(at(1, 0))
  measure(edit book, 1, 10)
  book.turn(:back)
  expect book.is_waiting() and book.next_request()?.chapter == 0
}

test "a chapter whose answer is refused is asked for until an answer makes it one page" {
  var book = at_end_of_first([30, 30, 30, 30])
  request = book.request(1)
  expect book.supply(request, [40]) fails :outside_chapter(40)
  expect book.next_request() == request
  expect book.supply(request, []) == :accepted([], []) and book.next_request()?.chapter == 2
  expect book.turn(:forward) == :moved and screen(book) == "1:0-30"
}

test "a jump to the anchor drops the waiting turns, and keeps the place" {
  var book = at_end_of_first([30, 30])
  for turn in [Turn.forward, :forward, :back] { expect book.turn(turn) == :queued }
  book.jump(book.anchor)
  expect not book.is_waiting() and book.anchor == at(0, 25) and screen(book) == "0:20-30"
  expect book.next_request()?.chapter == 1
}

fn page_numbers(book: Turner) -> Text {
  now = book.progress()
  "{now.first_page}-{now.last_page} of {if now.is_exact { "" } else { "about " }}{now.page_count}"
}

test "the estimate starts from the guess, learns from full pages and ends exact" {
  var book = Turner([3, 95, 200], opening: 1, Layout { columns: :two, page_length_guess: 50 })
  book.jump(at(2, 120))
  expect page_numbers(book) == "6-6 of about 7"
  measure(edit book, 0, 10)  // A title page says nothing about how much a page holds.
  expect page_numbers(book) == "6-6 of about 7"
  measure(edit book, 1, 10)
  expect page_numbers(book) == "24-24 of about 31"
  measure(edit book, 2, 20)
  expect page_numbers(book) == "18-19 of 21"
  book.resize(Layout { page_length_guess: 100 })
  expect page_numbers(book) == "4-4 of about 4"
}

test "pictures at the front count as their own pages, and the text is learned from" {
  var book = Turner([6] + List.filled(20, 30_000), opening: 1)
  expect page_numbers(book) == "1-1 of about 401"
  measure(edit book, 0, 1)
  expect page_numbers(book) == "1-1 of about 406"
  book.jump(at(11, 15_000))
  expect page_numbers(book) == "217-217 of about 406"
  measure(edit book, 1, 1000)
  expect page_numbers(book) == "322-322 of about 606"
}

// Returns a book's page count when only its first chapter is measured.
fn count_after_first(lengths: [Int], breaks: [Int]) -> Int {
  var book = Turner(lengths, opening: 1)
  book.supply(book.request(0), breaks)
  book.progress().page_count
}

test "a few title pages don't set the estimate for a novel" {
  expect count_after_first([800] + List.filled(20, 30_000), [20, 120, 700]) == 404
}

test "a comic's chapters are learned from, since none is short beside the others" {
  expect count_after_first(List.filled(8, 24), List.filled_by(24, offset => offset)) == 192
}

test "a comic with an afterword shows its progress only if a picture is as long as a page of text" {
  (picture_length, numbers, position, length) =
    each((1, "43-43 of about 63", 479, 30_480), (1500, "480-480 of about 500", 718_500, 750_000))

  var book = Turner(List.filled(20, 24 * picture_length) + [30_000], opening: 1)
  measure(edit book, 0, picture_length)
  book.jump(at(19, 23 * picture_length))
  expect page_numbers(book) == numbers
  expect book.progress().position == position and book.progress().length == length
}

test "exactly a quarter of the mean isn't short, and an edit elsewhere can change that" {
  var book = Turner([100, 700], opening: 1)
  book.supply(book.request(0), [10])
  expect book.progress().page_count == 72
  book.set_length(1, 701)
  expect book.progress().page_count == 3
  book.set_length(1, 700)
  expect book.progress().page_count == 72
}

test "a book with a short chapter still ends exact" {
  var book = Turner([6, 3000], opening: 1)
  measure(edit book, 0, 1)
  expect page_numbers(book) == "1-1 of about 8"
  measure(edit book, 1, 1000)
  expect page_numbers(book) == "1-1 of 9"
}

test "an empty chapter adds one offset to the length that the mean is taken of" {
  expect count_after_first([100, 1099, 0], [10]) == 113
  expect count_after_first([100, 1100, 0], [10]) == 4
}

test "what's short is decided exactly in the longest book" {
  most = Int.max_value()
  expect count_after_first([1 << 62, (1 << 62) - 1], [1 << 61]) == 4

  // A quarter of the mean is an eighth of an offset less than this.
  least = 1 << 60
  expect count_after_first([least, most - least], [1 << 59]) == 16
  expect count_after_first([least - 1, most - least + 1], [1 << 59])
    == 2 + (most - least + 1).ceil_div(1500)
}

test "a slider's position leads back to itself, at any size" {
  var book = Turner([3, 0, 4], opening: 1)
  position = each(0..8)
  book.jump(book.place_at(position) else panic("it's in the book"))
  book.resize(two_up)
  expect book.progress().position == position
  expect book.progress().fraction() == F64(position) / 8.0
  expect book.place_at(-1) is none and book.place_at(8) == at(2, 3) and book.place_at(9) is none
}

test "a slider's far end is the book's last character" {
  book = Turner([100, 200], opening: 1)
  expect book.place_at(each(299, 300)) == at(1, 199)
  expect book.place_at(each(301, -1)) is none
  expect Turner([100, 0], opening: 1).place_at(101) == at(1, 0)
  expect Turner([Int.max_value()], opening: 1).place_at(Int.max_value())
    == at(0, Int.max_value() - 1)
}

test "a book may be as long as an Int can count, and no longer" {
  most = Int.max_value()
  expect Turner([most, 0], opening: 1) fails :too_long

  (guess, pages) = each((1, most), (most, 3))
  var book = Turner([most - 2, 2], opening: 1, Layout { page_length_guess: guess })
  book.jump(at(1, 1))
  expect book.progress().position == most - 1
  measure(edit book, 1, 1)
  expect book.progress().last_page == pages and book.progress().page_count == pages

  // Here a page for each offset is learned, and not guessed.
  expect count_after_first([1 << 60, most - (1 << 60)], [1]) == most - (1 << 60) + 2
}

// Returns where an anchor ends up when part of a chapter of 100 characters is replaced.
fn anchor_after(offset: Int, start: Int, end: Int, inserted: Int) -> Int {
  var book = Turner([100], opening: 1)
  book.jump(at(0, offset))
  book.edit_chapter(0, Edit { start, end, inserted })
  book.anchor.offset
}

test anchor_after {
  50, 51, 90, 3  => 50
  50, 50, 50, 7  => 57
  50, 10, 50, 5  => 15
  50, 40, 60, 5  => 45
  50, 40, 100, 0 => 39
  50, 0, 100, 0  => 0
}

test "a reader keeps their offset through a reload, as far as the new text goes" {
  (change, expected) = each(
    (Edit { start: 0, end: 30_000, inserted: 30_001 }, 20_000),
    (Edit { start: 0, end: 30_000, inserted: 10_000 }, 9_999),
    (Edit { start: 19_000, end: 21_000, inserted: 500 }, 19_500),
    (Edit { start: 19_000, end: 21_000 }, 19_000),
  )

  var book = Turner([30_000], opening: 1)
  book.jump(at(0, 20_000))
  book.edit_chapter(0, change)
  expect book.anchor == at(0, expected)
}

test "only the edited chapter is measured again, and an answer for its old text is ignored" {
  var book = Turner([30, 30], opening: 1)
  for index in 0..2 { measure(edit book, index, 10) }
  late = book.request(1)
  book.edit_chapter(1, Edit { start: 0, end: 0, inserted: 5 })
  expect screen(book) == "0:0-10" and book.next_request()?.chapter == 1
  expect book.supply(late, [10, 20]) == :stale
}

test "a new length keeps the anchor, unless it cuts that off" {
  var book = Turner([0], opening: 1)
  book.set_length(0, 100)
  expect book.anchor == at(0, 0)
  book.jump(at(0, 99))
  book.set_length(0, 200)
  expect book.anchor == at(0, 99)
  book.set_length(0, 40)
  expect book.anchor == at(0, 39)
}

test "an edit that doesn't fit its chapter is refused" {
  var book = Turner([10, 10], opening: 1)
  most = Int.max_value()
  expect book.edit_chapter(2, Edit { start: 0, end: 0 }) fails :no_such_chapter(2)
  expect book.edit_chapter(0, Edit { start: -1, end: 0 }) fails :outside_chapter(-1)
  expect book.edit_chapter(0, Edit { start: 0, end: 11 }) fails :outside_chapter(11)
  expect book.edit_chapter(0, Edit { start: 5, end: 4 }) fails :reversed_range
  expect book.edit_chapter(0, Edit { start: 0, end: 0, inserted: -1 }) fails :negative_length(-1)
  expect book.edit_chapter(0, Edit { start: 0, end: 0, inserted: most }) fails :too_long
  expect book.set_length(0, most - 9) fails :too_long
  expect book.set_length(0, -1) fails :negative_length(-1)
  expect book.set_length(0, most - 10) succeeds
}
