// These show that a real book meets each law's conditions, and that the law then has pages to
// speak of.

import ./pageturner { FacingRange, Mark }

fn starts(pages: [Page]) -> List<(Int, Int)> { pages.map(page => (page.chapter, page.start)) }

test "answers that are outdated, invalid, early or repeated hand over no page twice" {
  var book = Turner([30, 0, 20], opening: 1)
  late = book.request(0)
  book.resize(Layout { columns: each(:one, :two) })
  events: List<Reading> = [
    :turn,
    :supply(late, Answer { breaks: [5] }),
    :supply(book.request(0), Answer { breaks: [10, 10] }),
    :supply(book.request(1), Answer {}),
    :supply(book.request(1), Answer {}),
    :turn,
    :set_direction(:right_to_left),
    :supply(book.request(0), Answer { breaks: [10, 20] }),
    :turn,
    :turn,
  ]
  expect starts(read_while_measuring(edit book, events)) == [(0, 0), (0, 10), (0, 20), (1, 0)]
  expect book.is_waiting()
}

test "a book with nothing measured is read to its last page" {
  var book = Turner([30, 0, 20], opening: 1, Layout { columns: each(:one, :two) })
  picture = Picture { start: 15, end: 16 }
  answers = [Answer { breaks: [10, 20], wide: [picture] }, Answer {}, Answer { breaks: [10] }]
  expect starts(read_through(edit book, [:turn, :turn], answers))
    == [(0, 0), (0, 10), (0, 20), (1, 0), (2, 0), (2, 10)]
}

test "a reader who waited ends up beside one who didn't" {
  var book = Turner([20, 20], opening: 1), measured = Turner([20, 20], opening: 1)
  for index in 0..2 { measured.supply(measured.request(index), [10]) }
  events: List<Browsing> = [
    :turn(:back),
    :turn(:forward),
    :turn(:forward),
    :supply(book.request(0), Answer { breaks: [10] }),
    :turn(:back),
    :supply(book.request(1), Answer { breaks: [10] }),
  ]
  var told = List<Turn>(), measured_told = List<Turn>()
  _ = turn_in_both(edit book, edit measured, events, edit told, edit measured_told)
  expect book.anchor == Place { chapter: 0, offset: 10 } and measured.anchor == book.anchor
  expect told == [:back] and measured_told == told
}

test "a picture is watched through turns, jumps and direction changes, until it's measured again" {
  var book = Turner([30, 10], opening: 1, Layout { columns: :two })
  request = book.request(0)
  later: List<Call> = [
    :turn(:forward),
    :set_direction(:right_to_left),
    :supply(request, Answer { breaks: [99] }),
    :jump(Place { chapter: 1, offset: 0 }),
    :turn(:back),
    :turn(:back),
    :turn(:back),
    :supply(book.request(1), Answer {}),
    :supply(request, Answer {}),
  ]
  answer = Answer { breaks: [10, 20], wide: [Picture { start: 12, end: 20 }] }
  screens = look_at_pictures(edit book, request, answer, later)

  // A spread that an answer hands over is listed again as the one on screen.
  expect starts(screens.flat_map(shown => shown.pages()))
    == [(0, 0), (0, 0), (0, 10), (0, 10), (0, 10), (1, 0), (0, 20), (0, 10), (0, 0), (0, 0)]
  expect screens.count(shown => shown is :wide(_)) == 4
}

test "marks and facing ranges are followed through other calls, until the chapter is measured again" {
  (last, expected): (Call, List<(Int, Int)>) = each(
    (Call.turn(:back), [(0, 0)]),
    (Call.turn(:forward), [(0, 30)]),
    (Call.supply(Request { opening: 1, chapter: 1, revision: 0 }, Answer {}), [(0, 10), (0, 20)]),
    (Call.supply(Request { opening: 1, chapter: 0, revision: 0 }, Answer {}), []),
  )

  var book = Turner([40, 10], opening: 1, Layout { columns: :two })
  answer = Answer {
    breaks: [10, 20, 30],
    marks: [Mark { offset: 35, placement: :trailing }],
    facing: [FacingRange { start: 15, end: 25 }],
  }

  later: List<Call> = [:turn(:forward), :set_direction(:right_to_left), last]
  seen = look_at_sides(edit book, book.request(0), answer, later)

  // The first page is handed over and on screen, and the facing pages are then seen both ways.
  earlier: List<(Int, Int)> = [(0, 0), (0, 0), (0, 10), (0, 20), (0, 10), (0, 20)]
  expect starts(seen.flat_map(sight => sight.shown.pages())) == earlier + expected
}

fn page_of_ten(index: Int) -> Page {
  Page { chapter: 0, index, start: index * 10, end: index * 10 + 10 }
}

test "a chapter's first page is watched while chapters open on the trailing side" {
  var book = Turner([30], opening: 1, Layout { columns: :two, chapters_open_trailing: true })
  later: List<Call> = [:turn(:forward), :set_direction(:right_to_left), :turn(:back)]
  seen = look_at_sides(edit book, book.request(0), Answer { breaks: [10, 20] }, later)
  (a, b, c) = (page_of_ten(0), page_of_ten(1), page_of_ten(2))
  expect seen.map(sight => sight.shown)
    == [:pair(none, a), :pair(none, a), :pair(b, c), :pair(c, b), :pair(a, none)]
}

test "going back to the old size and length doesn't bring back the old pages or requests" {
  var book = Turner([30, 10], opening: 1)
  for index in 0..2 { book.supply(book.request(index), [10]) }
  change = each(Call.resize(Layout { columns: :two }), Call.set_length(0, 40))
  later: List<Call> = [:turn(:forward), :resize(Layout {}), :set_length(0, 30)]
  expect look_after_change(edit book, 0, change, later).is_empty()
  expect answer_late(edit book, 0, change, later, Answer { breaks: [10] }) == :stale
}

test "a new book shows only the chapter that was measured for it" {
  other = Turner([30, 10, 10], opening: 1)
  var book = Turner([30, 10], opening: 2)
  later: List<Call> = [
    :supply(other.request(0), Answer { breaks: [10] }),
    :supply(book.request(1), Answer {}),
    :jump(Place { chapter: 1, offset: 0 }),
  ]
  screens = look_after_opening([30, 10], opening: 2, Layout {}, :left_to_right, chapter: 0, later)
  expect starts(screens.flat_map(shown => shown.pages())) == [(1, 0)]

  chapter: Int? = each(none, 0, 2)
  expect answer_another_opening(edit book, other, chapter, Answer { breaks: [99] }) == :stale
}
