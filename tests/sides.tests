// Examples of marks, facing ranges and chapters that open on the trailing side, and of where they
// put the pages around them.

import pageturner {
  Columns, Edit, FacingRange, Layout, Mark, Page, Picture, Place, Placement, Spread, Supplied,
  Turner,
}
import ./helpers { all_spreads, spreads_in, two_up }

const opening_trailing = Layout { columns: :two, chapters_open_trailing: true }

fn leading(offset: Int) -> Mark { Mark { offset, placement: :leading } }

fn trailing(offset: Int) -> Mark { Mark { offset, placement: :trailing } }

fn centered(offset: Int) -> Mark { Mark { offset, placement: :centered } }

fn range(start: Int, end: Int) -> FacingRange { FacingRange { start, end } }

fn tens(length: Int) -> List<Int> { List.filled_by(length / 10, page => page * 10) }

// Opens a book of one chapter, and measures it with a break every 10.
fn measured(
  length: Int,
  marks: [Mark] = [],
  wide: [Picture] = [],
  facing: [FacingRange] = [],
  layout: Layout = two_up,
) -> Turner {
  var book = Turner([length], opening: 1, layout)
  book.supply(book.request(0), tens(length), wide, marks, facing)
  book
}

// Each chapter's pages are numbered from 1. Those of a later chapter than 0 have it in front, so
// "2:1" is the first page of chapter 2.
fn number(side: Page?) -> Text {
  page = side else return "blank"
  if page.chapter == 0 { "{page.index + 1}" } else { "{page.chapter}:{page.index + 1}" }
}

// Says which page is on which side, from left to right.
fn sides(shown: Spread) -> Text {
  match shown {
    :single(page) => number(page)
    :wide(page) => "{number(page)} wide"
    :centered(page) => "{number(page)} centered"
    :pair(left, right) => "{number(left)}|{number(right)}"
  }
}

fn sides_on_screen(book: Turner) -> Text { sides(book.spread() else return "nothing") }

fn handed(supplied: Supplied) -> Text { spreads_in(supplied).map(sides).join(", ") }

fn spreads(book: Turner) -> Text { all_spreads(book).map(sides).join(", ") }

test "a centered cover has a spread to itself, and is an ordinary page with one column" {
  wide = [Picture { start: 30, end: 40 }]
  var book = measured(80, [centered(0)], wide)
  expect spreads(book) == "1 centered, 2|3, 4 wide, 5|6, 7|8"

  book.turn(:forward)
  progress = book.progress()
  expect (progress.first_page, progress.last_page, progress.page_count) == (2, 3, 8)

  book.resize(Layout { columns: :one })
  book.supply(book.request(0), tens(80), wide, [centered(0)])
  expect spreads(book) == "1, 2, 3, 4 wide, 5, 6, 7, 8"
}

test "marks leave blanks that aren't counted, and a change of direction mirrors them" {
  var book = measured(60, [trailing(0), leading(25), trailing(40)])
  expect spreads(book) == "blank|1, 2|blank, 3|4, blank|5, 6|blank"
  expect book.progress().page_count == 6

  book.set_direction(:right_to_left)
  expect spreads(book) == "1|blank, blank|2, 4|3, 5|blank, blank|6"
}

test "a page's earliest mark counts, and a double-width page ignores its marks" {
  marks = [centered(8), trailing(3), trailing(15)]
  book = measured(40, marks, [Picture { start: 10, end: 20 }], [range(15, 25)])
  expect spreads(book) == "blank|1, 2 wide, 3|4"
}

test "a mark that asks for the side that its page would have had adds no blank" {
  expect spreads(measured(40, [leading(0), trailing(19), leading(20)])) == "1|2, 3|4"
}

test "a mark outside its chapter is refused, and so is an offset with two placements" {
  var book = Turner([30], opening: 1, Layout { columns: each(Columns.all) })
  request = book.request(0)
  clash = [leading(5), trailing(5)]
  expect book.supply(request, tens(30), marks: [leading(30)]) fails :outside_chapter(30)
  expect book.supply(request, tens(30), marks: [leading(-1)]) fails :outside_chapter(-1)
  expect book.supply(request, tens(30), marks: clash) fails :conflicting_marks(5)
  expect sides_on_screen(book) == "nothing"
  expect book.supply(request, tens(30), marks: [trailing(5), trailing(5)]) is :accepted(_, _)

  book.resize(book.layout)
  expect book.supply(request, tens(30), marks: [leading(30)]) == :stale
  expect book.supply(request, tens(30), marks: [leading(-1)]) == :stale
  expect book.supply(request, tens(30), marks: clash) == :stale
}

test "the earliest clash is reported, even among marks that wouldn't count" {
  var book = measured(30, [trailing(0)])
  request = book.request(0)
  marks = [leading(25), trailing(25), leading(1), centered(5), leading(5), centered(5)]
  wide = [Picture { start: 0, end: each(10, 20) }]  // The longer one has a break inside it too.
  expect book.supply(request, tens(30), wide, marks) fails :conflicting_marks(5)
  expect spreads(book) == "blank|1, 2|3"
}

type Offset = Int where 0 <= it <= 9

test "marks in a chapter are refused just if two clash" (drawn: List<(Offset, Placement)>) {
  marks = drawn.map(((offset, placement)) => Mark { offset, placement })
  clashing = marks.filter(a => marks.any(b => a.offset == b.offset and a != b))
  if clashing.map(mark => mark.offset).min() is some(earliest) {
    expect measured(10, marks) fails :conflicting_marks(named) and named == earliest
  } else {
    expect measured(10, marks) succeeds
  }
}

test "an empty chapter's page can be marked" {
  expect spreads(measured(0, [trailing(0)])) == "blank|1"
  expect measured(0, [trailing(1)]) fails :outside_chapter(1)
}

test "queued turns meet the spreads that the marks give" {
  var book = Turner([30, 30], opening: 1, two_up)
  book.supply(book.request(0), tens(30))
  book.turn(:forward)
  expect sides_on_screen(book) == "3|blank"

  for _ in 0..3 { expect book.turn(:forward) == :queued }
  expect handed(book.supply(book.request(1), tens(30), marks: [trailing(0)]))
    == "blank|1:1, 1:2|1:3"
  expect book.queue.is_empty() and book.anchor == Place { chapter: 1, offset: 10 }
  expect book.turn(:back) == :moved and sides_on_screen(book) == "blank|1:1"
  expect book.turn(:back) == :moved and sides_on_screen(book) == "3|blank"
}

test "a second answer replaces the marks, and a size change or an edit forgets them" {
  var book = measured(40)
  request = book.request(0)
  book.jump(Place { chapter: 0, offset: 25 })
  expect sides_on_screen(book) == "3|4"
  expect handed(book.supply(request, tens(40), marks: [centered(0)])) == "2|3"
  expect book.anchor.offset == 25
  expect handed(book.supply(request, tens(40), marks: [trailing(0)])) == ""
  expect book.turn(:back) == :moved and sides_on_screen(book) == "blank|1"

  if each(true, false) { book.resize(two_up) } else { book.set_length(0, 40) }
  expect handed(book.supply(book.request(0), tens(40))) == "1|2"
}

test "a page that only changes sides is handed over again, unless there's one column" {
  (columns, expected) = each((Columns.two, "blank|1"), (Columns.one, ""))
  var book = Turner([10], opening: 1, Layout { columns })
  book.supply(book.request(0), [])
  expect handed(book.supply(book.request(0), [], marks: [trailing(0)])) == expected
}

fn spreads_with_range(start: Int, end: Int) -> Text {
  spreads(measured(60, facing: [range(start, end)]))
}

test spreads_with_range {
  15, 25 => "1|blank, 2|3, 4|5, 6|blank"
  15, 30 => "1|blank, 2|3, 4|5, 6|blank"
  19, 21 => "1|blank, 2|3, 4|5, 6|blank"
  15, 20 => "1|2, 3|4, 5|6"
  15, 31 => "1|2, 3|4, 5|6"
  45, 60 => "1|2, 3|4, 5|6"
}

test "of facing ranges that share a page, the earlier is kept unless it gives way itself" {
  facing = [range(35, 45), range(25, 35), range(15, 25)]
  expect spreads(measured(60, [], [], facing)) == "1|blank, 2|3, 4|5, 6|blank"
  expect spreads(measured(60, [], [], facing[..] + facing)) == "1|blank, 2|3, 4|5, 6|blank"
  expect spreads(measured(60, [centered(10)], [], facing)) == "1|blank, 2 centered, 3|4, 5|6"
}

// Pages 2 and 3 are asked to face each other.
fn spreads_with_mark(mark: Mark) -> Text { spreads(measured(40, [mark], [], [range(15, 25)])) }

test spreads_with_mark {
  leading(10)  => "1|blank, 2|3, 4|blank"
  trailing(20) => "1|blank, 2|3, 4|blank"
  trailing(10) => "1|2, 3|4"
  leading(20)  => "1|2, 3|4"
  centered(10) => "1|blank, 2 centered, 3|4"
  centered(20) => "1|2, 3 centered, 4|blank"
}

test "a facing range that gives way to a double-width page leaves no blank" {
  book = measured(40, [], [Picture { start: 20, end: 30 }], [range(15, 25)])
  expect spreads(book) == "1|2, 3 wide, 4|blank"
}

test "a facing range belongs to its answer, and does nothing with one column" {
  var book = measured(30, facing: [range(15, 25)])
  expect handed(book.supply(book.request(0), tens(30))) == "1|2"

  book.resize(Layout { columns: :one })
  book.supply(book.request(0), tens(30), facing: [range(15, 25)])
  expect spreads(book) == "1, 2, 3"
}

test "a facing range has to have at least one offset, and lie within its chapter" {
  var book = Turner([30], opening: 1, Layout { columns: each(Columns.all) })
  request = book.request(0)
  expect book.supply(request, tens(30), facing: [range(10, 10)]) fails :empty_facing_range(10)
  expect book.supply(request, tens(30), facing: [range(15, 10)]) fails :reversed_range
  expect book.supply(request, tens(30), facing: [range(25, 31)]) fails :outside_chapter(31)
  expect book.supply(request, tens(30), facing: [range(-1, 5)]) fails :outside_chapter(-1)

  split = [Picture { start: 5, end: 15 }]
  expect book.supply(request, tens(30), split, [], [range(15, 10)]) fails :reversed_range
  expect sides_on_screen(book) == "nothing"

  book.resize(book.layout)
  for bad in [range(10, 10), range(15, 10), range(25, 31)] {
    expect book.supply(request, tens(30), facing: [bad]) == :stale
  }

  expect spreads(measured(0, facing: [range(0, 1)])) == "1|blank"
}

test "marks and facing ranges change neither the page count nor the estimates" {
  var plain = Turner([60, 300], opening: 1, two_up), marked = Turner([60, 300], opening: 1, two_up)
  plain.supply(plain.request(0), tens(60))
  marked.supply(marked.request(0), tens(60), [], [trailing(0), centered(50)], [range(25, 35)])
  plain.jump(Place { chapter: 1, offset: 150 })
  marked.jump(plain.anchor)
  expect marked.progress() == plain.progress() and marked.progress().page_count == 36
}

test "a chapter opens on the trailing side if the layout says so, and its blank isn't counted" {
  var book = measured(60, layout: opening_trailing)
  expect book.layout.chapters_open_trailing
  expect spreads(book) == "blank|1, 2|3, 4|5, 6|blank"

  progress = book.progress()
  expect (progress.first_page, progress.last_page, progress.page_count) == (1, 1, 6)

  book.set_direction(:right_to_left)
  expect spreads(book) == "1|blank, 3|2, 5|4, blank|6"
}

test "chapters open on the leading side if the setting is left out" {
  book = measured(60, layout: Layout { columns: :two })
  expect not book.layout.chapters_open_trailing
  expect spreads(book) == "1|2, 3|4, 5|6"
}

test "every chapter opens on the trailing side, even an empty one" {
  lengths = [30, 0, 20]
  var book = Turner(lengths, opening: 1, opening_trailing)
  for chapter, length in lengths { book.supply(book.request(chapter), tens(length)) }

  expect spreads(book) == "blank|1, 2|3, blank|1:1, blank|2:1, 2:2|blank"

  expected = all_spreads(book)
  expect expected.flat_map(shown => shown.pages()).map(page => (page.start, page.end))
    == [(0, 10), (10, 20), (20, 30), (0, 0), (0, 10), (10, 20)]

  for at, (first, last) in [(1, 1), (2, 3), (4, 4), (5, 5), (6, 6)] {
    progress = book.progress()
    expect book.spread() == expected[at]
    expect (progress.first_page, progress.last_page, progress.page_count) == (first, last, 6)
    expect book.turn(:forward) == if last == 6 { :at_edge } else { :moved }
  }
}

test "the pages after a trailing first page are placed as any others are" {
  book = measured(70, wide: [Picture { start: 20, end: 30 }], layout: opening_trailing)
  expect spreads(book) == "blank|1, 2|blank, 3 wide, 4|5, 6|7"
}

test "the side that chapters open on has no effect with one column" {
  book = measured(30, layout: Layout { columns: :one, chapters_open_trailing: true })
  expect spreads(book) == "1, 2, 3"
}

test "switching the side that chapters open on is a size change, and keeps the anchor" {
  var book = measured(60)
  book.jump(Place { chapter: 0, offset: 25 })
  expect sides_on_screen(book) == "3|4"

  for (layout, expected) in [(opening_trailing, "2|3"), (two_up, "3|4")] {
    outdated = book.request(0)
    book.resize(layout)
    expect book.layout == layout and sides_on_screen(book) == "nothing"
    expect book.supply(outdated, tens(60)) == :stale
    expect handed(book.supply(book.request(0), tens(60))) == expected
    expect book.anchor == Place { chapter: 0, offset: 25 }
  }
}

test "queued turns meet a chapter that opens on the trailing side" {
  var book = Turner([30, 30], opening: 1, opening_trailing)
  book.supply(book.request(0), tens(30))
  book.turn(:forward)
  expect sides_on_screen(book) == "2|3"

  for _ in 0..2 { expect book.turn(:forward) == :queued }
  expect handed(book.supply(book.request(1), tens(30))) == "blank|1:1, 1:2|1:3"
  expect book.anchor == Place { chapter: 1, offset: 10 }
  expect book.turn(:back) == :moved and sides_on_screen(book) == "blank|1:1"
  expect book.turn(:back) == :moved and sides_on_screen(book) == "2|3"
}

test "edits and jumps leave chapters opening on the trailing side" {
  var book = measured(30, layout: opening_trailing)
  book.edit_chapter(0, Edit { start: 10, end: 20 })
  book.set_length(0, 10)
  book.jump(Place { chapter: 0, offset: 5 })
  expect book.layout == opening_trailing
  expect handed(book.supply(book.request(0), [])) == "blank|1"
}

test "the side that chapters open on changes neither the page count nor the estimates" {
  var off = Turner([60, 300], opening: 1, two_up)
  var on = Turner([60, 300], opening: 1, opening_trailing)
  off.supply(off.request(0), tens(60))
  on.supply(on.request(0), tens(60))
  off.jump(Place { chapter: 1, offset: 150 })
  on.jump(off.anchor)
  expect on.progress() == off.progress() and on.progress().page_count == 36
}

fn spreads_opening_trailing(marks: [Mark], wide: [Picture], facing: [FacingRange]) -> Text {
  spreads(measured(40, marks, wide, facing, opening_trailing))
}

// The setting gives way to what the book says of its first page, but not to a range that isn't
// kept.
test spreads_opening_trailing {
  [leading(5)], [], []                                 => "1|2, 3|4"
  [centered(0)], [], []                                => "1 centered, 2|3, 4|blank"
  [trailing(0)], [], []                                => "blank|1, 2|3, 4|blank"
  [trailing(10)], [], []                               => "blank|1, blank|2, 3|4"
  [], [Picture { start: 0, end: 10 }], []              => "1 wide, 2|3, 4|blank"
  [], [], [range(5, 15)]                               => "1|2, 3|4"
  [], [], [range(5, 15), range(15, 25)]                => "1|2, 3|4"
  [], [], [range(5, 25)]                               => "blank|1, 2|3, 4|blank"
  [leading(10)], [], [range(5, 15)]                    => "blank|1, 2|3, 4|blank"
  [], [Picture { start: 10, end: 20 }], [range(5, 15)] => "blank|1, 2 wide, 3|4"
}
