// One chapter's pages at one size.

import ./pairing { Half, Placement, Wish, is_paired, pair_up }
import ./problem { Problem }

// How many offsets a chapter has. An empty chapter still has the offset 0, so that a reader can
// stand on its one page.
pub fn extent(length: Int) -> Int { max(length, 1) }

// A double-width picture, which takes up the offsets from start up to, but not including, end.
pub data Picture { start: Int, end: Int }

// Says where the page that holds an offset goes, when there are two columns.
pub data Mark { offset: Int, placement: Placement }

// Offsets that should be seen together, from start up to, but not including, end. If they lie on
// exactly two pages, those share a spread, unless that clashes with another wish.
pub data FacingRange { start: Int, end: Int }

// A page is known by the offset of its first character, so no two pages may start at the same one.
pub type Pagination {
  pub readonly length: Int,
  pub readonly starts: List<Int>,
  pub readonly halves: List<Half>,
}
  claim @length >= 0 and @starts.size >= 1 and @starts[0] == 0
  claim every start in @starts { 0 <= start < extent(@length) }
  claim every j in 0..@starts.size {
    every i in 0..j { @starts[i] < @starts[j] }
  }

  claim @halves.size == @starts.size

// Cuts a chapter at each of the breaks. The chapter's own start and end may be listed or left out.
// A page is double-width if it holds one of the pictures in `wide`.
pub fn Pagination.new(
  length: Int,
  breaks: [Int],
  wide: [Picture] = [],
  marks: [Mark] = [],
  facing: [FacingRange] = [],
  opens_trailing: Bool = false,
) -> Pagination fails Problem {
  require length >= 0

  claim succeeds == is_valid_measurement(length, breaks, wide, marks, facing)
  claim if succeeds {
    result.is_measured_as(length, breaks, wide, marks, facing, opens_trailing)
  }

  check_breaks(length, breaks)
  for picture in wide {
    check_range(length, picture.start, picture.end, :empty_picture(picture.start))
  }

  check_marks(length, marks)
  for range in facing {
    check_range(length, range.start, range.end, :empty_facing_range(range.start))
  }

  starts: List<Int> = [0] + breaks.filter(offset => 0 < offset < length)
  check_whole(starts, wide)
  Pagination {
    length,
    starts,
    halves: pair_up(wishes(starts, wide, marks, facing), opens_trailing),
  }
}

pub spec fn is_valid_measurement(
  length: Int,
  breaks: [Int],
  wide: [Picture],
  marks: [Mark],
  facing: [FacingRange],
) -> Bool {
  are_valid_breaks(length, breaks)
    and (every picture in wide { is_valid_range(length, picture.start, picture.end) })
    and are_valid_marks(length, marks)
    and (every range in facing { is_valid_range(length, range.start, range.end) })
    and every picture in wide { picture.is_whole(breaks) }
}

pub spec fn Pagination.is_measured_as(
  self,
  length: Int,
  breaks: [Int],
  wide: [Picture],
  marks: [Mark],
  facing: [FacingRange],
  opens_trailing: Bool,
) -> Bool {
  @length == length
    and @starts == [0] + breaks.filter(offset => 0 < offset < length)
    and (every start in @starts { start == 0 or breaks.has(start) })
    and (every picture in wide { picture.is_whole(@starts) })
    and is_paired(wishes_of(@starts, wide, marks, facing), opens_trailing, @halves)
}

// An answer and the side that chapters open on decide the half that every page takes.
pub proof fn one_answer_has_one_pagination(
  a: Pagination,
  b: Pagination,
  length: Int,
  breaks: [Int],
  wide: [Picture],
  marks: [Mark],
  facing: [FacingRange],
  opens_trailing: Bool,
) {
  require a.is_measured_as(length, breaks, wide, marks, facing, opens_trailing)
    and b.is_measured_as(length, breaks, wide, marks, facing, opens_trailing)

  claim identical(a, b)
}

spec fn are_valid_breaks(length: Int, breaks: [Int]) -> Bool {
  (every offset in breaks { 0 <= offset <= length })
    and every i in 1..breaks.size { breaks[i - 1] < breaks[i] }
}

fn check_breaks(length: Int, breaks: [Int]) fails Problem {
  claim succeeds == are_valid_breaks(length, breaks)

  for index, offset in breaks {
    if not (0 <= offset <= length) { fail :outside_chapter(offset) }
    if index > 0 and offset <= breaks[index - 1] { fail :break_out_of_order(offset) }
  }
}

// Whether a picture or a facing range has at least one offset, and lies within its chapter.
spec fn is_valid_range(length: Int, start: Int, end: Int) -> Bool {
  0 <= start < end <= extent(length)
}

fn check_range(length: Int, start: Int, end: Int, if_empty: Problem) fails Problem {
  claim succeeds == is_valid_range(length, start, end)

  if not (0 <= start < extent(length)) { fail :outside_chapter(start) }
  if end > extent(length) { fail :outside_chapter(end) }
  if end < start { fail :reversed_range }
  if end == start { fail if_empty }
}

spec fn Picture.is_whole(self, breaks: [Int]) -> Bool {
  every offset in breaks { not (@start < offset < @end) }
}

spec fn are_valid_marks(length: Int, marks: [Mark]) -> Bool {
  (every mark in marks { 0 <= mark.offset < extent(length) }) and are_consistent(marks)
}

pub spec fn are_consistent(marks: [Mark]) -> Bool {
  every a in marks {
    every b in marks { a.offset != b.offset or a.placement == b.placement }
  }
}

// If several offsets have two placements, this fails with the earliest.
fn check_marks(length: Int, marks: [Mark]) fails Problem {
  claim succeeds == are_valid_marks(length, marks)

  var latest = Map<Int, Placement>()
  for mark in marks {
    if not (0 <= mark.offset < extent(length)) { fail :outside_chapter(mark.offset) }
    latest[mark.offset] = mark.placement
  }

  overruled = marks.filter(mark => latest.get(mark.offset) != mark.placement)
  if overruled.min_by(mark => mark.offset) is some(mark) { fail :conflicting_marks(mark.offset) }
}

// Fails with the earliest page start that's inside a picture.
fn check_whole(starts: [Int], wide: [Picture]) fails Problem {
  proved require are_page_starts(starts) and every picture in wide { picture.start >= 0 }

  claim succeeds == every picture in wide { picture.is_whole(starts) }

  inside = wide.filter_map(picture => {
    next = try starts.get(find_page(starts, picture.start) + 1)
    if next < picture.end { next } else { none }
  })

  if inside.min() is some(offset) { fail :break_in_picture(offset) }
}

spec fn are_page_starts(starts: [Int]) -> Bool {
  starts.size >= 1 and starts[0] == 0 and every j in 0..starts.size {
    every i in 0..j { starts[i] < starts[j] }
  }
}

// What an answer says about each of its pages.
pub spec fn wishes_of(
  starts: [Int],
  wide: [Picture],
  marks: [Mark],
  facing: [FacingRange],
) -> [Wish] {
  range_list(0, starts.size).map(page => Wish {
    is_wide: any picture in wide { holds(starts, page, picture.start) },
    placement: marks.first_where(mark => is_earliest(starts, marks, page, mark))?.placement,
    faces_next: any range in facing { range.lies_on_two(starts, page) },
  })
}

spec fn is_earliest(starts: [Int], marks: [Mark], page: Int, mark: Mark) -> Bool {
  holds(starts, page, mark.offset) and every other in marks {
    mark.offset <= other.offset or not holds(starts, page, other.offset)
  }
}

// Whether a range lies on just a page and the next.
pub spec fn FacingRange.lies_on_two(self, starts: [Int], page: Int) -> Bool {
  holds(starts, page, @start) and holds(starts, page + 1, @end - 1)
}

fn wishes(starts: [Int], wide: [Picture], marks: [Mark], facing: [FacingRange]) -> List<Wish> {
  proved require are_page_starts(starts) and every picture in wide { picture.start >= 0 }
  proved require (every mark in marks { mark.offset >= 0 }) and are_consistent(marks)
  proved require every range in facing { 0 <= range.start < range.end }

  claim result == wishes_of(starts, wide, marks, facing)

  is_wide = wide_pages(starts, wide)
  earliest = earliest_marks(starts, marks)
  faces_next = facing_pages(starts, facing)
  List.filled_by(starts.size, page => Wish {
    is_wide: is_wide[page],
    placement: earliest.get(page)?.placement,
    faces_next: faces_next[page],
  })
}

// Says for each page whether one of the pictures starts on it.
fn wide_pages(starts: [Int], wide: [Picture]) -> List<Bool> {
  proved require are_page_starts(starts) and every picture in wide { picture.start >= 0 }

  claim result.size == starts.size
  claim every page, is_wide in result {
    is_wide == any picture in wide { holds(starts, page, picture.start) }
  }

  var is_wide = List.filled(starts.size, false)
  for picture in wide { is_wide[find_page(starts, picture.start)] = true }

  is_wide
}

// Returns the earliest mark of each page that has any.
fn earliest_marks(starts: [Int], marks: [Mark]) -> Map<Int, Mark> {
  proved require are_page_starts(starts) and every mark in marks { mark.offset >= 0 }

  claim every page, mark in result { marks.has(mark) and is_earliest(starts, marks, page, mark) }
  claim every mark in marks {
    every page in 0..starts.size { result.has(page) or not holds(starts, page, mark.offset) }
  }

  var earliest = Map<Int, Mark>()
  for mark in marks {
    edit kept = earliest.get_or_insert(find_page(starts, mark.offset), mark)
    if mark.offset < kept.offset { kept = mark }
  }

  earliest
}

// Says for each page whether one of the ranges lies on just that page and the next.
fn facing_pages(starts: [Int], facing: [FacingRange]) -> List<Bool> {
  proved require are_page_starts(starts) and every range in facing { 0 <= range.start < range.end }

  claim result.size == starts.size
  claim every page, faces_next in result {
    faces_next == any range in facing { range.lies_on_two(starts, page) }
  }

  var faces_next = List.filled(starts.size, false)
  for range in facing {
    page = find_page(starts, range.start)
    if find_page(starts, range.end - 1) == page + 1 { faces_next[page] = true }
  }

  faces_next
}

pub spec fn holds(starts: [Int], page: Int, offset: Int) -> Bool {
  0 <= page < starts.size
    and starts[page] <= offset
    and (page + 1 == starts.size or offset < starts[page + 1])
}

fn find_page(starts: [Int], offset: Int) -> Int {
  proved require starts.size >= 1 and starts[0] <= offset

  claim holds(starts, result, offset)

  starts.partition_point(start => start <= offset) - 1
}

pub fn Pagination.page_count(self) -> Int {
  claim result == @starts.size and result - 1 <= @starts[result - 1] < extent(@length)

  proof has_an_offset_for_each_page(self, @starts.size - 1)
  @starts.size
}

// Every page has an offset to itself, so there are never more pages than offsets.
proof fn has_an_offset_for_each_page(pagination: Pagination, page: Int) {
  require 0 <= page < pagination.starts.size

  claim page <= pagination.starts[page] < extent(pagination.length)

  if page > 0 { has_an_offset_for_each_page(pagination, page - 1) }
}

// Returns the offset just past a page's last character.
pub fn Pagination.end(self, page: Int) -> Int {
  require 0 <= page < @starts.size

  @starts.get(page + 1) else @length
}

// Returns the index of the page that holds an offset.
pub fn Pagination.page_at(self, offset: Int) -> Int {
  require offset >= 0

  claim holds(@starts, result, offset)

  find_page(@starts, offset)
}

// How many pages the screen has room for.
pub type Columns = one | two

// The pages of one spread. They're the same page if it has only one.
pub data Span { first: Int, last: Int }

// Returns the spread that a page belongs to.
pub fn Pagination.span(self, page: Int, columns: Columns) -> Span {
  require 0 <= page < @starts.size

  claim 0 <= result.first <= page <= result.last < @starts.size

  if columns == :one { return Span { first: page, last: page } }
  if @shares_with_next(page - 1) { return Span { first: page - 1, last: page } }
  if @shares_with_next(page) { return Span { first: page, last: page + 1 } }
  Span { first: page, last: page }
}

fn Pagination.shares_with_next(self, page: Int) -> Bool {
  require page < @starts.size

  @halves.get(page) == :first and @halves.get(page + 1) == :second
}

// Returns the offset of the first character of the spread that a page belongs to.
pub fn Pagination.spread_start(self, page: Int, columns: Columns) -> Int {
  require 0 <= page < @starts.size

  @starts[@span(page, columns).first]
}
