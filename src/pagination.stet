// One chapter's pages at one size.

import ./problem { Problem }

// How many offsets a chapter has. An empty chapter still has the offset 0, so that a reader can
// stand on its one blank page.
pub fn extent(length: Int) -> Int { max(length, 1) }

// A double-width picture, which takes up the offsets from start up to, but not including, end.
pub data Picture { start: Int, end: Int }

// The halves of a two-page spread that a page takes, in reading order.
pub type Half = first | second | both

// A page is known by the offset of its first character, so no two pages may start at the same one.
pub type Pagination {
  pub readonly length: Int,
  pub readonly starts: List<Int>,
  pub readonly halves: List<Half>,
}
  claim @length >= 0 and @starts.size >= 1 and @starts[0] == 0
  claim every start in @starts { 0 <= start < extent(@length) }
  claim every j in 0..@starts.size {
    every i in 0..j { @starts[i] < @starts[j] }
  }

  claim @halves.size == @starts.size and is_paired(@halves)

// Cuts a chapter at each of the breaks. The chapter's own start and end may be listed or left out.
// A page is double-width if it holds one of the pictures in `wide`.
pub fn Pagination.new(length: Int, breaks: [Int], wide: [Picture] = []) -> Pagination
    fails Problem {
  require length >= 0

  claim succeeds == is_valid_measurement(length, breaks, wide)
  claim if succeeds { result.is_measured_as(length, breaks, wide) }

  check_breaks(length, breaks)
  for picture in wide { check_picture(length, picture) }

  starts: List<Int> = [0] + breaks.filter(offset => 0 < offset < length)
  check_whole(starts, wide)
  Pagination { length, starts, halves: pair_up(wide_pages(starts, wide)) }
}

pub spec fn is_valid_measurement(length: Int, breaks: [Int], wide: [Picture]) -> Bool {
  are_valid_breaks(length, breaks)
    and (every picture in wide { picture.fits(length) })
    and every picture in wide { picture.is_whole(breaks) }
}

pub spec fn Pagination.is_measured_as(self, length: Int, breaks: [Int], wide: [Picture]) -> Bool {
  @length == length
    and @starts == [0] + breaks.filter(offset => 0 < offset < length)
    and (every start in @starts { start == 0 or breaks.has(start) })
    and (every picture in wide { picture.is_whole(@starts) })
    and every page, half in @halves {
      (half == :both) == any picture in wide { holds(@starts, page, picture.start) }
    }
}

// An answer says which pages are double-width, and that decides the half that every other takes.
pub proof fn one_answer_has_one_pagination(
  a: Pagination,
  b: Pagination,
  length: Int,
  breaks: [Int],
  wide: [Picture],
) {
  require a.is_measured_as(length, breaks, wide) and b.is_measured_as(length, breaks, wide)

  claim identical(a, b)

  prove every page in 0..a.halves.size { a.halves[page] == b.halves[page] }
}

spec fn are_valid_breaks(length: Int, breaks: [Int]) -> Bool {
  (every offset in breaks { 0 <= offset <= length })
    and every i in 1..breaks.size { breaks[i - 1] < breaks[i] }
}

fn check_breaks(length: Int, breaks: [Int]) fails Problem {
  claim succeeds == are_valid_breaks(length, breaks)

  for index, offset in breaks {
    if not (0 <= offset <= length) { fail :outside_chapter(offset) }
    if index > 0 and offset <= breaks[index - 1] { fail :break_out_of_order(offset) }
  }
}

spec fn Picture.fits(self, length: Int) -> Bool { 0 <= @start < @end <= extent(length) }

spec fn Picture.is_whole(self, breaks: [Int]) -> Bool {
  every offset in breaks { not (@start < offset < @end) }
}

fn check_picture(length: Int, picture: Picture) fails Problem {
  claim succeeds == picture.fits(length)

  if not (0 <= picture.start < extent(length)) { fail :outside_chapter(picture.start) }
  if picture.end > extent(length) { fail :outside_chapter(picture.end) }
  if picture.end < picture.start { fail :reversed_range }
  if picture.end == picture.start { fail :empty_picture(picture.start) }
}

// Fails with the earliest page start that's inside a picture.
fn check_whole(starts: [Int], wide: [Picture]) fails Problem {
  proved require can_find_pages(starts, wide)

  claim succeeds == every picture in wide { picture.is_whole(starts) }

  inside = wide.filter_map(picture => {
    next = try starts.get(find_page(starts, picture.start) + 1)
    if next < picture.end { next } else { none }
  })

  if inside.min() is some(offset) { fail :break_in_picture(offset) }
}

spec fn can_find_pages(starts: [Int], wide: [Picture]) -> Bool {
  starts.size >= 1
    and starts[0] == 0
    and (every picture in wide { picture.start >= 0 })
    and every j in 0..starts.size {
      every i in 0..j { starts[i] < starts[j] }
    }
}

// Says for each page whether one of the pictures starts on it.
fn wide_pages(starts: [Int], wide: [Picture]) -> List<Bool> {
  proved require can_find_pages(starts, wide)

  claim result.size == starts.size
  claim every page, is_wide in result {
    is_wide == any picture in wide { holds(starts, page, picture.start) }
  }

  var marks = List.filled(starts.size, false)
  for picture in wide { marks[find_page(starts, picture.start)] = true }

  marks
}

// A chapter begins a new spread, and so does the page after a double-width one.
fn pair_up(is_wide: [Bool]) -> List<Half> {
  claim result.size == is_wide.size and is_paired(result)
  claim every page, half in result { (half == :both) == is_wide[page] }

  var halves = List<Half>()
  for wide in is_wide {
    halves.push(if wide { :both } else if halves.last() == :first { :second } else { :first })
  }

  halves
}

// A second half always follows a first, and no ordinary page leaves such a place empty.
pub spec fn is_paired(halves: [Half]) -> Bool {
  every page, half in halves {
    half == :both or (half == :second) == (page > 0 and halves[page - 1] == :first)
  }
}

pub spec fn holds(starts: [Int], page: Int, offset: Int) -> Bool {
  0 <= page < starts.size
    and starts[page] <= offset
    and (page + 1 == starts.size or offset < starts[page + 1])
}

fn find_page(starts: [Int], offset: Int) -> Int {
  proved require starts.size >= 1 and starts[0] <= offset

  claim holds(starts, result, offset)

  starts.partition_point(start => start <= offset) - 1
}

pub fn Pagination.page_count(self) -> Int {
  claim result == @starts.size and result - 1 <= @starts[result - 1] < extent(@length)

  proof has_an_offset_for_each_page(self, @starts.size - 1)
  @starts.size
}

// Every page has an offset to itself, so there are never more pages than offsets.
proof fn has_an_offset_for_each_page(pagination: Pagination, page: Int) {
  require 0 <= page < pagination.starts.size

  claim page <= pagination.starts[page] < extent(pagination.length)

  if page > 0 { has_an_offset_for_each_page(pagination, page - 1) }
}

// Returns the offset just past a page's last character.
pub fn Pagination.end(self, page: Int) -> Int {
  require 0 <= page < @starts.size

  @starts.get(page + 1) else @length
}

// Returns the index of the page that holds an offset.
pub fn Pagination.page_at(self, offset: Int) -> Int {
  require offset >= 0

  claim holds(@starts, result, offset)

  find_page(@starts, offset)
}

// How many pages the screen has room for.
pub type Columns = one | two

// The pages of one spread. They're the same page if it has only one.
pub data Span { first: Int, last: Int }

// Returns the spread that a page belongs to.
pub fn Pagination.span(self, page: Int, columns: Columns) -> Span {
  require 0 <= page < @starts.size

  claim 0 <= result.first <= page <= result.last < @starts.size

  if columns == :one { return Span { first: page, last: page } }
  if @halves[page] == :second { return Span { first: page - 1, last: page } }
  if @halves.get(page + 1) == :second { return Span { first: page, last: page + 1 } }
  Span { first: page, last: page }
}

// Returns the offset of the first character of the spread that a page belongs to.
pub fn Pagination.spread_start(self, page: Int, columns: Columns) -> Int {
  require 0 <= page < @starts.size

  @starts[@span(page, columns).first]
}
