// One chapter's pages at one size.

import ./answers { Answer, SpecAnswer }
import ./offsets { extent, find_page, holds }
import ./pairing { Half, is_paired, pair_up }
import ./problem { Problem }
import ./wishes { find_wishes, wishes_of }

// A page is known by the offset of its first character, so no two pages may start at the same one.
pub type Pagination {
  pub readonly length: Int,
  pub readonly starts: List<Int>,
  pub readonly halves: List<Half>,
}
  claim @length >= 0 and @starts.size >= 1 and @starts[0] == 0
  claim every start in @starts { 0 <= start < extent(@length) }
  claim every j in 0..@starts.size {
    every i in 0..j { @starts[i] < @starts[j] }
  }

  claim @halves.size == @starts.size

// Cuts a chapter at each of the answer's breaks, and gives each page its half of a spread.
pub fn Pagination.new(length: Int, answer: Answer, opens_trailing: Bool = false) -> Pagination
    fails Problem {
  require length >= 0

  claim succeeds == answer.as_spec().is_valid(length)
  claim if succeeds {
    result.length == length and result.is_measured_as(answer.as_spec(), opens_trailing)
  }

  starts = answer.checked_starts(length)
  Pagination { length, starts, halves: pair_up(find_wishes(starts, answer), opens_trailing) }
}

pub spec fn Pagination.is_measured_as(self, answer: SpecAnswer, opens_trailing: Bool) -> Bool {
  answer.has_starts(@length, @starts)
    and is_paired(wishes_of(@starts, answer), opens_trailing, @halves)
}

// An answer and the side that chapters open on decide the half that every page takes.
pub proof fn one_answer_has_one_pagination(
  a: Pagination,
  b: Pagination,
  answer: SpecAnswer,
  opens_trailing: Bool,
) {
  require a.length == b.length
  require a.is_measured_as(answer, opens_trailing) and b.is_measured_as(answer, opens_trailing)

  claim identical(a, b)
}

pub fn Pagination.page_count(self) -> Int {
  claim result == @starts.size and result - 1 <= @starts[result - 1] < extent(@length)

  proof has_an_offset_for_each_page(self, @starts.size - 1)
  @starts.size
}

// Every page has an offset to itself, so there are never more pages than offsets.
proof fn has_an_offset_for_each_page(pagination: Pagination, page: Int) {
  require 0 <= page < pagination.starts.size

  claim page <= pagination.starts[page] < extent(pagination.length)

  if page > 0 { has_an_offset_for_each_page(pagination, page - 1) }
}

// Returns the offset just past a page's last character.
pub fn Pagination.end(self, page: Int) -> Int {
  require 0 <= page < @starts.size

  @starts.get(page + 1) else @length
}

// Returns the index of the page that holds an offset.
pub fn Pagination.page_at(self, offset: Int) -> Int {
  require offset >= 0

  claim holds(@starts, result, offset)

  find_page(@starts, offset)
}

// How many pages the screen has room for.
pub type Columns = one | two

// The pages of one spread. They're the same page if it has only one.
pub data Span { first: Int, last: Int }

// Returns the spread that a page belongs to.
pub fn Pagination.span(self, page: Int, columns: Columns) -> Span {
  require 0 <= page < @starts.size

  claim 0 <= result.first <= page <= result.last < @starts.size

  if columns == :one { return Span { first: page, last: page } }
  if @shares_with_next(page - 1) { return Span { first: page - 1, last: page } }
  if @shares_with_next(page) { return Span { first: page, last: page + 1 } }
  Span { first: page, last: page }
}

fn Pagination.shares_with_next(self, page: Int) -> Bool {
  require page < @starts.size

  @halves.get(page) == :first and @halves.get(page + 1) == :second
}

// Returns the offset of the first character of the spread that a page belongs to.
pub fn Pagination.spread_start(self, page: Int, columns: Columns) -> Int {
  require 0 <= page < @starts.size

  @starts[@span(page, columns).first]
}
