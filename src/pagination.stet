// One chapter's pages at one size.

import ./problem { Problem }

// How many offsets a chapter has. An empty chapter still has the offset 0, so that a reader can
// stand on its one blank page.
pub fn extent(length: Int) -> Int { max(length, 1) }

// A page is known by the offset of its first character, so no two pages may start at the same one.
pub type Pagination { pub readonly length: Int, pub readonly starts: List<Int> }
  claim @length >= 0 and @starts.size >= 1 and @starts[0] == 0
  claim every start in @starts { 0 <= start < extent(@length) }
  claim every j in 0..@starts.size {
    every i in 0..j { @starts[i] < @starts[j] }
  }

// Cuts a chapter at each of the breaks. The chapter's own start and end may be listed or left out.
pub fn Pagination.new(length: Int, breaks: [Int]) -> Pagination fails Problem {
  require length >= 0

  claim succeeds == are_valid_breaks(length, breaks)
  claim if succeeds { result.length == length }
  claim if succeeds {
    result.starts == [0] + breaks.filter(offset => 0 < offset < length)
  }

  check_breaks(length, breaks)
  Pagination { length, starts: [0] + breaks.filter(offset => 0 < offset < length) }
}

pub spec fn are_valid_breaks(length: Int, breaks: [Int]) -> Bool {
  (every offset in breaks { 0 <= offset <= length })
    and every i in 1..breaks.size { breaks[i - 1] < breaks[i] }
}

fn check_breaks(length: Int, breaks: [Int]) fails Problem {
  claim succeeds == are_valid_breaks(length, breaks)

  for index, offset in breaks {
    if not (0 <= offset <= length) { fail :outside_chapter(offset) }
    if index > 0 and offset <= breaks[index - 1] { fail :break_out_of_order(offset) }
  }
}

pub fn Pagination.page_count(self) -> Int { @starts.size }

// Returns the offset just past a page's last character.
pub fn Pagination.end(self, page: Int) -> Int {
  require 0 <= page < @starts.size

  @starts.get(page + 1) else @length
}

// Returns the index of the page that holds an offset.
pub fn Pagination.page_at(self, offset: Int) -> Int {
  require offset >= 0

  claim 0 <= result < @starts.size and @starts[result] <= offset
  claim result + 1 == @starts.size or offset < @starts[result + 1]

  @starts.partition_point(start => start <= offset) - 1
}
