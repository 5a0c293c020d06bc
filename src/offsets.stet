// A chapter's offsets, and which page holds each.

// How many offsets a chapter has. An empty chapter still has the offset 0, so that a reader can
// stand on its one page.
pub fn extent(length: Int) -> Int { max(length, 1) }

pub spec fn are_page_starts(starts: [Int]) -> Bool {
  starts.size >= 1 and starts[0] == 0 and every j in 0..starts.size {
    every i in 0..j { starts[i] < starts[j] }
  }
}

// Whether an offset is on a page, given the first offset of each.
pub spec fn holds(starts: [Int], page: Int, offset: Int) -> Bool {
  0 <= page < starts.size
    and starts[page] <= offset
    and (page + 1 == starts.size or offset < starts[page + 1])
}

pub fn find_page(starts: [Int], offset: Int) -> Int {
  proved require starts.size >= 1 and starts[0] <= offset

  claim holds(starts, result, offset)

  starts.partition_point(start => start <= offset) - 1
}
