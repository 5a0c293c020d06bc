// What the caller says about a chapter, and whether that's valid.

import ./offsets { are_page_starts, extent, find_page, holds }
import ./pairing { Placement }
import ./problem { Problem }

// A double-width picture, which takes up the offsets from start up to, but not including, end.
pub data Picture { start: Int, end: Int }

// Says where the page that holds an offset goes, when there are two columns.
pub data Mark { offset: Int, placement: Placement }

// Offsets that should be seen together, from start up to, but not including, end. If they lie on
// exactly two pages, those share a spread, unless that clashes with another wish.
pub data FacingRange { start: Int, end: Int }

// Whether a range lies on just a page and the next.
pub spec fn FacingRange.lies_on_two(self, starts: [Int], page: Int) -> Bool {
  holds(starts, page, @start) and holds(starts, page + 1, @end - 1)
}

pub spec fn is_valid_measurement(
  length: Int,
  breaks: [Int],
  wide: [Picture],
  marks: [Mark],
  facing: [FacingRange],
) -> Bool {
  are_valid_breaks(length, breaks)
    and (every picture in wide { is_valid_range(length, picture.start, picture.end) })
    and are_valid_marks(length, marks)
    and (every range in facing { is_valid_range(length, range.start, range.end) })
    and every picture in wide { picture.is_whole(breaks) }
}

spec fn are_valid_breaks(length: Int, breaks: [Int]) -> Bool {
  (every offset in breaks { 0 <= offset <= length })
    and every i in 1..breaks.size { breaks[i - 1] < breaks[i] }
}

pub fn check_breaks(length: Int, breaks: [Int]) fails Problem {
  claim succeeds == are_valid_breaks(length, breaks)

  for index, offset in breaks {
    if not (0 <= offset <= length) { fail :outside_chapter(offset) }
    if index > 0 and offset <= breaks[index - 1] { fail :break_out_of_order(offset) }
  }
}

// Whether a picture or a facing range has at least one offset, and lies within its chapter.
spec fn is_valid_range(length: Int, start: Int, end: Int) -> Bool {
  0 <= start < end <= extent(length)
}

pub fn check_range(length: Int, start: Int, end: Int, if_empty: Problem) fails Problem {
  claim succeeds == is_valid_range(length, start, end)

  if not (0 <= start < extent(length)) { fail :outside_chapter(start) }
  if end > extent(length) { fail :outside_chapter(end) }
  if end < start { fail :reversed_range }
  if end == start { fail if_empty }
}

internal spec fn Picture.is_whole(self, breaks: [Int]) -> Bool {
  every offset in breaks { not (@start < offset < @end) }
}

spec fn are_valid_marks(length: Int, marks: [Mark]) -> Bool {
  (every mark in marks { 0 <= mark.offset < extent(length) }) and are_consistent(marks)
}

pub spec fn are_consistent(marks: [Mark]) -> Bool {
  every a in marks {
    every b in marks { a.offset != b.offset or a.placement == b.placement }
  }
}

// If several offsets have two placements, this fails with the earliest.
pub fn check_marks(length: Int, marks: [Mark]) fails Problem {
  claim succeeds == are_valid_marks(length, marks)

  var latest = Map<Int, Placement>()
  for mark in marks {
    if not (0 <= mark.offset < extent(length)) { fail :outside_chapter(mark.offset) }
    latest[mark.offset] = mark.placement
  }

  overruled = marks.filter(mark => latest.get(mark.offset) != mark.placement)
  if overruled.min_by(mark => mark.offset) is some(mark) { fail :conflicting_marks(mark.offset) }
}

// Fails with the earliest page start that's inside a picture.
pub fn check_whole(starts: [Int], wide: [Picture]) fails Problem {
  proved require are_page_starts(starts) and every picture in wide { picture.start >= 0 }

  claim succeeds == every picture in wide { picture.is_whole(starts) }

  inside = wide.filter_map(picture => {
    next = try starts.get(find_page(starts, picture.start) + 1)
    if next < picture.end { next } else { none }
  })

  if inside.min() is some(offset) { fail :break_in_picture(offset) }
}
