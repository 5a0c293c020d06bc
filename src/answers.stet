// What the caller says about a chapter, and whether that's valid.

import ./offsets { are_page_starts, extent, find_page, holds }
import ./pairing { Placement }
import ./problem { Problem }

// A double-width picture, which takes up the offsets from start up to, but not including, end.
pub data Picture { start: Int, end: Int }

// Says where the page that holds an offset goes, when there are two columns.
pub data Mark { offset: Int, placement: Placement }

// Offsets that should be seen together, from start up to, but not including, end. If they lie on
// exactly two pages, those share a spread, unless that clashes with another wish.
pub data FacingRange { start: Int, end: Int }

// Whether a range lies on just a page and the next.
pub spec fn FacingRange.lies_on_two(self, starts: [Int], page: Int) -> Bool {
  holds(starts, page, @start) and holds(starts, page + 1, @end - 1)
}

// The arguments of one call of `supply`. It borrows the caller's lists, which may be very long.
pub data Answer {
  breaks: [Int] = [],
  wide: [Picture] = [],
  marks: [Mark] = [],
  facing: [FacingRange] = [],
}

// An Answer as claims see it. A caller's claim may pass `is_valid_answer` or `has_answer` a list
// such as `a + b`, which has no limit on its size, and so can't be put in an ordinary record.
pub spec data SpecAnswer { breaks: [Int], wide: [Picture], marks: [Mark], facing: [FacingRange] }

pub spec fn Answer.as_spec(self) -> SpecAnswer {
  SpecAnswer { breaks: @breaks, wide: @wide, marks: @marks, facing: @facing }
}

pub spec fn SpecAnswer.is_valid(self, length: Int) -> Bool {
  are_valid_breaks(length, @breaks)
    and (every picture in @wide { is_valid_range(length, picture.start, picture.end) })
    and are_valid_marks(length, @marks)
    and (every range in @facing { is_valid_range(length, range.start, range.end) })
    and every picture in @wide { picture.is_whole(@breaks) }
}

// Returns the first offset of each page, or fails with the answer's first fault. The chapter's own
// start and end may be listed as breaks or left out.
pub fn Answer.checked_starts(self, length: Int) -> List<Int> fails Problem {
  require length >= 0

  claim succeeds == @as_spec().is_valid(length)
  claim if succeeds {
    @as_spec().has_starts(length, result) and are_page_starts(result)
  }

  check_breaks(length, @breaks)
  for picture in @wide {
    check_range(length, picture.start, picture.end, :empty_picture(picture.start))
  }

  check_marks(length, @marks)
  for range in @facing {
    check_range(length, range.start, range.end, :empty_facing_range(range.start))
  }

  starts: List<Int> = [0] + @breaks.filter(offset => 0 < offset < length)
  check_whole(starts, @wide)
  starts
}

// Whether pages start at just the answer's breaks, and at none inside a picture.
pub spec fn SpecAnswer.has_starts(self, length: Int, starts: [Int]) -> Bool {
  starts == [0] + @breaks.filter(offset => 0 < offset < length)
    and (every start in starts { start == 0 or @breaks.has(start) })
    and every picture in @wide { picture.is_whole(starts) }
}

spec fn are_valid_breaks(length: Int, breaks: [Int]) -> Bool {
  (every offset in breaks { 0 <= offset <= length })
    and every i in 1..breaks.size { breaks[i - 1] < breaks[i] }
}

fn check_breaks(length: Int, breaks: [Int]) fails Problem {
  claim succeeds == are_valid_breaks(length, breaks)

  for index, offset in breaks {
    if not (0 <= offset <= length) { fail :outside_chapter(offset) }
    if index > 0 and offset <= breaks[index - 1] { fail :break_out_of_order(offset) }
  }
}

// Whether a picture or a facing range has at least one offset, and lies within its chapter.
spec fn is_valid_range(length: Int, start: Int, end: Int) -> Bool {
  0 <= start < end <= extent(length)
}

fn check_range(length: Int, start: Int, end: Int, if_empty: Problem) fails Problem {
  claim succeeds == is_valid_range(length, start, end)

  if not (0 <= start < extent(length)) { fail :outside_chapter(start) }
  if end > extent(length) { fail :outside_chapter(end) }
  if end < start { fail :reversed_range }
  if end == start { fail if_empty }
}

spec fn Picture.is_whole(self, breaks: [Int]) -> Bool {
  every offset in breaks { not (@start < offset < @end) }
}

spec fn are_valid_marks(length: Int, marks: [Mark]) -> Bool {
  (every mark in marks { 0 <= mark.offset < extent(length) }) and are_consistent(marks)
}

pub spec fn are_consistent(marks: [Mark]) -> Bool {
  every a in marks {
    every b in marks { a.offset != b.offset or a.placement == b.placement }
  }
}

// If several offsets have two placements, this fails with the earliest.
fn check_marks(length: Int, marks: [Mark]) fails Problem {
  claim succeeds == are_valid_marks(length, marks)

  var latest = Map<Int, Placement>()
  for mark in marks {
    if not (0 <= mark.offset < extent(length)) { fail :outside_chapter(mark.offset) }
    latest[mark.offset] = mark.placement
  }

  overruled = marks.filter(mark => latest.get(mark.offset) != mark.placement)
  if overruled.min_by(mark => mark.offset) is some(mark) { fail :conflicting_marks(mark.offset) }
}

// Fails with the earliest page start that's inside a picture.
fn check_whole(starts: [Int], wide: [Picture]) fails Problem {
  proved require are_page_starts(starts) and every picture in wide { picture.start >= 0 }

  claim succeeds == every picture in wide { picture.is_whole(starts) }

  inside = wide.filter_map(picture => {
    next = try starts.get(find_page(starts, picture.start) + 1)
    if next < picture.end { next } else { none }
  })

  if inside.min() is some(offset) { fail :break_in_picture(offset) }
}
