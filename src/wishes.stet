// Works out what an answer's pictures, marks and facing ranges ask of each page.

import ./answers { Answer, FacingRange, Mark, Picture, SpecAnswer, are_consistent }
import ./offsets { are_page_starts, find_page, holds }
import ./pairing { Wish }

// What an answer says about each of its pages.
pub spec fn wishes_of(starts: [Int], answer: SpecAnswer) -> [Wish] {
  marks = answer.marks
  range_list(0, starts.size).map(page => Wish {
    is_wide: any picture in answer.wide { holds(starts, page, picture.start) },
    placement: marks.first_where(mark => is_earliest(starts, marks, page, mark))?.placement,
    faces_next: any range in answer.facing { range.lies_on_two(starts, page) },
  })
}

spec fn is_earliest(starts: [Int], marks: [Mark], page: Int, mark: Mark) -> Bool {
  holds(starts, page, mark.offset) and every other in marks {
    mark.offset <= other.offset or not holds(starts, page, other.offset)
  }
}

pub fn find_wishes(starts: [Int], answer: Answer) -> List<Wish> {
  proved require are_page_starts(starts) and every picture in answer.wide { picture.start >= 0 }
  proved require (every mark in answer.marks { mark.offset >= 0 }) and are_consistent(answer.marks)
  proved require every range in answer.facing { 0 <= range.start < range.end }

  claim result == wishes_of(starts, answer.as_spec())

  is_wide = wide_pages(starts, answer.wide)
  earliest = earliest_marks(starts, answer.marks)
  faces_next = facing_pages(starts, answer.facing)
  List.filled_by(starts.size, page => Wish {
    is_wide: is_wide[page],
    placement: earliest.get(page)?.placement,
    faces_next: faces_next[page],
  })
}

// Says for each page whether one of the pictures starts on it.
fn wide_pages(starts: [Int], wide: [Picture]) -> List<Bool> {
  proved require are_page_starts(starts) and every picture in wide { picture.start >= 0 }

  claim result.size == starts.size
  claim every page, is_wide in result {
    is_wide == any picture in wide { holds(starts, page, picture.start) }
  }

  var is_wide = List.filled(starts.size, false)
  for picture in wide { is_wide[find_page(starts, picture.start)] = true }

  is_wide
}

// Returns the earliest mark of each page that has any.
fn earliest_marks(starts: [Int], marks: [Mark]) -> Map<Int, Mark> {
  proved require are_page_starts(starts) and every mark in marks { mark.offset >= 0 }

  claim every page, mark in result { marks.has(mark) and is_earliest(starts, marks, page, mark) }
  claim every mark in marks {
    every page in 0..starts.size { result.has(page) or not holds(starts, page, mark.offset) }
  }

  var earliest = Map<Int, Mark>()
  for mark in marks {
    edit kept = earliest.get_or_insert(find_page(starts, mark.offset), mark)
    if mark.offset < kept.offset { kept = mark }
  }

  earliest
}

// Says for each page whether one of the ranges lies on just that page and the next.
fn facing_pages(starts: [Int], facing: [FacingRange]) -> List<Bool> {
  proved require are_page_starts(starts) and every range in facing { 0 <= range.start < range.end }

  claim result.size == starts.size
  claim every page, faces_next in result {
    faces_next == any range in facing { range.lies_on_two(starts, page) }
  }

  var faces_next = List.filled(starts.size, false)
  for range in facing {
    page = find_page(starts, range.start)
    if find_page(starts, range.end - 1) == page + 1 { faces_next[page] = true }
  }

  faces_next
}
