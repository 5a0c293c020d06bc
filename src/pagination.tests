import ./answers { Picture }

test "a break is the first character of its page" {
  pages = Pagination(25, Answer { breaks: [10, 20] })
  expect [0, 9, 10, 19, 20, 24].map(offset => pages.page_at(offset)) == [0, 0, 1, 1, 2, 2]
  expect [0, 1, 2].map(page => pages.end(page)) == [10, 20, 25]
}

test "listing the chapter's start or end as a break adds no page" {
  expect Pagination(25, Answer { breaks: [0, 10, 25] }).starts == [0, 10]
  expect Pagination(25, Answer { breaks: [10] }).starts == [0, 10]
}

test "an empty chapter has one page, with nothing on it" {
  for pages in [Pagination(0, Answer {}), Pagination(0, Answer { breaks: [0] })] {
    expect pages.page_count() == 1 and pages.page_at(0) == 0 and pages.end(0) == 0
  }
}

test "breaks that are repeated, unsorted or outside the chapter are refused" {
  expect Pagination(25, Answer { breaks: [10, 10] }) fails :break_out_of_order(10)
  expect Pagination(25, Answer { breaks: [20, 10] }) fails :break_out_of_order(10)
  expect Pagination(25, Answer { breaks: [-1] }) fails :outside_chapter(-1)
  expect Pagination(25, Answer { breaks: [26] }) fails :outside_chapter(26)
}

fn spans(pages: Pagination, columns: Columns) -> List<(Int, Int)> {
  List.filled_by(pages.page_count(), page => {
    span = pages.span(page, columns)
    (span.first, span.last)
  })
}

test "pages pair up from the start of the chapter" {
  expect spans(Pagination(5, Answer { breaks: [1, 2, 3, 4] }), :two)
    == [(0, 1), (0, 1), (2, 3), (2, 3), (4, 4)]
  expect spans(Pagination(3, Answer { breaks: [1, 2] }), :one) == [(0, 0), (1, 1), (2, 2)]
}

fn picture_at(offset: Int) -> Picture { Picture { start: offset, end: offset + 1 } }

test "a double-width page has a spread to itself, and pairing starts again after it" {
  pages = Pagination(40, Answer { breaks: [10, 20, 30], wide: [picture_at(each(10, 15, 19))] })
  expect pages.halves == [:first, :both, :first, :second]
  expect spans(pages, :two) == [(0, 0), (1, 1), (2, 3), (2, 3)]
}

test "double-width pictures may be listed in any order, and more than once" {
  expect Pagination(3, Answer { breaks: [1, 2], wide: [2, 0, 2].map(picture_at) }).halves
    == [:both, :first, :both]
}

test "a double-width picture outside the chapter is refused" {
  expect Pagination(25, Answer { wide: [picture_at(25)] }) fails :outside_chapter(25)
  expect Pagination(25, Answer { wide: [picture_at(-1)] }) fails :outside_chapter(-1)
}
