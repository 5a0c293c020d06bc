test "a break is the first character of its page" {
  pages = Pagination(25, [10, 20])
  expect [0, 9, 10, 19, 20, 24].map(offset => pages.page_at(offset)) == [0, 0, 1, 1, 2, 2]
  expect [0, 1, 2].map(page => pages.end(page)) == [10, 20, 25]
}

test "listing the chapter's start or end as a break adds no page" {
  expect Pagination(25, [0, 10, 25]).starts == [0, 10]
  expect Pagination(25, [10]).starts == [0, 10]
}

test "an empty chapter has one blank page" {
  for pages in [Pagination(0, []), Pagination(0, [0])] {
    expect pages.page_count() == 1 and pages.page_at(0) == 0 and pages.end(0) == 0
  }
}

test "breaks that are repeated, unsorted or outside the chapter are refused" {
  expect Pagination(25, [10, 10]) fails :break_out_of_order(10)
  expect Pagination(25, [20, 10]) fails :break_out_of_order(10)
  expect Pagination(25, [-1]) fails :outside_chapter(-1)
  expect Pagination(25, [26]) fails :outside_chapter(26)
}
