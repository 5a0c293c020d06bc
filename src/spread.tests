import ./answers { Answer, Picture }

fn page(index: Int) -> Page {
  Page { chapter: 7, index, start: index * 10, end: index * 10 + 10 }
}

// Pages 0 and 1 are a pair, page 2 has no partner, and page 3 is double-width.
fn spread_of(index: Int, columns: Columns, direction: Direction) -> Spread {
  pages = Pagination(40, Answer { breaks: [10, 20, 30], wide: [Picture { start: 30, end: 40 }] })
  arrange(7, pages, index, columns, direction)
}

test "the earlier page is on the side where reading starts" {
  index = each(0, 1)
  expect spread_of(index, :two, :left_to_right) == :pair(page(0), page(1))
  expect spread_of(index, :two, :right_to_left) == :pair(page(1), page(0))
  expect spread_of(index, :two, each(Direction.all)).pages() == [page(0), page(1)]
}

test "a page with no partner faces a blank" {
  expect spread_of(2, :two, :left_to_right) == :pair(page(2), none)
  expect spread_of(2, :two, :right_to_left) == :pair(none, page(2))
}

test "a narrow screen shows one page" {
  expect spread_of(1, :one, each(Direction.all)) == :single(page(1))
}

test "a double-width page is whole on any screen" {
  expect spread_of(3, each(Columns.all), each(Direction.all)) == :wide(page(3))
}
