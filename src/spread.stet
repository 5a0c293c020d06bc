// What the caller draws.

import ./pagination { Columns, Pagination, Span }

pub type Direction = left_to_right | right_to_left

// The characters of a chapter from start up to, but not including, end. The index counts the
// chapter's pages from 0.
pub data Page { chapter: Int, index: Int, start: Int, end: Int }

// The offset just past a page's last. An empty chapter's one page counts as having its offset 0.
pub spec fn offsets_end(page: Page) -> Int { max(page.end, 1) }

pub spec fn has_offset(page: Page, offset: Int) -> Bool { page.start <= offset < offsets_end(page) }

pub type Spread =
  // The only page on a screen that has room for one.
  | single(Page)
  // A double-width page. It gets the whole screen, however many pages there's room for.
  | wide(Page)
  // A page that has a two-page spread to itself, at its ordinary width.
  | centered(Page)
  // The left page and the right page. A side that's none is left blank.
  | pair(Page?, Page?)

// Returns the spread's pages in the order that they're read.
pub fn Spread.pages(self) -> List<Page> {
  // The other claims see a spread through this list, so it has to hold just what's drawn.
  claim match self {
    :single(page) | :wide(page) | :centered(page) => result == [page]
    :pair(left, right) => every page: Page { result.has(page) == (left == page or right == page) }
  }

  match self {
    :single(page)
      | :wide(page)
      | :centered(page)
      | :pair(some(page), none)
      | :pair(none, some(page)) => [page]
    :pair(some(left), some(right)) => {
      if left.index < right.index { [left, right] } else { [right, left] }
    }
    :pair(none, none) => []
  }
}

// Returns the spread that one of a chapter's pages belongs to.
pub fn arrange(
  chapter: Int,
  pagination: Pagination,
  index: Int,
  columns: Columns,
  direction: Direction,
) -> Spread {
  require 0 <= index < pagination.starts.size

  spec span = pagination.span(index, columns)

  claim result.pages().size == span.last - span.first + 1
  claim every at, page in result.pages() { page == page_of(chapter, pagination, span.first + at) }

  // A double-width page is always drawn whole and alone, and no other page is drawn that way.
  claim every page in result.pages() { is_as_measured(result, page, pagination) }
  claim suits(result, columns, direction) and has_no_needless_blank(result, pagination)
  claim every page in result.pages() { is_on_its_side(result, page, pagination, direction) }

  Span { first, last } = pagination.span(index, columns)
  earlier = page_of(chapter, pagination, first)
  if pagination.halves[first] == :both { return :wide(earlier) }
  if columns == :one { return :single(earlier) }
  if pagination.halves[first] == :middle { return :centered(earlier) }

  leading: Page? = if pagination.halves[first] == :first { earlier } else { none }
  trailing: Page? = if pagination.halves[last] == :second {
    page_of(chapter, pagination, last)
  } else {
    none
  }

  match direction {
    :left_to_right => :pair(leading, trailing)
    :right_to_left => :pair(trailing, leading)
  }
}

// The page on the side where reading starts.
pub spec fn leading_page(shown: Spread, direction: Direction) -> Page? {
  :pair(left, right) = shown else return none
  if direction == :left_to_right { left } else { right }
}

pub spec fn trailing_page(shown: Spread, direction: Direction) -> Page? {
  :pair(left, right) = shown else return none
  if direction == :left_to_right { right } else { left }
}

// A spread fits the screen, and isn't all blank. If it has two pages, they're from one chapter, and
// the earlier is on the leading side.
pub spec fn suits(shown: Spread, columns: Columns, direction: Direction) -> Bool {
  match shown {
    :single(_) => columns == :one
    :wide(_) => true
    :centered(_) => columns == :two
    :pair(none, none) => false
    :pair(_, _) => columns == :two
      and if leading_page(shown, direction) is some(first) {
        shown.pages().all(page => first.chapter == page.chapter and first.index <= page.index)
      }
  }
}

// With two columns, a page is drawn in the half that it was given.
pub spec fn is_on_its_side(
  shown: Spread,
  page: Page,
  pagination: Pagination,
  direction: Direction,
) -> Bool {
  half = pagination.halves.get(page.index) else return false
  shown is :single(_) or match half {
    :first => leading_page(shown, direction) == page
    :second => trailing_page(shown, direction) == page
    :both => shown == :wide(page)
    :middle => shown == :centered(page)
  }
}

// A page faces a blank only if its neighbor on that side wasn't given the other half.
pub spec fn has_no_needless_blank(shown: Spread, pagination: Pagination) -> Bool {
  if shown is :pair(some(page), none) | :pair(none, some(page)) {
    if pagination.halves.get(page.index) == :first {
      pagination.halves.get(page.index + 1) != :second
    } else {
      pagination.halves.get(page.index - 1) != :first
    }
  }
}

// Whether a page is cut where it was measured, and fills its spread just if it's double-width.
pub spec fn is_as_measured(shown: Spread, page: Page, pagination: Pagination) -> Bool {
  0 <= page.index < pagination.starts.size
    and page.start == pagination.starts[page.index]
    and page.end == (pagination.starts.get(page.index + 1) else pagination.length)
    and (shown == :wide(page)) == (pagination.halves[page.index] == :both)
}

fn page_of(chapter: Int, pagination: Pagination, index: Int) -> Page {
  require 0 <= index < pagination.starts.size

  Page { chapter, index, start: pagination.starts[index], end: pagination.end(index) }
}
