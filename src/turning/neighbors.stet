// Which page or spread comes straight after which, and the proof that one turn goes there.

import ../chapter { Chapter, Place, is_in_book }
import ../pagination { Columns }
import ../spread { Direction, Page, Spread }
import ../turning { Turn, spread_at, step }

pub spec fn first_page(shown: Spread) -> Page? { shown.pages().first() }

pub spec fn last_page(shown: Spread) -> Page? { shown.pages().last() }

// Whether a place is a spread's first character.
pub spec fn starts_at(shown: Spread, place: Place) -> Bool {
  first_page(shown) is some(page) and page.chapter == place.chapter and page.start == place.offset
}

pub spec fn opens_chapter(page: Page) -> Bool { page.index == 0 and page.start == 0 }

pub spec fn closes_chapter(chapters: [Chapter], page: Page) -> Bool {
  0 <= page.chapter < chapters.size and page.end == chapters[page.chapter].length
}

// Whether one page comes straight after another, with no page or character between them or in both.
pub spec fn is_next_page(chapters: [Chapter], page: Page, next: Page) -> Bool {
  if closes_chapter(chapters, page) {
    next.chapter == page.chapter + 1 and opens_chapter(next)
  } else {
    next.chapter == page.chapter and next.index == page.index + 1 and next.start == page.end
  }
}

// Whether a spread has one page, or two that follow each other.
pub spec fn is_unbroken(chapters: [Chapter], shown: Spread) -> Bool {
  pages = shown.pages()
  pages.size == 1 or (pages.size == 2 and is_next_page(chapters, pages[0], pages[1]))
}

pub spec fn is_next_spread(chapters: [Chapter], earlier: Spread, later: Spread) -> Bool {
  last_page(earlier) is some(page)
    and first_page(later) is some(next)
    and is_next_page(chapters, page, next)
}

// Whether a spread is the book's last, for a forward turn, or its first, for a turn back.
pub spec fn is_at_edge(chapters: [Chapter], shown: Spread, turn: Turn) -> Bool {
  match turn {
    :forward => last_page(shown) is some(page)
      and page.chapter == chapters.size - 1
      and closes_chapter(chapters, page)
    :back => first_page(shown) is some(page) and page.chapter == 0 and opens_chapter(page)
  }
}

// Whether a spread is its chapter's last, for a forward turn, or its first, for a turn back.
pub spec fn leaves_chapter(chapters: [Chapter], shown: Spread, turn: Turn) -> Bool {
  match turn {
    :forward => last_page(shown) is some(page) and closes_chapter(chapters, page)
    :back => first_page(shown) is some(page) and opens_chapter(page)
  }
}

// A turn skips nothing and repeats nothing, and is refused only at the book's ends.
pub proof fn turns_to_the_neighbor(
  chapters: [Chapter],
  from: Place,
  turn: Turn,
  columns: Columns,
  direction: Direction,
) {
  require is_in_book(chapters, from)

  claim if step(chapters, from, turn, columns) is :to(place) {
    spread_at(chapters, from, columns, direction) is some(before)
      and spread_at(chapters, place, columns, direction) is some(after)
      and starts_at(after, place)
      and match turn {
        :forward => is_next_spread(chapters, before, after)
        :back => is_next_spread(chapters, after, before)
      }
  }

  claim (step(chapters, from, turn, columns) is :edge)
    == (spread_at(chapters, from, columns, direction) is some(shown)
      and is_at_edge(chapters, shown, turn))
}
