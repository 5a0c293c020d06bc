// How far through the book a place is, by content and by pages.

import ./chapter { Chapter, Place, extent_before, extents_add_up, is_in_book, total_extent }
import ./offsets { extent }
import ./pagination { Columns, Span }

pub data Progress {
  // How many offsets come before the anchor, and how many the book has. An empty chapter counts as
  // one. Neither depends on the layout.
  position: Int,
  length: Int,
  // The numbers of the pages on screen, counting through the book from 1. They're the same if only
  // one page is there, or none yet. A double-width page counts as one.
  first_page: Int,
  last_page: Int,
  page_count: Int,
  // Whether every chapter is measured. Until then, the page numbers and the count are estimates.
  is_exact: Bool,
}

// The share of the book that comes before the anchor, from 0 to 1.
pub fn Progress.fraction(self) -> F64 { F64(@position) / F64(@length) }

// So many pages hold so many offsets.
type Density { pages: Int, length: Int } where 1 <= pages <= length

pub fn estimate(chapters: [Chapter], place: Place, columns: Columns, guess: Int) -> Progress {
  require guess >= 1
  proved require is_in_book(chapters, place) and total_extent(chapters) <= Int.max_value()

  claim result.position == total_extent(chapters[..place.chapter]) + place.offset
  claim result.position < result.length and result.length == total_extent(chapters)
  claim 1 <= result.first_page <= result.last_page <= result.page_count
  claim result.is_exact == every chapter in chapters { chapter.pagination is not none }
  claim if result.is_exact { has_true_pages(result, chapters, place, columns) }
  claim counts_pages(result, page_counts(chapters, guess), place.chapter)

  density = likely_density(chapters, guess)
  earlier = pages_before(chapters, place.chapter, density)
  total = pages_before(chapters, chapters.size, density)
  span = span_at(chapters[place.chapter], place.offset, columns, density)

  proof extents_add_up(chapters, place.chapter)
  proof pages_add_up(chapters, place.chapter, density)
  Progress {
    position: extent_before(chapters, place.chapter) + place.offset,
    length: extent_before(chapters, chapters.size),
    first_page: earlier + span.first + 1,
    last_page: earlier + span.last + 1,
    page_count: total,
    is_exact: chapters.all(chapter => chapter.pagination is not none),
  }
}

pub spec fn has_true_pages(
  progress: Progress,
  chapters: [Chapter],
  place: Place,
  columns: Columns,
) -> Bool {
  if not is_in_book(chapters, place) { return false }
  pages = chapters[place.chapter].pagination else return false
  span = pages.span(pages.page_at(place.offset), columns)
  earlier = measured_pages(chapters[..place.chapter])
  progress.page_count == measured_pages(chapters)
    and progress.first_page == earlier + span.first + 1
    and progress.last_page == earlier + span.last + 1
}

spec fn measured_pages(chapters: [Chapter]) -> Int {
  chapters.sum(chapter => chapter.pagination?.starts.size else 0)
}

// Whether a chapter's length is less than a quarter of the mean.
pub spec fn is_short(chapters: [Chapter], index: Int) -> Bool {
  0 <= index < chapters.size and 4 * chapters.size * chapters[index].length < total_extent(chapters)
}

// How many pages each chapter is taken to have. It's empty for arguments that no Turner holds.
pub spec fn page_counts(chapters: [Chapter], guess: Int) -> [Int] {
  if not (1 <= guess <= Int.max_value() and 1 <= chapters.size <= Size.max_items()) { return [] }
  if total_extent(chapters) > Int.max_value() { return [] }
  density = likely_density(chapters, guess)
  chapters.map(chapter => page_count(chapter, density))
}

// Whether the page numbers come from these counts, for a reader in the chapter at an index.
pub spec fn counts_pages(progress: Progress, counts: [Int], index: Int) -> Bool {
  0 <= index < counts.size
    and progress.page_count == counts.sum()
    and progress.first_page > counts[..index].sum()
    and progress.last_page <= counts[..index].sum() + counts[index]
}

pub spec fn differ_only_at(before: [Int], after: [Int], index: Int) -> Bool {
  after.size == before.size and every at, count in after { at == index or count == before[at] }
}

pub proof fn short_chapter_has_no_say(before: [Chapter], after: [Chapter], index: Int, guess: Int) {
  require after.size == before.size
  require every at, chapter in after {
    chapter.length == before[at].length and (at == index or identical(chapter, before[at]))
  }

  claim if is_short(before, index) {
    differ_only_at(page_counts(before, guess), page_counts(after, guess), index)
  }

  prove total_extent(after) == total_extent(before)
}

// A whole length is less than a quarter of the mean just when it's less than this.
spec fn short_below_in(chapters: [Chapter]) -> Int {
  require chapters.size >= 1

  total_extent(chapters).ceil_div(4 * chapters.size)
}

// Learns from the chapters' samples, or uses the guess if they have no pages.
fn likely_density(chapters: [Chapter], guess: Int) -> Density {
  require guess >= 1
  proved require chapters.size >= 1 and total_extent(chapters) <= Int.max_value()

  spec all_pages = chapters.sum(chapter => sample(chapter, short_below_in(chapters)).pages)
  spec all_length = chapters.sum(chapter => sample(chapter, short_below_in(chapters)).length)

  claim result.pages == if all_pages == 0 { 1 } else { all_pages }
  claim result.length == if all_pages == 0 { guess } else { all_length }

  short_below = extent_before(chapters, chapters.size).ceil_div(4 * chapters.size)

  var pages = 0, length = 0
  for index, chapter in chapters {
    invariant 0 <= pages <= length <= total_extent(chapters[..index])
    invariant pages == chapters[..index].sum(each => sample(each, short_below).pages)
    invariant length == chapters[..index].sum(each => sample(each, short_below).length)

    proof extents_add_up(chapters, index)
    found = sample(chapter, short_below)
    pages += found.pages
    length += found.length
  }

  if pages == 0 { Density { pages: 1, length: guess } } else { Density { pages, length } }
}

// The pages of a chapter that the others are estimated from, and the offsets that they hold.
data Sample { pages: Int = 0, length: Int = 0 }

// A short chapter is left out, since it's often pictures or title pages. So is any chapter's last
// page, since it's seldom full.
fn sample(chapter: Chapter, short_below: Int) -> Sample {
  claim 0 <= result.pages <= result.length < extent(chapter.length)

  if chapter.length < short_below { return Sample {} }
  measured = chapter.pagination else return Sample {}
  last = measured.page_count() - 1
  Sample { pages: last, length: measured.starts[last] }
}

fn Density.page_at(self, offset: Int) -> Int {
  require offset >= 0

  claim 0 <= result <= offset

  offset.mul_div(@pages, @length, :floor) else never
}

fn page_count(chapter: Chapter, density: Density) -> Int {
  claim 1 <= result <= extent(chapter.length)

  chapter.pagination?.page_count() else (density.page_at(extent(chapter.length) - 1) + 1)
}

// Returns how many pages the chapters before an index have.
fn pages_before(chapters: [Chapter], index: Int, density: Density) -> Int {
  proved require 0 <= index <= chapters.size and total_extent(chapters) <= Int.max_value()

  claim result == chapters[..index].sum(chapter => page_count(chapter, density))

  var total = 0
  for at in 0..index {
    invariant total == chapters[..at].sum(chapter => page_count(chapter, density))
    invariant 0 <= total <= total_extent(chapters[..at])

    proof extents_add_up(chapters, at)
    total += page_count(chapters[at], density)
  }

  total
}

// Returns the pages on screen, or a guess at the offset's page if the chapter isn't measured.
fn span_at(chapter: Chapter, offset: Int, columns: Columns, density: Density) -> Span {
  require 0 <= offset < extent(chapter.length)

  claim 0 <= result.first <= result.last < page_count(chapter, density)

  if chapter.pagination is some(pages) { return pages.span(pages.page_at(offset), columns) }
  page = density.page_at(offset)
  Span { first: page, last: page }
}

proof fn pages_add_up(chapters: [Chapter], index: Int, density: Density) {
  require 0 <= index < chapters.size

  spec before = chapters[..index].sum(chapter => page_count(chapter, density))

  claim before >= 0
  claim before + page_count(chapters[index], density)
    <= chapters.sum(chapter => page_count(chapter, density))
}

pub fn place_at(chapters: [Chapter], position: Int) -> Place? {
  require chapters.size >= 1

  spec length = total_extent(chapters)

  claim (result is not none) == (0 <= position <= length)
  claim if result is some(place) {
    is_in_book(chapters, place)
      and total_extent(chapters[..place.chapter]) + place.offset == min(position, length - 1)
  }

  if position < 0 { return none }

  var offset = position
  for index, chapter in chapters {
    if offset < extent(chapter.length) { return Place { chapter: index, offset } }
    offset -= extent(chapter.length)
  }

  // The position is now `offset` past the book's end. The end itself is a slider's far end, and
  // gives the last character.
  if offset > 0 { return none }
  last = chapters.size - 1
  Place { chapter: last, offset: extent(chapters[last].length) - 1 }
}
