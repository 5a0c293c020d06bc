// What's known about a chapter, and places in a list of chapters.

import ./offsets { extent }
import ./pagination { Pagination }

// A character of the book. Chapters and offsets both count from 0.
pub data Place { chapter: Int, offset: Int }

pub type Chapter {
  pub readonly length: Int,
  // Goes up whenever the page breaks may have moved, so that a late measurement can be recognized.
  pub readonly revision: Int,
  // This is none until the chapter has been measured at its present revision.
  pub readonly pagination: Pagination?,
}
  claim @length >= 0
  claim if @pagination is some(pagination) { pagination.length == @length }

pub fn Chapter.new(length: Int) -> Chapter {
  require length >= 0

  Chapter { length, revision: 0, pagination: none }
}

pub fn Chapter.measured(self, take pagination: Pagination) -> Chapter {
  require pagination.length == @length

  Chapter { length: @length, revision: @revision, pagination }
}

// Returns the chapter's next revision, which has to be measured again.
pub fn Chapter.revised(self, length: Int) -> Chapter {
  require length >= 0

  revision = @revision.checked_add(1) else panic("no chapter is revised 2^63 times")
  Chapter { length, revision, pagination: none }
}

// Every real list meets the limit on size. A proof's lists needn't, and a program that imports the
// package has to show that they do wherever a claim passes one to ordinary code.
pub spec fn is_in_book(chapters: [Chapter], place: Place) -> Bool {
  0 <= place.chapter < chapters.size <= Size.max_items()
    and 0 <= place.offset < extent(chapters[place.chapter].length)
}

pub spec fn total_extent(chapters: [Chapter]) -> Int {
  chapters.sum(chapter => extent(chapter.length))
}

// Returns how many offsets the chapters before an index have.
pub fn extent_before(chapters: [Chapter], index: Int) -> Int {
  proved require 0 <= index <= chapters.size and total_extent(chapters) <= Int.max_value()

  claim result == total_extent(chapters[..index])

  var total = 0
  for at in 0..index { total += extent(chapters[at].length) }

  total
}

pub proof fn extents_add_up(chapters: [Chapter], index: Int) {
  require 0 <= index < chapters.size

  claim total_extent(chapters[..index]) >= 0
  claim total_extent(chapters[..index + 1])
    == total_extent(chapters[..index]) + extent(chapters[index].length)
  claim total_extent(chapters[..index + 1]) <= total_extent(chapters)
}

// Of two chapters that are equally near, this picks the later, since most turns go forward.
pub fn nearest_unmeasured(chapters: [Chapter], from: Int) -> Int? {
  require 0 <= from < chapters.size

  claim (result is none) == every chapter in chapters { chapter.pagination is not none }
  claim if result is some(found) { is_nearest_unmeasured(chapters, from, found) }

  for distance in 0..max(from + 1, chapters.size - from) {
    ahead = from + distance
    behind = from - distance
    if ahead < chapters.size and chapters[ahead].pagination is none { return ahead }
    if behind >= 0 and chapters[behind].pagination is none { return behind }
  }

  none
}

// Every other unmeasured chapter is further away, or else is as near and earlier in the book.
pub spec fn is_nearest_unmeasured(chapters: [Chapter], from: Int, found: Int) -> Bool {
  0 <= found < chapters.size
    and chapters[found].pagination is none
    and every index, chapter in chapters {
      further_by = (index - from).abs() - (found - from).abs()
      chapter.pagination is not none or further_by > 0 or (further_by == 0 and index <= found)
    }
}
