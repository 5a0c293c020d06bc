// Changes to a chapter's text, and what they do to an offset.

import ./offsets { extent }
import ./problem { Problem }

// The characters from start up to, but not including, end are replaced by `inserted` new ones.
pub data Edit { start: Int, end: Int, inserted: Int = 0 }

pub spec fn Edit.fits(self, length: Int) -> Bool {
  0 <= @start <= @end <= length and @inserted >= 0
}

pub spec fn Edit.growth(self) -> Int { @inserted - (@end - @start) }

// Returns the length that a chapter has after the edit.
pub fn new_length(change: Edit, length: Int) -> Int fails Problem {
  claim succeeds == (change.fits(length) and length + change.growth() <= Int.max_value())
  claim if succeeds { result == length + change.growth() }

  if not (0 <= change.start <= length) { fail :outside_chapter(change.start) }
  if change.end > length { fail :outside_chapter(change.end) }
  if change.end < change.start { fail :reversed_range }
  if change.inserted < 0 { fail :negative_length(change.inserted) }

  (length - (change.end - change.start)).checked_add(change.inserted) else fail :too_long
}

// Returns the offset that a character has after the edit. Nothing says where one that was removed
// has gone, so it keeps its offset as far as the inserted text allows.
pub fn new_offset(change: Edit, length: Int, offset: Int) -> Int {
  proved require change.fits(length) and length + change.growth() <= Int.max_value()
  proved require 0 <= offset < extent(length)

  claim 0 <= result < extent(length + change.growth())
  claim change.keeps_character(length, offset, result)
  claim change.stays_close(length, offset, result)

  // An empty chapter has no character to follow, and its reader hasn't seen any of the new text.
  if offset < change.start or length == 0 { return offset }

  growth = change.inserted - (change.end - change.start)
  if offset >= change.end {
    offset + growth
  } else {
    min(min(offset, change.start + change.inserted), extent(length + growth) - 1)
  }
}

// A character before the edit is as far from the chapter's start as it was, and one after the edit
// is as far from its end.
pub spec fn Edit.keeps_character(self, length: Int, from: Int, to: Int) -> Bool {
  (if from < @start { to == from })
    and if @end <= from < length { length + @growth() - to == length - from }
}

// A reader whose character is removed, or who had none, keeps their offset. But they go no further
// than the first character after the inserted text, or than the chapter's last.
pub spec fn Edit.stays_close(self, length: Int, from: Int, to: Int) -> Bool {
  limits = [from, @start + @inserted, extent(length + @growth()) - 1]
  if @start <= from < @end or length == 0 {
    limits.has(to) and every limit in limits { to <= limit }
  }
}
