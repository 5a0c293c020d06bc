// What's on screen at a place, and where a turn leads from there. The terms that these claims use,
// and the proofs about them, are in turning/.

import ./chapter { Chapter, Place, is_in_book }
import ./pagination { Columns }
import ./spread { Direction, Spread, arrange }
import ./turning/neighbors { is_unbroken }
import ./turning/walks { after_turns, are_forward, is_forward_walk, places_reached, turns_refused }

pub type Turn = forward | back

pub type Step =
  | to(Place)
  // The book has no more pages that way.
  | edge
  // There's no telling until this chapter has been measured.
  | needs(Int)

// Returns the spread that has a character, or none if its chapter isn't measured.
pub fn spread_at(
  chapters: [Chapter],
  place: Place,
  columns: Columns,
  direction: Direction,
) -> Spread? {
  proved require is_in_book(chapters, place)

  claim if result is some(shown) { is_unbroken(chapters, shown) }

  pages = try chapters[place.chapter].pagination
  arrange(place.chapter, pages, pages.page_at(place.offset), columns, direction)
}

// Returns the first character of the spread that has a place.
pub fn start_of_spread(chapters: [Chapter], place: Place, columns: Columns) -> Place {
  proved require is_in_book(chapters, place) and chapters[place.chapter].pagination is not none

  pages = chapters[place.chapter].pagination else never
  Place { ..place, offset: pages.spread_start(pages.page_at(place.offset), columns) }
}

pub spec fn is_spread_start(chapters: [Chapter], place: Place, columns: Columns) -> Bool {
  is_in_book(chapters, place)
    and chapters[place.chapter].pagination is some(pages)
    and place.offset == pages.spread_start(pages.page_at(place.offset), columns)
}

// A turn in either direction leads to the first character of the neighboring spread.
pub fn step(chapters: [Chapter], from: Place, turn: Turn, columns: Columns) -> Step {
  proved require is_in_book(chapters, from)

  claim if result is :to(place) { is_spread_start(chapters, place, columns) }
  claim if result is :needs(index) {
    0 <= index < chapters.size and chapters[index].pagination is none
  }

  pages = chapters[from.chapter].pagination else return :needs(from.chapter)
  span = pages.span(pages.page_at(from.offset), columns)
  page = if turn == :forward { span.last + 1 } else { span.first - 1 }
  if 0 <= page < pages.page_count() {
    return :to(Place { chapter: from.chapter, offset: pages.spread_start(page, columns) })
  }

  index = if turn == :forward { from.chapter + 1 } else { from.chapter - 1 }
  neighbor = chapters.get(index) else return :edge
  entered = neighbor.pagination else return :needs(index)
  entry = if turn == :forward { 0 } else { entered.page_count() - 1 }
  :to(Place { chapter: index, offset: entered.spread_start(entry, columns) })
}

// How many turns were taken, the places that they led to, and those that met an end of the book.
pub data Taken { count: Int, reached: List<Place>, refused: List<Turn> }

// Takes turns from the front of the queue until one has to wait, and leaves the caller to drop
// them. Each is taken by itself, even if the next goes the other way, since one that meets an end
// of the book does nothing. Those that were sure to cancel have already been taken back by
// `Turner.turn`, and aren't in the queue.
pub fn take_turns(
  chapters: [Chapter],
  edit anchor: Place,
  queue: [Turn],
  columns: Columns,
) -> Taken {
  proved require is_in_book(chapters, anchor)

  claim is_in_book(chapters, anchor) and 0 <= result.count <= queue.size
  claim anchor == after_turns(chapters, old anchor, queue[..result.count], columns)
  claim result.reached == places_reached(chapters, old anchor, queue[..result.count], columns)
  claim result.refused == turns_refused(chapters, old anchor, queue[..result.count], columns)
  claim anchor == (result.reached.last() else old anchor)
  claim if chapters[old anchor.chapter].pagination is none { result.reached.size == 0 }
  claim if result.count < queue.size {
    step(chapters, anchor, queue[result.count], columns) is :needs(_)
  }

  claim if queue.size == 0 or step(chapters, old anchor, queue[0], columns) is :needs(_) {
    result.reached.size == 0 and result.count == 0
  }

  claim if result.reached.first() is some(place) {
    step(chapters, old anchor, :forward, columns) == :to(place)
      or step(chapters, old anchor, :back, columns) == :to(place)
  }

  claim if are_forward(queue) {
    is_forward_walk(chapters, old anchor, result.reached, columns)
  }

  claim every place in result.reached { is_spread_start(chapters, place, columns) }

  var reached = List<Place>(), refused = List<Turn>(), taken = 0
  while taken < queue.size {
    invariant after_turns(chapters, old anchor, queue[..taken], columns) == anchor

    // The places so far are those that the turns so far led to.
    invariant reached == places_reached(chapters, old anchor, queue[..taken], columns)

    match step(chapters, anchor, queue[taken], columns) {
      :to(place) => {
        anchor = place
        reached.push(place)
      }
      :edge => refused.push(queue[taken])
      :needs(_) => break
    }

    taken += 1
  }

  Taken { count: taken, reached, refused }
}
