// What's on screen at a place, and where a turn leads from there.

import ./chapter { Chapter, Place, is_in_book }
import ./pagination { Columns }
import ./spread { Direction, Page, Spread, arrange }

pub type Turn = forward | back

pub type Step =
  | to(Place)
  // The book has no more pages that way.
  | edge
  // There's no telling until this chapter has been measured.
  | needs(Int)

// Returns the spread that has a character, or none if its chapter isn't measured.
pub fn spread_at(
  chapters: [Chapter],
  place: Place,
  columns: Columns,
  direction: Direction,
) -> Spread? {
  proved require is_in_book(chapters, place)

  claim if result is some(shown) { is_unbroken(chapters, shown) }

  pages = try chapters[place.chapter].pagination
  arrange(place.chapter, pages, pages.page_at(place.offset), columns, direction)
}

// Returns the first character of the spread that has a place.
pub fn start_of_spread(chapters: [Chapter], place: Place, columns: Columns) -> Place {
  proved require is_in_book(chapters, place) and chapters[place.chapter].pagination is not none

  pages = chapters[place.chapter].pagination else never
  Place { ..place, offset: pages.spread_start(pages.page_at(place.offset), columns) }
}

// A turn in either direction leads to the first character of the neighboring spread.
pub fn step(chapters: [Chapter], from: Place, turn: Turn, columns: Columns) -> Step {
  proved require is_in_book(chapters, from)

  claim if result is :to(place) { is_spread_start(chapters, place, columns) }
  claim if result is :needs(index) {
    0 <= index < chapters.size and chapters[index].pagination is none
  }

  pages = chapters[from.chapter].pagination else return :needs(from.chapter)
  span = pages.span(pages.page_at(from.offset), columns)
  page = if turn == :forward { span.last + 1 } else { span.first - 1 }
  if 0 <= page < pages.page_count() {
    return :to(Place { chapter: from.chapter, offset: pages.spread_start(page, columns) })
  }

  index = if turn == :forward { from.chapter + 1 } else { from.chapter - 1 }
  neighbor = chapters.get(index) else return :edge
  entered = neighbor.pagination else return :needs(index)
  entry = if turn == :forward { 0 } else { entered.page_count() - 1 }
  :to(Place { chapter: index, offset: entered.spread_start(entry, columns) })
}

// What became of some turns: the places that they led to, and the turns that met a cover.
pub data Taken { reached: List<Place>, refused: List<Turn> }

// Takes turns from the front of the queue until one has to wait. The turns can't be netted off,
// since one that meets the edge of the book does nothing.
pub fn take_turns(
  chapters: [Chapter],
  edit anchor: Place,
  edit queue: List<Turn>,
  edit forward_count: Int,
  columns: Columns,
) -> Taken {
  proved require is_in_book(chapters, anchor) and forward_count == count_forward(queue)

  claim is_in_book(chapters, anchor) and forward_count == count_forward(queue)
  claim has_taken_turns(chapters, old anchor, old queue, anchor, queue, columns)
  claim result.reached
    == places_reached(chapters, old anchor, (old queue)[..old queue.size - queue.size], columns)
  claim result.refused
    == turns_refused(chapters, old anchor, (old queue)[..old queue.size - queue.size], columns)
  claim anchor == (result.reached.last() else old anchor)
  claim if chapters[old anchor.chapter].pagination is none { result.reached.size == 0 }
  claim if queue.size > 0 { step(chapters, anchor, queue[0], columns) is :needs(_) }
  claim if (old queue).size == 0
      or step(chapters, old anchor, (old queue)[0], columns) is :needs(_) {
    result.reached.size == 0 and queue == old queue
  }

  claim if result.reached.first() is some(place) {
    step(chapters, old anchor, :forward, columns) == :to(place)
      or step(chapters, old anchor, :back, columns) == :to(place)
  }

  claim if are_forward(old queue) {
    is_forward_walk(chapters, old anchor, result.reached, columns)
  }

  claim every place in result.reached { is_spread_start(chapters, place, columns) }

  var reached = List<Place>(), refused = List<Turn>(), taken = 0
  while taken < queue.size {
    invariant after_turns(chapters, old anchor, queue[..taken], columns) == anchor
    invariant forward_count == count_forward(queue[taken..])

    // The places so far are those that the turns so far led to.
    invariant reached == places_reached(chapters, old anchor, queue[..taken], columns)

    match step(chapters, anchor, queue[taken], columns) {
      :to(place) => {
        anchor = place
        reached.push(place)
      }
      :edge => refused.push(queue[taken])
      :needs(_) => break
    }

    if queue[taken] == :forward { forward_count -= 1 }
    taken += 1
  }

  queue.remove_range(0, taken)
  Taken { reached, refused }
}

// Whether the turns that have gone from the front of a queue lead from one place to the other.
pub spec fn has_taken_turns(
  chapters: [Chapter],
  from: Place,
  queue: [Turn],
  to: Place,
  rest: [Turn],
  columns: Columns,
) -> Bool {
  count = queue.size - rest.size
  count >= 0
    and rest == queue[count..]
    and after_turns(chapters, from, queue[..count], columns) == to
}

// Where some turns lead if each is taken at once, or none if one of them would have to wait.
pub spec fn after_turns(
  chapters: [Chapter],
  from: Place,
  turns: [Turn],
  columns: Columns,
) -> Place? {
  turn = turns.last() else return from
  place = try after_turns(chapters, from, turns[..turns.size - 1], columns)
  if not is_in_book(chapters, place) { return none }
  match step(chapters, place, turn, columns) {
    :to(next) => next
    :edge => place
    :needs(_) => none
  }
}

// Where each of those turns leads, in order. One that's refused at a cover adds nothing.
pub spec fn places_reached(
  chapters: [Chapter],
  from: Place,
  turns: [Turn],
  columns: Columns,
) -> [Place] {
  turn = turns.last() else return []
  earlier = turns[..turns.size - 1]
  reached = places_reached(chapters, from, earlier, columns)
  place = after_turns(chapters, from, earlier, columns) else return reached
  if not is_in_book(chapters, place) { return reached }
  if step(chapters, place, turn, columns) is :to(next) { reached + [next] } else { reached }
}

// Those of the turns that are refused at a cover, in order.
pub spec fn turns_refused(
  chapters: [Chapter],
  from: Place,
  turns: [Turn],
  columns: Columns,
) -> [Turn] {
  turn = turns.last() else return []
  earlier = turns[..turns.size - 1]
  refused = turns_refused(chapters, from, earlier, columns)
  place = after_turns(chapters, from, earlier, columns) else return refused
  if not is_in_book(chapters, place) { return refused }
  if step(chapters, place, turn, columns) is :edge { refused + [turn] } else { refused }
}

pub spec fn count_forward(turns: [Turn]) -> Int { turns.count(turn => turn == :forward) }

pub spec fn are_forward(turns: [Turn]) -> Bool {
  every turn in turns { turn == :forward }
}

// Whether each place is one forward turn on from the one before.
pub spec fn is_forward_walk(
  chapters: [Chapter],
  from: Place,
  places: [Place],
  columns: Columns,
) -> Bool {
  every at, place in places {
    before = if at == 0 { from } else { places[at - 1] }
    is_in_book(chapters, before) and step(chapters, before, :forward, columns) == :to(place)
  }
}

pub spec fn is_spread_start(chapters: [Chapter], place: Place, columns: Columns) -> Bool {
  is_in_book(chapters, place)
    and chapters[place.chapter].pagination is some(pages)
    and place.offset == pages.spread_start(pages.page_at(place.offset), columns)
}

pub spec fn first_page(shown: Spread) -> Page? { shown.pages().first() }

pub spec fn last_page(shown: Spread) -> Page? { shown.pages().last() }

// Whether a place is a spread's first character.
pub spec fn starts_at(shown: Spread, place: Place) -> Bool {
  first_page(shown) is some(page) and page.chapter == place.chapter and page.start == place.offset
}

pub spec fn opens_chapter(page: Page) -> Bool { page.index == 0 and page.start == 0 }

pub spec fn closes_chapter(chapters: [Chapter], page: Page) -> Bool {
  0 <= page.chapter < chapters.size and page.end == chapters[page.chapter].length
}

// Whether one page comes straight after another, with no page or character between them or in both.
pub spec fn is_next_page(chapters: [Chapter], page: Page, next: Page) -> Bool {
  if closes_chapter(chapters, page) {
    next.chapter == page.chapter + 1 and opens_chapter(next)
  } else {
    next.chapter == page.chapter and next.index == page.index + 1 and next.start == page.end
  }
}

// Whether a spread has one page, or two that follow each other.
pub spec fn is_unbroken(chapters: [Chapter], shown: Spread) -> Bool {
  pages = shown.pages()
  pages.size == 1 or (pages.size == 2 and is_next_page(chapters, pages[0], pages[1]))
}

pub spec fn is_next_spread(chapters: [Chapter], earlier: Spread, later: Spread) -> Bool {
  last_page(earlier) is some(page)
    and first_page(later) is some(next)
    and is_next_page(chapters, page, next)
}

// Whether a spread is the book's last, for a forward turn, or its first, for a turn back.
pub spec fn is_at_edge(chapters: [Chapter], shown: Spread, turn: Turn) -> Bool {
  match turn {
    :forward => last_page(shown) is some(page)
      and page.chapter == chapters.size - 1
      and closes_chapter(chapters, page)
    :back => first_page(shown) is some(page) and page.chapter == 0 and opens_chapter(page)
  }
}

// Whether a spread is its chapter's last, for a forward turn, or its first, for a turn back.
pub spec fn leaves_chapter(chapters: [Chapter], shown: Spread, turn: Turn) -> Bool {
  match turn {
    :forward => last_page(shown) is some(page) and closes_chapter(chapters, page)
    :back => first_page(shown) is some(page) and opens_chapter(page)
  }
}

// A turn skips nothing and repeats nothing, and is refused only at the book's covers.
pub proof fn turns_to_the_neighbor(
  chapters: [Chapter],
  from: Place,
  turn: Turn,
  columns: Columns,
  direction: Direction,
) {
  require is_in_book(chapters, from)

  claim if step(chapters, from, turn, columns) is :to(place) {
    spread_at(chapters, from, columns, direction) is some(before)
      and spread_at(chapters, place, columns, direction) is some(after)
      and starts_at(after, place)
      and match turn {
        :forward => is_next_spread(chapters, before, after)
        :back => is_next_spread(chapters, after, before)
      }
  }

  claim (step(chapters, from, turn, columns) is :edge)
    == (spread_at(chapters, from, columns, direction) is some(shown)
      and is_at_edge(chapters, shown, turn))
}

pub proof fn walks_through_neighbors(
  chapters: [Chapter],
  from: Place,
  places: [Place],
  columns: Columns,
  direction: Direction,
) {
  claim every at, place in places {
    previous = if at == 0 { from } else { places[at - 1] }
    if is_forward_walk(chapters, from, places, columns) {
      spread_at(chapters, previous, columns, direction) is some(before)
        and spread_at(chapters, place, columns, direction) is some(after)
        and is_next_spread(chapters, before, after)
    }
  } by {
    if is_forward_walk(chapters, from, places, columns) {
      turns_to_the_neighbor(
        chapters,
        if at == 0 { from } else { places[at - 1] },
        :forward,
        columns,
        direction,
      )
    }
  }
}

// Whether two lists have the same chapters, and the later has every measurement of the earlier.
pub spec fn is_measured_further(chapters: [Chapter], later: [Chapter]) -> Bool {
  later.size == chapters.size and every index, known in chapters {
    later[index].length == known.length
      and (known.pagination is none or identical(later[index].pagination, known.pagination))
  }
}

// Once a turn can be taken, measuring the other chapters doesn't change where it leads.
pub proof fn measuring_more_changes_no_turn(
  chapters: [Chapter],
  later: [Chapter],
  from: Place,
  turn: Turn,
  columns: Columns,
) {
  require is_in_book(chapters, from) and is_in_book(later, from) and later.size == chapters.size
  require every index, known in chapters {
    known.pagination is none or identical(later[index].pagination, known.pagination)
  }

  claim step(chapters, from, turn, columns) is :needs(_)
    or step(later, from, turn, columns) == step(chapters, from, turn, columns)
}

// Taking some turns now, and the rest when more is measured, is the same as taking them all then.
pub proof fn turns_can_wait(
  chapters: [Chapter],
  later: [Chapter],
  from: Place,
  queue: [Turn],
  to: Place,
  rest: [Turn],
  columns: Columns,
) {
  require has_taken_turns(chapters, from, queue, to, rest, columns)
    and is_measured_further(chapters, later)

  spec refused = turns_refused(chapters, from, queue[..queue.size - rest.size], columns)

  claim after_turns(later, to, rest, columns) == after_turns(later, from, queue, columns)
  claim refused + turns_refused(later, to, rest, columns)
    == turns_refused(later, from, queue, columns)

  decreases queue.size

  turn = queue.last() else return
  earlier = queue[..queue.size - 1]
  if rest.size > 0 {
    turns_can_wait(chapters, later, from, earlier, to, rest[..rest.size - 1], columns)
  } else if after_turns(chapters, from, earlier, columns) is some(place) {
    turns_can_wait(chapters, later, from, earlier, place, rest, columns)
    measuring_more_changes_no_turn(chapters, later, place, turn, columns)
  }
}

pub spec fn are_all_measured(chapters: [Chapter]) -> Bool {
  every chapter in chapters { chapter.pagination is not none }
}

// Whether some turns all go against another, and there's a chapter for each of them to go into.
pub spec fn can_undo(chapters: [Chapter], from: Place, turns: [Turn], turn: Turn) -> Bool {
  beyond = if turn == :back { chapters.size - 1 - from.chapter } else { from.chapter }
  turns.size <= beyond and every earlier in turns { earlier != turn }
}

// Taking back the newest turn is the same as taking it and then the turn against it.
pub proof fn turns_can_be_taken_back(
  chapters: [Chapter],
  from: Place,
  queue: [Turn],
  turn: Turn,
  columns: Columns,
) {
  require is_in_book(chapters, from) and are_all_measured(chapters)
  require queue.size > 0 and can_undo(chapters, from, queue, turn)

  spec rest = queue[..queue.size - 1]
  spec to = if rest.size == 0 { start_of_spread(chapters, from, columns) } else { from }

  claim after_turns(chapters, to, rest, columns)
    == after_turns(chapters, from, queue + [turn], columns)
  claim turns_refused(chapters, to, rest, columns)
    == turns_refused(chapters, from, queue + [turn], columns)

  turns_meet_no_cover(chapters, from, rest, turn, columns)
  turns_meet_no_cover(chapters, from, queue, turn, columns)
  place = after_turns(chapters, from, rest, columns) else return
  opposite_turn_leads_back(chapters, place, queue[queue.size - 1], turn, columns)
}

// A turn goes no further than the next chapter.
proof fn turns_meet_no_cover(
  chapters: [Chapter],
  from: Place,
  turns: [Turn],
  against: Turn,
  columns: Columns,
) {
  require is_in_book(chapters, from) and are_all_measured(chapters)
  require can_undo(chapters, from, turns, against)

  claim turns_refused(chapters, from, turns, columns).size == 0
  claim after_turns(chapters, from, turns, columns) is some(place)
    and (place.chapter - from.chapter).abs() <= turns.size
    and if turns.size == 0 { place == from } else { is_spread_start(chapters, place, columns) }
  decreases turns.size

  if turns.size > 0 {
    turns_meet_no_cover(chapters, from, turns[..turns.size - 1], against, columns)
  }
}

proof fn opposite_turn_leads_back(
  chapters: [Chapter],
  from: Place,
  turn: Turn,
  opposite: Turn,
  columns: Columns,
) {
  require is_in_book(chapters, from) and opposite != turn

  claim if step(chapters, from, turn, columns) is :to(place) {
    step(chapters, place, opposite, columns) == :to(start_of_spread(chapters, from, columns))
  }
}
