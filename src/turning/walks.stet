// Where several turns lead, and the proof that waiting for a measurement doesn't change that.

import ../chapter { Chapter, Place, is_in_book }
import ../pagination { Columns }
import ../spread { Direction }
import ../turning { Turn, spread_at, step }
import ./neighbors { is_next_spread, turns_to_the_neighbor }

// Whether the turns that have gone from the front of a queue lead from one place to the other.
pub spec fn has_taken_turns(
  chapters: [Chapter],
  from: Place,
  queue: [Turn],
  to: Place,
  rest: [Turn],
  columns: Columns,
) -> Bool {
  count = queue.size - rest.size
  count >= 0
    and rest == queue[count..]
    and after_turns(chapters, from, queue[..count], columns) == to
}

// Where some turns lead if each is taken at once, or none if one of them would have to wait.
pub spec fn after_turns(
  chapters: [Chapter],
  from: Place,
  turns: [Turn],
  columns: Columns,
) -> Place? {
  turn = turns.last() else return from
  place = try after_turns(chapters, from, turns[..turns.size - 1], columns)
  if not is_in_book(chapters, place) { return none }
  match step(chapters, place, turn, columns) {
    :to(next) => next
    :edge => place
    :needs(_) => none
  }
}

// Where each of those turns leads, in order. One that's refused adds nothing.
pub spec fn places_reached(
  chapters: [Chapter],
  from: Place,
  turns: [Turn],
  columns: Columns,
) -> [Place] {
  turn = turns.last() else return []
  earlier = turns[..turns.size - 1]
  reached = places_reached(chapters, from, earlier, columns)
  place = after_turns(chapters, from, earlier, columns) else return reached
  if not is_in_book(chapters, place) { return reached }
  if step(chapters, place, turn, columns) is :to(next) { reached + [next] } else { reached }
}

// Those of the turns that are refused at an end of the book, in order.
pub spec fn turns_refused(
  chapters: [Chapter],
  from: Place,
  turns: [Turn],
  columns: Columns,
) -> [Turn] {
  turn = turns.last() else return []
  earlier = turns[..turns.size - 1]
  refused = turns_refused(chapters, from, earlier, columns)
  place = after_turns(chapters, from, earlier, columns) else return refused
  if not is_in_book(chapters, place) { return refused }
  if step(chapters, place, turn, columns) is :edge { refused + [turn] } else { refused }
}

pub spec fn are_forward(turns: [Turn]) -> Bool {
  every turn in turns { turn == :forward }
}

// Whether each place is one forward turn on from the one before.
pub spec fn is_forward_walk(
  chapters: [Chapter],
  from: Place,
  places: [Place],
  columns: Columns,
) -> Bool {
  every at, place in places {
    before = if at == 0 { from } else { places[at - 1] }
    is_in_book(chapters, before) and step(chapters, before, :forward, columns) == :to(place)
  }
}

pub proof fn walks_through_neighbors(
  chapters: [Chapter],
  from: Place,
  places: [Place],
  columns: Columns,
  direction: Direction,
) {
  require is_in_book(chapters, from)

  // A turn that moves leaves the spread that it started from.
  claim if places.first() is some(place)
      and (step(chapters, from, :forward, columns) == :to(place)
        or step(chapters, from, :back, columns) == :to(place)) {
    spread_at(chapters, place, columns, direction) != spread_at(chapters, from, columns, direction)
  } by {
    turns_to_the_neighbor(chapters, from, :forward, columns, direction)
    turns_to_the_neighbor(chapters, from, :back, columns, direction)
  }

  claim every at, place in places {
    previous = if at == 0 { from } else { places[at - 1] }
    if is_forward_walk(chapters, from, places, columns) {
      spread_at(chapters, previous, columns, direction) is some(before)
        and spread_at(chapters, place, columns, direction) is some(after)
        and is_next_spread(chapters, before, after)
    }
  } by {
    if is_forward_walk(chapters, from, places, columns) {
      turns_to_the_neighbor(
        chapters,
        if at == 0 { from } else { places[at - 1] },
        :forward,
        columns,
        direction,
      )
    }
  }
}

// Whether two lists have the same chapters, and the later has every measurement of the earlier.
pub spec fn is_measured_further(chapters: [Chapter], later: [Chapter]) -> Bool {
  later.size == chapters.size and every index, known in chapters {
    later[index].length == known.length
      and (known.pagination is none or identical(later[index].pagination, known.pagination))
  }
}

// Once a turn can be taken, measuring the other chapters doesn't change where it leads.
pub proof fn measuring_more_changes_no_turn(
  chapters: [Chapter],
  later: [Chapter],
  from: Place,
  turn: Turn,
  columns: Columns,
) {
  require is_in_book(chapters, from) and is_in_book(later, from) and later.size == chapters.size
  require every index, known in chapters {
    known.pagination is none or identical(later[index].pagination, known.pagination)
  }

  claim step(chapters, from, turn, columns) is :needs(_)
    or step(later, from, turn, columns) == step(chapters, from, turn, columns)
}

// Taking some turns now, and the rest when more is measured, is the same as taking them all then.
pub proof fn turns_can_wait(
  chapters: [Chapter],
  later: [Chapter],
  from: Place,
  queue: [Turn],
  to: Place,
  rest: [Turn],
  columns: Columns,
) {
  require has_taken_turns(chapters, from, queue, to, rest, columns)
    and is_measured_further(chapters, later)

  spec refused = turns_refused(chapters, from, queue[..queue.size - rest.size], columns)

  claim after_turns(later, to, rest, columns) == after_turns(later, from, queue, columns)
  claim refused + turns_refused(later, to, rest, columns)
    == turns_refused(later, from, queue, columns)

  decreases queue.size

  turn = queue.last() else return
  earlier = queue[..queue.size - 1]
  if rest.size > 0 {
    turns_can_wait(chapters, later, from, earlier, to, rest[..rest.size - 1], columns)
  } else if after_turns(chapters, from, earlier, columns) is some(place) {
    turns_can_wait(chapters, later, from, earlier, place, rest, columns)
    measuring_more_changes_no_turn(chapters, later, place, turn, columns)
  }
}
