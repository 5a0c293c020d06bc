// When a turn cancels the newest waiting one, and the proof that the reader ends up where they
// would have with both.

import ../chapter { Chapter, Place, is_in_book }
import ../pagination { Columns }
import ../turning { Turn, is_spread_start, start_of_spread, step }
import ./walks { after_turns, turns_refused }

pub spec fn are_all_measured(chapters: [Chapter]) -> Bool {
  every chapter in chapters { chapter.pagination is not none }
}

// Whether some turns all go against another, and there's a chapter for each of them to go into.
pub spec fn can_undo(chapters: [Chapter], from: Place, turns: [Turn], turn: Turn) -> Bool {
  beyond = if turn == :back { chapters.size - 1 - from.chapter } else { from.chapter }
  turns.size <= beyond and every earlier in turns { earlier != turn }
}

// Taking back the newest turn is the same as taking it and then the turn against it.
pub proof fn turns_can_be_taken_back(
  chapters: [Chapter],
  from: Place,
  queue: [Turn],
  turn: Turn,
  columns: Columns,
) {
  require is_in_book(chapters, from) and are_all_measured(chapters)
  require queue.size > 0 and can_undo(chapters, from, queue, turn)

  spec rest = queue[..queue.size - 1]
  spec to = if rest.size == 0 { start_of_spread(chapters, from, columns) } else { from }

  claim after_turns(chapters, to, rest, columns)
    == after_turns(chapters, from, queue + [turn], columns)
  claim turns_refused(chapters, to, rest, columns)
    == turns_refused(chapters, from, queue + [turn], columns)

  turns_meet_no_cover(chapters, from, rest, turn, columns)
  turns_meet_no_cover(chapters, from, queue, turn, columns)
  place = after_turns(chapters, from, rest, columns) else return
  opposite_turn_leads_back(chapters, place, queue[queue.size - 1], turn, columns)
}

// A turn goes no further than the next chapter.
proof fn turns_meet_no_cover(
  chapters: [Chapter],
  from: Place,
  turns: [Turn],
  against: Turn,
  columns: Columns,
) {
  require is_in_book(chapters, from) and are_all_measured(chapters)
  require can_undo(chapters, from, turns, against)

  claim turns_refused(chapters, from, turns, columns).size == 0
  claim after_turns(chapters, from, turns, columns) is some(place)
    and (place.chapter - from.chapter).abs() <= turns.size
    and if turns.size == 0 { place == from } else { is_spread_start(chapters, place, columns) }
  decreases turns.size

  if turns.size > 0 {
    turns_meet_no_cover(chapters, from, turns[..turns.size - 1], against, columns)
  }
}

proof fn opposite_turn_leads_back(
  chapters: [Chapter],
  from: Place,
  turn: Turn,
  opposite: Turn,
  columns: Columns,
) {
  require is_in_book(chapters, from) and opposite != turn

  claim if step(chapters, from, turn, columns) is :to(place) {
    step(chapters, place, opposite, columns) == :to(start_of_spread(chapters, from, columns))
  }
}
