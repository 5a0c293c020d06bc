// The reader's place through size changes, and where turns lead however late the answers come.

part of proved

const first_character = Place { chapter: 0, offset: 0 }

// Anything that happens while the reader only changes settings. An answer may be late or invalid.
pub type Reflow = resize(Layout) | set_direction(Direction) | supply(Request, Answer)

// Any number of size changes without a turn keeps the same character on screen.
pub fn reflow(edit book: Turner, changes: [Reflow]) {
  require book.queue.is_empty()

  claim book.anchor == old book.anchor
  claim if book.is_measured(book.anchor.chapter) {
    book.spread() is some(shown)
      and any page in shown.pages() { has_character(page, old book.anchor) }
  }

  for change in changes {
    invariant book.anchor == old book.anchor and book.queue.is_empty()

    match change {
      :resize(layout) => book.resize(layout)
      :set_direction(direction) => book.set_direction(direction)
      :supply(request, answer) => _ = give(edit book, request, answer) catch _ { continue }
    }
  }
}

// Anything that happens while the reader only turns forward. An answer may be late or invalid.
pub type Reading = turn | set_direction(Direction) | supply(Request, Answer)

// However turns and answers are interleaved, the pages that the caller is handed run from the
// book's first to the one on screen, and each comes straight after the one before.
pub fn read_while_measuring(edit book: Turner, events: [Reading]) -> List<Page> {
  require book.anchor == first_character and book.queue.is_empty()

  claim has_read_to_screen(book, result)

  var seen = pages_on_screen(book)
  for event in events {
    invariant has_read_to_screen(book, seen)

    match event {
      :turn => _ = turn_and_read(edit book, edit seen)
      :set_direction(direction) => book.set_direction(direction)
      :supply(request, answer) => if not is_redraw(book, request) {
        supply_and_read(edit book, edit seen, request, answer)
      }
    }
  }

  seen
}

// Turning forward from the start shows every page exactly once, however little is measured. After
// any such events, a reader who goes on turning reaches the last page, as long as the caller gives
// a chapter's answer whenever they wait for it.
pub fn read_through(edit book: Turner, events: [Reading], answers: [Answer]) -> List<Page> {
  require book.anchor == first_character and book.queue.is_empty()
  proved require has_valid_answers(book, answers)

  claim terminates
  claim runs_from_the_start(book, result)
  claim book.is_last_page(result[result.size - 1])

  var seen = read_while_measuring(edit book, events)
  loop {
    invariant has_read_to_screen(book, seen) and has_valid_answers(book, answers)
    decreases (
      book.unmeasured_count(),
      book.chapter_count() - book.anchor.chapter,
      Int.max_value() - book.anchor.offset,
      if book.queue.is_empty() { 1 } else { 0 },
    )

    if book.is_waiting() and book.next_request() is some(request) {
      supply_and_read(edit book, edit seen, request, answers[request.chapter])
    } else if turn_and_read(edit book, edit seen) == :at_edge {
      return seen
    }
  }
}

pub spec fn has_valid_answers(book: Turner, answers: [Answer]) -> Bool {
  answers.size == book.chapter_count()
    and every index, answer in answers { is_valid(book, index, answer) }
}

spec fn has_read_to_screen(book: Turner, seen: [Page]) -> Bool {
  (every turn in book.queue { turn == :forward })
    and if book.spread() is some(shown) {
      runs_from_the_start(book, seen) and seen.last() == shown.pages().last()
    } else {
      seen.size == 0 and book.anchor == first_character
    }
}

spec fn runs_from_the_start(book: Turner, pages: [Page]) -> Bool {
  pages.size >= 1
    and pages[0].chapter == 0
    and pages[0].index == 0
    and pages[0].start == 0
    and every at in 1..pages.size { book.is_next_page(pages[at - 1], pages[at]) }
}

// A second answer for the chapter on screen may cut it into other pages, as a size change would.
// If it gives the same pages, `supply` claims that it does nothing, so skipping it loses no case.
fn is_redraw(book: Turner, request: Request) -> Bool {
  book.spread() is not none and request == (book.request(book.anchor.chapter) catch _ { never })
}

fn turn_and_read(edit book: Turner, edit seen: List<Page>) -> Turned {
  proved require has_read_to_screen(book, seen)

  claim has_read_to_screen(book, seen)

  turned = book.turn(:forward)
  if turned == :moved { seen.append(pages_on_screen(book)) }
  turned
}

fn supply_and_read(edit book: Turner, edit seen: List<Page>, request: Request, answer: Answer) {
  proved require has_read_to_screen(book, seen) and not is_redraw(book, request)

  claim has_read_to_screen(book, seen)
  claim if (old book).next_request() == request and is_valid(old book, request.chapter, answer) {
    book.unmeasured_count() < (old book).unmeasured_count()
  }

  supplied = give(edit book, request, answer) catch _ { return }
  :accepted(spreads, _) = supplied else return
  for at, shown in spreads {
    invariant if at == 0 {
      seen == old seen
    } else {
      runs_from_the_start(book, seen) and seen.last() == spreads[at - 1].pages().last()
    }

    seen.append(shown.pages())
  }
}

fn pages_on_screen(book: Turner) -> List<Page> { book.spread()?.pages() else [] }

pub type Browsing = turn(Turn) | supply(Request, Answer)

// Two readers make the same turns, in either direction. One has the whole book measured, and the
// other's answers come at any time. It returns whether those always gave the same pages. If so,
// once no turn is left waiting, both readers are on the same character, and have been told of the
// same refused turns, in the same order. Those are added to `told` and `measured_told`.
pub fn turn_in_both(
  edit book: Turner,
  edit measured: Turner,
  events: [Browsing],
  edit told: List<Turn>,
  edit measured_told: List<Turn>,
) -> ProofOnly<Bool> {
  require book.anchor == measured.anchor and book.queue.is_empty()
  require measured.next_request() is none and told == measured_told

  claim if result and book.queue.is_empty() {
    book.anchor == measured.anchor and told == measured_told
  }

  spec var has_agreed = book.agrees_with(measured)
  for event in events {
    invariant measured.next_request() is none
    invariant if has_agreed {
      book.agrees_with(measured) and book.destination(measured) == measured.anchor
    }

    invariant if has_agreed { told + book.refusals(measured) == measured_told }

    match event {
      :turn(turn) => {
        if book.turn(turn) == :at_edge { told.push(turn) }
        if measured.turn(turn) == :at_edge { measured_told.push(turn) }
      }
      :supply(request, answer) => {
        supplied = give(edit book, request, answer) catch _ { continue }
        if supplied is :accepted(_, refused) { told.append(refused) }
      }
    }

    spec has_agreed = has_agreed and book.agrees_with(measured)
  }

  proof_only(has_agreed)
}
