// The rules that take several calls to state. This file is only here for its proofs, and the
// package's users can't import it.

import ./pageturner {
  Direction, Edit, Layout, Page, Picture, Place, Request, Spread, Supplied, Turn, Turned, Turner,
  has_character,
}
import ./src/answers { Answer, are_consistent }
import ./src/offsets { holds }
import ./src/pairing { Wish, half_of, is_kept }
import ./src/spread { leading_page, trailing_page }
import ./src/wishes { wishes_of }

const first_character = Place { chapter: 0, offset: 0 }

// A caller passes an answer's lists one by one, so these three do too.
fn give(edit book: Turner, request: Request, answer: Answer) -> Supplied {
  book.supply(request, answer.breaks, answer.wide, answer.marks, answer.facing)
}

spec fn is_valid(book: Turner, chapter: Int, answer: Answer) -> Bool {
  book.is_valid_answer(chapter, answer.breaks, answer.wide, answer.marks, answer.facing)
}

spec fn is_held(book: Turner, chapter: Int, answer: Answer) -> Bool {
  book.has_answer(chapter, answer.breaks, answer.wide, answer.marks, answer.facing)
}

// Anything that happens while the reader only changes settings. An answer may be late or invalid.
pub type Reflow = resize(Layout) | set_direction(Direction) | supply(Request, Answer)

// Any number of size changes without a turn keeps the same character on screen.
pub fn reflow(edit book: Turner, changes: [Reflow]) {
  require book.queue.is_empty()

  claim book.anchor == old book.anchor
  claim if book.is_measured(book.anchor.chapter) {
    book.spread() is some(shown)
      and any page in shown.pages() { has_character(page, old book.anchor) }
  }

  for change in changes {
    invariant book.anchor == old book.anchor and book.queue.is_empty()

    match change {
      :resize(layout) => book.resize(layout)
      :set_direction(direction) => book.set_direction(direction)
      :supply(request, answer) => _ = give(edit book, request, answer) catch _ { continue }
    }
  }
}

// Anything that happens while the reader only turns forward. An answer may be late or invalid.
pub type Reading = turn | set_direction(Direction) | supply(Request, Answer)

// However turns and answers are interleaved, the pages that the caller is handed run from the
// book's first to the one on screen, and each comes straight after the one before.
pub fn read_while_measuring(edit book: Turner, events: [Reading]) -> List<Page> {
  require book.anchor == first_character and book.queue.is_empty()

  claim has_read_to_screen(book, result)

  var seen = pages_on_screen(book)
  for event in events {
    invariant has_read_to_screen(book, seen)

    match event {
      :turn => _ = turn_and_read(edit book, edit seen)
      :set_direction(direction) => book.set_direction(direction)
      :supply(request, answer) => if not is_redraw(book, request) {
        supply_and_read(edit book, edit seen, request, answer)
      }
    }
  }

  seen
}

// Turning forward from the start shows every page exactly once, however little is measured. After
// any such events, a reader who goes on turning reaches the last page, as long as the caller gives
// a chapter's answer whenever they wait for it.
pub fn read_through(edit book: Turner, events: [Reading], answers: [Answer]) -> List<Page> {
  require book.anchor == first_character and book.queue.is_empty()
  proved require has_valid_answers(book, answers)

  claim terminates
  claim runs_from_the_start(book, result)
  claim book.is_last_page(result[result.size - 1])

  var seen = read_while_measuring(edit book, events)
  loop {
    invariant has_read_to_screen(book, seen) and has_valid_answers(book, answers)
    decreases (
      book.unmeasured_count(),
      book.chapter_count() - book.anchor.chapter,
      Int.max_value() - book.anchor.offset,
      if book.queue.is_empty() { 1 } else { 0 },
    )

    if book.is_waiting() and book.next_request() is some(request) {
      supply_and_read(edit book, edit seen, request, answers[request.chapter])
    } else if turn_and_read(edit book, edit seen) == :at_edge {
      return seen
    }
  }
}

pub spec fn has_valid_answers(book: Turner, answers: [Answer]) -> Bool {
  answers.size == book.chapter_count()
    and every index, answer in answers { is_valid(book, index, answer) }
}

spec fn has_read_to_screen(book: Turner, seen: [Page]) -> Bool {
  (every turn in book.queue { turn == :forward })
    and if book.spread() is some(shown) {
      runs_from_the_start(book, seen) and seen.last() == shown.pages().last()
    } else {
      seen.size == 0 and book.anchor == first_character
    }
}

spec fn runs_from_the_start(book: Turner, pages: [Page]) -> Bool {
  pages.size >= 1
    and pages[0].chapter == 0
    and pages[0].index == 0
    and pages[0].start == 0
    and every at in 1..pages.size { book.is_next_page(pages[at - 1], pages[at]) }
}

// A second answer for the chapter on screen may cut it into other pages, as a size change would.
// If it gives the same pages, `supply` claims that it does nothing, so skipping it loses no case.
fn is_redraw(book: Turner, request: Request) -> Bool {
  book.spread() is not none and request == (book.request(book.anchor.chapter) catch _ { never })
}

fn turn_and_read(edit book: Turner, edit seen: List<Page>) -> Turned {
  proved require has_read_to_screen(book, seen)

  claim has_read_to_screen(book, seen)

  turned = book.turn(:forward)
  if turned == :moved { seen.append(pages_on_screen(book)) }
  turned
}

fn supply_and_read(edit book: Turner, edit seen: List<Page>, request: Request, answer: Answer) {
  proved require has_read_to_screen(book, seen) and not is_redraw(book, request)

  claim has_read_to_screen(book, seen)
  claim if (old book).next_request() == request and is_valid(old book, request.chapter, answer) {
    book.unmeasured_count() < (old book).unmeasured_count()
  }

  supplied = give(edit book, request, answer) catch _ { return }
  :accepted(spreads, _) = supplied else return
  for at, shown in spreads {
    invariant if at == 0 {
      seen == old seen
    } else {
      runs_from_the_start(book, seen) and seen.last() == spreads[at - 1].pages().last()
    }

    seen.append(shown.pages())
  }
}

fn pages_on_screen(book: Turner) -> List<Page> { book.spread()?.pages() else [] }

pub type Browsing = turn(Turn) | supply(Request, Answer)

// Two readers make the same turns, in either direction. One has the whole book measured, and the
// other's answers come at any time. It returns whether those always gave the same pages. If so,
// once no turn is left waiting, both readers are on the same character, and have been told of the
// same turns that met a cover, in the same order. Those are added to `told` and `measured_told`.
pub fn turn_in_both(
  edit book: Turner,
  edit measured: Turner,
  events: [Browsing],
  edit told: List<Turn>,
  edit measured_told: List<Turn>,
) -> ProofOnly<Bool> {
  require book.anchor == measured.anchor and book.queue.is_empty()
  require measured.next_request() is none and told == measured_told

  claim if result and book.queue.is_empty() {
    book.anchor == measured.anchor and told == measured_told
  }

  spec var has_agreed = book.agrees_with(measured)
  for event in events {
    invariant measured.next_request() is none
    invariant if has_agreed {
      book.agrees_with(measured) and book.destination(measured) == measured.anchor
    }

    invariant if has_agreed { told + book.refusals(measured) == measured_told }

    match event {
      :turn(turn) => {
        if book.turn(turn) == :at_edge { told.push(turn) }
        if measured.turn(turn) == :at_edge { measured_told.push(turn) }
      }
      :supply(request, answer) => {
        supplied = give(edit book, request, answer) catch _ { continue }
        if supplied is :accepted(_, refused) { told.append(refused) }
      }
    }

    spec has_agreed = has_agreed and book.agrees_with(measured)
  }

  proof_only(has_agreed)
}

// Every call that changes a Turner, with any arguments.
pub type Call =
  | turn(Turn)
  | jump(Place)
  | resize(Layout)
  | set_direction(Direction)
  | edit_chapter(Int, Edit)
  | set_length(Int, Int)
  | supply(Request, Answer)

// Returns the spreads that the call handed over, or none unless it was an answer that was accepted.
fn make(edit book: Turner, call: Call) -> List<Spread>? {
  match call {
    :turn(turn) => book.turn(turn)
    :jump(place) => book.jump(place)
    :resize(layout) => book.resize(layout)
    :set_direction(direction) => book.set_direction(direction)
    :edit_chapter(index, change) => book.edit_chapter(index, change)
    :set_length(index, length) => book.set_length(index, length)
    :supply(request, answer) => if give(edit book, request, answer) is :accepted(shown, _) {
      return shown
    }
  }

  none
}

// Returns every spread that's on screen or handed over, from now until an answer for the chapter is
// accepted.
fn watch(edit book: Turner, chapter: Int, calls: [Call]) -> List<Spread> {
  claim are_as_measured(old book, chapter, result)

  var screens = on_screen(book)
  for call in calls {
    invariant book.has_no_new_pages(old book, chapter)
      and are_as_measured(old book, chapter, screens)

    handed = make(edit book, call) catch _ { none }
    if handed is some(spreads) {
      if call is :supply(request, _) and request.chapter == chapter { break }
      screens.append(spreads)
    }

    screens.append(on_screen(book))
  }

  screens
}

fn on_screen(book: Turner) -> List<Spread> { [book.spread() else return []] }

spec fn are_as_measured(book: Turner, chapter: Int, screens: [Spread]) -> Bool {
  every shown in screens {
    every page in shown.pages() { page.chapter != chapter or book.is_as_measured(shown, page) }
  }
}

// Whatever calls follow an answer, its chapter's pages are cut at just its breaks, and a page with
// any offset of a double-width picture has them all, and is the whole of its spread. That lasts
// until the chapter's next answer is accepted, and then holds of that one.
pub fn look_at_pictures(
  edit book: Turner,
  request: Request,
  answer: Answer,
  later: [Call],
) -> List<Spread> {
  claim if succeeds {
    every shown in result { keeps_pictures_whole(shown, request.chapter, answer.wide) }
  }

  claim if succeeds {
    every shown in result {
      every page in shown.pages() {
        page.chapter != request.chapter or is_cut_at(page, answer.breaks)
      }
    }
  }

  :accepted(handed, _) = give(edit book, request, answer) else return []
  spec answered = book
  screens = handed + watch(edit book, request.chapter, later)
  prove every shown in screens {
    keeps_pictures_whole(shown, request.chapter, answer.wide) and every page in shown.pages() {
      page.chapter != request.chapter or is_cut_at(page, answer.breaks)
    }
  } by {
    answer_keeps_pictures_whole(answered, request.chapter, answer, shown)
  }

  screens
}

// No page starts inside a picture, so the page that it starts on is the only one that it touches.
proof fn answer_keeps_pictures_whole(book: Turner, chapter: Int, answer: Answer, shown: Spread) {
  require is_held(book, chapter, answer) and is_valid(book, chapter, answer)
  require every page in shown.pages() {
    page.chapter != chapter or book.is_as_measured(shown, page)
  }

  claim keeps_pictures_whole(shown, chapter, answer.wide)
  claim every page in shown.pages() { page.chapter != chapter or is_cut_at(page, answer.breaks) }
}

spec fn is_cut_at(page: Page, breaks: [Int]) -> Bool {
  (page.start == 0 or breaks.has(page.start))
    and every offset in breaks { not (page.start < offset < page.end) }
}

spec fn keeps_pictures_whole(shown: Spread, chapter: Int, wide: [Picture]) -> Bool {
  every page in shown.pages() {
    end = max(page.end, 1)  // An empty chapter's one page has its offset 0.
    every picture in wide {
      if page.chapter == chapter and page.start < picture.end and picture.start < end {
        page.start <= picture.start and picture.end <= end and shown == :wide(page)
      }
    }
  }
}

// Whatever calls follow an answer, its chapter's pages are where its marks and facing ranges say,
// it opens on the side that the layout says, and it has no other blanks than those call for. This
// returns what the last call handed over and left on screen, or nothing once the chapter's next
// answer is accepted, since it then holds of that one.
pub fn look_at_sides(
  edit book: Turner,
  request: Request,
  answer: Answer,
  later: [Call],
) -> List<Spread> {
  claim if succeeds {
    every shown in result { is_as_wished(book, request.chapter, answer, shown) }
  }

  :accepted(first, _) = give(edit book, request, answer) else return []
  var handed = first
  for call in later {
    // A size change or an edit may drop the answer, but then none of its pages are shown.
    invariant has_no_other_answer(book, request.chapter, answer)
    invariant every shown in handed { book.is_fit_to_draw(shown) }

    accepted = make(edit book, call) catch _ { none }
    if accepted is not none and call is :supply(next, _) and next.chapter == request.chapter {
      return []
    }

    handed = accepted else []
  }

  screens = handed + on_screen(book)
  prove every shown in screens { is_as_wished(book, request.chapter, answer, shown) } by {
    answer_places_pages(book, request.chapter, answer, shown)
  }

  screens
}

spec fn has_no_other_answer(book: Turner, chapter: Int, answer: Answer) -> Bool {
  if book.is_measured(chapter) {
    is_held(book, chapter, answer) and is_valid(book, chapter, answer)
  }
}

proof fn answer_places_pages(book: Turner, chapter: Int, answer: Answer, shown: Spread) {
  require book.is_fit_to_draw(shown) and has_no_other_answer(book, chapter, answer)

  claim is_as_wished(book, chapter, answer, shown)

  if book.layout.columns == :one { return }
  wishes = wishes_of(book.page_starts(chapter), answer.as_spec())
  opens_trailing = book.layout.chapters_open_trailing
  prove every page in shown.pages() {
    if page.chapter == chapter {
      is_as_marked(shown, page, answer, book.direction)
        and is_with_its_partner(shown, page, wishes)
        and has_only_needed_blank(shown, page, wishes, opens_trailing, book.direction)
        and opens_as_set(shown, page, wishes, opens_trailing, book.direction)
    }
  } by {
    if page.chapter == chapter {
      prove follows_rules(shown, page, wishes, opens_trailing, book.direction)
      rules_keep_partners(shown, page, wishes, opens_trailing, book.direction)
      rules_follow_marks(
        shown,
        page,
        book.page_starts(chapter),
        answer,
        opens_trailing,
        book.direction,
      )
    }
  }
}

// A page is in the half that the rules give it, and faces its neighbor if that has the other half.
spec fn follows_rules(
  shown: Spread,
  page: Page,
  wishes: [Wish],
  opens_trailing: Bool,
  direction: Direction,
) -> Bool {
  half = half_of(wishes, opens_trailing, page.index) else return false
  match half {
    :first => leading_page(shown, direction) == page
      and if trailing_page(shown, direction) is some(next) {
        next.chapter == page.chapter and next.index == page.index + 1
      } else {
        half_of(wishes, opens_trailing, page.index + 1) != :second
      }
    :second => trailing_page(shown, direction) == page
      and if leading_page(shown, direction) is some(before) {
        before.chapter == page.chapter and before.index == page.index - 1
      } else {
        half_of(wishes, opens_trailing, page.index - 1) != :first
      }
    :both => shown == :wide(page)
    :middle => shown == :centered(page)
  }
}

proof fn rules_keep_partners(
  shown: Spread,
  page: Page,
  wishes: [Wish],
  opens_trailing: Bool,
  direction: Direction,
) {
  require follows_rules(shown, page, wishes, opens_trailing, direction)

  claim is_with_its_partner(shown, page, wishes)
  claim has_only_needed_blank(shown, page, wishes, opens_trailing, direction)
}

proof fn rules_follow_marks(
  shown: Spread,
  page: Page,
  starts: [Int],
  answer: Answer,
  opens_trailing: Bool,
  direction: Direction,
) {
  require follows_rules(shown, page, wishes_of(starts, answer.as_spec()), opens_trailing, direction)
  require every picture in answer.wide {
    has_offset(page, picture.start) == holds(starts, page.index, picture.start)
  }

  require every mark in answer.marks {
    has_offset(page, mark.offset) == holds(starts, page.index, mark.offset)
  }

  require are_consistent(answer.marks)

  claim is_as_marked(shown, page, answer, direction)
}

spec fn is_as_wished(book: Turner, chapter: Int, answer: Answer, shown: Spread) -> Bool {
  if book.layout.columns == :one { return shown is :single(_) | :wide(_) }
  wishes = wishes_of(book.page_starts(chapter), answer.as_spec())
  opens_trailing = book.layout.chapters_open_trailing
  every page in shown.pages() {
    if page.chapter == chapter {
      is_as_marked(shown, page, answer, book.direction)
        and is_with_its_partner(shown, page, wishes)
        and has_only_needed_blank(shown, page, wishes, opens_trailing, book.direction)
        and opens_as_set(shown, page, wishes, opens_trailing, book.direction)
    }
  }
}

spec fn has_offset(page: Page, offset: Int) -> Bool { page.start <= offset < max(page.end, 1) }

// A page with no picture is where its earliest mark says, and isn't centered unless it's marked.
spec fn is_as_marked(shown: Spread, page: Page, answer: Answer, direction: Direction) -> Bool {
  if any picture in answer.wide { has_offset(page, picture.start) } { return shown == :wide(page) }
  if every mark in answer.marks { not has_offset(page, mark.offset) } {
    return shown is :pair(_, _)
  }

  every mark in answer.marks {
    is_earliest = every other in answer.marks {
      mark.offset <= other.offset or not has_offset(page, other.offset)
    }

    if has_offset(page, mark.offset) and is_earliest {
      match mark.placement {
        :leading => leading_page(shown, direction) == page
        :trailing => trailing_page(shown, direction) == page
        :centered => shown == :centered(page)
      }
    }
  }
}

// Neither page of a facing range that's kept is ever seen without the other.
spec fn is_with_its_partner(shown: Spread, page: Page, wishes: [Wish]) -> Bool {
  (if is_kept(wishes, page.index) { has_page(shown, page.chapter, page.index + 1) })
    and if is_kept(wishes, page.index - 1) { has_page(shown, page.chapter, page.index - 1) }
}

spec fn has_page(shown: Spread, chapter: Int, index: Int) -> Bool {
  any page in shown.pages() { page.chapter == chapter and page.index == index }
}

// If nothing in its answer places a chapter's first page, the layout does. It's then on the
// trailing side and faces a blank if chapters open that way, and is otherwise on the leading side.
spec fn opens_as_set(
  shown: Spread,
  page: Page,
  wishes: [Wish],
  opens_trailing: Bool,
  direction: Direction,
) -> Bool {
  wish = wishes.get(page.index) else return false
  if page.index > 0 or wish.is_wide or wish.placement is not none or is_kept(wishes, 0) {
    return true
  }

  if opens_trailing {
    trailing_page(shown, direction) == page and leading_page(shown, direction) is none
  } else {
    leading_page(shown, direction) == page
  }
}

// A blank after a page means that the next one, if the chapter has one, can't be put there. A blank
// before a page means that it opens a chapter while those open trailing, or else that it's marked
// trailing, and has no leading page to go beside.
spec fn has_only_needed_blank(
  shown: Spread,
  page: Page,
  wishes: [Wish],
  opens_trailing: Bool,
  direction: Direction,
) -> Bool {
  if shown is not :pair(_, _) { return true }
  if leading_page(shown, direction) is none {
    if page.index == 0 and opens_trailing { return true }
    return wishes.get(page.index)?.placement == :trailing
      and half_of(wishes, opens_trailing, page.index - 1) != :first
  }

  if trailing_page(shown, direction) is none and wishes.get(page.index + 1) is some(next) {
    next.is_wide or next.placement is some(:leading | :centered) or is_kept(wishes, page.index + 1)
  }
}

// After a size change or an edit, no page of the chapter is shown until an answer is accepted.
pub fn look_after_change(
  edit book: Turner,
  chapter: Int,
  change: Call,
  later: [Call],
) -> List<Spread> {
  require reflows(change, chapter)

  claim if succeeds {
    every shown in result {
      every page in shown.pages() { page.chapter != chapter }
    }
  }

  _ = make(edit book, change)
  watch(edit book, chapter, later)
}

// And that can't be an answer to a request from before the change, however long it takes to come.
pub fn answer_late(
  edit book: Turner,
  chapter: Int,
  change: Call,
  later: [Call],
  answer: Answer,
) -> Supplied {
  require reflows(change, chapter)

  claim if succeeds { result is :stale }

  request = book.request(chapter)
  _ = make(edit book, change)
  for call in later {
    invariant book.is_outdated(request)

    _ = make(edit book, call) catch _ { continue }
  }

  give(edit book, request, answer)
}

pub fn reflows(call: Call, chapter: Int) -> Bool {
  match call {
    :resize(_) => true
    :edit_chapter(index, _) | :set_length(index, _) => index == chapter
    :turn(_) | :jump(_) | :set_direction(_) | :supply(_, _) => false
  }
}

// A book that's just been opened shows no page of a chapter until an answer for it is accepted.
pub fn look_after_opening(
  lengths: [Int],
  opening: Int,
  layout: Layout,
  direction: Direction,
  chapter: Int,
  later: [Call],
) -> List<Spread> {
  claim if succeeds {
    every shown in result {
      every page in shown.pages() { page.chapter != chapter }
    }
  }

  var book = Turner(lengths, opening, layout, direction)
  watch(edit book, chapter, later)
}

// And that can't be an answer to a request from an opening with another number, whatever either has
// been through. It's never refused, and changes nothing. With no chapter, it's the next request.
pub fn answer_another_opening(
  edit book: Turner,
  other: Turner,
  chapter: Int?,
  answer: Answer,
) -> Supplied? {
  require other.opening != book.opening

  claim succeeds and identical(book, old book)
  claim if succeeds and result is some(supplied) { supplied is :stale }

  request = match chapter {
    some(index) => other.request(index) catch _ { return none }
    none => try other.next_request()
  }

  give(edit book, request, answer)
}
