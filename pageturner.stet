// Keeps a reader's place in a book whose pages are recalculated whenever the font or window
// changes.
//
// The place is a character, and never a page number. The caller measures chapters when it's asked
// to, and passes in turns and jumps. A Turner does no input or output, and never sees the text.

pub module

// Offsets and lengths come from the book, so no value of theirs may crash the reader.
must only panic explicitly

part src/supply_lemmas

import ./src/answers { Answer, SpecAnswer }
import ./src/chapter { Chapter, extent_before, is_in_book, nearest_unmeasured, total_extent }
import ./src/editing
import ./src/offsets { extent }
import ./src/pagination { Pagination }
import ./src/pairing
import ./src/problem
import ./src/progress
import ./src/spread
import ./src/turning { Taken, spread_at, step, take_turns }
import ./src/turning/neighbors { is_at_edge, is_next_spread, starts_at }
import ./src/turning/taking_back
import ./src/turning/walks
import ./src/waiting

pub type Columns = pagination.Columns
pub type Direction = spread.Direction
pub type Edit = editing.Edit
pub type FacingRange = answers.FacingRange
pub type Mark = answers.Mark
pub type Page = spread.Page
pub type Picture = answers.Picture
pub type Place = chapter.Place
pub type Placement = pairing.Placement
pub type Problem = problem.Problem
pub type Progress = progress.Progress
pub type Spread = spread.Spread
pub type Turn = turning.Turn

pub type PageLength = Int where it >= 1

pub data Layout {
  columns: Columns = :one,
  // With two columns, this puts each chapter's first page on the trailing side, facing a blank. It
  // gives way if that page is double-width, is marked, or is in a facing range that's kept.
  chapters_open_trailing: Bool = false,
  // Roughly how many offsets fill a page. It's only used to estimate page numbers, and only until a
  // chapter that isn't short (see `progress`) has been measured at more than one page.
  page_length_guess: PageLength = 1500,
}

// Asks for a chapter's page breaks. Keep it while you measure, and hand it back with the answer.
pub data Request { opening: Int, chapter: Int, revision: Int }

pub type Supplied =
  // `shown` has the spreads that came on screen, in order, so the last is the one to draw. Each
  // waiting turn that moved adds one. If it's empty, the screen is as it was. `refused` has those
  // that met an end of the book, in order. Each would have been `:at_edge` if it hadn't waited.
  | accepted(shown: List<Spread>, refused: List<Turn>)
  // The answer was ignored, because the request is from another opening, or the size or the text
  // has changed since it was made.
  | stale

pub type Turned =
  | moved
  // The turn will be taken when the measurements that it needs have been supplied.
  | queued
  // The turn canceled the newest one that was waiting. The screen is as it was.
  | taken_back
  // The book has no more pages that way.
  | at_edge

pub type Turner {
  // The number that the caller gave this opening of the book.
  pub readonly opening: Int,
  chapters: List<Chapter>,
  // The character that's kept on screen. Save it, and jump to it to reopen the book.
  pub readonly anchor: Place,
  pub readonly layout: Layout,
  pub readonly direction: Direction,
  // The turns that are waiting for a measurement, oldest first.
  pub readonly queue: List<Turn>,
  // How many of them go forward. Only src/waiting.stet changes this or the queue.
  forward_count: Int,
}
  claim is_in_book(@chapters, @anchor)
  claim total_extent(@chapters) <= Int.max_value()
  claim @forward_count == waiting.count_forward(@queue)

  // No turn waits unless it has to.
  claim if @queue.size > 0 {
    step(@chapters, @anchor, @queue[0], @layout.columns) is :needs(_)
  }

  // Each setting is changed by just one call.
  claim every pub method except [set_direction] { @direction == old @direction }
  claim every pub method except [resize] { @layout == old @layout }

  // No call makes an outdated request current again.
  claim every pub method { @opening == old @opening }
  claim every pub method {
    @chapters.size == old @chapters.size
      and every index, after in @chapters { after.revision >= (old @chapters)[index].revision }
  }

// Opens a book at its start. The chapters' lengths may be in any unit, such as bytes or characters,
// as long as every offset is in that unit too. Give each opening a number of its own, even of the
// same book, since that's all that tells its requests from another's.
pub fn Turner.new(
  lengths: [Int],
  opening: Int,
  layout: Layout = Layout {},
  direction: Direction = :left_to_right,
) -> Turner fails Problem {
  claim succeeds
    == (lengths.size > 0
      and (every length in lengths { length >= 0 })
      and lengths.sum(length => extent(length)) <= Int.max_value())

  claim if succeeds {
    result.anchor == Place { chapter: 0, offset: 0 } and result.queue.size == 0
  }

  claim if succeeds { result.opening == opening }
  claim if succeeds { result.layout == layout and result.direction == direction }
  claim if succeeds { result.chapters.map(each => each.length) == lengths }
  claim if succeeds { result.unmeasured_count() == lengths.size }

  if lengths.is_empty() { fail :no_chapters }
  if lengths.first_where(length => length < 0) is some(length) { fail :negative_length(length) }

  var total = 0
  for length in lengths {
    total = total.checked_add(extent(length)) else fail :too_long
  }

  chapters = lengths.map(length => Chapter(length))
  anchor = Place { chapter: 0, offset: 0 }
  Turner { opening, chapters, anchor, layout, direction, queue: [], forward_count: 0 }
}

pub fn Turner.chapter_count(self) -> Int { @chapters.size }

// Returns the pages to draw, or none if the anchor's chapter has to be measured first.
pub fn Turner.spread(self) -> Spread? {
  claim (result is not none) == @is_measured(@anchor.chapter)
  claim if result is some(shown) {
    any page in shown.pages() { has_character(page, @anchor) }
  }

  claim if result is some(shown) { @is_fit_to_draw(shown) }

  spread_at(@chapters, @anchor, @layout.columns, @direction)
}

// What's true of every spread that the caller is handed.
pub spec fn Turner.is_fit_to_draw(self, shown: Spread) -> Bool {
  spread.suits(shown, @layout.columns, @direction)
    and neighbors.is_unbroken(@chapters, shown)
    and every page in shown.pages() {
      @is_as_measured(shown, page) and @is_on_its_side(shown, page)
    }
}

spec fn Turner.is_on_its_side(self, shown: Spread, page: Page) -> Bool {
  @chapters.get(page.chapter)?.pagination is some(pages)
    and spread.is_on_its_side(shown, page, pages, @direction)
}

pub spec fn Turner.is_as_measured(self, shown: Spread, page: Page) -> Bool {
  @chapters.get(page.chapter)?.pagination is some(pages)
    and spread.is_as_measured(shown, page, pages)
    and spread.has_no_needless_blank(shown, pages)
}

// Whether a chapter has the measurement that it had in an earlier state, or else has none.
pub spec fn Turner.has_no_new_pages(self, earlier: Turner, index: Int) -> Bool {
  if @is_measured(index) {
    earlier.is_measured(index) and identical(@chapters[index], earlier.chapters[index])
  }
}

// Whether a character is on a page. An empty chapter's one page counts as having its offset 0.
pub spec fn has_character(page: Page, place: Place) -> Bool {
  page.chapter == place.chapter and spread.has_offset(page, place.offset)
}

pub spec fn Turner.is_next_page(self, page: Page, next: Page) -> Bool {
  neighbors.is_next_page(@chapters, page, next)
}

pub spec fn Turner.is_last_page(self, page: Page) -> Bool {
  page.chapter == @chapters.size - 1 and neighbors.closes_chapter(@chapters, page)
}

pub spec fn Turner.is_measured(self, index: Int) -> Bool {
  0 <= index < @chapters.size and @chapters[index].pagination is not none
}

// The first offset of each of a chapter's pages. It's empty if the chapter isn't measured.
pub spec fn Turner.page_starts(self, index: Int) -> [Int] {
  pages = @chapters.get(index)?.pagination else return []
  pages.starts
}

pub spec fn Turner.unmeasured_count(self) -> Int {
  @chapters.count(each => each.pagination is none)
}

// Whether another Turner has the same chapters and columns, and every measurement that this one
// has.
pub spec fn Turner.agrees_with(self, fuller: Turner) -> Bool {
  @layout.columns == fuller.layout.columns and walks.is_measured_further(@chapters, fuller.chapters)
}

// Where the waiting turns would lead with another Turner's measurements.
pub spec fn Turner.destination(self, fuller: Turner) -> Place? {
  walks.after_turns(fuller.chapters, @anchor, @queue, @layout.columns)
}

// Which of the waiting turns would be refused with another Turner's measurements.
pub spec fn Turner.refusals(self, fuller: Turner) -> [Turn] {
  walks.turns_refused(fuller.chapters, @anchor, @queue, @layout.columns)
}

// Says how far through the book the reader is. It always has an answer, however little is measured.
// Unmeasured chapters are estimated from the measured ones, apart from any that's short, which
// means less than a quarter of the mean chapter length.
pub fn Turner.progress(self) -> Progress {
  claim result.position == @position_of(@anchor) and result.length == total_extent(@chapters)
  claim 0 <= result.position < result.length
  claim 1 <= result.first_page <= result.last_page <= result.page_count
  claim result.is_exact == every index in 0..@chapters.size { @is_measured(index) }
  claim if result.is_exact {
    progress.has_true_pages(result, @chapters, @anchor, @layout.columns)
  }

  claim progress.counts_pages(result, @page_counts(), @anchor.chapter)

  progress.estimate(@chapters, @anchor, @layout.columns, @layout.page_length_guess)
}

// How many offsets of the book come before a place. The layout has no part in it.
spec fn Turner.position_of(self, place: Place) -> Int {
  require is_in_book(@chapters, place)

  total_extent(@chapters[..place.chapter]) + place.offset
}

// How many pages `progress` takes each chapter to have.
pub spec fn Turner.page_counts(self) -> [Int] {
  progress.page_counts(@chapters, @layout.page_length_guess)
}

// Returns the character at a position in the whole book, as for a slider that runs from 0 to
// `progress().length`. That length itself gives the last character. It's none for a position that's
// negative or larger.
pub fn Turner.place_at(self, position: Int) -> Place? {
  spec length = total_extent(@chapters)

  claim (result is not none) == (0 <= position <= length)
  claim if result is some(place) {
    is_in_book(@chapters, place) and @position_of(place) == min(position, length - 1)
  }

  progress.place_at(@chapters, position)
}

// Call this when anything changes that could move page breaks, such as the type size or the window.
// It also switches the layout's settings. Every chapter then has to be measured again. Waiting
// turns are kept, and turn the new pages.
pub fn Turner.resize(edit self, layout: Layout) {
  claim @anchor == old @anchor and @queue == old @queue and @layout == layout
  claim @chapters.size == old @chapters.size
  claim every index, after in @chapters {
    after.pagination is none
      and after.revision > (old @chapters)[index].revision
      and after.length == (old @chapters)[index].length
  }

  @chapters = @chapters.map(each => each.revised(each.length))
  @layout = layout
}

// Call this when a chapter's text changes. The anchor stays on its character. If that was removed,
// it keeps its offset, but goes no further than the first character after the inserted text, or the
// chapter's last. Only this chapter has to be measured again.
pub fn Turner.edit_chapter(edit self, index: Int, change: Edit) fails Problem {
  spec before = old @chapters
  spec from = old @anchor

  claim succeeds
    == (0 <= index < before.size
      and change.fits(before[index].length)
      and total_extent(before)
          - extent(before[index].length)
          + max(before[index].length + change.growth(), 1)
        <= Int.max_value())

  claim if fails { identical(self, old self) }
  claim @anchor.chapter == from.chapter and @queue == old @queue
  claim if index != from.chapter { @anchor == from }
  claim if succeeds and index == from.chapter {
    change.keeps_character(before[index].length, from.offset, @anchor.offset)
      and change.stays_close(before[index].length, from.offset, @anchor.offset)
  }

  // No edit sends the reader back by more than the chapter shrinks.
  claim from.offset - @anchor.offset <= max(-change.growth(), 0)

  claim if succeeds {
    @chapters[index].length == before[index].length + change.growth()
      and @chapters[index].pagination is none
      and @chapters[index].revision > before[index].revision
  }

  claim @chapters.size == before.size
  claim every at, after in @chapters { at == index or identical(after, before[at]) }

  @check_chapter(index)
  old_length = @chapters[index].length
  length = editing.new_length(change, old_length)
  others = extent_before(@chapters, @chapters.size) - extent(old_length)
  if extent(length) > Int.max_value() - others { fail :too_long }

  if index == @anchor.chapter {
    @anchor.offset = editing.new_offset(change, old_length, @anchor.offset)
  }

  @chapters[index] = @chapters[index].revised(length)
}

// Call this when a chapter grows or shrinks at its end, or when its length turns out to be wrong.
// Even if the length is the same, the chapter has to be measured again, as after a picture loads.
pub fn Turner.set_length(edit self, index: Int, length: Int) fails Problem {
  spec before = old @chapters
  spec from = old @anchor

  claim succeeds
    == (0 <= index < before.size
      and length >= 0
      and total_extent(before) - extent(before[index].length) + max(length, 1) <= Int.max_value())

  claim if fails { identical(self, old self) } else { @chapters[index].length == length }
  claim if succeeds and index == from.chapter and from.offset >= length {
    @anchor.chapter == index and @anchor.offset == max(length - 1, 0)
  } else {
    @anchor == from
  }

  claim @queue == old @queue
  claim if succeeds {
    not @is_measured(index) and @chapters[index].revision > before[index].revision
  }

  claim @chapters.size == before.size
  claim every at, after in @chapters { at == index or identical(after, before[at]) }

  @check_chapter(index)
  if length < 0 { fail :negative_length(length) }

  end = @chapters[index].length
  start = min(length, end)
  @edit_chapter(index, Edit { start, end, inserted: length - start })
}

// Swaps the sides of each spread. Measurements are kept.
pub fn Turner.set_direction(edit self, direction: Direction) {
  claim identical(self, Turner { ..old self, direction })

  @direction = direction
}

// Turns one spread, and moves the anchor to its first character. If the turn needs a chapter that
// isn't measured, or earlier turns are waiting, it waits too and the screen stays as it is. A turn
// against all the waiting ones takes back the newest instead, as long as the reader's spread is on
// screen, and there are at least as many chapters beyond theirs as waiting turns.
pub fn Turner.turn(edit self, turn: Turn) -> ignorable Turned {
  spec before = (old self).spread()

  claim identical(@chapters, old @chapters)
  claim @queue == match result {
    :queued => old @queue + [turn]
    :taken_back => (old @queue)[..old @queue.size - 1]
    :moved | :at_edge => old @queue
  }

  claim if result == :moved or (result == :taken_back and @queue.size == 0) {
    @spread() is some(shown) and starts_at(shown, @anchor)
  } else {
    @anchor == old @anchor
  }

  claim if result != :moved { @spread() == before }

  claim if result == :moved {
    old @queue.size == 0 and before is some(from) and @spread() is some(to) and match turn {
      :forward => is_next_spread(@chapters, from, to)
      :back => is_next_spread(@chapters, to, from)
    }
  }

  claim (result == :at_edge)
    == (old @queue.size == 0 and before is some(shown) and is_at_edge(@chapters, shown, turn))

  claim (result == :taken_back)
    == (before is not none
      and old @queue.size > 0
      and taking_back.can_undo(@chapters, old @anchor, old @queue, turn))

  claim (result is :queued | :taken_back)
    == (old @queue.size > 0 or (old self).needed_for(turn) is not none)

  // Taking a turn back changes neither where the turns lead nor which are refused.
  claim every fuller: Turner {
    if result == :taken_back
        and @agrees_with(fuller)
        and taking_back.are_all_measured(fuller.chapters) {
      all = old @queue + [turn]
      @destination(fuller) == walks.after_turns(fuller.chapters, old @anchor, all, @layout.columns)
        and @refusals(fuller)
          == walks.turns_refused(fuller.chapters, old @anchor, all, @layout.columns)
    }
  } by {
    taking_back.turns_can_be_taken_back(
      fuller.chapters,
      old @anchor,
      old @queue,
      turn,
      @layout.columns,
    )
  }

  proof neighbors.turns_to_the_neighbor(@chapters, @anchor, turn, @layout.columns, @direction)
  if @queue.is_empty() {
    match step(@chapters, @anchor, turn, @layout.columns) {
      :to(place) => {
        @anchor = place
        return :moved
      }
      :edge => return :at_edge
      :needs(_) => {}
    }
  } else if @can_take_back(turn) {
    waiting.drop_newest(edit @queue, edit @forward_count)
    if @queue.is_empty() {
      @anchor = turning.start_of_spread(@chapters, @anchor, @layout.columns)
    }

    return :taken_back
  }

  waiting.push(edit @queue, edit @forward_count, turn)
  :queued
}

// A turn doesn't undo one that's refused at an end of the book. But every chapter has a spread, so
// none of the waiting turns can be refused if there's a chapter for each.
fn Turner.can_take_back(self, turn: Turn) -> Bool {
  beyond = if turn == :back { @chapters.size - 1 - @anchor.chapter } else { @anchor.chapter }
  @chapters[@anchor.chapter].pagination is not none
    and waiting.are_all_against(@queue, @forward_count, turn)
    and @queue.size <= beyond
}

// The chapter that a turn can't be taken without: the reader's own if that isn't measured, or else
// an unmeasured one that the turn leads into. This goes by the screen, and not by `step`.
spec fn Turner.needed_for(self, turn: Turn) -> Int? {
  shown = @spread() else return @anchor.chapter
  if not neighbors.leaves_chapter(@chapters, shown, turn) { return none }
  index = if turn == :forward { @anchor.chapter + 1 } else { @anchor.chapter - 1 }
  if 0 <= index < @chapters.size and not @is_measured(index) { index } else { none }
}

// Goes to a character, whether or not its chapter has been measured, and drops any waiting turns.
pub fn Turner.jump(edit self, place: Place) fails Problem {
  claim succeeds == is_in_book(old @chapters, place)
  claim if succeeds { @anchor == place and @queue.size == 0 } else { identical(self, old self) }
  claim identical(@chapters, old @chapters)

  @check_chapter(place.chapter)
  if not (0 <= place.offset < extent(@chapters[place.chapter].length)) {
    fail :outside_chapter(place.offset)
  }

  @anchor = place
  waiting.clear(edit @queue, edit @forward_count)
}

// Whether the reader is waiting for the next request, because there's nothing to draw or a turn
// waits. Other requests only prepare for later turns and improve the estimates.
pub fn Turner.is_waiting(self) -> Bool {
  claim result == (@spread() is none or @queue.size > 0)

  @awaited_chapter() is not none
}

// Returns what to measure next, or none if the whole book is measured. That's the chapter that the
// reader is waiting for, or else the nearest one that isn't measured.
pub fn Turner.next_request(self) -> Request? {
  claim (result is none) == every index in 0..@chapters.size { @is_measured(index) }
  claim if result is some(request) { @is_current(request) and not @is_measured(request.chapter) }
  claim if @spread() is none { result?.chapter == @anchor.chapter }
  claim if @queue.size > 0 {
    result is some(request)
      and step(@chapters, @anchor, @queue[0], @layout.columns) == :needs(request.chapter)
      and @needed_for(@queue[0]) == request.chapter
  }

  claim if not @is_waiting() and result is some(request) {
    chapter.is_nearest_unmeasured(@chapters, @anchor.chapter, request.chapter)
  }

  index = try (@awaited_chapter() else nearest_unmeasured(@chapters, @anchor.chapter))
  Request { opening: @opening, chapter: index, revision: @chapters[index].revision }
}

fn Turner.awaited_chapter(self) -> Int? {
  if @chapters[@anchor.chapter].pagination is none { return @anchor.chapter }
  :needs(index) = step(@chapters, @anchor, try @queue.first(), @layout.columns) else return none
  index
}

// Returns a request for a chapter of your choice, as for breaks that you have in a cache.
pub fn Turner.request(self, index: Int) -> Request fails Problem {
  claim succeeds == (0 <= index < @chapters.size)
  claim if succeeds { result.chapter == index and @is_current(result) }

  @check_chapter(index)
  Request { opening: @opening, chapter: index, revision: @chapters[index].revision }
}

// Answers a request. Each break is the offset of a page's first character, in rising order. `wide`
// has the double-width pictures, which may be in any order, and may repeat or overlap. A break
// inside one fails. `marks` say which side pages go on, and `facing` which pages share a
// spread. Those may be in any order too. A second answer to a request replaces the first. Waiting
// turns are then taken, as far as they can be, and any that meet an end of the book are listed.
pub fn Turner.supply(
  edit self,
  request: Request,
  breaks: [Int],
  wide: [Picture] = [],
  marks: [Mark] = [],
  facing: [FacingRange] = [],
) -> ignorable Supplied fails Problem {
  spec before = old self
  spec index = request.chapter
  spec is_current = before.is_current(request)
  spec given = SpecAnswer { breaks, wide, marks, facing }

  // Which answers are accepted. One that fails or is stale changes nothing.
  claim succeeds
    == if is_current {
      before.is_valid_answer(index, breaks, wide, marks, facing)
    } else {
      request.opening != @opening or 0 <= index < @chapters.size
    }

  claim if succeeds { (result is :stale) == not is_current }
  claim if fails or not is_current { identical(self, before) }

  // What it does to the chapters. Only this one's pages change. If it's short, the other chapters'
  // estimates don't change either.
  claim @differs_only_in_pages(before, index)
  claim if succeeds and is_current { @holds_answer(index, given) }
  claim if succeeds and is_current and not before.is_measured(index) {
    @unmeasured_count() == before.unmeasured_count() - 1
  }

  claim if progress.is_short(before.chapters, index) {
    progress.differ_only_at(before.page_counts(), @page_counts(), index)
  } by {
    progress.short_chapter_has_no_say(before.chapters, @chapters, index, @layout.page_length_guess)
  }

  // Repeating a chapter's answer does nothing at all.
  claim if succeeds and is_current and before.holds_answer(index, given) {
    identical(self, before)
      and result is :accepted(shown, refused)
      and shown.size == 0
      and refused.size == 0
  } by {
    same_answer_gives_same_chapters(before, self, index, given)
  }

  // What it does to the waiting turns. They leave the queue from the front, and nothing else moves
  // the anchor.
  claim @has_taken_turns(before)
  claim if before.queue.size == 0 { @anchor == before.anchor }
  claim if @anchor != before.anchor { @spread() is some(shown) and starts_at(shown, @anchor) }

  // Taking some turns now changes neither where they all lead nor which of them are refused.
  claim every fuller: Turner {
    if @agrees_with(fuller) {
      @destination(fuller) == before.destination(fuller)
        and if succeeds and result is :accepted(_, refused) {
          refused + @refusals(fuller) == before.refusals(fuller)
        }
    }
  } by {
    turns_can_wait(before, self, fuller)
  }

  // What it returns.
  claim if succeeds and result is :accepted(shown, refused) {
    @is_full_report(before, shown, refused)
  }

  claim if succeeds and result is :accepted(shown, _) {
    @brings_screen_up_to_date(before, shown)
      and (every each in shown { @is_fit_to_draw(each) })
      and if walks.are_forward(before.queue) { @reads_on(before, index, shown) }
  } by {
    places = @places_reached(before)
    walks.walks_through_neighbors(@chapters, before.anchor, places, @layout.columns, @direction)
  }

  // This comes first, since another opening's request may be for a chapter that this book lacks.
  if request.opening != @opening { return :stale }

  @check_chapter(request.chapter)
  if request.revision != @chapters[request.chapter].revision { return :stale }

  on_screen = @spread()
  answer = Answer { breaks, wide, marks, facing }
  pages = Pagination(@chapters[request.chapter].length, answer, @layout.chapters_open_trailing)
  @chapters[request.chapter] = @chapters[request.chapter].measured(pages)

  var places = List<Place>()
  if spread_at(@chapters, @anchor, @layout.columns, @direction) != on_screen {
    places.push(@anchor)
  }

  Taken { count, reached, refused } = take_turns(@chapters, edit @anchor, @queue, @layout.columns)
  waiting.drop_oldest(edit @queue, edit @forward_count, count)
  places.append(reached)
  :accepted(places.map(place => @measured_spread(place)), refused)
}

// Whether the chapters are as they were in an earlier state, apart from the pages of one.
spec fn Turner.differs_only_in_pages(self, before: Turner, index: Int) -> Bool {
  @chapters.size == before.chapters.size and every at, after in @chapters {
    after.length == before.chapters[at].length
      and after.revision == before.chapters[at].revision
      and (at == index or identical(after, before.chapters[at]))
  }
}

// Whether the turns that have left the queue's front lead from the earlier anchor to this one.
spec fn Turner.has_taken_turns(self, before: Turner) -> Bool {
  walks.has_taken_turns(@chapters, before.anchor, before.queue, @anchor, @queue, @layout.columns)
}

spec fn Turner.turns_taken(self, before: Turner) -> [Turn] {
  require @queue.size <= before.queue.size

  before.queue[..before.queue.size - @queue.size]
}

spec fn Turner.places_reached(self, before: Turner) -> [Place] {
  require @queue.size <= before.queue.size

  walks.places_reached(@chapters, before.anchor, @turns_taken(before), @layout.columns)
}

// `shown` has the reader's own spread if that's new, and then one for each turn that moved.
// `refused` has each turn that met an end of the book.
spec fn Turner.is_full_report(self, before: Turner, shown: [Spread], refused: [Turn]) -> Bool {
  require @queue.size <= before.queue.size and is_in_book(@chapters, before.anchor)

  moves = @places_reached(before)
  is_new = spread_at(@chapters, before.anchor, @layout.columns, @direction) != before.spread()
  @are_spreads_at(shown, if is_new { [before.anchor] + moves } else { moves })
    and refused
      == walks.turns_refused(@chapters, before.anchor, @turns_taken(before), @layout.columns)
}

spec fn Turner.are_spreads_at(self, spreads: [Spread], places: [Place]) -> Bool {
  spreads.size == places.size and every at, place in places {
    is_in_book(@chapters, place)
      and spread_at(@chapters, place, @layout.columns, @direction) == spreads[at]
  }
}

// A caller who draws the last of these spreads, or nothing if there are none, has the right screen.
// The first isn't the one that the reader was already looking at.
spec fn Turner.brings_screen_up_to_date(self, before: Turner, shown: [Spread]) -> Bool {
  @spread() == (shown.last() else before.spread())
    and if shown.first() is some(first) { before.spread() != first }
}

// The spreads follow one another with no gap or repeat. They carry on from the earlier screen too,
// unless it was the reader's own chapter that was measured.
spec fn Turner.reads_on(self, before: Turner, index: Int, shown: [Spread]) -> Bool {
  (every at in 1..shown.size { is_next_spread(@chapters, shown[at - 1], shown[at]) })
    and if index != before.anchor.chapter and shown.size > 0 {
      before.spread() is some(screen) and is_next_spread(@chapters, screen, shown[0])
    }
}

pub spec fn Turner.is_current(self, request: Request) -> Bool {
  request.opening == @opening
    and 0 <= request.chapter < @chapters.size
    and request.revision == @chapters[request.chapter].revision
}

pub spec fn Turner.is_outdated(self, request: Request) -> Bool {
  request.opening != @opening
    or (0 <= request.chapter < @chapters.size
      and request.revision < @chapters[request.chapter].revision)
}

pub spec fn Turner.is_valid_answer(
  self,
  index: Int,
  breaks: [Int],
  wide: [Picture],
  marks: [Mark],
  facing: [FacingRange],
) -> Bool {
  0 <= index < @chapters.size
    and SpecAnswer { breaks, wide, marks, facing }.is_valid(@chapters[index].length)
}

// Whether a chapter's pages are those that an answer describes, in the present layout.
pub spec fn Turner.has_answer(
  self,
  index: Int,
  breaks: [Int],
  wide: [Picture],
  marks: [Mark],
  facing: [FacingRange],
) -> Bool {
  @holds_answer(index, SpecAnswer { breaks, wide, marks, facing })
}

spec fn Turner.holds_answer(self, index: Int, answer: SpecAnswer) -> Bool {
  @chapters.get(index)?.pagination is some(pages)
    and pages.is_measured_as(answer, @layout.chapters_open_trailing)
}

fn Turner.measured_spread(self, place: Place) -> Spread {
  proved require is_in_book(@chapters, place) and @is_measured(place.chapter)

  claim @is_fit_to_draw(result)

  spread_at(@chapters, place, @layout.columns, @direction) else never
}

fn Turner.check_chapter(self, index: Int) fails Problem {
  if not (0 <= index < @chapters.size) { fail :no_such_chapter(index) }
}
