// Compares the package with a plain model, which keeps every character, lists every spread of the
// book, and finds the reader by searching that list.

import pageturner {
  Direction, Edit, FacingRange, Layout, Mark, Page, Picture, Place, Placement, Request, Spread,
  Supplied, Turn, Turned, Turner,
}

// A glyph that takes up several offsets has `continued` at each but its first.
type Glyph = letter | picture | wide_picture | continued
type Content = List<Glyph> where it.size <= 12
type Contents = List<Content> where 1 <= it.size <= 4
type Length = Int where 0 <= it <= 12
type Capacity = Int where 1 <= it <= 4

data Screen { capacity: Capacity, is_two_up: Bool, opens_trailing: Bool, direction: Direction }

fn Screen.layout(self) -> Layout {
  Layout { columns: if @is_two_up { :two } else { :one }, chapters_open_trailing: @opens_trailing }
}

// A picture has a page to itself, and letters fill a page up to its capacity.
fn pages_of(chapter: Int, glyphs: [Glyph], screen: Screen) -> List<Page> {
  var pages: List<Page> = [Page { chapter, index: 0, start: 0, end: 0 }]
  for offset, glyph in glyphs {
    start = pages[pages.size - 1].start
    fits = offset - start < screen.capacity and glyph == :letter and glyphs[start] == :letter
    if offset > 0 and glyph != :continued and not fits {
      pages.push(Page { chapter, index: pages.size, start: offset, end: offset })
    }

    pages[pages.size - 1].end += 1
  }

  pages
}

// Marks and facing ranges for any chapter. A u8 picks one of its offsets, and a range is then up to
// so many long.
data Wishes { marks: Marks = [], facing: Ranges = [] }
type Marks = List<(u8, Placement)> where it.size <= 4
type Ranges = List<(u8, Capacity)> where it.size <= 6

// An offset that's picked again repeats its first placement, since sides.tests covers the clashes.
fn Wishes.marks_in(self, glyphs: [Glyph]) -> List<Mark> {
  var marks = List<Mark>()
  for (pick, placement) in @marks {
    offset = Int(pick) % max(glyphs.size, 1)
    marks.push(marks.first_where(mark => mark.offset == offset) else Mark { offset, placement })
  }

  marks
}

fn Wishes.facing_in(self, glyphs: [Glyph]) -> List<FacingRange> {
  extent = max(glyphs.size, 1)
  @facing.map(((pick, size)) => {
    start = Int(pick) % extent
    FacingRange { start, end: min(start + size, extent) }
  })
}

fn overlaps(page: Page, start: Int, end: Int) -> Bool {
  page.start < end and start < max(page.end, 1)
}

type Side = leading | trailing | centered | wide

// Places the double-width and marked pages, and then those of the facing ranges that are kept.
fn sides_of(pages: [Page], glyphs: [Glyph], wishes: Wishes) -> List<Side?> {
  marks = wishes.marks_in(glyphs).sorted_by(mark => mark.offset)
  var sides = List<Side?>()
  for page in pages {
    mark = marks.first_where(each => overlaps(page, each.offset, each.offset + 1))
    side = if mark is some(earliest) { Side.from_name(earliest.placement.name) } else { none }
    sides.push(if glyphs.get(page.start) == :wide_picture { Side.wide } else { side })
  }

  for range in wishes.facing_in(glyphs).sorted_by(each => each.start) {
    [first, second] = pages.filter(page => overlaps(page, range.start, range.end)) else continue

    // A kept range's second page is trailing by now, so this covers every way of giving way.
    if sides[first.index] is none | some(:leading)
        and sides[second.index] is none | some(:trailing) {
      sides[first.index] = :leading
      sides[second.index] = :trailing
    }
  }

  sides
}

fn spreads_of(chapter: Int, glyphs: [Glyph], screen: Screen, wishes: Wishes) -> List<Spread> {
  pages = pages_of(chapter, glyphs, screen)
  var sides = sides_of(pages, glyphs, wishes)
  if screen.opens_trailing and sides[0] is none { sides[0] = :trailing }

  var spreads = List<Spread>()
  for page in pages {
    side = sides[page.index]
    if side == :wide {
      spreads.push(:wide(page))
    } else if not screen.is_two_up {
      spreads.push(:single(page))
    } else if side == :centered {
      spreads.push(:centered(page))
    } else if side != :leading and spreads.last() is some(:pair(some(before), none)) {
      spreads[spreads.size - 1] = :pair(before, page)
    } else {
      spreads.push(if side == :trailing { :pair(none, page) } else { :pair(page, none) })
    }
  }

  if screen.direction == :left_to_right { return spreads }
  spreads.map(spread => if spread is :pair(left, right) { :pair(right, left) } else { spread })
}

fn open(contents: [Content], screen: Screen, opening: Int = 0) -> Turner {
  Turner(contents.map(glyphs => glyphs.size), opening, screen.layout(), screen.direction)
}

// A measurement that has been made, and may be supplied much later.
data Answer {
  request: Request,
  breaks: List<Int>,
  wide: List<Picture>,
  wishes: Wishes,
  marks: List<Mark>,
  facing: List<FacingRange>,
}

fn measure(request: Request, glyphs: [Glyph], screen: Screen, wishes: Wishes) -> Answer {
  pages = pages_of(request.chapter, glyphs, screen)
  wide_pages = pages.filter(page => glyphs.get(page.start) == :wide_picture)
  Answer {
    request,
    breaks: pages.map(page => page.start),
    wide: wide_pages.map(page => Picture { start: page.start, end: page.end }),
    wishes,
    marks: wishes.marks_in(glyphs),
    facing: wishes.facing_in(glyphs),
  }
}

fn Answer.give(self, edit book: Turner) -> Supplied {
  book.supply(@request, @breaks, @wide, @marks, @facing)
}

// Answers the next request, if there is one, and returns the spreads that came on screen.
fn serve(edit book: Turner, contents: [Content], screen: Screen, wishes: Wishes) -> List<Spread> {
  request = book.next_request() else return []
  supply(edit book, measure(request, contents[request.chapter], screen, wishes))
}

fn supply(edit book: Turner, answer: Answer) -> List<Spread> {
  supplied = answer.give(edit book)
  :accepted(shown, _) = supplied else panic("it's current")
  shown
}

fn all_pages(contents: [Content], screen: Screen) -> List<Page> {
  var pages = List<Page>()
  for chapter, glyphs in contents { pages.append(pages_of(chapter, glyphs, screen)) }

  pages
}

// A reader who only turns forward, and the spreads that they've been shown.
type Reading {
  contents: [Content],
  screen: Screen,
  wishes: Wishes,
  book: Turner,
  shown: List<Spread> = [],
}

fn Reading.new(contents: [Content], screen: Screen, wishes: Wishes) -> Reading {
  Reading { contents, screen, wishes, book: open(contents, screen) }
}

fn Reading.turn(edit self) {
  if @book.turn(:forward) == :moved { @shown.push(@book.spread() else panic("it moved there")) }
}

fn Reading.serve(edit self) {
  @shown.append(serve(edit @book, @contents, @screen, @wishes))
}

// Answers until the reader isn't waiting. They should then have seen the whole book, in order.
fn Reading.expect_every_page_once(edit self) {
  while @book.is_waiting() { @serve() }
  expect @shown.flat_map(spread => spread.pages()) == all_pages(@contents, @screen)
}

// is_served says for each turn whether one request is answered before it.
test "however slow the measuring, reading on shows every page once" (
  contents: Contents,
  screen: Screen,
  wishes: Wishes,
  is_served: List<Bool>,
) {
  var reading = Reading(contents, screen, wishes)
  for turn in 0..all_pages(contents, screen).size {
    if is_served.get(turn) == true { reading.serve() }
    reading.turn()
  }

  reading.expect_every_page_once()
}

// A u8 picks among the answers that have been measured so far, and may pick one again.
type Overlap = turn | begin_measuring | finish_measuring(u8)

test "however answers overlap or repeat, reading on shows every page once" (
  contents: Contents,
  screen: Screen,
  wishes: Wishes,
  events: List<Overlap>,
) {
  var reading = Reading(contents, screen, wishes), answers = List<Answer>()
  for event in events + List.filled(all_pages(contents, screen).size, Overlap.turn) {
    match event {
      :turn => reading.turn()
      :begin_measuring => if reading.book.next_request() is some(request) {
        answers.push(measure(request, contents[request.chapter], screen, wishes))
      }
      :finish_measuring(pick) => if not answers.is_empty() {
        reading.shown.append(supply(edit reading.book, answers[Int(pick) % answers.size]))
      }
    }
  }

  reading.expect_every_page_once()
}

type Model {
  chapters: List<List<Glyph>>,
  screen: Screen,
  // The wishes in each measured chapter's latest answer.
  measured: Map<Int, Wishes> = Map(),
  anchor: Place = Place { chapter: 0, offset: 0 },
  queue: List<Turn> = [],
}

fn Model.spreads(self) -> List<Spread> {
  var spreads = List<Spread>()
  for chapter, glyphs in @chapters {
    spreads.append(spreads_of(chapter, glyphs, @screen, @measured.get(chapter) else Wishes {}))
  }

  spreads
}

fn start_of(spread: Spread) -> Place {
  Place { chapter: spread.pages()[0].chapter, offset: spread.pages()[0].start }
}

fn Model.spread_number(self) -> Int {
  @spreads().find_last_where(spread => {
    start = start_of(spread)
    start.chapter == @anchor.chapter and start.offset <= @anchor.offset
  }) else panic("every chapter has a spread")
}

fn Model.spread(self) -> Spread? {
  if @measured.has(@anchor.chapter) { @spreads()[@spread_number()] } else { none }
}

// Takes what turns it can, and returns the spreads that they showed and the turns that met a cover.
fn Model.catch_up(edit self) -> (List<Spread>, List<Turn>) {
  var shown = List<Spread>(), refused = List<Turn>()
  spreads = @spreads()
  while @queue.first() is some(turn) and @measured.has(@anchor.chapter) {
    if spreads.get(@spread_number() + if turn == :forward { 1 } else { -1 }) is some(next) {
      if not @measured.has(start_of(next).chapter) { break }
      @anchor = start_of(next)
      shown.push(next)
    } else {
      refused.push(turn)
    }

    _ = @queue.remove(0)
  }

  (shown, refused)
}

fn Model.turn(edit self, turn: Turn) -> Turned {
  beyond = if turn == :back {
    @chapters[@anchor.chapter + 1..]
  } else {
    @chapters[..@anchor.chapter]
  }

  if @spread() is some(shown) and not @queue.has(turn) and 1 <= @queue.size <= beyond.size {
    _ = @queue.pop()
    if @queue.is_empty() { @anchor = start_of(shown) }
    return :taken_back
  }

  @queue.push(turn)
  (shown, _) = @catch_up()
  if not shown.is_empty() { :moved } else if @queue.is_empty() { :at_edge } else { :queued }
}

// The chapter that holds the reader up: their own, or the one that a queued turn leads into.
fn Model.awaited_chapter(self) -> Int? {
  if not @measured.has(@anchor.chapter) { return @anchor.chapter }
  @queue.first().map(turn => @anchor.chapter + if turn == :forward { 1 } else { -1 })
}

fn Model.next_chapter(self) -> Int? {
  if @awaited_chapter() is some(chapter) { return chapter }
  unmeasured = List.filled_by(@chapters.size, at => at).filter(at => not @measured.has(at))
  unmeasured.min_by(at => ((at - @anchor.chapter).abs(), -at))
}

fn Model.set_length(edit self, chapter: Int, length: Int) {
  @chapters[chapter].truncate(length)
  @chapters[chapter].grow_to(length, :letter)
  _ = @measured.swap_remove(chapter)
  if chapter == @anchor.chapter and @anchor.offset >= length { @anchor.offset = max(length - 1, 0) }
}

fn Model.splice(edit self, chapter: Int, start: Int, end: Int, added: [Glyph]) {
  glyphs = copy @chapters[chapter]
  @chapters[chapter] = glyphs[..start] + added + glyphs[end..]
  _ = @measured.swap_remove(chapter)
  if chapter != @anchor.chapter { return }

  is_anchor = List.filled_by(glyphs.size, offset => offset == @anchor.offset)
  spliced = is_anchor[..start] + List.filled(added.size, false) + is_anchor[end..]
  @anchor.offset =
    spliced.find(true) else min(min(@anchor.offset, start + added.size), max(spliced.size - 1, 0))
}

fn pick_place(lengths: [Int], pick: u8, offset: u8) -> Place {
  chapter = Int(pick) % lengths.size
  Place { chapter, offset: Int(offset) % max(lengths[chapter], 1) }
}

// Each number picks among the chapters, offsets or unsupplied answers that there are at the time.
type Action =
  | turn(Turn)
  | jump(u8, u8)
  | resize(Capacity, Bool, Bool)
  | set_direction(Direction)
  | splice(u8, u8, u8, Content)
  | set_length(u8, Length)
  | open(Contents)
  | serve(Wishes)
  | begin_measuring(u8, Wishes)
  | finish_measuring(u8)

test "any mix of calls agrees with the model" (
  contents: Contents,
  screen: Screen,
  actions: List<Action>,
) {
  var book = open(contents, screen)
  var model = Model { chapters: contents.map(glyphs => copy glyphs[..]), screen }
  var answers = List<Answer>(), outdated = List<Request>()
  for step, action in actions {
    match action {
      :turn(turn) => expect book.turn(turn) == model.turn(turn)
      :jump(pick, offset) => {
        model.anchor = pick_place(model.chapters.map(glyphs => glyphs.size), pick, offset)
        model.queue.clear()
        book.jump(model.anchor)
      }
      :resize(capacity, is_two_up, opens_trailing) => {
        model.screen = Screen { ..model.screen, capacity, is_two_up, opens_trailing }
        model.measured = Map()
        outdated.append(answers.map(answer => answer.request))
        book.resize(model.screen.layout())
      }
      :set_direction(direction) => {
        model.screen.direction = direction
        book.set_direction(direction)
      }
      :splice(pick, a, b, added) => {
        chapter = Int(pick) % model.chapters.size
        ends = [a, b].map(end => Int(end) % (model.chapters[chapter].size + 1)).sorted()
        model.splice(chapter, ends[0], ends[1], added)
        outdated.append(answers.map(answer => answer.request).filter(r => r.chapter == chapter))
        book.edit_chapter(chapter, Edit { start: ends[0], end: ends[1], inserted: added.size })
      }
      :set_length(pick, length) => {
        chapter = Int(pick) % model.chapters.size
        model.set_length(chapter, length)
        outdated.append(answers.map(answer => answer.request).filter(r => r.chapter == chapter))
        book.set_length(chapter, length)
      }
      :open(next) => {
        model = Model { chapters: next.map(glyphs => copy glyphs[..]), screen: model.screen }
        outdated.append(answers.map(answer => answer.request))
        book = open(next, model.screen, opening: step + 1)
      }
      :serve(wishes) => if book.next_request() is some(request) {
        answer = measure(request, model.chapters[request.chapter], model.screen, wishes)
        supply_both(edit book, edit model, answer)
      }
      :begin_measuring(pick, wishes) => {
        chapter = Int(pick) % model.chapters.size
        answers.push(measure(book.request(chapter), model.chapters[chapter], model.screen, wishes))
      }
      :finish_measuring(pick) => if not answers.is_empty() {
        answer = answers.remove(Int(pick) % answers.size)
        if outdated.has(answer.request) {
          expect answer.give(edit book) == :stale
        } else {
          supply_both(edit book, edit model, answer)
        }
      }
    }

    expect_same(book, model)
  }
}

// A u8 picks a chapter.
type Browsing = turn(Turn) | turn_twice(Turn) | answer(u8)

// "any mix of calls agrees with the model" seldom has several turns waiting, and this mostly does.
test "turns both ways agree with the model, and end and are refused as in a measured book" (
  contents: Contents,
  screen: Screen,
  wishes: Wishes,
  start: (u8, u8),
  events: List<Browsing>,
) {
  var book = open(contents, screen), measured = open(contents, screen)
  var model = Model { chapters: contents.map(glyphs => copy glyphs[..]), screen }
  answers =
    List.filled_by(contents.size, at => measure(book.request(at), contents[at], screen, wishes))
  for answer in answers { _ = answer.give(edit measured) }

  model.anchor = pick_place(contents.map(glyphs => glyphs.size), start.0, start.1)
  book.jump(model.anchor)
  measured.jump(model.anchor)

  var reported = List<Turn>(), refused = List<Turn>()
  for event in events {
    match event {
      :turn(turn) | :turn_twice(turn) => for _ in 0..(if event is :turn(_) { 1 } else { 2 }) {
        turned = book.turn(turn)
        expect turned == model.turn(turn)
        if turned == :at_edge { reported.push(turn) }
        if measured.turn(turn) == :at_edge { refused.push(turn) }
      }
      :answer(pick) => {
        reported.append(supply_both(edit book, edit model, answers[Int(pick) % answers.size]))
      }
    }

    expect_same(book, model)
    if book.queue.is_empty() {
      expect book.anchor == measured.anchor and reported == refused
    }
  }

  for answer in answers { reported.append(supply_both(edit book, edit model, answer)) }
  expect book.anchor == measured.anchor and reported == refused
}

// No other chapter is ever measured. Each has a page at least, so the turns can't be refused.
test "a reader can always turn back to their spread, however long the other chapters take" (
  contents: Contents,
  screen: Screen,
  wishes: Wishes,
  chapter: u8,
  offset: u8,
) {
  var book = open(contents, screen)
  book.jump(pick_place(contents.map(glyphs => glyphs.size), chapter, offset))
  [shown] = serve(edit book, contents, screen, wishes) else panic("it's the reader's own chapter")
  (away, home, beyond) = each(
    (Turn.forward, Turn.back, contents.size - 1 - book.anchor.chapter),
    (Turn.back, Turn.forward, book.anchor.chapter),
  )

  for count in 1..=beyond {
    for turn in List.filled(count, away) + List.filled(count, home) { book.turn(turn) }
    expect not book.is_waiting() and book.spread() == shown
  }
}

// "any mix of calls agrees with the model" and "turns both ways agree with the model" seldom read a
// chapter through, and this always does.
test "a chapter's spreads are those of the model" (
  glyphs: Content,
  screen: Screen,
  wishes: Wishes,
) {
  var book = open([glyphs], screen)
  var shown = serve(edit book, [glyphs], screen, wishes)
  while book.turn(:forward) == :moved { shown.push(book.spread() else panic("it moved there")) }
  expect shown == spreads_of(0, glyphs, screen, wishes)
}

// Returns the turns that the answer refused.
fn supply_both(edit book: Turner, edit model: Model, answer: Answer) -> ignorable List<Turn> {
  before = model.spread()
  model.measured[answer.request.chapter] = answer.wishes
  var shown = List<Spread>()
  if model.spread() is some(spread) and before != spread { shown.push(spread) }
  (passed, refused) = model.catch_up()
  expect answer.give(edit book) == :accepted(shown + passed, refused)
  refused
}

fn expect_same(book: Turner, model: Model) {
  expect book.anchor == model.anchor and book.queue == model.queue
  expect book.spread() == model.spread()
  expect book.layout == model.screen.layout() and book.direction == model.screen.direction
  expect book.chapter_count() == model.chapters.size
  expect book.is_waiting() == (model.awaited_chapter() is not none)
  expect book.next_request()?.chapter == model.next_chapter()

  progress = book.progress()
  expect book.place_at(progress.position) == model.anchor
  expect progress.is_exact == (model.measured.size == model.chapters.size)
  if progress.is_exact and model.spread() is some(spread) {
    pages = model.spreads().flat_map(each => each.pages())
    expect progress.page_count == pages.size
    expect pages[progress.first_page - 1..progress.last_page] == spread.pages()
  }
}
