// Compares the package with a plain model, which keeps every character, lists every spread of the
// book, and finds the reader by searching that list.

import pageturner { Direction, Edit, Layout, Page, Picture, Place, Request, Spread, Turn, Turner }

// A glyph that takes up several offsets has `continued` at each but its first.
type Glyph = letter | picture | wide_picture | continued
type Content = List<Glyph> where it.size <= 12
type Contents = List<Content> where 1 <= it.size <= 4
type Length = Int where 0 <= it <= 12
type Capacity = Int where 1 <= it <= 4

data Screen { capacity: Capacity, is_two_up: Bool, direction: Direction }

fn Screen.layout(self) -> Layout {
  Layout { columns: if @is_two_up { :two } else { :one } }
}

// A picture has a page to itself, and letters fill a page up to its capacity.
fn pages_of(chapter: Int, glyphs: [Glyph], screen: Screen) -> List<Page> {
  var pages: List<Page> = [Page { chapter, index: 0, start: 0, end: 0 }]
  for offset, glyph in glyphs {
    start = pages[pages.size - 1].start
    fits = offset - start < screen.capacity and glyph == :letter and glyphs[start] == :letter
    if offset > 0 and glyph != :continued and not fits {
      pages.push(Page { chapter, index: pages.size, start: offset, end: offset })
    }

    pages[pages.size - 1].end += 1
  }

  pages
}

fn spreads_of(chapter: Int, glyphs: [Glyph], screen: Screen) -> List<Spread> {
  var left = Deque.of(pages_of(chapter, glyphs, screen)), spreads = List<Spread>()
  while left.pop_front() is some(page) {
    if glyphs.get(page.start) == :wide_picture {
      spreads.push(:wide(page))
    } else if not screen.is_two_up {
      spreads.push(:single(page))
    } else {
      has_partner = left.first() is some(next) and glyphs[next.start] != :wide_picture
      partner = if has_partner { left.pop_front() } else { none }
      spreads.push(match screen.direction {
        :left_to_right => :pair(page, partner)
        :right_to_left => :pair(partner, page)
      })
    }
  }

  spreads
}

fn open(contents: [Content], screen: Screen, opening: Int = 0) -> Turner {
  Turner(contents.map(glyphs => glyphs.size), opening, screen.layout(), screen.direction)
}

// A measurement that has been made, and may be supplied much later.
data Answer { request: Request, breaks: List<Int>, wide: List<Picture> }

fn measure(request: Request, glyphs: [Glyph], screen: Screen) -> Answer {
  pages = pages_of(request.chapter, glyphs, screen)
  wide_pages = pages.filter(page => glyphs.get(page.start) == :wide_picture)
  Answer {
    request,
    breaks: pages.map(page => page.start),
    wide: wide_pages.map(page => Picture { start: page.start, end: page.end }),
  }
}

// Answers the next request, if there is one, and returns the spreads that came on screen.
fn serve(edit book: Turner, contents: [Content], screen: Screen) -> List<Spread> {
  request = book.next_request() else return []
  supply(edit book, measure(request, contents[request.chapter], screen))
}

fn supply(edit book: Turner, answer: Answer) -> List<Spread> {
  supplied = book.supply(answer.request, answer.breaks, answer.wide)
  :accepted(shown) = supplied else panic("it's current")
  shown
}

// is_served says for each turn whether one request is answered before it.
test "however slow the measuring, reading on shows every page once" (
  contents: Contents,
  screen: Screen,
  is_served: List<Bool>,
) {
  var pages = List<Page>()
  for chapter, glyphs in contents { pages.append(pages_of(chapter, glyphs, screen)) }

  var book = open(contents, screen), shown = List<Spread>()
  for turn in 0..pages.size {
    if is_served.get(turn) == true { shown.append(serve(edit book, contents, screen)) }
    if book.turn(:forward) == :moved { shown.push(book.spread() else panic("it moved there")) }
  }

  while book.is_waiting() { shown.append(serve(edit book, contents, screen)) }
  expect shown.flat_map(spread => spread.pages()) == pages
}

// A u8 picks among the answers that have been measured so far, and may pick one again.
type Overlap = turn | begin_measuring | finish_measuring(u8)

test "however answers overlap or repeat, reading on shows every page once" (
  contents: Contents,
  screen: Screen,
  events: List<Overlap>,
) {
  var pages = List<Page>()
  for chapter, glyphs in contents { pages.append(pages_of(chapter, glyphs, screen)) }

  var book = open(contents, screen), answers = List<Answer>(), shown = List<Spread>()
  for event in events + List.filled(pages.size, Overlap.turn) {
    match event {
      :turn => if book.turn(:forward) == :moved {
        shown.push(book.spread() else panic("it moved there"))
      }
      :begin_measuring => if book.next_request() is some(request) {
        answers.push(measure(request, contents[request.chapter], screen))
      }
      :finish_measuring(pick) => if not answers.is_empty() {
        shown.append(supply(edit book, answers[Int(pick) % answers.size]))
      }
    }
  }

  while book.is_waiting() { shown.append(serve(edit book, contents, screen)) }
  expect shown.flat_map(spread => spread.pages()) == pages
}

type Model {
  chapters: List<List<Glyph>>,
  screen: Screen,
  measured: Set<Int> = Set(),
  anchor: Place = Place { chapter: 0, offset: 0 },
  queue: List<Turn> = [],
}

fn Model.spreads(self) -> List<Spread> {
  var spreads = List<Spread>()
  for chapter, glyphs in @chapters { spreads.append(spreads_of(chapter, glyphs, @screen)) }
  spreads
}

fn start_of(spread: Spread) -> Place {
  Place { chapter: spread.pages()[0].chapter, offset: spread.pages()[0].start }
}

fn Model.spread_number(self) -> Int {
  @spreads().find_last_where(spread => {
    start = start_of(spread)
    start.chapter == @anchor.chapter and start.offset <= @anchor.offset
  }) else panic("every chapter has a spread")
}

fn Model.spread(self) -> Spread? {
  if @measured.has(@anchor.chapter) { @spreads()[@spread_number()] } else { none }
}

// Takes what turns it can, and returns the spreads that they showed.
fn Model.catch_up(edit self) -> List<Spread> {
  var shown = List<Spread>()
  spreads = @spreads()
  while @queue.first() is some(turn) and @measured.has(@anchor.chapter) {
    if spreads.get(@spread_number() + if turn == :forward { 1 } else { -1 }) is some(next) {
      if not @measured.has(start_of(next).chapter) { break }
      @anchor = start_of(next)
      shown.push(next)
    }

    _ = @queue.remove(0)
  }

  shown
}

// The chapter that holds the reader up: their own, or the one that a queued turn leads into.
fn Model.awaited_chapter(self) -> Int? {
  if not @measured.has(@anchor.chapter) { return @anchor.chapter }
  @queue.first().map(turn => @anchor.chapter + if turn == :forward { 1 } else { -1 })
}

fn Model.next_chapter(self) -> Int? {
  if @awaited_chapter() is some(chapter) { return chapter }
  unmeasured = List.filled_by(@chapters.size, at => at).filter(at => not @measured.has(at))
  unmeasured.min_by(at => ((at - @anchor.chapter).abs(), -at))
}

fn Model.set_length(edit self, chapter: Int, length: Int) {
  @chapters[chapter].truncate(length)
  @chapters[chapter].grow_to(length, :letter)
  _ = @measured.swap_remove(chapter)
  if chapter == @anchor.chapter and @anchor.offset >= length { @anchor.offset = max(length - 1, 0) }
}

fn Model.splice(edit self, chapter: Int, start: Int, end: Int, added: [Glyph]) {
  glyphs = copy @chapters[chapter]
  @chapters[chapter] = glyphs[..start] + added + glyphs[end..]
  _ = @measured.swap_remove(chapter)
  if chapter != @anchor.chapter { return }

  marks = List.filled_by(glyphs.size, offset => offset == @anchor.offset)
  spliced = marks[..start] + List.filled(added.size, false) + marks[end..]
  @anchor.offset = spliced.find(true) else min(start, max(spliced.size - 1, 0))
}

// Each number picks among the chapters, offsets or unsupplied answers that there are at the time.
type Action =
  | turn(Turn)
  | jump(u8, u8)
  | resize(Capacity, Bool)
  | set_direction(Direction)
  | splice(u8, u8, u8, Content)
  | set_length(u8, Length)
  | open(Contents)
  | serve
  | begin_measuring(u8)
  | finish_measuring(u8)

test "any mix of calls agrees with the model" (
  contents: Contents,
  screen: Screen,
  actions: List<Action>,
) {
  var book = open(contents, screen)
  var model = Model { chapters: contents.map(glyphs => copy glyphs[..]), screen }
  var answers = List<Answer>(), outdated = List<Request>()
  for step, action in actions {
    match action {
      :turn(turn) => {
        model.queue.push(turn)
        has_moved = not model.catch_up().is_empty()
        expect book.turn(turn)
          == if has_moved { :moved } else if model.queue.is_empty() { :at_edge } else { :queued }
      }
      :jump(pick, offset) => {
        chapter = Int(pick) % model.chapters.size
        model.anchor = Place { chapter, offset: Int(offset) % max(model.chapters[chapter].size, 1) }
        model.queue.clear()
        book.jump(model.anchor)
      }
      :resize(capacity, is_two_up) => {
        model.screen = Screen { ..model.screen, capacity, is_two_up }
        model.measured = Set()
        outdated.append(answers.map(answer => answer.request))
        book.resize(model.screen.layout())
      }
      :set_direction(direction) => {
        model.screen.direction = direction
        book.set_direction(direction)
      }
      :splice(pick, a, b, added) => {
        chapter = Int(pick) % model.chapters.size
        ends = [a, b].map(end => Int(end) % (model.chapters[chapter].size + 1)).sorted()
        model.splice(chapter, ends[0], ends[1], added)
        outdated.append(answers.map(answer => answer.request).filter(r => r.chapter == chapter))
        book.edit_chapter(chapter, Edit { start: ends[0], end: ends[1], inserted: added.size })
      }
      :set_length(pick, length) => {
        chapter = Int(pick) % model.chapters.size
        model.set_length(chapter, length)
        outdated.append(answers.map(answer => answer.request).filter(r => r.chapter == chapter))
        book.set_length(chapter, length)
      }
      :open(next) => {
        model = Model { chapters: next.map(glyphs => copy glyphs[..]), screen: model.screen }
        outdated.append(answers.map(answer => answer.request))
        book = open(next, model.screen, opening: step + 1)
      }
      :serve => if book.next_request() is some(request) {
        answer = measure(request, model.chapters[request.chapter], model.screen)
        supply_both(edit book, edit model, answer)
      }
      :begin_measuring(pick) => {
        chapter = Int(pick) % model.chapters.size
        answers.push(measure(book.request(chapter), model.chapters[chapter], model.screen))
      }
      :finish_measuring(pick) => if not answers.is_empty() {
        answer = answers.remove(Int(pick) % answers.size)
        if outdated.has(answer.request) {
          expect book.supply(answer.request, answer.breaks, answer.wide) == :stale
        } else {
          supply_both(edit book, edit model, answer)
        }
      }
    }

    expect_same(book, model)
  }
}

fn supply_both(edit book: Turner, edit model: Model, answer: Answer) {
  was_blank = model.spread() is none
  model.measured.add(answer.request.chapter)
  var shown = List<Spread>()
  if was_blank and model.spread() is some(spread) { shown.push(spread) }
  shown.append(model.catch_up())
  expect book.supply(answer.request, answer.breaks, answer.wide) == :accepted(shown)
}

fn expect_same(book: Turner, model: Model) {
  expect book.anchor == model.anchor and book.queue == model.queue
  expect book.spread() == model.spread()
  expect book.layout == model.screen.layout() and book.direction == model.screen.direction
  expect book.chapter_count() == model.chapters.size
  expect book.is_waiting() == (model.awaited_chapter() is not none)
  expect book.next_request()?.chapter == model.next_chapter()

  progress = book.progress()
  expect book.place_at(progress.position) == model.anchor
  expect progress.is_exact == (model.measured.size == model.chapters.size)
  if progress.is_exact and model.spread() is some(spread) {
    pages = model.spreads().flat_map(each => each.pages())
    expect progress.page_count == pages.size
    expect pages[progress.first_page - 1..progress.last_page] == spread.pages()
  }
}
