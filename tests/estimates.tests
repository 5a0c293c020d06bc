// Compares the estimated page numbers with the README's rule, in books whose chapters differ far
// more in length than those of model.tests. They have more chapters too, so it also compares which
// one is asked for.

import pageturner { Layout, Place, Turner }

type Digit = Int where 0 <= it <= 9
type Guess = Int where 1 <= it <= 2000

// Round lengths often tie, and these add up to nearly all that an Int can count.
table Scale | unit: Int {
  ones      | 1
  tens      | 10
  hundreds  | 100
  huge      | 100_000_000_000_000_000
}

data Length { digit: Digit, scale: Scale }
type Lengths = List<Length> where 1 <= it.size <= 8

fn Length.offsets(self) -> Int { @digit * @scale.unit }

// `starts` has the first offset of each page, and is empty until the chapter is measured.
data Chapter { length: Int, starts: List<Int> = [] }

type Model { chapters: List<Chapter>, guess: Int, anchor: Place = Place { chapter: 0, offset: 0 } }

// The position in the book at which a chapter starts.
fn Model.start_of(self, index: Int) -> Int { @chapters[..index].sum(each => max(each.length, 1)) }

fn Model.length(self) -> Int { @start_of(@chapters.size) }

fn Model.indexes(self) -> List<Int> { List.filled_by(@chapters.size, index => index) }

fn Model.jump(edit self, position: Int) {
  chapter = @indexes().count(index => @start_of(index) <= position) - 1
  @anchor = Place { chapter, offset: position - @start_of(chapter) }
}

// No turn is ever queued here, so this is just the nearest one that isn't measured.
fn Model.next_chapter(self) -> Int? {
  unmeasured = @indexes().filter(index => @chapters[index].starts.is_empty())
  unmeasured.min_by(index => ((index - @anchor.chapter).abs(), -index))
}

fn Model.is_short(self, chapter: Chapter) -> Bool {
  4 * i128(chapter.length) * @chapters.size < @length()
}

// Counts a chapter's pages up to the one that holds an offset, including that one.
fn Model.pages_to(self, chapter: Chapter, offset: Int) -> Int {
  if not chapter.starts.is_empty() { return chapter.starts.count(start => start <= offset) }

  var full_pages = List<Int>()
  for other in @chapters.filter(each => not @is_short(each)) {
    for page in 1..other.starts.size {
      full_pages.push(other.starts[page] - other.starts[page - 1])
    }
  }

  if full_pages.is_empty() { return offset / @guess + 1 }
  Int(i128(offset) * full_pages.size / full_pages.sum()) + 1
}

fn Model.page_counts(self) -> List<Int> {
  @chapters.map(chapter => @pages_to(chapter, max(chapter.length - 1, 0)))
}

// A u8 picks a chapter. A Digit is so many tenths of the way through the chapter or the book.
type Action = measure(u8, List<Digit>) | set_length(u8, Length) | jump(Digit) | resize(Guess)

test "the page numbers follow the rule for estimates, through any mix of calls" (
  lengths: Lengths,
  guess: Guess,
  actions: List<Action>,
) {
  layout = Layout { page_length_guess: guess }
  var book = Turner(lengths.map(each => each.offsets()), opening: 1, layout)
  var model = Model { chapters: lengths.map(each => Chapter { length: each.offsets() }), guess }
  for action in actions {
    match action {
      :measure(pick, tenths) => {
        index = Int(pick) % lengths.size
        edit chapter = model.chapters[index]
        chapter.starts = [0] + tenths.map(tenth => chapter.length * tenth / 10).sorted()
        chapter.starts.dedup()
        book.supply(book.request(index), chapter.starts)
      }
      :set_length(pick, length) => {
        index = Int(pick) % lengths.size
        model.chapters[index] = Chapter { length: length.offsets() }
        if index == model.anchor.chapter and model.anchor.offset >= length.offsets() {
          model.anchor.offset = max(length.offsets() - 1, 0)
        }

        book.set_length(index, length.offsets())
      }
      :jump(tenth) => {
        position = model.length() / 10 * tenth
        model.jump(position)
        book.jump(book.place_at(position) else panic("it's in the book"))
      }
      :resize(next) => {
        model.guess = next
        for edit chapter in model.chapters { chapter.starts.clear() }
        book.resize(Layout { page_length_guess: next })
      }
    }

    current = model.chapters[model.anchor.chapter]
    expect book.anchor == model.anchor
    expect book.is_waiting() == current.starts.is_empty()
    expect book.next_request()?.chapter == model.next_chapter()

    counts = model.page_counts()
    within = model.pages_to(current, model.anchor.offset)
    expect book.progress().length == model.length()
    expect book.progress().page_count == counts.sum()
    expect book.progress().first_page == counts[..model.anchor.chapter].sum() + within
  }
}
