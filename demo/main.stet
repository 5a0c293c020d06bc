// A reader for a terminal. It acts out a short session, and prints the screen after each event.

import pageturner { Layout, Mark, Page, Picture, Place, Spread, Turner }

// A double-width picture takes one offset in the text, like any other character.
const picture = "#"

const cover = Place { chapter: 0, offset: 0 }

const chapters: List<Text> = [
  "THE LEMON FERRY",
  "The ferry left at dawn with one passenger, a goat and eleven crates of lemons. By noon the "
    + "fog had swallowed both shores, and the pilot was steering by the smell of the bakery.",
  "The passenger unfolded a map. # It showed an island that nobody had ever mentioned, and the "
    + "goat ate that part first.",
]

// How many characters fit on a line, and how many lines on a page.
data PageSize { width: Int, height: Int }

// Returns the offset at which each line starts. A picture has a line to itself.
fn line_starts(text: Str, width: Int) -> List<Int> {
  var starts: List<Int> = [0], offset = 0, follows_picture = false
  for word in text.split(' ') {
    used = offset - starts[starts.size - 1]
    if used > 0 and (used + word.size > width or word == picture or follows_picture) {
      starts.push(offset)
    }

    follows_picture = word == picture
    offset += word.size + 1
  }

  starts
}

// This is the caller's half of the work: finding a chapter's page breaks and its wide pictures.
fn measure(text: Str, size: PageSize) -> (List<Int>, List<Picture>) {
  var breaks = List<Int>(), wide = List<Picture>(), room = 0
  for start in line_starts(text, size.width) {
    is_picture = text[start..].starts_with(picture)
    if room == 0 or is_picture {
      breaks.push(start)
      room = size.height
    }

    if is_picture { wide.push(Picture { start, end: start + picture.size }) }
    room = if is_picture { 0 } else { room - 1 }
  }

  (breaks, wide)
}

// Measures only what the reader is waiting for. An app would answer the other requests when idle.
fn catch_up(edit book: Turner, size: PageSize) {
  while book.is_waiting() and book.next_request() is some(request) {
    (breaks, wide) = measure(chapters[request.chapter], size)
    var marks = List<Mark>()
    if request.chapter == cover.chapter {
      marks.push(Mark { offset: cover.offset, placement: :centered })
    }

    book.supply(request, breaks, wide, marks)
  }
}

// Returns one row of a page, with its margins. A missing page is blank.
fn row_of(shown: Page?, row: Int, size: PageSize) -> Text {
  page = shown else return " ".repeat(size.width + 2)
  text = chapters[page.chapter][page.start..page.end]
  starts = line_starts(text.trim_end(), size.width)
  line = text[(starts.get(row) else text.size)..(starts.get(row + 1) else text.size)]
  " {line.trim_end().pad_end(size.width)} "
}

fn draw(spread: Spread, size: PageSize) {
  for row in 0..size.height {
    Console.print(match spread {
      :single(page) => "|{row_of(page, row, size)}|"
      :pair(left, right) => "|{row_of(left, row, size)}|{row_of(right, row, size)}|"
      :centered(page) => "{" ".repeat(size.width / 2 + 1)}|{row_of(page, row, size)}|"
      :wide(_) => "|{"~".repeat(2 * size.width + 5)}|"
    })
  }
}

fn show(event: Str, edit book: Turner, size: PageSize) {
  catch_up(edit book, size)
  progress = book.progress()
  about = if progress.is_exact { "" } else { "about " }
  percent = (progress.fraction() * 100.0).to_fixed(0)
  Console.print("{event}: page {progress.first_page} of {about}{progress.page_count}, {percent}%")
  if book.spread() is some(spread) { draw(spread, size) }
  Console.print("")
}

fn main() {
  portrait = PageSize { width: 26, height: 3 }
  var book = Turner(chapters.map(text => text.size), opening: 1)
  show("Open", edit book, portrait)
  for _ in 0..2 {
    book.turn(:forward)
    show("Turn", edit book, portrait)
  }

  landscape = PageSize { width: 18, height: 3 }
  book.resize(Layout { columns: :two })
  show("Rotate", edit book, landscape)
  book.set_direction(:right_to_left)
  show("Read right to left", edit book, landscape)
  book.set_direction(:left_to_right)

  book.jump(cover)
  show("Go to the cover", edit book, landscape)
  while book.turn(:forward) != :at_edge { show("Turn", edit book, landscape) }
}
