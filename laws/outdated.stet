// No page is shown that was measured for another size, text or opening.

part of proved

// After a size change or an edit, no page of the chapter is shown until an answer is accepted.
pub fn look_after_change(
  edit book: Turner,
  chapter: Int,
  change: Call,
  later: [Call],
) -> List<Spread> {
  require reflows(change, chapter)

  claim if succeeds {
    every shown in result {
      every page in shown.pages() { page.chapter != chapter }
    }
  }

  _ = make(edit book, change)
  watch(edit book, chapter, later).map(sight => sight.shown)
}

// And that can't be an answer to a request from before the change, however long it takes to come.
pub fn answer_late(
  edit book: Turner,
  chapter: Int,
  change: Call,
  later: [Call],
  answer: Answer,
) -> Supplied {
  require reflows(change, chapter)

  claim if succeeds { result is :stale }

  request = book.request(chapter)
  _ = make(edit book, change)
  for call in later {
    invariant book.is_outdated(request)

    _ = make(edit book, call) catch _ { continue }
  }

  give(edit book, request, answer)
}

pub fn reflows(call: Call, chapter: Int) -> Bool {
  match call {
    :resize(_) => true
    :edit_chapter(index, _) | :set_length(index, _) => index == chapter
    :turn(_) | :jump(_) | :set_direction(_) | :supply(_, _) => false
  }
}

// A book that's just been opened shows no page of a chapter until an answer for it is accepted.
pub fn look_after_opening(
  lengths: [Int],
  opening: Int,
  layout: Layout,
  direction: Direction,
  chapter: Int,
  later: [Call],
) -> List<Spread> {
  claim if succeeds {
    every shown in result {
      every page in shown.pages() { page.chapter != chapter }
    }
  }

  var book = Turner(lengths, opening, layout, direction)
  watch(edit book, chapter, later).map(sight => sight.shown)
}

// And that can't be an answer to a request from an opening with another number, whatever either has
// been through. It never fails, and changes nothing. With no chapter, it's the next request.
pub fn answer_another_opening(
  edit book: Turner,
  other: Turner,
  chapter: Int?,
  answer: Answer,
) -> Supplied? {
  require other.opening != book.opening

  claim succeeds and identical(book, old book)
  claim if succeeds and result is some(supplied) { supplied is :stale }

  request = match chapter {
    some(index) => other.request(index) catch _ { return none }
    none => try other.next_request()
  }

  give(edit book, request, answer)
}
