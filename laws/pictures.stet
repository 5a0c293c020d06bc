// A chapter is cut at just its breaks, and a double-width picture is never split.

part of proved

// Whatever calls follow an answer, its chapter's pages are cut at just its breaks, and a page with
// any offset of a double-width picture has them all, and is the whole of its spread. That lasts
// until the chapter's next answer is accepted, and then holds of that one.
pub fn look_at_pictures(
  edit book: Turner,
  request: Request,
  answer: Answer,
  later: [Call],
) -> List<Spread> {
  claim if succeeds {
    every shown in result { keeps_pictures_whole(shown, request.chapter, answer.wide) }
  }

  claim if succeeds {
    every shown in result {
      every page in shown.pages() {
        page.chapter != request.chapter or is_cut_at(page, answer.breaks)
      }
    }
  }

  :accepted(handed, _) = give(edit book, request, answer) else return []
  spec answered = book
  screens = handed + watch(edit book, request.chapter, later)
  prove every shown in screens {
    keeps_pictures_whole(shown, request.chapter, answer.wide) and every page in shown.pages() {
      page.chapter != request.chapter or is_cut_at(page, answer.breaks)
    }
  } by {
    answer_keeps_pictures_whole(answered, request.chapter, answer, shown)
  }

  screens
}

// No page starts inside a picture, so the page that it starts on is the only one that it touches.
proof fn answer_keeps_pictures_whole(book: Turner, chapter: Int, answer: Answer, shown: Spread) {
  require is_held(book, chapter, answer) and is_valid(book, chapter, answer)
  require every page in shown.pages() {
    page.chapter != chapter or book.is_as_measured(shown, page)
  }

  claim keeps_pictures_whole(shown, chapter, answer.wide)
  claim every page in shown.pages() { page.chapter != chapter or is_cut_at(page, answer.breaks) }
}

spec fn is_cut_at(page: Page, breaks: [Int]) -> Bool {
  (page.start == 0 or breaks.has(page.start))
    and every offset in breaks { not (page.start < offset < page.end) }
}

spec fn keeps_pictures_whole(shown: Spread, chapter: Int, wide: [Picture]) -> Bool {
  every page in shown.pages() {
    end = offsets_end(page)
    every picture in wide {
      if page.chapter == chapter and page.start < picture.end and picture.start < end {
        page.start <= picture.start and picture.end <= end and shown == :wide(page)
      }
    }
  }
}
