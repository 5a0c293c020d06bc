// A chapter is cut at just its breaks, and a double-width picture is never split.

part of proved

// Whatever calls follow an answer, its chapter's pages are cut at just its breaks, and a page with
// any offset of a double-width picture has them all, and is the whole of its spread. That lasts
// until the chapter's next answer is accepted, and then holds of that one.
pub fn look_at_pictures(
  edit book: Turner,
  request: Request,
  answer: Answer,
  later: [Call],
) -> List<Spread> {
  claim if succeeds {
    every shown in result { keeps_pictures_whole(shown, request.chapter, answer.wide) }
  }

  claim if succeeds {
    every shown in result {
      every page in shown.pages() {
        page.chapter != request.chapter or is_cut_at(page, answer.breaks)
      }
    }
  }

  seen = watch_answer(edit book, request, answer, later)
  prove every sight in seen {
    keeps_pictures_whole(sight.shown, request.chapter, answer.wide)
      and every page in sight.shown.pages() {
        page.chapter != request.chapter or is_cut_at(page, answer.breaks)
      }
  } by {
    answer_keeps_pictures_whole(sight, request.chapter, answer)
  }

  seen.map(sight => sight.shown)
}

// No page starts inside a picture, so the page that it starts on is the only one that it touches.
proof fn answer_keeps_pictures_whole(sight: Sight, chapter: Int, answer: Answer) {
  require sight.is_drawn_from(chapter, answer)

  claim keeps_pictures_whole(sight.shown, chapter, answer.wide)
  claim every page in sight.shown.pages() {
    page.chapter != chapter or is_cut_at(page, answer.breaks)
  }
}

spec fn is_cut_at(page: Page, breaks: [Int]) -> Bool {
  (page.start == 0 or breaks.has(page.start))
    and every offset in breaks { not (page.start < offset < page.end) }
}

spec fn keeps_pictures_whole(shown: Spread, chapter: Int, wide: [Picture]) -> Bool {
  every page in shown.pages() {
    end = offsets_end(page)
    every picture in wide {
      if page.chapter == chapter and page.start < picture.end and picture.start < end {
        page.start <= picture.start and picture.end <= end and shown == :wide(page)
      }
    }
  }
}
