// Which side each page is drawn on, and where the blanks are.

part of proved

// Whatever calls follow an answer, its chapter's pages are where its marks and facing ranges say,
// it opens on the side that the layout says, and it has no other blanks than those call for. That
// lasts until the chapter's next answer is accepted, and then holds of that one.
pub fn look_at_sides(
  edit book: Turner,
  request: Request,
  answer: Answer,
  later: [Call],
) -> List<Sight> {
  claim if succeeds {
    every sight in result {
      is_as_wished(sight.book, request.chapter, answer, sight.shown)
    }
  }

  seen = watch_answer(edit book, request, answer, later)
  prove every sight in seen {
    is_as_wished(sight.book, request.chapter, answer, sight.shown)
  } by {
    answer_places_pages(sight.book, request.chapter, answer, sight.shown)
  }

  seen
}

// What decides where a chapter's pages are drawn.
spec data Rules { wishes: [Wish], opens_trailing: Bool, direction: Direction }

spec fn rules_for(book: Turner, chapter: Int, answer: Answer) -> Rules {
  Rules {
    wishes: wishes_of(book.page_starts(chapter), answer.as_spec()),
    opens_trailing: book.layout.chapters_open_trailing,
    direction: book.direction,
  }
}

spec fn Rules.half(self, index: Int) -> Half? { half_of(@wishes, @opens_trailing, index) }

spec fn Rules.leading(self, shown: Spread) -> Page? { leading_page(shown, @direction) }

spec fn Rules.trailing(self, shown: Spread) -> Page? { trailing_page(shown, @direction) }

spec fn is_as_wished(book: Turner, chapter: Int, answer: Answer, shown: Spread) -> Bool {
  if book.layout.columns == :one { return shown is :single(_) | :wide(_) }
  rules = rules_for(book, chapter, answer)
  every page in shown.pages() {
    if page.chapter == chapter { is_well_placed(shown, page, answer, rules) }
  }
}

spec fn is_well_placed(shown: Spread, page: Page, answer: Answer, rules: Rules) -> Bool {
  is_as_marked(shown, page, answer, rules)
    and is_with_its_partner(shown, page, rules)
    and opens_as_set(shown, page, rules)
    and has_only_needed_blank(shown, page, rules)
}

// A page with no picture is where its earliest mark says, and isn't centered unless it's marked.
spec fn is_as_marked(shown: Spread, page: Page, answer: Answer, rules: Rules) -> Bool {
  if any picture in answer.wide { has_offset(page, picture.start) } { return shown == :wide(page) }
  if every mark in answer.marks { not has_offset(page, mark.offset) } {
    return shown is :pair(_, _)
  }

  every mark in answer.marks {
    is_earliest = every other in answer.marks {
      mark.offset <= other.offset or not has_offset(page, other.offset)
    }

    if has_offset(page, mark.offset) and is_earliest {
      match mark.placement {
        :leading => rules.leading(shown) == page
        :trailing => rules.trailing(shown) == page
        :centered => shown == :centered(page)
      }
    }
  }
}

// Neither page of a facing range that's kept is ever seen without the other.
spec fn is_with_its_partner(shown: Spread, page: Page, rules: Rules) -> Bool {
  (if is_kept(rules.wishes, page.index) { has_page(shown, page.chapter, page.index + 1) })
    and if is_kept(rules.wishes, page.index - 1) { has_page(shown, page.chapter, page.index - 1) }
}

spec fn has_page(shown: Spread, chapter: Int, index: Int) -> Bool {
  any page in shown.pages() { page.chapter == chapter and page.index == index }
}

// If nothing in its answer places a chapter's first page, the layout does. It's then on the
// trailing side and faces a blank if chapters open that way, and is otherwise on the leading side.
spec fn opens_as_set(shown: Spread, page: Page, rules: Rules) -> Bool {
  wish = rules.wishes.get(page.index) else return false
  if page.index > 0 or wish.is_wide or wish.placement is not none or is_kept(rules.wishes, 0) {
    return true
  }

  if rules.opens_trailing {
    rules.trailing(shown) == page and rules.leading(shown) is none
  } else {
    rules.leading(shown) == page
  }
}

// A blank after a page means that the next one, if the chapter has one, can't be put there. A blank
// before a page means that it opens a chapter while those open trailing, or else that it's marked
// trailing, and has no leading page to go beside.
spec fn has_only_needed_blank(shown: Spread, page: Page, rules: Rules) -> Bool {
  if shown is not :pair(_, _) { return true }
  if rules.leading(shown) is none {
    if page.index == 0 and rules.opens_trailing { return true }
    return rules.wishes.get(page.index)?.placement == :trailing
      and rules.half(page.index - 1) != :first
  }

  if rules.trailing(shown) is none and rules.wishes.get(page.index + 1) is some(next) {
    next.is_wide
      or next.placement is some(:leading | :centered)
      or is_kept(rules.wishes, page.index + 1)
  }
}

// The rest of this file is the proof.

proof fn answer_places_pages(book: Turner, chapter: Int, answer: Answer, shown: Spread) {
  require Sight { book, shown }.is_drawn_from(chapter, answer)

  claim is_as_wished(book, chapter, answer, shown)

  if book.layout.columns == :one { return }
  rules = rules_for(book, chapter, answer)
  prove every page in shown.pages() {
    if page.chapter == chapter { is_well_placed(shown, page, answer, rules) }
  } by {
    if page.chapter == chapter {
      prove follows_rules(shown, page, rules)
      rules_keep_partners(shown, page, rules)
      rules_follow_marks(shown, page, book.page_starts(chapter), answer, rules)
    }
  }
}

// A page is in the half that the rules give it, and faces its neighbor if that has the other half.
spec fn follows_rules(shown: Spread, page: Page, rules: Rules) -> Bool {
  half = rules.half(page.index) else return false
  match half {
    :first => rules.leading(shown) == page
      and if rules.trailing(shown) is some(next) {
        next.chapter == page.chapter and next.index == page.index + 1
      } else {
        rules.half(page.index + 1) != :second
      }
    :second => rules.trailing(shown) == page
      and if rules.leading(shown) is some(before) {
        before.chapter == page.chapter and before.index == page.index - 1
      } else {
        rules.half(page.index - 1) != :first
      }
    :both => shown == :wide(page)
    :middle => shown == :centered(page)
  }
}

proof fn rules_keep_partners(shown: Spread, page: Page, rules: Rules) {
  require follows_rules(shown, page, rules)

  claim is_with_its_partner(shown, page, rules)
  claim has_only_needed_blank(shown, page, rules)
}

proof fn rules_follow_marks(
  shown: Spread,
  page: Page,
  starts: [Int],
  answer: Answer,
  rules: Rules,
) {
  require rules.wishes == wishes_of(starts, answer.as_spec()) and follows_rules(shown, page, rules)
  require every picture in answer.wide {
    has_offset(page, picture.start) == holds(starts, page.index, picture.start)
  }

  require every mark in answer.marks {
    has_offset(page, mark.offset) == holds(starts, page.index, mark.offset)
  }

  require are_consistent(answer.marks)

  claim is_as_marked(shown, page, answer, rules)
}
