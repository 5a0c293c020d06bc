// Lemmas for the claims of `Turner.supply`. Each compares a Turner before and after that call.

part of pageturner

proof fn turns_can_wait(before: Turner, after: Turner, fuller: Turner) {
  require after.has_taken_turns(before) and after.agrees_with(fuller)
  require after.layout == before.layout

  spec taken = after.turns_taken(before)
  spec refused = walks.turns_refused(after.chapters, before.anchor, taken, after.layout.columns)

  claim after.destination(fuller) == before.destination(fuller)
  claim refused + after.refusals(fuller) == before.refusals(fuller)

  walks.turns_can_wait(
    after.chapters, fuller.chapters, before.anchor, before.queue, after.anchor, after.queue,
    after.layout.columns,
  )
}

proof fn same_answer_gives_same_chapters(
  before: Turner,
  after: Turner,
  index: Int,
  answer: SpecAnswer,
) {
  require after.differs_only_in_pages(before, index) and after.layout == before.layout
  require before.holds_answer(index, answer) and after.holds_answer(index, answer)

  claim identical(after.chapters, before.chapters)

  // Only this chapter could differ, and the answer decides all of its pages.
  if before.chapters[index].pagination is some(earlier)
      and after.chapters[index].pagination is some(later) {
    pagination.one_answer_has_one_pagination(
      earlier, later, answer, after.layout.chapters_open_trailing,
    )
  }
}
