// Why a call failed. A call that fails changes nothing.
pub type Problem =
  | no_chapters
  | negative_length(Int)
  | too_long
  | no_such_chapter(Int)
  | outside_chapter(Int)
  | reversed_range
  | break_out_of_order(Int)
  | break_in_picture(Int)
  | empty_picture(Int)
  | conflicting_marks(Int)
  | empty_facing_range(Int)

Problem is Shown {
  fn text(self) -> Text {
    match self {
      :no_chapters => "a book needs at least one chapter"
      :negative_length(length) => "a length can't be {length}"
      :too_long => "the chapters' lengths add up to more than an Int can hold"
      :no_such_chapter(chapter) => "the book has no chapter {chapter}"
      :outside_chapter(offset) => "offset {offset} is outside the chapter"
      :reversed_range => "the range ends before it starts"
      :break_out_of_order(offset) => "the page break at {offset} isn't after the one before it"
      :break_in_picture(offset) => "the page break at {offset} is inside a double-width picture"
      :empty_picture(offset) => "the picture at {offset} has to take up at least one offset"
      :conflicting_marks(offset) => "offset {offset} is marked with two different placements"
      :empty_facing_range(offset) => "the facing range at {offset} has to have at least one offset"
    }
  }
}
