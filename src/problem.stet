// Why a call was refused. A call that's refused changes nothing.
pub type Problem = outside_chapter(Int) | break_out_of_order(Int)

Problem is Shown {
  fn text(self) -> Text {
    match self {
      :outside_chapter(offset) => "offset {offset} is outside the chapter"
      :break_out_of_order(offset) => "the page break at {offset} isn't after the one before it"
    }
  }
}
