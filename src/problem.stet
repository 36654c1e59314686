// Why a call was refused.
pub type Problem = negative_size | too_large

Problem is Shown {
  fn text(self) -> Text {
    match self {
      :negative_size => "a width or a height is negative"
      :too_large => "the shape has too many cells to number"
    }
  }
}
