import ./section { max_sections }

// Why a call was refused.
pub type Problem =
  | negative_size
  | too_large
  | too_many_sections
  | no_sections
  | limit_below_one
  | outside_route
  // This holds the line and the column in a mask's picture, both counted from 1.
  | unknown_character(Int, Int)

Problem is Shown {
  fn text(self) -> Text {
    match self {
      :negative_size => "a width or a height is negative"
      :too_large => "there are too many cells or sections to number, or the home is too far away"
      :too_many_sections =>
        "too many sections: a request for more than {max_sections.with_commas()} is too large"
      :no_sections => "a route has to be cut into at least one section"
      :limit_below_one => "the limit has to be at least one cell"
      :outside_route => "the section isn't a part of this route"
      :unknown_character(line, column) => "line {line}, column {column} isn't '#', '.' or a space"
    }
  }
}
