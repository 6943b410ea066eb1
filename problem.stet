// Why a call was refused. Rows and columns count from 0.
pub type Problem =
  | ragged_row(Int)
  | negative_value(Position)
  | not_a_fraction
  | no_parts
  | wrong_length_count(Int, Int)
  | too_many_cells
  | negative_limit
  // The limits should have had this many rows and columns.
  | wrong_limits_size(Int, Int)
  // The total at this position is more than the sum of its cells' limits.
  | no_room(Position)
  | nothing_to_learn
  | no_such_part
  | weight_too_large(Position)
  | no_weight
  // The rhythm has no column with this number.
  | no_such_start(Int)
  // The sample has this many rows and columns, which is the most that its rhythm can have.
  | wrong_rhythm_size(Int, Int)
  | empty_sample
  // This pack size is under 1.
  | pack_too_small(Int)

pub data Position { row: Int, column: Int }

Position is Shown {
  fn text(self) -> Text { "row {@row}, column {@column}" }
}

Problem is Shown {
  fn text(self) -> Text {
    match self {
      :ragged_row(row) => "row {row} isn't as long as the first row"
      :negative_value(at) => "the value at {at} is negative"
      :not_a_fraction => "a pattern's empty chance and lopsidedness must be from 0 to 1"
      :no_parts => "each total needs at least one part"
      :wrong_length_count(lengths, totals) =>
        "there are {lengths} lengths for {totals} columns of totals"
      :too_many_cells => "the detail would have more cells than any memory can hold"
      :negative_limit => "the limit is negative"
      :wrong_limits_size(height, width) => "the limits must be a grid of {height} by {width} cells"
      :no_room(at) => "the total at {at} is more than its cells' limits can hold"
      :nothing_to_learn =>
        "the sample has no split of 2 or more between two open sides to learn from"
      :no_such_part => "the part is empty, or isn't inside the detail"
      :weight_too_large(at) => "the weight at {at} is more than 10,000"
      :no_weight => "a rhythm needs a weight above 0"
      :no_such_start(start) => "a start of {start} isn't one of the rhythm's columns"
      :wrong_rhythm_size(height, width) => "the rhythm needs at least one row and column, and no more than the sample's {height} by {width}"
      :empty_sample => "the sample's open cells hold nothing"
      :pack_too_small(size) => "a pack size of {size} is under 1"
    }
  }
}
