fn message(problem: Problem) -> Text { "{problem}" }

test "a message has its numbers in the right places" {
  at = Position { row: 1, column: 2 }
  expect message(:ragged_row(3)) == "row 3 isn't as long as the first row"
  expect message(:negative_value(at)) == "the value at row 1, column 2 is negative"
  expect message(:wrong_length_count(2, 3)) == "there are 2 lengths for 3 columns of totals"
  expect message(:wrong_limits_size(1, 6)) == "the limits must be a grid of 1 by 6 cells"
  expect message(:no_room(at))
    == "the total at row 1, column 2 is more than its cells' limits can hold"
  expect message(:weight_too_large(at)) == "the weight at row 1, column 2 is more than 10,000"
  expect message(:no_such_start(7)) == "a start of 7 isn't one of the rhythm's columns"
  expect message(:wrong_rhythm_size(1, 6)).ends_with("no more than the sample's 1 by 6")
  expect message(:pack_too_small(-6)) == "a pack size of -6 is under 1"
}
