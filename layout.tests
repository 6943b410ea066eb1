test "days are laid out one after another" {
  layout = Layout.new(:each(24), 1, 3)
  expect layout.block(0, 2) == Block { left: 48, right: 72 }
  expect layout.rows.cells() == 1 and layout.columns.cells() == 72
}

test "months may differ in length" {
  expect Layout.new(:lengths([31, 28, 31]), 1, 3).block(0, 1) == Block { left: 31, right: 59 }
}

test "tiles have rows and then columns" {
  expect Layout.new(:tiles(2, 5), 3, 3).block(1, 2)
    == Block { top: 2, bottom: 4, left: 10, right: 15 }
}

test "each total needs a part" {
  parts: Parts = each(:each(0), :each(-1), :tiles(0, 1), :tiles(1, 0), :lengths([3, 0]))
  expect Layout.new(parts, 1, 2) fails :no_parts
}

expect Layout.new(:lengths([31, 28]), 1, 3) fails :wrong_length_count(2, 3)
expect Layout.new(:each(Int.max_value()), 1, 2) fails :too_many_cells
expect Layout.new(:tiles(1 << 40, 1 << 40), 1, 1) fails :too_many_cells
expect Layout.new(:tiles(Int.max_value(), 1), 1, 0) fails :too_many_cells
