// Dividing one total keeps what's true of those before it.

part of totals

import ../tiers { tiers_are_local }

spec fn is_within_limits(cells: [List<Int>], tiers: Tiers) -> Bool {
  every row: Int, column: Int {
    0 <= value_at(cells, row, column) <= tiers.limit_at(row, column)
  }
}

// Whether each total that comes before this row and column, in reading order, keeps the rules.
spec fn is_divided_before(
  cells: [List<Int>],
  totals: Grid,
  layout: Layout,
  tiers: Tiers,
  pack: Pack,
  row: Int,
  column: Int,
) -> Bool {
  every r in 0..totals.height() {
    every c in 0..totals.width {
      if r < row or (r == row and c < column) {
        tiers.is_divided(cells, layout.block(r, c), totals.rows[r][c], pack)
      }
    }
  }
}

proof fn other_totals_are_left_alone(
  cells: [List<Int>],
  before: [List<Int>],
  totals: Grid,
  layout: Layout,
  tiers: Tiers,
  pack: Pack,
  row: Int,
  column: Int,
) {
  require layout.rows.spans() == totals.height() and layout.columns.spans() == totals.width
  require 0 <= row < totals.height() and 0 <= column < totals.width
  require every r: Int, c: Int {
    if not layout.block(row, column).has(r, c) { value_at(cells, r, c) == value_at(before, r, c) }
  }

  claim every r in 0..totals.height() {
    every c in 0..totals.width {
      if r != row or c != column {
        tiers.is_divided(cells, layout.block(r, c), totals.rows[r][c], pack)
          == tiers.is_divided(before, layout.block(r, c), totals.rows[r][c], pack)
      }
    }
  } by {
    tiers_are_local(tiers, cells, before, layout.block(r, c), totals.rows[r][c], pack)
  }
}
