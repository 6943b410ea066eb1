// Which requests have to be accepted. These definitions are for claims, and use only what the
// caller gave, so they don't rest on the code that checks a request being right.

import ../../block { Block, equal_cells_add_up, sum_between, sum_in, sum_is_local, value_at }
import ../../grid { Grid }
import ../../layout { Parts }
import ../../limits { Limits }
import ../../problem { Position }
import ../../rhythm { Rhythm }

pub spec fn can_split(totals: Grid, parts: Parts, limits: Limits) -> Bool {
  is_well_formed(totals, parts, limits) and every row in 0..totals.rows.size {
    every column in 0..totals.width { fits(totals, parts, limits, row, column) }
  }
}

pub spec fn is_well_formed(totals: Grid, parts: Parts, limits: Limits) -> Bool {
  parts.suits(totals.rows.size, totals.width)
    and limits.suits(parts.top(totals.rows.size), parts.left(totals.width))
}

pub spec fn has_start(rhythm: read Rhythm?, start: Int) -> Bool {
  if rhythm is some(given) { 0 <= start < given.weights.width }
}

// The weight that a rhythm gives to the fine cell in this row and column.
pub spec fn weight_of(rhythm: Rhythm, start: Int, row: Int, column: Int) -> Int {
  value_at(
    rhythm.weights.rows,
    row % rhythm.weights.rows.size,
    (start + column) % rhythm.weights.width,
  )
}

pub spec fn is_flat(weights: Grid) -> Bool {
  every values in weights.rows {
    every weight in values { weight == value_at(weights.rows, 0, 0) }
  }
}

// Whether the cells of the total in this row and column can hold it.
pub spec fn fits(totals: Grid, parts: Parts, limits: Limits, row: Int, column: Int) -> Bool {
  total = value_at(totals.rows, row, column)
  (top, bottom) = (parts.top(row), parts.top(row + 1))
  (left, right) = (parts.left(column), parts.left(column + 1))
  match limits {
    :unlimited => true
    :each(limit) => total <= (bottom - top) * (right - left) * limit
    :per_cell(grid) => total <= sum_between(grid.rows, top, bottom, left, right)
  }
}

// Whether this is the first total, in reading order, that doesn't fit.
pub spec fn is_first_misfit(at: Position, totals: Grid, parts: Parts, limits: Limits) -> Bool {
  0 <= at.row < totals.rows.size
    and 0 <= at.column < totals.width
    and not fits(totals, parts, limits, at.row, at.column)
    and every row in 0..=at.row {
      every column in 0..totals.width {
        if row < at.row or column < at.column { fits(totals, parts, limits, row, column) }
      }
    }
}

pub proof fn fits_if_its_limits_add_up(
  totals: Grid,
  parts: Parts,
  limits: Limits,
  cell_limits: Grid,
  row: Int,
  column: Int,
  block: Block,
) {
  require block.is_within(cell_limits.height(), cell_limits.width)
  require block.top == parts.top(row) and block.bottom == parts.top(row + 1)
  require block.left == parts.left(column) and block.right == parts.left(column + 1)
  require every r in 0..cell_limits.height() {
    every c in 0..cell_limits.width { value_at(cell_limits.rows, r, c) == limits.at(r, c) }
  }

  claim fits(totals, parts, limits, row, column)
    == (value_at(totals.rows, row, column) <= sum_in(cell_limits.rows, block))

  match limits {
    :unlimited => equal_cells_add_up(cell_limits.rows, block, Int.max_value())
    :each(limit) => equal_cells_add_up(cell_limits.rows, block, limit)
    :per_cell(grid) => sum_is_local(cell_limits.rows, grid.rows, block)
  }
}
