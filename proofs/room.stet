// The check for room refuses just the totals that don't fit, and the others fit their tiers too.

part of room

import ../block { sum_in, value_at }
import ../layout { Parts }
import ../limits { Limits }
import ../rhythm { Weights }
import ../tiers { Tiers, tiers_have_all_the_room }
import ./rules/request { fits, fits_if_its_limits_add_up }

spec fn all_fit(totals: Grid, layout: Layout, limits: Grid) -> Bool {
  every row in 0..totals.height() {
    every column in 0..totals.width { has_room(totals, layout, limits, row, column) }
  }
}

spec fn has_room(totals: Grid, layout: Layout, limits: Grid, row: Int, column: Int) -> Bool {
  totals.rows[row][column] <= sum_in(limits.rows, layout.block(row, column))
}

spec fn is_first_without_room(at: Position, totals: Grid, layout: Layout, limits: Grid) -> Bool {
  0 <= at.row < totals.height()
    and 0 <= at.column < totals.width
    and not has_room(totals, layout, limits, at.row, at.column)
    and every row in 0..=at.row {
      every column in 0..totals.width {
        if row < at.row or column < at.column { has_room(totals, layout, limits, row, column) }
      }
    }
}

// Adding up each block's limits gives the answer that the caller's own parts and limits do.
internal proof fn room_is_as_requested(
  totals: Grid,
  parts: Parts,
  limits: Limits,
  layout: Layout,
  cell_limits: Grid,
) {
  require layout.follows(parts, totals.height(), totals.width)
  require layout.rows.cells() == cell_limits.height()
    and layout.columns.cells() == cell_limits.width
  require every row in 0..cell_limits.height() {
    every column in 0..cell_limits.width {
      value_at(cell_limits.rows, row, column) == limits.at(row, column)
    }
  }

  claim every row in 0..totals.height() {
    every column in 0..totals.width {
      has_room(totals, layout, cell_limits, row, column) == fits(totals, parts, limits, row, column)
    }
  } by {
    fits_if_its_limits_add_up(
      totals,
      parts,
      limits,
      cell_limits,
      row,
      column,
      layout.block(row, column),
    )
  }
}

internal proof fn totals_fit_their_tiers(
  totals: Grid,
  layout: Layout,
  limits: Grid,
  weights: Weights,
  tiers: Tiers,
) {
  require layout.rows.spans() == totals.height() and layout.columns.spans() == totals.width
  require all_fit(totals, layout, limits) and tiers.is_of(limits, weights)
  claim every row in 0..totals.height() {
    every column in 0..totals.width {
      totals.rows[row][column] <= tiers.room_in(layout.block(row, column))
    }
  } by {
    // Sharing the limits out between the tiers loses none of their room.
    tiers_have_all_the_room(tiers, limits, weights, layout.block(row, column))
  }
}
