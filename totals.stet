// Divides a whole grid of totals, one after another.

part proofs/totals

import random
import ./block { is_table, value_at }
import ./grid { Grid }
import ./layout { Layout }
import ./pack { Pack }
import ./pattern { Pattern }
import ./tiers { Tiers }

// Returns the fine cells, for totals that are known to fit.
internal fn divide_all(
  totals: Grid,
  layout: Layout,
  tiers: Tiers,
  pattern: Pattern,
  pack: Pack,
  edit rng: random.Rng,
) -> Grid {
  proved require layout.rows.spans() == totals.height() and layout.columns.spans() == totals.width
  proved require layout.rows.cells() == tiers.height() and layout.columns.cells() == tiers.width()
  proved require every row in 0..totals.height() {
    every column in 0..totals.width {
      totals.rows[row][column] <= tiers.room_in(layout.block(row, column))
    }
  }

  claim result.height() == tiers.height() and result.width == tiers.width()
  claim is_within_limits(result.rows, tiers)
  claim is_divided_before(result.rows, totals, layout, tiers, pack, totals.height(), 0)

  var cells = List.filled(tiers.height(), List.filled(tiers.width(), 0))
  for row in 0..totals.height() {
    invariant is_table(cells, tiers.height(), tiers.width()) and is_within_limits(cells, tiers)
    invariant is_divided_before(cells, totals, layout, tiers, pack, row, 0)
    invariant every r: Int, c: Int {
      if r >= layout.rows.edges[row] { value_at(cells, r, c) == 0 }
    }

    for column in 0..totals.width {
      invariant is_table(cells, tiers.height(), tiers.width()) and is_within_limits(cells, tiers)
      invariant is_divided_before(cells, totals, layout, tiers, pack, row, column)
      invariant every r: Int, c: Int {
        if r >= layout.rows.edges[row + 1]
            or (r >= layout.rows.edges[row] and c >= layout.columns.edges[column]) {
          value_at(cells, r, c) == 0
        }
      }

      // Each total takes one random number, so correcting a total doesn't change the others' cells.
      spec before = cells
      tiers.divide(
        edit cells,
        layout.block(row, column),
        totals.rows[row][column],
        pattern,
        pack,
        rng.next(),
      )
      proof other_totals_are_left_alone(cells, before, totals, layout, tiers, pack, row, column)
    }
  }

  Grid.of_table(cells, tiers.width())
}
