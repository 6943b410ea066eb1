// Refuses totals that their cells can't hold, before any is divided.

part proofs/room

import ./grid { Grid }
import ./layout { Layout }
import ./problem { Position, Problem }

// Fails at the first such total in reading order.
internal fn check_room(totals: Grid, layout: Layout, limits: Grid) fails Problem {
  proved require layout.rows.spans() == totals.height() and layout.columns.spans() == totals.width
  proved require layout.rows.cells() == limits.height() and layout.columns.cells() == limits.width
  claim succeeds == all_fit(totals, layout, limits)
  claim if fails {
    fails :no_room(at) and is_first_without_room(at, totals, layout, limits)
  }

  for row in 0..totals.height() {
    for column in 0..totals.width {
      if totals.rows[row][column] > layout.block(row, column).sum(limits.rows) {
        fail :no_room(Position { row, column })
      }
    }
  }
}
