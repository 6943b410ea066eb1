// What a pattern has to keep of its sample.

part of sample

import ../block { value_at }

// Whether it has these limits, and what was given in each open cell.
internal spec fn Sample.is_of(self, given: Grid, limits: Limits) -> Bool {
  identical(@limits, limits)
    and @cells.height() == given.height()
    and @cells.width == given.width
    and every row in 0..given.height() {
      every column in 0..given.width {
        if limits.at(row, column) > 0 {
          value_at(@cells.rows, row, column) == value_at(given.rows, row, column)
        }
      }
    }
}
