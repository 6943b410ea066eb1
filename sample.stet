// What a pattern keeps of its sample, for comparisons.

import ./block { value_at }
import ./grid { Grid }
import ./limits { Limits, is_empty_where_closed }

// Its closed cells are empty, as a detail's are, so the two can be measured in the same way.
internal type Sample { internal readonly cells: Grid, internal readonly limits: Limits }
  claim is_empty_where_closed(@cells, @limits)

internal fn Sample.new(given: Grid, limits: Limits) -> Sample {
  proved require limits.suits(given.height(), given.width)
  claim result.is_of(given, limits)

  rows = List.filled_by(given.height(), row => {
    List.filled_by(given.width, column => {
      if limits.is_open(row, column) { given.rows[row][column] } else { 0 }
    })
  })

  Sample { cells: Grid.of_table(rows, given.width), limits }
}

// Whether it has these limits, and what was given in each open cell.
internal spec fn Sample.is_of(self, given: Grid, limits: Limits) -> Bool {
  identical(@limits, limits)
    and @cells.height() == given.height()
    and @cells.width == given.width
    and every row in 0..given.height() {
      every column in 0..given.width {
        if limits.at(row, column) > 0 {
          value_at(@cells.rows, row, column) == value_at(given.rows, row, column)
        }
      }
    }
}
