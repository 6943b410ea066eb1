// What a pattern keeps of its sample, for comparisons.

part proofs/sample

import ./grid { Grid }
import ./limits { Limits, is_empty_where_closed }

// Its closed cells are empty, as a detail's are, so the two can be measured in the same way.
internal type Sample { internal readonly cells: Grid, internal readonly limits: Limits }
  claim is_empty_where_closed(@cells, @limits)

internal fn Sample.new(given: Grid, limits: Limits) -> Sample {
  proved require limits.suits(given.height(), given.width)
  claim result.is_of(given, limits)

  rows = List.filled_by(given.height(), row => {
    List.filled_by(given.width, column => {
      if limits.is_open(row, column) { given.rows[row][column] } else { 0 }
    })
  })

  Sample { cells: Grid.of_table(rows, given.width), limits }
}
