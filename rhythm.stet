// Where amounts tend to fall, as weights that repeat across and down the fine cells.

import ./block { value_at }
import ./grid { Grid }
import ./problem { Position, Problem }

internal const most_weight = 10_000

// One row for the 168 hours of a week, say, or a map of where people live.
pub type Rhythm { pub readonly weights: Grid }
  claim @weights.height() >= 1 and @weights.width >= 1
  claim every row: Int, column: Int { value_at(@weights.rows, row, column) <= most_weight }

// The weights go from 0 to 10,000, and at least one has to be above 0.
pub fn Rhythm.new(take weights: Grid) -> Rhythm fails Problem {
  claim if succeeds { identical(result.weights, old weights) }
  claim succeeds == are_weights((old weights).rows)

  for row, values in weights.rows {
    if values.find_where(weight => weight > most_weight) is some(column) {
      fail :weight_too_large(Position { row, column })
    }
  }

  if weights.rows.all(values => values.all(weight => weight == 0)) { fail :no_weight }
  Rhythm { weights }
}

// The definitions below are for claims, and are never compiled.

spec fn are_weights(rows: [List<Int>]) -> Bool {
  (every values in rows {
    every weight in values { weight <= 10_000 }
  })
    and any values in rows {
      any weight in values { weight > 0 }
    }
}
