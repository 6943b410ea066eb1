// Which rhythms have to be accepted or learned, and what a tally holds as it's made.

part of rhythm

spec fn are_weights(rows: [List<Int>]) -> Bool {
  (every values in rows {
    every weight in values { weight <= 10_000 }
  })
    and any values in rows {
      any weight in values { weight > 0 }
    }
}

spec fn can_learn(sample: Grid, rows: Int, columns: Int, start: Int, limits: Limits) -> Bool {
  1 <= rows <= sample.height()
    and 0 <= start < columns <= sample.width
    and limits.suits(sample.height(), sample.width)
    and any row in 0..sample.height() {
      any column in 0..sample.width {
        limits.at(row, column) > 0 and value_at(sample.rows, row, column) > 0
      }
    }
}

// Whether the places make a table of this size, and none has more than this many cells.
spec fn is_tally(places: [List<Tally>], rows: Int, columns: Int, cells: Int) -> Bool {
  places.size == rows and every row in 0..rows {
    places[row].size == columns
      and every column in 0..columns { places[row][column].cells <= cells }
  }
}

spec fn holds_something(places: [List<Tally>]) -> Bool {
  any row in 0..places.size {
    any column in 0..places[row].size { places[row][column].sum > 0 }
  }
}

// Whether an open cell that comes before this row and column, in reading order, holds something.
spec fn has_amount_before(sample: Grid, limits: Grid, row: Int, column: Int) -> Bool {
  any r: Int, c: Int {
    (r < row or (r == row and c < column))
      and value_at(limits.rows, r, c) > 0
      and value_at(sample.rows, r, c) > 0
  }
}
