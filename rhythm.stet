// Where amounts tend to fall, as weights that repeat across and down the fine cells.

part proofs/rhythm

import ./block { Sum, value_at }
import ./grid { Grid }
import ./limits { Limits }
import ./problem { Position, Problem }
import ./proofs/rules/request { has_start, is_flat, weight_of }

internal const most_weight = 10_000

// One row for the 168 hours of a week, say, or a map of where people live.
pub type Rhythm { pub readonly weights: Grid }
  claim @weights.height() >= 1 and @weights.width >= 1
  claim every row: Int, column: Int { value_at(@weights.rows, row, column) <= most_weight }
  claim any values in @weights.rows {
    any weight in values { weight > 0 }
  }

// The weights go from 0 to 10,000, and at least one has to be above 0.
pub fn Rhythm.new(take weights: Grid) -> Rhythm fails Problem {
  claim if succeeds { identical(result.weights, old weights) }
  claim succeeds == are_weights((old weights).rows)

  for row, values in weights.rows {
    if values.find_where(weight => weight > most_weight) is some(column) {
      fail :weight_too_large(Position { row, column })
    }
  }

  if weights.rows.all(values => values.all(weight => weight == 0)) { fail :no_weight }
  Rhythm { weights }
}

// Learns a rhythm of this size from a sample whose first cell falls on the column `start`. Each
// weight is in proportion to the mean of the open cells that fall on it, and the largest is 10,000.
// Cells whose limit is 0 are left out, and the other limits make no difference.
pub fn Rhythm.learn(
  sample: Grid,
  rows: Int,
  columns: Int,
  start: Int = 0,
  limits: Limits = :unlimited,
) -> Rhythm fails Problem uses nothing {
  claim if succeeds {
    result.weights.height() == rows and result.weights.width == columns
  }

  claim succeeds == can_learn(sample, rows, columns, start, limits)
  claim terminates

  if not (1 <= rows <= sample.height() and 1 <= columns <= sample.width) {
    fail :wrong_rhythm_size(sample.height(), sample.width)
  }

  if not (0 <= start < columns) { fail :no_such_start(start) }
  places = tally(sample, limits.for_cells(sample.height(), sample.width), rows, columns, start)
  if places.all(row => row.all(place => place.sum == 0)) { fail :empty_sample }

  seen = places.flat_map(row => row.filter(place => place.cells > 0))
  busiest = seen.max_by(place => F64(place.sum) / F64(place.cells)) else never
  typical = whole_weight(seen.sum(place => place.scaled(busiest)) / F64(seen.size))
  weights = places.map(row => row.map(place => {
    if place.cells == 0 {
      typical
    } else if place.sum == 0 {
      0
    } else {
      whole_weight(place.scaled(busiest))
    }
  }))

  Rhythm { weights: Grid.of_table(weights, columns) }
}

// The open cells that fall on one place of a rhythm: how many, and what they hold.
data Tally { cells: Size = 0, sum: Sum = 0 } where sum <= i128(cells) * Int.max_value()

fn tally(sample: Grid, limits: Grid, rows: Size, columns: Size, start: Size) -> List<List<Tally>> {
  require rows >= 1 and columns >= 1
  proved require limits.height() == sample.height() and limits.width == sample.width
  claim result.size == rows and every row in 0..rows { result[row].size == columns }
  claim holds_something(result) == has_amount_before(sample, limits, sample.height(), 0)

  var places = List.filled(rows, List.filled(columns, Tally {}))
  for row in 0..sample.height() {
    invariant is_tally(places, rows, columns, row * sample.width)
    invariant holds_something(places) == has_amount_before(sample, limits, row, 0)

    for column in 0..sample.width {
      invariant is_tally(places, rows, columns, row * sample.width + column)
      invariant holds_something(places) == has_amount_before(sample, limits, row, column)

      if limits.rows[row][column] > 0 {
        edit place = places[row % rows][(start + column) % columns]
        place = Tally { cells: place.cells + 1, sum: place.sum + sample.rows[row][column] }
      }
    }
  }

  places
}

// The mean, on a scale where the busiest place has 10,000. With just one division, a weight that's
// halfway between two whole numbers comes out exactly.
fn Tally.scaled(self, busiest: Tally) -> F64 {
  F64(most_weight) * F64(@sum) * F64(busiest.cells) / (F64(@cells) * F64(busiest.sum))
}

// Rounds the weight of a mean that's above 0, so that its cells don't count as closed.
fn whole_weight(scaled: F64) -> Int { scaled.round().to_int_clamped(1, most_weight) }

// What each fine cell of one call weighs.
internal type Weights =
  | even
  // The first cell falls on this column of the rhythm.
  | repeating(read Rhythm, Size)

// A rhythm whose weights are all equal is treated as none, so that it draws the same random
// numbers.
internal fn Weights.new(rhythm: read Rhythm?, start: Int) -> Weights fails Problem {
  claim succeeds == has_start(rhythm, start)
  claim if fails { fails :no_such_start(_) }
  claim if succeeds {
    if rhythm is some(given) and not is_flat(given.weights) {
      result is :repeating(_, _) and every row: Size, column: Size {
        result.at(row, column) == weight_of(given, start, row, column)
      }
    } else {
      result is :even
    }
  }

  given = rhythm else return :even
  if not (0 <= start < given.weights.width) { fail :no_such_start(start) }
  first = given.weights.rows[0][0]
  if given.weights.rows.all(values => values.all(weight => weight == first)) { return :even }
  :repeating(given, start)
}

internal fn Weights.at(self, row: Size, column: Size) -> Int {
  claim 0 <= result <= most_weight

  :repeating(rhythm, start) = self else return 1
  rhythm.weights.rows[row % rhythm.weights.height()][(start + column) % rhythm.weights.width]
}
