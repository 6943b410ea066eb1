// Learning cuts a sample at each of its lengths, so a step from one total to the next is no burst.

import bursts { Grid, Limits, Pattern }
import random
import ./helpers/calls { Tenths }

const months: List<Int> = [31, 28, 31, 30, 31, 30, 31, 31, 30, 31, 30, 31]

// Each day of January has 100, each day of February has 10, and so on in turn.
fn level_months(years: Int) -> Grid {
  var days = List<Int>()
  for month in 0..12 * years {
    days += List.filled(months[month % 12], if month % 2 == 0 { 100 } else { 10 })
  }

  Grid.series(days)
}

fn expect_even(pattern: Pattern) {
  for scale in pattern.unevenness() {
    expect scale.empty_fraction == 0.0 and scale.lopsidedness == 0.0
  }
}

test "months that are each level teach no unevenness, however many years there are" {
  years = each(1, 3)
  pattern = Pattern.learn(level_months(years), :lengths(months))
  expect_even(pattern)
  expect pattern.unevenness().last()?.splits == 12 * years
}

test "splitting their totals gives the sample back" (seed: Int) {
  var rng = random.new(seed)
  sample = level_months(1)
  totals = List.filled_by(12, month => months[month] * if month % 2 == 0 { 100 } else { 10 })
  pattern = Pattern.learn(sample, :lengths(months))
  expect bursts.split(Grid.series(totals), :lengths(months), edit rng, pattern).cells.rows
    == sample.rows
}

test "the lengths repeat, and the last block is cut short" {
  pattern = Pattern.learn(Grid.series([2, 2, 8, 8, 8, 8, 2, 2, 8, 8, 8]), :lengths([2, 4]))
  expect_even(pattern)
  expect pattern.unevenness().map(scale => scale.splits) == [5, 2]
}

test "lengths that are left over go unused, but still need parts" {
  sample = Grid.series([2, 2, 8, 8, 8])
  most = Int.max_value()
  pattern = Pattern.learn(sample, :lengths([2, most, most]))
  expect_even(pattern)
  expect pattern.unevenness().map(scale => scale.splits) == [2, 1]
  expect Pattern.learn(sample, :lengths([2, 3, each(0, -1)])) fails :no_parts
}

type Count = Int where 1 <= it <= 6

// Neighboring totals are at different levels, so any split across two of them would be uneven.
test "learning never sets cells of two totals against each other" (
  rows: Count,
  count: Count,
  closed: Tenths,
  seed: Int,
) {
  var rng = random.new(seed)
  lengths = List.filled_by(count, _ => rng.between(1, 12))
  width = rng.between(1, 3 * lengths.sum())
  var total_of_cell = List<Int>()
  for total in 0..3 * count { total_of_cell += List.filled(lengths[total % count], total) }

  sample = List.filled_by(rows, row => total_of_cell[..width].map(total => 2 + 20 * row + total))
  mosts = sample.map(row => row.map(_ => if rng.below(12) < closed { 0 } else { 1 }))
  limits: Limits = :per_cell(Grid.new(mosts))

  // It takes one split fewer than a total has open cells to set them all apart.
  var splits = 0
  for row in mosts {
    open = List.filled_by(width, at => at).filter(at => row[at] > 0).map(at => total_of_cell[at])
    splits += open.size - Set.of(open).size
  }

  pattern = Pattern.learn(Grid.new(sample), :lengths(lengths), limits) catch problem {
    expect problem == :nothing_to_learn and splits == 0
    return
  }

  expect_even(pattern)
  expect pattern.unevenness().sum(scale => scale.splits) == splits
}
