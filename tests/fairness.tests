// Open cells of one total that share a limit get the same amount on average. Each test splits many
// equal totals, and looks at what each position got.

import bursts { Block, Detail, Grid, Limits, Parts, Pattern }
import random
import ./samples { gauge, steady }

const repeats = 100_000

fn split_many(total: Int, parts: Parts, pattern: Pattern, limits: Limits) -> Detail {
  var rng = random.new(1)
  bursts.split(Grid.series(List.filled(repeats, total)), parts, edit rng, pattern, limits)
}

// What each total in the first row gave to one of its cells.
fn amounts_at(detail: Detail, row: Int, column: Int) -> List<Int> {
  width = detail.cells.width / detail.totals.width
  List.filled_by(detail.totals.width, total => detail.cells.rows[row][total * width + column])
}

fn mean(amounts: [Int]) -> F64 { amounts.sum(amount => F64(amount)) / F64(amounts.size) }

fn expect_average(amounts: [Int], expected: F64) {
  expect 0.95 * expected <= mean(amounts) <= 1.05 * expected
}

test "a limit favors no hour, and the hours stay bursty" {
  detail = split_many(65, :each(24), gauge(), :each(30))
  for hour in 0..24 { expect_average(amounts_at(detail, 0, hour), 2.71) }

  hourly = detail.comparison().last() else panic("there are totals")
  expect hourly.detail.empty_fraction >= 0.6 and hourly.detail.variation >= 2.0
}

test "a limit favors no day of the week" {
  detail = split_many(700, :each(7), Pattern.mild(), :each(130))
  for day in 0..7 { expect_average(amounts_at(detail, 0, day), 100.0) }
}

test "a limit favors none of three cells" {
  detail = split_many(30, :each(3), Pattern.guess(0.5, 0.5), :each(20))
  for cell in 0..3 { expect_average(amounts_at(detail, 0, cell), 10.0) }
}

test "a limit favors no cell when refining" {
  var rng = random.new(2)
  coarse = split_many(30, :each(1), Pattern.guess(0.5, 0.5), :unlimited)
  finer = coarse.refine(Block { left: 0, right: repeats }, :each(3), edit rng, limits: :each(20))
  for cell in 0..3 { expect_average(amounts_at(finer, 0, cell), 10.0) }
}

test "a limit favors no cell of a tile" {
  detail = split_many(90, :tiles(3, 3), Pattern.guess(0.3, 0.4), :each(20))
  for row in 0..3 {
    for column in 0..3 { expect_average(amounts_at(detail, row, column), 10.0) }
  }
}

test "a limit favors no opening hour" {
  (opens, pattern) = each((9, Pattern.guess(0.3, 0.4)), (11, Pattern.mild()))
  limits = List.filled_by(repeats * 24, hour => if opens <= hour % 24 < opens + 8 { 20 } else { 0 })
  detail = split_many(80, :each(24), pattern, :per_cell(Grid.series(limits)))
  for hour in 0..24 {
    expect_average(amounts_at(detail, 0, hour), if limits[hour] > 0 { 10.0 } else { 0.0 })
  }
}

test "any hour may be the one that a nearly full day leaves short" {
  detail = split_many(71, :each(24), Pattern.mild(), :each(3))
  for day in detail.cells.rows[0].chunks(24) {
    expect day.count(amount => amount == 2) == 1 and day.count(amount => amount == 3) == 23
  }

  for hour in 0..24 {
    expect 3750 <= amounts_at(detail, 0, hour).count(amount => amount == 2) <= 4600
  }
}

test "a full day fills every hour, and one more is refused" {
  expect split_many(72, :each(24), Pattern.mild(), :each(3)).cells.rows[0].all(hour => hour == 3)
  expect split_many(73, :each(24), Pattern.mild(), :each(3)) fails :no_room(_)
}

test "a limit that's never reached favors no hour, even if there's too little to go round" {
  detail = split_many(16, :each(24), steady(), :each(each(16, Int.max_value())))
  for hour in 0..24 { expect_average(amounts_at(detail, 0, hour), 16.0 / 24.0) }
}
