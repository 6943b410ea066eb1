// Open cells of one total that share a limit get the same amount on average, and with a rhythm
// they average by their weights. Each test splits many equal totals, and looks at what each
// position got.

import bursts { Block, Detail, Grid, Limits, Parts, Pattern, Rhythm }
import random
import ./helpers/calls { Height, Source, Tenths, Width, divide, repeats, split_many }
import ./helpers/measures { amounts_at, expect_average, mean }
import ./helpers/plain { plain_weight }
import ./helpers/samples { drawn_rhythm, gauge, repeated, steady }

test "a limit favors no hour, and the hours stay bursty" {
  detail = split_many(65, :each(24), gauge(), :each(30))
  for hour in 0..24 { expect_average(amounts_at(detail, 0, hour), 2.71) }

  hourly = detail.comparison().last() else panic("there are totals")
  expect hourly.detail.empty_fraction >= 0.6 and hourly.detail.variation >= 2.0
}

test "a limit favors no day of the week" {
  detail = split_many(700, :each(7), Pattern.mild(), :each(130))
  for day in 0..7 { expect_average(amounts_at(detail, 0, day), 100.0) }
}

test "a limit favors none of three cells" {
  detail = split_many(30, :each(3), Pattern.guess(0.5, 0.5), :each(20))
  for cell in 0..3 { expect_average(amounts_at(detail, 0, cell), 10.0) }
}

test "a limit favors no cell when refining" {
  var rng = random.new(2)
  coarse = split_many(30, :each(1), Pattern.guess(0.5, 0.5), :unlimited)
  finer = coarse.refine(Block { left: 0, right: repeats }, :each(3), edit rng, limits: :each(20))
  for cell in 0..3 { expect_average(amounts_at(finer, 0, cell), 10.0) }
}

test "a limit favors no cell of a tile" {
  detail = split_many(90, :tiles(3, 3), Pattern.guess(0.3, 0.4), :each(20))
  for row in 0..3 {
    for column in 0..3 { expect_average(amounts_at(detail, row, column), 10.0) }
  }
}

test "a limit favors no opening hour" {
  (opens, pattern) = each((9, Pattern.guess(0.3, 0.4)), (11, Pattern.mild()))
  limits = List.filled_by(repeats * 24, hour => if opens <= hour % 24 < opens + 8 { 20 } else { 0 })
  detail = split_many(80, :each(24), pattern, :per_cell(Grid.series(limits)))
  for hour in 0..24 {
    expect_average(amounts_at(detail, 0, hour), if limits[hour] > 0 { 10.0 } else { 0.0 })
  }
}

test "any hour may be the one that a nearly full day leaves short" {
  detail = split_many(71, :each(24), Pattern.mild(), :each(3))
  for day in detail.cells.rows[0].chunks(24) {
    expect day.count(amount => amount == 2) == 1 and day.count(amount => amount == 3) == 23
  }

  for hour in 0..24 {
    expect 3750 <= amounts_at(detail, 0, hour).count(amount => amount == 2) <= 4600
  }
}

test "a full day fills every hour, and one more is refused" {
  expect split_many(72, :each(24), Pattern.mild(), :each(3)).cells.rows[0].all(hour => hour == 3)
  expect split_many(73, :each(24), Pattern.mild(), :each(3)) fails :no_room(_)
}

test "a limit that's never reached favors no hour, even if there's too little to go round" {
  detail = split_many(16, :each(24), steady(), :each(each(16, Int.max_value())))
  for hour in 0..24 { expect_average(amounts_at(detail, 0, hour), 16.0 / 24.0) }
}

test "with no limits, no hour is favored" {
  total = each(2, 16, 1000)
  detail = split_many(total, :each(24), each(Pattern.mild(), Pattern.guess(0.3, 0.4)), :unlimited)
  for hour in 0..24 {
    expect_average(amounts_at(detail, 0, hour), F64(total) / 24.0)
  }
}

fn expect_two_thirds_each(detail: Detail, cells: Int) {
  for cell in 0..cells {
    expect_average(amounts_at(detail, 0, cell), 0.67, within: 0.02)
  }
}

fn ten_steady_days() -> Pattern { Pattern.learn(Grid.series(List.filled(240, 7)), :each(24)) }

test "with no limits, no hour of a small total is favored, though the sample has no empty sides" {
  expect_two_thirds_each(split_many(16, :each(24), ten_steady_days(), totals: 20_000), 24)
}

test "refining busy hours with no limits favors no minute, just as with the largest limit" {
  var rng = random.new(2)
  hours = bursts.split(Grid.series(List.filled(20_000, 40)), :each(1), edit rng, ten_steady_days())
  var same_rng = copy rng
  all = Block { left: 0, right: 20_000 }
  minutes = hours.refine(all, :each(60), edit rng)
  expect_two_thirds_each(minutes, 60)

  limited = hours.refine(all, :each(60), edit same_rng, limits: :each(Int.max_value()))
  expect minutes.cells.rows == limited.cells.rows
}

test "where limits differ, each side gets as near to its fair share as it can hold" {
  (limits, averages) = each(
    ([50, 1000, 60, 80], [25.0, 25.0, 25.0, 25.0]),
    ([1, 100, 100, 100], [1.0, 49.0, 25.0, 25.0]),
    ([100, 100, 5, 15], [40.0, 40.0, 5.0, 15.0]),
  )
  grid = Grid.series(List.filled_by(repeats * 4, cell => limits[cell % 4]))
  detail = split_many(100, :each(4), Pattern.mild(), :per_cell(grid))
  for cell in 0..4 { expect_average(amounts_at(detail, 0, cell), averages[cell]) }
}

type Limit = Int where it >= 1

const runs = 5000

test "open cells that share a limit get the same on average, whatever the shape and the total" (
  height: Height,
  width: Width,
  closed: Tenths,
  limit: Limit,
  source: Source,
  is_refining: Bool,
  seed: Int,
) {
  var rng = random.new(seed)
  var tile = List.filled_by(height, _ => {
    List.filled_by(width, _ => if rng.below(12) < closed { 0 } else { Int(limit) })
  })

  tile[rng.below(height)][rng.below(width)] = limit
  open_cells = tile.sum(row => row.count(most => most > 0))

  // The cells are nearly empty, nearly full, or anywhere between.
  room = limit.checked_mul(open_cells) else Int.max_value()
  few = min(rng.between(1, 2 * open_cells), room)
  for total in [few, room - few, rng.below(room)] {
    limits = limits_for_each(tile, runs)
    detail = divide(
      Grid.series(List.filled(runs, total)),
      :tiles(height, width),
      source,
      limits,
      is_refining,
      edit rng,
    )

    for row, mosts in tile {
      for column, most in mosts {
        if most > 0 {
          expect_fair(amounts_at(detail, row, column), total, open_cells, limit)
        }
      }
    }
  }
}

test "with no limits, all cells get the same on average, whatever the shape and the total" (
  height: Height,
  width: Width,
  source: Source,
  is_refining: Bool,
  seed: Int,
) {
  var rng = random.new(seed)
  cells = height * width
  for total in [rng.between(1, 2 * cells), rng.below(Int.max_value())] {
    totals = Grid.series(List.filled(runs, total))
    detail = divide(totals, :tiles(height, width), source, :unlimited, is_refining, edit rng)
    for row in 0..height {
      for column in 0..width {
        expect_fair(amounts_at(detail, row, column), total, cells, Int.max_value())
      }
    }
  }
}

// Allows six standard errors of the most variable amounts that a fair cell could have. Amounts
// count from the least that a cell can get, so that a few units still show beside a huge limit.
fn expect_fair(amounts: [Int], total: Int, open_cells: Int, limit: Int) {
  least = Int(max(i128(total) - i128(open_cells - 1) * limit, 0))
  range = F64(min(total, limit) - least)
  fair = F64(total - least * open_cells) / F64(open_cells)
  allowed = 6.0 * (fair * (range - fair) / F64(amounts.size)).sqrt()
  expect (mean(amounts.map(amount => amount - least)) - fair).abs() <= allowed
}

// A tile's limits, for each of this many totals in a row.
fn limits_for_each(tile: [List<Int>], totals: Int) -> Limits {
  :per_cell(Grid.new(tile.map(row => repeated(row, totals))))
}

test "open cells average in proportion to their weights, if no limit is below the total" (
  height: Height,
  closed: Tenths,
  source: Source,
  is_refining: Bool,
  seed: Int,
) {
  expect_averages_by_weight(height, closed, source, is_refining, seed)
}

test "in packs too, open cells average in proportion to their weights" (
  height: Height,
  closed: Tenths,
  source: Source,
  is_refining: Bool,
  seed: Int,
) {
  expect_averages_by_weight(height, closed, source, is_refining, seed, has_packs: true)
}

fn expect_averages_by_weight(
  height: Height,
  closed: Tenths,
  source: Source,
  is_refining: Bool,
  seed: Int,
  has_packs: Bool = false,
) {
  var rng = random.new(seed)
  rhythm = drawn_rhythm(edit rng)
  start = rng.below(rhythm.weights.width)

  // The rhythm repeats within a total, so that every total has the same weights.
  width = rhythm.weights.width * rng.between(1, 2)
  total = [rng.between(1, 4), rng.between(1, 1000), rng.between(1, 1 << 62)][rng.below(3)]
  tile = List.filled_by(height, _ => {
    List.filled_by(width, _ => if rng.below(12) < closed { 0 } else { total + rng.below(2) })
  })

  weights = List.filled_by(height, row => {
    List.filled_by(width, at => min(tile[row][at], 1) * plain_weight(rhythm, start, row, at))
  })

  whole = weights.sum(row => row.sum())
  if whole == 0 { return }
  (totals, limits) = (Grid.series(List.filled(runs, total)), limits_for_each(tile, runs))
  pack = if has_packs { 2 + total / rng.between(1, 9) } else { 1 }
  parts: Parts = :tiles(height, width)
  detail = divide(totals, parts, source, limits, is_refining, edit rng, rhythm, start, pack)
  for row in 0..height {
    for column in 0..width {
      // It allows six standard errors of a cell that gets all or nothing. A tiny share may be
      // expected less than once in all the runs, so it allows a few whole totals more.
      part = F64(weights[row][column]) / F64(whole)
      luck = if 0.0 < part < 1.0 { 4.0 } else { 1e-6 }
      allowed = (6.0 * (part * (1.0 - part) * F64(runs)).sqrt() + luck) / F64(runs)
      expect (mean(amounts_at(detail, row, column)) / F64(total) - part).abs() <= allowed
    }
  }
}

test "in packs too, open cells that share a limit get the same on average" (
  height: Height,
  width: Width,
  closed: Tenths,
  source: Source,
  is_refining: Bool,
  seed: Int,
) {
  var rng = random.new(seed)
  (pack, limit) = (rng.between(2, 9), rng.between(1, 25))
  var tile = List.filled_by(height, _ => {
    List.filled_by(width, _ => if rng.below(12) < closed { 0 } else { limit })
  })

  tile[rng.below(height)][rng.below(width)] = limit
  open_cells = tile.sum(row => row.count(most => most > 0))
  total = rng.between(1, limit * open_cells)
  (totals, limits) = (Grid.series(List.filled(runs, total)), limits_for_each(tile, runs))
  detail = divide(totals, :tiles(height, width), source, limits, is_refining, edit rng, pack: pack)
  for row, mosts in tile {
    for column, most in mosts {
      if most > 0 {
        expect_fair(amounts_at(detail, row, column), total, open_cells, limit)
      }
    }
  }
}

test "open cells that share a limit and a weight get the same on average, whatever the weight" {
  rhythm = Rhythm.new(Grid.series([each(0, 7), 9999].flat_map(weight => List.filled(3, weight))))
  detail = split_many(30, :each(3), Pattern.guess(0.5, 0.5), :each(20), rhythm)
  for cell in 0..6 {
    expect_average(detail.cells.rows[0].chunks(6).map(pair => pair[cell]), 10.0)
  }
}
