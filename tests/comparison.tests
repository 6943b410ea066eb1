// The comparison's figures are those of a plain version, for the detail and for the sample.

import bursts { Block, Burstiness, Detail, Grid, Limits, Parts, Pattern }
import random
import ./helpers/calls { Tenths }
import ./helpers/measures { expect_same, tile_sums }
import ./helpers/plain { plain_burstiness, plain_open_burstiness }

type Count = Int where 1 <= it <= 9

fn patchy(height: Int, width: Int, most: Int, edit rng: random.Rng) -> List<List<Int>> {
  List.filled_by(height, _ => List.filled_by(width, _ => rng.below(2) * rng.between(0, most)))
}

// The size of one total, and then of the larger half of each size, down to one cell.
fn window_sizes(height: Int, width: Int) -> List<(Int, Int)> {
  var sizes: List<(Int, Int)> = [(height, width)], rows = height, columns = width
  while rows * columns > 1 {
    if rows > columns { rows = rows.ceil_div(2) } else { columns = columns.ceil_div(2) }
    sizes.push((rows, columns))
  }

  sizes
}

test "the comparison agrees with a plain version, whatever the shape" (
  tile: (Count, Count),
  totals: (Count, Count),
  sample_size: (Count, Count),
  has_lengths: Bool,
  most: u32,
  seed: Int,
) {
  var rng = random.new(seed)
  lengths = List.filled_by(totals.1, _ => rng.between(1, 30))
  parts: Parts = if has_lengths { :lengths(lengths) } else { :tiles(tile.0, tile.1) }
  sizes = if has_lengths {
    window_sizes(1, lengths.sorted()[lengths.size / 2])
  } else {
    window_sizes(tile.0, tile.1)
  }

  var sample = patchy(sample_size.0, 3 * sample_size.1, most, edit rng)
  sample[0][0] += 2  // This gives it a split to learn from.
  pattern = Pattern.learn(Grid.new(sample), :each(2))
  coarse = Grid.new(patchy(totals.0, totals.1, most, edit rng))
  detail = bursts.split(coarse, parts, edit rng, pattern)

  expect detail.comparison().map(scale => (scale.height, scale.width)) == sizes
  for scale in detail.comparison() {
    expect_same(scale.detail, plain_burstiness(detail.cells.rows, scale.height, scale.width))
    expect_same(scale.sample, plain_burstiness(sample, scale.height, scale.width))
  }
}

test "a window's sum may be larger than an Int" {
  var rng = random.new(1)
  most = Int.max_value()
  pattern = Pattern.learn(Grid.series([most, most, 0, 0]), :each(2))
  scales = bursts.split(Grid.series([1]), :each(2), edit rng, pattern).comparison()
  expect scales[0].sample == Burstiness { empty_fraction: 0.5, variation: 1.0, peak: 2.0 }
}

const level = Burstiness { empty_fraction: 0.0, variation: 0.0, peak: 1.0 }
const all_empty = Burstiness { ..level, empty_fraction: 1.0 }

fn per_cell(limits: List<Int>) -> Limits { :per_cell(Grid.series(limits)) }

fn rounded(figures: Burstiness) -> Text {
  [figures.empty_fraction, figures.variation, figures.peak].map(x => x.to_fixed(3)).join(" ")
}

test "a shop's closed hours aren't counted as bursts" {
  var rng = random.new(1)
  hours = List.filled_by(240, hour => if 11 <= hour % 24 < 19 { 10 } else { 0 })
  limits = per_cell(hours.map(orders => 100 * orders))
  pattern = Pattern.learn(Grid.series(hours), :each(24), limits)
  detail = bursts.split(Grid.series(List.filled(10, 80)), :each(24), edit rng, pattern, limits)
  expect detail.comparison().map(scale => scale.width) == [24, 12, 6, 3, 2, 1]
  for scale in detail.comparison() { expect scale.detail == level and scale.sample == level }
}

// The totals take all of the room, so the cells equal their limits.
fn two_full_totals(pattern: Pattern) -> Detail {
  var rng = random.new(1)
  limits = per_cell([0, 2, 4, 6, 0, 0, 3, 3])
  bursts.split(Grid.series([12, 6]), :each(4), edit rng, pattern, limits)
}

test "a window counts by its amount per open cell" {
  expect two_full_totals(Pattern.mild()).comparison().map(scale => rounded(scale.detail))
    == ["0.000 0.143 1.143", "0.000 0.374 1.500", "0.000 0.377 1.667"]
}

test "the sample has closed cells of its own, and what it holds in them is ignored" {
  pattern = Pattern.learn(Grid.series([9, 0, 4, 4]), :each(4), per_cell([0, 5, 5, 5]))
  expect two_full_totals(pattern).comparison().filter_map(scale => scale.sample).map(rounded)
    == ["0.000 0.000 1.000", "0.500 1.000 2.000", "0.333 0.707 1.500"]
}

test "a detail with no open cell has the figures of an empty one, at every scale" {
  var rng = random.new(1)
  limits: Limits = each(:each(0), per_cell([0, 0, 0, 0]))
  scales = bursts.split(Grid.series([0]), :each(4), edit rng, limits: limits).comparison()
  expect scales.map(scale => scale.detail) == [all_empty, all_empty, all_empty]
}

test "open cells that are all past the last whole window leave that scale no window" {
  var rng = random.new(1)
  limits = per_cell([0, 0, 0, 4, 4])
  pattern = Pattern.learn(Grid.series([0, 0, 0, 4, 4]), :each(5), limits)
  scales = bursts.split(Grid.series([8]), :each(5), edit rng, pattern, limits).comparison()
  expect scales.map(scale => scale.width) == [5, 3, 2, 1]
  expect scales.map(scale => scale.detail) == [level, all_empty, level, level]
  expect scales.map(scale => scale.sample) == [level, none, level, level]
}

// Limits that close about this many cells in ten, and give the others `most`.
fn drawn_limits(
  height: Int,
  width: Int,
  closed: Int,
  most: Int,
  edit rng: random.Rng,
) -> List<List<Int>> {
  List.filled_by(height, _ => {
    List.filled_by(width, _ => if rng.below(10) < closed { 0 } else { most })
  })
}

test "with closed cells too, the comparison agrees with a plain version" (
  tile: (Count, Count),
  totals: (Count, Count),
  sample_size: (Count, Count),
  closed: (Tenths, Tenths),
  is_refining: Bool,
  seed: Int,
) {
  var rng = random.new(seed)
  var sample = patchy(sample_size.0, 3 * sample_size.1, 99, edit rng)
  var sample_limits = drawn_limits(sample_size.0, 3 * sample_size.1, closed.0, 1, edit rng)

  // This gives it a split to learn from.
  sample[0][0] += 2
  for column in 0..2 { sample_limits[0][column] = 1 }
  pattern = Pattern.learn(Grid.new(sample), :each(2), :per_cell(Grid.new(sample_limits)))

  mosts = drawn_limits(totals.0 * tile.0, totals.1 * tile.1, closed.1, 99, edit rng)
  truth = mosts.map(row => row.map(most => rng.below(2) * rng.between(0, most)))
  coarse = Grid.new(tile_sums(truth, tile.0, tile.1))
  (parts, limits): (Parts, Limits) = (:tiles(tile.0, tile.1), :per_cell(Grid.new(mosts)))
  detail = if is_refining {
    // The coarser detail has other closed cells, which mustn't carry over.
    bursts.split(coarse, :each(1), edit rng, pattern, :per_cell(coarse)).refine(
      Block { bottom: totals.0, left: 0, right: totals.1 },
      parts,
      edit rng,
      pattern,
      limits,
    )
  } else {
    bursts.split(coarse, parts, edit rng, pattern, limits)
  }

  expect detail.comparison().map(scale => (scale.height, scale.width))
    == window_sizes(tile.0, tile.1)
  for scale in detail.comparison() {
    (height, width) = (scale.height, scale.width)
    ours = plain_open_burstiness(detail.cells.rows, mosts, height, width) else all_empty
    expect_same(scale.detail, ours)
    expect_same(scale.sample, plain_open_burstiness(sample, sample_limits, height, width))
  }
}

// The figures have to be exact, even for amounts that a float can't hold.
test "level detail shows no burstiness at any scale, wherever its closed cells lie" (
  tile: (Count, Count),
  totals: (Count, Count),
  closed: Tenths,
  seed: Int,
) {
  var rng = random.new(seed)
  most = rng.between(1, each(9, Int.max_value() / (tile.0 * tile.1)))
  cells = drawn_limits(totals.0 * tile.0, totals.1 * tile.1, closed, most, edit rng)
  coarse = Grid.new(tile_sums(cells, tile.0, tile.1))
  limits: Limits = :per_cell(Grid.new(cells))
  detail = bursts.split(coarse, :tiles(tile.0, tile.1), edit rng, limits: limits)
  expect detail.cells.rows == cells

  for scale in detail.comparison() {
    has_window = plain_open_burstiness(cells, cells, scale.height, scale.width) is not none
    expect scale.detail == if has_window { level } else { all_empty }
  }
}
