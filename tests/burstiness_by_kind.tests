// A sample may mix totals of several kinds, and quiet cells with busy ones. Each kind in the detail
// should be about as bursty as that kind in the sample, which figures for the whole would hide.

import bursts { Grid, Pattern, Rhythm }
import random
import ./helpers/measures { cells_where, empty_fraction, variation }
import ./helpers/samples { orders, repeated, rhythm_of }

// Learns from the sample, and splits many totals of one size in the same way.
fn split_like(
  sample: [Int],
  length: Int,
  total: Int,
  totals: Int,
  edit rng: random.Rng,
  rhythm: Rhythm? = none,
) -> List<Int> {
  pattern = Pattern.learn(Grid.series(copy sample), :each(length), rhythm: rhythm)
  series = Grid.series(List.filled(totals, total))
  bursts.split(series, :each(length), edit rng, pattern, rhythm: rhythm).cells.rows[0]
}

test "busy days don't get the gaps of the sample's Sundays" {
  var rng = random.new(each(1..=5))
  (days, total) = each((364, 2200), (28, 2200), (28, 2400))
  sample = orders(24 * days, hour => if hour / 24 % 7 < 6 { 100.0 } else { 0.2 }, edit rng)
  hours = split_like(sample, 24, total, 365, edit rng)
  expect hours.all(count => 30 <= count <= 180) and variation(hours) < 0.15
}

test "a total just under the sample's large ones is split as they are, and a small one isn't" {
  var rng = random.new(1)
  sample = repeated([2, 0], 50) + repeated([100, 100], 300)
  (total, sides) = each((200, [100, 100]), (199, [99, 100]), (2, [0, 2]))
  expect split_like(sample, 2, total, 1000, edit rng).chunks(2).all(pair => pair.sorted() == sides)
}

test "of two amounts that are as near, the smaller stands in" {
  var rng = random.new(1)
  sample = repeated([4, 0], 30) + repeated([32, 32], 30)
  (total, sides) = each((16, [0, 16]), (17, [8, 9]))
  expect split_like(sample, 2, total, 1000, edit rng).chunks(2).all(pair => pair.sorted() == sides)
}

// About this many orders, all within a few hours that start at any time of day.
fn rush(total: Int, hours: Int, edit rng: random.Rng) -> List<Int> {
  start = rng.between(0, 24 - hours)
  List.filled_by(24, hour => if start <= hour < start + hours {
    rng.between(9 * total, 11 * total) / (10 * hours)
  } else {
    0
  })
}

type Rate = Int where 30 <= it <= 120
type Days = Int where 8 <= it <= 60
type RushHours = Int where 1 <= it <= 4

test "a total is about as bursty as the sample's totals of its size, whatever others there are" (
  rate: Rate,
  steady_days: Days,
  rush_days: Days,
  rush_hours: RushHours,
  seed: Int,
) {
  var rng = random.new(seed)

  // The rushes are far smaller or larger than a steady day, but some have hours as busy as its own.
  usual = 24 * rate
  rush_total = [8, rate, 2 * rate, 6 * rate, usual / 2, 2 * usual, 50 * usual][rng.below(7)]
  steady = orders(24 * steady_days, _ => F64(rate), edit rng)
  rushes =
    List.filled_by(rush_days, _ => rush(rush_total, rush_hours, edit rng)).flat_map(day => day)
  percent = rng.between(-10, 10)

  hours = split_like(steady + rushes, 24, usual + usual * percent / 100, 100, edit rng)
  expect empty_fraction(hours) == 0.0 and (variation(hours) / variation(steady) - 1.0).abs() < 0.25

  usual_rush = rushes.sum() / rush_days
  rushed = split_like(steady + rushes, 24, usual_rush + usual_rush * percent / 100, 100, edit rng)
  expect (empty_fraction(rushed) - empty_fraction(rushes)).abs() < 0.04
  expect (variation(rushed) / variation(rushes) - 1.0).abs() < 0.25
}

test "steady days stay steady, though smaller ones have as much in one hour as they have in two" {
  var rng = random.new(1)
  sample = repeated([100, 100, 100, 100], 100) + repeated([200, 0, 0, 0], 100)
  expect split_like(sample, 4, 400, 100, edit rng).all(cell => cell == 100)
  expect split_like(sample, 4, 200, 100, edit rng).all(cell => cell is 0 | 200)
}

fn is_daytime(hour: Int) -> Bool { 7 <= hour % 24 < 22 }

test "with a rhythm, a night hour doesn't get a day hour's load" {
  var rng = random.new(each(1..=4))
  (day_rate, total) = each((100.0, 1518), (500.0, 7518))
  sample = orders(24 * 365, hour => if is_daytime(hour) { day_rate } else { 2.0 }, edit rng)
  hours = split_like(sample, 24, total, 365, edit rng, Rhythm.learn(Grid.series(sample), 1, 24))
  for hour, count in hours {
    expect if is_daytime(hour) { count >= 30 } else { count <= 20 }
  }

  for by_day in [false, true] {
    ours = variation(cells_where(hours, hour => is_daytime(hour) == by_day))
    theirs = variation(cells_where(sample, hour => is_daytime(hour) == by_day))
    expect (ours / theirs - 1.0).abs() < 0.4
  }
}

test "a quiet cell that varies a lot doesn't make its busy neighbor vary as much" {
  var rng = random.new(1)
  sample = repeated([1, 100, 100, 100, 3, 100, 100, 100], 50)
  for at, cell in split_like(sample, 4, 302, 1000, edit rng, rhythm_of([1, 50, 50, 50])) {
    expect if at % 4 == 0 { cell <= 10 } else { cell >= 90 }
  }
}

test "with a rhythm, one odd value doesn't decide every small split" {
  var rng = random.new(1)
  sample = repeated([1, 1], 500) + [3, 0]
  cells = split_like(sample, 2, 2, 1000, edit rng, rhythm_of([10_000, 9999]))
  expect cells.chunks(2).filter(pair => pair == [1, 1]).size >= 950
}

type Batch = Int where 1 <= it <= 3
type Length = Int where 2 <= it <= 12

test "with any rhythm, each quiet or busy cell is about as bursty as the sample's" (
  length: Length,
  batch: Batch,
  seed: Int,
) {
  var rng = random.new(seed)
  rates = List.filled_by(length, _ => [1, 2, 5, 20, 60][rng.below(5)])
  runs = 1000

  sample =
    orders(runs * length, at => F64(rates[at % length]), edit rng).map(count => batch * count)
  rhythm = rhythm_of(rates)
  pattern = Pattern.learn(Grid.series(sample), :each(length), rhythm: rhythm)
  totals = Grid.series(sample.chunks(length).map(cells => cells.sum()))
  detail = bursts.split(totals, :each(length), edit rng, pattern, rhythm: rhythm).cells.rows[0]
  for place in 0..length {
    ours = cells_where(detail, at => at % length == place)
    theirs = cells_where(sample, at => at % length == place)
    expect (variation(ours) / variation(theirs) - 1.0).abs() < 0.4
    expect ours.all(cell => cell <= 2 * (theirs.max() else 0) + 10)
    if rates[place] >= 20 { expect empty_fraction(ours) == 0.0 }
  }
}

// Splits the sample's own totals, ten times over, and sets each place's variation beside the
// sample's.
fn variation_ratios(sample: [Int], weights: List<Int>, edit rng: random.Rng) -> List<F64> {
  (length, rhythm) = (weights.size, rhythm_of(weights))
  pattern = Pattern.learn(Grid.series(copy sample), :each(length), rhythm: rhythm)
  totals = Grid.series(repeated(sample.chunks(length).map(cells => cells.sum()), 10))
  detail = bursts.split(totals, :each(length), edit rng, pattern, rhythm: rhythm).cells.rows[0]
  List.filled_by(length, place => {
    variation(cells_where(detail, at => at % length == place))
      / variation(cells_where(sample, at => at % length == place))
  })
}

// The first cell averages 1, but gets its orders four at a time. The others are steady.
fn with_a_clumped_cell(rates: [Int], edit rng: random.Rng) -> List<Int> {
  length = rates.size
  var cells = orders(
    1000 * length,
    at => if at % length == 0 { 0.25 } else { F64(rates[at % length]) },
    edit rng,
  )
  for at in 0..cells.size by length { cells[at] *= 4 }
  cells
}

test "a quiet cell stays bursty beside busy ones that stay steady" {
  var rng = random.new(1)
  rates: List<Int> = each([1, 5], [1, 20], [1, 60, 60], [1, 20, 60, 20])
  ratios = variation_ratios(with_a_clumped_cell(rates, edit rng), rates, edit rng)
  expect ratios.all(ratio => (ratio - 1.0).abs() < 0.4)
}

// This is where the likeness stops. The sample's totals of 2 never gave the first cell anything,
// but a total's cells have to average by their weights.
test "a cell shares its clumps with a neighbor that holds less than one of them" {
  var rng = random.new(1)
  ratios = variation_ratios(with_a_clumped_cell([1, 2], edit rng), [1, 2], edit rng)
  expect (ratios[0] - 0.75).abs() < 0.05 and (ratios[1] - 1.5).abs() < 0.1
}

type Odd = Int where 2 <= it <= 9

test "a rhythm that's all but level leaves small totals as bursty as no rhythm does" (
  length: Length,
  odd: Odd,
  seed: Int,
) {
  var rng = random.new(seed)
  wet = 0.5 + 0.5 * rng.float()
  var sample = List.filled_by(500 * length, _ => if rng.chance(wet) { 1 } else { 0 })
  sample[rng.below(sample.size)] = odd
  rhythm = rhythm_of(List.filled_by(length, _ => rng.between(9990, 10_000)))
  total = rng.between(2, length)
  with_rhythm = split_like(sample, length, total, 2000, edit rng, rhythm)
  without = split_like(sample, length, total, 2000, edit rng)
  expect (empty_fraction(with_rhythm) - empty_fraction(without)).abs() < 0.04
}
