// The detail as a whole is about as bursty as its sample, at each scale.
//
// Each test makes up true detail by a process that isn't a cascade, learns from one stretch of it,
// and splits the totals of another. The result should be about as bursty as the sample. Both are
// measured by a plain version, so that a slip in the package's comparison can't hide one elsewhere.

import bursts { Detail, Grid, Limits, Parts, Pattern, Rhythm }
import random
import ./helpers/measures { cells_where, tile_sums }
import ./helpers/plain { plain_burstiness }
import ./helpers/samples { orders }

// Storms start and stop at random, and the rain in one drifts from hour to hour.
fn rainfall(days: Int, edit rng: random.Rng) -> List<Int> {
  var hours = List<Int>(), is_raining = false, strength = 0.0
  for _ in 0..days * 24 {
    is_raining = rng.chance(if is_raining { 0.8 } else { 0.025 })
    strength = 0.7 * strength + 0.7 * rng.normal()
    hours.push(if is_raining { 1 + (6.0 * strength.exp()).to_int_clamped() } else { 0 })
  }

  hours
}

// Round showers fall on a square map.
fn showers(side: Int, edit rng: random.Rng) -> List<List<Int>> {
  var map = List.filled(side, List.filled(side, 0))
  for _ in 0..side * side / 150 {
    (y, x, radius) = (rng.below(side), rng.below(side), rng.between(2, 6))
    for row in max(y - radius, 0)..min(y + radius + 1, side) {
      for column in max(x - radius, 0)..min(x + radius + 1, side) {
        map[row][column] += max(radius * radius - (row - y).pow(2) - (column - x).pow(2), 0)
      }
    }
  }

  map
}

fn daily(hours: [Int]) -> Grid { Grid.series(hours.chunks(24).map(day => day.sum())) }

// How the detail differs from the sample, through windows of one size.
data Mismatch { extra_empty: F64, variation_ratio: F64 }

fn mismatch(cells: [List<Int>], sample: [List<Int>], height: Int, width: Int) -> Mismatch {
  ours = plain_burstiness(cells, height, width) else panic("the detail is large enough")
  theirs = plain_burstiness(sample, height, width) else panic("the sample is large enough")
  Mismatch {
    extra_empty: ours.empty_fraction - theirs.empty_fraction,
    variation_ratio: ours.variation / theirs.variation,
  }
}

fn expect_small(found: Mismatch) {
  expect found.extra_empty.abs() < 0.04
  expect (found.variation_ratio - 1.0).abs() < 0.15
}

const day_scales: List<Int> = [24, 12, 6, 3, 2, 1]

fn expect_alike(detail: Detail, sample: Grid, scales: [Int] = day_scales) {
  for hours in scales {
    expect_small(mismatch(detail.cells.rows, sample.rows, 1, hours))
  }
}

test "hourly rain is as bursty as its sample" {
  var rng = random.new(each(1, 2, 3))
  sample = Grid.series(rainfall(3000, edit rng))
  pattern = Pattern.learn(sample, :each(24))
  expect_alike(bursts.split(daily(rainfall(3000, edit rng)), :each(24), edit rng, pattern), sample)
}

test "rain from a gauge that tips by fives is as bursty as its sample, in packs of 5" {
  var rng = random.new(each(1, 2, 3))
  sample = Grid.series(rainfall(20 * 365, edit rng).map(rain => 5 * rain))
  totals = daily(rainfall(20 * 365, edit rng).map(rain => 5 * rain))
  detail = bursts.split(totals, :each(24), edit rng, Pattern.learn(sample, :each(24)), pack: 5)
  expect detail.cells.rows[0].all(rain => rain % 5 == 0)
  expect_alike(detail, sample)
}

test "a part pack falls with the rest of the rain, and leaves the dry hours dry" {
  var rng = random.new(1)
  sample = Grid.series(rainfall(3000, edit rng).map(rain => 5 * rain))
  totals = Grid.series(daily(rainfall(3000, edit rng)).rows[0].map(rain => max(5 * rain - 2, 0)))
  pattern = Pattern.learn(sample, :each(24))
  expect_alike(bursts.split(totals, :each(24), edit rng, pattern, pack: 5), sample)
}

test "rain that often reaches its limit is as bursty as its sample" {
  var rng = random.new(1)
  limit = each(10, 20, 50)
  sample = Grid.series(rainfall(3000, edit rng).map(rain => min(rain, limit)))
  totals = daily(rainfall(3000, edit rng).map(rain => min(rain, limit)))
  pattern = Pattern.learn(sample, :each(24))
  expect_alike(bursts.split(totals, :each(24), edit rng, pattern, :each(limit)), sample)
}

test "steady orders stay steady, whether they're few or many" {
  var rng = random.new(1)
  rate = each(0.3, 3.0, 40.0)
  sample = Grid.series(orders(24_000, _ => rate, edit rng))
  pattern = Pattern.learn(sample, :each(24))
  totals = daily(orders(24_000, _ => rate, edit rng))
  expect_alike(bursts.split(totals, :each(24), edit rng, pattern), sample)
}

fn shop_rate(hour: Int) -> F64 {
  if 9 <= hour % 24 < 17 { 2.0 } else { 0.0 }
}

test "a shop's orders are as bursty as its sample, within its opening hours" {
  var rng = random.new(1)
  limits: Limits =
    :per_cell(Grid.series(List.filled_by(24_000, hour => if 9 <= hour % 24 < 17 { 99 } else { 0 })))
  sample = Grid.series(orders(24_000, shop_rate, edit rng))
  pattern = Pattern.learn(sample, :each(24), limits)
  totals = daily(orders(24_000, shop_rate, edit rng))
  expect_alike(bursts.split(totals, :each(24), edit rng, pattern, limits), sample)
}

test "a map of showers is as bursty as its sample" {
  var rng = random.new(1)
  parts: Parts = :tiles(8, 8)
  sample = Grid.new(showers(400, edit rng))
  totals = tile_sums(showers(400, edit rng), 8, 8)
  detail = bursts.split(Grid.new(totals), parts, edit rng, Pattern.learn(sample, parts))
  for (height, width) in [(8, 8), (8, 4), (4, 4), (4, 2), (2, 2), (2, 1), (1, 1)] {
    expect_small(mismatch(detail.cells.rows, sample.rows, height, width))
  }
}

const year: List<Int> = [744, 672, 744, 720, 744, 720, 744, 744, 720, 744, 720, 744]
const month_scales: List<Int> = [744, 372, 186, 93, 47, 24, 12, 6, 3, 2, 1]

fn calendar(years: Int) -> List<Int> { List.filled_by(12 * years, month => year[month % 12]) }

fn monthly(hours: [Int], months: [Int]) -> Grid {
  Grid.series(
    List.filled_by(months.size, month => hours[months[..month].sum()..][..months[month]].sum())
  )
}

// Adds up the hours by month, and splits those totals again.
fn by_way_of_months(hours: [Int], months: [Int], sample: Grid, edit rng: random.Rng) -> Detail {
  parts: Parts = :lengths(copy months)
  bursts.split(monthly(hours, months), parts, edit rng, Pattern.learn(sample, parts))
}

test "steady orders stay steady over months of uneven length" {
  var rng = random.new(1)
  months = calendar(20)
  sample = Grid.series(orders(months.sum(), _ => 3.0, edit rng))
  hours = orders(months.sum(), _ => 3.0, edit rng)
  expect_alike(by_way_of_months(hours, months, sample, edit rng), sample, month_scales)
}

table weekday_rate(hour: Int) -> F64 {
  0..=5   => 1.0
  6..=10  => 10.0
  11..=13 => 30.0
  14..=17 => 10.0
  18..=20 => 20.0
  else    => 4.0
}

// Hours count from a Monday at midnight.
fn is_weekend(hour: Int) -> Bool { hour / 24 % 7 >= 5 }

fn day_factor(hour: Int) -> F64 {
  if is_weekend(hour) { 0.4 } else { 1.0 }
}

// A week with rushes at lunch and in the evening.
fn rate_with_rushes(hour: Int) -> F64 { weekday_rate(hour % 24) * day_factor(hour) }

// Learns from ten years of such orders, and splits the months of another ten with their rhythm.
fn split_by_a_weekly_rhythm(seed: Int, is_learned_with_it: Bool = true) -> (Detail, Grid) {
  var rng = random.new(seed)
  months = calendar(10)
  sample = Grid.series(orders(months.sum(), rate_with_rushes, edit rng))
  week = Rhythm.learn(sample, 1, 168)
  pattern =
    Pattern.learn(sample, :lengths(year), rhythm: if is_learned_with_it { week } else { none })
  totals = monthly(orders(months.sum(), rate_with_rushes, edit rng), months)
  (bursts.split(totals, :lengths(months), edit rng, pattern, rhythm: week), sample)
}

fn percent_when(detail: Detail, is_counted: fn(Int) -> Bool) -> F64 {
  100.0 * F64(cells_where(detail.cells.rows[0], is_counted).sum()) / F64(detail.cells.rows[0].sum())
}

test "with a weekly rhythm, monthly orders fall at the right hours, and are as bursty as the sample" {
  (detail, sample) = split_by_a_weekly_rhythm(each(1, 2, 3))
  expect (percent_when(detail, hour => hour % 24 < 6) - 2.3).abs() < 0.5
  expect (percent_when(detail, hour => hour % 24 == 12) - 11.6).abs() < 0.5
  expect (percent_when(detail, hour => is_weekend(hour)) - 13.8).abs() < 0.5
  expect_alike(detail, sample, month_scales[2..])
}

test "monthly bottles in packs of six, with a weekly rhythm, are as bursty as their sample" {
  var rng = random.new(1)
  months = calendar(10)
  sample = Grid.series(orders(months.sum(), rate_with_rushes, edit rng).map(packs => 6 * packs))
  totals = monthly(orders(months.sum(), rate_with_rushes, edit rng).map(packs => 6 * packs), months)
  week = Rhythm.learn(sample, 1, 168)
  pattern = Pattern.learn(sample, :lengths(year), rhythm: week)
  detail = bursts.split(totals, :lengths(months), edit rng, pattern, rhythm: week, pack: 6)
  expect detail.cells.rows[0].all(bottles => bottles % 6 == 0)
  expect_alike(detail, sample, month_scales[2..])
}

test "nights that are nearly empty don't teach busy hours to be empty" {
  var rng = random.new(1)
  night_rate = each(0.02, 0.1, 0.3)
  hours = orders(
    24_000,
    hour => if 6 <= hour % 24 < 21 { weekday_rate(hour % 24) } else { night_rate },
    edit rng,
  )
  sample = Grid.series(hours)
  day = Rhythm.learn(sample, 1, 24)
  pattern = Pattern.learn(sample, :each(24), rhythm: day)
  detail = bursts.split(daily(sample.rows[0]), :each(24), edit rng, pattern, rhythm: day)
  expect_alike(detail, sample)

  busy_hours = cells_where(detail.cells.rows[0], hour => 6 <= hour % 24 < 21)
  expect busy_hours.count(count => count == 0) < busy_hours.size / 50
}

test "with a rhythm, one hour of the day varies from weekday to weekday as the sample's does" {
  (detail, sample) = split_by_a_weekly_rhythm(1)
  for hour_of_day in 0..24 {
    ours =
      cells_where(detail.cells.rows[0], hour => hour % 24 == hour_of_day and not is_weekend(hour))
    theirs = cells_where(sample.rows[0], hour => hour % 24 == hour_of_day and not is_weekend(hour))
    expect (mismatch([ours], [theirs], 1, 1).variation_ratio - 1.0).abs() < 0.15
  }

  night = cells_where(detail.cells.rows[0], hour => hour % 24 < 6).max() else 0
  expect night < 2 * (cells_where(sample.rows[0], hour => hour % 24 < 6).max() else 0)
}

test "a sample with about one pack an hour doesn't teach too many gaps, even if it's short" {
  var rng = random.new(1)
  days = each(1000, 14)
  packs = orders(
    24 * days,
    hour => if hour % 24 < 21 { 0.1 * weekday_rate(hour % 24) } else { 0.1 },
    edit rng,
  )
  sample = Grid.series(packs.map(count => 6 * count))
  day = Rhythm.learn(sample, 1, 24)
  pattern = Pattern.learn(sample, :each(24), rhythm: day)
  totals = Grid.series(List.filled_by(1000, at => sample.rows[0][at % days * 24..][..24].sum()))
  detail = bursts.split(totals, :each(24), edit rng, pattern, rhythm: day, pack: 6)
  expect_alike(detail, sample)
}

// The tests below find where the likeness stops, and hold the figures for that. README.md quotes
// the main ones. They split the sample's own totals, so any difference comes from the splitting.

// A week whose days are busy from 8:00 to 20:00.
fn rate_with_busy_days(hour: Int) -> F64 {
  day_factor(hour) * if 8 <= hour % 24 < 20 { 20.0 } else { 2.0 }
}

// Measures a series through windows that start at this hour.
fn mismatch_from(start: Int, detail: Detail, sample: Grid, hours: Int) -> Mismatch {
  mismatch([copy detail.cells.rows[0][start..]], [copy sample.rows[0][start..]], 1, hours)
}

test "over uneven months, orders with a weekly rhythm vary too much from week to week" {
  var rng = random.new(1)
  months = calendar(10)
  sample = Grid.series(orders(months.sum(), rate_with_busy_days, edit rng))
  detail = by_way_of_months(sample.rows[0], months, sample, edit rng)
  expect_alike(detail, sample, [93, 47, 24, 6, 3, 2, 1])
  for (hours, ratio) in [(744, 1.2), (372, 1.5), (186, 2.0), (12, 1.2)] {
    expect (mismatch_from(0, detail, sample, hours).variation_ratio / ratio - 1.0).abs() < 0.1
  }
}

test "a weekly rhythm's variation is kept in windows that line up with the splits, and not in others" {
  var rng = random.new(1)
  months = List.filled(120, 744)
  sample = Grid.series(orders(months.sum(), rate_with_busy_days, edit rng))
  detail = by_way_of_months(sample.rows[0], months, sample, edit rng)
  expect_alike(detail, sample, [744, 372, 186, 93])
  expect 2.0 < mismatch_from(72, detail, sample, 186).variation_ratio < 2.4
}

test "rain that's split from months has too few dry days" {
  var rng = random.new(1)
  months = calendar(10)
  sample = Grid.series(rainfall(months.sum() / 24, edit rng))
  detail = by_way_of_months(sample.rows[0], months, sample, edit rng)
  expect -0.06 < mismatch_from(0, detail, sample, 24).extra_empty < -0.02
  for hours in month_scales {
    found = mismatch_from(0, detail, sample, hours)
    expect -0.08 < found.extra_empty < 0.04 and (found.variation_ratio - 1.0).abs() < 0.15
  }
}

test "rain that's split from days has too few dry days, if those start at 9 in the morning" {
  var rng = random.new(1)
  sample = Grid.series(rainfall(3000, edit rng))
  detail =
    bursts.split(daily(sample.rows[0]), :each(24), edit rng, Pattern.learn(sample, :each(24)))
  expect -0.08 < mismatch_from(9, detail, sample, 24).extra_empty < -0.04
}

test "a pattern that's learned without the rhythm counts its rushes again as bursts" {
  (detail, sample) = split_by_a_weekly_rhythm(1, is_learned_with_it: false)
  for (hours, ratio) in [(186, 2.2), (1, 1.4)] {
    expect (mismatch_from(0, detail, sample, hours).variation_ratio / ratio - 1.0).abs() < 0.1
  }
}
