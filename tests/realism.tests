// Each test makes up true detail by a process that isn't a cascade, learns from one stretch of it,
// and splits the totals of another. The result should be about as bursty as the sample.

import bursts { Comparison, Grid, Limits, Parts, Pattern }
import random

// Storms start and stop at random, and the rain in one drifts from hour to hour.
fn rainfall(days: Int, edit rng: random.Rng) -> List<Int> {
  var hours = List<Int>(), is_raining = false, strength = 0.0
  for _ in 0..days * 24 {
    is_raining = rng.chance(if is_raining { 0.8 } else { 0.025 })
    strength = 0.7 * strength + 0.7 * rng.normal()
    hours.push(if is_raining { 1 + (6.0 * strength.exp()).to_int_clamped() } else { 0 })
  }

  hours
}

// Customers arrive independently, at this mean rate in each open hour.
fn orders(days: Int, rate: F64, is_open: fn(Int) -> Bool, edit rng: random.Rng) -> List<Int> {
  List.filled_by(days * 24, hour => {
    if is_open(hour % 24) {
      List.filled_by(200, _ => rng.chance(rate / 200.0)).count(came => came)
    } else {
      0
    }
  })
}

// Round showers fall on a square map.
fn showers(side: Int, edit rng: random.Rng) -> List<List<Int>> {
  var map = List.filled(side, List.filled(side, 0))
  for _ in 0..side * side / 150 {
    (y, x, radius) = (rng.below(side), rng.below(side), rng.between(2, 6))
    for row in max(y - radius, 0)..min(y + radius + 1, side) {
      for column in max(x - radius, 0)..min(x + radius + 1, side) {
        map[row][column] += max(radius * radius - (row - y).pow(2) - (column - x).pow(2), 0)
      }
    }
  }

  map
}

fn daily(hours: [Int]) -> Grid { Grid.series(hours.chunks(24).map(day => day.sum())) }

fn expect_alike(scales: [Comparison]) {
  expect scales.size >= 6
  for scale in scales {
    sample = scale.sample else panic("the sample is large enough")
    expect (scale.detail.empty_fraction - sample.empty_fraction).abs() < 0.04
    expect (scale.detail.variation / sample.variation - 1.0).abs() < 0.15
  }
}

test "hourly rain is as bursty as its sample" {
  var rng = random.new(each(1, 2, 3))
  pattern = Pattern.learn(Grid.series(rainfall(3000, edit rng)), :each(24))
  expect_alike(
    bursts.split(daily(rainfall(3000, edit rng)), :each(24), edit rng, pattern).comparison()
  )
}

test "rain that often reaches its limit is as bursty as its sample" {
  var rng = random.new(1)
  limit = each(10, 20, 50)
  sample = rainfall(3000, edit rng).map(rain => min(rain, limit))
  totals = daily(rainfall(3000, edit rng).map(rain => min(rain, limit)))
  pattern = Pattern.learn(Grid.series(sample), :each(24))
  expect_alike(bursts.split(totals, :each(24), edit rng, pattern, :each(limit)).comparison())
}

test "steady orders stay steady, whether they're few or many" {
  var rng = random.new(1)
  rate = each(0.3, 3.0, 40.0)
  pattern = Pattern.learn(Grid.series(orders(1000, rate, _ => true, edit rng)), :each(24))
  totals = daily(orders(1000, rate, _ => true, edit rng))
  expect_alike(bursts.split(totals, :each(24), edit rng, pattern).comparison())
}

test "a shop's orders are as bursty as its sample, within its opening hours" {
  var rng = random.new(1)
  limits: Limits =
    :per_cell(Grid.series(List.filled_by(24_000, hour => if 9 <= hour % 24 < 17 { 99 } else { 0 })))
  pattern = Pattern.learn(
    Grid.series(orders(1000, 2.0, hour => 9 <= hour < 17, edit rng)),
    :each(24),
    limits,
  )
  totals = daily(orders(1000, 2.0, hour => 9 <= hour < 17, edit rng))
  expect_alike(bursts.split(totals, :each(24), edit rng, pattern, limits).comparison())
}

test "a map of showers is as bursty as its sample" {
  var rng = random.new(1)
  parts: Parts = :tiles(8, 8)
  pattern = Pattern.learn(Grid.new(showers(400, edit rng)), parts)
  var totals = List.filled(50, List.filled(50, 0))
  for row, values in showers(400, edit rng) {
    for column, value in values { totals[row / 8][column / 8] += value }
  }

  expect_alike(bursts.split(Grid.new(totals), parts, edit rng, pattern).comparison())
}
