// Closed cells make no open cell burstier than the sample. These tests look at the open cells one
// position at a time, since the comparison's figures pool them all.

import bursts { Grid, Limits, Parts, Pattern }
import random
import ./helpers/calls { Height, Tenths }
import ./helpers/measures { tile_sums, variation }
import ./helpers/samples { arrivals }

const runs = 2000

// What each open cell of a tile had in each run, in the sample and in the detail.
data Histories { sample: List<List<Int>>, detail: List<List<Int>> }

// Learns from a row of tiles that have steady orders in their open cells, and splits its totals.
fn split_steady_orders(is_open: [List<Bool>], rate: F64, edit rng: random.Rng) -> Histories {
  width = is_open[0].size
  parts: Parts = :tiles(is_open.size, width)
  mosts =
    is_open.map(row => List.filled_by(runs * width, at => if row[at % width] { 9999 } else { 0 }))
  limits: Limits = :per_cell(Grid.new(mosts))
  sample = mosts.map(row => row.map(most => if most > 0 { arrivals(rate, edit rng) } else { 0 }))
  totals = tile_sums(sample, is_open.size, width)
  pattern = Pattern.learn(Grid.new(sample), parts, limits)
  detail = bursts.split(Grid.new(totals), parts, edit rng, pattern, limits)
  Histories {
    sample: by_open_cell(sample, is_open),
    detail: by_open_cell(detail.cells.rows, is_open),
  }
}

fn by_open_cell(cells: [List<Int>], is_open: [List<Bool>]) -> List<List<Int>> {
  var histories = List<List<Int>>()
  for row, flags in is_open {
    for column, flag in flags {
      if flag {
        histories.push(List.filled_by(runs, run => cells[row][run * flags.size + column]))
      }
    }
  }

  histories
}

test "a shop that opens at 11 has no rush in its first hour" {
  var rng = random.new(1)
  closes = each(19, 24)
  hours = split_steady_orders([List.filled_by(24, hour => 11 <= hour < closes)], 40.0, edit rng)
  expect hours.sample[0].all(orders => orders < 90) and hours.detail[0].all(orders => orders < 90)
  expect (variation(hours.detail[0]) / variation(hours.sample.flatten()) - 1.0).abs() < 0.15
}

test "each open cell is about as bursty as the sample, wherever the closed ones lie" (
  height: Height,
  closed: Tenths,
  seed: Int,
) {
  var rng = random.new(seed)
  width = rng.between(3, 24 / height)

  // A stretch that may wrap around is open, like a bar's night, but some of its cells are closed.
  (opens, length) = (rng.below(width), rng.between(2, width))
  var is_open = List.filled_by(height, _ => {
    List.filled_by(width, at => (at - opens).floor_mod(width) < length and rng.below(12) >= closed)
  })

  // It takes two open cells to make a split to learn from.
  for end in [opens, (opens + length - 1) % width] { is_open[rng.below(height)][end] = true }
  cells = split_steady_orders(is_open, F64(rng.between(2, 12)), edit rng)

  // On a map, every straight cut may be uneven, as it is through five cells in a cross.
  allowed = if height == 1 { 0.2 } else { 0.4 }
  expected = variation(cells.sample.flatten())
  for history in cells.detail { expect (variation(history) / expected - 1.0).abs() < allowed }
}
