// The comparison's figures are those of a plain version, for the detail and for the sample.

import bursts { Burstiness, Grid, Parts, Pattern }
import random
import ./plain { plain_burstiness }

type Count = Int where 1 <= it <= 9

fn expect_same(actual: Burstiness?, expected: Burstiness?) {
  expect (actual is none) == (expected is none)
  if actual is some(ours) and expected is some(plain) {
    expect ours.empty_fraction == plain.empty_fraction
    expect (ours.variation - plain.variation).abs() < 1e-9
    expect (ours.peak - plain.peak).abs() < 1e-9
  }
}

fn patchy(height: Int, width: Int, most: Int, edit rng: random.Rng) -> List<List<Int>> {
  List.filled_by(height, _ => List.filled_by(width, _ => rng.below(2) * rng.between(0, most)))
}

// The size of one total, and then of the larger half of each size, down to one cell.
fn window_sizes(height: Int, width: Int) -> List<(Int, Int)> {
  var sizes: List<(Int, Int)> = [(height, width)], rows = height, columns = width
  while rows * columns > 1 {
    if rows > columns { rows = rows.ceil_div(2) } else { columns = columns.ceil_div(2) }
    sizes.push((rows, columns))
  }

  sizes
}

test "the comparison agrees with a plain version, whatever the shape" (
  tile: (Count, Count),
  totals: (Count, Count),
  sample_size: (Count, Count),
  has_lengths: Bool,
  most: u32,
  seed: Int,
) {
  var rng = random.new(seed)
  lengths = List.filled_by(totals.1, _ => rng.between(1, 30))
  parts: Parts = if has_lengths { :lengths(lengths) } else { :tiles(tile.0, tile.1) }
  sizes = if has_lengths {
    window_sizes(1, lengths.sorted()[lengths.size / 2])
  } else {
    window_sizes(tile.0, tile.1)
  }

  var sample = patchy(sample_size.0, 3 * sample_size.1, most, edit rng)
  sample[0][0] += 2  // This gives it a split to learn from.
  pattern = Pattern.learn(Grid.new(sample), :each(2))
  coarse = Grid.new(patchy(totals.0, totals.1, most, edit rng))
  detail = bursts.split(coarse, parts, edit rng, pattern)

  expect detail.comparison().map(scale => (scale.height, scale.width)) == sizes
  for scale in detail.comparison() {
    expect_same(scale.detail, plain_burstiness(detail.cells.rows, scale.height, scale.width))
    expect_same(scale.sample, plain_burstiness(sample, scale.height, scale.width))
  }
}

test "a window's sum may be larger than an Int" {
  var rng = random.new(1)
  most = Int.max_value()
  pattern = Pattern.learn(Grid.series([most, most, 0, 0]), :each(2))
  scales = bursts.split(Grid.series([1]), :each(2), edit rng, pattern).comparison()
  expect scales[0].sample == Burstiness { empty_fraction: 0.5, variation: 1.0, peak: 2.0 }
}
