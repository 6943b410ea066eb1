import random
import ./tests/helpers/calls { Tenths }
import ./tests/helpers/plain { plain_weight }
import ./tests/helpers/plain_learning {
  Cell, Cells, PlainSplit, doublings_to_reach, plain_empty_fraction, plain_neighbors, plain_scales,
}
import ./tests/helpers/samples { drawn_rhythm }

test "a guess is made of fractions" {
  bad = each(-0.1, 1.1, 0.0 / 0.0)
  expect Pattern.guess(bad, 0.5) fails :not_a_fraction
  expect Pattern.guess(0.5, bad) fails :not_a_fraction
}

expect Pattern.guess(0.2, 0.3).unevenness().is_empty()

test "it learns how often a side is empty, and how lopsided the other splits are" {
  pattern = Pattern.learn(Grid.series([6, 2, 0, 8, 0, 0, 1, 3]), :each(4))
  expect pattern.unevenness() == [
    Unevenness { cells: 2, splits: 3, empty_fraction: 1.0 / 3.0, lopsidedness: 0.5 },
    Unevenness { cells: 4, splits: 2, empty_fraction: 0.5, lopsidedness: 0.0 },
  ]
}

test "an even sample has no lopsided splits, even where the halves differ in size" {
  parts: Parts = each(:each(7), :tiles(3, 5), :lengths([6, 7, 7]), :each(Int.max_value()))
  scales = Pattern.learn(Grid.new(List.filled(4, List.filled(23, 9))), parts).unevenness()
  expect scales.all(scale => scale.empty_fraction == 0.0 and scale.lopsidedness == 0.0)
}

test "closed hours aren't mistaken for bursts" {
  limits: Limits = :per_cell(Grid.series([0, 0, 0, 9, 9, 9, 0, 0]))
  scales = Pattern.learn(Grid.series([0, 7, 0, 5, 5, 5, 0, 0]), :each(8), limits).unevenness()
  expect scales.map(scale => (scale.cells, scale.empty_fraction, scale.lopsidedness))
    == [(2, 0.0, some(0.0)), (3, 0.0, some(0.0))]
}

// The lopsidedness of each split that a new one may be drawn from, which is 1 for an empty side.
fn choices(pattern: Pattern, cells: Int, weights: (Int, Int), amount: Int, due: F64) -> List<F64> {
  guide = Guide { pattern, dues: Dues.new(due, weights.0 + weights.1) }
  :seen(neighbors) = guide.odds(
    Side { open_cells: cells / 2, weight: weights.0, room: amount },
    Side { open_cells: cells - cells / 2, weight: weights.1, room: amount },
    amount,
    1,
  ) else panic("the pattern was learned")
  List.filled_by(neighbors.count, at => neighbors.at(at).lopsidedness())
}

fn empty_chance(pattern: Pattern, cells: Int, amount: Int) -> F64 {
  seen = choices(pattern, cells, (1, 1), amount, F64(amount))
  F64(seen.count(lopsidedness => lopsidedness == 1.0)) / F64(seen.size)
}

test "small and large amounts are learned apart" {
  drizzle = List.filled_by(200, hour => hour % 2 * (2 + hour % 5))
  storms = List.filled_by(200, hour => 500 + hour / 2)
  pattern = Pattern.learn(Grid.series(drizzle + storms), :each(2))
  expect empty_chance(pattern, 2, each(2, 4)) == 1.0
  expect empty_chance(pattern, 2, each(1100, 1_000_000)) == 0.0
}

test "each scale is learned apart, and the largest stands in for those above it" {
  pattern = Pattern.learn(Grid.series([5, 5, 0, 0]), :each(4))
  expect empty_chance(pattern, 2, 10) == 0.0
  expect empty_chance(pattern, each(3, 4, 744), 10) == 1.0
}

test "a sample's sums may be larger than an Int" {
  scales = Pattern.learn(Grid.series(List.filled(4, Int.max_value())), :each(4)).unevenness()
  expect scales.map(scale => scale.splits) == [2, 1]
}

test "a sample with no real split is refused" {
  values: List<Int> = each([], [9], [0, 0, 0, 0], [0, 1, 0, 0])
  expect Pattern.learn(Grid.series(values), :each(4)) fails :nothing_to_learn
}

test "a sample's totals need parts" {
  parts: Parts = each(:each(0), :tiles(0, 2), :lengths([]), :lengths([2, 0, 2]))
  expect Pattern.learn(Grid.series([3, 4]), parts) fails :no_parts
}

fn expect_summary(summary: Unevenness, splits: [PlainSplit]) {
  shared = splits.filter_map(split => split.lopsidedness)
  expect summary.cells == splits.map(split => split.open_cells).max()
  expect summary.splits == splits.size and summary.empty_fraction == plain_empty_fraction(splits)
  expect (summary.lopsidedness is none) == shared.is_empty()
  if summary.lopsidedness is some(mean) {
    expect (mean - shared.sum() / F64(shared.size)).abs() < 1e-12
  }
}

fn expect_choices(found: [F64], splits: [PlainSplit]) {
  expected = splits.map(split => split.lopsidedness else 1.0).sorted_by(choice => choice)
  expect found.size == expected.size
  for at, choice in found.sorted_by(choice => choice) {
    expect (choice - expected[at]).abs() < 1e-12
  }
}

type Length = Int where 1 <= it <= 12

test "learning agrees with a plain version, and so do the odds of a split" (
  size: (Length, Length),
  tile: (Length, Length),
  has_lengths: Bool,
  has_rhythm: Bool,
  closed: Tenths,
  most: u16,
  seed: Int,
) {
  var rng = random.new(seed)
  width = 6 * size.1 - rng.below(6)
  sample =
    List.filled_by(size.0, _ => List.filled_by(width, _ => rng.below(3) * rng.between(0, most)))
  limits =
    sample.map(row => row.map(_ => if rng.below(12) < closed { 0 } else { rng.between(1, 9) }))
  rhythm: Rhythm? = if has_rhythm { drawn_rhythm(edit rng) } else { none }
  start = rng.below(rhythm?.weights.width else 1)
  cells: Cells = List.filled_by(size.0, row => {
    List.filled_by(width, at => {
      weight = plain_weight(rhythm, start, row, at)
      if limits[row][at] > 0 and weight > 0 {
        some(Cell { value: sample[row][at], weight })
      } else {
        none
      }
    })
  })

  lengths = List.filled_by(tile.0, _ => rng.between(1, 2 * tile.1))
  (parts, scales): (Parts, List<List<PlainSplit>>) = if has_lengths {
    (:lengths(lengths), plain_scales(cells, 1, lengths))
  } else {
    (:tiles(tile.0, tile.1), plain_scales(cells, tile.0, [tile.1]))
  }

  pattern = Pattern.learn(
    Grid.new(sample),
    parts,
    :per_cell(Grid.new(limits)),
    rhythm,
    start,
  ) catch problem {
    expect problem == :nothing_to_learn and scales.is_empty()
    return
  }

  expect pattern.unevenness().size == scales.size
  for at, summary in pattern.unevenness() { expect_summary(summary, scales[at]) }

  for open_cells in [2, 3, 4, 5, 8, 9, 16, 17, 33, 65, 1000] {
    wanted = doublings_to_reach(open_cells)
    nearest = scales.sorted_by(scale => (doublings_to_reach(scale[0].open_cells) - wanted).abs())[0]
    seen = nearest[rng.below(nearest.size)]
    due = seen.due * [1.0, 0.5 + rng.float(), 100.0][rng.below(3)]
    weights = [seen.weights, seen.weights, (1, 1), (rng.between(1, 99), 3)][rng.below(4)]
    for amount in [1, seen.amount, seen.amount + 1, 2 * seen.amount, Int.max_value()] {
      expect_choices(
        choices(pattern, open_cells, weights, amount, due),
        plain_neighbors(nearest, weights, F64(amount), due),
      )

      // Inside one of the sample's cells, the finest scale is used, and dues aren't compared.
      expect_choices(
        choices(pattern.below_one_cell(), open_cells, weights, amount, due),
        plain_neighbors(scales[0], weights, F64(amount), none),
      )
    }
  }
}
