test "a guess is made of fractions" {
  bad = each(-0.1, 1.1, 0.0 / 0.0)
  expect Pattern.guess(bad, 0.5) fails :not_a_fraction
  expect Pattern.guess(0.5, bad) fails :not_a_fraction
}

test "it learns how often a side is empty, and how lopsided the other splits are" {
  pattern = Pattern.learn(Grid.series([6, 2, 0, 8, 0, 0, 1, 3]), :each(4))
  expect pattern.unevenness() == [
    Unevenness { cells: 2, splits: 3, empty_fraction: 1.0 / 3.0, lopsidedness: 0.5 },
    Unevenness { cells: 4, splits: 2, empty_fraction: 0.5, lopsidedness: 0.0 },
  ]
}

test "an even sample has no lopsided splits, even where the halves differ in size" {
  parts: Parts = each(:each(7), :tiles(3, 5), :lengths([6, 7, 7]), :each(Int.max_value()))
  scales = Pattern.learn(Grid.new(List.filled(4, List.filled(23, 9))), parts).unevenness()
  expect scales.all(scale => scale.empty_fraction == 0.0 and scale.lopsidedness == 0.0)
}

test "closed hours aren't mistaken for bursts" {
  limits: Limits = :per_cell(Grid.series([0, 0, 0, 9, 9, 9, 0, 0]))
  scales = Pattern.learn(Grid.series([0, 7, 0, 5, 5, 5, 0, 0]), :each(8), limits).unevenness()
  expect scales.map(scale => (scale.cells, scale.empty_fraction, scale.lopsidedness))
    == [(2, 0.0, some(0.0)), (3, 0.0, some(0.0))]
}

test "small and large amounts are learned apart" {
  drizzle = List.filled_by(200, hour => hour % 2 * (2 + hour % 5))
  storms = List.filled_by(200, hour => 500 + hour / 2)
  pattern = Pattern.learn(Grid.series(drizzle + storms), :each(2))
  expect pattern.odds(2, each(2, 4)).empty_chance == 1.0
  expect pattern.odds(2, each(1100, 1_000_000)).empty_chance == 0.0
}

test "each scale is learned apart, and the largest stands in for those above it" {
  pattern = Pattern.learn(Grid.series([5, 5, 0, 0]), :each(4))
  expect pattern.odds(2, 10).empty_chance == 0.0
  expect pattern.odds(each(3, 4, 744), 10).empty_chance == 1.0
}

test "a sample's sums may be larger than an Int" {
  scales = Pattern.learn(Grid.series(List.filled(4, Int.max_value())), :each(4)).unevenness()
  expect scales.map(scale => scale.splits) == [2, 1]
}

test "a sample with no real split is refused" {
  values: List<Int> = each([], [9], [0, 0, 0, 0], [0, 1, 0, 0])
  expect Pattern.learn(Grid.series(values), :each(4)) fails :nothing_to_learn
}

test "a sample's totals need parts" {
  parts: Parts = each(:each(0), :tiles(0, 2), :lengths([]), :lengths([2, 0, 2]))
  expect Pattern.learn(Grid.series([3, 4]), parts) fails :no_parts
}
