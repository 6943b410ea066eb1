import ./tests/helpers/measures { tile_sums }

fn hours_of(days: List<Int>, seed: Int) -> List<Int> {
  var rng = random.new(seed)
  split(Grid.series(days), :each(24), edit rng).cells.rows[0]
}

test "each day's hours add up to it" (days: List<Size>, seed: Int) {
  expect hours_of(days.map(day => Int(day)), seed).chunks(24).map(day => day.sum())
    == days.map(day => Int(day))
}

test "months of different lengths keep their totals" {
  var rng = random.new(1)
  detail =
    split(Grid.series([9000, 0, 7000]), :lengths([744, 672, 744]), edit rng, limits: :each(40))
  hours = detail.cells.rows[0]
  expect hours.size == 2160 and hours.all(orders => 0 <= orders <= 40)
  expect hours[..744].sum() == 9000 and hours[744..1416].sum() == 0 and hours[1416..].sum() == 7000
}

type Side = Int where 1 <= it <= 5

// Makes up some cells and limits above them, so that the cells' totals are known to fit.
test "a map whose totals fit keeps them, within its limits" (
  height: Side,
  width: Side,
  slack: u8,
  seed: Int,
) {
  var rng = random.new(seed)
  truth =
    List.filled_by(2 * height, _ => List.filled_by(3 * width, _ => rng.below(3) * rng.below(50)))
  limits = truth.map(row => row.map(value => value + rng.below(Int(slack) + 1)))
  totals = tile_sums(truth, height, width)
  cells = split(
    Grid.new(totals),
    :tiles(height, width),
    edit rng,
    limits: :per_cell(Grid.new(limits)),
  ).cells

  expect tile_sums(cells.rows, height, width) == totals
  for row, values in cells.rows {
    for column, value in values { expect 0 <= value <= limits[row][column] }
  }
}

test "the same random numbers give the same detail, and others don't" {
  expect hours_of([500, 80], 1) == hours_of([500, 80], 1)
  expect hours_of([500, 80], 1) != hours_of([500, 80], 2)
}

test "correcting one total leaves the others' detail alone" (first: u16, seed: Int) {
  expect hours_of([first, 300], seed)[24..] == hours_of([0, 300], seed)[24..]
}

test "with limits too, a seed repeats its detail, and a corrected total leaves the others alone" (
  first: u8,
  seed: Int,
) {
  tiles = [Int(first), first, 0].map(corner => {
    var rng = random.new(seed)
    split(
      Grid.new([[corner, 200], [250, 90]]),
      :tiles(3, 3),
      edit rng,
      limits: :each(30),
    ).cells.rows
  })

  expect tiles[0] == tiles[1]
  for row in 0..6 {
    for column in 0..6 {
      if row >= 3 or column >= 3 { expect tiles[0][row][column] == tiles[2][row][column] }
    }
  }
}

test "splitting and refining take one random number for each total" (seed: Int) {
  limits: Limits = each(:unlimited, :each(9))
  var rng = random.new(seed), counted = random.new(seed)
  detail = split(Grid.series([20, 0, 7]), :each(4), edit rng, limits: limits)
  _ = detail.refine(Block { left: 3, right: 5 }, :each(3), edit rng, limits: limits)
  for _ in 0..5 { _ = counted.next() }
  expect rng.next() == counted.next()
}

test "no totals give no detail" {
  var rng = random.new(1)
  expect split(Grid.new([]), :tiles(2, 2), edit rng).cells.rows.is_empty()
  expect hours_of([], 1).is_empty()
}

test "a total that doesn't fit is refused by its position" {
  var rng = random.new(1)
  expect split(Grid.series([48, 49]), :each(24), edit rng, limits: :each(2)) fails :no_room(
    Position { row: 0, column: 1 }
  )
}

test "refining names the first total that doesn't fit, by its position in the part" {
  var rng = random.new(1)
  detail = split(Grid.new([[9, 9, 9], [9, 4, 5], [9, 5, 5]]), :each(1), edit rng)
  part = Block { top: 1, bottom: 3, left: 1, right: 3 }
  expect detail.refine(part, :each(2), edit rng, limits: :each(2)) fails :no_room(Position {
    row: 0,
    column: 1,
  })
}

test "limits that make no sense are refused" {
  var rng = random.new(1)
  totals = Grid.series([0, 0])
  expect split(totals, :each(3), edit rng, limits: :each(-1)) fails :negative_limit
  expect split(totals, :each(3), edit rng, limits: :per_cell(totals)) fails :wrong_limits_size(1, 6)
}

test "a bad pack size is refused before a bad start, and that before a lack of room" {
  var rng = random.new(1)
  (totals, rhythm) = (Grid.series([9]), Rhythm.new(Grid.series([1, 2])))
  (pack, start, expected): (Int, Int, Problem) = each(
    (0, 2, :pack_too_small(0)),
    (1, 2, :no_such_start(2)),
    (1, 0, :no_room(Position { row: 0, column: 0 })),
  )

  expect split(
    totals,
    :each(2),
    edit rng,
    Pattern.mild(),
    :each(4),
    rhythm,
    start,
    pack,
  ) fails expected
}

test "an even sample gives even detail" (seed: Int) {
  var rng = random.new(seed)
  pattern = Pattern.learn(Grid.series(List.filled(48, 7)), :each(24))
  expect split(Grid.series([2400]), :each(24), edit rng, pattern).cells.rows
    == [List.filled(24, 100)]
}

test "with lengths, each row of a grid is a series of its own" (seed: Int) {
  var rng = random.new(seed)
  pattern = Pattern.learn(Grid.series(List.filled(48, 7)), :each(24))
  expect split(Grid.new([[4, 9], [0, 6]]), :lengths([2, 3]), edit rng, pattern).cells.rows
    == [[2, 2, 3, 3, 3], [0, 0, 2, 2, 2]]
}

test "of two scales that are as near, the smaller stands in" (seed: Int) {
  var rng = random.new(seed)
  pattern = Pattern.learn(Grid.series([1, 0, 0, 0, 1, 0, 0, 0, 4, 0]), :lengths([8, 2]))
  expect pattern.unevenness().map(scale => scale.cells) == [2, 8]
  expect split(Grid.series([4]), :each(4), edit rng, pattern).cells.rows[0].sorted() == [0, 0, 0, 4]
}

test "a sample of lone spikes gives lone spikes, unless limits forbid them" (seed: Int) {
  var rng = random.new(seed)
  pattern = Pattern.learn(
    Grid.series(List.filled_by(240, hour => if hour % 24 == 5 { 50 } else { 0 })),
    :each(24),
  )
  totals = Grid.series([100])
  expect split(totals, :each(24), edit rng, pattern).cells.rows[0].has(100)

  limited = split(totals, :each(24), edit rng, pattern, :each(30)).cells.rows[0]
  expect limited.sum() == 100 and limited.all(value => value <= 30)
}

test "the comparison has each scale, and the sample wherever it's large enough" {
  var rng = random.new(1)
  pattern = Pattern.learn(Grid.series([4, 0, 0, 4, 0, 4, 4, 0]), :each(24))
  scales = split(Grid.series([0, 48]), :each(24), edit rng, pattern).comparison()
  half_empty = Burstiness { empty_fraction: 0.5, variation: 1.0, peak: 2.0 }
  expect scales.map(scale => scale.width) == [24, 12, 6, 3, 2, 1]
  expect scales.map(scale => scale.sample is none) == [true, true, false, false, false, false]
  expect scales[0].detail == half_empty and scales[5].sample == half_empty
}

test "a map with no sample is still measured at each scale" {
  var rng = random.new(1)
  scales = split(Grid.new([[5, 9]]), :tiles(4, 2), edit rng).comparison()
  expect scales.map(scale => (scale.height, scale.width)) == [(4, 2), (2, 2), (2, 1), (1, 1)]
  expect scales.all(scale => scale.sample is none)
}

test "no totals have nothing to compare" {
  var rng = random.new(1)
  parts: Parts = each(:each(24), :lengths([]))
  expect split(Grid.series([]), parts, edit rng).comparison().is_empty()
}

test "refining hours into minutes and seconds keeps every coarser value" (day: u32, seed: Int) {
  var rng = random.new(seed)
  hours = split(Grid.series([70, day]), :each(24), edit rng)
  minutes = hours.refine(Block { left: 22, right: 48 }, :each(60), edit rng)
  seconds = minutes.refine(Block { left: 120, right: 180 }, :each(60), edit rng)
  expect hours.cells.rows[0] == hours_of([70, day], seed)
  expect tile_sums(minutes.cells.rows, 1, 60)[0] == hours.cells.rows[0][22..]
  expect tile_sums(seconds.cells.rows, 1, 60)[0] == minutes.cells.rows[0][120..180]
}

test "a corner of a map can be refined, within limits of its own" {
  var rng = random.new(1)
  map = split(Grid.new([[10, 20], [30, 40]]), :tiles(2, 2), edit rng, limits: :each(12))
  corner = Block { top: 1, bottom: 4, left: 2, right: 4 }
  closer = map.refine(corner, :tiles(3, 2), edit rng, limits: :each(2)).cells.rows
  expect tile_sums(closer, 3, 2) == map.cells.rows[1..].map(row => copy row[2..])
  expect closer.all(row => row.all(value => value <= 2))
  expect map.refine(corner, :tiles(1, 2), edit rng, limits: :each(2)) fails :no_room(_)
}

test "refining carries on with the finest scale, unless it's given a pattern" {
  var rng = random.new(1)
  evenly_in_pairs = Pattern.learn(Grid.series([5, 5, 0, 0]), :each(4))
  detail = split(Grid.series([80]), :each(1), edit rng, evenly_in_pairs)
  cell = Block { left: 0, right: 1 }
  finer = detail.refine(cell, :each(4), edit rng)
  expect finer.cells.rows[0] == [20, 20, 20, 20]
  expect finer.comparison().all(scale => scale.sample is none)
  expect detail.refine(cell, :each(4), edit rng, evenly_in_pairs).cells.rows[0].sorted()
    == [0, 0, 40, 40]
}

test "a part has to be inside the detail" {
  var rng = random.new(1)
  detail = split(Grid.series([5]), :each(4), edit rng)
  part = each(
    Block { left: -1, right: 2 },
    Block { left: 2, right: 5 },
    Block { left: 2, right: 2 },
    Block { bottom: 2, left: 0, right: 1 },
  )

  expect detail.refine(part, :each(2), edit rng) fails :no_such_part
}
