// These notice any change to the detail that a seed gives, so that none is made by accident.
// Callers aren't promised the same detail from one version to the next. So if a change means to
// alter it, record the new numbers, and say so in the commit.

import bursts { Block, Grid, Limits, Parts, Pattern, Rhythm }
import random
import ./helpers/samples { drawn_rhythm, gauge, steady }

// A split, and then a refining of the first cells of its top row into threes.
data Call {
  totals: Grid,
  parts: Parts,
  limits: Limits = :unlimited,
  rhythm: Rhythm? = none,
  pack: Int = 1,
  refined: Int = 500,
  finer_limits: Limits = :unlimited,
}

// Makes the calls with one generator, and returns a hash of every cell that they give.
fn fingerprint<E>(
  pattern: Pattern,
  calls: Int,
  call_at: fn(Int, edit random.Rng) -> Call fails E,
) -> Int {
  var rng = random.new(1), hash = 0
  for at in 0..calls {
    Call { totals, parts, limits, rhythm, pack, refined, finer_limits } = call_at(at, edit rng)
    detail = bursts.split(totals, parts, edit rng, pattern, limits, rhythm, pack: pack)
    part = Block { left: 0, right: refined }
    finer = detail.refine(part, :each(3), edit rng, limits: finer_limits, pack: pack)
    for row in detail.cells.rows + finer.cells.rows {
      for value in row { hash = hash *% 31 +% value }
    }
  }

  hash
}

const even_shapes: List<Parts> = [:each(24), :each(7), :tiles(3, 5)]

// Totals of many sizes, in each of these shapes.
fn with_no_limits(pattern: Pattern, shapes: [Parts] = even_shapes) -> Int {
  totals = Grid.series(List.filled_by(200, total => total) + [1_000_000, Int.max_value()])
  fingerprint(pattern, shapes.size, (at, edit _) => Call { totals, parts: shapes[at] })
}

test "with no limits, a seed gives the detail that was recorded for it" {
  expect with_no_limits(gauge()) == 4156374624093798691
  expect with_no_limits(steady()) == 1204799474658226580
  expect with_no_limits(Pattern.guess(0.3, 0.4)) == -5301674112693654696
  expect with_no_limits(Pattern.mild()) == 6220974261872008798
}

// Unlike the small samples, this has enough splits for a choice of neighbors.
fn long_sample_with_closed_cells() -> Pattern {
  var rng = random.new(2)
  sample = List.filled_by(8000, _ => rng.below(3) * rng.below(60))
  limits = List.filled_by(8000, cell => if cell % 16 is 0 | 1 | 4 | 5 | 8 { 1 } else { 0 })
  Pattern.learn(Grid.series(sample), :each(16), :per_cell(Grid.series(limits)))
}

test "a long sample, uneven lengths and tall tiles give the detail that was recorded too" {
  shapes: List<Parts> = [:lengths(List.filled_by(202, total => 3 + total % 29)), :tiles(9, 4)]
  expect with_no_limits(long_sample_with_closed_cells(), shapes) == -9217900265942743725
}

test "so does a long sample with no closed cells" {
  var rng = random.new(2)
  sample = Grid.series(List.filled_by(8000, _ => rng.below(3) * rng.below(60)))
  shapes: List<Parts> = [:lengths(List.filled_by(202, total => 3 + total % 29)), :tiles(9, 4)]
  expect with_no_limits(Pattern.learn(sample, :each(13)), shapes) == 2878823755123068386
}

// With `has_closed_cells`, each cell has a limit of its own.
fn with_limits(pattern: Pattern, limit: Int, has_closed_cells: Bool = false) -> Int {
  totals = Grid.series(List.filled_by(100, total => total))
  tiles = [(1, 24), (1, 7), (3, 5)]
  fingerprint(pattern, tiles.size, (call, edit _) => {
    (height, width) = tiles[call]
    row = List.filled_by(100 * width, at => if at % width is 1 | 2 { 0 } else { limit - at % 2 })
    limits: Limits = if has_closed_cells {
      :per_cell(Grid.new(List.filled(height, row)))
    } else {
      :each(limit)
    }

    Call { totals, parts: :tiles(height, width), limits, finer_limits: :each(limit) }
  })
}

test "with limits, a seed gives the detail that was recorded for it" {
  expect with_limits(steady(), Int.max_value()) == -1141389035327376985
  expect with_limits(gauge(), 20) == -4415539285037925524
  expect with_limits(long_sample_with_closed_cells(), 25, has_closed_cells: true)
    == -5701282906904059375
}

test "so does a pattern that was learned with lengths that are all the same" {
  var rng = random.new(2)
  sample = Grid.new(List.filled_by(2, _ => List.filled_by(4000, _ => rng.below(3) * rng.below(60))))
  expect with_limits(Pattern.learn(sample, :lengths([13, 13, 13])), 20) == 1081252859562758649
}

// Drawn rhythms, packs and limits, where each limit is a whole number of packs.
fn with_packs(pattern: Pattern) -> Int {
  fingerprint(pattern, 3000, (call, edit rng) => {
    (height, width, pack) = (rng.between(1, 3), rng.between(1, 12), rng.between(1, 7))
    mosts = List.filled_by(height, _ => List.filled_by(width, _ => pack * rng.below(9)))
    limits: Limits = if call % 3 == 0 { :unlimited } else { :per_cell(Grid.new(mosts)) }
    rhythm: Rhythm? = if call % 2 == 0 { drawn_rhythm(edit rng) } else { none }
    totals = Grid.series([rng.between(0, mosts.sum(row => row.sum()))])
    Call { totals, parts: :tiles(height, width), limits, rhythm, pack, refined: width }
  })
}

test "with no sample, limits, rhythms and packs give the detail that was recorded too" {
  expect [
    with_limits(Pattern.mild(), 20),
    with_limits(Pattern.guess(0.3, 0.4), 25, has_closed_cells: true),
    with_packs(Pattern.mild()),
    with_packs(Pattern.guess(0.3, 0.4)),
  ] == [-336158658184446855, -5937409947234767311, 3011186312639531255, 9114572284933072898]
}
