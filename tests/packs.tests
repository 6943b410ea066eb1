// A pack size hands out each total by the pack, in splitting and in refining.

import bursts { Block, Grid, Limits, Parts, Pattern }
import random
import ./helpers/calls { Height, split_many }
import ./helpers/measures { amounts_at, expect_average }
import ./helpers/plain { plain_weight }
import ./helpers/samples { drawn_rhythm, gauge, level_pattern, rhythm_of }

test "with no sample, packs fall just as single items do" (seed: Int) {
  parts: Parts = each(:each(24), :tiles(4, 6))
  (in_items, in_packs): (Limits, Limits) = each((:unlimited, :unlimited), (:each(30), :each(5)))
  var rng = random.new(seed), same_rng = random.new(seed)
  packed = bursts.split(Grid.series([600, 0, 6, 42]), parts, edit rng, limits: in_items, pack: 6)
  single = bursts.split(Grid.series([100, 0, 1, 7]), parts, edit same_rng, limits: in_packs)
  expect packed.cells.rows == single.cells.rows.map(row => row.map(packs => 6 * packs))
  expect rng.next() == same_rng.next()
}

test "a pack size under 1 is refused, and takes no random number" {
  var rng = random.new(1)
  (totals, first_cell) = (Grid.series([12]), Block { left: 0, right: 1 })
  detail = bursts.split(totals, :each(2), edit rng)
  var untouched = copy rng
  pack = each(0, -6)
  expect bursts.split(totals, :each(2), edit rng, pack: pack) fails :pack_too_small(pack)
  expect detail.refine(first_cell, :each(2), edit rng, pack: pack) fails :pack_too_small(pack)
  expect rng.next() == untouched.next()
}

test "a pack size of 1 gives the cells that were recorded before there were packs" {
  var rng = random.new(1)
  expect bursts.split(Grid.series([40, 0, 65]), :each(24), edit rng, pack: 1).cells.rows[0] == [
    16, 0, 0, 0, 0, 0, 3, 1, 1, 1, 6, 3, 1, 0, 1, 0, 0, 4, 0, 0, 2, 0, 0, 1,
    0, 0, 0, 0, 0, 0, 0, 0, 0, 0, 0, 0, 0, 0, 0, 0, 0, 0, 0, 0, 0, 0, 0, 0,
    0, 1, 0, 3, 2, 0, 3, 3, 3, 1, 2, 2, 6, 5, 5, 2, 4, 1, 7, 3, 3, 2, 2, 5,
  ]
}

test "two packs favor none of three cells" {
  detail = split_many(12, :each(3), pack: 6)
  expect detail.cells.rows[0].all(cell => cell is 0 | 6 | 12)
  for at in 0..3 { expect_average(amounts_at(detail, 0, at), 4.0, within: 0.1) }
}

test "packs follow a rhythm, and refining has a pack size of its own" (seed: Int) {
  var rng = random.new(seed)
  (totals, rhythm) = (Grid.series([84]), rhythm_of([1, 2, 4]))
  detail = bursts.split(totals, :each(3), edit rng, level_pattern(), rhythm: rhythm, pack: 6)
  expect detail.cells.rows == [[12, 24, 48]]

  first_cell = Block { left: 0, right: 1 }
  expect detail.refine(first_cell, :each(4), edit rng).cells.rows == [[3, 3, 3, 3]]
  expect detail.refine(first_cell, :each(4), edit rng, pack: 12).cells.rows[0].sorted()
    == [0, 0, 0, 12]
}

// Splits one total in packs of 6, with a cell for each weight.
fn in_sixes(
  total: Int,
  weights: List<Int>,
  limits: Limits,
  pattern: Pattern,
  seed: Int,
) -> List<Int> {
  var rng = random.new(seed)
  (totals, rhythm) = (Grid.series([total]), rhythm_of(weights))
  bursts.split(
    totals,
    :each(weights.size),
    edit rng,
    pattern,
    limits,
    rhythm,
    pack: 6,
  ).cells.rows[0]
}

test "a side that can't hold its fair share is filled with whole packs" (seed: Int) {
  expect in_sixes(60, [1, 1, 4, 4], :each(18), level_pattern(), seed) == [12, 12, 18, 18]
  expect in_sixes(64, [1, 1, 4, 4], :each(20), level_pattern(), seed) is [12, 16, 18, 18]
    | [16, 12, 18, 18]
    | [10, 18, 18, 18]
    | [18, 10, 18, 18]
}

test "a full cell breaks no pack if whole ones fit" (seed: Int) {
  mild = Pattern.mild()
  expect in_sixes(24, [1, 9], :each(20), mild, seed) == [6, 18]
  expect in_sixes(60, [1, 1, 4, 4], :each(20), mild, seed) is [6, 18, 18, 18]
    | [12, 12, 18, 18]
    | [18, 6, 18, 18]
  expect in_sixes(60, [1, 1], :per_cell(Grid.series([7, 100])), mild, seed) == [6, 54]
}

test "a part pack goes to the one cell that has room for it" (seed: Int) {
  (mosts, cells): (List<Int>, List<Int>) =
    each(([21, 23], [18, 22]), ([23, 21], [22, 18]), ([20, 23, 21], [18, 22, 18]))
  weights = List.filled(mosts.size, 1)
  expect in_sixes(cells.sum(), weights, :per_cell(Grid.series(mosts)), Pattern.mild(), seed)
    == cells
}

test "so it does in refining a cell into a tile" (seed: Int) {
  var rng = random.new(seed)
  detail = bursts.split(Grid.series([58]), :each(1), edit rng)
  (cell, limits): (Block, Limits) =
    (Block { left: 0, right: 1 }, :per_cell(Grid.new([[20, 23], [21, 0]])))
  expect detail.refine(cell, :tiles(2, 2), edit rng, limits: limits, pack: 6).cells.rows
    == [[18, 22], [18, 0]]
}

test "a part pack can shift averages where a limit is below the total" {
  detail = split_many(13, :each(2), Pattern.mild(), :each(12), rhythm_of([9, 1]), 6, totals: 20_000)
  expect detail.cells.rows[0].chunks(2).all(pair => pair is [12, 1] | [7, 6])
  for at, average in [8.7, 4.3] {
    expect_average(amounts_at(detail, 0, at), average, within: 0.1)
  }
}

test "a total that doesn't fit in packs favors none of the cells that share a limit" {
  totals = List.filled_by(20_000, seed => in_sixes(24, [1, 1, 1], :each(10), Pattern.mild(), seed))
  for at in 0..3 {
    expect (F64(totals.sum(cells => cells[at])) / 20_000.0 - 8.0).abs() < 0.05
  }
}

test "cells of weight 0 get the packs that the others can't hold" (seed: Int) {
  (weights, mild): (List<Int>, Pattern) = ([0, 1, 1, 0], Pattern.mild())
  expect in_sixes(24, weights, :each(12), mild, seed) == [0, 12, 12, 0]
  expect in_sixes(30, weights, :each(12), mild, seed) is [6, 12, 12, 0] | [0, 12, 12, 6]
  expect in_sixes(54, weights, :each(12), mild, seed) fails :no_room(_)
}

test "cells of weight 0 get nothing until the others are full to the last item" (seed: Int) {
  (weights, mild): (List<Int>, Pattern) = ([0, 1, 1, 0], Pattern.mild())
  expect in_sixes(18, weights, :each(10), mild, seed) is [0, 8, 10, 0] | [0, 10, 8, 0]
  expect in_sixes(24, weights, :each(10), mild, seed) is [4, 10, 10, 0] | [0, 10, 10, 4]
}

test "a total that fits is kept, though it isn't whole packs or doesn't fit in them" (seed: Int) {
  (weights, mild): (List<Int>, Pattern) = ([1, 1, 1], Pattern.mild())
  expect in_sixes(40, weights, :unlimited, mild, seed).map(cell => cell % 6).sorted() == [0, 0, 4]
  expect in_sixes(24, weights, :each(10), mild, seed).sorted() == [6, 8, 10]
  expect in_sixes(12, weights, :each(5), mild, seed).sorted() == [2, 5, 5]
  expect in_sixes(31, weights, :each(10), mild, seed) fails :no_room(_)
}

type Length = Int where 1 <= it <= 6
type SmallPack = Int where 2 <= it <= 12

fn times(pack: Int, rows: [List<Int>]) -> Grid {
  Grid.new(rows.map(row => row.map(value => pack * value)))
}

test "with any rhythm and limits in whole packs, packs fall just as single items do" (
  height: Length,
  width: Length,
  pack: SmallPack,
  seed: Int,
) {
  var rng = random.new(seed)
  rhythm = drawn_rhythm(edit rng)
  mosts = List.filled_by(height, _ => List.filled_by(width, _ => rng.below(9)))
  total = rng.between(0, mosts.sum(row => row.sum()))
  details = [1, Int(pack)].map(size => {
    var same_rng = random.new(seed)
    (parts, limits): (Parts, Limits) = (:tiles(height, width), :per_cell(times(size, mosts)))
    totals = times(size, [[total]])
    bursts.split(totals, parts, edit same_rng, Pattern.mild(), limits, rhythm, pack: size).cells
  })

  expect details[1].rows == times(pack, details[0].rows).rows
}

// Tries each number of cells that may hold a part pack, until the total fits.
fn fewest_broken_cells(total: Int, cells: Int, limit: Int, pack: Int) -> Int {
  var broken = if total % pack == 0 { 0 } else { 1 }
  while broken * limit + (cells - broken) * (limit - limit % pack) < total { broken += 1 }
  broken
}

test "cells that share a limit get the most whole packs that can be, and the fewest part packs" (
  height: Length,
  width: Length,
  pack: SmallPack,
  seed: Int,
) {
  var rng = random.new(seed)
  (count, limit) = (height * width, rng.between(1, 4 * pack))
  (parts, pattern): (Parts, Pattern) = (:tiles(height, width), each(Pattern.mild(), gauge()))
  for total in 0..=count * limit {
    detail = bursts.split(Grid.series([total]), parts, edit rng, pattern, :each(limit), pack: pack)
    cells = detail.cells.rows.flat_map(row => row)
    expect cells.sum() == total and cells.all(cell => cell <= limit)
    expect cells.sum(cell => cell / pack) == min(total / pack, count * (limit / pack))
    expect cells.count(cell => cell % pack > 0) == fewest_broken_cells(total, count, limit, pack)
  }
}

test "whatever the limits and the rhythm, a total that fits is kept within them" (
  height: Length,
  width: Length,
  pack: SmallPack,
  seed: Int,
) {
  var rng = random.new(seed)
  (pattern, rhythm) = (gauge(), each(rhythm_of([1]), drawn_rhythm(edit rng)))
  mosts = List.filled_by(height, _ => List.filled_by(width, _ => rng.below(3 * pack)))
  (parts, limits): (Parts, Limits) = (:tiles(height, width), :per_cell(Grid.new(mosts)))
  for total in 0..=mosts.sum(row => row.sum()) {
    totals = Grid.series([total])
    cells = bursts.split(totals, parts, edit rng, pattern, limits, rhythm, pack: pack).cells.rows
    expect cells.sum(row => row.sum()) == total
    for row, values in cells {
      for column, value in values { expect value <= mosts[row][column] }
    }
  }
}

// The totals that can be made of whole packs and at most one part pack, found by trying each amount
// in each cell. Each is paired with the number of part packs that it takes.
fn totals_in_packs(mosts: [Int], pack: Int) -> Set<(Int, Int)> {
  var totals = Set.of([(0, 0)])
  for most in mosts {
    for (total, parts) in totals.keys() {
      for amount in 1..=most {
        if amount % pack == 0 { totals.add((total + amount, parts)) }
        if amount % pack > 0 and parts == 0 { totals.add((total + amount, 1)) }
      }
    }
  }

  totals
}

test "whatever the limits and the rhythm, a total that can go out in packs does" (
  height: Height,
  width: Length,
  pack: SmallPack,
  seed: Int,
) {
  var rng = random.new(seed)
  (pattern, rhythm) = (each(Pattern.mild(), gauge()), each(rhythm_of([1]), drawn_rhythm(edit rng)))
  mosts = List.filled_by(height, _ => List.filled_by(width, _ => rng.below(3 * pack)))
  weighted = List.filled_by(height * width, at => {
    (row, column) = (at / width, at % width)
    if plain_weight(rhythm, 0, row, column) > 0 { mosts[row][column] } else { 0 }
  })

  possible = totals_in_packs(weighted, pack)
  (parts, limits): (Parts, Limits) = (:tiles(height, width), :per_cell(Grid.new(mosts)))
  for total in 0..=weighted.sum() {
    detail =
      bursts.split(Grid.series([total]), parts, edit rng, pattern, limits, rhythm, pack: pack)
    cells = detail.cells.rows.flat_map(row => row)
    part_packs = min(total % pack, 1)
    if possible.has((total, part_packs)) {
      expect cells.count(cell => cell % pack > 0) == part_packs
    }

    // One that can't still keeps every whole pack that there's room for.
    expect cells.sum(cell => cell / pack) == min(total / pack, weighted.sum(most => most / pack))
  }
}

test "limits that differ, but hold the same number of packs, get the most whole packs that can be" (
  width: Length,
  pack: SmallPack,
  seed: Int,
) {
  var rng = random.new(seed)
  (count, packs_each) = (3 * width, rng.below(4))
  mosts = List.filled_by(count, _ => packs_each * pack + rng.below(pack))
  limits: Limits = :per_cell(Grid.series(mosts))
  for total in 0..=mosts.sum() {
    detail = bursts.split(Grid.series([total]), :each(count), edit rng, limits: limits, pack: pack)
    expect detail.cells.rows[0].sum(cell => cell / pack) == min(total / pack, count * packs_each)
  }
}

test "huge totals and packs have one part pack, with no limits and with the largest alike" (
  seed: Int,
) {
  most = Int.max_value()
  (total, pack) = (each(7, most - 1, most), each(6, 1 << 62, most - 1, most))
  choices: List<Limits> = [:unlimited, :each(most)]
  details = choices.map(limits => {
    var rng = random.new(seed)
    bursts.split(Grid.series([total]), :each(5), edit rng, limits: limits, pack: pack).cells.rows[0]
  })

  expect details[0] == details[1] and details[0].sum() == total
  expect details[0].map(cell => cell % pack).sorted() == [0, 0, 0, 0, total % pack]
}
