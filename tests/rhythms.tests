// A rhythm says where a total's amount falls, in learning, splitting and refining.

import bursts { Block, Burstiness, Grid, Limits, Parts, Pattern, Rhythm }
import random
import ./helpers/plain { plain_burstiness }
import ./helpers/samples { level_pattern, level_sample, rhythm_of }

fn is_level(pattern: Pattern) -> Bool {
  pattern.unevenness().all(scale => scale.empty_fraction == 0.0 and scale.lopsidedness == 0.0)
}

test "a sample that follows its rhythm teaches no unevenness" {
  expect is_level(level_pattern())
  expect level_pattern().unevenness().map(scale => scale.splits) == [4, 2, 1]
}

test "a pattern is learned from the sample's own start" {
  (sample, rhythm) = (Grid.series(level_sample), rhythm_of([4, 1, 2]))
  expect is_level(Pattern.learn(sample, :each(9), :unlimited, rhythm, start: 1))
  expect not is_level(Pattern.learn(sample, :each(9), :unlimited, rhythm))

  start = each(-1, 3)
  expect Pattern.learn(sample, :each(9), :unlimited, rhythm, start) fails :no_such_start(start)
}

test "learning leaves out cells of weight 0, whatever they hold" {
  sample = Grid.series([99, 5, 0, 10])
  pattern = Pattern.learn(sample, :each(4), rhythm: rhythm_of([0, 1, 0, 2]))
  expect is_level(pattern) and pattern.unevenness().map(scale => scale.cells) == [2]
  expect Pattern.learn(sample, :each(4), rhythm: rhythm_of([0, 1, 0, 0])) fails :nothing_to_learn
}

test "the level pattern and its rhythm give the sample back" (seed: Int) {
  var rng = random.new(seed)
  (totals, rhythm) = (Grid.series([80, 130]), rhythm_of([1, 2, 4]))
  detail = bursts.split(totals, :lengths([4, 5]), edit rng, level_pattern(), rhythm: rhythm)
  expect detail.cells.rows == [level_sample]
}

test "a pattern doesn't bring its rhythm to a split" (seed: Int) {
  var rng = random.new(seed)
  expect bursts.split(Grid.series([90]), :each(3), edit rng, level_pattern()).cells.rows
    == [[30, 30, 30]]
}

test "refining has a rhythm and a start of its own, from the part's first cell" (seed: Int) {
  var rng = random.new(seed)
  detail = bursts.split(
    Grid.series([70]),
    :each(3),
    edit rng,
    level_pattern(),
    :unlimited,
    rhythm_of([1, 2, 4]),
    start: 1,
  )
  expect detail.cells.rows == [[20, 40, 10]]

  last_two = Block { left: 1, right: 3 }
  (weights, start): (List<Int>, Int) = each(([1, 3, 4], 0), ([3, 4, 1], 2))
  finer = detail.refine(last_two, :each(2), edit rng, rhythm: rhythm_of(weights), start: start)
  expect finer.cells.rows == [[10, 30, 8, 2]]
  expect detail.refine(last_two, :each(2), edit rng).cells.rows == [[20, 20, 5, 5]]
}

test "a start that isn't one of the rhythm's columns is refused, and takes no random number" {
  var rng = random.new(1)
  (totals, first_cell) = (Grid.series([5]), Block { left: 0, right: 1 })
  detail = bursts.split(totals, :each(2), edit rng)
  var untouched = copy rng
  (rhythm, start) = (rhythm_of(each([1, 2, 4], [7, 7, 7])), each(-1, 3))
  expect bursts.split(
    totals,
    :each(2),
    edit rng,
    rhythm: rhythm,
    start: start,
  ) fails :no_such_start(start)
  expect detail.refine(
    first_cell,
    :each(2),
    edit rng,
    rhythm: rhythm,
    start: start,
  ) fails :no_such_start(start)
  expect rng.next() == untouched.next()
}

test "with no rhythm, any start is accepted and changes nothing" (seed: Int) {
  sample = Grid.series([6, 2, 0, 8, 0, 0, 1, 3, 9, 9, 4, 0])
  outcomes = [0, -1, 99].map(start => {
    var rng = random.new(seed)
    pattern = Pattern.learn(sample, :each(4), start: start)
    detail = bursts.split(Grid.series([16, 40]), :each(4), edit rng, pattern, start: start)
    finer = detail.refine(Block { left: 0, right: 8 }, :each(3), edit rng, start: start)
    (pattern.unevenness(), detail.cells.rows, finer.cells.rows)
  })

  expect outcomes[1] == outcomes[0] and outcomes[2] == outcomes[0]
}

fn level_split(
  total: Int,
  parts: Parts,
  limits: Limits,
  rhythm: Rhythm,
  seed: Int,
) -> List<List<Int>> {
  var rng = random.new(seed)
  bursts.split(Grid.series([total]), parts, edit rng, level_pattern(), limits, rhythm).cells.rows
}

test "a side that can't hold its weighted share is filled" (seed: Int) {
  expect level_split(100, :each(4), :each(30), rhythm_of([1, 1, 4, 4]), seed) == [[20, 20, 30, 30]]
}

test "a closed cell stays closed, whatever its weight" (seed: Int) {
  limits: Limits = :per_cell(Grid.series([50, 0, 50]))
  expect level_split(40, :each(3), limits, rhythm_of([1, 9, 3]), seed) == [[10, 0, 30]]
}

test "a rhythm may have rows, which repeat down the cells" (seed: Int) {
  rhythm = Rhythm.new(Grid.new([[1, 2], [3, 4]]))
  expect level_split(100, :tiles(2, 2), :unlimited, rhythm, seed) == [[10, 20], [30, 40]]
  expect level_split(50, :tiles(3, 1), :unlimited, rhythm, seed) == [[10], [30], [10]]
}

// Splits many equal totals with no sample, and returns the cells of each.
fn split_many(total: Int, weights: List<Int>, limits: Limits = :unlimited) -> List<List<Int>> {
  var rng = random.new(1)
  totals = Grid.series(List.filled(100_000, total))
  detail =
    bursts.split(totals, :each(weights.size), edit rng, limits: limits, rhythm: rhythm_of(weights))
  detail.cells.rows[0].chunks(weights.size).map(cells => copy cells)
}

fn expect_average(totals: [List<Int>], cell: Int, expected: F64) {
  expect (F64(totals.sum(cells => cells[cell])) / F64(totals.size) - expected).abs() <= 0.02
}

test "cells of weight 0 stay empty if the others can hold the total" {
  expect split_many(7, [0, 1, 1, 0], :each(5)).all(cells => cells[0] == 0 and cells[3] == 0)
  expect split_many(10, [0, 1, 1, 0], :each(5)).all(cells => cells == [0, 5, 5, 0])
}

test "cells of weight 0 share what the others can't hold, until they're full too" {
  totals = split_many(14, [0, 1, 1, 0], :each(5))
  expect totals.all(cells => cells[1] == 5 and cells[2] == 5)
  for outer in [0, 3] { expect_average(totals, outer, 2.0) }
  expect split_many(21, [0, 1, 1, 0], :each(5)) fails :no_room(_)
}

test "a total whose cells all have weight 0 is split as with no rhythm" (seed: Int) {
  var rng = random.new(seed), same_rng = random.new(seed)
  totals = Grid.series([6, 6])
  cells = bursts.split(totals, :each(2), edit rng, rhythm: rhythm_of([0, 0, 1, 1])).cells.rows[0]
  expect cells.chunks(2).map(pair => pair.sum()) == [6, 6]
  expect cells[..2] == bursts.split(totals, :each(2), edit same_rng).cells.rows[0][..2]
}

test "small totals average in proportion to the weights" {
  totals = split_many(5, [1, 10, 89])
  for cell, average in [0.05, 0.5, 4.45] { expect_average(totals, cell, average) }
}

test "equal weights give the very cells that no rhythm gives" {
  var rng = random.new(1)
  plain = bursts.split(Grid.series(List.filled(100_000, 5)), :each(3), edit rng)
  expect split_many(5, [7, 7, 7]).flat_map(cells => cells) == plain.cells.rows[0]
}

test "the comparison ignores weights, and counts cells of weight 0 as open" {
  var rng = random.new(1)
  (sample, rhythm) = (Grid.series([8, 2, 6, 0]), rhythm_of([0, 1, 3, 0]))
  pattern = Pattern.learn(sample, :each(4), rhythm: rhythm)
  detail = bursts.split(Grid.series([8]), :each(4), edit rng, pattern, rhythm: rhythm)
  expect detail.cells.rows == [[0, 2, 6, 0]]
  for scale in detail.comparison() {
    expect_same(scale.detail, plain_burstiness(detail.cells.rows, 1, scale.width))
    expect_same(
      scale.sample else panic("the sample is large enough"),
      plain_burstiness(sample.rows, 1, scale.width),
    )
  }
}

fn expect_same(found: Burstiness, expected: Burstiness?) {
  plain = expected else panic("there's a window")
  expect found.empty_fraction == plain.empty_fraction and found.peak == plain.peak
  expect (found.variation - plain.variation).abs() < 1e-12
}
