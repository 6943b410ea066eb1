// A rhythm says where a total's amount falls, in learning, splitting and refining.

import bursts { Block, Detail, Grid, Limits, Parts, Pattern, Rhythm }
import random
import ./helpers/calls { split_many }
import ./helpers/measures { amounts_at, expect_average, expect_same }
import ./helpers/plain { plain_burstiness }
import ./helpers/samples { level_pattern, level_sample, rhythm_of }

fn is_level(pattern: Pattern) -> Bool {
  pattern.unevenness().all(scale => scale.empty_fraction == 0.0 and scale.lopsidedness == 0.0)
}

test "a sample that follows its rhythm teaches no unevenness" {
  expect is_level(level_pattern())
  expect level_pattern().unevenness().map(scale => scale.splits) == [4, 2, 1]
}

test "a pattern is learned from the sample's own start" {
  (sample, rhythm) = (Grid.series(level_sample), rhythm_of([4, 1, 2]))
  expect is_level(Pattern.learn(sample, :each(9), :unlimited, rhythm, start: 1))
  expect not is_level(Pattern.learn(sample, :each(9), :unlimited, rhythm))

  start = each(-1, 3)
  expect Pattern.learn(sample, :each(9), :unlimited, rhythm, start) fails :no_such_start(start)
}

test "learning leaves out cells of weight 0, whatever they hold" {
  sample = Grid.series([99, 5, 0, 10])
  pattern = Pattern.learn(sample, :each(4), rhythm: rhythm_of([0, 1, 0, 2]))
  expect is_level(pattern) and pattern.unevenness().map(scale => scale.cells) == [2]
  expect Pattern.learn(sample, :each(4), rhythm: rhythm_of([0, 1, 0, 0])) fails :nothing_to_learn
}

test "the level pattern and its rhythm give the sample back" (seed: Int) {
  var rng = random.new(seed)
  (totals, rhythm) = (Grid.series([80, 130]), rhythm_of([1, 2, 4]))
  detail = bursts.split(totals, :lengths([4, 5]), edit rng, level_pattern(), rhythm: rhythm)
  expect detail.cells.rows == [level_sample]
}

test "a pattern doesn't bring its rhythm to a split" (seed: Int) {
  var rng = random.new(seed)
  expect bursts.split(Grid.series([90]), :each(3), edit rng, level_pattern()).cells.rows
    == [[30, 30, 30]]
}

test "refining has a rhythm and a start of its own, from the part's first cell" (seed: Int) {
  var rng = random.new(seed)
  detail = bursts.split(
    Grid.series([70]),
    :each(3),
    edit rng,
    level_pattern(),
    :unlimited,
    rhythm_of([1, 2, 4]),
    start: 1,
  )
  expect detail.cells.rows == [[20, 40, 10]]

  last_two = Block { left: 1, right: 3 }
  (weights, start): (List<Int>, Int) = each(([1, 3, 4], 0), ([3, 4, 1], 2))
  finer = detail.refine(last_two, :each(2), edit rng, rhythm: rhythm_of(weights), start: start)
  expect finer.cells.rows == [[10, 30, 8, 2]]
  expect detail.refine(last_two, :each(2), edit rng).cells.rows == [[20, 20, 5, 5]]
}

test "a start that isn't one of the rhythm's columns is refused, and takes no random number" {
  var rng = random.new(1)
  (totals, first_cell) = (Grid.series([5]), Block { left: 0, right: 1 })
  detail = bursts.split(totals, :each(2), edit rng)
  var untouched = copy rng
  (rhythm, start) = (rhythm_of(each([1, 2, 4], [7, 7, 7])), each(-1, 3))
  expect bursts.split(
    totals,
    :each(2),
    edit rng,
    rhythm: rhythm,
    start: start,
  ) fails :no_such_start(start)
  expect detail.refine(
    first_cell,
    :each(2),
    edit rng,
    rhythm: rhythm,
    start: start,
  ) fails :no_such_start(start)
  expect rng.next() == untouched.next()
}

test "with no rhythm, any start is accepted and changes nothing" (seed: Int) {
  sample = Grid.series([6, 2, 0, 8, 0, 0, 1, 3, 9, 9, 4, 0])
  outcomes = [0, -1, 99].map(start => {
    var rng = random.new(seed)
    pattern = Pattern.learn(sample, :each(4), start: start)
    detail = bursts.split(Grid.series([16, 40]), :each(4), edit rng, pattern, start: start)
    finer = detail.refine(Block { left: 0, right: 8 }, :each(3), edit rng, start: start)
    (pattern.unevenness(), detail.cells.rows, finer.cells.rows)
  })

  expect outcomes[1] == outcomes[0] and outcomes[2] == outcomes[0]
}

fn level_split(
  total: Int,
  parts: Parts,
  limits: Limits,
  rhythm: Rhythm,
  seed: Int,
) -> List<List<Int>> {
  var rng = random.new(seed)
  bursts.split(Grid.series([total]), parts, edit rng, level_pattern(), limits, rhythm).cells.rows
}

test "a side that can't hold its weighted share is filled" (seed: Int) {
  expect level_split(100, :each(4), :each(30), rhythm_of([1, 1, 4, 4]), seed) == [[20, 20, 30, 30]]
}

test "a closed cell stays closed, whatever its weight" (seed: Int) {
  limits: Limits = :per_cell(Grid.series([50, 0, 50]))
  expect level_split(40, :each(3), limits, rhythm_of([1, 9, 3]), seed) == [[10, 0, 30]]
}

test "a rhythm may have rows, which repeat down the cells" (seed: Int) {
  rhythm = Rhythm.new(Grid.new([[1, 2], [3, 4]]))
  expect level_split(100, :tiles(2, 2), :unlimited, rhythm, seed) == [[10, 20], [30, 40]]
  expect level_split(50, :tiles(3, 1), :unlimited, rhythm, seed) == [[10], [30], [10]]
}

// Only the middle two of each total's four cells have a weight, and each cell can hold 5.
fn with_weightless_ends(total: Int) -> Detail {
  split_many(total, :each(4), limits: :each(5), rhythm: rhythm_of([0, 1, 1, 0]))
}

test "cells of weight 0 stay empty if the others can hold the total" {
  expect with_weightless_ends(7).cells.rows[0].chunks(4).all(cells => cells is [0, _, _, 0])
  expect with_weightless_ends(10).cells.rows[0].chunks(4).all(cells => cells == [0, 5, 5, 0])
}

test "cells of weight 0 share what the others can't hold, until they're full too" {
  detail = with_weightless_ends(14)
  expect detail.cells.rows[0].chunks(4).all(cells => cells is [_, 5, 5, _])
  for outer in [0, 3] {
    expect_average(amounts_at(detail, 0, outer), 2.0, within: 0.02)
  }

  expect with_weightless_ends(21) fails :no_room(_)
}

test "a total whose cells all have weight 0 is split as with no rhythm" (seed: Int) {
  var rng = random.new(seed), same_rng = random.new(seed)
  totals = Grid.series([6, 6])
  cells = bursts.split(totals, :each(2), edit rng, rhythm: rhythm_of([0, 0, 1, 1])).cells.rows[0]
  expect cells.chunks(2).map(pair => pair.sum()) == [6, 6]
  expect cells[..2] == bursts.split(totals, :each(2), edit same_rng).cells.rows[0][..2]
}

test "small totals average in proportion to the weights" {
  detail = split_many(5, :each(3), rhythm: rhythm_of([1, 10, 89]))
  for cell, average in [0.05, 0.5, 4.45] {
    expect_average(amounts_at(detail, 0, cell), average, within: 0.02)
  }
}

test "equal weights give the very cells that no rhythm gives" {
  expect split_many(5, :each(3), rhythm: rhythm_of([7, 7, 7])).cells.rows
    == split_many(5, :each(3)).cells.rows
}

test "the comparison ignores weights, and counts cells of weight 0 as open" {
  var rng = random.new(1)
  (sample, rhythm) = (Grid.series([8, 2, 6, 0]), rhythm_of([0, 1, 3, 0]))
  pattern = Pattern.learn(sample, :each(4), rhythm: rhythm)
  detail = bursts.split(Grid.series([8]), :each(4), edit rng, pattern, rhythm: rhythm)
  expect detail.cells.rows == [[0, 2, 6, 0]]
  for scale in detail.comparison() {
    expect scale.sample is not none
    expect_same(scale.detail, plain_burstiness(detail.cells.rows, 1, scale.width), rounding: 0.0)
    expect_same(scale.sample, plain_burstiness(sample.rows, 1, scale.width), rounding: 0.0)
  }
}
