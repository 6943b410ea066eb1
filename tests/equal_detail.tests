// Some calls have to give exactly the same detail as others, from the same random numbers.

import bursts { Block, Grid, Limits, Parts, Pattern, Rhythm }
import random
import ./helpers/calls { Height, Source, Width, divide }
import ./helpers/measures { tile_sums }
import ./helpers/plain { plain_weight }
import ./helpers/samples { drawn_rhythm }

test "no limits give exactly the detail that the largest limit on every cell gives" (
  height: Height,
  width: Width,
  source: Source,
  is_refining: Bool,
  seed: Int,
) {
  most = Int.max_value()
  totals = Grid.series(List.filled_by(40, total => total) + [1_000_000, most])
  largest = Grid.new(List.filled(height, List.filled(totals.width * width, most)))
  choices: List<Limits> = [:unlimited, :each(most), :per_cell(largest)]
  details = choices.map(limits => {
    var rng = random.new(seed)
    divide(totals, :tiles(height, width), source, limits, is_refining, edit rng).cells.rows
  })

  expect details[0] == details[1] and details[0] == details[2]
}

test "with a rhythm too, no limits give exactly the detail of the largest limit" (
  height: Height,
  width: Width,
  source: Source,
  is_refining: Bool,
  seed: Int,
) {
  var rng = random.new(seed)
  rhythm = drawn_rhythm(edit rng)
  totals = Grid.series(List.filled_by(40, total => total) + [1_000_000, Int.max_value()])
  choices: List<Limits> = [:unlimited, :each(Int.max_value())]
  details = choices.map(limits => {
    var same_rng = random.new(seed)
    divide(
      totals,
      :tiles(height, width),
      source,
      limits,
      is_refining,
      edit same_rng,
      rhythm,
    ).cells.rows
  })

  expect details[0] == details[1]
}

type Weight = Int where 1 <= it <= 10_000

test "equal weights give exactly the pattern and the detail that no rhythm gives" (
  height: Height,
  width: Width,
  weight: Weight,
  seed: Int,
) {
  var rng = random.new(seed)
  equal = Rhythm.new(Grid.new(List.filled(rng.between(1, 3), List.filled(5, Int(weight)))))
  (start, parts): (Int, Parts) = (rng.below(5), :tiles(height, width))
  mosts = List.filled_by(height, _ => List.filled_by(40 * width, _ => rng.below(4) * 9))
  sample = Grid.new(mosts.map(row => row.map(most => rng.between(most / 9, most))))
  limits: Limits = :per_cell(Grid.new(mosts))
  totals = Grid.new(tile_sums(sample.rows, height, width))

  choices: List<Rhythm?> = [none, equal]
  outcomes = choices.map(rhythm => {
    var same_rng = random.new(seed)
    pattern = Pattern.learn(sample, parts, limits, rhythm, start)
    detail = bursts.split(totals, parts, edit same_rng, pattern, limits, rhythm, start)
    finer = detail.refine(
      Block { left: 0, right: 40 },
      :each(3),
      edit same_rng,
      none,
      :each(12),
      rhythm,
      start,
    )
    (pattern.unevenness(), detail.cells.rows, finer.cells.rows)
  })

  expect outcomes[0] == outcomes[1]
}

test "cells of weight 0 count as closed, until the others are full and they share the rest" (
  height: Height,
  width: Width,
  source: Source,
  is_refining: Bool,
  seed: Int,
) {
  var rng = random.new(seed)
  rhythm = drawn_rhythm(edit rng)
  start = rng.below(rhythm.weights.width)
  mosts = List.filled_by(height, _ => List.filled_by(20 * width, _ => rng.below(3) * rng.below(9)))
  spare = List.filled_by(height, row => {
    List.filled_by(20 * width, at => if plain_weight(rhythm, start, row, at) == 0 {
      mosts[row][at]
    } else {
      0
    })
  })

  (rooms, spare_rooms) = (tile_sums(mosts, height, width)[0], tile_sums(spare, height, width)[0])
  totals = rooms.map(room => rng.between(0, room))
  rests = List.filled_by(20, total => max(totals[total] - rooms[total] + spare_rooms[total], 0))

  var same_rng = copy rng
  (parts, limits): (Parts, Limits) = (:tiles(height, width), :per_cell(Grid.new(mosts)))
  cells = divide(
    Grid.series(totals),
    parts,
    source,
    limits,
    is_refining,
    edit rng,
    rhythm,
    start,
  ).cells.rows
  shared = divide(
    Grid.series(rests),
    parts,
    source,
    :per_cell(Grid.new(spare)),
    is_refining,
    edit same_rng,
  ).cells.rows

  expect tile_sums(cells, height, width) == [totals]
  for row, values in cells {
    for at, value in values {
      if plain_weight(rhythm, start, row, at) == 0 {
        expect value == shared[row][at]
      } else if rests[at / width] > 0 {
        expect value == mosts[row][at]
      } else {
        expect value <= mosts[row][at]
      }
    }
  }
}
