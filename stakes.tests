// pattern.tests checks which splits are found. These tests are about what's drawn from them.

import ./dues { Dues }
import ./grid { Grid }
import ./pattern { Guide, Pattern }
import ./share { Side, choose_share }
import ./tests/helpers/samples { rhythm_of }

const draws = 20_000

// Learns from splits of 100 whose first sides got these shares, and makes many more of them.
fn shares(seen: [Int], learned: (Int, Int), weights: (Int, Int), room: Int = 100) -> List<Int> {
  sample = Grid.series(seen.flat_map(share => [share, 100 - share]))
  pattern = Pattern.learn(sample, :each(2), rhythm: rhythm_of([learned.0, learned.1]))
  first = Side { open_cells: 1, weight: weights.0, room }
  second = Side { open_cells: 1, weight: weights.1, room: 100 }
  guide = Guide { pattern, dues: Dues.new(100.0, weights.0 + weights.1) }
  var rng = random.new(1)
  List.filled_by(draws, _ => choose_share(100, first, second, 1, guide, edit rng))
}

fn expect_as_often(drawn: [Int], expected: [Int]) {
  expect drawn.all(share => expected.has(share))
  for share in expected {
    wanted = F64(expected.count(other => other == share)) / F64(expected.size)
    expect (F64(drawn.count(other => other == share)) / F64(draws) - wanted).abs() < 0.015
  }
}

test "a side gets each share as often as it did in the sample, if those were fair on average" {
  seen: List<Int> = each([0, 0, 0, 20], [0, 4, 5, 6, 10], [1, 2, 2, 3, 7, 15], [0, 0, 0, 0, 1, 29])
  expect_as_often(shares(seen, (1, 19), (1, 19)), seen)

  // It makes no difference which side is the lighter.
  rests = seen.map(share => 100 - share)
  expect_as_often(shares(rests, (19, 1), (19, 1)), rests)
  expect_as_often(shares(seen, (1, 19), (19, 1)), rests)
}

test "a limit that the sample's splits were within changes nothing" {
  expect_as_often(shares([0, 0, 0, 20], (1, 19), (1, 19), room: 20), [0, 0, 0, 20])
}

test "rounding a fair share makes a split no burstier" {
  expect_as_often(shares([0, 5], (1, 39), (1, 39)), [0, 5])
}

test "a loss that has no gain to be set against is mirrored by items" {
  expect_as_often(shares([0], (1, 19), (1, 19)), [0, 10])
  expect_as_often(shares([2], (1, 19), (1, 19)), [2, 8])
  expect_as_often(shares([1, 1, 9], (1, 19), (1, 19)), [1, 9])
}

test "a gain that has no loss to be set against leaves no gap that the sample lacks" {
  drawn = shares([25], (1, 19), (1, 19))
  expect drawn.all(share => share is 1 | 25) and drawn.has(25)
}

test "if gaps are usual between sides of similar weight, they may fall on either" {
  expect_as_often(shares([0], (1, 2), (1, 2)), [0, 0, 100])
}

test "a rare gap on the lighter side doesn't empty the heavier" {
  weights = each((1, 2), (7, 20))
  seen = List.filled(999, 25) + [0]
  expect shares(seen, weights, weights).all(share => share < 100)
}

test "sides of one weight are treated alike, and don't get a quiet cell's gaps" {
  expect_as_often(shares([30], (1, 1), (1, 1)), [30, 70])
  expect shares([0, 4], (1, 49), (1, 1)).all(share => 40 < share < 60)
}

test "a side that can be emptied but can't take everything is filled as often" {
  expect_as_often(shares([0, 100], (1, 1), (1, 1), room: 75), [0, 75, 75])
}
