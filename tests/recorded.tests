// Callers rely on a seed to give them the same detail from one version to the next.

import bursts { Block, Grid, Parts, Pattern }
import random
import ./samples { gauge, steady }

// A hash of every cell that comes from splitting and refining totals of many sizes and shapes.
fn fingerprint(pattern: Pattern) -> Int {
  var rng = random.new(1), hash = 0
  totals = Grid.series(List.filled_by(200, total => total) + [1_000_000, Int.max_value()])
  shapes: List<Parts> = [:each(24), :each(7), :tiles(3, 5)]
  for parts in shapes {
    detail = bursts.split(totals, parts, edit rng, pattern)
    finer = detail.refine(Block { left: 0, right: 500 }, :each(3), edit rng)
    for row in detail.cells.rows + finer.cells.rows {
      for value in row { hash = hash *% 31 +% value }
    }
  }

  hash
}

test "with no limits, a seed gives the detail that was recorded for it" {
  expect fingerprint(gauge()) == 5146994080346302725
  expect fingerprint(steady()) == -7801208043276639474
  expect fingerprint(Pattern.guess(0.3, 0.4)) == -5301674112693654696
  expect fingerprint(Pattern.mild()) == 6220974261872008798
}
