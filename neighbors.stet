// Finds the sample's splits that are nearest to the one being made, and draws from them.

import random
import ./example { Step, most_steps, reach }
import ./outcome { Outcome }
import ./row { Row, count_in }

// Fewer neighbors would repeat the sample's accidents.
const enough = 30

// The splits of some rows whose amounts are within this many steps of `amount`.
internal type Neighbors { rows: [Row], amount: Step, distance: Int, internal readonly count: Int }
  claim 0 <= @distance <= reach
    and 1 <= @count == count_in(@rows, 0, @rows.size, @amount, @distance)

// Where a due falls among some rows, which may be outside them. It's one step less another.
internal type RowNumber = Int where -2 * most_steps <= it <= 2 * most_steps

// Starts from this row and amount, and looks a step further each way until it has enough splits, or
// all that are alike.
internal fn search(rows: [Row], home: RowNumber, amount: Step) -> Neighbors? {
  spec alike = count_in(rows, home - reach, home + reach + 1, amount, reach)
  claim (result is none) == (alike == 0)
  claim if result is some(found) { min(30, alike) <= found.count <= alike }

  for distance in 0..reach {
    if within(rows, home, amount, distance) is some(found) and found.count >= enough {
      return found
    }
  }

  within(rows, home, amount, reach)
}

fn within(rows: [Row], home: RowNumber, amount: Step, distance: Int) -> Neighbors? {
  require 0 <= distance <= reach
  claim (result?.count else 0)
    == count_in(rows, home - distance, home + distance + 1, amount, distance)

  near = rows[(home - distance).clamp(0, rows.size)..(home + distance + 1).clamp(0, rows.size)]
  var count = 0
  for row in near {
    (start, end) = row.span(amount, distance)
    count += end - start
  }

  if count > 0 { Neighbors { rows: near, amount, distance, count } } else { none }
}

internal fn Neighbors.at(self, index: Int) -> Outcome {
  require 0 <= index < @count

  var left = index
  for at, row in @rows {
    invariant 0 <= left == index - count_in(@rows, 0, at, @amount, @distance)

    (start, end) = row.span(@amount, @distance)
    if left < end - start { return row.outcomes[start + left] }
    left -= end - start
  }

  never
}

internal fn Neighbors.draw(self, edit rng: random.Rng) -> Outcome { @at(rng.below(@count)) }

// Draws an outcome where the other side lost. It's chosen in proportion to what it moved, so a fair
// bet between the two ends each way as often as the sample's splits did. If those moved more one
// way than the other, the surplus has no opposite, and the result is none.
internal fn Neighbors.draw_opposite(self, outcome: Outcome, edit rng: random.Rng) -> Outcome? {
  needs_loss = not outcome.is_loss()
  var lost = 0.0, gained = 0.0
  for row in @rows {
    (start, end) = row.span(@amount, @distance)
    lost += row.moved_before[end].lost - row.moved_before[start].lost
    gained += row.moved_before[end].gained - row.moved_before[start].gained
  }

  var left = rng.float() * max(lost, gained)
  for row in @rows {
    (start, end) = row.span(@amount, @distance)
    if start == end { continue }
    base = row.moved_before[start].by(needs_loss)
    moved = row.moved_before[end].by(needs_loss) - base
    if left < moved {
      passed =
        row.moved_before[start + 1..end].partition_point(sum => sum.by(needs_loss) - base <= left)
      return row.outcomes[start + passed]
    }

    left -= moved
  }

  none
}
