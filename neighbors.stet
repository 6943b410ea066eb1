// Finds the sample's splits that are like the one being made, and draws from them.
//
// Two splits are alike if they have one tilt, and about the same amount and the same due.
//
// The tilt says how far apart the sides' weights are. It tells a night hour beside a day hour,
// where one side is often empty, from two middling hours that hold as much.
//
// A block's due is its fair share of the whole total. It tells two usual hours of a busy day from a
// rush that's all there was on a quiet one.

import random
import ./outcome { Outcome, Stakes }
import ./terms { Weight }

// A size, on a scale that has 12 steps to a doubling.
internal type Step = Int where -2000 <= it <= 2000

internal fn step_of(size: F64) -> Step { (12.0 * size.log2()).round().to_int_clamped(-2000, 2000) }

// The number of doublings from one side's weight to the other's, to the nearest.
internal fn tilt_of(first: Weight, second: Weight) -> Int {
  (F64(max(first, second)) / F64(min(first, second))).log2().round().to_int_clamped(0, 64)
}

// Sizes are about the same if they're within this many steps, which is one and a half times.
const reach = 7

// Fewer neighbors would repeat the sample's accidents.
const enough = 30

// One of the sample's splits.
internal data Example { due: Step, amount: Step, outcome: Outcome }

// Some splits, in order of their amounts.
type Row {
  outcomes: List<Outcome>,
  least: Step,
  // below[i] is how many of them have an amount under `least + i`.
  below: List<Int>,
  // moved_before[i] is what the first i of them moved.
  moved_before: List<Moved>,
}

// The sums of what the lighter sides of some splits lost and gained.
data Moved { lost: F64 = 0.0, gained: F64 = 0.0 }

fn Moved.by(self, is_loss: Bool) -> F64 {
  if is_loss { @lost } else { @gained }
}

fn Row.new(examples: [Example]) -> Row {
  least = examples.first()?.amount else 0
  steps = (examples.last()?.amount else 0) - least + 2
  var moved_before: List<Moved> = [Moved {}], sum = Moved {}
  moved_before.reserve(examples.size)
  for example in examples {
    outcome = example.outcome
    if outcome.is_loss() { sum.lost += outcome.moved() } else { sum.gained += outcome.moved() }
    moved_before.push(sum)
  }

  Row {
    outcomes: examples.map(example => example.outcome),
    least,
    below: List.filled_by(
      steps,
      at => examples.partition_point(example => example.amount < least + at),
    ),
    moved_before,
  }
}

// Where the splits that are within this many steps of the amount start and end.
fn Row.span(self, amount: Step, distance: Int) -> (Int, Int) {
  (@count_below(amount - distance), @count_below(amount + distance + 1))
}

fn Row.count_below(self, amount: Int) -> Int { @below[(amount - @least).clamp(0, @below.size - 1)] }

// The splits of one scale and tilt. They're kept in a row for each due from `least_due` up, and
// again together.
internal type Catalog {
  internal readonly tilt: Int,
  least_due: Step,
  by_due: List<Row>,
  together: [Row; 1],
}

internal fn Catalog.new(tilt: Int, take examples: List<Example>) -> Catalog {
  examples.sort_by_int(example => example.amount)
  least_due = examples.min_by(example => example.due)?.due else never
  most_due = examples.max_by(example => example.due)?.due else never
  var rows = List.filled(most_due - least_due + 1, List<Example>())
  for example in examples { rows[example.due - least_due].push(example) }
  Catalog { tilt, least_due, by_due: rows.map(row => Row.new(row)), together: [Row.new(examples)] }
}

// The splits that are most like this one, if any is like it.
internal fn Catalog.like(self, due: Step, amount: Step) -> Neighbors? {
  found = search(@by_due, due - @least_due, amount)
  if found.count > 0 { found } else { none }
}

// The same, whatever their dues. If no amount is about the same, the nearest one stands in.
internal fn Catalog.by_amount(self, amount: Step) -> Neighbors {
  nearest = @nearest_amount(amount)
  search(@together, 0, if (nearest - amount).abs() <= reach { amount } else { nearest })
}

// How far it is from having a split of this tilt and amount, where one tilt counts as a doubling.
internal fn Catalog.steps_from(self, tilt: Int, amount: Step) -> Int {
  12 * (@tilt - tilt).abs() + (@nearest_amount(amount) - amount).abs()
}

// Of two that are as near, it takes the smaller.
fn Catalog.nearest_amount(self, amount: Step) -> Step {
  row = @together[0]
  smaller = row.count_below(amount)
  (before, after) =
    (row.amount_at(max(smaller - 1, 0)), row.amount_at(min(smaller, row.outcomes.size - 1)))
  if (amount - before).abs() <= (after - amount).abs() { before } else { after }
}

fn Row.amount_at(self, index: Int) -> Step {
  @least + @below.partition_point(count => count <= index) - 1
}

// The splits of some rows whose amounts are within this many steps of `amount`.
internal type Neighbors { rows: [Row], amount: Step, distance: Int, internal readonly count: Int }

// Starts from this row and amount, and looks a step further each way until it has enough splits, or
// all that are alike.
fn search(rows: [Row], home: Int, amount: Step) -> Neighbors {
  for distance in 0..reach {
    found = within(rows, home, amount, distance)
    if found.count >= enough { return found }
  }

  within(rows, home, amount, reach)
}

fn within(rows: [Row], home: Int, amount: Step, distance: Int) -> Neighbors {
  near = rows[(home - distance).clamp(0, rows.size)..(home + distance + 1).clamp(0, rows.size)]
  var count = 0
  for row in near {
    (start, end) = row.span(amount, distance)
    count += end - start
  }

  Neighbors { rows: near, amount, distance, count }
}

internal fn Neighbors.at(self, index: Int) -> Outcome {
  require 0 <= index < @count

  var left = index
  for row in @rows {
    (start, end) = row.span(@amount, @distance)
    if left < end - start { return row.outcomes[start + left] }
    left -= end - start
  }

  never
}

// Draws the fraction that each of two sides of one weight stakes. A bet's variance goes by the
// product of its stakes, so this keeps that.
internal fn Neighbors.draw_even_stake(self, edit rng: random.Rng) -> F64 {
  stakes = @at(rng.below(@count)).mirrored()
  (stakes.lighter * stakes.heavier).sqrt()
}

// Draws an outcome, and sets it against one where the other side lost. That one is chosen in
// proportion to what it moved, so a fair bet ends each way as often as the sample's splits did. If
// those moved more one way than the other, the surplus has nothing to be set against, and is
// mirrored.
internal fn Neighbors.draw_stakes(self, edit rng: random.Rng) -> Stakes {
  outcome = @at(rng.below(@count))
  needs_loss = not outcome.is_loss()
  most = max(@rows.sum(row => @moved_in(row, true)), @rows.sum(row => @moved_in(row, false)))
  var left = rng.float() * most
  for row in @rows {
    if left < @moved_in(row, needs_loss) {
      (start, end) = row.span(@amount, @distance)
      base = row.moved_before[start].by(needs_loss)
      passed =
        row.moved_before[start + 1..end].partition_point(sum => sum.by(needs_loss) - base <= left)
      return outcome.against(row.outcomes[start + passed])
    }

    left -= @moved_in(row, needs_loss)
  }

  outcome.mirrored()
}

fn Neighbors.moved_in(self, row: Row, is_loss: Bool) -> F64 {
  (start, end) = row.span(@amount, @distance)
  row.moved_before[end].by(is_loss) - row.moved_before[start].by(is_loss)
}
