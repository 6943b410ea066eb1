// Finds the sample's splits that are like the one being made, and draws from them.
//
// Two splits are alike if they have one tilt, and about the same amount and the same due.
//
// The tilt says how far apart the sides' weights are. It tells a night hour beside a day hour,
// where one side is often empty, from two middling hours that hold as much.
//
// A block's due is its fair share of the whole total. It tells two usual hours of a busy day from a
// rush that's all there was on a quiet one.

part proofs/neighbors

import random
import ./outcome { Outcome }
import ./terms { Weight }

// A size, on a scale that has 12 steps to a doubling.
internal type Step = Int where -2000 <= it <= 2000

internal fn step_of(size: F64) -> Step { (12.0 * size.log2()).round().to_int_clamped(-2000, 2000) }

// The number of doublings from one side's weight to the other's, to the nearest.
internal type Tilt = Int where 0 <= it <= 64

internal fn tilt_of(first: Weight, second: Weight) -> Tilt {
  (F64(max(first, second)) / F64(min(first, second))).log2().round().to_int_clamped(0, 64)
}

// Sizes are about the same if they're within this many steps, which is one and a half times.
const reach = 7

// Fewer neighbors would repeat the sample's accidents.
const enough = 30

// One of the sample's splits.
internal data Example { due: Step, amount: Step, outcome: Outcome }

// Some splits, in order of their amounts.
type Row {
  outcomes: List<Outcome>,
  least: Step,
  // below[i] is how many of them have an amount under `least + i`.
  below: List<Int>,
  // moved_before[i] is what the first i of them moved.
  moved_before: List<Moved>,
}
  claim @moved_before.size == @outcomes.size + 1
  claim 2 <= @below.size <= 2002 - @least
    and @below[0] == 0
    and @below[@below.size - 1] == @outcomes.size
  claim every j in 0..@below.size {
    every i in 0..=j { 0 <= @below[i] <= @below[j] <= @outcomes.size }
  }

// The sums of what the lighter sides of some splits lost and gained.
data Moved { lost: F64 = 0.0, gained: F64 = 0.0 }

fn Moved.by(self, is_loss: Bool) -> F64 {
  if is_loss { @lost } else { @gained }
}

fn Row.new(take examples: List<Example>) -> Row {
  claim result.outcomes.size == old examples.size
  claim every amount: Int {
    result.under(amount) == (old examples).count(example => example.amount < amount)
  }

  examples.sort_by_int(example => example.amount)
  least = examples.first()?.amount else 0
  steps = (examples.last()?.amount else 0) - least + 2
  below = List.filled_by(steps, at => count_under(examples, least + at))
  var moved_before: List<Moved> = [Moved {}], sum = Moved {}
  moved_before.reserve(examples.size)
  for at, example in examples {
    invariant moved_before.size == at + 1

    outcome = example.outcome
    if outcome.is_loss() { sum.lost += outcome.moved() } else { sum.gained += outcome.moved() }
    moved_before.push(sum)
  }

  Row { outcomes: examples.map(example => example.outcome), least, below, moved_before }
}

fn count_under(examples: [Example], amount: Int) -> Int {
  proved require examples.sorted((a, b) => a.amount < b.amount)
  claim result == examples.count(example => example.amount < amount)

  examples.partition_point(example => example.amount < amount)
}

// Where the splits that are within this many steps of the amount start and end.
fn Row.span(self, amount: Step, distance: Int) -> (Int, Int) {
  require 0 <= distance <= reach
  claim 0 <= result.0 <= result.1 <= @outcomes.size
    and result.1 - result.0 == @count_near(amount, distance)

  (@count_below(amount - distance), @count_below(amount + distance + 1))
}

fn Row.count_below(self, amount: Int) -> Int {
  require -3000 <= amount <= 3000
  claim result == @under(amount)

  @below[(amount - @least).clamp(0, @below.size - 1)]
}

// The splits of one scale and tilt. They're kept in a row for each due from `least_due` up, and
// again together.
internal type Catalog {
  internal readonly tilt: Tilt,
  least_due: Step,
  by_due: List<Row>,
  together: [Row; 1],
}
  claim @together[0].outcomes.size >= 1
  claim @by_due.size <= 4001

internal fn Catalog.new(tilt: Tilt, take examples: List<Example>) -> Catalog {
  proved require not examples.is_empty()
  claim result.tilt == tilt
  claim every due: Step, amount: Step {
    result.count_alike(due, amount) == (old examples).count(example => example.is_like(due, amount))
  }

  claim every amount: Step {
    result.count_alike(none, amount)
      == (old examples).count(example => example.is_like(none, amount))
  }

  var least_due = examples[0].due, most_due = examples[0].due
  for at, example in examples {
    invariant least_due <= most_due
      and every i in 0..at { least_due <= examples[i].due <= most_due }

    least_due = min(least_due, example.due)
    most_due = max(most_due, example.due)
  }

  var rows = List.filled(most_due - least_due + 1, List<Example>())
  for at, example in examples {
    invariant rows.size == most_due - least_due + 1
    invariant every row in 0..rows.size {
      every amount: Int {
        rows[row].count(seen => seen.amount < amount)
          == examples[..at].count(seen => seen.due == least_due + row and seen.amount < amount)
      }
    }

    rows[example.due - least_due].push(example)
  }

  by_due = rows.map(row => Row.new(row))
  prove every due: Step, amount: Step {
    count_in(by_due, due - least_due - reach, due - least_due + reach + 1, amount, reach)
      == examples.count(example => example.is_like(due, amount))
  } by {
    rows_count_examples(
      by_due,
      examples,
      least_due,
      due - least_due - reach,
      due - least_due + reach + 1,
      amount,
    )
  }

  together = Row.new(examples)
  prove together.outcomes.size >= 1 and by_due.size <= 4001
  Catalog { tilt, least_due, by_due, together: [together] }
}

// The splits that are most like this one, if any is like it.
internal fn Catalog.like(self, due: Step, amount: Step) -> Neighbors? {
  claim (result is none) == (@count_alike(due, amount) == 0)
  claim if result is some(found) {
    min(30, @count_alike(due, amount)) <= found.count <= @count_alike(due, amount)
  }

  search(@by_due, due - @least_due, amount)
}

// The same, whatever their dues. If no amount is about the same, the nearest one stands in.
internal fn Catalog.by_amount(self, amount: Step) -> Neighbors {
  spec alike = @count_alike(none, amount)
  claim if alike > 0 { min(30, alike) <= result.count <= alike }

  nearest = @nearest_amount(amount)
  stand_in = if (nearest - amount).abs() <= reach { amount } else { nearest }
  search(@together, 0, stand_in) else never
}

// How far it is from having a split of this tilt and amount, where one tilt counts as a doubling.
internal fn Catalog.steps_from(self, tilt: Tilt, amount: Step) -> Int {
  12 * (@tilt - tilt).abs() + (@nearest_amount(amount) - amount).abs()
}

// Of two that are as near, it takes the smaller.
fn Catalog.nearest_amount(self, amount: Step) -> Step {
  claim @together[0].count_near(result, 0) >= 1
  claim if @count_alike(none, amount) > 0 { -reach <= result - amount <= reach }

  row = @together[0]
  smaller = row.count_below(amount)
  (before, after) =
    (row.amount_at(max(smaller - 1, 0)), row.amount_at(min(smaller, row.outcomes.size - 1)))
  if (amount - before).abs() <= (after - amount).abs() { before } else { after }
}

fn Row.amount_at(self, index: Int) -> Step {
  proved require 0 <= index < @outcomes.size
  claim @under(result) <= index < @under(result + 1)

  @least + @below.partition_point(count => count <= index) - 1
}

// The splits of some rows whose amounts are within this many steps of `amount`.
internal type Neighbors { rows: [Row], amount: Step, distance: Int, internal readonly count: Int }
  claim 0 <= @distance <= reach
    and 1 <= @count == count_in(@rows, 0, @rows.size, @amount, @distance)

// Starts from this row and amount, and looks a step further each way until it has enough splits, or
// all that are alike.
fn search(rows: [Row], home: Int, amount: Step) -> Neighbors? {
  require -4000 <= home <= 4000 and rows.size <= 4001
  spec alike = count_in(rows, home - reach, home + reach + 1, amount, reach)
  claim (result is none) == (alike == 0)
  claim if result is some(found) { min(30, alike) <= found.count <= alike }

  for distance in 0..reach {
    if within(rows, home, amount, distance) is some(found) and found.count >= enough {
      return found
    }
  }

  within(rows, home, amount, reach)
}

fn within(rows: [Row], home: Int, amount: Step, distance: Int) -> Neighbors? {
  require -4000 <= home <= 4000 and 0 <= distance <= reach and rows.size <= 4001
  claim (result?.count else 0)
    == count_in(rows, home - distance, home + distance + 1, amount, distance)

  near = rows[(home - distance).clamp(0, rows.size)..(home + distance + 1).clamp(0, rows.size)]
  var count = 0
  for row in near {
    (start, end) = row.span(amount, distance)
    count += end - start
  }

  if count > 0 { Neighbors { rows: near, amount, distance, count } } else { none }
}

internal fn Neighbors.at(self, index: Int) -> Outcome {
  require 0 <= index < @count

  var left = index
  for at, row in @rows {
    invariant 0 <= left == index - count_in(@rows, 0, at, @amount, @distance)

    (start, end) = row.span(@amount, @distance)
    if left < end - start { return row.outcomes[start + left] }
    left -= end - start
  }

  never
}

internal fn Neighbors.draw(self, edit rng: random.Rng) -> Outcome { @at(rng.below(@count)) }

// Draws an outcome where the other side lost. It's chosen in proportion to what it moved, so a fair
// bet between the two ends each way as often as the sample's splits did. If those moved more one
// way than the other, the surplus has no opposite, and the result is none.
internal fn Neighbors.draw_opposite(self, outcome: Outcome, edit rng: random.Rng) -> Outcome? {
  needs_loss = not outcome.is_loss()
  var lost = 0.0, gained = 0.0
  for row in @rows {
    (start, end) = row.span(@amount, @distance)
    lost += row.moved_before[end].lost - row.moved_before[start].lost
    gained += row.moved_before[end].gained - row.moved_before[start].gained
  }

  var left = rng.float() * max(lost, gained)
  for row in @rows {
    (start, end) = row.span(@amount, @distance)
    if start == end { continue }
    base = row.moved_before[start].by(needs_loss)
    moved = row.moved_before[end].by(needs_loss) - base
    if left < moved {
      passed =
        row.moved_before[start + 1..end].partition_point(sum => sum.by(needs_loss) - base <= left)
      return row.outcomes[start + passed]
    }

    left -= moved
  }

  none
}
