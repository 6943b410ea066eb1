// Some of the sample's splits, in order of their amounts, so that those near an amount can be found
// at once.

part proofs/row

import ./example { Example, Step, most_steps, reach }
import ./outcome { Outcome }

internal type Row {
  internal readonly outcomes: List<Outcome>,
  least: Step,
  // below[i] is how many of them have an amount under `least + i`. It ends one step past their
  // largest amount.
  below: List<Int>,
  // moved_before[i] is what the first i of them moved.
  internal readonly moved_before: List<Moved>,
}
  claim @moved_before.size == @outcomes.size + 1
  claim @below.size >= 2
    and @least + @below.size - 1 <= most_steps + 1
    and @below[0] == 0
    and @below[@below.size - 1] == @outcomes.size
  claim every j in 0..@below.size {
    every i in 0..=j { 0 <= @below[i] <= @below[j] <= @outcomes.size }
  }

// The sums of what the lighter sides of some splits lost and gained.
internal data Moved { lost: F64 = 0.0, gained: F64 = 0.0 }

internal fn Moved.by(self, is_loss: Bool) -> F64 {
  if is_loss { @lost } else { @gained }
}

internal fn Row.new(take examples: List<Example>) -> Row {
  claim result.outcomes.size == old examples.size
  claim every amount: Int {
    result.under(amount) == (old examples).count(example => example.amount < amount)
  }

  examples.sort_by_int(example => example.amount)
  least = examples.first()?.amount else 0
  steps = (examples.last()?.amount else 0) - least + 2
  below = List.filled_by(steps, at => count_under(examples, least + at))
  var moved_before: List<Moved> = [Moved {}], sum = Moved {}
  moved_before.reserve(examples.size)
  for at, example in examples {
    invariant moved_before.size == at + 1

    outcome = example.outcome
    if outcome.is_loss() { sum.lost += outcome.moved() } else { sum.gained += outcome.moved() }
    moved_before.push(sum)
  }

  Row { outcomes: examples.map(example => example.outcome), least, below, moved_before }
}

fn count_under(examples: [Example], amount: Int) -> Int {
  proved require examples.sorted((a, b) => a.amount < b.amount)
  claim result == examples.count(example => example.amount < amount)

  examples.partition_point(example => example.amount < amount)
}

// Where the splits that are within this many steps of the amount start and end.
internal fn Row.span(self, amount: Step, distance: Int) -> (Int, Int) {
  require 0 <= distance <= reach
  claim 0 <= result.0 <= result.1 <= @outcomes.size
    and result.1 - result.0 == @count_near(amount, distance)

  (@count_below(amount - distance), @count_below(amount + distance + 1))
}

fn Row.count_below(self, amount: Int) -> Int {
  require -most_steps - reach <= amount <= most_steps + reach + 1
  claim result == @under(amount)

  @below[(amount - @least).clamp(0, @below.size - 1)]
}

// The amount of one of its splits that's nearest to this. Of two that are as near, it takes the
// smaller.
internal fn Row.nearest_amount(self, amount: Step) -> Step {
  proved require not @outcomes.is_empty()
  claim @count_near(result, 0) >= 1
  claim if @count_near(amount, reach) > 0 { -reach <= result - amount <= reach }

  smaller = @count_below(amount)
  (before, after) = (@amount_at(max(smaller - 1, 0)), @amount_at(min(smaller, @outcomes.size - 1)))
  if (amount - before).abs() <= (after - amount).abs() { before } else { after }
}

fn Row.amount_at(self, index: Int) -> Step {
  proved require 0 <= index < @outcomes.size
  claim @under(result) <= index < @under(result + 1)

  @least + @below.partition_point(count => count <= index) - 1
}
