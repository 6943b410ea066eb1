// Patterns, rhythms and made-up orders that several tests share.

import bursts { Grid, Pattern, Rhythm }
import random

// The README's two days from an hourly gauge.
pub fn gauge() -> Pattern {
  sample = Grid.series([
    0, 0, 0, 2, 9, 14, 3, 0, 0, 0, 0, 0, 0, 0, 0, 0, 1, 6, 2, 0, 0, 0, 0, 0,
    0, 0, 0, 0, 0, 0, 0, 0, 0, 0, 0, 0, 4, 21, 8, 8, 1, 0, 0, 0, 0, 3, 1, 0,
  ])
  Pattern.learn(sample, :each(24))
}

// A sample whose splits are all even.
pub fn steady() -> Pattern { Pattern.learn(Grid.series(List.filled(48, 7)), :each(24)) }

pub fn rhythm_of(weights: List<Int>) -> Rhythm { Rhythm.new(Grid.series(weights)) }

pub const level_sample: List<Int> = [10, 20, 40, 10, 20, 40, 10, 20, 40]

// Every split of its sample is just as its rhythm says.
pub fn level_pattern() -> Pattern {
  Pattern.learn(Grid.series(level_sample), :lengths([4, 5]), rhythm: rhythm_of([1, 2, 4]))
}

// Some of its weights are 0, and the others are near each other or far apart.
pub fn drawn_rhythm(edit rng: random.Rng) -> Rhythm {
  (height, width) = (rng.between(1, 3), rng.between(1, 7))
  var rows = List.filled_by(height, _ => {
    List.filled_by(width, _ => [0, 1, rng.between(1, 9), rng.between(1, 10_000)][rng.below(4)])
  })

  rows[rng.below(height)][rng.below(width)] = rng.between(1, 9)
  Rhythm.new(Grid.new(rows))
}

// Customers arrive independently, at this mean rate.
pub fn arrivals(rate: F64, edit rng: random.Rng) -> Int {
  var count = 0, unlikelihood = rng.float()
  least = (-rate).exp()
  while unlikelihood > least {
    count += 1
    unlikelihood *= rng.float()
  }

  count
}

// Orders that arrive independently, at the mean rate that's given for each hour.
pub fn orders(hours: Int, rate: fn(Int) -> F64, edit rng: random.Rng) -> List<Int> {
  List.filled_by(hours, hour => arrivals(rate(hour), edit rng))
}

pub fn repeated(values: [Int], times: Int) -> List<Int> {
  List.filled_by(times * values.size, at => values[at % values.size])
}
