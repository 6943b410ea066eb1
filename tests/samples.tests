// Patterns that several tests share.

import bursts { Grid, Pattern }

// The README's two days from an hourly gauge.
pub fn gauge() -> Pattern {
  sample = Grid.series([
    0, 0, 0, 2, 9, 14, 3, 0, 0, 0, 0, 0, 0, 0, 0, 0, 1, 6, 2, 0, 0, 0, 0, 0,
    0, 0, 0, 0, 0, 0, 0, 0, 0, 0, 0, 0, 4, 21, 8, 8, 1, 0, 0, 0, 0, 3, 1, 0,
  ])
  Pattern.learn(sample, :each(24))
}

// A sample whose splits are all even.
pub fn steady() -> Pattern { Pattern.learn(Grid.series(List.filled(48, 7)), :each(24)) }
