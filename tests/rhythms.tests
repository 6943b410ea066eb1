// A rhythm says where a total's amount falls, in learning, splitting and refining.

import bursts { Grid, Limits, Parts, Pattern, Rhythm }

fn rhythm_of(weights: List<Int>) -> Rhythm { Rhythm.new(Grid.series(weights)) }

const level_sample: List<Int> = [10, 20, 40, 10, 20, 40, 10, 20, 40]

// Every split of its sample is just as its rhythm says.
fn level_pattern() -> Pattern {
  Pattern.learn(Grid.series(level_sample), :lengths([4, 5]), rhythm: rhythm_of([1, 2, 4]))
}

fn is_level(pattern: Pattern) -> Bool {
  pattern.unevenness().all(scale => scale.empty_fraction == 0.0 and scale.lopsidedness == 0.0)
}

test "a sample that follows its rhythm teaches no unevenness" {
  expect is_level(level_pattern())
  expect level_pattern().unevenness().map(scale => scale.splits) == [4, 2, 1]
}

test "a pattern is learned from the sample's own start" {
  (sample, rhythm) = (Grid.series(level_sample), rhythm_of([4, 1, 2]))
  expect is_level(Pattern.learn(sample, :each(9), :unlimited, rhythm, start: 1))
  expect not is_level(Pattern.learn(sample, :each(9), :unlimited, rhythm))

  start = each(-1, 3)
  expect Pattern.learn(sample, :each(9), :unlimited, rhythm, start) fails :no_such_start(start)
}

test "learning leaves out cells of weight 0, whatever they hold" {
  sample = Grid.series([99, 5, 0, 10])
  pattern = Pattern.learn(sample, :each(4), rhythm: rhythm_of([0, 1, 0, 2]))
  expect is_level(pattern) and pattern.unevenness().map(scale => scale.cells) == [2]
  expect Pattern.learn(sample, :each(4), rhythm: rhythm_of([0, 1, 0, 0])) fails :nothing_to_learn
}
