// A sample may mix totals of several kinds, and quiet cells with busy ones. Each kind in the detail
// should be about as bursty as that kind in the sample, which figures for the whole would hide.

import bursts { Grid, Pattern, Rhythm }
import random
import ./plain { plain_burstiness }
import ./samples { arrivals }

fn variation(cells: [Int]) -> F64 {
  plain_burstiness([copy cells], 1, 1)?.variation else panic("there's a cell")
}

// Learns from the sample, and splits many totals of one size in the same way.
fn split_like(
  sample: [Int],
  length: Int,
  total: Int,
  totals: Int,
  edit rng: random.Rng,
  rhythm: Rhythm? = none,
) -> List<Int> {
  pattern = Pattern.learn(Grid.series(copy sample), :each(length), rhythm: rhythm)
  series = Grid.series(List.filled(totals, total))
  bursts.split(series, :each(length), edit rng, pattern, rhythm: rhythm).cells.rows[0]
}

fn repeated(values: [Int], times: Int) -> List<Int> {
  List.filled_by(times * values.size, at => values[at % values.size])
}

test "busy days don't get the gaps of the sample's Sundays" {
  var rng = random.new(each(1..=5))
  (days, total) = each((364, 2200), (28, 2200), (28, 2400))
  sample = List.filled_by(
    24 * days,
    hour => arrivals(if hour / 24 % 7 < 6 { 100.0 } else { 0.2 }, edit rng),
  )
  hours = split_like(sample, 24, total, 365, edit rng)
  expect hours.all(orders => 30 <= orders <= 180) and variation(hours) < 0.15
}

test "a total just under the sample's large ones is split as they are, and a small one isn't" {
  var rng = random.new(1)
  sample = repeated([2, 0], 50) + repeated([100, 100], 300)
  (total, sides) = each((200, [100, 100]), (199, [99, 100]), (2, [0, 2]))
  expect split_like(sample, 2, total, 1000, edit rng).chunks(2).all(pair => pair.sorted() == sides)
}
