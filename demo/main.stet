// Turns daily rainfall into hourly rainfall, learning from a gauge that records by the hour. All
// amounts are in tenths of a millimeter.

import bursts { Block, Burstiness, Detail, Grid, Pattern }
import random
import unicode

const most_in_an_hour = 150

// Stands in for a real gauge. Storms start and stop at random, and their strength drifts.
fn made_up_hours(days: Int, edit rng: random.Rng) -> List<Int> {
  var hours = List<Int>(), is_raining = false, strength = 0.0
  for _ in 0..days * 24 {
    is_raining = rng.chance(if is_raining { 0.8 } else { 0.04 })
    strength = 0.7 * strength + 0.7 * rng.normal()
    hours.push(
      if is_raining {
        (1.0 + 6.0 * strength.exp()).to_int_clamped(1, most_in_an_hour)
      } else {
        0
      }
    )
  }

  hours
}

fn main() {
  var rng = random.new(2)
  sample = Grid.series(made_up_hours(2000, edit rng))
  days = Grid.series(made_up_hours(2000, edit rng).chunks(24).map(day => day.sum()))

  pattern = Pattern.learn(sample, :each(24))
  detail = bursts.split(days, :each(24), edit rng, pattern, :each(most_in_an_hour))
  print_pattern(pattern)
  print_first_days(detail)
  print_comparison(detail)

  hours = detail.cells.rows[0]
  wettest = hours.find_max_by(rain => rain) else return
  closer = detail.refine(Block { left: wettest, right: wettest + 1 }, :each(6), edit rng)
  Console.print("The wettest hour had {hours[wettest]}, or by ten minutes {closer.cells.rows[0]}")
}

fn print_pattern(pattern: Pattern) {
  var rows: List<List<Text>> = [["Up to hours", "Splits", "One side empty", "Lopsidedness"]]
  for scale in pattern.unevenness() {
    lopsidedness = scale.lopsidedness.map(mean => mean.to_fixed(2)) else "-"
    rows.push(["{scale.cells}", "{scale.splits}", scale.empty_fraction.to_fixed(2), lopsidedness])
  }

  print_table("What the sample taught", rows)
}

fn print_first_days(detail: Detail) {
  Console.print("The first two weeks, by the hour")
  for day, total in detail.totals.rows[0].first_items(14) {
    bars = detail.cells.rows[0][day * 24..(day + 1) * 24].map(rain => bar(rain)).join("")
    Console.print("{"{total}".pad_start(4)}  {bars}")
  }

  Console.print("")
}

table bar(rain: Int) -> Str {
  0       => "·"
  1..=3   => "▁"
  4..=7   => "▂"
  8..=15  => "▃"
  16..=31 => "▅"
  else    => "█"
}

fn print_comparison(detail: Detail) {
  var rows: List<List<Text>> = [
    ["Hours", "Dry", "(sample)", "Variation", "(sample)", "Peak", "(sample)"],
  ]
  for scale in detail.comparison() {
    ours = figures(scale.detail)
    theirs = scale.sample.map(sample => figures(sample)) else List.filled(3, Text("-"))
    rows.push(["{scale.width}", ours[0], theirs[0], ours[1], theirs[1], ours[2], theirs[2]])
  }

  print_table("Burstiness of the detail, beside the sample's", rows)
}

fn figures(measured: Burstiness) -> List<Text> {
  [measured.empty_fraction.to_fixed(2), measured.variation.to_fixed(2), measured.peak.to_fixed(1)]
}

fn print_table(title: Str, rows: [List<Text>]) {
  Console.print(
    "{title}\n{unicode.format_table(rows, List.filled(rows[0].size, unicode.Align.right))}"
  )
}
