// Once a pattern is learned, using it takes the same memory however long its sample was.

import bursts { Block, Detail, Grid, Limits, Pattern, Rhythm }
import random
import tasks

fn learned_from_years(years: Int, has_limits: Bool = false) -> Pattern {
  var rng = random.new(1)
  sample = Grid.series(List.filled_by(years * 8760, _ => rng.below(10)))
  Pattern.learn(sample, :each(24), if has_limits { :per_cell(sample) } else { :unlimited })
}

test "each hour of a year can be refined by itself, and kept" {
  pattern = learned_from_years(10)
  tasks.isolated(limits: tasks.Limits { memory: 32 << 20 }, () => {
    var rng = random.new(1)
    hours = bursts.split(Grid.series(List.filled(365, 120)), :each(24), edit rng, pattern)
    quarters = List.filled_by(8760, hour => {
      hours.refine(Block { left: hour, right: hour + 1 }, :each(4), edit rng)
    })

    expect quarters.map(hour => hour.cells.rows[0].sum()) == hours.cells.rows[0]
  })
}

type Call = split | refine | refine_with_pattern

test "no call copies the sample, its limits, or what was learned from it" {
  calls = [each(Call.all), each(Call.all)]
  limits: Limits = each(:unlimited, :each(50))
  pattern = learned_from_years(5, has_limits: each(false, true))

  // The sample alone takes 350 KB, so there's room for just a few copies.
  tasks.isolated(limits: tasks.Limits { memory: 2 << 20 }, () => {
    var rng = random.new(1)
    (totals, first_cell) = (Grid.series([100]), Block { left: 0, right: 1 })
    var kept: List<Detail> = [bursts.split(totals, :each(4), edit rng, pattern)]
    for at in 0..200 {
      kept.push(match calls[at % 2] {
        :split => bursts.split(totals, :each(4), edit rng, pattern, limits)
        :refine => kept[at].refine(first_cell, :each(4), edit rng, none, limits)
        :refine_with_pattern => kept[at].refine(first_cell, :each(4), edit rng, pattern, limits)
      })
    }

    expect kept.all(detail => detail.cells.rows[0].sum() == detail.totals.rows[0][0])
  })
}

test "no call copies its rhythm" {
  // Its weights take 800 KB.
  rhythm = Rhythm.new(Grid.series(List.filled_by(100_000, column => column % 7)))
  tasks.isolated(limits: tasks.Limits { memory: 512 << 10 }, () => {
    var rng = random.new(1)
    detail = bursts.split(Grid.series([100]), :each(4), edit rng, rhythm: rhythm)
    finer = detail.refine(Block { left: 0, right: 4 }, :each(4), edit rng, rhythm: rhythm)
    expect finer.cells.rows[0].sum() == 100
  })
}
