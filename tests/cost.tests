// Once a pattern is learned, using it takes the same memory however long its sample was.

import bursts { Block, Grid, Pattern }
import random
import tasks

fn learned_from_years(years: Int) -> Pattern {
  var rng = random.new(1)
  Pattern.learn(Grid.series(List.filled_by(years * 8760, _ => rng.below(10))), :each(24))
}

test "each hour of a year can be refined by itself, and kept" {
  pattern = learned_from_years(10)
  tasks.isolated(limits: tasks.Limits { memory: 32 << 20 }, () => {
    var rng = random.new(1)
    hours = bursts.split(Grid.series(List.filled(365, 120)), :each(24), edit rng, pattern)
    quarters = List.filled_by(8760, hour => {
      hours.refine(Block { left: hour, right: hour + 1 }, :each(4), edit rng)
    })

    expect quarters.map(hour => hour.cells.rows[0].sum()) == hours.cells.rows[0]
  })
}
