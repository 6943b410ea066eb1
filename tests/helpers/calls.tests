// Calls of `split` and `refine`, for tests that make many of them or generate their shapes.

import bursts { Block, Detail, Grid, Limits, Parts, Pattern, Rhythm }
import random
import ./samples { gauge, steady }

pub type Height = Int where 1 <= it <= 3
pub type Width = Int where 3 <= it <= 12
pub type Tenths = Int where 0 <= it <= 10
pub type Source = none_given | guess(Tenths, Tenths) | gauge | steady | spikes

fn Source.pattern(self) -> Pattern {
  match self {
    :none_given => Pattern.mild()
    :guess(empty, lopsided) => Pattern.guess(F64(empty) / 10.0, F64(lopsided) / 10.0)
    :gauge => gauge()
    :steady => steady()
    :spikes => Pattern.learn(Grid.series([0, 0, 0, 50]), :each(4))
  }
}

// Divides a series of totals by splitting them, or else by refining cells that hold them.
pub fn divide(
  totals: Grid,
  parts: Parts,
  source: Source,
  limits: Limits,
  is_refining: Bool,
  edit rng: random.Rng,
  rhythm: Rhythm? = none,
  start: Int = 0,
  pack: Int = 1,
) -> Detail {
  if not is_refining {
    return bursts.split(totals, parts, edit rng, source.pattern(), limits, rhythm, start, pack)
  }

  bursts.split(totals, :each(1), edit rng, source.pattern()).refine(
    Block { left: 0, right: totals.width },
    parts,
    edit rng,
    none,
    limits,
    rhythm,
    start,
    pack,
  )
}

pub const repeats = 100_000

// Splits this many equal totals, always from the same seed.
pub fn split_many(
  total: Int,
  parts: Parts,
  pattern: Pattern = Pattern.mild(),
  limits: Limits = :unlimited,
  rhythm: Rhythm? = none,
  pack: Int = 1,
  totals: Int = repeats,
) -> Detail {
  var rng = random.new(1)
  series = Grid.series(List.filled(totals, total))
  bursts.split(series, parts, edit rng, pattern, limits, rhythm, pack: pack)
}
