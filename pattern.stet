// How uneven splits are.
//
// A side's fair share is in proportion to its open cells. A split's lopsidedness is the fraction of
// its fair share that the losing side gives up, so 0 is an even split and 1 leaves that side empty.

import random
import ./problem { Problem }

pub type Pattern { empty_chance: F64, lopsidedness: F64 }

// A pattern for when there's no sample. It's the same at every scale: a split leaves one side empty
// with `empty_chance`, and the other splits have this lopsidedness on average. A few units often
// land on one side by luck, so the chance is never taken to be less than 1 / amount.
pub fn Pattern.guess(empty_chance: F64, lopsidedness: F64) -> Pattern fails Problem {
  if not (0.0 <= empty_chance <= 1.0 and 0.0 <= lopsidedness <= 1.0) { fail :not_a_fraction }
  Pattern { empty_chance, lopsidedness }
}

// The guess that's used if the caller gives no pattern. It's uneven, but has few gaps.
pub fn Pattern.mild() -> Pattern { Pattern { empty_chance: 0.0, lopsidedness: 0.25 } }

// What a pattern expects of one split.
internal type Odds { internal readonly empty_chance: F64, lopsidedness: F64 }

internal fn Pattern.odds(self, amount: Int) -> Odds {
  Odds { empty_chance: max(@empty_chance, 1.0 / F64(amount)), lopsidedness: @lopsidedness }
}

// Draws the lopsidedness of a split that leaves neither side empty.
internal fn Odds.draw_lopsidedness(self, edit rng: random.Rng) -> F64 {
  // This is the distribution Beta(1, b) that has the wanted mean.
  1.0 - rng.float().pow(@lopsidedness / (1.0 - @lopsidedness))
}
