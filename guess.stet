// How a split falls if there's no sample.

import random

// A split leaves one side empty with `empty_chance`, and the others have this mean lopsidedness.
internal data Guess { empty_chance: F64, lopsidedness: F64 }

// A few items or packs often land on one side by luck, however even the guess is.
internal fn Guess.for_amount(self, amount: Int) -> Guess {
  Guess { ..self, empty_chance: max(@empty_chance, 1.0 / F64(amount)) }
}

// Draws the lopsidedness of a split that leaves neither side empty.
internal fn Guess.draw_lopsidedness(self, edit rng: random.Rng) -> F64 {
  // This is the distribution Beta(1, b) that has the wanted mean.
  1.0 - rng.float().pow(@lopsidedness / (1.0 - @lopsidedness))
}

// Draws the first side's share, where either side can hold it all.
internal fn Guess.draw_share(self, amount: Int, fair: F64, edit rng: random.Rng) -> Int {
  require amount >= 1

  // A side can average a fair share of less than 1 only if it's empty often enough.
  needed = 1.0 - min(fair, F64(amount) - fair)
  empty_chance = if amount == 1 { 1.0 } else { max(@empty_chance, needed) }
  if not rng.chance(empty_chance) { return @draw_lopsided_share(amount, fair, edit rng) }

  // Where a fair share is less than 1, the lopsided splits overpay that side, so it wins fewer of
  // these. Otherwise every third hour of a day would be busier than the two after it.
  owed = fair - (1.0 - empty_chance) * leaving_both_some(amount, fair)
  if rng.chance(owed / (empty_chance * F64(amount))) { amount } else { 0 }
}

// Draws a share that leaves neither side empty. On average it's as near to fair as that allows.
fn Guess.draw_lopsided_share(self, amount: Int, fair: F64, edit rng: random.Rng) -> Int {
  require amount >= 2

  lopsidedness = @draw_lopsidedness(edit rng)
  losing = leaving_both_some(amount, fair - lopsidedness * fair)
  winning = leaving_both_some(amount, fair + lopsidedness * (F64(amount) - fair))
  wins = rng.float() * (winning - losing) < leaving_both_some(amount, fair) - losing
  share = if wins { winning } else { losing }

  // Rounding at random keeps the average.
  (share + rng.float()).to_int_clamped(1, amount - 1)
}

// The nearest thing to `share` that leaves each side at least 1.
fn leaving_both_some(amount: Int, share: F64) -> F64 {
  require amount >= 1

  max(min(share, F64(amount - 1)), 1.0)
}
