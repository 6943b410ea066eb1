// Chooses how one amount is shared between two sides.

import random
import ./pattern { Odds, Pattern }
import ./survey { fair_share }

// An open cell is one whose limit isn't 0, and the room is the sum of the cells' limits.
internal data Side { open_cells: Int, room: i128 }

// With more redraws, fewer sides end up filled to their limits, but a tight total takes longer.
const redraws = 16

// Returns the first side's share. The second side gets the rest.
internal fn choose_share(
  amount: Int,
  first: Side,
  second: Side,
  pattern: Pattern,
  edit rng: random.Rng,
) -> Int {
  proved require first.room >= 0 and second.room >= 0 and 0 <= amount <= first.room + second.room
  claim 0 <= result <= first.room and 0 <= amount - result <= second.room

  least = Int(max(i128(amount) - second.room, 0))
  most = Int(min(i128(amount), first.room))
  if least == most { return least }

  odds = pattern.odds(first.open_cells + second.open_cells, amount)
  fair = fair_share(F64(amount), first.open_cells, second.open_cells)
  var share = draw_share(amount, fair, odds, edit rng)

  // A redraw never empties a side. If it could, a side with low limits would be left empty far more
  // often than the pattern says, since that's the one draw that always fits it.
  for _ in 0..redraws {
    if least <= share <= most { return share }
    share = draw_lopsided_share(amount, fair, odds, edit rng)
  }

  // So few splits fit that the draws found none. This is the one that's nearest to the last draw.
  share.clamp(least, most)
}

// Draws the first side's share, with no thought for limits. On average it's the fair share.
fn draw_share(amount: Int, fair: F64, odds: Odds, edit rng: random.Rng) -> Int {
  empty_chance = if amount == 1 { 1.0 } else { odds.empty_chance }
  if not rng.chance(empty_chance) { return draw_lopsided_share(amount, fair, odds, edit rng) }

  // Where a fair share is less than 1, the lopsided splits overpay that side, so it wins fewer of
  // these. Otherwise every third hour of a day would be busier than the two after it.
  owed = fair - (1.0 - empty_chance) * leaving_both_some(amount, fair)
  if rng.chance(owed / (empty_chance * F64(amount))) { amount } else { 0 }
}

// Draws a share that leaves neither side empty. On average it's as near to fair as that allows.
fn draw_lopsided_share(amount: Int, fair: F64, odds: Odds, edit rng: random.Rng) -> Int {
  require amount >= 2

  lopsidedness = odds.draw_lopsidedness(edit rng)
  losing = leaving_both_some(amount, fair - lopsidedness * fair)
  winning = leaving_both_some(amount, fair + lopsidedness * (F64(amount) - fair))
  wins = rng.float() * (winning - losing) < leaving_both_some(amount, fair) - losing
  share = if wins { winning } else { losing }

  // Rounding at random keeps the average.
  (share + rng.float()).to_int_clamped(1, amount - 1)
}

// The nearest thing to `share` that leaves each side at least 1.
fn leaving_both_some(amount: Int, share: F64) -> F64 { max(min(share, F64(amount - 1)), 1.0) }
