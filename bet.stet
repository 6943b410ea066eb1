// Makes a split uneven within its limits, without changing what each side gets on average.

import random
import ./pattern { Odds }

// One side either gives `loss` to the other, or takes `gain` from it.
internal data Bet { loss: Int, gain: Int }
  where loss >= 0 and gain >= 0 and loss + gain <= Int.max_value()

// With more redraws, fewer sides end up filled to their limits, but a tight total takes longer.
const redraws = 16

// Draws a bet for a side that has `ours`, against one that has `theirs`. It's as large as the odds
// call for, unless that's more than `largest`.
internal fn draw_bet(
  ours: Int,
  theirs: Int,
  largest: Bet,
  odds: Odds,
  edit rng: random.Rng,
) -> Bet {
  require ours >= 0 and theirs >= 0 and ours + theirs <= Int.max_value()
  proved require 0 <= largest.loss <= ours and 0 <= largest.gain <= theirs
  claim 0 <= result.loss <= largest.loss and 0 <= result.gain <= largest.gain

  if largest.loss == 0 or largest.gain == 0 { return Bet { loss: 0, gain: 0 } }

  // If only one side can be left empty, the other outcome is that it's filled. Anything less would
  // make a fair bet leave it empty far less often than the pattern says.
  can_empty = largest.loss == ours or largest.gain == theirs
  if can_empty and rng.chance(odds.empty_chance) { return largest }

  var bet = draw_lopsided_bet(ours, theirs, odds, edit rng)
  for _ in 0..redraws {
    if bet.loss <= largest.loss and bet.gain <= largest.gain { return bet }
    another = draw_lopsided_bet(ours, theirs, odds, edit rng)
    if bet.loss > largest.loss { bet.loss = another.loss }
    if bet.gain > largest.gain { bet.gain = another.gain }
  }

  Bet { loss: min(bet.loss, largest.loss), gain: min(bet.gain, largest.gain) }
}

// Each side stakes the same fraction of what it has, but never its last unit.
fn draw_lopsided_bet(ours: Int, theirs: Int, odds: Odds, edit rng: random.Rng) -> Bet {
  require ours >= 0 and theirs >= 0 and ours + theirs <= Int.max_value()

  lopsidedness = odds.draw_lopsidedness(edit rng)
  rounding = rng.float()
  Bet {
    loss: (lopsidedness * F64(ours) + rounding).to_int_clamped(0, max(ours - 1, 0)),
    gain: (lopsidedness * F64(theirs) + rounding).to_int_clamped(0, max(theirs - 1, 0)),
  }
}

// Returns what the side wins, which is negative if it loses, and 0 on average.
internal fn Bet.play(self, edit rng: random.Rng) -> Int {
  claim result == @winnings(next_roll(old rng, @outcomes()))

  if @rolls() == 0 { 0 } else { @winnings(rng.below(@rolls())) }
}

// The roll that a generator is about to give, which a claim can't take from the generator itself.
internal fn next_roll(rng: random.Rng, rolls: Int) -> Int {
  require rolls >= 1

  var spare = copy rng
  spare.below(rolls)
}

// A bet of nothing has one outcome, and needs no roll.
internal spec fn Bet.outcomes(self) -> Int { max(@loss + @gain, 1) }

fn Bet.rolls(self) -> Int { @loss + @gain }

internal fn Bet.winnings(self, roll: Int) -> Int {
  if roll < @loss { @gain } else { -@loss }
}

// Given a bet's winnings for each of its rolls, a side wins exactly as much as it loses.
pub proof fn bet_favors_neither_side(bet: Bet, winnings: [Int]) {
  require winnings.size == bet.rolls()
  require every roll in 0..winnings.size { winnings[roll] == bet.winnings(roll) }
  claim winnings.sum() == 0
}
