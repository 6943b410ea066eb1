// Makes a split uneven by a fair bet between its sides, which doesn't change what each gets on
// average. Every split of a learned pattern is made this way, and so is a guessed one if the limits
// rule out some of its outcomes.

part proofs/bet

import random
import ./guess { Guess }
import ./neighbors { Neighbors }
import ./stakes { Balance, draw_stakes }

// One side either gives `loss` to the other, or takes `gain` from it.
internal data Bet { loss: Int, gain: Int }
  where loss >= 0 and gain >= 0 and loss + gain <= Int.max_value()

// With more redraws, fewer sides end up filled to their limits, but a tight total takes longer.
const redraws = 16

// What a side and the other have before a bet. Rounding gave it `excess` more than its fair share.
internal data Hands { ours: Int, theirs: Int, excess: F64, weight: Balance }
  where ours >= 0 and theirs >= 0 and ours + theirs <= Int.max_value()

// Draws a bet that's as large as its source calls for, unless that's more than `largest`.
internal fn draw_bet(
  hands: Hands,
  largest: Bet,
  source: any BetSource,
  edit rng: random.Rng,
) -> Bet {
  proved require 0 <= largest.loss <= hands.ours and 0 <= largest.gain <= hands.theirs
  claim 0 <= result.loss <= largest.loss and 0 <= result.gain <= largest.gain

  if largest.loss == 0 or largest.gain == 0 { return Bet { loss: 0, gain: 0 } }

  // If only one side can be left empty, the other outcome is that it's filled. Anything less would
  // make a fair bet leave it empty far less often than the pattern says.
  can_empty = largest.loss == hands.ours or largest.gain == hands.theirs
  if can_empty and source.calls_for_gap(edit rng) { return largest }
  var bet = source.draw_any_bet(hands, edit rng)
  if can_empty and bet.loss == hands.ours and bet.gain == hands.theirs { return largest }

  for _ in 0..redraws {
    if bet.loss <= largest.loss and bet.gain <= largest.gain { return bet }
    another = source.draw_any_bet(hands, edit rng)
    if bet.loss > largest.loss { bet.loss = another.loss }
    if bet.gain > largest.gain { bet.gain = another.gain }
  }

  Bet { loss: min(bet.loss, largest.loss), gain: min(bet.gain, largest.gain) }
}

// What says how large bets are: a guess, or the sample's splits that are like this one.
internal trait BetSource {
  // Whether to leave a side empty, without drawing a bet.
  calls_for_gap(self, edit rng: random.Rng) -> Bool

  // Draws a bet with no regard to the limits.
  draw_any_bet(self, hands: Hands, edit rng: random.Rng) -> Bet
}

pub Guess is BetSource {
  fn calls_for_gap(self, edit rng: random.Rng) -> Bool { rng.chance(@empty_chance) }

  fn draw_any_bet(self, hands: Hands, edit rng: random.Rng) -> Bet {
    lopsidedness = @draw_lopsidedness(edit rng)
    rounding = rng.float()
    Bet {
      loss: short_of_all(lopsidedness * F64(hands.ours) + rounding, hands.ours),
      gain: short_of_all(lopsidedness * F64(hands.theirs) + rounding, hands.theirs),
    }
  }
}

pub Neighbors is BetSource {
  // The sample's gaps come up among its bets, as stakes of everything.
  fn calls_for_gap(self, edit _rng: random.Rng) -> Bool { false }

  fn draw_any_bet(self, hands: Hands, edit rng: random.Rng) -> Bet {
    (ours, theirs) = draw_stakes(self, hands.weight, edit rng)
    rounding = rng.float()
    Bet {
      loss: whole_loss(ours, hands.ours, hands.excess, rounding),
      gain: whole_loss(theirs, hands.theirs, -hands.excess, rounding),
    }
  }
}

// What a side has to lose to fall short of its fair share by this fraction. That includes its
// excess, or else the rounding would make the detail burstier than the sample.
fn whole_loss(fraction: F64, held: Int, excess: F64, rounding: F64) -> Int {
  require held >= 0

  if fraction >= 1.0 { return held }
  short_of_all(fraction * (F64(held) - excess) + excess + rounding, held)
}

// Rounds a stake down. It never includes a side's last unit.
fn short_of_all(stake: F64, held: Int) -> Int {
  require held >= 0

  stake.to_int_clamped(0, max(held - 1, 0))
}

// Returns what the side wins, which is negative if it loses, and 0 on average.
internal fn Bet.play(self, edit rng: random.Rng) -> Int {
  claim result == @winnings(next_roll(old rng, @outcomes()))

  if @rolls() == 0 { 0 } else { @winnings(rng.below(@rolls())) }
}

fn Bet.rolls(self) -> Int { @loss + @gain }

internal fn Bet.winnings(self, roll: Int) -> Int {
  if roll < @loss { @gain } else { -@loss }
}
