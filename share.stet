// Chooses how one amount is shared between two sides.

part proofs/share

import random
import ./bet { Bet, BetSource, Hands, draw_bet, next_roll }
import ./block { Sum }
import ./pack { Pack }
import ./pattern { Guide }
import ./stakes { Balance }
import ./terms { Weight }

// An open cell is one whose limit isn't 0, and the room is the sum of the cells' limits. A side's
// fair share is in proportion to its weight.
internal data Side { open_cells: Size, weight: Weight, room: Sum }
  where (open_cells > 0) == (weight > 0) and (open_cells > 0 or room == 0)

// Returns the first side's share. The second side gets the rest. The amount, the rooms and the
// share all count packs of `pack` items, which matters only in looking up a sample's splits.
internal fn choose_share(
  amount: Int,
  first: Side,
  second: Side,
  pack: Pack,
  guide: Guide,
  edit rng: random.Rng,
) -> Int {
  proved require first.room >= 0 and second.room >= 0 and 0 <= amount <= first.room + second.room

  // A few open cells that were set against many would get bursts that no other cell does.
  proved require are_within(4, first.open_cells, second.open_cells)
  claim 0 <= result <= first.room and 0 <= amount - result <= second.room

  // A side that has no room for more than its fair share is filled.
  claim if is_short(first.room, first.weight, second.weight, amount) { result == first.room }

  claim if is_short(second.room, second.weight, first.weight, amount) {
    amount - result == second.room
  }

  // If the limits rule out some splits but leave a choice, the share comes from one roll and one
  // bet, just as `limited_split_is_fair` supposes.
  claim if 0 < min(first.room, second.room) < amount < first.room + second.room {
    Bet.play.calls.size == 1
      and last Bet.play returned won
      and result
        == won
          + start_of_bet(amount, first, second, next_roll(old rng, first.weight + second.weight))
  }

  least = Int(max(i128(amount) - second.room, 0))
  most = Int(min(i128(amount), first.room))
  if least == most { return least }

  match guide.odds(first, second, amount, pack) {
    :guessed(guess) if least == 0 and most == amount =>
      guess.draw_share(amount, fair_share(F64(amount), first.weight, second.weight), edit rng)
    :guessed(guess) => share_by_bet(amount, first, second, least, most, guess, edit rng)
    :seen(neighbors) => share_by_bet(amount, first, second, least, most, neighbors, edit rng)
  }
}

// Draws a share from `least` to `most`. Just leaving out the splits that the limits rule out would
// favor one side, and so would copying one of the sample's. So the first side starts from its fair
// share, or the nearest that fits, and makes a fair bet that fits too.
fn share_by_bet(
  amount: Int,
  first: Side,
  second: Side,
  least: Int,
  most: Int,
  source: any BetSource,
  edit rng: random.Rng,
) -> Int {
  proved require 0 <= least <= most <= amount and first.weight >= 1 and second.weight >= 1

  weight = first.weight + second.weight
  start = whole_fair_share(amount, first, second, rng.below(weight)).clamp(least, most)
  hands = Hands {
    ours: start,
    theirs: amount - start,
    excess: F64(i128(start) * weight - i128(amount) * first.weight) / F64(weight),
    weight: Balance.of(first.weight, second.weight),
  }

  largest = Bet { loss: start - least, gain: most - start }
  start + draw_bet(hands, largest, source, edit rng).play(edit rng)
}

// The first side's part of an amount that's spread over the open cells of both by their weights.
fn fair_share(amount: F64, first: Weight, second: Weight) -> F64 {
  amount * F64(first) / F64(first + second)
}

// The first side's fair share, rounded up or down by a roll that's below the weight of both sides.
internal fn whole_fair_share(amount: Int, first: Side, second: Side, roll: Int) -> Int {
  require amount >= 0 and 0 <= roll < first.weight + second.weight

  Int((i128(amount) * first.weight + roll) / (first.weight + second.weight))
}
