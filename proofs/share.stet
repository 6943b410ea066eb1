// When a side has to be filled, and why a split that limits constrain favors neither side.

part of share

import ../bet { bet_favors_neither_side }

// Whether neither side has over this many times the other's open cells, unless the other has none.
internal spec fn are_within(times: Int, first: Int, second: Int) -> Bool {
  first == 0 or second == 0 or max(first, second) <= times * min(first, second)
}

// Whether a side has no room for more than its fair share of the amount.
internal spec fn is_short(room: Int, weight: Int, other_weight: Int, amount: Int) -> Bool {
  room * (weight + other_weight) <= amount * weight
}

// The first side's fair share as a roll rounds it, or the nearest share that fits.
spec fn start_of_bet(amount: Int, first: Side, second: Side, roll: Int) -> Int {
  rounded = (amount * first.weight + roll) / max(first.weight + second.weight, 1)
  min(max(rounded, amount - second.room), first.room)
}

// If the open cells share a limit and a weight, both sides can hold their fair shares however
// they're rounded, so the limit never moves the start of a bet.
pub proof fn fair_shares_fit(
  amount: Int,
  first: Side,
  second: Side,
  limit: Int,
  weight: Int,
  roll: Int,
) {
  require first.open_cells >= 1 and first.room == first.open_cells * limit
  require second.open_cells >= 1 and second.room == second.open_cells * limit
  require first.weight == first.open_cells * weight and second.weight == second.open_cells * weight
  require 0 <= amount <= first.room + second.room
  require 0 <= roll < first.weight + second.weight <= Int.max_value()
  claim 0 <= whole_fair_share(amount, first, second, roll) <= first.room
  claim 0 <= amount - whole_fair_share(amount, first, second, roll) <= second.room
}

// Given the first side's rounded share for each roll, their mean is exactly its fair share.
pub proof fn rounding_favors_neither_side(amount: Int, first: Side, second: Side, shares: [Int]) {
  require 0 <= amount <= Int.max_value() and first.weight >= 1 and second.weight >= 1
  require shares.size == first.weight + second.weight and shares.size <= Int.max_value()
  require every roll in 0..shares.size {
    shares[roll] == whole_fair_share(amount, first, second, roll)
  }

  claim shares.sum() == amount * first.weight

  whole = amount * first.weight / shares.size
  rounded_down = shares.size - amount * first.weight % shares.size
  prove every roll in 0..shares.size {
    shares[roll] == if roll < rounded_down { whole } else { whole + 1 }
  }

  prove every end in 0..=shares.size {
    shares[..end].sum() == end * whole + max(end - rounded_down, 0)
  }
}

// Each roll may lead to any bet, and shares[roll] has the first side's share for each outcome of
// that bet. Then the mean of those lists' means is exactly its fair share, or the nearest that
// fits.
pub proof fn limited_split_is_fair(
  amount: Int,
  first: Side,
  second: Side,
  bets: [Bet],
  shares: [List<Int>],
) {
  require 0 <= amount <= first.room + second.room and amount <= Int.max_value()
  require first.weight >= 1 and second.weight >= 1
  require bets.size == first.weight + second.weight and shares.size == bets.size
  require every roll, bet in bets {
    shares[roll].size == bet.outcomes() and every outcome in 0..bet.outcomes() {
      shares[roll][outcome] == bet.winnings(outcome) + start_of_bet(amount, first, second, roll)
    }
  }

  claim every outcomes in shares {
    outcomes.size >= 1 and outcomes.sum() == mean(outcomes) * outcomes.size
  }

  claim shares.sum(outcomes => mean(outcomes)) == min(
    max(amount * first.weight, (amount - second.room) * shares.size),
    first.room * shares.size,
  )

  prove every roll in 0..bets.size {
    shares[roll].size >= 1
      and mean(shares[roll]) == start_of_bet(amount, first, second, roll)
      and shares[roll].sum() == mean(shares[roll]) * shares[roll].size
  } by {
    bet_keeps_the_mean(bets[roll], start_of_bet(amount, first, second, roll), shares[roll])
  }

  starts_are_fair(amount, first, second, shares.map(outcomes => mean(outcomes)))
}

spec fn mean(values: [Int]) -> Int { values.sum() / max(values.size, 1) }

proof fn bet_keeps_the_mean(bet: Bet, start: Int, shares: [Int]) {
  require shares.size == bet.outcomes()
  require every outcome in 0..bet.outcomes() { shares[outcome] == bet.winnings(outcome) + start }
  claim shares.sum() == start * shares.size and mean(shares) == start

  winnings = shares.map(share => share - start)
  if bet.loss + bet.gain > 0 { bet_favors_neither_side(bet, winnings) }
  prove every end in 0..=shares.size { shares[..end].sum() == winnings[..end].sum() + start * end }
}

proof fn starts_are_fair(amount: Int, first: Side, second: Side, starts: [Int]) {
  require 0 <= amount <= first.room + second.room and amount <= Int.max_value()
  require first.weight >= 1 and second.weight >= 1
  require starts.size == first.weight + second.weight
  require every roll in 0..starts.size { starts[roll] == start_of_bet(amount, first, second, roll) }
  claim starts.sum() == min(
    max(amount * first.weight, (amount - second.room) * starts.size),
    first.room * starts.size,
  )

  if amount * first.weight >= first.room * starts.size {
    // The first side is filled, whatever the roll.
    prove every roll in 0..starts.size { starts[roll] == first.room }
  } else if amount * first.weight <= (amount - second.room) * starts.size {
    // The second side is filled, whatever the roll.
    prove every roll in 0..starts.size { starts[roll] == amount - second.room }
  } else {
    rounding_favors_neither_side(amount, first, second, starts)
  }
}
