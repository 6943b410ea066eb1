// A bet favors neither side.

part of bet

// The roll that a generator is about to give, which a claim can't take from the generator itself.
internal fn next_roll(rng: random.Rng, rolls: Int) -> Int {
  require rolls >= 1

  var spare = copy rng
  spare.below(rolls)
}

// A bet of nothing has one outcome, and needs no roll.
internal spec fn Bet.outcomes(self) -> Int { max(@loss + @gain, 1) }

// Given a bet's winnings for each of its rolls, a side wins exactly as much as it loses.
pub proof fn bet_favors_neither_side(bet: Bet, winnings: [Int]) {
  require winnings.size == bet.rolls()
  require every roll in 0..winnings.size { winnings[roll] == bet.winnings(roll) }
  claim winnings.sum() == 0
}
