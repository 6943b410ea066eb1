// Any bet is proved fair, even one of nothing. These tests are about its size, which is what keeps
// limited detail bursty.

const draws = 20_000

fn bets(ours: Int, theirs: Int, largest: Bet, empty_chance: F64, lopsidedness: F64) -> List<Bet> {
  var rng = random.new(1)
  hands = Hands { ours, theirs, excess: 0.0, weight: :equal }
  guess = Guess { empty_chance, lopsidedness }.for_amount(ours + theirs)
  List.filled_by(draws, _ => draw_bet(hands, largest, guess, edit rng))
}

fn expect_mean(sum: Int, expected: F64) {
  expect (F64(sum) / F64(draws) / expected - 1.0).abs() < 0.03
}

test "each side stakes the pattern's fraction of what it has" {
  drawn = bets(1000, 3000, Bet { loss: 999, gain: 2999 }, 0.5, 0.3)
  expect_mean(drawn.sum(bet => bet.loss), 300.0)
  expect_mean(drawn.sum(bet => bet.gain), 900.0)
}

test "small stakes aren't rounded away" {
  drawn = bets(4, 6, Bet { loss: 3, gain: 5 }, 0.0, 0.1)
  expect_mean(drawn.sum(bet => bet.loss), 0.4)
  expect_mean(drawn.sum(bet => bet.gain), 0.6)
}

test "if either side can be emptied, the largest bet is as common as the pattern's empty sides" {
  largest = each(Bet { loss: 100, gain: 50 }, Bet { loss: 50, gain: 200 })

  // Even the most lopsided of the other bets leaves each side its last unit.
  drawn = bets(100, 200, largest, 0.4, each(0.2, 1.0))
  expect_mean(drawn.count(bet => bet == largest), 0.4)
}

test "if no lopsided bet fits, the nearest that does is used" {
  largest = Bet { loss: 10, gain: 20 }
  expect bets(100, 200, largest, 0.0, 1.0).all(bet => bet == largest)
}
