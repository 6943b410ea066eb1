// Works out what each side of a new split stakes, so that it falls as the sample's like splits did.

import random
import ./neighbors { Neighbors }
import ./outcome { Outcome }

// The fraction of its fair share that each side gives up if it loses. At 1 it's left empty.
data Stakes { lighter: F64, heavier: F64 }

// A side's weight beside the other's.
internal type Balance = lighter | equal | heavier

internal fn Balance.of(ours: Int, theirs: Int) -> Balance {
  if ours < theirs { :lighter } else if ours == theirs { :equal } else { :heavier }
}

// Returns the fractions that a side of this weight and the other one stake.
internal fn draw_stakes(neighbors: Neighbors, weight: Balance, edit rng: random.Rng) -> (F64, F64) {
  outcome = neighbors.draw(edit rng)

  // Sides of one weight stake the same. A bet's variance goes by the product of its stakes, so this
  // keeps that.
  if weight is :equal {
    uneven = without_opposite(outcome, neighbors, edit rng)
    both = (uneven.lighter * uneven.heavier).sqrt()
    return (both, both)
  }

  stakes = match neighbors.draw_opposite(outcome, edit rng) {
    some(opposite) => against(outcome, opposite)
    none => without_opposite(outcome, neighbors, edit rng)
  }

  if weight is :lighter {
    (stakes.lighter, stakes.heavier)
  } else {
    (stakes.heavier, stakes.lighter)
  }
}

// The stakes of a bet that ends either as `outcome` did or as `opposite` did, where the other side
// lost.
fn against(outcome: Outcome, opposite: Outcome) -> Stakes {
  (loss, gain) = if outcome.is_loss() { (outcome, opposite) } else { (opposite, outcome) }
  Stakes { lighter: loss.lopsidedness(), heavier: gain.lopsidedness() }
}

// The stakes for an outcome that isn't set against another of the sample's.
//
// A gap between sides of nearly one weight could have fallen on either. If one has up to three
// times the other's, that's so only as far as gaps are usual here. A rare one just means that the
// lighter side ran out, which the heavier wouldn't.
fn without_opposite(outcome: Outcome, neighbors: Neighbors, edit rng: random.Rng) -> Stakes {
  could_be_either = outcome.is_gap()
    and (outcome.fair >= 0.4 or (outcome.fair >= 0.25 and neighbors.draw(edit rng).is_gap()))
  if could_be_either { Stakes { lighter: 1.0, heavier: 1.0 } } else { mirrored(outcome) }
}

// The stakes of a bet that ends either this way or about as many items the other way. Half of a
// quiet hour is far less than half of a busy one, so the sides can't just stake the same fraction.
fn mirrored(outcome: Outcome) -> Stakes {
  seen = outcome.lopsidedness()
  if outcome.is_loss() {
    return Stakes { lighter: seen, heavier: outcome.moved() / (1.0 - outcome.fair) }
  }

  // The lighter side may have gained more than it has to lose. This leaves it empty only if the
  // heavier was.
  Stakes { lighter: max(seen, outcome.moved() / outcome.got), heavier: seen }
}
