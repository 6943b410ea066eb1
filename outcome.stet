// How one of the sample's splits fell, and what a new split stakes to fall in the same way.

// The fraction of the amount that was fair for the side with less weight, and the fraction that it
// got.
internal data Outcome { fair: F64, got: F64 }

// The fraction of its fair share that each side gives up if it loses. At 1 it's left empty.
internal data Stakes { lighter: F64, heavier: F64 }

internal fn Outcome.is_loss(self) -> Bool { @got < @fair }

// The fraction of the amount that one side lost to the other.
internal fn Outcome.moved(self) -> F64 { (@got - @fair).abs() }

internal fn Outcome.lopsidedness(self) -> F64 {
  @moved() / if @is_loss() { @fair } else { 1.0 - @fair }
}

// The stakes of a bet that ends either this way or as `opposite` did, where the other side lost.
internal fn Outcome.against(self, opposite: Outcome) -> Stakes {
  (loss, gain) = if @is_loss() { (self, opposite) } else { (opposite, self) }
  Stakes { lighter: loss.lopsidedness(), heavier: gain.lopsidedness() }
}

// The stakes of a bet that ends either this way or as far the other way. Sides of similar weight
// stake the same fraction. But half of a quiet hour is far less than half of a busy one, so sides
// that are further apart stake about as many items, and leave a side empty only if this did.
internal fn Outcome.mirrored(self) -> Stakes {
  seen = @lopsidedness()
  if @fair >= 0.25 {
    Stakes { lighter: seen, heavier: seen }
  } else if @is_loss() {
    Stakes { lighter: seen, heavier: @moved() / (1.0 - @fair) }
  } else {
    Stakes { lighter: max(seen, @moved() / @got), heavier: seen }
  }
}
