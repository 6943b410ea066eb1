// How one of the sample's splits fell, and what a new split stakes to fall in the same way.

// The fraction of the amount that was fair for the side with less weight, and the fraction that it
// got.
internal data Outcome { fair: F64, got: F64 }

// The fraction of its fair share that each side gives up if it loses. At 1 it's left empty.
internal data Stakes { lighter: F64, heavier: F64 }

internal fn Outcome.is_loss(self) -> Bool { @got < @fair }

// The fraction of the amount that one side lost to the other.
internal fn Outcome.moved(self) -> F64 { (@got - @fair).abs() }

internal fn Outcome.lopsidedness(self) -> F64 {
  @moved() / if @is_loss() { @fair } else { 1.0 - @fair }
}

internal fn Outcome.is_gap(self) -> Bool { @got == 0.0 or @got == 1.0 }

// The stakes of a bet that ends either this way or as `opposite` did, where the other side lost.
internal fn Outcome.against(self, opposite: Outcome) -> Stakes {
  (loss, gain) = if @is_loss() { (self, opposite) } else { (opposite, self) }
  Stakes { lighter: loss.lopsidedness(), heavier: gain.lopsidedness() }
}

// The stakes of a bet that ends either this way or about as many items the other way. Half of a
// quiet hour is far less than half of a busy one, so the sides can't just stake the same fraction.
internal fn Outcome.mirrored(self) -> Stakes {
  seen = @lopsidedness()
  if @is_loss() {
    return Stakes { lighter: seen, heavier: @moved() / (1.0 - @fair) }
  }

  // The lighter side may have gained more than it has to lose. This leaves it empty only if the
  // heavier was.
  Stakes { lighter: max(seen, @moved() / @got), heavier: seen }
}
