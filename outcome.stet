// How one of the sample's splits fell.

// The fraction of the amount that was fair for the side with less weight, and the fraction that it
// got.
internal data Outcome { fair: F64, got: F64 }

internal fn Outcome.is_loss(self) -> Bool { @got < @fair }

// The fraction of the amount that one side lost to the other.
internal fn Outcome.moved(self) -> F64 { (@got - @fair).abs() }

internal fn Outcome.lopsidedness(self) -> F64 {
  @moved() / if @is_loss() { @fair } else { 1.0 - @fair }
}

internal fn Outcome.is_gap(self) -> Bool { @got == 0.0 or @got == 1.0 }
