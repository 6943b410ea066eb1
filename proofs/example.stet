// When two splits of one tilt are alike.

part of example

// With no due, only the amounts are compared.
internal spec fn Example.is_like(self, due: Step?, amount: Int) -> Bool {
  -7 <= @amount - amount <= 7 and if due is some(known) { -7 <= @due - known <= 7 }
}
