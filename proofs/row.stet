// How many splits some rows have near an amount.

part of row

internal spec fn Row.under(self, amount: Int) -> Int {
  @below[max(min(amount - @least, @below.size - 1), 0)]
}

internal spec fn Row.count_near(self, amount: Int, distance: Int) -> Int {
  @under(amount + distance + 1) - @under(amount - distance)
}

// The splits in the rows `first..end`, as far as there are any, that are this near to the amount.
internal spec fn count_in(rows: [Row], first: Int, end: Int, amount: Int, distance: Int) -> Int {
  decreases end - first
  claim if distance >= 0 { result >= 0 }

  if end <= first { return 0 }
  count_in(rows, first, end - 1, amount, distance)
    + if 0 < end <= rows.size { rows[end - 1].count_near(amount, distance) } else { 0 }
}
