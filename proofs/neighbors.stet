// Counts the splits that are like a new one, for the claims on how many it's drawn from.

part of neighbors

// With no due, only the amounts are compared.
internal spec fn Example.is_like(self, due: Step?, amount: Int) -> Bool {
  -7 <= @amount - amount <= 7 and if due is some(known) { -7 <= @due - known <= 7 }
}

spec fn Row.under(self, amount: Int) -> Int {
  @below[max(min(amount - @least, @below.size - 1), 0)]
}

spec fn Row.count_near(self, amount: Int, distance: Int) -> Int {
  @under(amount + distance + 1) - @under(amount - distance)
}

// The splits in the rows `first..end`, as far as there are any, that are this near to the amount.
spec fn count_in(rows: [Row], first: Int, end: Int, amount: Int, distance: Int) -> Int {
  decreases end - first
  claim if distance >= 0 { result >= 0 }

  if end <= first { return 0 }
  count_in(rows, first, end - 1, amount, distance)
    + if 0 < end <= rows.size { rows[end - 1].count_near(amount, distance) } else { 0 }
}

internal spec fn Catalog.count_alike(self, due: Step?, amount: Int) -> Int {
  known = due else return @together[0].count_near(amount, reach)
  count_in(@by_due, known - @least_due - reach, known - @least_due + reach + 1, amount, reach)
}

// If each row counts the examples of its due, some rows count those of their dues.
proof fn rows_count_examples(
  rows: [Row],
  examples: [Example],
  least_due: Int,
  first: Int,
  end: Int,
  amount: Int,
) {
  require every example in examples { least_due <= example.due < least_due + rows.size }
  require every row in 0..rows.size {
    every bound: Int {
      rows[row].under(bound)
        == examples.count(seen => seen.due == least_due + row and seen.amount < bound)
    }
  }

  decreases end - first
  claim count_in(rows, first, end, amount, reach) == examples.count(seen => {
    first <= seen.due - least_due < end and -reach <= seen.amount - amount <= reach
  })

  if first < end {
    rows_count_examples(rows, examples, least_due, first, end - 1, amount)
  }
}
