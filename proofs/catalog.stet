// Counts the splits that are like a new one, for the claims on how many it's drawn from.

part of catalog

internal spec fn Catalog.count_alike(self, due: Step?, amount: Int) -> Int {
  known = due else return @any_due().count_near(amount, reach)
  count_in(@by_due(), known - @least_due - reach, known - @least_due + reach + 1, amount, reach)
}

// If each row counts the examples of its due, some rows count those of their dues.
proof fn rows_count_examples(
  rows: [Row],
  examples: [Example],
  least_due: Int,
  first: Int,
  end: Int,
  amount: Int,
) {
  require every example in examples { least_due <= example.due < least_due + rows.size }
  require every row in 0..rows.size {
    every bound: Int {
      rows[row].under(bound)
        == examples.count(seen => seen.due == least_due + row and seen.amount < bound)
    }
  }

  decreases end - first
  claim count_in(rows, first, end, amount, reach) == examples.count(seen => {
    first <= seen.due - least_due < end and -reach <= seen.amount - amount <= reach
  })

  if first < end {
    rows_count_examples(rows, examples, least_due, first, end - 1, amount)
  }
}
