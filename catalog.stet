// An index of the sample's splits that have one scale and one tilt.

part proofs/catalog

import ./example { Example, Step, Tilt, reach }
import ./neighbors { Neighbors, search }
import ./row { Row, count_in }

internal type Catalog {
  internal readonly tilt: Tilt,
  least_due: Step,
  // There's a row for each due from `least_due` up, and then a last row that has every split again,
  // for when dues aren't compared. Being in one list lets `search` take either kind.
  rows: List<Row>,
}
  claim @rows.size >= 1 and @rows[@rows.size - 1].outcomes.size >= 1

fn Catalog.by_due(self) -> [Row] { @rows[..@rows.size - 1] }
fn Catalog.any_due(self) -> read Row { @rows[@rows.size - 1] }

internal fn Catalog.new(tilt: Tilt, take examples: List<Example>) -> Catalog {
  proved require not examples.is_empty()
  claim result.tilt == tilt
  claim every due: Step, amount: Step {
    result.count_alike(due, amount) == (old examples).count(example => example.is_like(due, amount))
  }

  claim every amount: Step {
    result.count_alike(none, amount)
      == (old examples).count(example => example.is_like(none, amount))
  }

  var least_due = examples[0].due, most_due = examples[0].due
  for at, example in examples {
    invariant least_due <= most_due
      and every i in 0..at { least_due <= examples[i].due <= most_due }

    least_due = min(least_due, example.due)
    most_due = max(most_due, example.due)
  }

  var groups = List.filled(most_due - least_due + 1, List<Example>())
  for at, example in examples {
    invariant groups.size == most_due - least_due + 1
    invariant every row in 0..groups.size {
      every amount: Int {
        groups[row].count(seen => seen.amount < amount)
          == examples[..at].count(seen => seen.due == least_due + row and seen.amount < amount)
      }
    }

    groups[example.due - least_due].push(example)
  }

  var rows = groups.map(group => Row.new(group))
  prove every due: Step, amount: Step {
    count_in(rows, due - least_due - reach, due - least_due + reach + 1, amount, reach)
      == examples.count(example => example.is_like(due, amount))
  } by {
    rows_count_examples(
      rows,
      examples,
      least_due,
      due - least_due - reach,
      due - least_due + reach + 1,
      amount,
    )
  }

  spec before = rows
  rows.push(Row.new(examples))
  prove identical(rows[..rows.size - 1], before)
  Catalog { tilt, least_due, rows }
}

// The splits that are most like this one, if any is like it.
internal fn Catalog.like(self, due: Step, amount: Step) -> Neighbors? {
  claim (result is none) == (@count_alike(due, amount) == 0)
  claim if result is some(found) {
    min(30, @count_alike(due, amount)) <= found.count <= @count_alike(due, amount)
  }

  search(@by_due(), due - @least_due, amount)
}

// The same, whatever their dues. If no amount is about the same, the nearest one stands in.
internal fn Catalog.by_amount(self, amount: Step) -> Neighbors {
  spec alike = @count_alike(none, amount)
  claim if alike > 0 { min(30, alike) <= result.count <= alike }

  nearest = @any_due().nearest_amount(amount)
  stand_in = if (nearest - amount).abs() <= reach { amount } else { nearest }
  search(@rows[@rows.size - 1..], 0, stand_in) else never
}

// How far it is from having a split of this tilt and amount, where one tilt counts as a doubling.
internal fn Catalog.steps_from(self, tilt: Tilt, amount: Step) -> Int {
  12 * (@tilt - tilt).abs() + (@any_due().nearest_amount(amount) - amount).abs()
}
