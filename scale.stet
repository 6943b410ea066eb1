// What was learned about the blocks of one size.

part proofs/scale

import ./catalog { Catalog }
import ./example { Example, Step, Tilt }
import ./neighbors { Neighbors }
import ./proofs/rules/census { is_at_level }

// One of the sample's splits, as the survey noted it. It's shared if neither side was left empty.
internal data Split { open_cells: Int, is_shared: Bool, tilt: Tilt, example: Example }

// The splits that a sample has at one level.
internal type Scale {
  internal readonly level: Size,
  // The open cells in the largest block that was split.
  internal readonly cells: Int,
  internal readonly splits: Size,
  // How many of them left neither side empty, and the sum of their lopsidedness.
  internal readonly shared: Size,
  internal readonly lopsidedness: F64,
  // One for each tilt that it has, least first.
  catalogs: List<Catalog>,
}
  claim @catalogs.size >= 1

// Level 1 splits blocks of 2 open cells, level 2 those of 3 or 4, level 3 those of 5 to 8, and so
// on.
internal fn level_of(open_cells: Int) -> Int {
  require open_cells >= 1
  claim 0 <= result <= 63
  claim every level in 1..64 { (result == level) == is_at_level(open_cells, level) }

  (open_cells - 1).bit_width()
}

internal fn Scale.new(level: Size, take splits: List<Split>) -> Scale {
  proved require not splits.is_empty()
  claim result.level == level and result.splits == old splits.size
  claim result.shared == (old splits).count(split => split.is_shared)

  claim result.finds_enough_of(old splits) by { enough_are_drawn_from(result, old splits) }
  claim every catalog in result.catalogs { is_catalog_of(catalog, old splits) }
  claim every split in old splits {
    any catalog in result.catalogs { catalog.tilt == split.tilt }
  }

  var cells = 0, most_tilt: Tilt = 0
  for at, split in splits {
    invariant every i in 0..at { splits[i].tilt <= most_tilt }

    cells = max(cells, split.open_cells)
    most_tilt = max(most_tilt, split.tilt)
  }

  var catalogs = List<Catalog>()
  for tilt in 0..most_tilt + 1 {
    invariant every split in splits {
      split.tilt >= tilt or any catalog in catalogs { catalog.tilt == split.tilt }
    }

    examples = examples_of(splits, tilt)
    if not examples.is_empty() { catalogs.push(Catalog.new(tilt, examples)) }
  }

  Scale {
    level,
    cells,
    splits: splits.size,
    shared: splits.count(split => split.is_shared),
    lopsidedness: splits.sum(split => if split.is_shared {
      split.example.outcome.lopsidedness()
    } else {
      0.0
    }),
    catalogs,
  }
}

fn examples_of(splits: [Split], tilt: Tilt) -> List<Example> {
  claim result.size == splits.count(split => split.tilt == tilt)
  claim every due: Step?, amount: Step {
    result.count(example => example.is_like(due, amount))
      == splits.count(split => split.is_like(tilt, due, amount))
  }

  splits.filter(split => split.tilt == tilt).map(split => split.example)
}

// The splits that a new one is drawn from. If none is like it, or it has no due that the sample's
// could be set beside, they're chosen by its tilt and its amount alone.
internal fn Scale.near(self, tilt: Tilt, due: Step?, amount: Step) -> Neighbors {
  nearest = @catalogs.min_by(catalog => (catalog.tilt - tilt).abs()) else never
  if due is some(known) and nearest.like(known, amount) is some(found) { return found }
  (@catalogs.min_by(catalog => catalog.steps_from(tilt, amount)) else never).by_amount(amount)
}
