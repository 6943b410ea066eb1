// Finds out how a sample splits, by cutting its blocks just as the cascade would.

part proofs/survey

import ./block { Block, Sum }
import ./cut { cut, cuts_left, most_cuts }
import ./dues { Dues }
import ./example { Example, step_of, tilt_of }
import ./grid { Grid }
import ./layout { Parts }
import ./outcome { Outcome }
import ./proofs/rules/census {
  Kind, area_of, cuts_agree, open_sides_add_up, splits_from_column, splits_from_row,
}
import ./rhythm { most_weight }
import ./scale { Scale, Split, level_of }
import ./terms { Terms, Weight }

// What a block's open cells hold.
data Content { amount: Sum, open_cells: Size, weight: Weight }

// Cuts the sample into totals by `parts`, and cuts short those at its edges. Returns a Scale for
// each level that has a split, finest first.
internal fn survey(sample: Grid, terms: Terms, parts: Parts) -> List<Scale> {
  proved require parts.all_have_cells()
  proved require terms.limits.height() == sample.height() and terms.limits.width == sample.width
  claim are_scales_of(result, sample, terms.limits, parts)
  claim if observe_totals(sample, terms, parts) returns noted { find_enough(result, noted) }

  levels = observe_totals(sample, terms, parts)
  spec all = levels
  var scales = List<Scale>()
  for level, splits in take levels {
    invariant every j, scale in scales {
      scale.level < level and every i in 0..j { scales[i].level < scale.level }
    }

    invariant every lower in 0..level {
      all[lower].is_empty() or any scale in scales { scale.level == lower }
    }

    if not splits.is_empty() { scales.push(Scale.new(level, splits)) }
  }

  scales
}

// Returns the splits at each level.
internal fn observe_totals(sample: Grid, terms: Terms, parts: Parts) -> List<List<Split>> {
  require parts.height() >= 1
  proved require parts.all_have_cells()
  proved require terms.limits.height() == sample.height() and terms.limits.width == sample.width
  claim every kind: Kind {
    count_of(result, kind) == splits_from_row(sample, terms.limits, kind, parts, 0)
  }

  var levels = List<List<Split>>()
  for top in 0..sample.height() by parts.height() {
    invariant every kind: Kind {
      count_of(levels, kind) + splits_from_row(sample, terms.limits, kind, parts, top)
        == splits_from_row(sample, terms.limits, kind, parts, 0)
    }

    bottom = top + min(parts.height(), sample.height() - top)
    spec above = levels
    var column = 0, left = 0
    while left < sample.width {
      invariant every kind: Kind {
        count_of(levels, kind)
            + splits_from_column(sample, terms.limits, kind, parts, top, bottom, column, left)
          == count_of(above, kind)
            + splits_from_column(sample, terms.limits, kind, parts, top, bottom, 0, 0)
      }

      decreases sample.width - left

      right = left + min(parts.repeating_width(column), sample.width - left)
      block = Block { top, bottom, left, right }
      dues = Dues.within(block, open_amount(block, sample, terms), terms)
      _ = observe(block, sample, terms, dues, edit levels)
      column += 1
      left = right
    }
  }

  levels
}

fn open_amount(block: Block, sample: Grid, terms: Terms) -> F64 {
  require block.is_within(sample.height(), sample.width)
  proved require terms.limits.height() == sample.height() and terms.limits.width == sample.width

  var amount = 0.0
  for row in block.top..block.bottom {
    for column in block.left..block.right {
      if terms.limits.rows[row][column] > 0 { amount += F64(sample.rows[row][column]) }
    }
  }

  amount
}

// Adds the splits inside a block to `levels`, and returns what its open cells hold. The dues are
// those of the total that the block is part of.
fn observe(
  block: Block,
  sample: Grid,
  terms: Terms,
  dues: Dues,
  edit levels: List<List<Split>>,
  cuts: Int = most_cuts,
) -> Content {
  require block.is_within(sample.height(), sample.width)
  proved require terms.limits.height() == sample.height() and terms.limits.width == sample.width
  require 0 <= cuts <= most_cuts
  proved require cuts_left(block, terms.limits.rows) <= cuts
  decreases cuts
  claim result.open_cells <= block.area() and result.amount <= result.open_cells * Int.max_value()
  claim result.weight <= result.open_cells * most_weight
  claim result.open_cells == area_of(block).open_cells(terms.limits)
  claim result.amount == area_of(block).amount(sample, terms.limits)
  claim every kind: Kind {
    count_of(levels, kind)
      == count_of(old levels, kind) + area_of(block).splits(sample, terms.limits, kind)
  }

  proof cuts_agree(block, terms.limits)
  pieces = cut(block, terms.limits.rows) else {
    if terms.limits.rows[block.top][block.left] == 0 {
      return Content { amount: 0, open_cells: 0, weight: 0 }
    }

    return Content {
      amount: sample.rows[block.top][block.left],
      open_cells: 1,
      weight: terms.weight(block, 1),
    }
  }

  (first_side, second_side) = (pieces.0.block, pieces.1.block)
  first = observe(first_side, sample, terms, dues, edit levels, cuts - 1)
  second = observe(second_side, sample, terms, dues, edit levels, cuts - 1)
  proof open_sides_add_up(none, terms.limits, block, first_side, second_side)
  proof open_sides_add_up(sample, terms.limits, block, first_side, second_side)
  prove first_side.area() + second_side.area() == block.area()
  prove block.area() <= sample.height() * sample.width
  whole = Content {
    amount: first.amount + second.amount,
    open_cells: first.open_cells + second.open_cells,
    weight: first.weight + second.weight,
  }

  // An amount of 1, or a closed side, forces one side to be empty, and so says nothing about
  // bursts.
  if whole.amount >= 2 and first.open_cells > 0 and second.open_cells > 0 {
    level = level_of(whole.open_cells)
    levels.grow_to(level + 1, [])
    levels[level].push(Split {
      open_cells: whole.open_cells,
      is_shared: first.amount > 0 and second.amount > 0,
      tilt: tilt_of(first.weight, second.weight),
      example: Example {
        due: step_of(dues.to(whole.weight)),
        amount: step_of(F64(whole.amount)),
        outcome: outcome_of(first, second),
      },
    })
  }

  whole
}

fn outcome_of(first: Content, second: Content) -> Outcome {
  lighter = if first.weight <= second.weight { first } else { second }
  Outcome {
    fair: F64(lighter.weight) / F64(first.weight + second.weight),
    got: F64(lighter.amount) / F64(first.amount + second.amount),
  }
}
