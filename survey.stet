// Finds out how a sample splits, by cutting its blocks just as the cascade would.

import ./block { Block, Sum }
import ./census {
  Kind, area_of, cuts_agree, is_at_level, open_sides_add_up, splits_from_column, splits_from_row,
}
import ./cut { cut, cuts_left, most_cuts }
import ./grid { Grid }
import ./layout { Parts }
import ./rhythm { most_weight }
import ./terms { Terms, Weight }

// The splits that a sample has at one level, in order of their amounts, but with any that a rhythm
// forced at the end.
internal type Scale {
  internal readonly level: Size,
  // The open cells in the largest block that was split.
  internal readonly cells: Int,
  amounts: List<F64>,
  // The lopsidedness of each split that left neither side empty.
  shared: List<F64>,
  // shared_before[i] is how many of the first i splits are in `shared`.
  shared_before: List<Int>,
  // New splits are drawn from this many of the first, which leaves out the forced ones if it can.
  usable: Size,
}
  claim 1 <= @usable <= @amounts.size and @shared_before.size == @amounts.size + 1
  claim every j in 0..@shared_before.size {
    every i in 0..=j { @shared_before[j] - @shared_before[i] <= j - i }
  }
  claim every j in 0..@shared_before.size {
    every i in 0..=j { 0 <= @shared_before[i] <= @shared_before[j] <= @shared.size }
  }

// Level 1 splits blocks of 2 open cells, level 2 those of 3 or 4, level 3 those of 5 to 8, and so
// on.
internal fn level_of(open_cells: Int) -> Int {
  require open_cells >= 1
  claim 0 <= result <= 63
  claim every level in 1..64 { (result == level) == is_at_level(open_cells, level) }

  (open_cells - 1).bit_width()
}

// The first side's part of an amount that's spread over the open cells of both by their weights.
internal fn fair_share(amount: F64, first: Weight, second: Weight) -> F64 {
  amount * F64(first) / F64(first + second)
}

// A split's lopsidedness is none if it left one side empty.
data Split { open_cells: Int, amount: F64, lopsidedness: F64?, is_forced: Bool }
data Content { amount: Sum, open_cells: Size, weight: Weight }

// Cuts the sample into totals by `parts`, and cuts short those at its edges. Returns a Scale for
// each level that has a split, finest first.
internal fn survey(sample: Grid, terms: Terms, parts: Parts) -> List<Scale> {
  proved require parts.all_have_cells()
  proved require terms.limits.height() == sample.height() and terms.limits.width == sample.width
  claim are_scales_of(result, sample, terms.limits, parts)
  claim if terms.is_even() {
    every scale in result { scale.uses_every_split() }
  }

  levels = observe_totals(sample, terms, parts)
  spec all = levels
  var scales = List<Scale>()
  for level, splits in take levels {
    invariant every j, scale in scales {
      scale.level < level and every i in 0..j { scales[i].level < scale.level }
    }

    invariant every lower in 0..level {
      all[lower].is_empty() or any scale in scales { scale.level == lower }
    }

    if not splits.is_empty() { scales.push(Scale.new(level, splits)) }
  }

  scales
}

// Returns the splits at each level.
fn observe_totals(sample: Grid, terms: Terms, parts: Parts) -> List<List<Split>> {
  require parts.height() >= 1
  proved require parts.all_have_cells()
  proved require terms.limits.height() == sample.height() and terms.limits.width == sample.width
  claim every kind: Kind {
    count_of(result, kind) == splits_from_row(sample, terms.limits, kind, parts, 0)
  }

  claim if terms.is_even() { none_is_forced(result) }

  var levels = List<List<Split>>()
  for top in 0..sample.height() by parts.height() {
    invariant every kind: Kind {
      count_of(levels, kind) + splits_from_row(sample, terms.limits, kind, parts, top)
        == splits_from_row(sample, terms.limits, kind, parts, 0)
    }

    bottom = top + min(parts.height(), sample.height() - top)
    spec above = levels
    var column = 0, left = 0
    while left < sample.width {
      invariant every kind: Kind {
        count_of(levels, kind)
            + splits_from_column(sample, terms.limits, kind, parts, top, bottom, column, left)
          == count_of(above, kind)
            + splits_from_column(sample, terms.limits, kind, parts, top, bottom, 0, 0)
      }

      decreases sample.width - left

      right = left + min(parts.repeating_width(column), sample.width - left)
      _ = observe(Block { top, bottom, left, right }, sample, terms, edit levels)
      column += 1
      left = right
    }
  }

  levels
}

// Adds the splits inside a block to `levels`, and returns what its open cells hold.
fn observe(
  block: Block,
  sample: Grid,
  terms: Terms,
  edit levels: List<List<Split>>,
  cuts: Int = most_cuts,
) -> Content {
  require block.is_within(sample.height(), sample.width)
  proved require terms.limits.height() == sample.height() and terms.limits.width == sample.width
  require 0 <= cuts <= most_cuts
  proved require cuts_left(block, terms.limits.rows) <= cuts
  decreases cuts
  claim result.open_cells <= block.area() and result.amount <= result.open_cells * Int.max_value()
  claim result.weight <= result.open_cells * most_weight
  claim result.open_cells == area_of(block).open_cells(terms.limits)
  claim result.amount == area_of(block).amount(sample, terms.limits)
  claim every kind: Kind {
    count_of(levels, kind)
      == count_of(old levels, kind) + area_of(block).splits(sample, terms.limits, kind)
  }

  claim if terms.is_even() { result.weight == result.open_cells }
  claim if terms.is_even() and none_is_forced(old levels) { none_is_forced(levels) }

  proof cuts_agree(block, terms.limits)
  pieces = cut(block, terms.limits.rows) else {
    if terms.limits.rows[block.top][block.left] == 0 {
      return Content { amount: 0, open_cells: 0, weight: 0 }
    }

    return Content {
      amount: sample.rows[block.top][block.left],
      open_cells: 1,
      weight: terms.weight(block, 1),
    }
  }

  (first_side, second_side) = (pieces.0.block, pieces.1.block)
  first = observe(first_side, sample, terms, edit levels, cuts - 1)
  second = observe(second_side, sample, terms, edit levels, cuts - 1)
  proof open_sides_add_up(none, terms.limits, block, first_side, second_side)
  proof open_sides_add_up(sample, terms.limits, block, first_side, second_side)
  prove first_side.area() + second_side.area() == block.area()
  prove block.area() <= sample.height() * sample.width
  whole = Content {
    amount: first.amount + second.amount,
    open_cells: first.open_cells + second.open_cells,
    weight: first.weight + second.weight,
  }

  // An amount of 1, or a closed side, forces one side to be empty, and so says nothing about
  // bursts.
  if whole.amount >= 2 and first.open_cells > 0 and second.open_cells > 0 {
    level = level_of(whole.open_cells)
    levels.grow_to(level + 1, [])
    levels[level].push(Split {
      open_cells: whole.open_cells,
      amount: F64(whole.amount),
      lopsidedness: lopsidedness_of(first, second),
      is_forced: whole.weight > whole.open_cells and is_forced(first, second),
    })
  }

  whole
}

fn lopsidedness_of(first: Content, second: Content) -> F64? {
  if first.amount == 0 or second.amount == 0 { return none }
  amount = F64(first.amount + second.amount)
  first_kept = F64(first.amount) / fair_share(amount, first.weight, second.weight)
  second_kept = F64(second.amount) / fair_share(amount, second.weight, first.weight)
  1.0 - min(first_kept, second_kept)
}

// Whether it's the weights that make a side's fair share less than 1. That side has to be empty
// much of the time, as a dead hour is beside a busy one, which says nothing about two busy hours.
fn is_forced(first: Content, second: Content) -> Bool {
  amount = F64(first.amount + second.amount)
  smaller_share(amount, first.weight, second.weight) < 1.0
    and smaller_share(amount, first.open_cells, second.open_cells) >= 1.0
}

fn smaller_share(amount: F64, first: Weight, second: Weight) -> F64 {
  fair_share(amount, min(first, second), max(first, second))
}

fn Scale.new(level: Size, take splits: List<Split>) -> Scale {
  proved require not splits.is_empty()
  claim result.level == level and result.amounts.size == old splits.size
  claim result.shared.size == (old splits).count(split => split.lopsidedness is not none)
  claim result.usable >= (old splits).count(split => not split.is_forced)

  unforced = splits.count(split => not split.is_forced)
  splits.sort_by(split => split.amount)
  if unforced < splits.size { splits.sort_by(split => split.is_forced) }
  var shared = List<F64>(), shared_before: List<Int> = [0], cells = 0
  for at, split in splits {
    invariant shared.size == splits[..at].count(earlier => earlier.lopsidedness is not none)

    cells = max(cells, split.open_cells)
    if split.lopsidedness is some(lopsidedness) { shared.push(lopsidedness) }
    shared_before.push(shared.size)
  }

  usable = if unforced > 0 { unforced } else { splits.size }
  Scale { level, cells, amounts: splits.map(split => split.amount), shared, shared_before, usable }
}

// Some of a scale's splits: how many, and the lopsidedness of those that left neither side empty.
internal data Seen { splits: Size, shared: [F64] }

internal fn Seen.empty_fraction(self) -> F64 { F64(@splits - @shared.size) / F64(@splits) }

internal fn Scale.all(self) -> Seen {
  claim result.splits == @amounts.size and identical(result.shared, @shared)

  Seen { splits: @amounts.size, shared: @shared }
}

// Fewer neighbors would repeat the sample's accidents, and more would mix drizzle with storms.
const neighbors = 30

// The splits whose amounts are nearest to this one in rank, including all that equal it. A small
// amount leaves a side empty far more often than a large one, so they can't be pooled.
internal fn Scale.near(self, amount: F64) -> Seen {
  // There are always enough splits to go by, and they never make a negative chance of an empty
  // side.
  claim min(30, @usable) <= result.splits <= @usable and result.shared.size <= result.splits
  claim if @uses_every_split() { min(30, @amounts.size) <= result.splits <= @amounts.size }

  below = @amounts[..@usable].partition_point(seen => seen < amount)
  through = @amounts[..@usable].partition_point(seen => seen <= amount)
  splits = min(max(through - below, neighbors), @usable)
  start = ((below + through - splits) / 2).clamp(0, @usable - splits)
  Seen { splits, shared: @shared[@shared_before[start]..@shared_before[start + splits]] }
}

// The definitions below are for claims, and are never compiled.

// Whether there's a scale for just the levels at which the sample has a split, finest first, and
// each has the right counts.
internal spec fn are_scales_of(scales: [Scale], sample: Grid, limits: Grid, parts: Parts) -> Bool {
  (every scale in scales { scale.is_of(sample, limits, parts) })
    and (every j, scale in scales {
      every i in 0..j { scales[i].level < scale.level }
    })
    and every level in 1..64 {
      splits_from_row(sample, limits, Kind { level, only_shared: false }, parts, 0) == 0
        or any scale in scales { scale.level == level }
    }
}

spec fn Scale.is_of(self, sample: Grid, limits: Grid, parts: Parts) -> Bool {
  all = Kind { level: @level, only_shared: false }
  shared = Kind { level: @level, only_shared: true }
  @amounts.size > 0
    and @amounts.size == splits_from_row(sample, limits, all, parts, 0)
    and @shared.size == splits_from_row(sample, limits, shared, parts, 0)
}

internal spec fn Scale.uses_every_split(self) -> Bool { @usable == @amounts.size }

spec fn none_is_forced(levels: [List<Split>]) -> Bool {
  every splits in levels {
    every split in splits { not split.is_forced }
  }
}

spec fn count_of(levels: [List<Split>], kind: Kind) -> Int {
  if not (0 <= kind.level < levels.size) { return 0 }
  splits = levels[kind.level]
  if kind.only_shared { splits.count(split => split.lopsidedness is not none) } else { splits.size }
}
