// Counts the splits that learning has to find in a sample. This is for claims, and is never
// compiled. It shares only `most_even_cut` with the survey, and that has claims of its own.

import ../../block { Block, above_zero_in, above_zero_of_rows, value_at }
import ../../cut { cut, most_even_cut }
import ../../grid { Grid }
import ../../layout { Parts }

// The splits of one level, or just those of them that leave neither side empty.
pub data Kind { level: Int, only_shared: Bool }

// The splits in the sample's totals from this row down.
pub spec fn splits_from_row(sample: Grid, limits: Grid, kind: Kind, parts: Parts, top: Int) -> Int {
  decreases sample.rows.size - top
  claim result >= 0

  height = if parts is :tiles(rows, _) { rows } else { 1 }
  if top >= sample.rows.size or height < 1 { return 0 }
  splits_from_column(sample, limits, kind, parts, top, min(top + height, sample.rows.size), 0, 0)
    + splits_from_row(sample, limits, kind, parts, top + height)
}

// The splits in a row of totals from the one that starts at `left`, which has `earlier` before it.
pub spec fn splits_from_column(
  sample: Grid,
  limits: Grid,
  kind: Kind,
  parts: Parts,
  top: Int,
  bottom: Int,
  earlier: Int,
  left: Int,
) -> Int {
  decreases sample.width - left
  claim result >= 0

  width = match parts {
    :each(columns) | :tiles(_, columns) => columns
    :lengths(lengths) => lengths.get(earlier % max(lengths.size, 1)) else 0
  }

  if left >= sample.width or width < 1 { return 0 }
  Area { top, bottom, left, right: min(left + width, sample.width) }.splits(sample, limits, kind)
    + splits_from_column(sample, limits, kind, parts, top, bottom, earlier + 1, left + width)
}

pub spec data Area { top: Int, bottom: Int, left: Int, right: Int }

pub spec fn Area.splits(self, sample: Grid, limits: Grid, kind: Kind) -> Int {
  decreases @span()
  claim result >= 0

  (first, second) = @sides(limits) else return 0
  counts = @amount(sample, limits) >= 2
    and first.open_cells(limits) > 0
    and second.open_cells(limits) > 0
    and is_at_level(@open_cells(limits), kind.level)
    and if kind.only_shared {
      first.amount(sample, limits) > 0 and second.amount(sample, limits) > 0
    }

  first.splits(sample, limits, kind)
    + second.splits(sample, limits, kind)
    + if counts { 1 } else { 0 }
}

pub spec fn Area.sides(self, limits: Grid) -> (Area, Area)? {
  claim if result is some((first, second)) {
    2 <= first.span() < @span() and 2 <= second.span() < @span()
  }

  if not (0 <= @top < @bottom <= limits.rows.size and 0 <= @left < @right <= limits.width) {
    return none
  }

  (height, width) = (@bottom - @top, @right - @left)
  if height + width == 2 { return none }
  (first, second) = if height > width {
    (Area { ..self, bottom: @top + height / 2 }, Area { ..self, top: @top + height / 2 })
  } else {
    (Area { ..self, right: @left + width / 2 }, Area { ..self, left: @left + width / 2 })
  }

  (in_first, in_second) = (first.open_cells(limits), second.open_cells(limits))
  if not (0 < 2 * in_first < in_second or 0 < 2 * in_second < in_first) { return (first, second) }
  even =
    most_even_cut(Block { top: @top, bottom: @bottom, left: @left, right: @right }, limits.rows)
  (area_of(even.0), area_of(even.1))
}

pub spec fn Area.span(self) -> Int { (@bottom - @top) + (@right - @left) }

pub spec fn is_at_level(open_cells: Int, level: Int) -> Bool {
  1 <= level <= 63 and (1 << (level - 1)) < open_cells <= (1 << level)
}

pub spec fn Area.open_cells(self, limits: Grid) -> Int { @open_sum(none, limits) }
pub spec fn Area.amount(self, sample: Grid, limits: Grid) -> Int { @open_sum(sample, limits) }

// Adds up the open cells. With no sample, each counts as 1.
spec fn Area.open_sum(self, sample: Grid?, limits: Grid) -> Int {
  decreases @bottom - @top

  if @bottom <= @top { return 0 }
  Area { ..self, bottom: @bottom - 1 }.open_sum(sample, limits)
    + open_sum_of_row(sample, limits, @bottom - 1, @left, @right)
}

spec fn open_sum_of_row(sample: Grid?, limits: Grid, row: Int, left: Int, right: Int) -> Int {
  decreases right - left

  if right <= left { return 0 }
  before = open_sum_of_row(sample, limits, row, left, right - 1)
  if value_at(limits.rows, row, right - 1) == 0 { return before }
  before + if sample is some(grid) { value_at(grid.rows, row, right - 1) } else { 1 }
}

pub spec fn area_of(block: Block) -> Area {
  Area { top: block.top, bottom: block.bottom, left: block.left, right: block.right }
}

// The survey cuts a block just where the census does.
pub proof fn cuts_agree(block: Block, limits: Grid) {
  require block.is_within(limits.height(), limits.width)
  claim match cut(block, limits.rows) {
    some((first, second)) => area_of(block).sides(limits) is some((a, b))
      and a == area_of(first.block)
      and b == area_of(second.block)
    none => area_of(block).sides(limits) is none
  }

  if block.halves() is some((first, second)) {
    open_cells_are_above_zero(first, limits)
    open_cells_are_above_zero(second, limits)
  }
}

proof fn open_cells_are_above_zero(block: Block, limits: Grid) {
  claim area_of(block).open_cells(limits) == above_zero_in(limits.rows, block)

  prove every bottom in min(block.top, block.bottom)..=block.bottom {
    Area { ..area_of(block), bottom }.open_sum(none, limits)
      == above_zero_of_rows(limits.rows, block, bottom)
  }
}

pub proof fn open_sides_add_up(
  sample: Grid?,
  limits: Grid,
  block: Block,
  first: Block,
  second: Block,
) {
  require 0 <= block.top < block.bottom and 0 <= block.left < block.right
  require block.is_cut_into(first, second)
  claim area_of(block).open_sum(sample, limits)
    == area_of(first).open_sum(sample, limits) + area_of(second).open_sum(sample, limits)

  if first.bottom == block.bottom {
    prove every row in block.top..block.bottom {
      every right in second.left..=block.right {
        open_sum_of_row(sample, limits, row, block.left, right)
          == open_sum_of_row(sample, limits, row, block.left, second.left)
            + open_sum_of_row(sample, limits, row, second.left, right)
      }
    }
  }

  prove every bottom in second.top..=block.bottom {
    Area { ..area_of(block), bottom }.open_sum(sample, limits)
      == Area { ..area_of(first), bottom: min(bottom, first.bottom) }.open_sum(sample, limits)
        + Area { ..area_of(second), bottom }.open_sum(sample, limits)
  }
}
