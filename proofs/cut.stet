// The most even cut is never far from even, so a block can't be cut many times.

part of cut

import ../block { most_cells, one_cell_counts_once, open_cells_add_up }

spec fn on_smaller_side(limits: [List<Int>], sides: (Block, Block)) -> Int {
  min(above_zero_in(limits, sides.0), above_zero_in(limits, sides.1))
}

// Whether no cut leaves more than `most` open cells on its smaller side.
spec fn none_is_more_even(block: Block, limits: [List<Int>], most: Int) -> Bool {
  (every column in block.left + 1..block.right {
    on_smaller_side(limits, block.cut_at_column(column)) <= most
  })
    and every row in block.top + 1..block.bottom {
      on_smaller_side(limits, block.cut_at_row(row)) <= most
    }
}

// One column has few open cells on either side of it, and so does one row. Only the cell where they
// cross is on none of those four sides.
proof fn the_most_even_cut_is_near(block: Block, limits: [List<Int>], first: Block, second: Block) {
  require block.is_within(limits.size, Int.max_value()) and block.is_cut_into(first, second)
  require none_is_more_even(block, limits, on_smaller_side(limits, (first, second)))
  claim above_zero_in(limits, block) <= 4 * on_smaller_side(limits, (first, second)) + 1
  claim above_zero_in(limits, block) == above_zero_in(limits, first) + above_zero_in(limits, second)

  open_cells_add_up(limits, block, first, second)
  most = on_smaller_side(limits, (first, second))
  column = middle_column(block, limits, most, block.left)
  row = middle_row(block, limits, most, block.top)
  columns_add_up(limits, block, block.left, column, column + 1)
  columns_add_up(limits, block, block.left, column + 1, block.right)

  line = Block { ..block, left: column, right: column + 1 }

  // The middle column's cells are above the middle row, on it, or below it.
  rows_add_up(limits, line, block.top, row, row + 1)
  rows_add_up(limits, line, block.top, row + 1, block.bottom)
  above = Block { ..block, bottom: row }
  below = Block { ..block, top: row + 1 }
  columns_add_up(limits, above, block.left, column, column + 1)
  columns_add_up(limits, above, block.left, column + 1, block.right)
  columns_add_up(limits, below, block.left, column, column + 1)
  columns_add_up(limits, below, block.left, column + 1, block.right)
  one_cell_counts_once(limits, row, column)
}

// The last column that has no more than `most` open cells on its left.
spec fn middle_column(block: Block, limits: [List<Int>], most: Int, from: Int) -> Int {
  decreases block.right - from
  claim if from < block.right and above_zero_in(limits, Block { ..block, right: from }) <= most {
    from <= result < block.right
      and above_zero_in(limits, Block { ..block, right: result }) <= most
      and (result + 1 == block.right
        or above_zero_in(limits, Block { ..block, right: result + 1 }) > most)
  }

  if from + 1 >= block.right or above_zero_in(limits, Block { ..block, right: from + 1 }) > most {
    return from
  }

  middle_column(block, limits, most, from + 1)
}

spec fn middle_row(block: Block, limits: [List<Int>], most: Int, from: Int) -> Int {
  decreases block.bottom - from
  claim if from < block.bottom and above_zero_in(limits, Block { ..block, bottom: from }) <= most {
    from <= result < block.bottom
      and above_zero_in(limits, Block { ..block, bottom: result }) <= most
      and (result + 1 == block.bottom
        or above_zero_in(limits, Block { ..block, bottom: result + 1 }) > most)
  }

  if from + 1 >= block.bottom or above_zero_in(limits, Block { ..block, bottom: from + 1 }) > most {
    return from
  }

  middle_row(block, limits, most, from + 1)
}

// The most times that a block can be cut. Each cut halves a side, or takes a fifth of the open
// cells.
internal spec fn cuts_left(block: Block, limits: [List<Int>]) -> Int {
  claim 0 <= result <= most_cuts

  if not (0 <= block.top < block.bottom and 0 <= block.left < block.right) { return 0 }
  block.depth() + fifths_left(min(above_zero_in(limits, block), most_cells))
}

// A logarithm in steps of a quarter of a bit or so, which falls whenever the count loses a fifth.
spec fn fifths_left(count: Int) -> Int {
  claim 0 <= result <= 252

  if not (0 <= count <= most_cells) { return 0 }
  (4 * count).bit_width()
    + (5 * count).bit_width()
    + (6 * count).bit_width()
    + (7 * count).bit_width()
}

proof fn fewer_cells_have_fewer_fifths(part: Int, whole: Int) {
  require 0 <= part <= whole <= most_cells
  claim fifths_left(part) <= fifths_left(whole)
  claim if 0 < part and 5 * part <= 4 * whole { fifths_left(part) < fifths_left(whole) }

  prove if part > 0 { (8 * part).bit_width() == (4 * part).bit_width() + 1 }
}

proof fn halving_gets_nearer(block: Block, limits: [List<Int>], first: Block, second: Block) {
  require 0 <= block.top < block.bottom and 0 <= block.left < block.right
  require block.halves() == (first, second)
  claim cuts_left(first, limits) < cuts_left(block, limits)
    and cuts_left(second, limits) < cuts_left(block, limits)

  open_cells_add_up(limits, block, first, second)
  all = min(above_zero_in(limits, block), most_cells)
  fewer_cells_have_fewer_fifths(min(above_zero_in(limits, first), most_cells), all)
  fewer_cells_have_fewer_fifths(min(above_zero_in(limits, second), most_cells), all)
}

proof fn an_even_cut_gets_nearer(block: Block, limits: [List<Int>], first: Block, second: Block) {
  require 0 <= block.top < block.bottom
    and 0 <= block.left < block.right
    and block.is_cut_into(first, second)
  require 2 <= above_zero_in(limits, block) <= most_cells
  require above_zero_in(limits, block) <= 4 * on_smaller_side(limits, (first, second)) + 1
  claim cuts_left(first, limits) < cuts_left(block, limits)
    and cuts_left(second, limits) < cuts_left(block, limits)

  open_cells_add_up(limits, block, first, second)
  fewer_cells_have_fewer_fifths(above_zero_in(limits, first), above_zero_in(limits, block))
  fewer_cells_have_fewer_fifths(above_zero_in(limits, second), above_zero_in(limits, block))
  prove first.depth() <= block.depth() and second.depth() <= block.depth()
}
