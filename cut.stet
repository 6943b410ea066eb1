// Chooses where a block is cut for a split, in learning and in splitting alike.
//
// A few open cells that were set against many would get bursts that no other cell does. So closed
// cells mustn't leave the two sides far apart in size.

part proofs/cut

import ./block { Block, above_zero_in, columns_add_up, rows_add_up }
import ./share { are_within }

// No block can be cut more times than this on the way to one cell, as `cuts_left` shows. A function
// that recurses on cuts counts down from it, so that the compiler can tell that the stack is
// enough.
internal const most_cuts = 378

// One side of a cut. Its open cells are those whose limit isn't 0.
internal data Piece { block: Block, open_cells: Size }

// Halves the block, or returns none for a single cell. If closed cells would leave one half with
// over twice the open cells of the other, it makes the most even cut instead.
internal fn cut(block: Block, limits: [List<Int>]) -> (Piece, Piece)? {
  proved require block.is_inside(limits)
  claim (result is none) == (block.halves() is none)
  claim if result is some((first, second)) {
    block.is_cut_into(first.block, second.block)
      and first.open_cells == above_zero_in(limits, first.block)
      and second.open_cells == above_zero_in(limits, second.block)
      and are_within(4, first.open_cells, second.open_cells)
  }

  claim if result is some((first, second)) {
    cuts_left(first.block, limits) < cuts_left(block, limits)
      and cuts_left(second.block, limits) < cuts_left(block, limits)
  }

  halves = try block.halves()
  (first, second) = (piece(halves.0, limits), piece(halves.1, limits))
  fewer = min(first.open_cells, second.open_cells)
  if fewer == 0 or max(first.open_cells, second.open_cells) <= 2 * fewer {
    proof halving_gets_nearer(block, limits, halves.0, halves.1)
    return (first, second)
  }

  even = most_even_cut(block, limits)
  prove above_zero_in(limits, block) == block.count_above_zero(limits)
  proof the_most_even_cut_is_near(block, limits, even.0, even.1)
  proof an_even_cut_gets_nearer(block, limits, even.0, even.1)
  (piece(even.0, limits), piece(even.1, limits))
}

fn piece(block: Block, limits: [List<Int>]) -> Piece {
  proved require block.is_inside(limits)

  Piece { block, open_cells: block.count_above_zero(limits) }
}

// Cuts between the columns or the rows where that leaves the most open cells on the smaller side.
// Of cuts that are as even, it takes the first, with columns before rows.
internal fn most_even_cut(block: Block, limits: [List<Int>]) -> (Block, Block) {
  proved require block.is_inside(limits) and block.halves() is not none
  claim block.is_cut_into(result.0, result.1)
  claim none_is_more_even(block, limits, on_smaller_side(limits, result))

  all = block.count_above_zero(limits)
  var best = block.cut_at_column(block.left + 1), most = -1, before = 0
  for column in block.left + 1..block.right {
    invariant before == above_zero_in(limits, block.cut_at_column(column - 1).0)
    invariant if column == block.left + 1 {
      most == -1
    } else {
      block.is_cut_into(best.0, best.1) and most == on_smaller_side(limits, best)
    }

    invariant every c in block.left + 1..column {
      on_smaller_side(limits, block.cut_at_column(c)) <= most
    }

    proof columns_add_up(limits, block, block.left, column - 1, column)
    proof columns_add_up(limits, block, block.left, column, block.right)
    before += Block { ..block, left: column - 1, right: column }.count_above_zero(limits)
    if min(before, all - before) > most {
      most = min(before, all - before)
      best = block.cut_at_column(column)
    }
  }

  before = 0
  for row in block.top + 1..block.bottom {
    invariant before == above_zero_in(limits, block.cut_at_row(row - 1).0)
    invariant if row == block.top + 1 and block.right == block.left + 1 {
      most == -1
    } else {
      block.is_cut_into(best.0, best.1) and most == on_smaller_side(limits, best)
    }

    invariant every c in block.left + 1..block.right {
      on_smaller_side(limits, block.cut_at_column(c)) <= most
    }

    proof rows_add_up(limits, block, block.top, row, block.bottom)
    before += Block { ..block, top: row - 1, bottom: row }.count_above_zero(limits)
    if min(before, all - before) > most {
      most = min(before, all - before)
      best = block.cut_at_row(row)
    }
  }

  best
}
