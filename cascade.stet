// Divides one total among a block's cells, by cutting the block in two again and again.

part proofs/cascade

import random
import ./block { Block, is_table, sides_add_up, sum_in, value_at }
import ./cut { Piece, cut, cuts_left, most_cuts }
import ./dues { Dues }
import ./pack { Pack, PackedSide, capacity_of, choose_packed_share }
import ./pattern { Guide, Pattern }
import ./proofs/rules/filling { filling_is_local, fills_short_sides }
import ./proofs/rules/open_sum {
  empty_cells_hold_nothing, open_sum_in, open_sum_is_local, open_sums_add_up,
}
import ./proofs/rules/whole_packs {
  breaks_no_pack, fits_in_packs, is_filled, is_in_packs, packs_add_up, packs_are_within_limits,
  packs_in, single_items_are_packs,
}
import ./share { Side, choose_share }
import ./terms { Terms }

// Divides a total among a block's open cells, which start as zeros, and leaves its closed ones
// alone.
internal fn divide_total(
  edit cells: List<List<Int>>,
  block: Block,
  total: Int,
  terms: Terms,
  pattern: Pattern,
  pack: Pack,
  seed: u64,
) {
  proved require block.is_within(terms.limits.height(), terms.limits.width)
  proved require is_ready_for(total, cells, block, terms.limits)

  guide = Guide { pattern, dues: Dues.within(block, F64(total), terms) }
  divide(edit cells, block, total, terms, guide, pack, seed, most_cuts)
}

// The same for any block on the way down, and the amount that has come to it.
fn divide(
  edit cells: List<List<Int>>,
  block: Block,
  amount: Int,
  terms: Terms,
  guide: Guide,
  pack: Pack,
  seed: u64,
  cuts: Int,
) {
  require block.is_within(terms.limits.height(), terms.limits.width)
  proved require is_ready_for(amount, cells, block, terms.limits)
  require 0 <= cuts <= most_cuts
  proved require cuts_left(block, terms.limits.rows) <= cuts
  decreases cuts

  claim is_table(cells, terms.limits.height(), terms.limits.width)
  claim open_sum_in(cells, terms.limits.rows, block) == amount
  claim fills_short_sides(cells, terms, block, pack)
  claim if amount >= packs_in(terms.limits.rows, block, pack) * pack {
    is_filled(cells, terms.limits.rows, block, pack)
  }

  claim if fits_in_packs(terms.limits.rows, block, amount, pack) {
    is_in_packs(cells, terms.limits.rows, block, amount, pack)
  }

  claim every row: Int, column: Int {
    if block.has(row, column) and value_at(terms.limits.rows, row, column) > 0 {
      0 <= value_at(cells, row, column) <= value_at(terms.limits.rows, row, column)
    } else {
      value_at(cells, row, column) == value_at(old cells, row, column)
    }
  }

  proof empty_cells_hold_nothing(cells, terms.limits.rows, block)
  proof packs_are_within_limits(terms.limits.rows, block, pack)
  if amount == 0 { return }

  (first, second) = cut(block, terms.limits.rows) else {
    cells[block.top][block.left] = amount
    return
  }

  // Each side has its own seed, so that dividing one of them further can't change the other.
  var rng = random.new(seed)
  first_seed = rng.next()
  second_seed = rng.next()

  proof sides_add_up(terms.limits.rows, block, first.block, second.block)
  proof packs_add_up(terms.limits.rows, block, first.block, second.block, pack)
  proof single_items_are_packs(terms.limits.rows, first.block)
  proof single_items_are_packs(terms.limits.rows, second.block)

  // Counting the packs that fit takes a division for each cell, which single items can do without.
  share = if pack == 1 {
    choose_share(amount, side(first, terms), side(second, terms), 1, guide, edit rng)
  } else {
    (ours, theirs) = (packed_side(first, terms, pack), packed_side(second, terms, pack))
    choose_packed_share(amount, ours, theirs, pack, guide, edit rng)
  }

  prove if fits_in_packs(terms.limits.rows, block, amount, pack) {
    fits_in_packs(terms.limits.rows, first.block, share, pack)
      and fits_in_packs(terms.limits.rows, second.block, amount - share, pack)
      and breaks_no_pack(share, amount, pack)
  } by {
    cases pack == 1
  }

  divide(edit cells, first.block, share, terms, guide, pack, first_seed, cuts - 1)
  spec halfway = cells
  divide(edit cells, second.block, amount - share, terms, guide, pack, second_seed, cuts - 1)
  proof filling_is_local(halfway, cells, terms, first.block, pack)
  proof open_sum_is_local(halfway, cells, terms.limits.rows, first.block)
  proof open_sums_add_up(cells, terms.limits.rows, block, first.block, second.block)
}

fn side(piece: Piece, terms: Terms) -> Side {
  proved require piece.block.is_within(terms.limits.height(), terms.limits.width)
  proved require piece.open_cells == piece.block.count_above_zero(terms.limits.rows)
  claim result.room == sum_in(terms.limits.rows, piece.block) and result.room >= 0
  claim result.open_cells == piece.open_cells and result.weight == terms.weight_in(piece.block)

  Side {
    open_cells: piece.open_cells,
    weight: terms.weight(piece.block, piece.open_cells),
    room: piece.block.sum(terms.limits.rows),
  }
}

fn packed_side(piece: Piece, terms: Terms, pack: Pack) -> PackedSide {
  proved require piece.block.is_within(terms.limits.height(), terms.limits.width)
  proved require piece.open_cells == piece.block.count_above_zero(terms.limits.rows)
  claim identical(result.side, side(piece, terms))
    and result.capacity.is_of(terms.limits.rows, piece.block, pack)

  PackedSide {
    side: side(piece, terms),
    capacity: capacity_of(piece.block, terms.limits.rows, pack),
  }
}
