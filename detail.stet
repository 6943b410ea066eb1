// What splitting and refining return.

part proofs/detail

import random
import ./block { Block, sum_in }
import ./burstiness { Comparison, compare, ends_at_one_cell, halves_each_time }
import ./grid { Grid }
import ./layout { Layout, Parts }
import ./limits { Limits, is_empty_where_closed }
import ./pack { Pack, pack_of }
import ./pattern { Pattern }
import ./problem { Problem }
import ./proofs/rules/request { can_split, has_start, is_first_misfit, is_well_formed }
import ./rhythm { Rhythm, Weights }
import ./room { check_room, room_is_as_requested, totals_fit_their_tiers }
import ./tiers { Tiers }
import ./totals { divide_all }

// Some totals, and the fine cells that they were divided into.
pub type Detail {
  pub readonly totals: Grid,
  pub readonly cells: Grid,
  layout: Layout,
  parts: Parts,
  limits: Limits,
  internal readonly pattern: Pattern,
}
  claim @layout.follows(@parts, @totals.height(), @totals.width)
  claim @layout.rows.cells() == @cells.height() and @layout.columns.cells() == @cells.width
  claim is_empty_where_closed(@cells, @limits)
  // Each total is exactly the sum of its cells.
  claim every row in 0..@totals.height() {
    every column in 0..@totals.width {
      sum_in(@cells.rows, @layout.block(row, column)) == @totals.rows[row][column]
    }
  }

internal fn Detail.new(
  take totals: Grid,
  parts: Parts,
  edit rng: random.Rng,
  pattern: Pattern,
  limits: Limits,
  pack: Pack,
  weights: Weights,
) -> Detail fails Problem {
  claim if succeeds { result.is_split_of(old totals, parts, limits) }
  claim if succeeds { result.fills_short_sides(limits, weights, pack) }
  claim if succeeds { result.spares_zero_weights(limits, weights) }
  claim if succeeds { result.keeps_packs_whole(limits, weights, pack) }
  claim if succeeds { identical(result.pattern, pattern) }
  claim succeeds == can_split(old totals, parts, limits)
  claim if fails and is_well_formed(old totals, parts, limits) { fails :no_room(_) }
  claim if fails :no_room(at) { is_first_misfit(at, old totals, parts, limits) }
  claim if fails { identical(rng, old rng) }

  layout = Layout.new(parts, totals.height(), totals.width)
  cell_limits = limits.for_cells(layout.rows.cells(), layout.columns.cells())
  proof room_is_as_requested(totals, parts, limits, layout, cell_limits)
  check_room(totals, layout, cell_limits)

  spec given = cell_limits
  tiers = Tiers.new(cell_limits, weights)
  proof totals_fit_their_tiers(totals, layout, given, weights, tiers)
  cells = divide_all(totals, layout, tiers, pattern, pack, edit rng)
  Detail { totals, cells, layout, parts, limits, pattern }
}

// Divides the cells in `part` further, as a new Detail whose totals are those cells. The limits and
// the rhythm are for the new cells, the first of which falls on the rhythm's column `start`. With
// no pattern, it carries on with the finest scale of this detail's. It doesn't inherit a pack size.
pub fn Detail.refine(
  self,
  part: Block,
  parts: Parts,
  edit rng: random.Rng,
  pattern: Pattern? = none,
  limits: Limits = :unlimited,
  rhythm: read Rhythm? = none,
  start: Int = 0,
  pack: Int = 1,
) -> Detail fails Problem uses nothing {
  claim if succeeds { result.totals.is_part_of(@cells, part) }
  claim if succeeds { result.is_split_of(result.totals, parts, limits) }
  claim if succeeds {
    pack >= 1 and result.fills_short_sides(limits, Weights.new(rhythm, start), pack)
  }

  claim if succeeds {
    result.spares_zero_weights(limits, Weights.new(rhythm, start))
  }

  claim if succeeds {
    pack >= 1 and result.keeps_packs_whole(limits, Weights.new(rhythm, start), pack)
  }

  claim if succeeds and pattern is some(given) { identical(result.pattern, given) }
  claim if 0 <= part.top < part.bottom <= @cells.rows.size
      and 0 <= part.left < part.right <= @cells.width {
    succeeds
        == (pack >= 1 and has_start(rhythm, start) and can_split(@cells.part(part), parts, limits))
      and (if pack < 1 { fails :pack_too_small(_) })
      and (if fails
          and pack >= 1
          and has_start(rhythm, start)
          and is_well_formed(@cells.part(part), parts, limits) {
            fails :no_room(_)
          })
      and if fails :no_room(at) { is_first_misfit(at, @cells.part(part), parts, limits) }
  } else {
    fails :no_such_part
  }

  claim if fails { identical(rng, old rng) }
  claim terminates

  if not part.is_within(@cells.height(), @cells.width) { fail :no_such_part }
  Detail.new(
    @cells.part(part),
    parts,
    edit rng,
    pattern else @pattern.below_one_cell(),
    limits,
    pack_of(pack),
    Weights.new(rhythm, start),
  )
}

// Compares the burstiness of the cells with that of the pattern's sample, at each scale from one
// total down to one cell. Closed cells are left out of both. The list is empty if there are no
// totals.
pub fn Detail.comparison(self) -> List<Comparison> {
  claim result.is_empty() == (@totals.width == 0)
  claim if result.first() is some(coarsest) {
    coarsest.height == @parts.top(1) and any column in 0..@totals.width {
      coarsest.width == @parts.left(column + 1) - @parts.left(column)
    }
  }

  claim halves_each_time(result) and ends_at_one_cell(result)
  claim every scale in result { scale.is_of(@cells, @limits, @pattern.sample?.value) }
  claim terminates

  tile = @parts.typical_block() else return []
  compare(@cells, @limits, @pattern.sample?.value, tile)
}
