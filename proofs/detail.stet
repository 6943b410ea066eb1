// The rules for a whole detail, as `split` and `refine` claim them.

part of detail

import ../block { one_row_is_a_slice, value_at }
import ../burstiness { level_cells_measure_level }

// Whether the detail has these totals and limits, in blocks of the size that `parts` asks for, with
// no cell negative or above its limit.
internal spec fn Detail.is_split_of(self, totals: Grid, parts: Parts, limits: Limits) -> Bool {
  identical(@totals, totals)
    and identical(@limits, limits)
    and @layout.follows(parts, totals.height(), totals.width)
    and every row in 0..@cells.height() {
      every column in 0..@cells.width {
        0 <= value_at(@cells.rows, row, column) <= limits.at(row, column)
      }
    }
}

// Whether each split of each total has filled any side that can't hold its fair share.
internal spec fn Detail.fills_short_sides(
  self,
  limits: Limits,
  weights: Weights,
  pack: Pack,
) -> Bool {
  limits.for_cells(@cells.height(), @cells.width) returns cell_limits
    and every row in 0..@totals.height() {
      every column in 0..@totals.width {
        Tiers.new(cell_limits, weights)
          .fills_short_sides(@cells.rows, @layout.block(row, column), pack)
      }
    }
}

// Whether each total has nothing in its cells of weight 0, or else has filled all its others.
internal spec fn Detail.spares_zero_weights(self, limits: Limits, weights: Weights) -> Bool {
  every row in 0..@totals.height() {
    every column in 0..@totals.width {
      block = @layout.block(row, column)
      (every r in block.top..block.bottom {
        every c in block.left..block.right {
          if weights.at(r, c) == 0 { value_at(@cells.rows, r, c) == 0 }
        }
      })
        or every r in block.top..block.bottom {
          every c in block.left..block.right {
            if weights.at(r, c) > 0 { value_at(@cells.rows, r, c) == limits.at(r, c) }
          }
        }
    }
  }
}

// Whether each total is in whole packs, except for one cell that also has what's left over. That's
// asked of a total that fits its cells with a weight above 0 that way, and of one whose limits are
// each whole packs or no less than it.
internal spec fn Detail.keeps_packs_whole(
  self,
  limits: Limits,
  weights: Weights,
  pack: Pack,
) -> Bool {
  limits.for_cells(@cells.height(), @cells.width) returns cell_limits
    and every row in 0..@totals.height() {
      every column in 0..@totals.width {
        (block, total) = (@layout.block(row, column), @totals.rows[row][column])
        Tiers.new(cell_limits, weights).keeps_packs_whole(@cells.rows, block, total, pack)
      }
    }
}

// Restates the main rule for a series with plain slices, so that it doesn't rest on `sum_in` or on
// the Layout being right.
pub proof fn hours_add_up_to_their_day(
  detail: Detail,
  days: Grid,
  hours: Int,
  limits: Limits,
  day: Int,
) {
  require detail.is_split_of(days, :each(hours), limits)
  require days.height() == 1 and 0 <= day < days.width
  claim detail.cells.rows[0].size == days.width * hours
  claim detail.cells.rows[0][day * hours..(day + 1) * hours].sum() == days.rows[0][day]

  prove every at in 0..=days.width { detail.layout.columns.edges[at] == at * hours }

  one_row_is_a_slice(detail.cells.rows, 0, day * hours, (day + 1) * hours)
}

// Detail that's level over its open cells shows no burstiness, wherever its closed cells lie. A
// scale counts as empty only if none of its windows has an open cell.
pub proof fn level_detail_is_not_bursty(detail: Detail, level: Int, scale: Comparison) {
  require 1 <= level <= Int.max_value() and every row in 0..detail.cells.height() {
    every column in 0..detail.cells.width {
      if detail.limits.at(row, column) > 0 { value_at(detail.cells.rows, row, column) == level }
    }
  }

  require scale.is_of(detail.cells, detail.limits, detail.pattern.sample?.value)
  claim scale.detail.variation == 0.0 and scale.detail.peak == 1.0
  claim scale.detail.empty_fraction == 0.0 or scale.has_no_window(detail.cells, detail.limits)

  level_cells_measure_level(detail.cells, detail.limits, level, scale.height, scale.width)
}
