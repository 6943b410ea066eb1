// What the terms have to say about each cell, and what a block weighs.

part of terms

import ../block { sum_in }

internal spec fn Terms.is_even(self) -> Bool { @weights is none }

internal spec fn Terms.weight_in(self, block: Block) -> Int {
  if @weights is some(grid) { sum_in(grid.rows, block) } else { above_zero_in(@limits.rows, block) }
}

// Whether the cells have these limits and weights, except that those of weight 0 are closed.
internal spec fn Terms.is_of(self, limits: Grid, weights: Weights) -> Bool {
  @limits.height() == limits.height()
    and @limits.width == limits.width
    and (@weights is none) == (weights is :even)
    and every row in 0..limits.height() {
      every column in 0..limits.width {
        (limit, weight) = (value_at(limits.rows, row, column), weights.at(row, column))
        value_at(@limits.rows, row, column) == (if weight > 0 { limit } else { 0 })
          and if @weights is some(grid) and limit > 0 { value_at(grid.rows, row, column) == weight }
      }
    }
}
