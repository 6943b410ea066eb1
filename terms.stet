// The terms on which some cells share an amount: what each may hold, and what it weighs.

part proofs/terms

import ./block { Block, above_zero_in, bounded_cells_add_up, most_cells, value_at }
import ./grid { Grid }
import ./rhythm { Weights, most_weight }

// The sum of the weights of a block's open cells.
internal type Weight = Int where 0 <= it <= most_cells * most_weight

// An open cell weighs at least 1, and a closed one nothing. With no `weights`, it's exactly 1.
internal type Terms { internal readonly limits: Grid, weights: Grid? }
  claim if @weights is some(grid) {
    grid.height() == @limits.height()
      and grid.width == @limits.width
      and every row: Int, column: Int {
        value_at(grid.rows, row, column) <= most_weight
          and (value_at(grid.rows, row, column) > 0) == (value_at(@limits.rows, row, column) > 0)
      }
  }

internal fn Terms.even(take limits: Grid) -> Terms { Terms { limits, weights: none } }

// Cells of weight 0 count as closed.
internal fn Terms.new(take limits: Grid, weights: Weights) -> Terms {
  claim result.is_of(old limits, weights)

  if weights is :even { return Terms.even(limits) }
  (height, width) = (limits.height(), limits.width)
  open_weights = List.filled_by(height, row => {
    List.filled_by(width, column => if limits.rows[row][column] > 0 {
      weights.at(row, column)
    } else {
      0
    })
  })

  open_limits = List.filled_by(height, row => {
    List.filled_by(width, column => if open_weights[row][column] > 0 {
      limits.rows[row][column]
    } else {
      0
    })
  })

  Terms { limits: Grid.of_table(open_limits, width), weights: Grid.of_table(open_weights, width) }
}

// The weight of a block that has this many open cells.
internal fn Terms.weight(self, block: Block, open_cells: Size) -> Weight {
  proved require block.is_within(@limits.height(), @limits.width)
  proved require open_cells == above_zero_in(@limits.rows, block) and open_cells <= most_cells
  claim result == @weight_in(block) and open_cells <= result <= open_cells * most_weight

  grid = @weights else return open_cells
  proof bounded_cells_add_up(grid.rows, block)
  Int(block.sum(grid.rows))
}
