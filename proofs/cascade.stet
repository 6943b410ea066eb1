// What has to be so before a block is divided.

part of cascade

import ../grid { Grid }
import ./rules/open_sum { open_value }

// Whether the cells match the limits, and the block's open ones are empty and can hold the amount.
spec fn is_ready_for(amount: Int, cells: [List<Int>], block: Block, limits: Grid) -> Bool {
  is_table(cells, limits.height(), limits.width)
    and 0 <= amount <= sum_in(limits.rows, block)
    and every row: Int, column: Int {
      if block.has(row, column) { open_value(cells, limits.rows, row, column) == 0 }
    }
}
