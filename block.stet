// Rectangles of cells, and their sums.

part proofs/block

// The rows top..bottom of the columns left..right. The defaults are the one row of a series.
pub data Block { top: Int = 0, bottom: Int = 1, left: Int, right: Int }

// No memory can hold a grid with more cells than this.
internal const most_cells = 1 << 48

// The sum of a block is wide, since each of its cells may be as large as an Int.
internal type Sum = i128 where 0 <= it <= most_cells * Int.max_value()

internal fn Block.has(self, row: Int, column: Int) -> Bool {
  @top <= row < @bottom and @left <= column < @right
}

// Whether the block has at least one cell, and none outside a grid of this size.
internal fn Block.is_within(self, height: Int, width: Int) -> Bool {
  0 <= @top < @bottom <= height and 0 <= @left < @right <= width
}

// Cuts the longer side in two, or returns none for a single cell. If that side's length is odd, the
// second half is the larger.
internal fn Block.halves(self) -> (Block, Block)? {
  require 0 <= @top < @bottom and 0 <= @left < @right
  claim if result is some((first, second)) {
    0 <= first.depth() < @depth() and 0 <= second.depth() < @depth()
  }

  // Other claims speak of a block's splits, so they rest on these.
  claim (result is none) == (@bottom - @top == 1 and @right - @left == 1)
  claim if result is some((first, second)) { @is_cut_into(first, second) }

  height = @bottom - @top
  width = @right - @left
  if height > width {
    @cut_at_row(@top + height / 2)
  } else if width > 1 {
    @cut_at_column(@left + width / 2)
  } else {
    none
  }
}

internal fn Block.cut_at_row(self, row: Int) -> (Block, Block) {
  (Block { ..self, bottom: row }, Block { ..self, top: row })
}

internal fn Block.cut_at_column(self, column: Int) -> (Block, Block) {
  (Block { ..self, right: column }, Block { ..self, left: column })
}

// The most times that the block can be halved.
internal fn Block.depth(self) -> Int {
  require 0 <= @top < @bottom and 0 <= @left < @right
  claim 0 <= result <= 126

  (@bottom - @top - 1).bit_width() + (@right - @left - 1).bit_width()
}

internal fn Block.sum(self, rows: [List<Int>]) -> Sum {
  proved require @is_inside(rows)
  claim result == sum_in(rows, self)

  var sum: i128 = 0
  for row in @top..@bottom {
    for column in @left..@right {
      invariant 0 <= sum <= ((row - @top) * (@right - @left) + column - @left) * Int.max_value()

      sum += rows[row][column]
    }
  }

  sum
}

internal fn Block.count_above_zero(self, rows: [List<Int>]) -> Size {
  proved require @is_inside(rows)
  claim result == above_zero_in(rows, self) and result <= most_cells

  var count = 0
  for row in @top..@bottom {
    invariant 0 <= count <= (row - @top) * (@right - @left)

    count += rows[row][@left..@right].count(value => value > 0)
  }

  count
}
