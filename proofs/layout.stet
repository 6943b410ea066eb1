// Where the cells of each total have to lie.

part of layout

// The first fine row of this row of totals.
internal spec fn Parts.top(self, row: Int) -> Int {
  if self is :tiles(height, _) { row * height } else { row }
}

// The first fine column of this column of totals.
internal spec fn Parts.left(self, column: Int) -> Int {
  match self {
    :each(width) | :tiles(_, width) => column * width
    :lengths(widths) => widths[..max(min(column, widths.size), 0)].sum()
  }
}

// Whether each total in a grid of this size gets at least one cell, and a memory could hold them
// all.
internal spec fn Parts.suits(self, height: Int, width: Int) -> Bool {
  has_cells = match self {
    :each(columns) => width == 0 or columns >= 1
    :lengths(widths) => widths.size == width and every columns in widths { columns >= 1 }
    :tiles(rows, columns) => (height == 0 or rows >= 1) and (width == 0 or columns >= 1)
  }

  has_cells and @top(height) * max(@left(width), 1) <= most_cells
}

// Whether there's a block for each total, of the size that `parts` asks for.
internal spec fn Layout.follows(self, parts: Parts, height: Int, width: Int) -> Bool {
  @rows.spans() == height
    and @columns.spans() == width
    and (if parts is :lengths(widths) { widths.size == width })
    and (every row in 0..=height { @rows.edges[row] == parts.top(row) })
    and (every column in 0..=width { @columns.edges[column] == parts.left(column) })
    and (every row in 0..height { @rows.edges[row + 1] - @rows.edges[row] == parts.height() })
    and every column in 0..width {
      @columns.edges[column + 1] - @columns.edges[column] == parts.width(column)
    }
}
