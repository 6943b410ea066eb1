// Works out which fine cells belong to each total.

part proofs/layout

import ./block { Block, most_cells }
import ./grid { is_grid_size }
import ./problem { Problem }

// How many fine cells each total is divided into.
pub type Parts =
  // This many in a row, as for the 24 hours of a day.
  | each(Int)
  // A number for each column of totals, as for the hours of months that differ in length.
  | lengths(List<Int>)
  // This many rows and columns, as for a map.
  | tiles(Int, Int)

internal fn Parts.height(self) -> Int {
  match self {
    :each(_) | :lengths(_) => 1
    :tiles(height, _) => height
  }
}

// The width of the totals in this column.
internal fn Parts.width(self, column: Int) -> Int {
  proved require if self is :lengths(widths) { 0 <= column < widths.size }

  match self {
    :each(width) | :tiles(_, width) => width
    :lengths(widths) => widths[column]
  }
}

// The same, but lengths that run out start again from the first.
internal fn Parts.repeating_width(self, column: Int) -> Int {
  proved require @all_have_cells() and column >= 0
  claim result >= 1

  @width(if self is :lengths(widths) { column % widths.size } else { column })
}

// Whether there's a size for a total, and every size has at least one cell.
internal fn Parts.all_have_cells(self) -> Bool {
  match self {
    :each(width) => width >= 1
    :lengths(widths) => not widths.is_empty() and widths.all(width => width >= 1)
    :tiles(height, width) => height >= 1 and width >= 1
  }
}

// The block of a typical total, in the top left corner. If the lengths differ, it has their median.
// It's none unless there's a total, and each has a part.
internal fn Parts.typical_block(self) -> Block? {
  claim if result is some(tile) {
    tile.top == 0 and tile.left == 0 and tile.bottom > 0 and tile.right > 0
  }

  claim match self {
    :each(width) => if width >= 1 {
      result == Block { left: 0, right: width }
    } else {
      result is none
    }
    :tiles(height, width) => if height >= 1 and width >= 1 {
      result == Block { bottom: height, left: 0, right: width }
    } else {
      result is none
    }
    :lengths(lengths) => if result is some(tile) {
      tile.bottom == 1 and lengths.has(tile.right)
    } else {
      lengths.is_empty() or any length in lengths { length < 1 }
    }
  }

  if not @all_have_cells() { return none }
  widths: List<Int> = if self is :lengths(lengths) { lengths.sorted() } else { [@width(0)] }
  Block { top: 0, bottom: @height(), left: 0, right: widths[widths.size / 2] }
}

// A line of cells that's cut into spans. Span i is edges[i]..edges[i + 1].
internal type Axis { internal readonly edges: List<Int> }
  claim @edges.size >= 1 and @edges[0] == 0
  claim every j in 0..@edges.size {
    every i in 0..j { @edges[i] < @edges[j] }
  }

fn Axis.new(lengths: [Int]) -> Axis fails Problem {
  claim succeeds == ((every length in lengths { length >= 1 }) and lengths.sum() <= Int.max_value())
  claim if succeeds {
    every i in 0..=lengths.size { result.edges.get(i) == lengths[..i].sum() }
  }

  claim if succeeds {
    result.spans() == lengths.size
      and every i in 0..lengths.size { result.edges[i + 1] == result.edges[i] + lengths[i] }
  }

  var edges: List<Int> = [0]
  for at, length in lengths {
    if length < 1 { fail :no_parts }
    edges.push(edges[at].checked_add(length) else fail :too_many_cells)
  }

  prove edges[lengths.size] == lengths.sum()
  Axis { edges }
}

internal fn Axis.spans(self) -> Int { @edges.size - 1 }
internal fn Axis.cells(self) -> Int { @edges[@edges.size - 1] }

// The totals' blocks lie side by side, and cover the fine grid with no gap or overlap.
internal data Layout { rows: Axis, columns: Axis }

// Lays out a grid of totals that has this height and width.
internal fn Layout.new(parts: Parts, height: Size, width: Size) -> Layout fails Problem {
  proved require is_grid_size(height, width)
  claim succeeds == parts.suits(height, width) and not fails :no_room(_)
  claim if succeeds { result.follows(parts, height, width) }

  if parts is :lengths(lengths) and lengths.size != width {
    fail :wrong_length_count(lengths.size, width)
  }

  heights = List.filled(height, parts.height())
  widths = List.filled_by(width, column => parts.width(column))
  prove every column in 0..=width { widths[..column].sum() == parts.left(column) }
  prove heights.sum() == parts.top(height) and widths.sum() == parts.left(width)
  prove if height > 0 { heights[0] == parts.height() }
  rows = Axis.new(heights)
  columns = Axis.new(widths)

  // A row takes memory even if it has no cells.
  if i128(rows.cells()) * max(columns.cells(), 1) > most_cells { fail :too_many_cells }
  Layout { rows, columns }
}

// The fine cells of the total in this row and column.
internal fn Layout.block(self, row: Int, column: Int) -> Block {
  require 0 <= row < @rows.spans() and 0 <= column < @columns.spans()

  Block {
    top: @rows.edges[row],
    bottom: @rows.edges[row + 1],
    left: @columns.edges[column],
    right: @columns.edges[column + 1],
  }
}
