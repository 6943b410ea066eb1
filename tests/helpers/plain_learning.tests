// A slow, plain version of learning, and of finding the splits that a new one is drawn from. It
// follows NOTES.md, and shares no code with the package. pattern.tests compares the two.

pub data PlainSplit {
  open_cells: Int,
  amount: Int,
  due: F64,
  weights: (Int, Int),
  lopsidedness: F64?,
}

pub data Cell { value: Int, weight: Int }

// A closed cell is none, and so is one of weight 0.
pub type Cells = List<List<Cell?>>

fn cut_out(cells: Cells, top: Int, left: Int, height: Int, width: Int) -> Cells {
  cells[top..].first_items(height).map(row => copy row[left..].first_items(width))
}

fn open_values(cells: Cells) -> List<Int> {
  cells.flat_map(row => row.filter_map(cell => cell?.value))
}

fn open_weight(cells: Cells) -> Int { cells.sum(row => row.sum(cell => cell?.weight else 0)) }

fn on_smaller_side(sides: (Cells, Cells)) -> Int {
  min(open_values(sides.0).size, open_values(sides.1).size)
}

fn plain_sides(cells: Cells) -> (Cells, Cells) {
  (height, width) = (cells.size, cells[0].size)
  by_columns = List.filled_by(width - 1, at => {
    (cut_out(cells, 0, 0, height, at + 1), cut_out(cells, 0, at + 1, height, width))
  })

  by_rows = List.filled_by(height - 1, at => {
    (cut_out(cells, 0, 0, at + 1, width), cut_out(cells, at + 1, 0, height, width))
  })

  halves = if height > width { by_rows[height / 2 - 1] } else { by_columns[width / 2 - 1] }
  if not (0 < 3 * on_smaller_side(halves) < open_values(cells).size) { return halves }
  (by_columns + by_rows).sorted_by(sides => -on_smaller_side(sides))[0]
}

fn plain_splits(cells: Cells, total: Cells) -> List<PlainSplit> {
  if cells.size * cells[0].size == 1 { return [] }
  (first, second) = plain_sides(cells)
  var splits = plain_splits(first, total) + plain_splits(second, total)
  (a, b, both) = (open_values(first), open_values(second), open_values(cells))
  if a.is_empty() or b.is_empty() or both.sum() <= 1 { return splits }

  is_first_short = a.sum() * open_weight(second) < b.sum() * open_weight(first)
  (loser, weight) = if is_first_short { (a, open_weight(first)) } else { (b, open_weight(second)) }
  given_up = 1.0 - F64(loser.sum() * open_weight(cells)) / F64(both.sum() * weight)
  splits.push(PlainSplit {
    open_cells: both.size,
    amount: both.sum(),
    due: F64(open_values(total).sum() * open_weight(cells)) / F64(open_weight(total)),
    lopsidedness: if loser.sum() > 0 { given_up } else { none },
    weights: (open_weight(first), open_weight(second)),
  })

  splits
}

pub fn doublings_to_reach(cells: Int) -> Int {
  var doublings = 0
  while (1 << doublings) < cells { doublings += 1 }
  doublings
}

// The splits at each scale, finest first and in order of their amounts.
pub fn plain_scales(cells: Cells, height: Int, widths: [Int]) -> List<List<PlainSplit>> {
  var splits = List<PlainSplit>()
  for top in 0..cells.size by height {
    for start in 0..cells[0].size by widths.sum() {
      for at, width in widths {
        left = start + widths[..at].sum()
        if left < cells[0].size {
          total = cut_out(cells, top, left, height, width)
          splits += plain_splits(total, total)
        }
      }
    }
  }

  splits
    .sorted_by(split => (doublings_to_reach(split.open_cells), split.amount))
    .chunks_by(split => doublings_to_reach(split.open_cells))
    .map(scale => copy scale)
}

fn steps_apart(a: F64, b: F64) -> F64 {
  ((12.0 * a.log2()).round() - (12.0 * b.log2()).round()).abs()
}

// The 30 splits that are nearest, and any that are as near, but none that's over 7 steps away.
fn nearest_alike(splits: [PlainSplit], distance: fn(PlainSplit) -> F64) -> List<PlainSplit> {
  alike = splits.filter(split => distance(split) <= 7.0).sorted_by(split => distance(split))
  thirtieth = alike.get(29) else return alike
  alike.filter(split => distance(split) <= distance(thirtieth))
}

// Doubles the lighter weight until that would leave it further from the heavier.
fn plain_tilt(weights: (Int, Int)) -> Int {
  var lighter = min(weights.0, weights.1), doublings = 0
  while 2 * lighter * lighter < max(weights.0, weights.1).pow(2) {
    lighter *= 2
    doublings += 1
  }

  doublings
}

// The splits that have the tilt of the nearest one. A tie goes to the lesser tilt.
fn of_nearest_tilt(splits: [PlainSplit], distance: fn(PlainSplit) -> F64) -> List<PlainSplit> {
  nearest = splits.sorted_by(split => (distance(split), plain_tilt(split.weights)))[0]
  splits.filter(split => plain_tilt(split.weights) == plain_tilt(nearest.weights))
}

pub fn plain_neighbors(
  splits: [PlainSplit],
  weights: (Int, Int),
  amount: F64,
  due: F64?,
) -> List<PlainSplit> {
  if due is some(known) {
    alike = nearest_alike(of_nearest_tilt(splits, split => tilts_apart(split, weights)), split => {
      max(steps_apart(F64(split.amount), amount), steps_apart(split.due, known))
    })

    if not alike.is_empty() { return alike }
  }

  others = of_nearest_tilt(
    splits,
    split => 12.0 * tilts_apart(split, weights) + steps_apart(F64(split.amount), amount),
  )
  nearest =
    F64(others.sorted_by(split => (steps_apart(F64(split.amount), amount), split.amount))[0].amount)
  stand_in = if steps_apart(nearest, amount) <= 7.0 { amount } else { nearest }
  nearest_alike(others, split => steps_apart(F64(split.amount), stand_in))
}

fn tilts_apart(split: PlainSplit, weights: (Int, Int)) -> F64 {
  F64((plain_tilt(split.weights) - plain_tilt(weights)).abs())
}

pub fn plain_empty_fraction(splits: [PlainSplit]) -> F64 {
  F64(splits.count(split => split.lopsidedness is none)) / F64(splits.size)
}
