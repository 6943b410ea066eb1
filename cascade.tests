fn divided(amount: Int, limits: List<List<Int>>, seed: u64) -> List<List<Int>> {
  grid = Grid.new(limits)
  var cells = List.filled(grid.height(), List.filled(grid.width, 0))
  whole = Block { top: 0, bottom: grid.height(), left: 0, right: grid.width }
  divide_total(edit cells, whole, amount, Terms.even(grid), Pattern.guess(0.2, 0.4), 1, seed)
  cells
}

test "a total that takes all of the room fills each cell to its limit" (seed: u64) {
  limits: List<List<Int>> = [[1, 0, 7], [4, 2, 0]]
  expect divided(14, limits, seed) == limits
}

test "closed cells get nothing" (seed: u64) {
  expect divided(9, [[0, 0, 0, 100, 0]], seed) == [[0, 0, 0, 9, 0]]
}

test "the largest total is kept exactly" (seed: u64) {
  most = Int.max_value()
  expect divided(most, List.filled(3, List.filled(5, most)), seed).sum(row => row.sum()) == most
}

test "no open hour is favored" {
  (opens, closes) = each((0, 24), (9, 17))
  amount = each(5, 1000)
  limits = List.filled_by(24, hour => if opens <= hour < closes { amount } else { 0 })
  days = List.filled_by(20_000, day => divided(amount, [limits], u64(day))[0])
  fair = F64(days.size * amount) / F64(closes - opens)
  for hour in opens..closes {
    expect (F64(days.sum(day => day[hour])) / fair - 1.0).abs() < 0.07
  }
}

test "dividing further leaves the coarser values as they were" (amount: u32, seed: u64) {
  quarters = divided(amount, [List.filled(4, Int(amount))], seed)[0]
  hours = divided(amount, [List.filled(24, Int(amount))], seed)[0]
  expect hours.chunks(6).map(chunk => chunk.sum()) == quarters
}
