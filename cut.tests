fn cut_of(limits: List<List<Int>>) -> (Block, Block)? {
  (first, second) = try cut(Block { bottom: limits.size, left: 0, right: limits[0].size }, limits)
  (first.block, second.block)
}

fn cut_hour(opens: Int, closes: Int) -> Int? {
  cut_of([List.filled_by(24, hour => if opens <= hour < closes { 5 } else { 0 })])?.1.left
}

test "a day is cut at noon, unless that leaves one side over twice the other's open hours" {
  expect [cut_hour(0, 24), cut_hour(9, 17), cut_hour(8, 20), cut_hour(13, 20)].all(at => at == 12)
  expect cut_hour(11, 19) == 15 and cut_hour(8, 21) == 14 and cut_hour(1, 13) == 7
}

test "a map is cut across its shorter side if that's the most even" {
  expect cut_of([[1, 0, 0, 1], [1, 0, 0, 0], [1, 0, 0, 0]])
    == (Block { bottom: 1, left: 0, right: 4 }, Block { top: 1, bottom: 3, left: 0, right: 4 })
}

test "no cut through a cross is even, so the halving is as good as any" {
  expect cut_of([[0, 1, 0], [1, 1, 1], [0, 1, 0]])
    == (Block { bottom: 3, left: 0, right: 1 }, Block { bottom: 3, left: 1, right: 3 })
}
