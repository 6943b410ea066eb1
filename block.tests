test "a block is cut across its longer side" {
  expect Block { left: 2, right: 5 }.halves()
    == (Block { left: 2, right: 3 }, Block { left: 3, right: 5 })

  expect Block { top: 0, bottom: 4, left: 0, right: 2 }.halves()
    == (
      Block { top: 0, bottom: 2, left: 0, right: 2 },
      Block { top: 2, bottom: 4, left: 0, right: 2 },
    )

  expect Block { left: 7, right: 8 }.halves() is none
}

expect Block { top: 1, bottom: 3, left: 1, right: 3 }.sum([[1, 2, 3], [4, 5, 6], [7, 8, 9]]) == 28

test "a sum may be larger than an Int" {
  most = Int.max_value()
  expect Block { left: 0, right: 2 }.sum([[most, most]]) == 2 * i128(most)
}
