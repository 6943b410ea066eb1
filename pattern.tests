test "a guess is made of fractions" {
  bad = each(-0.1, 1.1, 0.0 / 0.0)
  expect Pattern.guess(empty_chance: bad) fails :not_a_fraction
  expect Pattern.guess(lopsidedness: bad) fails :not_a_fraction
}
