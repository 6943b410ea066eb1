test "a guess is made of fractions" {
  bad = each(-0.1, 1.1, 0.0 / 0.0)
  expect Pattern.guess(bad, 0.5) fails :not_a_fraction
  expect Pattern.guess(0.5, bad) fails :not_a_fraction
}
