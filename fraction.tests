test "a fraction is kept in lowest terms" {
  expect Fraction(14, 6) == Fraction { numerator: 7, denominator: 3 }
  expect Fraction(0, 5) == Fraction { numerator: 0, denominator: 1 }
}

test "a fraction can be displayed" {
  expect "{Fraction(14, 6)} {Fraction(6, 3)} {Fraction(0, 9)}" == "7/3 2 0"
  expect Fraction(3, 2).to_float() == 1.5
}

test "fractions that floats can't tell apart are compared exactly" {
  most = Int.max_value()
  lower = Fraction(most - 2, most - 1)
  higher = Fraction(most - 1, most)
  expect lower.to_float() == higher.to_float()
  expect lower.is_below(higher) and not higher.is_below(lower) and not lower.is_below(lower)
}
