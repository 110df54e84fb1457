type Positive = Int where 1 <= it <= 1_000_000

test "a sum is in lowest terms" (a: i32, b: Positive, c: i32, d: Positive) {
  expect Fraction(a, b).plus(Fraction(c, d)) == Fraction(a * d + c * b, b * d)
}

test "a sum by halves equals a running total" (parts: List<(i32, Positive)>) {
  terms = parts.map(((numerator, denominator)) => Fraction(numerator, denominator))
  var total = Fraction(0)
  for term in terms { total = total.plus(term) }
  expect Fraction.sum(terms) == total
}

expect Fraction(-14, 6).exact_text() == "-7/3"
expect Fraction(14, 2).exact_text() == "7"
expect Fraction(1, 6).plus(Fraction(-1, 6)).exact_text() == "0"
expect Fraction(6, 2).is_at_least(3) and not Fraction(8, 3).is_at_least(3)

expect [Fraction(100), Fraction(-1, 2), Fraction(2, 3), Fraction(-1, 3000)].map(
  n => n.decimal_text()
) == ["100", "-0.5", "0.667", "0"]

expect Fraction(1, 8).has_exact_decimal_text() and not Fraction(1, 16).has_exact_decimal_text()

test "a quotient is in lowest terms" (numerator: i32, denominator: u8, divisor: u8) {
  (first, second) = (Int(denominator) + 1, Int(divisor) + 1)
  expect Fraction(numerator, first).over(second) == Fraction(numerator, first * second)
}
