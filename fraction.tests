expect "{Fraction(95, 3)}" == "95/3"
expect "{Fraction(120, 3)}" == "40"
expect "{Fraction(0, 7)}" == "0"
expect Fraction(1, 4).to_float() == 0.25

type Small = Int where 0 <= it <= 1000

test "sums and comparisons agree with those of whole numbers" (
  a: Small,
  b: Small,
  c: Small,
  d: Small,
) {
  left = Fraction(a, b + 1)
  right = Fraction(c, d + 1)
  expect left.add(right) == Fraction(a * (d + 1) + c * (b + 1), (b + 1) * (d + 1))
  expect left.compare(right) == (a * (d + 1) - c * (b + 1)).sign()
  expect (left == right) == (left.compare(right) == 0)
}

test "a sum outgrows an Int and stays exact" {
  var sum = Fraction(0)
  for size in 1..=50 { sum = sum.add(Fraction(1, size)) }
  expect "{sum}" == "13943237577224054960759/3099044504245996706400"
}
