import random

expect "{Fraction(95, 3)}" == "95/3"
expect "{Fraction(120, 3)}" == "40"
expect "{Fraction(0, 7)}" == "0"
expect Fraction(1, 4).to_float() == 0.25

type Small = Int where 0 <= it <= 1000

test "sums and comparisons agree with those of whole numbers" (
  a: Small,
  b: Small,
  c: Small,
  d: Small,
) {
  left = Fraction(a, b + 1)
  right = Fraction(c, d + 1)
  expect left.add(right) == Fraction(a * (d + 1) + c * (b + 1), (b + 1) * (d + 1))
  expect left.compare(right) == (a * (d + 1) - c * (b + 1)).sign()
  expect (left == right) == (left.compare(right) == 0)
}

test "a sum outgrows an Int and stays exact" {
  var sum = Fraction(0)
  for size in 1..=50 { sum = sum.add(Fraction(1, size)) }
  expect "{sum}" == "13943237577224054960759/3099044504245996706400"
}

fn power(base: u64, exponent: Size) -> Nat { Nat.from_u64(base).pow(exponent) }

fn plus_one(number: Nat) -> Nat { number.add(Nat.from_u64(1)) }

fn plain_gcd(take a: Nat, take b: Nat) -> Nat {
  while a.div_rem(b) is some(division) { a = replace(edit b, division.remainder) }
  a
}

// A number of 1 to 80 random bytes, since generated ones lean toward zeros.
fn long_number(edit rng: random.Rng) -> Nat {
  size = 1 + rng.below(80)
  plus_one(Nat.from_bytes(rng.bytes(size)))
}

test "a long fraction is in lowest terms, so it's equal however it was made" (seed: u64) {
  var rng = random.new(seed)
  (top, bottom, factor) = (long_number(edit rng), long_number(edit rng), long_number(edit rng))
  amount = reduced(top.mul(factor), bottom.mul(factor))
  expect plain_gcd(amount.numerator, amount.denominator) == Nat.from_u64(1)
  expect amount == reduced(top, bottom) and amount.compare(reduced(top, bottom)) == 0
  expect amount.add(reduced(factor, bottom)) == reduced(top.add(factor), bottom)
}

test "long fractions that differ by a hair are told apart" (seed: u64) {
  var rng = random.new(seed)
  less = reduced(long_number(edit rng), long_number(edit rng))
  more = less.add(reduced(Nat.from_u64(1), power(3, 2000)))
  expect less.compare(more) == -1 and more.compare(less) == 1 and less != more
}

// The exact value of a float that's between 2^-900 and 2^900.
fn exactly(float: F64) -> Fraction {
  significand = (float.bits() & ((1 << 52) - 1)) | (1 << 52)
  reduced(Nat.from_u64(significand).shl(Size(float.bits() >> 52)), power(2, 1023 + 52))
}

test "a long fraction's float is the nearest one" (seed: u64) {
  var rng = random.new(seed)
  amount = reduced(long_number(edit rng), long_number(edit rng))
  float = amount.to_float() else panic("80 bytes fit in a float")

  // The amount is between the midpoints on either side of its float.
  twice = amount.add(amount)
  expect exactly(float).add(exactly(float.nextafter(0.0))).compare(twice) <= 0
  expect exactly(float).add(exactly(float.nextafter(F64.infinity()))).compare(twice) >= 0
}

test "an amount has a float unless it's too large itself, however long its parts are" {
  huge = power(10, 400)
  expect reduced(plus_one(huge), huge.mul(Nat.from_u64(3))).to_float() == 1.0 / 3.0
  expect reduced(Nat.from_u64(1), huge).to_float() == 0.0
  expect reduced(huge, Nat.from_u64(3)).to_float() is none
}
