// Exact amounts. A share adds up parts of many different sizes, so its denominator outgrows an Int
// with only some forty members.
import big { Nat }
import ./proofs/lowest_terms

// An amount that's 0 or more. It's always in lowest terms, so `==` compares values.
pub type Fraction { pub readonly numerator: Nat, pub readonly denominator: Nat }
  claim @denominator.value() > 0
  claim if is_gcd_right() {
    lowest_terms.gcd(@numerator.value(), @denominator.value()) == 1
  }

Fraction is Equal

// It prints as `40` or `95/3`.
Fraction is Shown {
  fn text(self) -> Text {
    if @denominator.to_u64() == 1 { "{@numerator}" } else { "{@numerator}/{@denominator}" }
  }
}

pub fn Fraction.new(numerator: Int, denominator: Int = 1) -> Fraction {
  require numerator >= 0, denominator > 0
  claim result.equals(numerator, denominator)

  reduced(Nat.from_u64(u64(numerator)), Nat.from_u64(u64(denominator)))
}

pub fn Fraction.add(self, other: Fraction) -> Fraction {
  claim result.equals(
    @scaled_by(other) + other.scaled_by(self),
    @denominator.value() * other.denominator.value(),
  )

  numerator = @numerator.mul(other.denominator).add(other.numerator.mul(@denominator))
  reduced(numerator, @denominator.mul(other.denominator))
}

// Returns -1, 0 or 1, as this amount is less than, equal to or greater than the other.
pub fn Fraction.compare(self, other: Fraction) -> Int {
  spec gap = @scaled_by(other) - other.scaled_by(self)

  claim result == if gap < 0 { -1 } else if gap == 0 { 0 } else { 1 }

  @numerator.mul(other.denominator).compare(other.numerator.mul(@denominator))
}

// Returns the nearest F64, or none if the amount is too large for one.
pub fn Fraction.to_float(self) -> F64? {
  @numerator.to_integer().divide_to_float(@denominator.to_integer())
}

// Returns `amount * part / whole`, whose product may not fit in an Int.
pub fn in_proportion(amount: Int, part: Int, whole: Int) -> Fraction {
  require amount >= 0, part >= 0, whole > 0
  claim result.equals(amount * part, whole)

  reduced(Nat.from_u64(u64(amount)).mul(Nat.from_u64(u64(part))), Nat.from_u64(u64(whole)))
}

pub fn reduced(numerator: Nat, denominator: Nat) -> Fraction {
  require not denominator.is_zero()
  claim result.equals(numerator.value(), denominator.value())

  common = numerator.gcd(denominator)
  top = divided(numerator, common)
  bottom = divided(denominator, common)
  proof lowest_terms.gcd_scales(top.value(), bottom.value(), common.value())
  Fraction { numerator: top, denominator: bottom }
}

// The library's `gcd` isn't proved, so this checks that it divides.
fn divided(number: Nat, divisor: Nat) -> Nat {
  claim result.value() * divisor.value() == number.value()

  division = number.div_rem(divisor) else panic("a greatest common divisor isn't 0")
  if not division.remainder.is_zero() { panic("a greatest common divisor leaves no remainder") }
  division.quotient
}

// Fractions that are `==` are the same amount. The reverse rests on the library's `gcd`.
pub proof fn equality_is_by_amount(one: Fraction, other: Fraction) {
  claim if one == other { one.scaled_by(other) == other.scaled_by(one) }
  claim if is_gcd_right() and one.scaled_by(other) == other.scaled_by(one) { one == other }

  one.numerator.equals_by_value(other.numerator)
  one.denominator.equals_by_value(other.denominator)
  lowest_terms.lowest_terms_are_unique(
    one.numerator.value(),
    one.denominator.value(),
    other.numerator.value(),
    other.denominator.value(),
  )
}

// The claims are written in these terms.

pub spec fn Fraction.equals(self, numerator: Int, denominator: Int) -> Bool {
  @numerator.value() * denominator == numerator * @denominator.value()
}

// The numerator of this amount over the product of both denominators.
spec fn Fraction.scaled_by(self, other: Fraction) -> Int {
  @numerator.value() * other.denominator.value()
}

// The library only tests this.
spec fn is_gcd_right() -> Bool {
  every a: Nat {
    every b: Nat {
      if a.gcd(b) returns common { common.value() == lowest_terms.gcd(a.value(), b.value()) }
    }
  }
}
