// Why an amount has just one form in lowest terms. It serves `==` on a `Fraction`.

pub spec fn gcd(a: Int, b: Int) -> Int {
  decreases max(b, 0)

  if b <= 0 { a } else { gcd(b, a % b) }
}

pub proof fn gcd_scales(a: Int, b: Int, factor: Int) {
  require a >= 0, b >= 0, factor > 0
  decreases b
  claim gcd(a * factor, b * factor) == gcd(a, b) * factor

  if b > 0 { gcd_scales(b, a % b, factor) }
}

// The two fractions are a/b and c/d.
pub proof fn lowest_terms_are_unique(a: Int, b: Int, c: Int, d: Int) {
  require a >= 0, b > 0, c >= 0, d > 0
  claim if gcd(a, b) == 1 and gcd(c, d) == 1 and a * d == c * b { a == c and b == d }

  gcd_scales(a, b, d)
  gcd_scales(c, d, b)
}
