// Facts about divisors, for the proofs of the size rule and the lattice.

pub proof fn is_multiple(n: Int, d: Int, times: Int) {
  require d > 0, n == d * times
  claim n % d == 0 and n / d == times
}

// If d divides side * n, then what's left of d without its common factor with n divides the side.
pub proof fn divides_product(d: Int, n: Int, side: Int) {
  require 0 < d < 1 << 31, -(1 << 31) < n < 1 << 31, 0 < side < 1 << 31
  claim (side * n % d == 0) == (side % (d / d.gcd(n)) == 0)

  common = d.gcd(n)
  rest = d / common

  if side * n % d == 0 {
    (a, b) = bezout(d, n)
    is_combination(d, n)
    times = side * n / d
    prove side * n == d * times
    prove common * side == common * (rest * (a * side + b * times))
  }
}

// The common multiples of a and b are the multiples of their least one.
pub proof fn common_multiple(a: Int, b: Int, n: Int) {
  require 0 < a < 1 << 31, 0 < b < 1 << 31, 0 < n < 1 << 31
  claim a / a.gcd(b) * b > 0
  claim (n % a == 0 and n % b == 0) == (n % (a / a.gcd(b) * b) == 0)

  rest = a / a.gcd(b)
  if n % b == 0 { divides_product(a, b, n / b) }

  if n % (rest * b) == 0 {
    times = n / (rest * b)
    is_multiple(n / b, rest, times)
  }
}

// Euclid's algorithm: it returns two factors with which a and b add up to a divisor of both.
pub spec fn bezout(a: Int, b: Int) -> (Int, Int) {
  decreases b.abs()

  if b == 0 {
    return (if a < 0 { -1 } else { 1 }, 0)
  }

  (x, y) = bezout(b, a % b)
  (y, x - a / b * y)
}

spec fn euclid(a: Int, b: Int) -> Int {
  decreases b.abs()

  if b == 0 { a.abs() } else { euclid(b, a % b) }
}

proof fn euclid_divides(a: Int, b: Int) {
  require a != 0 or b != 0
  claim euclid(a, b) > 0 and a % euclid(a, b) == 0 and b % euclid(a, b) == 0
  claim euclid(a, b) == bezout(a, b).0 * a + bezout(a, b).1 * b
  decreases b.abs()

  if b != 0 { euclid_divides(b, a % b) }
}

pub proof fn is_combination(a: Int, b: Int) {
  require 0 < a < 1 << 31, -(1 << 31) < b < 1 << 31
  claim a.gcd(b) == bezout(a, b).0 * a + bezout(a, b).1 * b

  euclid_divides(a, b)
  (d, common) = (euclid(a, b), a.gcd(b))
  is_multiple(d, common, bezout(a, b).0 * (a / common) + bezout(a, b).1 * (b / common))
}
