// Greatest common divisors, with the facts that make a fraction's lowest terms unique. The
// library's own `Nat.gcd` isn't proved.
import big { Nat }

pub spec fn gcd(a: Int, b: Int) -> Int {
  decreases max(b, 0)
  claim if a >= 0 and b >= 0 and a + b > 0 { result > 0 }

  if b <= 0 or a < 0 { a } else { gcd(b, a % b) }
}

pub fn greatest_common(first: Nat, second: Nat) -> Nat {
  claim result.value() == gcd(first.value(), second.value())

  var a = copy first, b = copy second
  loop {
    division = a.div_rem(b) else return a
    a = replace(edit b, division.remainder)
  }
}

pub proof fn gcd_of_multiples(a: Int, b: Int, factor: Int) {
  require a >= 0, b >= 0, factor > 0
  decreases b

  claim gcd(a * factor, b * factor) == gcd(a, b) * factor

  if b > 0 { gcd_of_multiples(b, a % b, factor) }
}

pub proof fn gcd_divides(a: Int, b: Int) {
  require a >= 0, b >= 0, a + b > 0
  decreases b

  claim a == (a / gcd(a, b)) * gcd(a, b) and b == (b / gcd(a, b)) * gcd(a, b)

  if b > 0 {
    gcd_divides(b, a % b)
    common = gcd(a, b)
    quotient = (a / b) * (b / common) + (a % b) / common
    prove a == quotient * common
  }
}

// If a/b and c/d are equal and both in their lowest terms, they're the same two numbers.
pub proof fn lowest_terms_are_unique(a: Int, b: Int, c: Int, d: Int) {
  require a >= 0, b > 0, c >= 0, d > 0
  require gcd(a, b) == 1, gcd(c, d) == 1, a * d == c * b

  claim a == c and b == d

  gcd_of_multiples(a, b, d)
  gcd_of_multiples(c, d, b)
}
