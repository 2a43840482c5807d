// Exact numbers of any size. Nothing here rounds, so a third is never 0.333.
import big { Nat }
import system
import unicode
import ./divisors { gcd }

// A fraction in its lowest terms, so that `==` compares values.
pub type Rational { is_negative: Bool, numerator: Nat, denominator: Nat }
  claim @denominator.value() > 0 and gcd(@numerator.value(), @denominator.value()) == 1
  claim not (@is_negative and @numerator.value() == 0)

spec fn Rational.above(self) -> Int {
  if @is_negative { -@numerator.value() } else { @numerator.value() }
}

spec fn Rational.below(self) -> Int { @denominator.value() }

// Whether this is the number `above / below`.
spec fn Rational.is_ratio(self, above: Int, below: Int) -> Bool {
  @above() * below == above * @below()
}

pub proof fn equal_exactly_when_values_are(first: Rational, second: Rational) {
  claim (first == second) == first.is_ratio(second.above(), second.below())

  first.numerator.equals_by_value(second.numerator)
  first.denominator.equals_by_value(second.denominator)
  if first.is_ratio(second.above(), second.below()) {
    divisors.lowest_terms_are_unique(
      first.numerator.value(),
      first.below(),
      second.numerator.value(),
      second.below(),
    )
  }
}

fn quotient(dividend: Nat, divisor: Nat) -> Nat {
  division = dividend.div_rem(divisor) else panic("the divisor isn't zero")
  division.quotient
}

fn reduced(numerator: Nat, denominator: Nat) -> Rational {
  proved require denominator.value() > 0

  claim result.is_ratio(numerator.value(), denominator.value()) and not result.is_negative

  common = divisors.greatest_common(numerator, denominator)
  proof divisors.gcd_divides(numerator.value(), denominator.value())
  proof divisors.gcd_of_multiples(
    numerator.value() / common.value(),
    denominator.value() / common.value(),
    common.value(),
  )
  Rational {
    is_negative: false,
    numerator: quotient(numerator, common),
    denominator: quotient(denominator, common),
  }
}

pub fn fraction(numerator: Int, denominator: Int) -> Rational {
  require numerator >= 0, denominator > 0

  claim result.is_ratio(numerator, denominator)

  reduced(Nat.from_u64(u64(numerator)), Nat.from_u64(u64(denominator)))
}

pub fn whole(number: Int) -> Rational {
  require number >= 0

  fraction(number, 1)
}

pub fn power_of_ten(exponent: Size) -> Rational {
  reduced(Nat.from_u64(10).pow(exponent), Nat.from_u64(1))
}

// The number whose last `places` digits come after the decimal point. It's none if `digits` is
// empty or holds anything else.
pub fn from_digits(digits: Str, places: Size = 0) -> Rational? {
  reduced(try Nat.parse_decimal(digits, system.no_limit), Nat.from_u64(10).pow(places))
}

pub fn Rational.times(self, other: Rational) -> Rational {
  claim result.is_ratio(@above() * other.above(), @below() * other.below())

  product = reduced(@numerator.mul(other.numerator), @denominator.mul(other.denominator))
  if @is_negative == other.is_negative { product } else { product.negated() }
}

// Adds the parts of one written number. Its sign is applied afterward.
pub fn Rational.plus(self, other: Rational) -> Rational {
  require not @is_negative, not other.is_negative

  claim result.is_ratio(
    @above() * other.below() + other.above() * @below(),
    @below() * other.below(),
  )

  reduced(
    @numerator.mul(other.denominator).add(other.numerator.mul(@denominator)),
    @denominator.mul(other.denominator),
  )
}

pub fn Rational.negated(take self) -> Rational {
  Rational { ..self, is_negative: not @is_negative and not @numerator.is_zero() }
}

// Compares sizes, whatever the signs.
pub fn Rational.is_smaller_than(self, other: Rational) -> Bool {
  @numerator.mul(other.denominator).compare(other.numerator.mul(@denominator)) < 0
}

// The number, if it's whole and from `low` to `high`.
pub fn Rational.whole_in(self, low: Size, high: Size) -> Size? {
  if @is_negative or @denominator != Nat.from_u64(1) { return none }
  number = try Size.of(try @numerator.to_u64())
  if low <= number <= high { number } else { none }
}

fn with_commas(digits: Str) -> Text {
  var grouped = ""
  for at, digit in digits.bytes {
    if at > 0 and (digits.size - at) % 3 == 0 { grouped.add(",") }
    grouped.push_char(Char(digit))
  }

  grouped
}

// Writes the number as "1,500.25", or as "2/3" if its decimals would never end.
pub fn Rational.text(self) -> Text {
  sign = if @is_negative { "-" } else { "" }

  // If the decimals end at all, there are fewer of them than the denominator has bits.
  places = @denominator.bit_length()
  scaled = @numerator.mul(Nat.from_u64(10).pow(places))
  division = scaled.div_rem(@denominator) else panic("a denominator isn't zero")
  if not division.remainder.is_zero() { return "{sign}{@numerator}/{@denominator}" }

  digits = division.quotient.decimal().pad_start(places + 1, '0')
  point = digits.size - places
  units = with_commas(digits[..point])
  (decimals, _) = unicode.split_suffix_where(digits[point..], digit => digit == '0')
  if decimals.is_empty() { "{sign}{units}" } else { "{sign}{units}.{decimals}" }
}
