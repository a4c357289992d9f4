// Exact fractions of any size, and how they're read and written.
import big { Integer }
import decimal

part proofs/fraction

// A fraction in lowest terms, so `==` compares values.
pub type Fraction { pub readonly numerator: Integer, pub readonly denominator: Integer }
  claim @denominator.value() > 0

pub spec fn Fraction.is_ratio(self, top: Int, bottom: Int) -> Bool {
  bottom != 0 and @numerator.value() * bottom == top * @denominator.value()
}

// This is positive if the other is larger, and 0 if they're equal.
pub spec fn Fraction.gap_to(self, other: Fraction) -> Int {
  other.numerator.value() * @denominator.value() - @numerator.value() * other.denominator.value()
}

pub spec fn Fraction.is_product(self, a: Fraction, b: Fraction) -> Bool {
  @is_ratio(
    a.numerator.value() * b.numerator.value(),
    a.denominator.value() * b.denominator.value(),
  )
}

pub spec fn Fraction.is_quotient(self, a: Fraction, b: Fraction) -> Bool {
  @is_ratio(
    a.numerator.value() * b.denominator.value(),
    a.denominator.value() * b.numerator.value(),
  )
}

pub spec fn Fraction.is_difference(self, a: Fraction, b: Fraction) -> Bool {
  @is_ratio(b.gap_to(a), a.denominator.value() * b.denominator.value())
}

pub spec fn Fraction.is_from_0_to_1(self) -> Bool {
  0 <= @numerator.value() <= @denominator.value()
}

pub const zero = Fraction.of_ints(0, 1)
pub const one = Fraction.of_ints(1, 1)

pub fn divide_exactly(dividend: Integer, divisor: Integer) -> Integer {
  claim result.value() * divisor.value() == dividend.value() and divisor.value() != 0

  division = dividend.div_rem_truncated(divisor) else panic("the divisor isn't zero")
  if not division.remainder.is_zero() { panic("the division leaves no remainder") }
  division.quotient
}

pub fn Fraction.new(numerator: Integer, denominator: Integer) -> Fraction {
  require not denominator.is_zero()
  claim result.is_ratio(numerator.value(), denominator.value())

  gcd = numerator.magnitude.gcd(denominator.magnitude)
  common = Integer.from_sign_and_magnitude(denominator.negative, gcd)
  Fraction {
    numerator: divide_exactly(numerator, common),
    denominator: divide_exactly(denominator, common),
  }
}

pub fn Fraction.of_ints(numerator: Int, denominator: Int) -> Fraction {
  Fraction(Integer.from_int(numerator), Integer.from_int(denominator))
}

pub fn Fraction.sign(self) -> Int { @numerator.sign() }

pub fn Fraction.is_below(self, other: Fraction) -> Bool {
  claim result == (@gap_to(other) > 0)

  @numerator.mul(other.denominator).compare(other.numerator.mul(@denominator)) < 0
}

pub fn Fraction.add(self, other: Fraction) -> Fraction {
  numerator = @numerator.mul(other.denominator).add(other.numerator.mul(@denominator))
  Fraction(numerator, @denominator.mul(other.denominator))
}

pub fn Fraction.sub(self, other: Fraction) -> Fraction {
  claim result.is_difference(self, other)

  @add(Fraction { ..other, numerator: other.numerator.neg() })
}

pub fn Fraction.mul(self, other: Fraction) -> Fraction {
  claim result.is_product(self, other)

  Fraction(@numerator.mul(other.numerator), @denominator.mul(other.denominator))
}

pub fn Fraction.div(self, other: Fraction) -> Fraction {
  claim result.is_quotient(self, other)

  Fraction(@numerator.mul(other.denominator), @denominator.mul(other.numerator))
}

pub spec fn are_in_same_ratio(fractions: [Fraction], numbers: [Integer]) -> Bool {
  numbers.size == fractions.size and any unit: Integer {
    unit.value() > 0
      and every at, each in fractions { each.is_ratio(numbers[at].value(), unit.value()) }
  }
}

// Returns whole numbers that are in the same ratio as the fractions.
pub fn clear_denominators(fractions: [Fraction]) -> List<Integer> {
  claim are_in_same_ratio(fractions, result)

  var multiple = Integer.from_int(1)
  for each in fractions {
    invariant multiple.value() > 0

    missing_factor = Fraction(multiple, each.denominator).denominator
    multiple = multiple.mul(missing_factor)
  }

  fractions.map(each => each.numerator.mul(divide_exactly(multiple, each.denominator)))
}

// Reads a number such as 3, -0.25, 1.5e-3 or 2/3.
pub fn parse(text: Str) -> Fraction? {
  (top, some(bottom)) = text.cut('/') else return parse_decimal(text)
  denominator = try Integer.parse_decimal(bottom)
  if denominator.sign() <= 0 { return none }
  Fraction(try Integer.parse_decimal(top), denominator)
}

pub fn parse_positive(text: Str) -> Fraction? {
  number = try parse(text)
  if number.sign() > 0 { number } else { none }
}

fn parse_decimal(text: Str) -> Fraction? {
  written = try decimal.split(text)

  // Without this, a slip such as 1e99999999999 would fill the memory.
  if written.exponent.abs() > big.max_decimal_digits { return none }
  magnitude = try big.Nat.parse_decimal(written.digits())
  digits = Integer.from_sign_and_magnitude(written.is_negative, magnitude)
  scale = written.scale()
  Fraction(digits.mul(power_of_ten(max(scale, 0))), power_of_ten(max(-scale, 0)))
}

fn power_of_ten(exponent: Size) -> Integer { Integer.from_int(10).pow(exponent) }

// Writes "0.25", or "1/3 (~0.3333)" if no decimal is exact.
pub Fraction is Shown {
  fn text(self) -> Text {
    @exact_decimal() else "{@numerator}/{@denominator} (~{@rough_decimal()})"
  }
}

// Writes "25%", or "1/3 (~33.33%)" if no decimal is exact.
pub fn Fraction.percent(self) -> Text {
  percentage = @mul(Fraction.of_ints(100, 1))
  if percentage.exact_decimal() is some(exact) { return "{exact}%" }
  "{@numerator}/{@denominator} (~{percentage.rough_decimal()}%)"
}

fn Fraction.exact_decimal(self) -> Text? {
  // Each factor of 2 or 5 in the denominator needs at most one place, and takes at least one bit.
  places = @denominator.magnitude.bit_length()
  division = power_of_ten(places).div_rem_floor(@denominator) else panic("a denominator isn't zero")
  if division.remainder.is_zero() { @rounded(places).without_trailing_zeros() } else { none }
}

// Rounds to two places, or to as many more as it takes to show four digits. Zero has no such form.
fn Fraction.rough_decimal(self) -> Text {
  require @sign() != 0

  least = @denominator.mul_int(1000)
  var places = 2, shifted = @numerator.abs().mul_int(100)
  while shifted.compare(least) < 0 {
    shifted = shifted.mul_int(10)
    places += 1
  }

  @rounded(places)
}

fn Fraction.rounded(self, places: Size) -> Text {
  shifted = @numerator.abs().mul(power_of_ten(places)).div_rounded(@denominator, :half_even)
    else panic("a denominator isn't zero")
  digits = shifted.decimal().pad_start(places + 1, '0')
  point = digits.size - places
  sign = if @numerator.negative { "-" } else { "" }
  "{sign}{digits[..point]}.{digits[point..]}"
}
