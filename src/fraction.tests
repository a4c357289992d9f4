type Denominator = Int where 1 <= it <= 10_000

test "reads decimals, exponents and fractions exactly" {
  expect parse("-0.10") == Fraction.of_ints(-1, 10)
  expect parse("1.5e-3") == Fraction.of_ints(3, 2000)
  expect parse("2E2") == Fraction.of_ints(200, 1)
  expect parse("-4/6") == Fraction.of_ints(2, -3)
  expect parse("-0") == zero
  expect parse("1.0000000000000000000000000000000000000001") != one
}

test "refuses what isn't a number, or is too long to write out" {
  expect parse(each("", ".", "nan", "1,5", "1/0", "1/-2", "1/2/3", "5%", "1e99999999999")) is none
}

test "the limit is on the power of ten as it's written" {
  expect parse("1.5e-5000") is not none
  expect parse("1.5e5001") is none
}

test "a number is read just if its digits and its power are each within the limit" {
  (digit_count, power) = (each(1, 2, 5000, 5001), each(-5001, -5000, 0, 5000, 5001))
  (digits, point) = ("7".repeat(digit_count), each(0, 1, digit_count))
  number = parse("{digits[..point]}.{digits[point..]}e{power}")
  expect (number is not none) == (digit_count <= 5000 and power.abs() <= 5000)
}

test "writes an exact decimal, or else the fraction beside a rough one" {
  expect "{zero} {Fraction.of_ints(100, 1)} {Fraction.of_ints(-1, 64)}" == "0 100 -0.015625"
  expect "{Fraction.of_ints(-2, 3000)}" == "-1/1500 (~-0.0006667)"
  expect Fraction.of_ints(1, 8).percent() == "12.5%"
  expect Fraction.of_ints(1, 3).percent() == "1/3 (~33.33%)"
}

test "what's written reads back as the same number" (top: Int, bottom: Denominator) {
  number = Fraction.of_ints(top, bottom)
  expect parse("{number}".cut(' ').0) == number

  percent = number.percent()
  if percent.strip_suffix("%") is some(digits) {
    expect parse("{digits}e-2") == number
  } else {
    expect parse(percent.cut(' ').0) == number
  }
}

test "arithmetic agrees with Ints" (a: i16, b: Denominator, c: i16, d: Denominator) {
  (left, right) = (Fraction.of_ints(a, b), Fraction.of_ints(c, d))
  expect left.add(right) == Fraction.of_ints(a * d + c * b, b * d)
  expect left.sub(right) == Fraction.of_ints(a * d - c * b, b * d)
  expect left.mul(right) == Fraction.of_ints(Int(a) * c, b * d)
  if c != 0 { expect left.div(right) == Fraction.of_ints(a * d, b * c) }
  expect left.is_below(right) == (a * d < c * b)
}

test "clearing denominators keeps the ratio" {
  whole = clear_denominators([Fraction.of_ints(1, 4), zero, Fraction.of_ints(-5, 6)])
  expect "{whole}" == "[3, 0, -10]"
}
