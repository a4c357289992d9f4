// The algebra of fractions, however their ratios are spelled.
part of fraction

pub proof fn ratios_agree(both: Fraction, a: Int, b: Int, c: Int, d: Int) {
  require both.is_ratio(a, b), both.is_ratio(c, d)
  claim a * d == c * b
}

pub proof fn ratios_compare(first: Fraction, a: Int, b: Int, second: Fraction, c: Int, d: Int) {
  require first.is_ratio(a, b), second.is_ratio(c, d), b > 0, d > 0
  claim first.gap_to(second).sign() == (c * b - a * d).sign()

  prove first.gap_to(second) * (b * d)
    == (c * b - a * d) * (first.denominator.value() * second.denominator.value())
}

pub proof fn same_ratio(both: Fraction, a: Int, b: Int, c: Int, d: Int) {
  require both.is_ratio(a, b), a * d == c * b, d != 0
  claim both.is_ratio(c, d)
}

pub proof fn ratios_multiply(
  product: Fraction,
  x: Fraction,
  a: Int,
  b: Int,
  y: Fraction,
  c: Int,
  d: Int,
) {
  require product.is_product(x, y), x.is_ratio(a, b), y.is_ratio(c, d)
  claim product.is_ratio(a * c, b * d)

  top = x.numerator.value() * y.numerator.value()
  same_ratio(product, top, x.denominator.value() * y.denominator.value(), a * c, b * d)
}

pub proof fn ratios_divide(
  quotient: Fraction,
  x: Fraction,
  a: Int,
  b: Int,
  y: Fraction,
  c: Int,
  d: Int,
) {
  require quotient.is_quotient(x, y), x.is_ratio(a, b), y.is_ratio(c, d)
  claim quotient.is_ratio(a * d, b * c)

  top = x.numerator.value() * y.denominator.value()
  same_ratio(quotient, top, x.denominator.value() * y.numerator.value(), a * d, b * c)
}

pub proof fn ratios_subtract(
  difference: Fraction,
  x: Fraction,
  a: Int,
  b: Int,
  y: Fraction,
  c: Int,
  d: Int,
) {
  require difference.is_difference(x, y), x.is_ratio(a, b), y.is_ratio(c, d)
  claim difference.is_ratio(a * d - c * b, b * d)

  bottom = x.denominator.value() * y.denominator.value()
  same_ratio(difference, y.gap_to(x), bottom, a * d - c * b, b * d)
}
