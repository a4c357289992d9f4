// Why a range that holds both limits holds all that they allow.
part of specification

spec fn Limits.allow_only(self, range: Interval, scale: Int) -> Bool {
  every share: Fraction {
    if @allow(share, scale) { range.has(share) }
  }
}

proof fn limits_hold_between(line: Limits, range: Interval, scale: Scale) {
  claim if line.are_in(range, scale) { line.allow_only(range, scale) }

  prove every share: Fraction {
    if line.are_in(range, scale) and line.allow(share, scale) { range.has(share) }
  } by {
    steps_lie_between(range.from, line.low, share, scale)
    steps_lie_between(share, line.high, range.to, scale)
  }
}

proof fn steps_lie_between(low: Fraction, steps: Int, high: Fraction, scale: Scale) {
  spec below = steps * low.denominator.value() - low.numerator.value() * scale
  spec above = high.numerator.value() * scale - steps * high.denominator.value()

  require below >= 0, above >= 0

  claim low.gap_to(high) > 0 or (low.gap_to(high) == 0 and below == 0 and above == 0)

  prove scale * low.gap_to(high)
    == high.denominator.value() * below + low.denominator.value() * above
}
