// The free ranges as limits for a specification: percentages with a fixed number of decimals.
//
// A foundry may deliver anything from one limit to the other, so all of that has to be free of
// brittle phases. Where the nearest limits would allow more, they're moved inward.
import ./brittleness { Interval }
import ./fraction { Fraction }

pub type Decimals = Int where 0 <= it <= 6  // These limits come from the owner.

pub fn parse_decimals(digit: Str) -> Decimals? {
  if digit.size == 1 { Decimals.of(try digit.to_int()) } else { none }
}

// Both are included. They count steps of the last digit, so 2.50% is 250.
pub data Limits { low: Int, high: Int }

pub fn limits(free: [Interval], decimals: Decimals) -> List<Limits> {
  free.filter_map(range => limits_of(range, 100 * 10.pow(decimals)))
}

// Returns none if the range is too narrow for any limits. There are `whole` steps in 100%.
fn limits_of(range: Interval, whole: Int) -> Limits? {
  var low = nearest_step(range.from, whole), high = nearest_step(range.to, whole)
  if not range.lasts_until(Fraction.of_ints(high, whole)) { high -= 1 }
  if not range.starts_by(Fraction.of_ints(low, whole)) { low += 1 }
  if low <= high { Limits { low, high } } else { none }
}

fn nearest_step(share: Fraction, whole: Int) -> Int {
  steps = share.numerator.mul_int(whole).div_rounded(share.denominator, :half_up)
    else panic("a denominator isn't zero")
  steps.to_int() else panic("a share is from 0 to 1")
}
