// The free ranges as limits for a specification: percentages with a fixed number of decimals.
//
// A foundry may deliver anything from one limit to the other, so all of that has to be free of
// brittle phases. Where the nearest limits would allow more, they're moved inward.
import ./addition { Addition }
import ./alloy { Alloy }
import ./brittleness { Interval, Ranges }
import ./fraction { Fraction }

pub type Decimals = Int where 0 <= it <= 6  // These limits come from the owner.

pub fn parse_decimals(digit: Str) -> Decimals? {
  if digit.size == 1 { Decimals.of(try digit.to_int()) } else { none }
}

// Both are included. They count steps of the last digit, so 2.50% is 250.
pub data Limits { low: Int, high: Int }

// How many of those steps make 100%.
type Scale = Int where it > 0

// `ranges` are the addition's, by atoms. The limits are by weight if the alloy is.
pub fn limits(
  alloy: Alloy,
  addition: Addition,
  ranges: Ranges,
  decimals: Decimals,
) -> List<Limits> {
  scale = 100 * 10.pow(decimals)
  free = alloy.reported_ranges(addition, ranges).free
  first = free.first() else return []

  // The ranges say nothing of shares before the addition's start, which a limit may be rounded to.
  lowest = Fraction.of_ints(nearest_step(first.from, scale), scale)
  all_free = match addition.extended_to(alloy.share_by_atoms(addition, lowest)) {
    some(longer) => free_along(alloy, longer)
    none => free
  }

  free.filter_map(range => limits_of(range, all_free, scale))
}

fn free_along(alloy: Alloy, addition: Addition) -> List<Interval> {
  ranges = brittleness.ranges(proof_only(addition), alloy.phases, addition.stages(alloy.phases))
  alloy.reported_ranges(addition, ranges).free
}

// Returns none if the range is too narrow for any limits.
fn limits_of(range: Interval, all_free: [Interval], scale: Scale) -> Limits? {
  var limits = Limits { low: nearest_step(range.from, scale), high: nearest_step(range.to, scale) }
  if limits.fit_in(all_free, scale) { return limits }

  if not range.lasts_until(Fraction.of_ints(limits.high, scale)) { limits.high -= 1 }
  if limits.fit_in(all_free, scale) { return limits }

  if not range.starts_by(Fraction.of_ints(limits.low, scale)) { limits.low += 1 }
  if limits.low <= limits.high { limits } else { none }
}

// The limits are in order, and one range holds them both.
fn Limits.fit_in(self, ranges: [Interval], scale: Scale) -> Bool {
  (low, high) = (Fraction.of_ints(@low, scale), Fraction.of_ints(@high, scale))
  @low <= @high and ranges.any(range => range.starts_by(low) and range.lasts_until(high))
}

fn nearest_step(share: Fraction, scale: Scale) -> Int {
  steps = share.numerator.mul_int(scale).div_rounded(share.denominator, :half_up)
    else panic("a denominator isn't zero")
  steps.to_int() else panic("a share is from 0 to 1")
}
