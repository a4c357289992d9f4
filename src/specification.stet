// The free ranges as limits for a specification: percentages with a fixed number of decimals.
//
// A foundry may deliver anything from one limit to the other, so all of that has to be free of
// brittle phases. Where the nearest limits would allow more, they're moved inward.
import big { Integer }
import ./addition { Addition }
import ./alloy { Alloy }
import ./brittleness { Interval, Ranges, can_be_brittle, can_be_ductile, is_in }
import ./fraction { Fraction }
import ./mixture { value_at }
import ./recipe { values }

part proofs/specification

pub type Decimals = Int where 0 <= it <= 6  // These limits come from the owner.

pub fn parse_decimals(digit: Str) -> Decimals? {
  if digit.size == 1 { Decimals.of(try digit.to_int()) } else { none }
}

// Both are included. They count steps of the last digit, so 2.50% is 250.
pub data Limits { low: Int, high: Int }

// How many of those steps make 100%.
type Scale = Int where it > 0

// The foundry may deliver this share.
spec fn Limits.allow(self, share: Fraction, scale: Int) -> Bool {
  (top, bottom) = (share.numerator.value(), share.denominator.value())
  @low * bottom <= top * scale <= @high * bottom
}

// Something forms, and however a tie falls, none of it is brittle.
spec fn is_free_at(alloy: Alloy, addition: Addition, share: Fraction) -> Bool {
  atoms = addition.atoms_at(share)
  can_be_ductile(alloy.phases, atoms) and not can_be_brittle(alloy.phases, atoms)
}

// All of the elements but the added one are in this ratio, by weight if the alloy is.
spec fn have_ratio(alloy: Alloy, addition: Addition, atoms: [Int], ratio: [Integer]) -> Bool {
  every one in 0..atoms.size {
    every other in 0..atoms.size {
      if one != addition.element and other != addition.element {
        alloy.measure.amount_of(one, atoms) * value_at(ratio, other)
          == alloy.measure.amount_of(other, atoms) * value_at(ratio, one)
      }
    }
  }
}

// The share is at most half a step below, or less than half a step above.
spec fn is_nearest(steps: Int, share: Fraction, scale: Int) -> Bool {
  (top, bottom) = (share.numerator.value(), share.denominator.value())
  (2 * steps - 1) * bottom <= 2 * top * scale < (2 * steps + 1) * bottom
}

spec fn is_within_a_step(steps: Int, share: Fraction, scale: Int) -> Bool {
  (top, bottom) = (share.numerator.value(), share.denominator.value())
  (steps - 1) * bottom <= top * scale <= (steps + 1) * bottom
}

// A share of this many steps is in the range if it clears both its start and its end.
spec fn clears_start(steps: Int, range: Interval, scale: Int) -> Bool {
  room = steps * range.from.denominator.value() - range.from.numerator.value() * scale
  room > 0 or (room == 0 and range.includes_from)
}

spec fn clears_end(steps: Int, range: Interval, scale: Int) -> Bool {
  room = range.to.numerator.value() * scale - steps * range.to.denominator.value()
  room > 0 or (room == 0 and range.includes_to)
}

spec fn Limits.are_in(self, range: Interval, scale: Int) -> Bool {
  clears_start(@low, range, scale) and clears_end(@high, range, scale)
}

spec fn Limits.allow_only(self, range: Interval, scale: Int) -> Bool {
  every share: Fraction {
    if @allow(share, scale) { range.has(share) }
  }
}

// `ranges` are the addition's, by atoms. The limits are by weight if the alloy is.
pub fn limits(
  alloy: Alloy,
  addition: Addition,
  ranges: Ranges,
  decimals: Decimals,
) -> List<Limits> {
  proved require every share: Fraction {
    if is_in(ranges.free, share) { is_free_at(alloy, addition, share) }
  }

  // No brittle phase can form in anything that the foundry may deliver.
  claim every share: Fraction, reported: Fraction {
    if alloy.measure.are_same_point(addition, share, reported)
        and any line in result { line.allow(reported, 100 * 10.pow(decimals)) } {
      is_free_at(alloy, addition, share)
    }
  }

  scale = 100 * 10.pow(decimals)
  free = alloy.measure.ranges(addition, ranges).free
  first = free.first() else return []

  // The ranges say nothing of shares before the addition's start, which a limit may be rounded to.
  lowest = Fraction.of_ints(nearest_step(first.from, scale), scale)
  all_free = match addition.extended_to(alloy.measure.share_by_atoms(addition, lowest)) {
    some(longer) => free_along(alloy, longer)
    none => free
  }

  free.filter_map(range => limits_of(range, all_free, scale))
}

// Returns the ratio that the limits hold at, with a number for each of the alloy's elements. That
// of the added one is 0. They're the smallest whole numbers, since the shares add up to 1.
pub fn host_ratio(alloy: Alloy, addition: Addition) -> List<Integer> {
  // Just the other elements that the alloy has get a number.
  claim result.size == addition.host.size and every element, number in result {
    number.value().sign() == value_at(addition.host, element).sign()
  }

  // They're in this ratio in every composition that `is_free_at` speaks of.
  claim every share: Fraction {
    have_ratio(alloy, addition, addition.atoms_at(share), result)
  }

  host_shares = alloy.measure.shares(addition.host)
  ratio = fraction.clear_denominators(host_shares)
  proof ratio_is_kept(alloy, addition, host_shares, ratio)
  ratio
}

fn free_along(alloy: Alloy, addition: Addition) -> List<Interval> {
  claim every share: Fraction, reported: Fraction {
    if alloy.measure.are_same_point(addition, share, reported) and is_in(result, reported) {
      is_free_at(alloy, addition, share)
    }
  }

  ranges = brittleness.ranges(proof_only(addition), alloy.phases, addition.stages(alloy.phases))
  alloy.measure.ranges(addition, ranges).free
}

// Returns none if the range is too narrow for any limits.
fn limits_of(range: Interval, all_free: [Interval], scale: Scale) -> Limits? {
  claim every share: Fraction {
    if result is some(line) and line.allow(share, scale) {
      range.has(share) or is_in(all_free, share)
    }
  } by {
    prove if result is some(line) and line.are_in(range, scale) { line.allow_only(range, scale) }
  }

  claim if result is some(line) {
    line.low <= line.high
      and is_within_a_step(line.low, range.from, scale)
      and is_within_a_step(line.high, range.to, scale)
  }

  // The nearest limits are only moved if no free range holds them.
  claim every nearest: Limits {
    if is_nearest(nearest.low, range.from, scale)
        and is_nearest(nearest.high, range.to, scale)
        and nearest.low <= nearest.high
        and any free in all_free { nearest.are_in(free, scale) } {
      result == nearest
    }
  }

  // No share of the range that has so few decimals is given up.
  claim every steps: Int {
    if clears_start(steps, range, scale) and clears_end(steps, range, scale) {
      result is some(line) and line.low <= steps <= line.high
    }
  }

  var limits = Limits { low: nearest_step(range.from, scale), high: nearest_step(range.to, scale) }
  if limits.fit_in(all_free, scale) { return limits }

  if is_above(limits.high, range, scale) { limits.high -= 1 }
  if limits.fit_in(all_free, scale) { return limits }

  if is_below(limits.low, range, scale) { limits.low += 1 }
  if limits.low <= limits.high { limits } else { none }
}

// The limits are in order, and one range holds them both.
fn Limits.fit_in(self, ranges: [Interval], scale: Scale) -> Bool {
  claim result == (@low <= @high and any range in ranges { @are_in(range, scale) })
  claim every share: Fraction {
    if result and @allow(share, scale) { is_in(ranges, share) }
  }

  prove every range in ranges {
    if @are_in(range, scale) { @allow_only(range, scale) }
  }

  @low <= @high
    and ranges.any(range => not is_below(@low, range, scale) and not is_above(@high, range, scale))
}

fn is_below(steps: Int, range: Interval, scale: Scale) -> Bool {
  claim result == not clears_start(steps, range, scale)

  side = side_of(steps, range.from, scale)
  side < 0 or (side == 0 and not range.includes_from)
}

fn is_above(steps: Int, range: Interval, scale: Scale) -> Bool {
  claim result == not clears_end(steps, range, scale)

  side = side_of(steps, range.to, scale)
  side > 0 or (side == 0 and not range.includes_to)
}

// This is negative if the steps are below the share, and positive if they're above it.
fn side_of(steps: Int, share: Fraction, scale: Scale) -> Int {
  share.denominator.mul_int(steps).compare(share.numerator.mul_int(scale))
}

fn nearest_step(share: Fraction, scale: Scale) -> Int {
  require share.sign() >= 0
  claim is_nearest(result, share, scale)

  steps = share.numerator.mul_int(scale).div_rounded(share.denominator, :half_up)
    else panic("a denominator isn't zero")
  steps.to_int() else panic("a share is at most 1")
}
