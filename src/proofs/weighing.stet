// Why the weights make the melt, and why each addition reaches its point.
part of weighing

proof fn shares_make_melt(
  shares: [Fraction],
  weights: [Fraction],
  melt: Fraction,
  masses: Masses,
  atoms: [Integer],
) {
  require weights.size == shares.size == atoms.size == masses.per_atom.size, atoms.size > 0
  require every at, share in shares { masses.is_share(share, at, values(atoms)) }
  require every at, weight in weights { weight.is_product(shares[at], melt) }
  claim make_melt(weights, melt, masses, atoms)

  (top, bottom) = (melt.numerator.value(), melt.denominator.value())
  whole = masses.whole_weight(values(atoms))
  prove every reading: Reading {
    if reading.shows(weights) { reading.is_of(melt, masses, atoms) }
  } by {
    prove every at, held in reading.weights {
      whole * bottom * held == top * reading.unit * masses.weight_of(at, values(atoms))
    } by {
      own = masses.weight_of(at, values(atoms))
      fraction.ratios_multiply(weights[at], shares[at], own, whole, melt, top, bottom)

      // The scale shows that same weight.
      fraction.ratios_agree(weights[at], held, reading.unit, own * top, whole * bottom)
    }

    reading_is_of_melt(reading, melt, masses, atoms)
  }
}

proof fn reading_is_of_melt(reading: Reading, melt: Fraction, masses: Masses, atoms: [Integer]) {
  spec whole = masses.whole_weight(values(atoms))
  spec bottom = melt.denominator.value()
  spec scale = melt.numerator.value() * reading.unit

  require reading.unit > 0, whole != 0, reading.weights.size == masses.per_atom.size
  require every at, held in reading.weights {
    whole * bottom * held == scale * masses.weight_of(at, values(atoms))
  }

  claim reading.is_of(melt, masses, atoms)

  weights_add_up(whole * bottom, reading.weights, scale, at => masses.weight_of(at, values(atoms)))
  prove every at, held in reading.weights {
    masses.is_content(held, reading.weights.sum(), at, atoms)
  } by {
    own = masses.weight_of(at, values(atoms))
    factor_cancels(bottom, whole, held, scale, own, reading.weights.sum())
  }
}

proof fn factor_cancels(factor: Int, whole: Int, held: Int, scale: Int, own: Int, sum: Int) {
  require factor > 0, whole * factor * held == scale * own, factor * sum == scale
  claim held * whole == sum * own
}

proof fn weights_add_up(a: Int, weights: [Int], b: Int, weight_of: fn(Int) -> Int) {
  require every at, weight in weights { a * weight == b * weight_of(at) }
  decreases weights.size
  claim a * weights.sum() == b * range_list(0, weights.size).sum(weight_of)

  if weights.size > 0 { weights_add_up(a, weights[..weights.size - 1], b, weight_of) }
}

// The readings for the melt, for the element that's in it, and for what's added.
spec data Pot { unit: Int, whole: Int, held: Int, added: Int }

spec fn Pot.shows(self, melt: Fraction, held: Fraction, added: Fraction) -> Bool {
  @unit > 0
    and melt.is_ratio(@whole, @unit)
    and held.is_ratio(@held, @unit)
    and added.is_ratio(@added, @unit)
}

spec fn Pot.has(self, share: Fraction) -> Bool { share.is_ratio(@held + @added, @whole + @added) }

spec fn closes_gap(added: Fraction, melt: Fraction, held: Fraction, share: Fraction) -> Bool {
  every pot: Pot {
    if pot.shows(melt, held, added) { pot.has(share) }
  }
}

proof fn quotient_closes_gap(
  added: Fraction,
  melt: Fraction,
  held: Fraction,
  share: Fraction,
  wanted: Fraction,
  shortfall: Fraction,
  others_share: Fraction,
) {
  require held.gap_to(melt) > 0,
    wanted.is_product(share, melt),
    shortfall.is_difference(wanted, held)
  require others_share.is_difference(fraction.one, share),
    added.is_quotient(shortfall, others_share)
  claim closes_gap(added, melt, held, share)

  (top, bottom) = (share.numerator.value(), share.denominator.value())
  prove every pot: Pot {
    if pot.shows(melt, held, added) { pot.has(share) }
  } by {
    (goal, unit) = (top * pot.whole, bottom * pot.unit)
    fraction.ratios_compare(held, pot.held, pot.unit, melt, pot.whole, pot.unit)
    fraction.ratios_multiply(wanted, share, top, bottom, melt, pot.whole, pot.unit)

    // The shortfall is what's wanted, less what's held, and it's then divided by the others' share.
    fraction.ratios_subtract(shortfall, wanted, goal, unit, held, pot.held, pot.unit)
    fraction.ratios_divide(
      added,
      shortfall,
      goal - pot.held * bottom,
      unit,
      others_share,
      bottom - top,
      bottom,
    )
    fraction.ratios_agree(
      added,
      pot.added,
      pot.unit,
      (goal - pot.held * bottom) * bottom,
      unit * (bottom - top),
    )
    pot_has_share(pot, share)
  }
}

proof fn pot_has_share(pot: Pot, share: Fraction) {
  spec top = share.numerator.value()
  spec bottom = share.denominator.value()
  spec gap = top * pot.whole - pot.held * bottom

  require pot.unit > 0, pot.held < pot.whole
  require pot.added * (bottom * pot.unit * (bottom - top)) == gap * bottom * pot.unit

  claim pot.has(share)
}

proof fn top_up_is_exact(
  top_up: TopUp,
  weights: [Fraction],
  melt: Fraction,
  masses: Masses,
  atoms: [Integer],
) {
  require make_melt(weights, melt, masses, atoms), top_up.element < weights.size
  require closes_gap(top_up.weight, melt, weights[top_up.element], top_up.share)
  claim top_up.is_exact(weights)

  prove every reading: Reading {
    if reading.shows(weights) and top_up.weight.is_ratio(reading.added, reading.unit) {
      pot_of(reading, top_up.element).shows(melt, weights[top_up.element], top_up.weight)
        and pot_of(reading, top_up.element).has(top_up.share)
    }
  }
}

spec fn pot_of(reading: Reading, element: Int) -> Pot {
  Pot {
    unit: reading.unit,
    whole: reading.weights.sum(),
    held: item(reading.weights, element),
    added: reading.added,
  }
}
