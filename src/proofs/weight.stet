// Why weights are conserved, and why points are in the same order by weight as by atoms.
part of weight

proof fn weighs_something(masses: Masses, atoms: [Integer]) {
  require atoms.size == masses.per_atom.size
  require every count in atoms { count.value() >= 0 }, any count in atoms { count.value() > 0 }
  claim masses.whole_weight(values(atoms)) > 0
}

spec fn unit_weights(masses: Masses, phases: [Phase]) -> [Int] {
  phases.map(phase => masses.whole_weight(values(phase.atoms)))
}

spec fn part_weight(masses: Masses, phases: [Phase], part: Part) -> Int {
  part.units.value() * item(unit_weights(masses, phases), part.phase)
}

// The parts weigh as much as the alloy that they make.
proof fn parts_add_up(masses: Masses, mixture: Mixture, phases: [Phase], alloy: [Integer]) {
  require masses.covers(phases, alloy), makes(phases, mixture, alloy)
  claim mixture.parts.sum(part => part_weight(masses, phases, part))
    == mixture.batches.value() * masses.whole_weight(values(alloy))

  prove every phase in phases {
    dot_value(masses.per_atom, phase.atoms) == masses.whole_weight(values(phase.atoms))
  }

  prove plane.products(phases, masses.per_atom) == unit_weights(masses, phases)

  recipe.mixture_is_recipe(phases, mixture, alloy)
  recipe.total_by_parts(phases, mixture.parts, plane.products(phases, masses.per_atom))
  plane.products_add_up(phases, masses.per_atom, recipe_of(phases, mixture), values(alloy))
  plane.dot_is_sum_product(masses.per_atom, alloy)
  prove dot_value(masses.per_atom, alloy) == masses.whole_weight(values(alloy))
}

proof fn weight_is_conserved(
  masses: Masses,
  weights: [Integer],
  proportions: [Fraction],
  mixture: Mixture,
  phases: [Phase],
  alloy: [Integer],
) {
  require masses.covers(phases, alloy), makes(phases, mixture, alloy)
  require weights.size == mixture.parts.size, proportions.size == weights.size
  require every at, part in mixture.parts {
    value_at(weights, at) == part_weight(masses, phases, part)
  }

  require every at, share in proportions {
    share.is_ratio(value_at(weights, at), total_value(weights))
  }

  claim masses.conserves(proportions, mixture, phases, alloy)

  parts_add_up(masses, mixture, phases, alloy)
  prove every assay: Assay {
    if masses.explains(assay, proportions, mixture, phases) {
      masses.is_content(assay.held.sum(), assay.whole, assay.element, alloy)
    }
  } by {
    assay_adds_up(masses, assay, proportions, mixture, phases, alloy)
  }
}

proof fn assay_adds_up(
  masses: Masses,
  assay: Assay,
  proportions: [Fraction],
  mixture: Mixture,
  phases: [Phase],
  alloy: [Integer],
) {
  spec total = mixture.batches.value() * masses.whole_weight(values(alloy))

  require masses.covers(phases, alloy), makes(phases, mixture, alloy)
  require masses.explains(assay, proportions, mixture, phases)
  require every at, part in mixture.parts {
    proportions[at].is_ratio(part_weight(masses, phases, part), total)
  }

  claim masses.is_content(assay.held.sum(), assay.whole, assay.element, alloy)

  scale = assay.whole * value_at(masses.per_atom, assay.element)
  prove every at, part in mixture.parts {
    total * assay.held[at]
      == scale * (part.units.value() * unit_atoms(phases, part.phase, assay.element))
  } by {
    atoms = phases[part.phase].atoms
    weighs_something(masses, atoms)
    fraction.ratios_agree(
      proportions[at],
      assay.parts[at],
      assay.whole,
      part_weight(masses, phases, part),
      total,
    )
    unit_weight_cancels(
      masses.whole_weight(values(atoms)),
      masses.weight_of(assay.element, values(atoms)),
      assay.held[at],
      assay.parts[at],
      total,
      assay.whole * part.units.value(),
    )
  }

  contents_add_up(total, assay.held, scale, mixture.parts, phases, assay.element)
}

proof fn unit_weight_cancels(
  unit: Int,
  content: Int,
  held: Int,
  part: Int,
  total: Int,
  units: Int,
) {
  require unit > 0, held * unit == part * content, part * total == units * unit
  claim total * held == units * content
}

proof fn contents_add_up(
  total: Int,
  held: [Int],
  scale: Int,
  parts: [Part],
  phases: [Phase],
  element: Int,
) {
  require held.size == parts.size
  require every at, part in parts {
    total * held[at] == scale * (part.units.value() * unit_atoms(phases, part.phase, element))
  }

  decreases parts.size
  claim total * held.sum() == scale * atoms_in(phases, parts, element)

  if parts.size > 0 {
    contents_add_up(total, held[..held.size - 1], scale, parts[..parts.size - 1], phases, element)
  }
}

proof fn shares_rise_together(
  masses: Masses,
  addition: Addition,
  first: Fraction,
  first_by_weight: Fraction,
  second: Fraction,
  second_by_weight: Fraction,
) {
  require masses.are_same_point(addition, first, first_by_weight)
  require masses.are_same_point(addition, second, second_by_weight)
  claim first_by_weight.gap_to(second_by_weight).sign() == first.gap_to(second).sign()

  prove total_value(addition.host) > 0

  weighs_something(masses, addition.host)

  // Both points are blends of the same two weights: the host's and the added element's.
  point_is_blend(masses, addition, first, first_by_weight)
  point_is_blend(masses, addition, second, second_by_weight)  // Only its share differs.
  blends_rise(
    added_weight(masses, addition),
    masses.whole_weight(values(addition.host)),
    first,
    first_by_weight,
    second,
    second_by_weight,
  )
}

// The weight of as many atoms of the added element as the host has.
spec fn added_weight(masses: Masses, addition: Addition) -> Int {
  value_at(masses.per_atom, addition.element) * total_value(addition.host)
}

// The weight of a blend in which the added element has this share of the atoms.
spec fn blend_weight(added: Int, host: Int, share: Fraction) -> Int {
  share.numerator.value() * added + (share.denominator.value() - share.numerator.value()) * host
}

spec fn is_share_of_blend(added: Int, host: Int, share: Fraction, by_weight: Fraction) -> Bool {
  share.is_from_0_to_1()
    and by_weight.is_ratio(share.numerator.value() * added, blend_weight(added, host, share))
}

proof fn point_is_blend(masses: Masses, addition: Addition, share: Fraction, by_weight: Fraction) {
  spec host = values(addition.host)

  require masses.are_same_point(addition, share, by_weight)

  claim is_share_of_blend(
    added_weight(masses, addition),
    masses.whole_weight(host),
    share,
    by_weight,
  )

  elements = range_list(0, masses.per_atom.size)
  rest = share.denominator.value() - share.numerator.value()
  sum_differs_at(
    elements,
    addition.element,
    at => masses.weight_of(at, addition.atoms_at(share)),
    at => rest * masses.weight_of(at, host),
  )
  sum_scaled(
    elements,
    rest,
    at => masses.weight_of(at, host),
    at => rest * masses.weight_of(at, host),
  )
}

proof fn blends_rise(
  added: Int,
  host: Int,
  first: Fraction,
  first_by_weight: Fraction,
  second: Fraction,
  second_by_weight: Fraction,
) {
  require added > 0, host > 0
  require is_share_of_blend(added, host, first, first_by_weight)
  require is_share_of_blend(added, host, second, second_by_weight)
  claim first_by_weight.gap_to(second_by_weight).sign() == first.gap_to(second).sign()

  (a, b) = (first.numerator.value() * added, blend_weight(added, host, first))
  (c, d) = (second.numerator.value() * added, blend_weight(added, host, second))
  prove c * b - a * d == added * host * first.gap_to(second)
  fraction.ratios_compare(first_by_weight, a, b, second_by_weight, c, d)
}
