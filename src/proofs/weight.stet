// Why weights are conserved.
part of weight

proof fn weighs_something(masses: Masses, atoms: [Integer]) {
  require atoms.size == masses.per_atom.size
  require every count in atoms { count.value() >= 0 }, any count in atoms { count.value() > 0 }
  claim masses.whole_weight(values(atoms)) > 0
}

spec fn unit_weights(masses: Masses, phases: [Phase]) -> [Int] {
  phases.map(phase => masses.whole_weight(values(phase.atoms)))
}

spec fn part_weight(masses: Masses, phases: [Phase], part: Part) -> Int {
  part.units.value() * item(unit_weights(masses, phases), part.phase)
}

// The parts weigh as much as the alloy that they make.
proof fn parts_add_up(masses: Masses, mixture: Mixture, phases: [Phase], alloy: [Integer]) {
  require masses.covers(phases, alloy), makes(phases, mixture, alloy)
  claim mixture.parts.sum(part => part_weight(masses, phases, part))
    == mixture.batches.value() * masses.whole_weight(values(alloy))

  prove every phase in phases {
    dot_value(masses.per_atom, phase.atoms) == masses.whole_weight(values(phase.atoms))
  }

  prove plane.products(phases, masses.per_atom) == unit_weights(masses, phases)

  recipe.mixture_is_recipe(phases, mixture, alloy)
  recipe.parts_weigh(phases, mixture.parts, plane.products(phases, masses.per_atom))
  plane.products_add_up(phases, masses.per_atom, recipe_of(phases, mixture), values(alloy))
  plane.dot_is_weight(masses.per_atom, alloy)
  prove dot_value(masses.per_atom, alloy) == masses.whole_weight(values(alloy))
}

proof fn weight_is_conserved(
  masses: Masses,
  weights: [Integer],
  proportions: [Fraction],
  mixture: Mixture,
  phases: [Phase],
  alloy: [Integer],
) {
  require masses.covers(phases, alloy), makes(phases, mixture, alloy)
  require weights.size == mixture.parts.size, proportions.size == weights.size
  require every at, part in mixture.parts {
    value_at(weights, at) == part_weight(masses, phases, part)
  }

  require every at, share in proportions {
    share.is_ratio(value_at(weights, at), total_value(weights))
  }

  claim masses.conserves(proportions, mixture, phases, alloy)

  parts_add_up(masses, mixture, phases, alloy)
  prove total_value(weights) == mixture.parts.sum(part => part_weight(masses, phases, part))
  prove every assay: Assay {
    if masses.explains(assay, proportions, mixture, phases) {
      masses.is_content(assay.held.sum(), assay.whole, assay.element, alloy)
    }
  } by {
    assay_adds_up(masses, assay, proportions, mixture, phases, alloy)
  }
}

proof fn assay_adds_up(
  masses: Masses,
  assay: Assay,
  proportions: [Fraction],
  mixture: Mixture,
  phases: [Phase],
  alloy: [Integer],
) {
  spec total = mixture.batches.value() * masses.whole_weight(values(alloy))

  require masses.covers(phases, alloy), makes(phases, mixture, alloy)
  require masses.explains(assay, proportions, mixture, phases)
  require every at, part in mixture.parts {
    proportions[at].is_ratio(part_weight(masses, phases, part), total)
  }

  claim masses.is_content(assay.held.sum(), assay.whole, assay.element, alloy)

  scale = assay.whole * value_at(masses.per_atom, assay.element)
  prove every at, part in mixture.parts {
    total * assay.held[at]
      == scale * (part.units.value() * unit_atoms(phases, part.phase, assay.element))
  } by {
    atoms = phases[part.phase].atoms
    weighs_something(masses, atoms)
    fraction.ratios_agree(
      proportions[at],
      assay.parts[at],
      assay.whole,
      part_weight(masses, phases, part),
      total,
    )
    unit_weight_cancels(
      masses.whole_weight(values(atoms)),
      masses.weight_of(assay.element, values(atoms)),
      assay.held[at],
      assay.parts[at],
      total,
      assay.whole * part.units.value(),
    )
  }

  contents_add_up(total, assay.held, scale, mixture.parts, phases, assay.element)
}

proof fn unit_weight_cancels(
  unit: Int,
  content: Int,
  held: Int,
  part: Int,
  total: Int,
  units: Int,
) {
  require unit > 0, held * unit == part * content, part * total == units * unit
  claim total * held == units * content
}

proof fn contents_add_up(
  total: Int,
  held: [Int],
  scale: Int,
  parts: [Part],
  phases: [Phase],
  element: Int,
) {
  require held.size == parts.size
  require every at, part in parts {
    total * held[at] == scale * (part.units.value() * unit_atoms(phases, part.phase, element))
  }

  decreases parts.size
  claim total * held.sum() == scale * atoms_in(phases, parts, element)

  if parts.size > 0 {
    contents_add_up(total, held[..held.size - 1], scale, parts[..parts.size - 1], phases, element)
  }
}
