// Why trying each independent set of the phases on the plane finds every tie.
part of tie_search

// The recipe has all of the basis's phases, and its others are among the candidates.
spec fn is_completion(
  made: Recipe,
  basis: Basis,
  candidates: [Size],
  phases: [Phase],
  alloy: [Integer],
) -> Bool {
  made.makes(phases, values(alloy)) and every phase in 0..phases.size {
    if made.has(phase) {
      basis.holds(phase) or is_among(phase, candidates)
    } else {
      not basis.holds(phase)
    }
  }
}

spec fn has_no_completion(
  basis: Basis,
  candidates: [Size],
  phases: [Phase],
  alloy: [Integer],
) -> Bool {
  every made: Recipe { not is_completion(made, basis, candidates, phases, alloy) }
}

spec fn is_made_from(made: Recipe, allowed: [Size], phases: [Phase], alloy: [Integer]) -> Bool {
  made.makes(phases, values(alloy))
    and every phase in 0..phases.size { not made.has(phase) or is_among(phase, allowed) }
}

// Each way to make the alloy from the candidates has only those that were kept.
spec fn make_as_much(kept: [Size], candidates: [Size], phases: [Phase], alloy: [Integer]) -> Bool {
  every made: Recipe {
    if is_made_from(made, candidates, phases, alloy) { is_made_from(made, kept, phases, alloy) }
  }
}

spec fn is_among(phase: Int, candidates: [Size]) -> Bool {
  any each in candidates { each == phase }
}

spec fn has_every_completion(
  mixtures: [Mixture],
  basis: Basis,
  candidates: [Size],
  phases: [Phase],
  alloy: [Integer],
) -> Bool {
  every made: Recipe {
    if is_completion(made, basis, candidates, phases, alloy) {
      is_listed(phases, mixtures, made) or is_blend(phases, made, values(alloy))
    }
  }
}

proof fn lowest_is_completion(
  plane: Plane,
  empty: Basis,
  candidates: [Size],
  phases: [Phase],
  alloy: [Integer],
  made: Recipe,
) {
  require are_compositions(phases, alloy.size), empty.is_identity()
  require made.makes(phases, values(alloy))
  require plane.has_all_of(phases, made)
  require every at, phase in phases {
    if has_elements_of(alloy, phase) and height(plane, phase) == 0 { is_among(at, candidates) }
  }

  claim is_completion(made, empty, candidates, phases, alloy)

  prove every at, phase in phases {
    if made.has(at) { has_elements_of(alloy, phase) }
  } by {
    prove every element, count in phase.atoms {
      count.value() == 0 or value_at(alloy, element) != 0
    } by {
      recipe.has_atoms_of(phases, made, at, element)
    }
  }
}

// Any other way to make the alloy differs from the basis's own by a reaction.
proof fn final_amounts_are_only_ones(
  basis: Basis,
  amounts: [Integer],
  mixture: Mixture,
  candidates: [Size],
  phases: [Phase],
  alloy: [Integer],
  made: Recipe,
) {
  require basis.is_right(phases), basis.slots.size == alloy.size, basis.rebuilds(phases, alloy)
  require basis.gives(amounts, alloy), basis.needs_no_loose_atoms(amounts)
  require is_permutation(mixture.parts, basis.parts_before(basis.slots.size, amounts)),
    mixture.batches == basis.scale
  require is_completion(made, basis, candidates, phases, alloy)
  claim is_blend(phases, made, values(alloy))
    or (has_no_empty_part(mixture) and has_same_proportions(recipe_of(phases, mixture), made))

  found = recipe_of(phases, mixture)
  parts_add_up(basis, phases, amounts, alloy, mixture.parts)
  reaction = recipe.difference(found, made)
  recipe.combination_adds_up(phases, made.batches, found, -found.batches, made, values(alloy))
  if not has_same_proportions(found, made) {
    prove every phase in 0..phases.size {
      item(reaction.units, phase)
        == item(found.units, phase) * made.batches - item(made.units, phase) * found.batches
    }

    prove is_reaction_in(phases, reaction, made, values(alloy))
  }
}

// A recipe is a blend if it has the basis's phases and one more that they add up to.
proof fn dependent_phase_makes_blend(
  basis: Basis,
  used: [Integer],
  phase: Size,
  phases: [Phase],
  alloy: [Integer],
  made: Recipe,
) {
  require basis.is_right(phases),
    basis.slots.size == alloy.size,
    are_compositions(phases, alloy.size)
  require phase < phases.size,
    basis.gives(used, phases[phase].atoms),
    basis.needs_no_loose_atoms(used)
  require made.has(phase), not basis.holds(phase)
  require every at in 0..phases.size { made.has(at) or not basis.holds(at) }
  claim is_blend(phases, made, values(alloy))

  atoms = phases[phase].atoms
  parts = basis.parts_before(basis.slots.size, used)
  parts_add_up(basis, phases, used, atoms, parts)
  from_basis = Recipe { units: units_by_phase(phases, parts), batches: basis.scale.value() }
  alone = recipe.only(phases, phase)
  recipe.phase_makes_itself(phases, phase)
  reaction = recipe.difference(from_basis, alone)
  recipe.combination_adds_up(phases, 1, from_basis, -from_basis.batches, alone, values(atoms))
  prove reaction.has(phase)
  prove reaction.batches == 0 and reaction.adds_up(phases, values(alloy))
  prove is_reaction_in(phases, reaction, made, values(alloy))
}

// Each completion that hasn't been found is a blend, or needs only the candidates that are left.
spec fn leaves_only(
  left: [Size],
  mixtures: [Mixture],
  basis: Basis,
  candidates: [Size],
  phases: [Phase],
  alloy: [Integer],
) -> Bool {
  every made: Recipe {
    if is_completion(made, basis, candidates, phases, alloy) {
      is_listed(phases, mixtures, made)
        or is_blend(phases, made, values(alloy))
        or is_completion(made, basis, left, phases, alloy)
    }
  }
}

proof fn dependent_phase_is_done(
  basis: Basis,
  used: [Integer],
  candidates: [Size],
  at: Int,
  mixtures: [Mixture],
  phases: [Phase],
  alloy: [Integer],
) {
  require basis.is_right(phases),
    basis.slots.size == alloy.size,
    are_compositions(phases, alloy.size)
  require 0 <= at < candidates.size, candidates[at] < phases.size
  require basis.gives(used, phases[candidates[at]].atoms), basis.needs_no_loose_atoms(used)
  require leaves_only(candidates[at..], mixtures, basis, candidates, phases, alloy)
  claim leaves_only(candidates[at + 1..], mixtures, basis, candidates, phases, alloy)

  prove every made: Recipe {
    if is_completion(made, basis, candidates[at..], phases, alloy) {
      is_blend(phases, made, values(alloy))
        or is_completion(made, basis, candidates[at + 1..], phases, alloy)
    }
  } by {
    if made.has(candidates[at]) and not basis.holds(candidates[at]) {
      dependent_phase_makes_blend(basis, used, candidates[at], phases, alloy, made)
    }
  }
}

proof fn tried_phase_is_done(
  basis: Basis,
  larger: Basis,
  slot: Size,
  candidates: [Size],
  at: Int,
  mixtures: [Mixture],
  more: [Mixture],
  phases: [Phase],
  alloy: [Integer],
) {
  require 0 <= at < candidates.size, slot < basis.slots.size, basis.slots[slot] is none
  require larger.slots == basis.slots.with_item_at(slot, candidates[at])
  require has_every_completion(more, larger, candidates[at + 1..], phases, alloy)
  require leaves_only(candidates[at..], mixtures, basis, candidates, phases, alloy)
  claim leaves_only(candidates[at + 1..], mixtures + more, basis, candidates, phases, alloy)
}

proof fn none_is_left(
  basis: Basis,
  amounts: [Integer],
  candidates: [Size],
  mixtures: [Mixture],
  phases: [Phase],
  alloy: [Integer],
) {
  require basis.is_right(phases), basis.slots.size == alloy.size
  require basis.gives(amounts, alloy), not basis.needs_no_loose_atoms(amounts)
  require leaves_only(candidates[candidates.size..], mixtures, basis, candidates, phases, alloy)
  claim has_every_completion(mixtures, basis, candidates, phases, alloy)

  prove every made: Recipe {
    not is_completion(made, basis, candidates[candidates.size..], phases, alloy)
  } by {
    own_phases_suffice(basis, phases, amounts, alloy, made)
  }
}
