// What it means to have found every tie. None of this is built into the program.
import ./mixture { Mixture, Phase, are_compositions, value_at }
import ./recipe {
  Recipe, combined, contents, difference, energies, item, nothing_makes, recipe_of, sum_product,
}

part proofs/ties

// Each mixture is a lowest one, and every lowest recipe is either one of them or a blend.
pub spec fn lists_every_tie(phases: [Phase], mixtures: [Mixture], alloy: [Int]) -> Bool {
  every mixture in mixtures {
    has_no_empty_part(mixture) and recipe_of(phases, mixture).is_lowest(phases, alloy)
  }
    and every lowest: Recipe {
      if lowest.is_lowest(phases, alloy) {
        is_listed(phases, mixtures, lowest) or is_blend(phases, lowest, alloy)
      }
    }
}

pub spec fn has_no_empty_part(mixture: Mixture) -> Bool {
  every part in mixture.parts { part.units.value() > 0 }
}

pub spec fn is_listed(phases: [Phase], mixtures: [Mixture], made: Recipe) -> Bool {
  any mixture in mixtures { has_same_proportions(recipe_of(phases, mixture), made) }
}

pub spec fn has_same_proportions(first: Recipe, second: Recipe) -> Bool {
  every phase in 0..first.units.size {
    item(first.units, phase) * second.batches == item(second.units, phase) * first.batches
  }
}

// Some of the recipe's phases can turn into others of them, with no atom gained or lost. So it's
// halfway between two other recipes, which have a little of that reaction run each way.
pub spec fn is_blend(phases: [Phase], made: Recipe, alloy: [Int]) -> Bool {
  any reaction: Recipe { is_reaction_in(phases, reaction, made, alloy) }
}

pub spec fn is_reaction_in(phases: [Phase], reaction: Recipe, made: Recipe, alloy: [Int]) -> Bool {
  reaction.batches == 0
    and reaction.adds_up(phases, alloy)
    and reaction.has_only_phases_of(made)
    and any phase in 0..phases.size { reaction.has(phase) }
}

// The mixtures say which sets of phases the alloy can settle into, though maybe not how much of
// each.
pub spec fn describes(phases: [Phase], mixtures: [Mixture], alloy: [Int]) -> Bool {
  if mixtures.size == 0 { return nothing_makes(phases, alloy) }
  every mixture in mixtures { can_settle_into(phases, recipe_of(phases, mixture), alloy) }
    and every lowest: Recipe {
      if lowest.is_lowest(phases, alloy) { accounts_for(phases, mixtures, lowest) }
    }
}

// Some lowest recipe for the alloy has just the same phases as this one.
pub spec fn can_settle_into(phases: [Phase], made: Recipe, alloy: [Int]) -> Bool {
  any lowest: Recipe {
    lowest.is_lowest(phases, alloy) and lowest.has_same_phases(made)
  }
}

// The recipe has all the phases of one of the mixtures, and no phase that's in none of them.
pub spec fn accounts_for(phases: [Phase], mixtures: [Mixture], made: Recipe) -> Bool {
  any mixture in mixtures { recipe_of(phases, mixture).has_only_phases_of(made) }
    and every phase in 0..phases.size { not made.has(phase) or is_in_any(phases, mixtures, phase) }
}

pub spec fn is_in_any(phases: [Phase], mixtures: [Mixture], phase: Int) -> Bool {
  any mixture in mixtures { recipe_of(phases, mixture).has(phase) }
}

// Some recipe for the alloy has just the same phases as this one.
pub spec fn can_be_made_from(phases: [Phase], made: Recipe, alloy: [Int]) -> Bool {
  any other: Recipe { other.makes(phases, alloy) and other.has_same_phases(made) }
}

// If the phases of each of an alloy's lowest mixtures can also make another alloy, then the other
// settles into the same sets of phases, and into no more.
pub proof fn ties_carry_over(
  phases: [Phase],
  mixtures: [Mixture],
  alloy: [Int],
  other_alloy: [Int],
) {
  require are_compositions(phases, alloy.size), other_alloy.size == alloy.size
  require mixtures.size > 0, lists_every_tie(phases, mixtures, alloy)
  require every mixture in mixtures {
    can_be_made_from(phases, recipe_of(phases, mixture), other_alloy)
  }

  claim describes(phases, mixtures, other_alloy)

  prove every mixture in mixtures {
    can_settle_into(phases, recipe_of(phases, mixture), other_alloy)
  } by {
    made = recipe_of(phases, mixture)
    prove every moved: Recipe {
      if moved.makes(phases, other_alloy) and moved.has_same_phases(made) {
        moved.is_lowest(phases, other_alloy)
      }
    } by {
      same_phases_are_lowest(phases, made, alloy, moved, other_alloy)
    }
  }

  prove every lowest: Recipe {
    if lowest.is_lowest(phases, other_alloy) { accounts_for(phases, mixtures, lowest) }
  } by {
    some_mixture_is_within(phases, mixtures, alloy, lowest, other_alloy)
    prove every phase in 0..phases.size {
      if lowest.has(phase) { is_in_any(phases, mixtures, phase) }
    } by {
      some_mixture_has(phases, mixtures, alloy, lowest, other_alloy, phase)
    }
  }
}

// So no phase that can form is missing from the mixtures that `settle` returns.
pub proof fn ties_describe(phases: [Phase], mixtures: [Mixture], alloy: [Int]) {
  require are_compositions(phases, alloy.size),
    mixtures.size > 0,
    lists_every_tie(phases, mixtures, alloy)
  claim describes(phases, mixtures, alloy)

  ties_carry_over(phases, mixtures, alloy, alloy)
}
