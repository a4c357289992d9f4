// What it means to have found every tie. None of this is built into the program.
import ./mixture { Mixture, Phase }
import ./recipe { Recipe, item, recipe_of }

// Each mixture is a lowest one, and every lowest recipe is either one of them or a blend.
pub spec fn lists_every_tie(phases: [Phase], mixtures: [Mixture], alloy: [Int]) -> Bool {
  every mixture in mixtures {
    has_no_empty_part(mixture) and recipe_of(phases, mixture).is_lowest(phases, alloy)
  }
    and every lowest: Recipe {
      if lowest.is_lowest(phases, alloy) {
        is_listed(phases, mixtures, lowest) or is_blend(phases, lowest, alloy)
      }
    }
}

pub spec fn has_no_empty_part(mixture: Mixture) -> Bool {
  every part in mixture.parts { part.units.value() > 0 }
}

pub spec fn is_listed(phases: [Phase], mixtures: [Mixture], made: Recipe) -> Bool {
  any mixture in mixtures { has_same_proportions(recipe_of(phases, mixture), made) }
}

pub spec fn has_same_proportions(first: Recipe, second: Recipe) -> Bool {
  every phase in 0..first.units.size {
    item(first.units, phase) * second.batches == item(second.units, phase) * first.batches
  }
}

// Some of the recipe's phases can turn into others of them, with no atom gained or lost. So it's
// halfway between two other recipes, which have a little of that reaction run each way.
pub spec fn is_blend(phases: [Phase], made: Recipe, alloy: [Int]) -> Bool {
  any reaction: Recipe { is_reaction_in(phases, reaction, made, alloy) }
}

pub spec fn is_reaction_in(phases: [Phase], reaction: Recipe, made: Recipe, alloy: [Int]) -> Bool {
  reaction.batches == 0
    and reaction.adds_up(phases, alloy)
    and reaction.has_only_phases_of(made)
    and any phase in 0..phases.size { reaction.has(phase) }
}
