// Whether a phase lasts, or separates into others.
import big { Integer }
import ./equilibrium { settle }
import ./mixture { Mixture, Part, Phase, energy_in, makes }
import ./recipe { Recipe, recipe_of, values }
import ./ties { is_blend, is_listed, lists_every_tie }

pub type Verdict =
  | stable
  | tied(List<Mixture>)      // other mixtures with exactly its composition and energy
  | unstable(List<Mixture>)  // the lowest mixtures with its composition

// The mixture has the phase's composition, and less energy than the same amount of that phase.
pub spec fn undercuts(phases: [Phase], mixture: Mixture, phase: Phase) -> Bool {
  makes(phases, mixture, phase.atoms)
    and energy_in(phases, mixture.parts) < mixture.batches.value() * phase.energy.value()
}

// The mixture has exactly the phase's composition and energy, and some of another phase.
pub spec fn ties_with(phases: [Phase], mixture: Mixture, at: Size) -> Bool {
  at < phases.size
    and makes(phases, mixture, phases[at].atoms)
    and energy_in(phases, mixture.parts) == mixture.batches.value() * phases[at].energy.value()
    and any part in mixture.parts { part.phase != at and part.units.value() > 0 }
}

// Every lowest recipe with the phase's composition is that phase alone, one of these, or a blend.
pub spec fn has_no_other_tie(phases: [Phase], at: Size, others: [Mixture]) -> Bool {
  at < phases.size and every lowest: Recipe {
    if lowest.is_lowest(phases, values(phases[at].atoms)) {
      is_alone(lowest, at)
        or is_listed(phases, others, lowest)
        or is_blend(phases, lowest, values(phases[at].atoms))
    }
  }
}

spec fn is_alone(made: Recipe, at: Int) -> Bool {
  every phase in 0..made.units.size { phase == at or not made.has(phase) }
}

pub fn judge(phases: [Phase], at: Size) -> Verdict {
  require at < phases.size
  claim if result is :unstable(mixtures) {
    mixtures.size > 0 and every mixture in mixtures { undercuts(phases, mixture, phases[at]) }
  } else {
    every other: Mixture { not undercuts(phases, other, phases[at]) }
  }

  // No tie is made up.
  claim if result is :tied(others) {
    others.size > 0 and every mixture in others { ties_with(phases, mixture, at) }
  }

  // No tie is left out of a verdict.
  claim match result {
    :stable => has_no_other_tie(phases, at, [])
    :tied(others) => has_no_other_tie(phases, at, others)
    :unstable(mixtures) => lists_every_tie(phases, mixtures, values(phases[at].atoms))
  }

  phase = phases[at]
  :settled(lowest) = settle(phases, phase.atoms) else panic("a phase makes its own composition")

  // A verdict speaks of mixtures, and what's lowest of all recipes is lowest of those too.
  prove every mixture in lowest {
    every other: Mixture {
      if makes(phases, other, phase.atoms) {
        energy_in(phases, mixture.parts) * other.batches.value()
          <= energy_in(phases, other.parts) * mixture.batches.value()
      }
    }
  } by {
    recipe.mixture_is_recipe(phases, mixture, phase.atoms)
    recipe.mixture_is_recipe(phases, other, phase.atoms)
  }

  if lowest[0].energy(phases).compare(lowest[0].batches.mul(phase.energy)) < 0 {
    return :unstable(lowest)
  }

  // The phase alone is a mixture too, so the lowest ones aren't above it.
  spec alone = Mixture {
    parts: [Part { phase: at, units: Integer.from_int(1) }],
    batches: Integer.from_int(1),
  }

  prove makes(phases, alone, phase.atoms) and energy_in(phases, alone.parts) == phase.energy.value()

  others = lowest.filter(mixture => mixture.parts.any(part => part.phase != at))
  prove every made: Recipe {
    if made.is_lowest(phases, values(phase.atoms)) and is_listed(phases, lowest, made) {
      is_alone(made, at) or is_listed(phases, others, made)
    }
  } by {
    prove every mixture in lowest {
      if ties.has_same_proportions(recipe_of(phases, mixture), made) {
        is_alone(made, at) or is_listed(phases, others, made)
      }
    } by {
      if every part in mixture.parts { part.phase == at } {
        recipe.units_are_parts(phases, mixture)
      }
    }
  }

  if others.is_empty() { :stable } else { :tied(others) }
}
