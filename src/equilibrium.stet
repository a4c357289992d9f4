// What an alloy settles into.
import big { Integer }
import ./basis { Basis }
import ./mixture { Mixture, Phase }
import ./plane { Plane, is_lowest, is_out_of_reach }
import ./simplex

pub type Equilibrium =
  // Every lowest mixture that isn't a blend of other lowest ones. More than one is an exact tie.
  | settled(List<Mixture>)
  // No mixture has the alloy's composition.
  | out_of_reach(wall: Plane)

pub fn settle(phases: [Phase], alloy: [Integer]) -> Equilibrium {
  claim match result {
    :settled(mixtures) => mixtures.size > 0
      and every mixture in mixtures { is_lowest(phases, mixture, alloy) }
    :out_of_reach(_) => is_out_of_reach(phases, alloy)
  }

  match simplex.search(phases, alloy) {
    :wall(wall) => {
      if not wall.rules_out(phases, alloy) { panic("the search's wall rules the alloy out") }
      :out_of_reach(wall)
    }
    :tangent(plane) => {
      mixtures = mixtures_on(plane, phases, alloy)
      if mixtures.is_empty() or not plane.confirms(phases, mixtures, alloy) {
        panic("the search's plane confirms its mixtures")
      }

      :settled(mixtures)
    }
  }
}

// Returns the lowest mixtures, of which there are none if the alloy is out of reach.
pub fn Equilibrium.mixtures(take self) -> List<Mixture> {
  match take self {
    :settled(mixtures) => mixtures
    :out_of_reach(_) => []
  }
}

fn mixtures_on(plane: Plane, phases: [Phase], alloy: [Integer]) -> List<Mixture> {
  var candidates = List<Size>()
  for at, phase in phases {
    if has_elements_of(alloy, phase) and plane.height_of(phase).is_zero() { candidates.push(at) }
  }

  completions(Basis.empty(alloy.size), candidates, phases, alloy)
}

fn has_elements_of(alloy: [Integer], phase: Phase) -> Bool {
  every element, count in phase.atoms { count.is_zero() or not alloy[element].is_zero() }
}

// Returns each way to make the alloy from all of the basis's phases and some of the candidates. A
// mixture is a blend of others just when its compositions depend on each other, so those are
// skipped.
fn completions(
  basis: Basis,
  candidates: [Size],
  phases: [Phase],
  alloy: [Integer],
) -> List<Mixture> {
  amounts = basis.amounts(alloy)
  if basis.empty_slot_in(amounts) is none {
    // These amounts are final, since any further phase would get none.
    mixture = basis.mixture(amounts)
    return if mixture.parts.all(part => part.units.sign() > 0) { [mixture] } else { [] }
  }

  var mixtures = List<Mixture>()
  for at, phase in candidates {
    used = basis.amounts(phases[phase].atoms)
    slot = basis.empty_slot_in(used) else continue
    var larger = copy basis
    larger.put(slot, phase, used)
    mixtures.append(completions(larger, candidates[at + 1..], phases, alloy))
  }

  mixtures
}
