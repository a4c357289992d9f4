// What an alloy settles into.
import big { Integer }
import ./mixture { Mixture, Phase, has_compositions }
import ./plane { Plane, is_lowest, is_out_of_reach }
import ./recipe { nothing_makes, recipe_of, values }
import ./simplex
import ./tie_search
import ./ties { lists_every_tie }

pub type Equilibrium =
  // Every lowest mixture that isn't a blend of other lowest ones, in the table's order. More than
  // one is an exact tie.
  | settled(List<Mixture>)
  // No mixture has the alloy's composition.
  | out_of_reach(wall: Plane)

pub fn settle(phases: [Phase], alloy: [Integer]) -> Equilibrium {
  require has_compositions(phases, alloy.size)
  claim match result {
    :settled(mixtures) => mixtures.size > 0
      and every mixture in mixtures { is_lowest(phases, mixture, alloy) }
    :out_of_reach(_) => is_out_of_reach(phases, alloy)
  }

  claim match result {
    :settled(mixtures) => lists_every_tie(phases, mixtures, values(alloy))
    :out_of_reach(_) => nothing_makes(phases, values(alloy))
  }

  match simplex.search(phases, alloy) {
    :wall(wall) => {
      if not wall.rules_out(phases, alloy) { panic("the search's wall rules the alloy out") }
      :out_of_reach(wall)
    }
    :tangent(plane) => {
      mixtures = tie_search.mixtures_on(plane, phases, alloy)
      if mixtures.is_empty() or not plane.confirms(phases, mixtures, alloy) {
        panic("the search's plane confirms its mixtures")
      }

      prove plane.touches(phases, recipe_of(phases, mixtures[0]), values(alloy))
      :settled(mixtures)
    }
  }
}

// Returns the lowest mixtures, of which there are none if the alloy is out of reach.
pub fn Equilibrium.mixtures(take self) -> List<Mixture> {
  match take self {
    :settled(mixtures) => mixtures
    :out_of_reach(_) => []
  }
}
