// What an alloy settles into.
import big { Integer }
import ./mixture { Mixture, Phase, has_compositions, makes }
import ./plane { Plane }
import ./recipe { nothing_makes, recipe_of, values }
import ./simplex
import ./tie_search
import ./ties { lists_every_tie }

pub type Equilibrium =
  // Every lowest mixture that isn't a blend of other lowest ones, in the table's order. More than
  // one is an exact tie.
  | settled(List<Mixture>)
  // No mixture has the alloy's composition.
  | out_of_reach(wall: Plane)

// This is the promise about any one alloy. The mixtures hold exactly its atoms, and are its lowest,
// with every tie. If there are none, nothing makes it.
pub spec fn settles_into(phases: [Phase], mixtures: [Mixture], alloy: [Integer]) -> Bool {
  if mixtures.size == 0 { return nothing_makes(phases, values(alloy)) }
  every mixture in mixtures { makes(phases, mixture, alloy) }
    and lists_every_tie(phases, mixtures, values(alloy))
}

pub fn settle(phases: [Phase], alloy: [Integer]) -> Equilibrium {
  require has_compositions(phases, alloy.size)
  claim match result {
    :settled(mixtures) => mixtures.size > 0 and settles_into(phases, mixtures, alloy)
    :out_of_reach(_) => settles_into(phases, [], alloy)
  }

  match simplex.search(phases, alloy) {
    :wall(wall) => {
      if not wall.rules_out(phases, alloy) { panic("the search's wall rules the alloy out") }
      :out_of_reach(wall)
    }
    :tangent(plane) => {
      mixtures = tie_search.mixtures_on(plane, phases, alloy)
      if mixtures.is_empty() or not plane.confirms(phases, mixtures, alloy) {
        panic("the search's plane confirms its mixtures")
      }

      prove plane.touches(phases, recipe_of(phases, mixtures[0]), values(alloy))
      :settled(mixtures)
    }
  }
}

// Returns the lowest mixtures, of which there are none if the alloy is out of reach.
pub fn Equilibrium.mixtures(take self) -> List<Mixture> {
  match take self {
    :settled(mixtures) => mixtures
    :out_of_reach(_) => []
  }
}
