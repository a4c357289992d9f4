// Checks that an answer holds for every alloy between two others, by looking only at those two.
import big { Integer }
import ./basis { Basis }
import ./mixture { Mixture, Phase, makes }
import ./plane { Plane, dot }
import ./recipe { Recipe, combined, contents, item, nothing_makes, recipe_of, values, sum_product }
import ./simplex
import ./ties { can_be_made_from, has_no_empty_part }

part proofs/segment

// An alloy, of which `batches` come from mixing these amounts of the two ends.
pub spec data Between { alloy: List<Int>, batches: Int, of_first: Int, of_last: Int }

pub spec fn Between.lies_between(self, first: [Int], last: [Int]) -> Bool {
  @batches > 0
    and @of_first > 0
    and @of_last > 0
    and first.size == @alloy.size
    and last.size == @alloy.size
    and every at in 0..@alloy.size {
      @batches * @alloy[at] == @of_first * first[at] + @of_last * last[at]
    }
}

// Each mixture's phases make every alloy between the ends. If there are no mixtures, nothing does.
pub spec fn reach_across(mixtures: [Mixture], phases: [Phase], first: [Int], last: [Int]) -> Bool {
  every inside: Between {
    if inside.lies_between(first, last) {
      (mixtures.size > 0 or nothing_makes(phases, inside.alloy)) and every mixture in mixtures {
        can_be_made_from(phases, recipe_of(phases, mixture), inside.alloy)
      }
    }
  }
}

pub fn holds_between(
  mixtures: [Mixture],
  phases: [Phase],
  first: [Integer],
  last: [Integer],
) -> Bool {
  proved require every mixture in mixtures { has_no_empty_part(mixture) }
  claim if result { reach_across(mixtures, phases, values(first), values(last)) }

  if mixtures.is_empty() { return is_all_out_of_reach(phases, first, last) }
  mixtures.all(mixture => spans(mixture, phases, first, last))
}

// Returns true if every alloy between the ends can be made with some of each of the mixture's
// phases.
fn spans(mixture: Mixture, phases: [Phase], first: [Integer], last: [Integer]) -> Bool {
  proved require has_no_empty_part(mixture)
  claim if result {
    every inside: Between {
      if inside.lies_between(values(first), values(last)) {
        can_be_made_from(phases, recipe_of(phases, mixture), inside.alloy)
      }
    }
  }

  basis = Basis.of(mixture, phases, first.size)
  at_first = basis.mixture(basis.amounts(first))
  at_last = basis.mixture(basis.amounts(last))
  if not at_first.is_balanced(phases, first) or not at_last.is_balanced(phases, last) {
    return false
  }

  if not together_have_same_phases(at_first, at_last, mixture) { return false }
  proof ends_share_phases(phases, at_first, at_last, mixture, first, last)
  prove every inside: Between {
    if inside.lies_between(values(first), values(last)) {
      can_be_made_from(phases, recipe_of(phases, mixture), inside.alloy)
    }
  } by {
    ends_make_inside(
      phases,
      recipe_of(phases, at_first),
      recipe_of(phases, at_last),
      recipe_of(phases, mixture),
      values(first),
      values(last),
      inside,
    )
  }

  true
}

fn together_have_same_phases(one: Mixture, other: Mixture, mixture: Mixture) -> Bool {
  one.parts.size == mixture.parts.size
    and other.parts.size == mixture.parts.size
    and every at, part in mixture.parts {
      one.parts[at].phase == part.phase
        and other.parts[at].phase == part.phase
        and not (one.parts[at].units.is_zero() and other.parts[at].units.is_zero())
    }
}

// Returns true if no mixture makes any alloy between the ends.
fn is_all_out_of_reach(phases: [Phase], first: [Integer], last: [Integer]) -> Bool {
  claim if result {
    every inside: Between {
      if inside.lies_between(values(first), values(last)) { nothing_makes(phases, inside.alloy) }
    }
  }

  wall = simplex.wall_along(phases, first, last)
  if wall.potentials.size != first.size or last.size != first.size or not wall.is_wall(phases) {
    return false
  }

  (at_first, at_last) = (dot(wall.potentials, first), dot(wall.potentials, last))
  if at_first.sign() < 0 or at_last.sign() < 0 or at_first.add(at_last).is_zero() { return false }
  prove every inside: Between {
    if inside.lies_between(values(first), values(last)) { nothing_makes(phases, inside.alloy) }
  } by {
    inside_is_beyond(wall, phases, first, last, inside)
  }

  true
}
