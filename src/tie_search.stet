// Finds every mixture that makes an alloy from the phases on a plane.
//
// `completions` builds up each set of the candidates, a phase at a time. That alone is right, but
// slow if many phases tie, so there are two kinds of shortcut. One prunes what a wall shows can't
// make the alloy. The other tries first the phases that most blends rely on, since little can be
// pruned while those are still to come. Each is taken before the search, and again at every step:
//
//                           prunes          tries first
//   `starting_candidates`   `usable`        the pure elements
//   `next_candidates`       `is_dead_end`   `simplex.key_phases`
//
// Those two functions claim that no mixture is lost, so a shortcut changes only the time.
import big { Integer }
import ./basis { Basis, empty_is_right, own_phases_suffice, parts_add_up, put_keeps_right }
import ./mixture { Mixture, Phase, are_compositions, value_at }
import ./plane { Plane, dot_value, height }
import ./recipe { Recipe, item, recipe_of, units_by_phase, values }
import ./simplex
import ./ties { has_no_empty_part, has_same_proportions, is_blend, is_listed, is_reaction_in }

part proofs/tie_search

// Returns those that aren't blends of others, in the table's order.
pub fn mixtures_on(plane: Plane, phases: [Phase], alloy: [Integer]) -> List<Mixture> {
  proved require are_compositions(phases, alloy.size)
  claim every mixture in result { has_no_empty_part(mixture) }
  claim every made: Recipe {
    if made.makes(phases, values(alloy)) and plane.has_all_of(phases, made) {
      is_listed(phases, result, made) or is_blend(phases, made, values(alloy))
    }
  }

  var candidates = List<Size>()
  for at, phase in phases {
    if has_elements_of(alloy, phase) and plane.height_of(phase).is_zero() { candidates.push(at) }
  }

  empty = Basis.empty(alloy.size)
  proof empty_is_right(empty, phases)
  prove every made: Recipe {
    if made.makes(phases, values(alloy)) and plane.has_all_of(phases, made) {
      is_completion(made, empty, candidates, phases, alloy)
    }
  } by {
    lowest_is_completion(plane, empty, candidates, phases, alloy, made)
  }

  var mixtures = completions(empty, starting_candidates(candidates, phases, alloy), phases, alloy)
  mixtures.sort_by(mixture => mixture.parts.map(part => part.phase))
  mixtures
}

fn has_elements_of(alloy: [Integer], phase: Phase) -> Bool {
  every element, count in phase.atoms { count.is_zero() or not alloy[element].is_zero() }
}

// Returns each way to make the alloy from all of the basis's phases and some of the candidates. A
// mixture is a blend of others just when its compositions depend on each other, so those are
// skipped.
fn completions(
  basis: Basis,
  candidates: [Size],
  phases: [Phase],
  alloy: [Integer],
) -> List<Mixture> {
  proved require basis.is_right(phases) and basis.slots.size == alloy.size
  proved require are_compositions(phases, alloy.size)
  proved require every phase in candidates { phase < phases.size }
  claim every mixture in result { has_no_empty_part(mixture) }
  claim has_every_completion(result, basis, candidates, phases, alloy)

  amounts = basis.amounts(alloy)
  if basis.empty_slot_in(amounts) is none {
    // These amounts are final, since any further phase would get none.
    mixture = basis.mixture(amounts)
    prove every made: Recipe {
      if is_completion(made, basis, candidates, phases, alloy) {
        is_blend(phases, made, values(alloy))
          or (has_no_empty_part(mixture) and has_same_proportions(recipe_of(phases, mixture), made))
      }
    } by {
      final_amounts_are_only_ones(basis, amounts, mixture, candidates, phases, alloy, made)
    }

    return if mixture.parts.all(part => part.units.sign() > 0) { [mixture] } else { [] }
  }

  ordered = next_candidates(basis, candidates, phases, alloy)
  var mixtures = List<Mixture>()
  for at, phase in ordered {
    // Whatever hasn't been found yet needs none of the candidates that have been tried.
    invariant leaves_only(ordered[at..], mixtures, basis, ordered, phases, alloy)

    used = basis.amounts(phases[phase].atoms)
    slot = basis.empty_slot_in(used) else {
      proof dependent_phase_is_done(basis, used, ordered, at, mixtures, phases, alloy)
      continue
    }

    var larger = copy basis
    larger.put(slot, phase, used)
    proof put_keeps_right(larger, basis, slot, phase, used, phases)
    more = completions(larger, ordered[at + 1..], phases, alloy)
    proof tried_phase_is_done(basis, larger, slot, ordered, at, mixtures, more, phases, alloy)
    mixtures.append(more)
  }

  proof none_is_left(basis, amounts, ordered, mixtures, phases, alloy)
  mixtures
}

// Returns the candidates that are worth a search, in the order to try them.
fn starting_candidates(candidates: [Size], phases: [Phase], alloy: [Integer]) -> List<Size> {
  proved require every phase in candidates { phase < phases.size }
  claim every phase in result { phase < phases.size }
  claim make_as_much(result, candidates, phases, alloy)

  // A pure element can complete nearly any blend, even if no few phases are key to them all.
  usable(candidates, phases, alloy).sorted_by(at => not phases[at].is_pure())
}

// Returns the candidates that are worth adding to the basis, in the order to try them.
fn next_candidates(
  basis: Basis,
  candidates: [Size],
  phases: [Phase],
  alloy: [Integer],
) -> List<Size> {
  proved require basis.is_right(phases)
  claim is_permutation(result, candidates)
    or (result.size == 0 and has_no_completion(basis, candidates, phases, alloy))

  empty_slots = basis.empty_slot_count()
  if has_many_sets(empty_slots, candidates) and is_dead_end(basis, candidates, phases, alloy) {
    return []
  }

  // The order only matters if the step after this one looks for dead ends.
  if not has_many_sets(empty_slots - 1, candidates) { return candidates }
  key_phases = simplex.key_phases(basis.slots.filter_map(held => held), candidates, phases, alloy)
  candidates.sorted_by(at => not key_phases.has(at))
}

// `usable`, `is_dead_end` and `simplex.key_phases` each run the simplex method, and only if this is
// true. With one slot to fill, or few candidates, it's quicker to try them all.
fn has_many_sets(empty_slots: Int, candidates: [Size]) -> Bool {
  empty_slots > 1 and candidates.size > 8
}

// Leaves out candidates that no mixture of them has. If several planes fit under the alloy, each
// may touch many such phases, and which plane is found depends on the order of the rows.
fn usable(candidates: [Size], phases: [Phase], alloy: [Integer]) -> List<Size> {
  proved require every phase in candidates { phase < phases.size }
  claim every phase in result { phase < phases.size }
  claim make_as_much(result, candidates, phases, alloy)

  if not has_many_sets(alloy.size, candidates) { return candidates }
  wall = checked_wall(candidates, candidates, phases, alloy) else return candidates
  var on_wall = List<Size>()
  for done, at in candidates {
    invariant every each in candidates[..done] {
      dot_value(wall.potentials, phases[each].atoms) != 0 or is_among(each, on_wall)
    }

    if wall.side_of(phases[at].atoms) == :on { on_wall.push(at) }
  }

  prove every made: Recipe {
    if is_made_from(made, candidates, phases, alloy) { is_made_from(made, on_wall, phases, alloy) }
  } by {
    if is_made_from(made, candidates, phases, alloy) {
      plane.no_phase_is_beyond(wall, phases, alloy, made)
    }
  }

  if on_wall.size < candidates.size { usable(on_wall, phases, alloy) } else { on_wall }
}

// Returns true if the alloy can't be made from all of the basis's phases and some of the
// candidates.
fn is_dead_end(basis: Basis, candidates: [Size], phases: [Phase], alloy: [Integer]) -> Bool {
  proved require basis.is_right(phases)
  claim if result { has_no_completion(basis, candidates, phases, alloy) }

  needed = basis.slots.filter_map(held => held)
  wall = checked_wall(needed, needed + candidates, phases, alloy) else return false
  if not needed.any(at => wall.side_of(phases[at].atoms) == :beyond) { return false }

  // Every completion would have this phase, which is beyond the wall.
  prove any at, phase in phases {
    basis.holds(at) and dot_value(wall.potentials, phase.atoms) > 0
  }

  prove every made: Recipe { not is_completion(made, basis, candidates, phases, alloy) } by {
    if is_completion(made, basis, candidates, phases, alloy) {
      plane.no_phase_is_beyond(wall, phases, alloy, made)
    }
  }

  true
}

// Returns `simplex.wall_against`, if no allowed phase is behind it and the alloy isn't beyond it.
// Then no mixture of the allowed phases can make the alloy and have one that's beyond it.
fn checked_wall(needed: [Size], allowed: [Size], phases: [Phase], alloy: [Integer]) -> Plane? {
  claim if result is some(wall) {
    wall.potentials.size == alloy.size
      and dot_value(wall.potentials, alloy) <= 0
      and every at, phase in phases {
        not is_among(at, allowed) or dot_value(wall.potentials, phase.atoms) >= 0
      }
  }

  wall = simplex.wall_against(needed, allowed, phases, alloy)
  if wall.potentials.size != alloy.size or wall.side_of(alloy) == :beyond { return none }
  if allowed.any(at => wall.side_of(phases[at].atoms) == :behind) { return none }
  wall
}
