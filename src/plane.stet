// Planes of chemical potential, which show that an answer is right however it was found.
//
// If no phase is below a plane, then no mixture is either. So a mixture of phases that are on the
// plane has the lowest energy. This is the metallurgist's common tangent.
import big { Integer }
import ./mixture { Mixture, Phase, energy_in, makes, unit_atoms, value_at }
import ./recipe { Recipe, contents, energies, item, nothing_makes, recipe_of, values, sum_product }

part proofs/plane

// One atom of an element has the energy `potentials[element] / scale` on the plane. If `scale` is
// 0, the plane is upright: a wall between compositions, whatever their energy.
pub data Plane { potentials: List<Integer>, scale: Integer }

pub spec fn dot_value(factors: [Integer], counts: [Integer]) -> Int {
  range_list(0, factors.size).sum(at => value_at(factors, at) * value_at(counts, at))
}

pub fn dot(factors: [Integer], counts: [Integer]) -> Integer {
  claim result.value() == dot_value(factors, counts)

  var sum = Integer.from_int(0)
  for at, factor in factors {
    invariant sum.value() == range_list(0, at).sum(i => value_at(factors, i) * value_at(counts, i))

    sum = sum.add(factor.mul(counts[at]))
  }

  sum
}

pub spec fn height(plane: Plane, phase: Phase) -> Int {
  plane.scale.value() * phase.energy.value() - dot_value(plane.potentials, phase.atoms)
}

// Returns how far a unit of the phase is above the plane, times the plane's scale.
pub fn Plane.height_of(self, phase: Phase) -> Integer {
  claim result.value() == height(self, phase)

  @scale.mul(phase.energy).sub(dot(@potentials, phase.atoms))
}

pub spec fn is_floor(plane: Plane, phases: [Phase]) -> Bool {
  every phase in phases { height(plane, phase) >= 0 }
}

fn Plane.has_none_below(self, phases: [Phase]) -> Bool {
  claim if result { is_floor(self, phases) }

  phases.all(phase => not @height_of(phase).negative)
}

pub spec fn Plane.has_all_of(self, phases: [Phase], made: Recipe) -> Bool {
  every at, phase in phases { not made.has(at) or height(self, phase) == 0 }
}

// The recipe is a lowest one, and no lowest one has a phase that's off the plane.
pub spec fn Plane.touches(self, phases: [Phase], made: Recipe, alloy: [Int]) -> Bool {
  made.is_lowest(phases, alloy) and every other: Recipe {
    if other.is_lowest(phases, alloy) { @has_all_of(phases, other) }
  }
}

// Returns true if the plane shows that each of the mixtures is a lowest one for the alloy.
pub fn Plane.confirms(self, phases: [Phase], mixtures: [Mixture], alloy: [Integer]) -> Bool {
  claim if result {
    every mixture in mixtures {
      makes(phases, mixture, alloy) and @touches(phases, recipe_of(phases, mixture), values(alloy))
    }
  }

  if @potentials.size != alloy.size or @scale.negative or @scale.is_zero() { return false }
  if not @has_none_below(phases) { return false }
  for mixture in mixtures {
    if not mixture.is_balanced(phases, alloy) { return false }
    on_plane = mixture.batches.mul(dot(@potentials, alloy))
    if @scale.mul(mixture.energy(phases)).compare(on_plane) != 0 { return false }
    proof mixture_touches(self, phases, mixture, alloy)
  }

  true
}

// Where a composition is in relation to a wall. No mixture is beyond it unless one of its phases
// is, and the same goes for behind.
pub type Side = behind | on | beyond

pub fn Plane.side_of(self, atoms: [Integer]) -> Side {
  claim (result == :behind) == (dot_value(@potentials, atoms) < 0)
  claim (result == :beyond) == (dot_value(@potentials, atoms) > 0)

  distance = dot(@potentials, atoms)
  if distance.is_zero() { :on } else if distance.negative { :behind } else { :beyond }
}

// Returns true if the plane is upright, with no phase beyond it.
pub fn Plane.is_wall(self, phases: [Phase]) -> Bool {
  claim if result { @scale.value() == 0 and is_floor(self, phases) }

  @scale.is_zero() and @has_none_below(phases)
}

// Returns true if the plane is a wall that has the alloy on one side and no phase on that side.
pub fn Plane.rules_out(self, phases: [Phase], alloy: [Integer]) -> Bool {
  claim if result { nothing_makes(phases, values(alloy)) }

  if @potentials.size != alloy.size or not @is_wall(phases) { return false }
  if @side_of(alloy) != :beyond { return false }
  proof dot_is_sum_product(@potentials, alloy)
  proof nothing_is_beyond(self, phases, values(alloy))

  true
}
