// Searches for the plane under an alloy, by the simplex method. Callers check what it finds.
import big { Integer }
import ./basis { Basis, one_atom }
import ./mixture { Phase, total }
import ./plane { Plane, dot }

pub type Finding =
  | tangent(Plane)  // the plane that the alloy's lowest mixtures are on
  | wall(Plane)     // an upright plane between the alloy and all the phases

pub fn search(phases: [Phase], alloy: [Integer]) -> Finding {
  // Start from loose atoms, and move as many as possible into phases.
  var basis = Basis.empty(alloy.size)
  wall = descend(edit basis, phases, alloy, loose_atom_wall)
  if wall.side_of(alloy) != :on { return :wall(wall) }

  // No phase has a part in a slot that's still empty after this, so no atom comes loose again.
  for at, phase in phases {
    if not basis.slots.has(none) { break }
    basis.add_if_independent(at, phase.atoms)
  }

  :tangent(descend(edit basis, phases, alloy, current => plane_through(current, phases)))
}

// Returns a wall between the phases and every alloy that lies between these two, if there is one.
// The phases make such an alloy just if they make the sum of the two once more of each has been
// taken away. So taking one away counts as a phase, whose atoms are negative.
pub fn wall_along(phases: [Phase], first: [Integer], last: [Integer]) -> Plane {
  sum = List.filled_by(first.size, element => first[element].add(last[element]))
  var basis = Basis.empty(sum.size)
  descend(edit basis, phases + [removal_of(first), removal_of(last)], sum, loose_atom_wall)
}

// Returns a wall that shuts out one of the needed phases, if no mixture of the allowed ones has
// them all and makes the alloy. There's such a mixture just if one unit of each needed phase can be
// made by taking allowed phases away from some of the alloy.
pub fn wall_against(needed: [Size], allowed: [Size], phases: [Phase], alloy: [Integer]) -> Plane {
  sum = List.filled_by(alloy.size, element => total(needed.map(at => phases[at].atoms[element])))
  sources = [unnamed_phase(alloy)] + allowed.map(at => removal_of(phases[at].atoms))
  var basis = Basis.empty(sum.size)
  descend(edit basis, sources, sum, loose_atom_wall)
}

// Returns some of the candidates, such that the given phases and the rest can't make the alloy. It
// takes away those of one mixture after another, so they're few if all the mixtures rely on a few.
pub fn key_phases(
  given: [Size],
  candidates: [Size],
  phases: [Phase],
  alloy: [Integer],
) -> Set<Size> {
  var taken = Set<Size>()
  loop {
    left = candidates.filter(at => not taken.has(at))
    var basis = Basis.empty(alloy.size)
    wall = descend(edit basis, (left + given).map(at => phases[at]), alloy, loose_atom_wall)
    used = basis.slots.filter_map(held => left.get(try held))
    if used.is_empty() or wall.side_of(alloy) != :on { return taken }
    taken.extend(used)
  }
}

fn removal_of(atoms: [Integer]) -> Phase { unnamed_phase(atoms.map(count => count.neg())) }

fn unnamed_phase(take atoms: List<Integer>) -> Phase {
  Phase { name: "", atoms, energy: Integer.from_int(0), is_brittle: false }
}

// A phase is below this plane if forming it would use up loose atoms.
fn loose_atom_wall(basis: Basis) -> Plane {
  costs = basis.slots.map(held => Integer.from_int(if held is none { 1 } else { 0 }))
  Plane { potentials: potentials(basis, costs), scale: Integer.from_int(0) }
}

// A phase is below this plane if forming it would lower the energy.
fn plane_through(basis: Basis, phases: [Phase]) -> Plane {
  costs = basis.slots.map(held => held.map(phase => phases[phase].energy) else Integer.from_int(0))
  Plane { potentials: potentials(basis, costs), scale: basis.scale }
}

fn potentials(basis: Basis, slot_costs: [Integer]) -> List<Integer> {
  List.filled_by(
    basis.slots.size,
    element => dot(slot_costs, basis.inverse.map(row => row[element])),
  )
}

// Swaps phases into the basis until none is below its plane, and returns that plane.
fn descend(
  edit basis: Basis,
  phases: [Phase],
  alloy: [Integer],
  plane_of: fn(Basis) -> Plane,
) -> Plane {
  // If several slots run out at once, the search could go in circles. Imagining ever smaller traces
  // of the starting slots in the alloy breaks each such tie, which is the lexicographic rule.
  var targets: List<List<Integer>> = [copy alloy]
  for slot, held in basis.slots {
    targets.push(held.map(phase => phases[phase].atoms) else one_atom(slot, alloy.size))
  }

  loop {
    plane = plane_of(basis)
    entering = deepest_below(plane, phases) else return plane
    used = basis.amounts(phases[entering].atoms)
    basis.put(first_to_run_out(basis, used, targets), entering, used)
  }
}

// Returns the phase that's furthest below the plane, per atom. That only saves steps, so it does no
// harm that a removal is ranked wrongly.
fn deepest_below(plane: Plane, phases: [Phase]) -> Size? {
  var deepest: Size? = none
  var least_height = Integer.from_int(0), its_atoms = Integer.from_int(1)
  for at, phase in phases {
    height = plane.height_of(phase)
    if not height.negative { continue }
    atoms = total(phase.atoms)
    if height.mul(its_atoms).compare(least_height.mul(atoms)) < 0 {
      deepest = at
      least_height = height
      its_atoms = atoms
    }
  }

  deepest
}

// Returns the slot that runs out first as a new phase forms, which takes `used` from each.
fn first_to_run_out(basis: Basis, used: [Integer], targets: [List<Integer>]) -> Size {
  var first: Size? = none
  for slot, amount in used {
    if amount.sign() <= 0 { continue }
    if first is some(rival) and runs_out_before(basis, rival, slot, used, targets) { continue }
    first = slot
  }

  first else panic("a phase has atoms, so it can't form from nothing")
}

fn runs_out_before(
  basis: Basis,
  slot: Size,
  other: Size,
  used: [Integer],
  targets: [List<Integer>],
) -> Bool {
  for target in targets {
    supply = dot(basis.inverse[slot], target)
    other_supply = dot(basis.inverse[other], target)
    order = supply.mul(used[other]).compare(other_supply.mul(used[slot]))
    if order != 0 { return order < 0 }
  }

  panic("the starting slots are independent, so they break every tie")
}
