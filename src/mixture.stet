// Phases, their mixtures, and what it means for a mixture to make an alloy.
//
// Everything is counted in whole numbers. Only ratios matter, so these cover every fraction.
import big { Integer }
import ./fraction { Fraction }

// How many atoms there are of each element. Phases and alloys list the elements in the same order.
pub type Atoms = List<Integer>

// A row that begins with # looks as if it doesn't count, so it mustn't become a phase.
pub type PhaseName = Text where not it.starts_with("#")

// One unit of a phase has these atoms and this energy.
pub data Phase { name: PhaseName, atoms: Atoms, energy: Integer, is_brittle: Bool }

// `phase` is a position in the list of phases.
pub data Part { phase: Size, units: Integer }

// The parts together hold the alloy's atoms `batches` times over.
pub data Mixture { parts: List<Part>, batches: Integer }

pub spec fn atoms_in(phases: [Phase], parts: [Part], element: Int) -> Int {
  parts.sum(part => part.units.value() * unit_atoms(phases, part.phase, element))
}

pub spec fn energy_in(phases: [Phase], parts: [Part]) -> Int {
  parts.sum(part => part.units.value() * unit_energy(phases, part.phase))
}

pub spec fn unit_atoms(phases: [Phase], phase: Int, element: Int) -> Int {
  if 0 <= phase < phases.size { value_at(phases[phase].atoms, element) } else { 0 }
}

pub spec fn unit_energy(phases: [Phase], phase: Int) -> Int {
  if 0 <= phase < phases.size { phases[phase].energy.value() } else { 0 }
}

pub spec fn value_at(numbers: [Integer], at: Int) -> Int {
  if 0 <= at < numbers.size { numbers[at].value() } else { 0 }
}

// The phases together contain exactly the alloy's amount of each element, and none is negative.
pub spec fn makes(phases: [Phase], mixture: Mixture, alloy: [Integer]) -> Bool {
  mixture.batches.value() > 0
    and every part in mixture.parts { part.phase < phases.size and part.units.value() >= 0 }
    and every element in 0..alloy.size {
      atoms_in(phases, mixture.parts, element) == mixture.batches.value() * alloy[element].value()
    }
}

// Each phase has a count for every element. None is negative, and they aren't all zero.
pub spec fn are_compositions(phases: [Phase], element_count: Int) -> Bool {
  every phase in phases {
    phase.atoms.size == element_count
      and every count in phase.atoms { count.value() >= 0 }
      and any count in phase.atoms { count.value() > 0 }
  }
}

pub fn has_compositions(phases: [Phase], element_count: Size) -> Bool {
  claim if result { are_compositions(phases, element_count) }

  phases.all(phase => {
    phase.atoms.size == element_count
      and phase.atoms.all(count => count.sign() >= 0)
      and phase.atoms.any(count => count.sign() > 0)
  })
}

pub fn Mixture.is_balanced(self, phases: [Phase], alloy: [Integer]) -> Bool {
  claim result == makes(phases, self, alloy)

  prove every part in @parts {
    if part.units.negative { not part.units.is_zero() }
  }

  if @batches.negative or @batches.is_zero() { return false }
  if @parts.any(part => part.phase >= phases.size or part.units.negative) { return false }
  for element, count in alloy {
    if @count_atoms(phases, element).compare(@batches.mul(count)) != 0 { return false }
  }

  true
}

fn Mixture.count_atoms(self, phases: [Phase], element: Size) -> Integer {
  claim result.value() == atoms_in(phases, @parts, element)

  var count = Integer.from_int(0)
  for at, part in @parts {
    invariant count.value() == atoms_in(phases, @parts[..at], element)

    count = count.add(part.units.mul(phases[part.phase].atoms[element]))
  }

  count
}

pub fn Mixture.energy(self, phases: [Phase]) -> Integer {
  claim result.value() == energy_in(phases, @parts)

  var energy = Integer.from_int(0)
  for at, part in @parts {
    invariant energy.value() == energy_in(phases, @parts[..at])

    energy = energy.add(part.units.mul(phases[part.phase].energy))
  }

  energy
}

pub spec fn total_value(counts: [Integer]) -> Int {
  range_list(0, counts.size).sum(at => value_at(counts, at))
}

pub fn total(counts: [Integer]) -> Integer {
  claim result.value() == total_value(counts)

  var sum = Integer.from_int(0)
  for at, count in counts {
    invariant sum.value() == range_list(0, at).sum(done => value_at(counts, done))

    sum = sum.add(count)
  }

  sum
}

// Returns each count's share of their total.
pub fn shares(counts: [Integer]) -> List<Fraction> {
  claim result.size == counts.size
  claim every at, share in result { share.is_ratio(value_at(counts, at), total_value(counts)) }

  whole = total(counts)
  counts.map(count => Fraction(count, whole))
}

pub fn Phase.is_pure(self) -> Bool { @atoms.count(count => not count.is_zero()) == 1 }

pub fn Phase.energy_per_atom(self) -> Fraction { Fraction(@energy, total(@atoms)) }

fn Mixture.atoms_by_part(self, phases: [Phase]) -> List<Integer> {
  @parts.map(part => part.units.mul(total(phases[part.phase].atoms)))
}

// Returns the share of all the atoms that's in each part.
pub fn Mixture.proportions(self, phases: [Phase]) -> List<Fraction> {
  shares(@atoms_by_part(phases))
}

pub fn Mixture.energy_per_atom(self, phases: [Phase]) -> Fraction {
  Fraction(@energy(phases), total(@atoms_by_part(phases)))
}
