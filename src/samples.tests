// Short ways for tests to write alloys, phases and mixtures.
import big { Integer }
import ./mixture { Atoms, Mixture, Part, Phase }

pub fn atoms_of(counts: [Int]) -> Atoms { counts.map(count => Integer.from_int(count)) }

// `energy` is that of all the atoms together.
pub fn phase_of(name: Str, counts: [Int], energy: Int, is_brittle: Bool = false) -> Phase {
  Phase { name, atoms: atoms_of(counts), energy: Integer.from_int(energy), is_brittle }
}

// Each part is a phase's position and its number of units.
pub fn mixture_of(parts: [(Size, Int)], batches: Int) -> Mixture {
  Mixture {
    parts: parts.map(((phase, units)) => Part { phase, units: Integer.from_int(units) }),
    batches: Integer.from_int(batches),
  }
}

// Two elements, and a compound of one atom of each.
pub fn binary(compound_energy: Int) -> List<Phase> {
  [phase_of("A", [1, 0], 0), phase_of("B", [0, 1], 0), phase_of("AB", [1, 1], compound_energy)]
}
