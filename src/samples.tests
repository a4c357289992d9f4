// Short ways for tests to write alloys, phases and mixtures.
import big { Integer }
import ./mixture { Atoms, Mixture, Part, Phase }

pub fn atoms_of(counts: [Int]) -> Atoms { counts.map(count => Integer.from_int(count)) }

// The counts of a pure element: one atom of it, and none of the others.
pub fn pure_counts(element: Int, element_count: Size) -> List<Int> {
  List.filled_by(element_count, at => if at == element { 1 } else { 0 })
}

// `energy` is that of all the atoms together.
pub fn phase_of(name: Str, counts: [Int], energy: Int, is_brittle: Bool = false) -> Phase {
  Phase { name, atoms: atoms_of(counts), energy: Integer.from_int(energy), is_brittle }
}

// Each part is a phase's position and its number of units.
pub fn mixture_of(parts: [(Size, Int)], batches: Int) -> Mixture {
  Mixture {
    parts: parts.map(((phase, units)) => Part { phase, units: Integer.from_int(units) }),
    batches: Integer.from_int(batches),
  }
}

// Two elements, and a compound of one atom of each.
pub fn binary(compound_energy: Int) -> List<Phase> {
  [phase_of("A", [1, 0], 0), phase_of("B", [0, 1], 0), phase_of("AB", [1, 1], compound_energy)]
}

// The numbers in generated tables are small, so that ties and repeated compositions are common.
pub type Count = Int where 0 <= it <= 3
pub type Energy = Int where -2 <= it <= 1
pub type ElementCount = Int where 1 <= it <= 5
pub data Row { counts: [Count; 5], energy: Energy, is_brittle: Bool }
pub type Rows = List<Row> where it.size <= 6

pub data Sample {
  element_count: ElementCount,
  has_pure_elements: Bool,
  rows: Rows,
  alloy_counts: [Count; 5],
}

fn Sample.composition(self, counts: [Count; 5]) -> List<Int> {
  var kept = counts[..@element_count].map(count => Int(count))
  if kept.sum() == 0 { kept[0] = 1 }
  kept
}

pub fn Sample.alloy(self) -> Atoms { atoms_of(@composition(@alloy_counts)) }

pub fn Sample.phases(self) -> List<Phase> {
  var phases = List<Phase>()
  for at, row in @rows {
    phases.push(phase_of("P{at}", @composition(row.counts), row.energy, row.is_brittle))
  }

  if @has_pure_elements {
    for element in 0..@element_count {
      phases.push(phase_of("E{element}", pure_counts(element, @element_count), 0))
    }
  }

  phases
}
