// By atoms or by weight. Other modules ask the Measure, and never test which it is.
import big { Integer }
import ./addition { Addition }
import ./brittleness { Ranges }
import ./fraction { Fraction }
import ./mixture { Atoms, Mixture, Phase, shares, total_value }
import ./recipe { item, values }
import ./weight { Masses }

// What the user's amounts and the report's proportions count.
pub type Measure = atoms | weight(Masses)

pub fn Measure.word(self) -> Str {
  match self {
    :atoms => "atoms"
    :weight(_) => "weight"
  }
}

// Returns the measure that an alloy is converted to before it's settled, if it needs converting.
pub fn Measure.converted_to(self) -> Measure? {
  match self {
    :atoms => none
    :weight(_) => Measure.atoms
  }
}

// How much of the element is in these atoms.
pub spec fn Measure.amount_of(self, element: Int, atoms: [Int]) -> Int {
  match self {
    :atoms => item(atoms, element)
    :weight(masses) => masses.weight_of(element, atoms)
  }
}

pub spec fn Measure.whole_amount(self, atoms: [Integer]) -> Int {
  match self {
    :atoms => total_value(atoms)
    :weight(masses) => masses.whole_weight(values(atoms))
  }
}

// It can measure an alloy of this many elements.
pub spec fn Measure.covers(self, element_count: Int) -> Bool {
  match self {
    :atoms => true
    :weight(masses) => masses.per_atom.size == element_count
  }
}

// These are the added element's two shares of one composition.
pub spec fn Measure.are_same_point(
  self,
  addition: Addition,
  by_atoms: Fraction,
  measured: Fraction,
) -> Bool {
  match self {
    :atoms => measured == by_atoms
    :weight(masses) => masses.are_same_point(addition, by_atoms, measured)
  }
}

// Returns atoms whose amounts are in this ratio.
pub fn Measure.atoms_for(self, amounts: [Integer]) -> Atoms {
  match self {
    :atoms => amounts
    :weight(masses) => masses.atoms_for(amounts)
  }
}

// Returns each element's share of the whole amount.
pub fn Measure.shares(self, atoms: [Integer]) -> List<Fraction> {
  match self {
    :atoms => shares(atoms)
    :weight(masses) => masses.shares(atoms)
  }
}

// Returns each part's share of the whole amount.
pub fn Measure.proportions(self, mixture: Mixture, phases: [Phase]) -> List<Fraction> {
  match self {
    :atoms => mixture.proportions(phases)
    :weight(masses) => masses.proportions(mixture, phases)
  }
}

pub fn Measure.added_share(self, addition: Addition, by_atoms: Fraction) -> Fraction {
  match self {
    :atoms => by_atoms
    :weight(masses) => masses.added_share(addition, by_atoms)
  }
}

pub fn Measure.share_by_atoms(self, addition: Addition, measured: Fraction) -> Fraction {
  match self {
    :atoms => measured
    :weight(masses) => masses.share_by_atoms(addition, measured)
  }
}

pub fn Measure.ranges(self, addition: Addition, by_atoms: Ranges) -> Ranges {
  match self {
    :atoms => by_atoms
    :weight(masses) => masses.ranges(addition, by_atoms)
  }
}
