// Converts between atoms and weights.
//
// An alloy is turned into atoms before it's settled, and the answers are only turned into weights
// afterward, so the masses have no say in what forms.
import big { Integer }
import ./addition { Addition }
import ./brittleness { Interval, Ranges }
import ./fraction { Fraction }
import ./mixture { Atoms, Mixture, Phase, shares }
import ./plane { dot }

// The weight of an atom of each of an alloy's elements, in a unit that makes them whole numbers.
pub type Masses { per_atom: List<Integer> }

pub fn Masses.new(masses: [Fraction]) -> Masses {
  require masses.all(mass => mass.sign() > 0)

  Masses { per_atom: fraction.clear_denominators(masses) }
}

// Returns atoms whose weights are in this ratio.
pub fn Masses.atoms_for(self, weights: [Integer]) -> Atoms {
  counts = List.filled_by(weights.size, at => Fraction(weights[at], @per_atom[at]))
  fraction.clear_denominators(counts)
}

// Returns each element's share of the weight.
pub fn Masses.shares(self, atoms: [Integer]) -> List<Fraction> {
  List.filled_by(atoms.size, element => @share_of(element, atoms))
}

fn Masses.share_of(self, element: Size, atoms: [Integer]) -> Fraction {
  Fraction(@per_atom[element].mul(atoms[element]), dot(@per_atom, atoms))
}

// Returns the share of the whole weight that's in each part.
pub fn Masses.proportions(self, mixture: Mixture, phases: [Phase]) -> List<Fraction> {
  shares(mixture.parts.map(part => part.units.mul(dot(@per_atom, phases[part.phase].atoms))))
}

// Returns the added element's share of the weight, when it has this share of the atoms.
pub fn Masses.added_share(self, addition: Addition, by_atoms: Fraction) -> Fraction {
  @share_of(addition.element, addition.alloy_at(by_atoms))
}

pub fn Masses.ranges(self, addition: Addition, by_atoms: Ranges) -> Ranges {
  Ranges {
    free: by_atoms.free.map(interval => @interval(addition, interval)),
    uncertain: by_atoms.uncertain.map(interval => @interval(addition, interval)),
  }
}

// The two shares rise together, so it's enough to convert the ends.
fn Masses.interval(self, addition: Addition, by_atoms: Interval) -> Interval {
  Interval {
    ..by_atoms,
    from: @added_share(addition, by_atoms.from),
    to: @added_share(addition, by_atoms.to),
  }
}
