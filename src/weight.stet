// Converts between atoms and weights.
//
// An alloy is turned into atoms before it's settled, and the answers are only turned into weights
// afterward, so the masses have no say in what forms.
import big { Integer }
import ./addition { Addition }
import ./brittleness { Interval, Ranges, is_in }
import ./fraction { Fraction }
import ./mixture {
  Atoms, Mixture, Part, Phase, are_compositions, atoms_in, makes, shares, total, total_value,
  unit_atoms, value_at,
}
import ./plane { dot, dot_value }
import ./recipe { item, recipe_of, values }

part proofs/weight

// The weight of an atom of each of an alloy's elements, in a unit that makes them whole numbers.
pub type Masses { pub readonly per_atom: List<Integer> }
  claim every mass in @per_atom { mass.value() > 0 }

pub spec fn Masses.weight_of(self, element: Int, atoms: [Int]) -> Int {
  value_at(@per_atom, element) * item(atoms, element)
}

pub spec fn Masses.whole_weight(self, atoms: [Int]) -> Int {
  range_list(0, @per_atom.size).sum(element => @weight_of(element, atoms))
}

pub spec fn Masses.is_share(self, share: Fraction, element: Int, atoms: [Int]) -> Bool {
  share.is_ratio(@weight_of(element, atoms), @whole_weight(atoms))
}

pub fn Masses.new(masses: [Fraction]) -> Masses {
  require masses.all(mass => mass.sign() > 0)
  claim fraction.are_in_same_ratio(masses, result.per_atom)

  Masses { per_atom: fraction.clear_denominators(masses) }
}

// Returns atoms whose weights are in this ratio.
pub fn Masses.atoms_for(self, weights: [Integer]) -> Atoms {
  claim result.size == weights.size and any scale: Integer {
    scale.value() > 0 and every element, weight in weights {
      @weight_of(element, values(result)) == scale.value() * weight.value()
    }
  }

  counts = List.filled_by(weights.size, at => Fraction(weights[at], @per_atom[at]))
  prove every at, count in counts { count.is_ratio(weights[at].value(), value_at(@per_atom, at)) }
  fraction.clear_denominators(counts)
}

// Returns each element's share of the weight.
pub fn Masses.shares(self, atoms: [Integer]) -> List<Fraction> {
  require atoms.size == @per_atom.size
  claim result.size == atoms.size
  claim every element, share in result { @is_share(share, element, values(atoms)) }

  List.filled_by(atoms.size, element => @share_of(element, atoms))
}

fn Masses.share_of(self, element: Size, atoms: [Integer]) -> Fraction {
  claim @is_share(result, element, values(atoms))

  Fraction(@per_atom[element].mul(atoms[element]), @weigh(atoms))
}

fn Masses.weigh(self, atoms: [Integer]) -> Integer {
  claim result.value() == @whole_weight(values(atoms))

  dot(@per_atom, atoms)
}

// A sample of a mixture weighs `whole`. Each of its parts has a weight, and holds a weight of one
// element.
pub spec data Assay { element: Int, whole: Int, parts: List<Int>, held: List<Int> }

// The assay's parts have these proportions, and each holds as much of the element as its phase
// does.
pub spec fn Masses.explains(
  self,
  assay: Assay,
  proportions: [Fraction],
  mixture: Mixture,
  phases: [Phase],
) -> Bool {
  proportions.size == assay.parts.size == assay.held.size == mixture.parts.size
    and every at, part in mixture.parts {
      part.phase < phases.size
        and proportions[at].is_ratio(assay.parts[at], assay.whole)
        and @is_content(assay.held[at], assay.parts[at], assay.element, phases[part.phase].atoms)
    }
}

// This much of the element is in a weight of `whole` that has the atoms' composition.
pub spec fn Masses.is_content(self, held: Int, whole: Int, element: Int, atoms: [Integer]) -> Bool {
  held * @whole_weight(values(atoms)) == whole * @weight_of(element, values(atoms))
}

// In these proportions, the phases together hold exactly the alloy's weight of each element.
pub spec fn Masses.conserves(
  self,
  proportions: [Fraction],
  mixture: Mixture,
  phases: [Phase],
  alloy: [Integer],
) -> Bool {
  proportions.size == mixture.parts.size and every assay: Assay {
    if @explains(assay, proportions, mixture, phases) {
      @is_content(assay.held.sum(), assay.whole, assay.element, alloy)
    }
  }
}

pub spec fn Masses.covers(self, phases: [Phase], alloy: [Integer]) -> Bool {
  alloy.size == @per_atom.size and are_compositions(phases, alloy.size)
}

// Returns the share of the whole weight that's in each part.
pub fn Masses.proportions(self, mixture: Mixture, phases: [Phase]) -> List<Fraction> {
  claim every alloy: Atoms {
    if @covers(phases, alloy) and makes(phases, mixture, alloy) {
      @conserves(result, mixture, phases, alloy)
    }
  }

  weights = mixture.parts.map(part => part.units.mul(@weigh(phases[part.phase].atoms)))
  proportions = shares(weights)
  prove every alloy: Atoms {
    if @covers(phases, alloy) and makes(phases, mixture, alloy) {
      @conserves(proportions, mixture, phases, alloy)
    }
  } by {
    weight_is_conserved(self, weights, proportions, mixture, phases, alloy)
  }

  proportions
}

// These are the added element's two shares of one composition.
pub spec fn Masses.are_same_point(
  self,
  addition: Addition,
  by_atoms: Fraction,
  by_weight: Fraction,
) -> Bool {
  addition.host.size == @per_atom.size
    and by_atoms.is_from_0_to_1()
    and @is_share(by_weight, addition.element, addition.atoms_at(by_atoms))
}

// Returns the added element's share of the weight, when it has this share of the atoms.
pub fn Masses.added_share(self, addition: Addition, by_atoms: Fraction) -> Fraction {
  require addition.host.size == @per_atom.size
  require by_atoms.sign() >= 0, by_atoms.numerator.compare(by_atoms.denominator) <= 0
  claim @are_same_point(addition, by_atoms, result)

  @share_of(addition.element, addition.alloy_at(by_atoms))
}

// Returns the added element's share of the atoms, when it has this share of the weight.
pub fn Masses.share_by_atoms(self, addition: Addition, by_weight: Fraction) -> Fraction {
  host_weight = by_weight.denominator.sub(by_weight.numerator)
  host_atoms = Fraction(host_weight.mul(total(addition.host)), @weigh(addition.host))
  added_atoms = Fraction(by_weight.numerator, @per_atom[addition.element])
  added_atoms.div(added_atoms.add(host_atoms))
}

pub fn Masses.ranges(self, addition: Addition, by_atoms: Ranges) -> Ranges {
  // A composition is in a range by weight just if it is by atoms.
  claim every share: Fraction, by_weight: Fraction {
    if @are_same_point(addition, share, by_weight) {
      is_in(result.free, by_weight) == is_in(by_atoms.free, share)
        and is_in(result.uncertain, by_weight) == is_in(by_atoms.uncertain, share)
    }
  }

  Ranges {
    free: by_atoms.free.map(interval => @interval(addition, interval)),
    uncertain: by_atoms.uncertain.map(interval => @interval(addition, interval)),
  }
}

// The two shares rise together, so it's enough to convert the ends.
fn Masses.interval(self, addition: Addition, by_atoms: Interval) -> Interval {
  claim every share: Fraction, by_weight: Fraction {
    if @are_same_point(addition, share, by_weight) { result.has(by_weight) == by_atoms.has(share) }
  }

  (from, to) = (@added_share(addition, by_atoms.from), @added_share(addition, by_atoms.to))
  converted = Interval { ..by_atoms, from, to }
  prove every share: Fraction, by_weight: Fraction {
    if @are_same_point(addition, share, by_weight) {
      converted.has(by_weight) == by_atoms.has(share)
    }
  } by {
    shares_rise_together(self, addition, by_atoms.from, converted.from, share, by_weight)
    shares_rise_together(self, addition, share, by_weight, by_atoms.to, converted.to)
  }

  converted
}
