// Mixtures as claims speak of them. None of this is built into the program.
//
// A Mixture is one that the program has worked out. A Recipe is any that nature could make, with
// numbers of any size, so proofs can add and subtract them. So "lowest" and "can't be made" are
// defined over recipes, which covers every Mixture too (see `mixture_is_recipe`).
//
// Only "makes" has both forms. `mixture.makes` is also claimed of an answer, since that's reported
// part by part, and `recipe_of` would hide a part that names no phase of the table.
import big { Integer }
import ./mixture { Mixture, Part, Phase, atoms_in, energy_in, makes, value_at }

part proofs/recipe

// The units of each of the table's phases, which together hold an alloy's atoms `batches` times
// over.
pub spec data Recipe { units: List<Int>, batches: Int }

pub spec fn item(numbers: [Int], at: Int) -> Int {
  if 0 <= at < numbers.size { numbers[at] } else { 0 }
}

// The total of some quantity, given how much of it is in a unit of each phase.
pub spec fn sum_product(units: [Int], per_unit: [Int]) -> Int {
  opaque
  range_list(0, units.size).sum(at => item(units, at) * item(per_unit, at))
}

pub spec fn values(numbers: [Integer]) -> [Int] { numbers.map(number => number.value()) }
pub spec fn energies(phases: [Phase]) -> [Int] { phases.map(phase => phase.energy.value()) }

pub spec fn contents(phases: [Phase], element: Int) -> [Int] {
  phases.map(phase => value_at(phase.atoms, element))
}

// The atoms add up, though some amounts may be negative.
pub spec fn Recipe.adds_up(self, phases: [Phase], alloy: [Int]) -> Bool {
  @units.size == phases.size and every element in 0..alloy.size {
    sum_product(@units, contents(phases, element)) == @batches * alloy[element]
  }
}

pub spec fn Recipe.makes(self, phases: [Phase], alloy: [Int]) -> Bool {
  @adds_up(phases, alloy) and @batches > 0 and every units in @units { units >= 0 }
}

pub spec fn Recipe.has(self, phase: Int) -> Bool { item(@units, phase) != 0 }

pub spec fn Recipe.has_only_phases_of(self, other: Recipe) -> Bool {
  every phase in 0..@units.size { not @has(phase) or other.has(phase) }
}

pub spec fn Recipe.has_same_phases(self, other: Recipe) -> Bool {
  @has_only_phases_of(other) and other.has_only_phases_of(self)
}

// This is positive if the recipe has more of a quantity than the other, batch for batch.
pub spec fn Recipe.excess_over(self, other: Recipe, per_unit: [Int]) -> Int {
  sum_product(@units, per_unit) * other.batches - sum_product(other.units, per_unit) * @batches
}

// The recipe makes the alloy, and none that does has less energy.
pub spec fn Recipe.is_lowest(self, phases: [Phase], alloy: [Int]) -> Bool {
  @makes(phases, alloy) and every other: Recipe {
    if other.makes(phases, alloy) { other.excess_over(self, energies(phases)) >= 0 }
  }
}

pub spec fn nothing_makes(phases: [Phase], alloy: [Int]) -> Bool {
  every recipe: Recipe { not recipe.makes(phases, alloy) }
}

pub spec fn units_in(parts: [Part], phase: Int) -> Int {
  parts.sum(part => if part.phase == phase { part.units.value() } else { 0 })
}

pub spec fn units_by_phase(phases: [Phase], parts: [Part]) -> [Int] {
  range_list(0, phases.size).map(phase => units_in(parts, phase))
}

pub spec fn recipe_of(phases: [Phase], mixture: Mixture) -> Recipe {
  Recipe { units: units_by_phase(phases, mixture.parts), batches: mixture.batches.value() }
}
