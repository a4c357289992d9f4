// The algebra of recipes.
part of recipe

pub spec fn combined(a: Int, first: Recipe, b: Int, second: Recipe) -> Recipe {
  Recipe {
    units: range_list(0, first.units.size)
      .map(at => a * item(first.units, at) + b * item(second.units, at)),
    batches: a * first.batches + b * second.batches,
  }
}

pub proof fn sums_combine(
  count: Int,
  c: Int,
  z: fn(Int) -> Int,
  a: Int,
  x: fn(Int) -> Int,
  b: Int,
  y: fn(Int) -> Int,
  factor: fn(Int) -> Int,
) {
  require every at in 0..count { c * z(at) == a * x(at) + b * y(at) }
  decreases count
  claim c * range_list(0, count).sum(at => z(at) * factor(at))
    == a * range_list(0, count).sum(at => x(at) * factor(at))
      + b * range_list(0, count).sum(at => y(at) * factor(at))

  if count > 0 { sums_combine(count - 1, c, z, a, x, b, y, factor) }
}

pub proof fn one_term(count: Int, only: Int, term: fn(Int) -> Int) {
  require 0 <= only < count, every at in 0..count { at == only or term(at) == 0 }
  claim range_list(0, count).sum(term) == term(only)

  sum_differs_at(range_list(0, count), only, term, _ => 0)
}

pub proof fn totals_combine(a: Int, first: Recipe, b: Int, second: Recipe, per_unit: [Int]) {
  require first.units.size == second.units.size
  claim sum_product(combined(a, first, b, second).units, per_unit)
    == a * sum_product(first.units, per_unit) + b * sum_product(second.units, per_unit)

  sum = combined(a, first, b, second).units
  sums_combine(
    sum.size,
    1,
    at => item(sum, at),
    a,
    at => item(first.units, at),
    b,
    at => item(second.units, at),
    at => item(per_unit, at),
  )
}

pub proof fn quantities_combine(a: Int, x: [Int], b: Int, y: [Int], sum: [Int], units: [Int]) {
  require every at in 0..units.size { item(sum, at) == a * item(x, at) + b * item(y, at) }
  claim sum_product(units, sum) == a * sum_product(units, x) + b * sum_product(units, y)

  sums_combine(
    units.size,
    1,
    at => item(sum, at),
    a,
    at => item(x, at),
    b,
    at => item(y, at),
    at => item(units, at),
  )
}

pub proof fn no_term_exceeds(units: [Int], per_unit: [Int]) {
  require every at in 0..units.size { units[at] * item(per_unit, at) >= 0 }
  claim sum_product(units, per_unit) >= 0
  claim every at in 0..units.size {
    units[at] * item(per_unit, at) <= sum_product(units, per_unit)
  }
}

pub proof fn total_is_zero(units: [Int], per_unit: [Int]) {
  require every at in 0..units.size { units[at] == 0 or item(per_unit, at) == 0 }
  claim sum_product(units, per_unit) == 0
}

pub proof fn total_by_parts(phases: [Phase], parts: [Part], per_unit: [Int]) {
  require per_unit.size == phases.size
  decreases parts.size
  claim sum_product(units_by_phase(phases, parts), per_unit)
    == parts.sum(part => part.units.value() * item(per_unit, part.phase))

  units = units_by_phase(phases, parts)
  if parts.last() is some(last) {
    total_by_parts(phases, parts[..parts.size - 1], per_unit)
    earlier = units_by_phase(phases, parts[..parts.size - 1])
    prove every at in 0..phases.size {
      item(units, at) == item(earlier, at) + if at == last.phase { last.units.value() } else { 0 }
    }

    if last.phase < phases.size {
      sum_differs_at(
        range_list(0, phases.size),
        last.phase,
        at => item(units, at) * item(per_unit, at),
        at => item(earlier, at) * item(per_unit, at),
      )
    } else {
      prove units == earlier
    }
  } else {
    total_is_zero(units, per_unit)
  }
}

pub proof fn parts_hold(phases: [Phase], parts: [Part], element: Int) {
  claim sum_product(units_by_phase(phases, parts), contents(phases, element))
    == atoms_in(phases, parts, element)

  total_by_parts(phases, parts, contents(phases, element))
}

pub proof fn mixture_is_recipe(phases: [Phase], mixture: Mixture, alloy: [Integer]) {
  require makes(phases, mixture, alloy)
  claim recipe_of(phases, mixture).makes(phases, values(alloy))
  claim sum_product(recipe_of(phases, mixture).units, energies(phases))
    == energy_in(phases, mixture.parts)

  total_by_parts(phases, mixture.parts, energies(phases))
  prove every element in 0..alloy.size {
    sum_product(units_by_phase(phases, mixture.parts), contents(phases, element))
      == atoms_in(phases, mixture.parts, element)
  } by {
    parts_hold(phases, mixture.parts, element)
  }
}

pub proof fn combination_adds_up(
  phases: [Phase],
  a: Int,
  first: Recipe,
  b: Int,
  second: Recipe,
  alloy: [Int],
) {
  require first.adds_up(phases, alloy), second.adds_up(phases, alloy)
  claim combined(a, first, b, second).adds_up(phases, alloy)

  sum = combined(a, first, b, second)
  prove every element in 0..alloy.size {
    sum_product(sum.units, contents(phases, element)) == sum.batches * alloy[element]
  } by {
    totals_combine(a, first, b, second, contents(phases, element))
  }
}

// Returns a reaction if the two have the same atoms, batch for batch.
pub spec fn difference(first: Recipe, second: Recipe) -> Recipe {
  combined(second.batches, first, -first.batches, second)
}

pub spec fn only(phases: [Phase], phase: Int) -> Recipe {
  Recipe {
    units: range_list(0, phases.size).map(at => if at == phase { 1 } else { 0 }),
    batches: 1,
  }
}

pub proof fn phase_makes_itself(phases: [Phase], phase: Int) {
  require 0 <= phase < phases.size
  claim only(phases, phase).makes(phases, values(phases[phase].atoms))

  (units, atoms) = (only(phases, phase).units, phases[phase].atoms)
  prove every element in 0..atoms.size {
    sum_product(units, contents(phases, element)) == value_at(atoms, element)
  } by {
    one_term(units.size, phase, at => item(units, at) * item(contents(phases, element), at))
  }
}

// A recipe with no negative amount has some of each element that one of its phases has.
pub proof fn has_atoms_of(phases: [Phase], made: Recipe, phase: Int, element: Int) {
  require 0 <= phase < phases.size, made.units.size == phases.size, made.has(phase)
  require every units in made.units { units >= 0 }
  require every each in phases { value_at(each.atoms, element) >= 0 }
  claim if value_at(phases[phase].atoms, element) > 0 {
    sum_product(made.units, contents(phases, element)) > 0
  }

  no_term_exceeds(made.units, contents(phases, element))
}

// If a/b <= c/d and c/d <= e/f, then a/b <= e/f.
pub proof fn ratios_chain(a: Int, b: Int, c: Int, d: Int, e: Int, f: Int) {
  require b > 0, d > 0, f > 0, a * d <= c * b, c * f <= e * d
  claim a * f <= e * b
}

// A mixture has just the phases that its parts name, apart from any that it has none of.
pub proof fn units_are_parts(phases: [Phase], mixture: Mixture) {
  require every part in mixture.parts { part.units.value() >= 0 }
  claim every phase in 0..phases.size {
    recipe_of(phases, mixture).has(phase)
      == any part in mixture.parts { part.phase == phase and part.units.value() > 0 }
  }
}
