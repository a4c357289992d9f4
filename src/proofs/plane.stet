// Why no mixture is below a plane that no phase is below.
part of plane

pub proof fn dot_is_sum_product(factors: [Integer], counts: [Integer]) {
  require factors.size == counts.size
  claim dot_value(factors, counts) == sum_product(values(counts), values(factors))

  unfold sum_product(values(counts), values(factors))
}

pub spec fn products(phases: [Phase], factors: [Integer]) -> [Int] {
  phases.map(phase => dot_value(factors, phase.atoms))
}

// With a factor for each element, a recipe's atoms have the same total by phases as by elements.
pub proof fn products_add_up(phases: [Phase], factors: [Integer], made: Recipe, alloy: [Int]) {
  require made.adds_up(phases, alloy), factors.size == alloy.size
  claim sum_product(made.units, products(phases, factors))
    == made.batches * sum_product(alloy, values(factors))

  prove every at in 0..phases.size {
    item(made.units, at) * item(products(phases, factors), at)
      == range_list(0, alloy.size).sum(element => cell(phases, factors, made, at, element))
  } by {
    sum_scaled(
      range_list(0, alloy.size),
      item(made.units, at),
      element => value_at(factors, element) * value_at(phases[at].atoms, element),
      element => cell(phases, factors, made, at, element),
    )
  }

  prove every element in 0..alloy.size {
    made.batches * (item(alloy, element) * item(values(factors), element))
      == range_list(0, phases.size).sum(at => cell(phases, factors, made, at, element))
  } by {
    unfold sum_product(made.units, contents(phases, element))
    sum_scaled(
      range_list(0, phases.size),
      value_at(factors, element),
      at => item(made.units, at) * item(contents(phases, element), at),
      at => cell(phases, factors, made, at, element),
    )
  }

  sum_by_rows_or_columns(
    range_list(0, phases.size),
    range_list(0, alloy.size),
    (at, element) => cell(phases, factors, made, at, element),
    at => item(made.units, at) * item(products(phases, factors), at),
    element => made.batches * (item(alloy, element) * item(values(factors), element)),
  )
  sum_scaled(
    range_list(0, alloy.size),
    made.batches,
    element => item(alloy, element) * item(values(factors), element),
    element => made.batches * (item(alloy, element) * item(values(factors), element)),
  )
}

spec fn cell(phases: [Phase], factors: [Integer], made: Recipe, at: Int, element: Int) -> Int {
  item(made.units, at) * value_at(factors, element) * unit_atoms(phases, at, element)
}

// A recipe is above a floor by the total of its phases' heights, and none of those is negative.
proof fn recipe_is_above(plane: Plane, phases: [Phase], made: Recipe, alloy: [Int]) {
  require is_floor(plane, phases), plane.potentials.size == alloy.size, made.makes(phases, alloy)

  spec above = plane.scale.value() * sum_product(made.units, energies(phases))
    - made.batches * sum_product(alloy, values(plane.potentials))
  claim above >= 0
  claim above > 0 or plane.has_all_of(phases, made)

  heights = phases.map(phase => height(plane, phase))
  products_add_up(phases, plane.potentials, made, alloy)
  recipe.quantities_combine(
    plane.scale.value(),
    energies(phases),
    -1,
    products(phases, plane.potentials),
    heights,
    made.units,
  )
  recipe.no_term_exceeds(made.units, heights)
}

proof fn mixture_touches(plane: Plane, phases: [Phase], mixture: Mixture, alloy: [Integer]) {
  require is_floor(plane, phases), plane.potentials.size == alloy.size, plane.scale.value() > 0
  require makes(phases, mixture, alloy)
  require plane.scale.value() * energy_in(phases, mixture.parts)
    == mixture.batches.value() * dot_value(plane.potentials, alloy)
  claim plane.touches(phases, recipe_of(phases, mixture), values(alloy))

  lowest = recipe_of(phases, mixture)
  recipe.mixture_is_recipe(phases, mixture, alloy)
  dot_is_sum_product(plane.potentials, alloy)
  prove every other: Recipe {
    if other.makes(phases, values(alloy)) { other.excess_over(lowest, energies(phases)) >= 0 }
  } by {
    excess_is_height(plane, phases, lowest, other, values(alloy))
  }
}

proof fn excess_is_height(
  plane: Plane,
  phases: [Phase],
  on_plane: Recipe,
  other: Recipe,
  alloy: [Int],
) {
  require is_floor(plane, phases), plane.potentials.size == alloy.size, plane.scale.value() > 0
  require on_plane.batches > 0, other.makes(phases, alloy)
  require plane.scale.value() * sum_product(on_plane.units, energies(phases))
    == on_plane.batches * sum_product(alloy, values(plane.potentials))

  spec excess = other.excess_over(on_plane, energies(phases))
  claim excess >= 0
  claim excess > 0 or plane.has_all_of(phases, other)

  recipe_is_above(plane, phases, other, alloy)
}

pub proof fn nothing_is_beyond(wall: Plane, phases: [Phase], alloy: [Int]) {
  require is_floor(wall, phases), wall.potentials.size == alloy.size, wall.scale.value() == 0
  require sum_product(alloy, values(wall.potentials)) > 0
  claim nothing_makes(phases, alloy)

  prove every made: Recipe { not made.makes(phases, alloy) } by {
    recipe_is_above(wall, phases, made, alloy)
  }
}

// If an alloy isn't beyond a wall, and a recipe for it has no phase behind that, it has none
// beyond.
pub proof fn no_phase_is_beyond(wall: Plane, phases: [Phase], alloy: [Integer], made: Recipe) {
  require made.makes(phases, values(alloy)), wall.potentials.size == alloy.size
  require dot_value(wall.potentials, alloy) <= 0
  require every at, phase in phases {
    not made.has(at) or dot_value(wall.potentials, phase.atoms) >= 0
  }

  claim every at, phase in phases {
    not made.has(at) or dot_value(wall.potentials, phase.atoms) == 0
  }

  dot_is_sum_product(wall.potentials, alloy)
  products_add_up(phases, wall.potentials, made, values(alloy))
  recipe.no_term_exceeds(made.units, products(phases, wall.potentials))
}
