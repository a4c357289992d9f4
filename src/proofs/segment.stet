// Why what holds at two alloys holds between them.
part of segment

proof fn ends_share_phases(
  phases: [Phase],
  at_first: Mixture,
  at_last: Mixture,
  mixture: Mixture,
  first: [Integer],
  last: [Integer],
) {
  require makes(phases, at_first, first), makes(phases, at_last, last), has_no_empty_part(mixture)
  require together_have_same_phases(at_first, at_last, mixture)
  claim recipe_of(phases, at_first).makes(phases, values(first))
  claim recipe_of(phases, at_last).makes(phases, values(last))
  claim every phase in 0..phases.size {
    recipe_of(phases, mixture).has(phase)
      == (recipe_of(phases, at_first).has(phase) or recipe_of(phases, at_last).has(phase))
  }

  recipe.mixture_is_recipe(phases, at_first, first)
  recipe.mixture_is_recipe(phases, at_last, last)
  recipe.units_are_parts(phases, mixture)
  recipe.units_are_parts(phases, at_first)
  recipe.units_are_parts(phases, at_last)
  prove every at in 0..mixture.parts.size {
    at_first.parts[at].phase == mixture.parts[at].phase
      and at_last.parts[at].phase == mixture.parts[at].phase
      and (at_first.parts[at].units.value() > 0 or at_last.parts[at].units.value() > 0)
  }
}

pub proof fn ends_make_inside(
  phases: [Phase],
  at_first: Recipe,
  at_last: Recipe,
  made: Recipe,
  first: [Int],
  last: [Int],
  inside: Between,
) {
  require at_first.makes(phases, first),
    at_last.makes(phases, last),
    inside.lies_between(first, last)
  require made.units.size == phases.size
  require every phase in 0..phases.size {
    made.has(phase) == (at_first.has(phase) or at_last.has(phase))
  }

  claim can_be_made_from(phases, made, inside.alloy)

  (a, b) = (inside.of_first * at_last.batches, inside.of_last * at_first.batches)
  mixed = Recipe {
    units: combined(a, at_first, b, at_last).units,
    batches: at_first.batches * at_last.batches * inside.batches,
  }

  prove every element in 0..inside.alloy.size {
    sum_product(mixed.units, contents(phases, element)) == mixed.batches * inside.alloy[element]
  } by {
    recipe.totals_combine(a, at_first, b, at_last, contents(phases, element))
  }

  prove every phase in 0..phases.size {
    mixed.units[phase] >= 0 and mixed.has(phase) == made.has(phase)
  }
}

proof fn inside_is_beyond(
  wall: Plane,
  phases: [Phase],
  first: [Integer],
  last: [Integer],
  inside: Between,
) {
  require plane.is_floor(wall, phases), wall.scale.value() == 0, wall.potentials.size == first.size
  require inside.lies_between(values(first), values(last))

  spec at_first = plane.dot_value(wall.potentials, first)
  spec at_last = plane.dot_value(wall.potentials, last)

  require at_first >= 0, at_last >= 0, at_first + at_last > 0

  claim nothing_makes(phases, inside.alloy)

  potentials = values(wall.potentials)
  plane.dot_is_sum_product(wall.potentials, first)
  plane.dot_is_sum_product(wall.potentials, last)
  recipe.sums_combine(
    first.size,
    inside.batches,
    at => item(inside.alloy, at),
    inside.of_first,
    at => item(values(first), at),
    inside.of_last,
    at => item(values(last), at),
    at => item(potentials, at),
  )
  prove inside.batches * sum_product(inside.alloy, potentials)
    == inside.of_first * at_first + inside.of_last * at_last
  plane.nothing_is_beyond(wall, phases, inside.alloy)
}
