// Why the listed mixtures account for every lowest one, here and at nearby compositions.
//
// The idea is to give each phase any cost. Running a blend's reaction never has to raise the cost,
// so one of the listed mixtures costs no more than any lowest recipe.
part of ties

// Returns `made` with a little of the step from `start` to `end` added, which are recipes for some
// other alloy. There are enough batches of `made` that none of its phases runs out.
spec fn nudged(made: Recipe, start: Recipe, end: Recipe) -> Recipe {
  combined(end.batches * start.units.sum() + 1, made, 1, difference(end, start))
}

proof fn nudge_works(
  phases: [Phase],
  made: Recipe,
  alloy: [Int],
  start: Recipe,
  end: Recipe,
  other_alloy: [Int],
  costs: [Int],
) {
  require made.makes(phases, alloy), other_alloy.size == alloy.size
  require start.makes(phases, other_alloy),
    end.makes(phases, other_alloy),
    start.has_only_phases_of(made)

  spec moved = nudged(made, start, end)
  claim moved.makes(phases, alloy)
  claim moved.excess_over(made, costs) == made.batches * end.excess_over(start, costs)

  step = difference(end, start)
  times = end.batches * start.units.sum() + 1
  recipe.combination_adds_up(phases, start.batches, end, -end.batches, start, other_alloy)
  recipe.combination_adds_up(phases, times, made, 1, step, alloy)
  recipe.totals_combine(start.batches, end, -end.batches, start, costs)
  recipe.totals_combine(times, made, 1, step, costs)
  prove every phase in 0..phases.size { moved.units[phase] >= 0 } by {
    prove start.units[phase] <= start.units.sum()
    mul_nonnegative(start.batches, end.units[phase])
    prove step.units[phase] == start.batches * end.units[phase] - end.batches * start.units[phase]
  }
}

// The phases of a lowest recipe are lowest for any alloy that they can make.
proof fn same_phases_are_lowest(
  phases: [Phase],
  lowest: Recipe,
  alloy: [Int],
  moved: Recipe,
  other_alloy: [Int],
) {
  require lowest.is_lowest(phases, alloy), other_alloy.size == alloy.size
  require moved.makes(phases, other_alloy), moved.has_only_phases_of(lowest)
  claim moved.is_lowest(phases, other_alloy)

  prove every other: Recipe {
    if other.makes(phases, other_alloy) { other.excess_over(moved, energies(phases)) >= 0 }
  } by {
    nudge_works(phases, lowest, alloy, moved, other, other_alloy, energies(phases))
  }
}

// Returns the position of the least fraction, among the first `count` with a positive denominator.
spec fn least_ratio(tops: [Int], bottoms: [Int], count: Int) -> Int {
  decreases count
  claim result == -1 or (0 <= result < count and item(bottoms, result) > 0)
  claim every at in 0..count {
    if item(bottoms, at) > 0 {
      result >= 0
        and item(tops, result) * item(bottoms, at) <= item(tops, at) * item(bottoms, result)
    }
  }

  if count <= 0 { return -1 }
  (least, last) = (least_ratio(tops, bottoms, count - 1), count - 1)
  if item(bottoms, last) <= 0 { return least }
  if least < 0 { return last }
  if item(tops, least) * item(bottoms, last) <= item(tops, last) * item(bottoms, least) {
    return least
  }

  prove every at in 0..last {
    if item(bottoms, at) > 0 {
      item(tops, last) * item(bottoms, at) <= item(tops, at) * item(bottoms, last)
    }
  } by {
    recipe.ratios_chain(
      item(tops, last),
      item(bottoms, last),
      item(tops, least),
      item(bottoms, least),
      item(tops, at),
      item(bottoms, at),
    )
  }

  last
}

spec fn phase_count(made: Recipe, end: Int) -> Int {
  range_list(0, end).count(phase => made.has(phase))
}

proof fn fewer_phases(smaller: Recipe, made: Recipe, gone: Int, end: Int) {
  require smaller.has_only_phases_of(made), made.has(gone), not smaller.has(gone)
  decreases end
  claim phase_count(smaller, end) + (if gone < end { 1 } else { 0 }) <= phase_count(made, end)
    or end < 0

  if end > 0 { fewer_phases(smaller, made, gone, end - 1) }
}

// Atoms can't come from nothing, so a reaction uses up some phase.
proof fn reaction_uses_a_phase(phases: [Phase], reaction: Recipe, made: Recipe, alloy: [Int]) {
  require are_compositions(phases, alloy.size), is_reaction_in(phases, reaction, made, alloy)
  claim any units in reaction.units { units < 0 }

  if every units in reaction.units { units >= 0 } {
    prove every phase in 0..phases.size { not reaction.has(phase) } by {
      prove every element, count in phases[phase].atoms { count.value() <= 0 } by {
        recipe.has_atoms_of(phases, reaction, phase, element)
      }
    }
  }
}

spec fn first_to_run_out(made: Recipe, reaction: Recipe) -> Int {
  least_ratio(made.units, reaction.units.map(units => -units), made.units.size)
}

// Returns what's left when the reaction has run as far as it can.
spec fn reacted(made: Recipe, reaction: Recipe) -> Recipe {
  gone = first_to_run_out(made, reaction)
  combined(-item(reaction.units, gone), made, item(made.units, gone), reaction)
}

proof fn reaction_removes_a_phase(
  phases: [Phase],
  made: Recipe,
  reaction: Recipe,
  alloy: [Int],
  best: Recipe,
  costs: [Int],
) {
  require are_compositions(phases, alloy.size),
    made.makes(phases, alloy),
    is_reaction_in(phases, reaction, made, alloy)
  require sum_product(reaction.units, costs) <= 0, best.batches > 0

  spec rest = reacted(made, reaction)
  claim rest.makes(phases, alloy) and rest.has_only_phases_of(made)
  claim phase_count(rest, phases.size) < phase_count(made, phases.size)
  claim rest.excess_over(best, costs) < 0 or made.excess_over(best, costs) >= 0

  reaction_uses_a_phase(phases, reaction, made, alloy)
  uses = reaction.units.map(units => -units)
  prove every phase in 0..phases.size { item(uses, phase) == -reaction.units[phase] }
  gone = first_to_run_out(made, reaction)
  prove 0 <= gone < phases.size
  (times, steps) = (-item(reaction.units, gone), item(made.units, gone))
  prove times > 0 and steps > 0
  recipe.combination_adds_up(phases, times, made, steps, reaction, alloy)
  recipe.totals_combine(times, made, steps, reaction, costs)
  prove every phase in 0..phases.size { rest.units[phase] >= 0 } by {
    prove rest.units[phase] == times * made.units[phase] + steps * reaction.units[phase]
  }

  prove rest.has_only_phases_of(made) and not rest.has(gone)
  fewer_phases(rest, made, gone, phases.size)
  prove rest.excess_over(best, costs)
    == times * made.excess_over(best, costs)
      + steps * best.batches * sum_product(reaction.units, costs)
}

// Returns the reaction in the direction that doesn't raise the cost.
spec fn downhill(reaction: Recipe, costs: [Int]) -> Recipe {
  if sum_product(reaction.units, costs) <= 0 {
    reaction
  } else {
    combined(-1, reaction, 0, reaction)
  }
}

proof fn downhill_is_reaction(
  phases: [Phase],
  reaction: Recipe,
  made: Recipe,
  alloy: [Int],
  costs: [Int],
) {
  require is_reaction_in(phases, reaction, made, alloy)
  claim is_reaction_in(phases, downhill(reaction, costs), made, alloy)
  claim sum_product(downhill(reaction, costs).units, costs) <= 0

  recipe.combination_adds_up(phases, -1, reaction, 0, reaction, alloy)
  recipe.totals_combine(-1, reaction, 0, reaction, costs)
}

proof fn same_proportions_cost_the_same(first: Recipe, second: Recipe, best: Recipe, costs: [Int]) {
  require has_same_proportions(first, second), first.units.size == second.units.size
  require first.batches > 0, second.batches > 0, first.excess_over(best, costs) >= 0
  claim second.excess_over(best, costs) >= 0

  recipe.totals_combine(second.batches, first, -first.batches, second, costs)
  recipe.total_is_zero(difference(first, second).units, costs)
  prove second.batches * first.excess_over(best, costs)
    == first.batches * second.excess_over(best, costs)
}

// If no listed mixture costs less than `best`, no lowest recipe does.
proof fn no_blend_costs_less(
  phases: [Phase],
  mixtures: [Mixture],
  alloy: [Int],
  best: Recipe,
  costs: [Int],
  made: Recipe,
) {
  require are_compositions(phases, alloy.size), lists_every_tie(phases, mixtures, alloy)
  require best.batches > 0, made.is_lowest(phases, alloy)
  require every mixture in mixtures { recipe_of(phases, mixture).excess_over(best, costs) >= 0 }
  decreases phase_count(made, phases.size)
  claim made.excess_over(best, costs) >= 0

  if mixtures.first_where(mixture => has_same_proportions(recipe_of(phases, mixture), made))
      is some(listed) {
    same_proportions_cost_the_same(recipe_of(phases, listed), made, best, costs)
  } else {
    prove every reaction: Recipe {
      if is_reaction_in(phases, reaction, made, alloy) { made.excess_over(best, costs) >= 0 }
    } by {
      downhill_is_reaction(phases, reaction, made, alloy, costs)
      reaction_removes_a_phase(phases, made, downhill(reaction, costs), alloy, best, costs)
      rest = reacted(made, downhill(reaction, costs))
      same_phases_are_lowest(phases, made, alloy, rest, alloy)
      no_blend_costs_less(phases, mixtures, alloy, best, costs, rest)
    }
  }
}

// Returns the position of the mixture that costs least, batch for batch.
spec fn cheapest(phases: [Phase], mixtures: [Mixture], costs: [Int]) -> Int {
  least_ratio(
    mixtures.map(mixture => sum_product(recipe_of(phases, mixture).units, costs)),
    mixtures.map(mixture => mixture.batches.value()),
    mixtures.size,
  )
}

proof fn none_is_cheaper(phases: [Phase], mixtures: [Mixture], alloy: [Int], costs: [Int]) {
  require mixtures.size > 0, lists_every_tie(phases, mixtures, alloy)

  spec best = cheapest(phases, mixtures, costs)
  claim 0 <= best < mixtures.size and every mixture in mixtures {
    recipe_of(phases, mixture).excess_over(recipe_of(phases, mixtures[best]), costs) >= 0
  }
}

// The phases of the cheapest mixture for one alloy are still the cheapest for the other.
proof fn cheapest_stays_cheapest(
  phases: [Phase],
  mixtures: [Mixture],
  alloy: [Int],
  costs: [Int],
  best: Recipe,
  moved: Recipe,
  lowest: Recipe,
  other_alloy: [Int],
) {
  require are_compositions(phases, alloy.size), other_alloy.size == alloy.size
  require lists_every_tie(phases, mixtures, alloy), best.is_lowest(phases, alloy)
  require every mixture in mixtures { recipe_of(phases, mixture).excess_over(best, costs) >= 0 }
  require moved.makes(phases, other_alloy),
    moved.has_only_phases_of(best),
    lowest.is_lowest(phases, other_alloy)
  claim lowest.excess_over(moved, costs) >= 0

  back = nudged(best, moved, lowest)
  nudge_works(phases, best, alloy, moved, lowest, other_alloy, energies(phases))
  as_low_is_lowest(phases, best, back, alloy)
  no_blend_costs_less(phases, mixtures, alloy, best, costs, back)
  nudge_works(phases, best, alloy, moved, lowest, other_alloy, costs)
}

proof fn as_low_is_lowest(phases: [Phase], lowest: Recipe, made: Recipe, alloy: [Int]) {
  require lowest.is_lowest(phases, alloy),
    made.makes(phases, alloy),
    made.excess_over(lowest, energies(phases)) <= 0
  claim made.is_lowest(phases, alloy)

  prove every other: Recipe {
    if other.makes(phases, alloy) { other.excess_over(made, energies(phases)) >= 0 }
  } by {
    recipe.ratios_chain(
      sum_product(made.units, energies(phases)),
      made.batches,
      sum_product(lowest.units, energies(phases)),
      lowest.batches,
      sum_product(other.units, energies(phases)),
      other.batches,
    )
  }
}

// Charge for each phase that the recipe doesn't have. The cheapest mixture then has none of those.
proof fn some_mixture_is_within(
  phases: [Phase],
  mixtures: [Mixture],
  alloy: [Int],
  lowest: Recipe,
  other_alloy: [Int],
) {
  require are_compositions(phases, alloy.size), other_alloy.size == alloy.size
  require mixtures.size > 0,
    lists_every_tie(phases, mixtures, alloy),
    lowest.is_lowest(phases, other_alloy)
  require every mixture in mixtures {
    can_be_made_from(phases, recipe_of(phases, mixture), other_alloy)
  }

  claim any mixture in mixtures { recipe_of(phases, mixture).has_only_phases_of(lowest) }

  costs = lowest.units.map(units => if units == 0 { 1 } else { 0 })
  none_is_cheaper(phases, mixtures, alloy, costs)
  best = recipe_of(phases, mixtures[cheapest(phases, mixtures, costs)])
  recipe.total_is_zero(lowest.units, costs)
  prove every moved: Recipe {
    if moved.makes(phases, other_alloy) and moved.has_same_phases(best) {
      best.has_only_phases_of(lowest)
    }
  } by {
    cheapest_stays_cheapest(phases, mixtures, alloy, costs, best, moved, lowest, other_alloy)
    recipe.no_term_exceeds(moved.units, costs)
    prove sum_product(moved.units, costs) <= 0
  }
}

// Pay for having the phase. The cheapest mixture then has it.
proof fn some_mixture_has(
  phases: [Phase],
  mixtures: [Mixture],
  alloy: [Int],
  lowest: Recipe,
  other_alloy: [Int],
  phase: Int,
) {
  require are_compositions(phases, alloy.size), other_alloy.size == alloy.size, lowest.has(phase)
  require mixtures.size > 0,
    lists_every_tie(phases, mixtures, alloy),
    lowest.is_lowest(phases, other_alloy)
  require every mixture in mixtures {
    can_be_made_from(phases, recipe_of(phases, mixture), other_alloy)
  }

  claim is_in_any(phases, mixtures, phase)

  costs = range_list(0, phases.size).map(at => if at == phase { -1 } else { 0 })
  none_is_cheaper(phases, mixtures, alloy, costs)
  best = recipe_of(phases, mixtures[cheapest(phases, mixtures, costs)])
  recipe.one_term(phases.size, phase, at => item(lowest.units, at) * item(costs, at))
  prove sum_product(lowest.units, costs) < 0
  prove every moved: Recipe {
    if moved.makes(phases, other_alloy) and moved.has_same_phases(best) { best.has(phase) }
  } by {
    cheapest_stays_cheapest(phases, mixtures, alloy, costs, best, moved, lowest, other_alloy)

    // It costs no more than the recipe, whose cost is negative.
    prove sum_product(moved.units, costs) < 0

    if not moved.has(phase) { recipe.total_is_zero(moved.units, costs) }
  }
}
