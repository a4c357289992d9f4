// Why each stage of an addition holds at every share in it, and why no share is in none.
part of addition

proof fn atoms_add_up(addition: Addition, share: Fraction) {
  spec atoms = addition.atoms_at(share)
  claim range_list(0, atoms.size).sum(at => item(atoms, at))
    == share.denominator.value() * total_value(addition.host)

  (host, rest) = (addition.host, share.denominator.value() - share.numerator.value())
  sum_scaled(
    range_list(0, host.size),
    rest,
    at => value_at(host, at),
    at => rest * value_at(host, at),
  )
  sum_differs_at(
    range_list(0, host.size),
    addition.element,
    at => item(atoms, at),
    at => rest * value_at(host, at),
  )
}

// The alloy at a share is a mix of those at two others, as the shares themselves are.
proof fn alloys_mix(
  addition: Addition,
  from: Fraction,
  to: Fraction,
  share: Fraction,
  inside: Between,
) {
  require inside.alloy == addition.atoms_at(share),
    inside.batches > 0,
    inside.of_first > 0,
    inside.of_last > 0
  require inside.batches * share.numerator.value()
    == inside.of_first * from.numerator.value() + inside.of_last * to.numerator.value()
  require inside.batches * share.denominator.value()
    == inside.of_first * from.denominator.value() + inside.of_last * to.denominator.value()
  claim inside.lies_between(addition.atoms_at(from), addition.atoms_at(to))

  prove every at in 0..inside.alloy.size {
    inside.batches * inside.alloy[at]
      == inside.of_first * addition.atoms_at(from)[at] + inside.of_last * addition.atoms_at(to)[at]
  } by {
    cases at == addition.element
  }
}

// What `settle` claims of a stage's mixtures.
spec fn has_every_tie(stage: Stage, phases: [Phase]) -> Bool {
  are_compositions(phases, stage.alloy.size)
    and if stage.mixtures.size == 0 {
      nothing_makes(phases, values(stage.alloy))
    } else {
      lists_every_tie(phases, stage.mixtures, values(stage.alloy))
    }
}

// No claim says that fractions are in lowest terms, so a point's share may be spelled in other
// ways.
proof fn point_holds(addition: Addition, stage: Stage, phases: [Phase]) {
  require stage.is_point(),
    values(stage.alloy) == addition.atoms_at(stage.from),
    has_every_tie(stage, phases)
  claim addition.passes_through(stage, phases)

  prove stage.has(stage.from)
  prove every share: Fraction {
    if stage.has(share) { describes(phases, stage.mixtures, addition.atoms_at(share)) }
  } by {
    if stage.mixtures.size == 0 {
      prove every made: Recipe { not made.makes(phases, addition.atoms_at(share)) } by {
        equal_shares_are_alike(addition, share, stage.from, phases, made)
      }
    } else {
      prove every mixture in stage.mixtures {
        can_be_made_from(phases, recipe_of(phases, mixture), addition.atoms_at(share))
      } by {
        equal_shares_are_alike(addition, stage.from, share, phases, recipe_of(phases, mixture))
      }

      ties.ties_carry_over(phases, stage.mixtures, values(stage.alloy), addition.atoms_at(share))
    }
  }
}

proof fn equal_shares_are_alike(
  addition: Addition,
  share: Fraction,
  same: Fraction,
  phases: [Phase],
  made: Recipe,
) {
  require share.gap_to(same) == 0, made.makes(phases, addition.atoms_at(share))
  claim can_be_made_from(phases, made, addition.atoms_at(same))

  inside = Between {
    alloy: addition.atoms_at(same),
    batches: 2 * share.denominator.value(),
    of_first: same.denominator.value(),
    of_last: same.denominator.value(),
  }

  alloys_mix(addition, share, share, same, inside)
  segment.ends_make_inside(
    phases,
    made,
    made,
    made,
    addition.atoms_at(share),
    addition.atoms_at(share),
    inside,
  )
}

proof fn range_holds(addition: Addition, stage: Stage, phases: [Phase], sampled: Fraction) {
  require stage.from.gap_to(stage.to) > 0,
    stage.has(sampled),
    values(stage.alloy) == addition.atoms_at(sampled)
  require has_every_tie(stage, phases)
  require segment.reach_across(
    stage.mixtures,
    phases,
    addition.atoms_at(stage.from),
    addition.atoms_at(stage.to),
  )
  claim addition.passes_through(stage, phases)

  prove every share: Fraction {
    if stage.has(share) { describes(phases, stage.mixtures, addition.atoms_at(share)) }
  } by {
    inside = Between {
      alloy: addition.atoms_at(share),
      batches: stage.from.gap_to(stage.to),
      of_first: share.gap_to(stage.to),
      of_last: stage.from.gap_to(share),
    }

    alloys_mix(addition, stage.from, stage.to, share, inside)
    if stage.mixtures.size > 0 {
      ties.ties_carry_over(phases, stage.mixtures, values(stage.alloy), inside.alloy)
    }
  }
}

// A share that's between two of the points is in a stage between them.
pub proof fn some_stage_has(stages: [Stage], share: Fraction, first: Int, last: Int) {
  require are_joined(stages), 0 <= first <= last < stages.size, first % 2 == 0, last % 2 == 0
  require stages[first].from.gap_to(share) >= 0, share.gap_to(stages[last].to) >= 0
  decreases last
  claim any at in first..last + 1 { stages[at].has(share) }

  if not stages[last].has(share) {
    prove first < last
      and stages[last - 1].to == stages[last].from
      and stages[last - 2].to == stages[last - 1].from
    if not stages[last - 1].has(share) { some_stage_has(stages, share, first, last - 2) }
  }
}
