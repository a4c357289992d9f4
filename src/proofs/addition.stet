// Why each stage of an addition holds at every share in it, and why no share is in none.
part of addition

proof fn atoms_add_up(addition: Addition, share: Fraction) {
  spec atoms = addition.atoms_at(share)
  claim range_list(0, atoms.size).sum(at => item(atoms, at))
    == share.denominator.value() * total_value(addition.host)

  (host, rest) = (addition.host, share.denominator.value() - share.numerator.value())
  sum_differs_at(
    range_list(0, host.size),
    addition.element,
    at => item(atoms, at),
    at => rest * value_at(host, at),
  )
}

// The alloy at a share is a mix of those at two others, as the shares themselves are.
proof fn alloys_mix(
  addition: Addition,
  from: Fraction,
  to: Fraction,
  share: Fraction,
  inside: Between,
) {
  require inside.alloy == addition.atoms_at(share),
    inside.batches > 0,
    inside.of_first > 0,
    inside.of_last > 0
  require inside.batches * share.numerator.value()
    == inside.of_first * from.numerator.value() + inside.of_last * to.numerator.value()
  require inside.batches * share.denominator.value()
    == inside.of_first * from.denominator.value() + inside.of_last * to.denominator.value()
  claim inside.lies_between(addition.atoms_at(from), addition.atoms_at(to))

  prove every at in 0..inside.alloy.size {
    inside.batches * inside.alloy[at]
      == inside.of_first * addition.atoms_at(from)[at] + inside.of_last * addition.atoms_at(to)[at]
  }
}

// No claim says that fractions are in lowest terms, so a point's share may be spelled in other
// ways.
proof fn point_holds(addition: Addition, stage: Stage, phases: [Phase]) {
  require stage.is_point(), values(stage.alloy) == addition.atoms_at(stage.from)
  require are_compositions(phases, stage.alloy.size), is_settled(stage, phases)
  claim addition.passes_through(stage, phases)

  prove every share: Fraction {
    if stage.has(share) { describes(phases, stage.mixtures, addition.atoms_at(share)) }
  } by {
    if stage.mixtures.size == 0 {
      prove every made: Recipe { not made.makes(phases, addition.atoms_at(share)) } by {
        equal_shares_are_alike(addition, share, stage.from, phases, made)
      }
    } else {
      prove every mixture in stage.mixtures {
        can_be_made_from(phases, recipe_of(phases, mixture), addition.atoms_at(share))
      } by {
        equal_shares_are_alike(addition, stage.from, share, phases, recipe_of(phases, mixture))
      }

      ties.ties_carry_over(phases, stage.mixtures, values(stage.alloy), addition.atoms_at(share))
    }
  }
}

proof fn equal_shares_are_alike(
  addition: Addition,
  share: Fraction,
  same: Fraction,
  phases: [Phase],
  made: Recipe,
) {
  require share.gap_to(same) == 0, made.makes(phases, addition.atoms_at(share))
  claim can_be_made_from(phases, made, addition.atoms_at(same))

  inside = Between {
    alloy: addition.atoms_at(same),
    batches: 2 * share.denominator.value(),
    of_first: same.denominator.value(),
    of_last: same.denominator.value(),
  }

  alloys_mix(addition, share, share, same, inside)
  segment.ends_make_inside(
    phases,
    made,
    made,
    made,
    addition.atoms_at(share),
    addition.atoms_at(share),
    inside,
  )
}

proof fn range_holds(addition: Addition, stage: Stage, phases: [Phase], sampled: Fraction) {
  require stage.from.gap_to(stage.to) > 0,
    stage.has(sampled),
    values(stage.alloy) == addition.atoms_at(sampled)
  require are_compositions(phases, stage.alloy.size), is_settled(stage, phases)
  require segment.reach_across(
    stage.mixtures,
    phases,
    addition.atoms_at(stage.from),
    addition.atoms_at(stage.to),
  )
  claim addition.passes_through(stage, phases)

  prove every share: Fraction {
    if stage.has(share) { describes(phases, stage.mixtures, addition.atoms_at(share)) }
  } by {
    inside = Between {
      alloy: addition.atoms_at(share),
      batches: stage.from.gap_to(stage.to),
      of_first: share.gap_to(stage.to),
      of_last: stage.from.gap_to(share),
    }

    alloys_mix(addition, stage.from, stage.to, share, inside)
    if stage.mixtures.size > 0 {
      ties.ties_carry_over(phases, stage.mixtures, values(stage.alloy), inside.alloy)
    }
  }
}

// The share is in one of the stages from `first` to `last`, going by where those two begin and end.
pub spec fn is_within(stages: [Stage], share: Fraction, first: Int, last: Int) -> Bool {
  0 <= first <= last < stages.size
    and stages[first].starts_by(share)
    and stages[last].lasts_until(share)
}

pub spec fn Stage.starts_by(self, share: Fraction) -> Bool {
  @from.gap_to(share) > 0 or (@from == @to and @from.gap_to(share) == 0)
}

pub spec fn Stage.lasts_until(self, share: Fraction) -> Bool {
  share.gap_to(@to) > 0 or (@from == @to and share.gap_to(@to) == 0)
}

pub proof fn some_stage_has(stages: [Stage], share: Fraction, first: Int, last: Int) {
  require are_joined(stages), is_within(stages, share, first, last)
  decreases last
  claim any at in first..last + 1 { stages[at].has(share) }

  if not stages[last].starts_by(share) { some_stage_has(stages, share, first, last - 1) }
}

pub proof fn stages_are_in_order(stages: [Stage], share: Fraction, first: Int, at: Int, last: Int) {
  require are_joined(stages), 0 <= first <= at <= last < stages.size, stages[at].has(share)
  decreases last - first
  claim is_within(stages, share, first, last)

  if first < at {
    stages_are_in_order(stages, share, first + 1, at, last)
    if not stages[first].is_point() { gaps_add_up(stages[first].from, stages[first].to, share) }
  } else if at < last {
    stages_are_in_order(stages, share, first, at, last - 1)
    if not stages[last].is_point() { gaps_add_up(share, stages[last].from, stages[last].to) }
  }
}

proof fn gaps_add_up(low: Fraction, between: Fraction, high: Fraction) {
  require low.gap_to(between) >= 0, between.gap_to(high) >= 0
  claim low.gap_to(high) > 0 or (low.gap_to(between) == 0 and between.gap_to(high) == 0)

  prove between.denominator.value() * low.gap_to(high)
    == high.denominator.value() * low.gap_to(between)
      + low.denominator.value() * between.gap_to(high)
}

// The stages hold just the addition's shares.
pub proof fn stages_cover(addition: Addition, stages: [Stage], phases: [Phase], share: Fraction) {
  require addition.is_traced_by(stages, phases)
  claim addition.has(share) == any stage in stages { stage.has(share) }

  if addition.has(share) { some_stage_has(stages, share, 0, stages.size - 1) }
  prove every at, stage in stages {
    if stage.has(share) { addition.has(share) }
  } by {
    stages_are_in_order(stages, share, 0, at, stages.size - 1)
  }
}
