// Why what's true of a stage's mixtures is true of every share in its range.
part of brittleness

proof fn intervals_match_runs(
  intervals: [Interval],
  runs: [Run],
  stages: [Stage],
  share: Fraction,
) {
  require are_joined(stages), intervals.size == runs.size
  require every run in runs { run.first <= run.last < stages.size }
  require every at, run in runs {
    intervals[at].has(share) == is_within(stages, share, run.first, run.last)
  }

  claim is_in(intervals, share) == any at, stage in stages { covers(runs, at) and stage.has(share) }

  if intervals.find_where(interval => interval.has(share)) is some(found) {
    some_stage_has(stages, share, runs[found].first, runs[found].last)
  } else {
    prove every at, stage in stages {
      if stage.has(share) { not covers(runs, at) }
    } by {
      prove every each, run in runs { not (run.first <= at <= run.last) } by {
        stages_are_in_order(stages, share, run.first, at, run.last)
      }
    }
  }
}

proof fn mixtures_show_brittleness(phases: [Phase], mixtures: [Mixture], alloy: [Int]) {
  require describes(phases, mixtures, alloy)
  claim can_be_brittle(phases, alloy)
    == any mixture in mixtures { has_brittle_phase(phases, recipe_of(phases, mixture)) }
  claim can_be_ductile(phases, alloy)
    == any mixture in mixtures { not has_brittle_phase(phases, recipe_of(phases, mixture)) }

  prove every mixture in mixtures {
    if has_brittle_phase(phases, recipe_of(phases, mixture)) {
      can_be_brittle(phases, alloy)
    } else {
      can_be_ductile(phases, alloy)
    }
  }
}

proof fn stage_shows_brittleness(
  followed: Addition,
  phases: [Phase],
  stage: Stage,
  share: Fraction,
) {
  require followed.passes_through(stage, phases), is_settled(stage, phases), stage.has(share)

  spec alloy = followed.atoms_at(share)
  claim is_free(phases, stage)
    == (can_be_ductile(phases, alloy) and not can_be_brittle(phases, alloy))
  claim is_uncertain(phases, stage)
    == (can_be_ductile(phases, alloy) and can_be_brittle(phases, alloy))

  mixtures_show_brittleness(phases, stage.mixtures, alloy)
  prove every mixture in stage.mixtures {
    is_ductile(phases, mixture) == not has_brittle_phase(phases, recipe_of(phases, mixture))
  } by {
    recipe.units_are_parts(phases, mixture)
  }
}

spec fn is_sorted_right(
  followed: Addition,
  phases: [Phase],
  free: [Interval],
  uncertain: [Interval],
  share: Fraction,
) -> Bool {
  alloy = followed.atoms_at(share)
  may_be_ductile = followed.has(share) and can_be_ductile(phases, alloy)
  is_in(free, share) == (may_be_ductile and not can_be_brittle(phases, alloy))
    and is_in(uncertain, share) == (may_be_ductile and can_be_brittle(phases, alloy))
}

proof fn share_is_sorted_right(
  followed: Addition,
  phases: [Phase],
  stages: [Stage],
  free: [Interval],
  uncertain: [Interval],
  share: Fraction,
) {
  require followed.is_traced_by(stages, phases)
  require is_in(free, share) == any stage in stages { is_free(phases, stage) and stage.has(share) }
  require is_in(uncertain, share)
    == any stage in stages { is_uncertain(phases, stage) and stage.has(share) }
  claim is_sorted_right(followed, phases, free, uncertain, share)

  stages_cover(followed, stages, phases, share)
  alloy = followed.atoms_at(share)
  prove every stage in stages {
    if stage.has(share) {
      is_free(phases, stage)
          == (can_be_ductile(phases, alloy) and not can_be_brittle(phases, alloy))
        and is_uncertain(phases, stage)
          == (can_be_ductile(phases, alloy) and can_be_brittle(phases, alloy))
    }
  } by {
    stage_shows_brittleness(followed, phases, stage, share)
  }
}
