// The ranges of an addition that are free of brittle phases.
import ./addition {
  Addition, Stage, are_joined, is_settled, is_within, some_stage_has, stages_are_in_order,
  stages_cover,
}
import ./fraction { Fraction }
import ./mixture { Mixture, Phase }
import ./recipe { Recipe, recipe_of }
import ./ties { accounts_for, can_settle_into, describes }

part proofs/brittleness

pub type Brittleness =
  | free       // no lowest mixture has a brittle phase
  | uncertain  // some have one, and some don't
  | brittle    // they all have one
  | out_of_reach

// The stages from `first` to `last`, including both.
data Run { first: Size, last: Size }

// Shares of the added element, which may or may not include each end.
pub data Interval { from: Fraction, to: Fraction, includes_from: Bool, includes_to: Bool }

pub spec fn is_in(intervals: [Interval], share: Fraction) -> Bool {
  any interval in intervals { interval.has(share) }
}

pub spec fn Interval.has(self, share: Fraction) -> Bool {
  (@from.gap_to(share) > 0 or (@includes_from and @from.gap_to(share) == 0))
    and (share.gap_to(@to) > 0 or (@includes_to and share.gap_to(@to) == 0))
}

// The alloy can settle into a mixture that has a brittle phase.
pub spec fn can_be_brittle(phases: [Phase], alloy: [Int]) -> Bool {
  any lowest: Recipe {
    lowest.is_lowest(phases, alloy) and has_brittle_phase(phases, lowest)
  }
}

pub spec fn can_be_ductile(phases: [Phase], alloy: [Int]) -> Bool {
  any lowest: Recipe {
    lowest.is_lowest(phases, alloy) and not has_brittle_phase(phases, lowest)
  }
}

pub spec fn has_brittle_phase(phases: [Phase], made: Recipe) -> Bool {
  any at, phase in phases { phase.is_brittle and made.has(at) }
}

pub data Ranges { free: List<Interval>, uncertain: List<Interval> }

pub fn ranges(followed: ProofOnly<Addition>, phases: [Phase], stages: [Stage]) -> Ranges {
  proved require followed.is_traced_by(stages, phases)

  // No brittle phase can form anywhere in a free range, and no share that's free is left out.
  claim every share: Fraction {
    is_in(result.free, share)
      == (followed.has(share)
        and can_be_ductile(phases, followed.atoms_at(share))
        and not can_be_brittle(phases, followed.atoms_at(share)))
  }

  claim every share: Fraction {
    is_in(result.uncertain, share)
      == (followed.has(share)
        and can_be_ductile(phases, followed.atoms_at(share))
        and can_be_brittle(phases, followed.atoms_at(share)))
  }

  free = intervals_of(free_runs(phases, stages), stages)
  uncertain = intervals_of(uncertain_runs(phases, stages), stages)
  prove every share: Fraction { is_sorted_right(followed, phases, free, uncertain, share) } by {
    share_is_sorted_right(followed, phases, stages, free, uncertain, share)
  }

  Ranges { free, uncertain }
}

fn intervals_of(runs: [Run], stages: [Stage]) -> List<Interval> {
  proved require are_joined(stages) and every run in runs { run.first <= run.last < stages.size }
  claim every share: Fraction {
    is_in(result, share) == any at, stage in stages { covers(runs, at) and stage.has(share) }
  }

  intervals = runs.map(run => Interval {
    from: stages[run.first].from,
    to: stages[run.last].to,
    includes_from: stages[run.first].is_point(),
    includes_to: stages[run.last].is_point(),
  })

  prove every share: Fraction {
    is_in(intervals, share) == any at, stage in stages { covers(runs, at) and stage.has(share) }
  } by {
    intervals_match_runs(intervals, runs, stages, share)
  }

  intervals
}

// Something forms, and however a tie falls, none of it is brittle.
pub spec fn is_free(phases: [Phase], stage: Stage) -> Bool {
  stage.mixtures.size > 0 and every mixture in stage.mixtures { is_ductile(phases, mixture) }
}

pub spec fn is_ductile(phases: [Phase], mixture: Mixture) -> Bool {
  every part in mixture.parts {
    0 <= part.phase < phases.size and not phases[part.phase].is_brittle
  }
}

spec fn is_uncertain(phases: [Phase], stage: Stage) -> Bool {
  not is_free(phases, stage) and any mixture in stage.mixtures { is_ductile(phases, mixture) }
}

fn free_runs(phases: [Phase], stages: [Stage]) -> List<Run> {
  claim every at, stage in stages { is_free(phases, stage) == covers(result, at) }
  claim every run in result { run.first <= run.last < stages.size }

  runs_of(:free, stages.map(stage => brittleness(phases, stage)))
}

fn uncertain_runs(phases: [Phase], stages: [Stage]) -> List<Run> {
  claim every at, stage in stages { is_uncertain(phases, stage) == covers(result, at) }
  claim every run in result { run.first <= run.last < stages.size }

  runs_of(:uncertain, stages.map(stage => brittleness(phases, stage)))
}

fn brittleness(phases: [Phase], stage: Stage) -> Brittleness {
  claim (result == :free) == is_free(phases, stage)
  claim (result == :uncertain) == is_uncertain(phases, stage)

  if stage.mixtures.is_empty() { return :out_of_reach }
  if stage.mixtures.all(mixture => has_no_brittle_phase(phases, mixture)) { return :free }
  if stage.mixtures.any(mixture => has_no_brittle_phase(phases, mixture)) { return :uncertain }
  :brittle
}

fn has_no_brittle_phase(phases: [Phase], mixture: Mixture) -> Bool {
  claim result == is_ductile(phases, mixture)

  mixture.parts.all(part => not phases[part.phase].is_brittle)
}

spec fn covers(runs: [Run], stage: Int) -> Bool {
  any run in runs { run.first <= stage <= run.last }
}

fn runs_of(wanted: Brittleness, kinds: [Brittleness]) -> List<Run> {
  claim every at, kind in kinds { (kind == wanted) == covers(result, at) }
  claim every run in result { run.first <= run.last < kinds.size }

  var runs = List<Run>(), first = 0
  for at, kind in kinds {
    invariant 0 <= first <= at and (first == at or at < kinds.size and kinds[at] == wanted)
    invariant every open in first..at { kinds[open] == wanted }
    invariant every run in runs { run.first <= run.last < first }
    invariant every done in 0..first { (kinds[done] == wanted) == covers(runs, done) }

    if kind == wanted {
      if kinds.get(at + 1) == wanted { continue }
      runs.push(Run { first, last: at })
    }

    first = at + 1
  }

  runs
}
