// The ranges of an addition that are free of brittle phases.
import ./addition { Stage }
import ./mixture { Mixture, Phase }

pub type Brittleness =
  | free            // no lowest mixture has a brittle phase
  | depends_on_tie  // some have one, and some don't
  | brittle         // they all have one
  | out_of_reach

// The stages from `first` to `last`, including both.
pub data Run { first: Size, last: Size }

// Something forms, and however a tie falls, none of it is brittle.
pub spec fn is_safe(phases: [Phase], stage: Stage) -> Bool {
  stage.mixtures.size > 0 and every mixture in stage.mixtures { is_ductile(phases, mixture) }
}

pub spec fn is_ductile(phases: [Phase], mixture: Mixture) -> Bool {
  every part in mixture.parts {
    0 <= part.phase < phases.size and not phases[part.phase].is_brittle
  }
}

pub fn free_runs(phases: [Phase], stages: [Stage]) -> List<Run> {
  claim every at, stage in stages { is_safe(phases, stage) == covers(result, at) }

  runs_of(:free, stages.map(stage => brittleness(phases, stage)))
}

pub fn tied_runs(phases: [Phase], stages: [Stage]) -> List<Run> {
  runs_of(:depends_on_tie, stages.map(stage => brittleness(phases, stage)))
}

fn brittleness(phases: [Phase], stage: Stage) -> Brittleness {
  claim (result == :free) == is_safe(phases, stage)

  if stage.mixtures.is_empty() { return :out_of_reach }
  if stage.mixtures.all(mixture => has_no_brittle_phase(phases, mixture)) { return :free }
  if stage.mixtures.any(mixture => has_no_brittle_phase(phases, mixture)) { return :depends_on_tie }
  :brittle
}

fn has_no_brittle_phase(phases: [Phase], mixture: Mixture) -> Bool {
  claim result == is_ductile(phases, mixture)

  mixture.parts.all(part => not phases[part.phase].is_brittle)
}

pub spec fn covers(runs: [Run], stage: Int) -> Bool {
  any run in runs { run.first <= stage <= run.last }
}

fn runs_of(wanted: Brittleness, kinds: [Brittleness]) -> List<Run> {
  claim every at, kind in kinds { (kind == wanted) == covers(result, at) }

  var runs = List<Run>(), first = 0
  for at, kind in kinds {
    invariant 0 <= first <= at and (first == at or at < kinds.size and kinds[at] == wanted)
    invariant every open in first..at { kinds[open] == wanted }
    invariant every run in runs { run.last < first }
    invariant every done in 0..first { (kinds[done] == wanted) == covers(runs, done) }

    if kind == wanted {
      if kinds.get(at + 1) == wanted { continue }
      runs.push(Run { first, last: at })
    }

    first = at + 1
  }

  runs
}
