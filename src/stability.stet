// Whether a phase lasts, or separates into others.
import ./equilibrium { settle }
import ./mixture { Mixture, Phase, energy_in, makes }

pub type Verdict =
  | stable
  | tied(List<Mixture>)      // other mixtures with exactly its composition and energy
  | unstable(List<Mixture>)  // the lowest mixtures with its composition

// The mixture has the phase's composition, and less energy than the same amount of that phase.
pub spec fn undercuts(phases: [Phase], mixture: Mixture, phase: Phase) -> Bool {
  makes(phases, mixture, phase.atoms)
    and energy_in(phases, mixture.parts) < mixture.batches.value() * phase.energy.value()
}

pub fn judge(phases: [Phase], at: Size) -> Verdict {
  require at < phases.size
  claim if result is :unstable(mixtures) {
    mixtures.size > 0 and every mixture in mixtures { undercuts(phases, mixture, phases[at]) }
  } else {
    every other: Mixture { not undercuts(phases, other, phases[at]) }
  }

  phase = phases[at]
  :settled(lowest) = settle(phases, phase.atoms) else panic("a phase makes its own composition")

  if lowest[0].energy(phases).compare(lowest[0].batches.mul(phase.energy)) < 0 {
    return :unstable(lowest)
  }

  others = lowest.filter(mixture => mixture.parts.any(part => part.phase != at))
  if others.is_empty() { :stable } else { :tied(others) }
}
