// Follows an alloy as one element is added, and solves for the points where its phases change.
import big { Integer }
import ./basis { Basis }
import ./equilibrium { settle }
import ./fraction { Fraction }
import ./mixture { Atoms, Mixture, Phase, total }
import ./plane { dot, is_lowest, is_out_of_reach }

// The added element's share of the atoms goes from `start` to 1. The other elements, which are the
// host, keep their ratio.
pub type Addition { host: Atoms, pub readonly element: Size, start: Fraction }

// Returns none if the alloy has no other element, so that adding this one changes nothing.
pub fn Addition.of(alloy: [Integer], element: Size) -> Addition? {
  var host = copy alloy
  host[element] = Integer.from_int(0)
  if total(host).is_zero() { return none }
  Addition { host, element, start: Fraction(alloy[element], total(alloy)) }
}

fn Addition.alloy_at(self, share: Fraction) -> Atoms {
  var atoms = @host.map(count => count.mul(share.denominator.sub(share.numerator)))
  atoms[@element] = share.numerator.mul(total(@host))
  atoms
}

// Returns the share at which the alloy's product with the weights is zero, unless it's the same at
// every share.
fn Addition.zero_of(self, weights: [Integer]) -> Fraction? {
  with_none = dot(weights, @host)
  with_all = weights[@element].mul(total(@host))
  if with_none == with_all { none } else { Fraction(with_none, with_none.sub(with_all)) }
}

// A single share of the added element if `from == to`, or else the range strictly between them. The
// alloy and the mixtures are those at its middle, and the same sets of phases are lowest
// throughout.
pub data Stage { from: Fraction, to: Fraction, alloy: Atoms, mixtures: List<Mixture> }

pub fn Stage.is_point(self) -> Bool { @from == @to }

spec fn is_settled(stage: Stage, phases: [Phase]) -> Bool {
  if stage.mixtures.size == 0 { return is_out_of_reach(phases, stage.alloy) }
  every mixture in stage.mixtures { is_lowest(phases, mixture, stage.alloy) }
}

// Returns points and the ranges between them in turn, from the starting alloy to the pure element.
pub fn Addition.stages(self, phases: [Phase]) -> List<Stage> {
  claim every stage in result { is_settled(stage, phases) }

  var stages: List<Stage> = [@stage(phases, @start, @start)]
  var previous = @start
  for share in @possible_changes(phases) + [fraction.one] {
    point = @stage(phases, share, share)

    // Being past one wall changes nothing while there's another.
    if point.mixtures.is_empty() and share != fraction.one { continue }
    stages.push(@stage(phases, previous, share))
    stages.push(point)
    previous = share
  }

  stages
}

fn Addition.stage(self, phases: [Phase], from: Fraction, to: Fraction) -> Stage {
  claim is_settled(result, phases)

  alloy = @alloy_at(middle(from, to))
  Stage { from, to, alloy, mixtures: settle(phases, alloy).mixtures() }
}

fn middle(low: Fraction, high: Fraction) -> Fraction { low.add(high).mul(Fraction.of_ints(1, 2)) }

// Settles the alloy in the middle of each unexplored gap, and solves for how far that answer holds
// on each side, until no gap is left. So no range is too narrow to be found.
fn Addition.possible_changes(self, phases: [Phase]) -> List<Fraction> {
  var found = Set<Fraction>()
  var gaps: List<(Fraction, Fraction)> = [(@start, fraction.one)]
  while gaps.pop() is some((low, high)) {
    share = middle(low, high)
    var from = low, to = high
    for limit in @limits_of_answer(phases, share) {
      if from.is_below(limit) and not share.is_below(limit) { from = limit }
      if limit.is_below(to) and not limit.is_below(share) { to = limit }
    }

    if from != low {
      found.add(from)
      gaps.push((low, from))
    }

    if to != high {
      found.add(to)
      gaps.push((to, high))
    }
  }

  var shares = found.keys()
  shares.sort_with((a, b) => a.is_below(b))
  shares
}

// The answer at a share holds up to the nearest of these on each side. There the alloy crosses its
// wall, or a phase runs out, or the phases start to leave atoms over. The lowest mixtures and their
// blends move continuously, so while all of these mixtures last, no other can join them.
fn Addition.limits_of_answer(self, phases: [Phase], share: Fraction) -> List<Fraction> {
  boundaries: List<List<Integer>> = match settle(phases, @alloy_at(share)) {
    :out_of_reach(wall) => [wall.potentials]
    :settled(mixtures) =>
      mixtures.flat_map(mixture => Basis.of(mixture, phases, @host.size).inverse)
  }

  boundaries.filter_map(weights => @zero_of(weights))
}

// The phases that appear and vanish at a point. A phase is present if any tied mixture has it.
pub data Change { appearing: List<Size>, vanishing: List<Size> }

pub fn change_at(stages: [Stage], point: Size) -> Change {
  nearby = stages[max(point - 1, 0)..min(point + 2, stages.size)].map(stage => stage.phases())
  involved = Set.of(nearby.flat_map(phases => phases.keys())).keys().sorted()
  Change {
    appearing: involved.filter(phase => not nearby[0].has(phase)),
    vanishing: involved.filter(phase => not nearby[nearby.size - 1].has(phase)),
  }
}

fn Stage.phases(self) -> Set<Size> {
  Set.of(@mixtures.flat_map(mixture => mixture.parts.map(part => part.phase)))
}
