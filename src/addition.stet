// Follows an alloy as one element is added, and solves for the points where its phases change.
import big { Integer }
import ./basis { Basis }
import ./equilibrium { settle, settles_into }
import ./fraction { Fraction }
import ./mixture { Atoms, Mixture, Phase, are_compositions, total, total_value, value_at }
import ./plane { dot }
import ./recipe { Recipe, item, recipe_of, values }
import ./segment { Between }
import ./ties { can_be_made_from, describes }

part proofs/addition

// The added element's share of the atoms goes from `start` to 1. The other elements, which are the
// host, keep their ratio.
pub type Addition { pub readonly host: Atoms, pub readonly element: Size, start: Fraction }
  claim @element < @host.size and @host[@element].value() == 0 and total_value(@host) != 0
  claim every count in @host { count.value() >= 0 }

// Returns none if the alloy has no other element, so that adding this one changes nothing.
pub fn Addition.of(alloy: [Integer], element: Size) -> Addition? {
  require alloy.all(count => count.sign() >= 0)
  claim if result is some(addition) { addition.element == element and addition.starts_from(alloy) }

  var host = copy alloy
  host[element] = Integer.from_int(0)
  if total(host).is_zero() { return none }
  Addition { host, element, start: Fraction(alloy[element], total(alloy)) }
}

pub spec fn Addition.starts_from(self, alloy: [Integer]) -> Bool {
  @host.size == alloy.size
    and every at, count in alloy { at == @element or @host[at] == count }
    and @start.is_ratio(value_at(alloy, @element), total_value(alloy))
}

// Returns the same addition from an earlier start, or none if this share isn't before its own.
pub fn Addition.extended_to(self, start: Fraction) -> Addition? {
  if start.is_below(@start) { Addition { ..self, start } } else { none }
}

// The alloy when the added element has this share.
pub spec fn Addition.atoms_at(self, share: Fraction) -> [Int] {
  (added, whole) = (share.numerator.value(), share.denominator.value())
  range_list(0, @host.size).map(at => if at == @element {
    added * total_value(@host)
  } else {
    (whole - added) * value_at(@host, at)
  })
}

// The added element really has that share of the atoms.
pub proof fn share_is_exact(addition: Addition, share: Fraction) {
  spec atoms = addition.atoms_at(share)
  claim share.is_ratio(
    atoms[addition.element],
    range_list(0, atoms.size).sum(at => item(atoms, at)),
  )

  atoms_add_up(addition, share)
}

pub fn Addition.alloy_at(self, share: Fraction) -> Atoms {
  claim values(result) == @atoms_at(share)

  var atoms = @host.map(count => count.mul(share.denominator.sub(share.numerator)))
  atoms[@element] = share.numerator.mul(total(@host))
  atoms
}

// Returns the share at which the alloy's product with the factors is zero, unless it's the same at
// every share.
fn Addition.zero_of(self, factors: [Integer]) -> Fraction? {
  with_none = dot(factors, @host)
  with_all = factors[@element].mul(total(@host))
  if with_none == with_all { none } else { Fraction(with_none, with_none.sub(with_all)) }
}

// A single share of the added element if `from == to`, or else the range strictly between them. The
// alloy and the mixtures are those at its middle, and the same sets of phases are lowest
// throughout.
pub data Stage { from: Fraction, to: Fraction, alloy: Atoms, mixtures: List<Mixture> }

pub fn Stage.is_point(self) -> Bool { @from == @to }

pub spec fn Stage.has(self, share: Fraction) -> Bool {
  if @from == @to {
    @from.gap_to(share) == 0
  } else {
    @from.gap_to(share) > 0 and share.gap_to(@to) > 0
  }
}

pub spec fn is_settled(stage: Stage, phases: [Phase]) -> Bool {
  settles_into(phases, stage.mixtures, stage.alloy)
}

// The stage's alloy is the one at a share that's in it, and its mixtures hold at all such shares.
pub spec fn Addition.passes_through(self, stage: Stage, phases: [Phase]) -> Bool {
  opaque
  any share: Fraction { stage.has(share) and values(stage.alloy) == @atoms_at(share) }
    and every mixture in stage.mixtures { ties.has_no_empty_part(mixture) }
    and every share: Fraction {
      if stage.has(share) { describes(phases, stage.mixtures, @atoms_at(share)) }
    }
}

// Points and ranges take turns, with a point at each end, and each begins where the last one ends.
pub spec fn are_joined(stages: [Stage]) -> Bool {
  stages.size % 2 == 1
    and every at, stage in stages {
      if at % 2 == 0 { stage.from == stage.to } else { stage.from.gap_to(stage.to) > 0 }
    }
    and every at in 1..stages.size { stages[at - 1].to == stages[at].from }
}

pub spec fn Addition.has(self, share: Fraction) -> Bool {
  @start.gap_to(share) >= 0 and share.gap_to(fraction.one) >= 0
}

// The stages run from the starting alloy to the pure element, and each is right throughout.
pub spec fn Addition.is_traced_by(self, stages: [Stage], phases: [Phase]) -> Bool {
  are_joined(stages)
    and stages[0].from == @start
    and stages[stages.size - 1].to == fraction.one
    and every stage in stages { is_settled(stage, phases) and @passes_through(stage, phases) }
}

// An addition that has been followed, with its stages.
pub data Course { addition: Addition, stages: List<Stage> }

pub fn Addition.follow(self, phases: [Phase]) -> Course {
  Course { addition: self, stages: @stages(phases) }
}

// Returns points and the ranges between them in turn, from the starting alloy to the pure element.
pub fn Addition.stages(self, phases: [Phase]) -> List<Stage> {
  claim @is_traced_by(result, phases)

  // No share is skipped.
  claim every share: Fraction {
    if @has(share) {
      any stage in result { stage.has(share) }
    }
  }

  var stages: List<Stage> = [@point(phases, @start)]
  var previous = @start
  shares = @possible_changes(phases) + [fraction.one]
  for at, share in shares {
    invariant are_joined(stages)
      and stages[0].from == @start
      and stages[stages.size - 1].to == previous

    // Each stage has been checked as it was made.
    invariant every stage in stages { is_settled(stage, phases) and @passes_through(stage, phases) }
    invariant at < shares.size or previous == fraction.one

    point = @point(phases, share)

    // Being past one wall changes nothing while there's another.
    if point.mixtures.is_empty() and share != fraction.one { continue }
    stages.push(@range(phases, previous, share))
    stages.push(point)
    previous = share
  }

  prove every share: Fraction {
    if @has(share) {
      any stage in stages { stage.has(share) }
    }
  } by {
    some_stage_has(stages, share, 0, stages.size - 1)
  }

  stages
}

fn Addition.point(self, phases: [Phase], share: Fraction) -> Stage {
  claim result.from == share and result.to == share
  claim is_settled(result, phases) and @passes_through(result, phases)

  alloy = @alloy_at(share)
  stage = Stage { from: share, to: share, alloy, mixtures: settle(phases, alloy).mixtures() }
  proof point_holds(self, stage, phases)
  stage
}

// Panics if a point has been missed, so that the answer at the middle doesn't reach both ends.
fn Addition.range(self, phases: [Phase], from: Fraction, to: Fraction) -> Stage {
  claim result.from == from and result.to == to and from.gap_to(to) > 0
  claim is_settled(result, phases) and @passes_through(result, phases)

  share = middle(from, to)
  if not (from.is_below(share) and share.is_below(to) and from.is_below(to)) {
    panic("the points are in order")
  }

  alloy = @alloy_at(share)
  stage = Stage { from, to, alloy, mixtures: settle(phases, alloy).mixtures() }
  if not segment.holds_between(stage.mixtures, phases, @alloy_at(from), @alloy_at(to)) {
    panic("the same phases are lowest from one point to the next")
  }

  proof range_holds(self, stage, phases, share)
  stage
}

fn middle(low: Fraction, high: Fraction) -> Fraction { low.add(high).mul(Fraction.of_ints(1, 2)) }

// Settles the alloy in the middle of each unexplored gap, and solves for how far that answer holds
// on each side, until no gap is left. So no range is too narrow to be found.
fn Addition.possible_changes(self, phases: [Phase]) -> List<Fraction> {
  var found = Set<Fraction>()
  var gaps: List<(Fraction, Fraction)> = [(@start, fraction.one)]
  while gaps.pop() is some((low, high)) {
    share = middle(low, high)
    var from = low, to = high
    for boundary in @boundaries_of_answer(phases, share) {
      if from.is_below(boundary) and not share.is_below(boundary) { from = boundary }
      if boundary.is_below(to) and not boundary.is_below(share) { to = boundary }
    }

    if from != low {
      found.add(from)
      gaps.push((low, from))
    }

    if to != high {
      found.add(to)
      gaps.push((to, high))
    }
  }

  var shares = found.keys()
  shares.sort_with((a, b) => a.is_below(b))
  shares
}

// The answer at a share holds up to the nearest of these on each side. There the alloy crosses its
// wall, or a phase runs out, or the phases start to leave atoms over. The lowest mixtures and their
// blends move continuously, so while all of these mixtures last, no other can join them.
fn Addition.boundaries_of_answer(self, phases: [Phase], share: Fraction) -> List<Fraction> {
  boundaries: List<List<Integer>> = match settle(phases, @alloy_at(share)) {
    :out_of_reach(wall) => [wall.potentials]
    :settled(mixtures) =>
      mixtures.flat_map(mixture => Basis.of(mixture, phases, @host.size).inverse)
  }

  boundaries.filter_map(factors => @zero_of(factors))
}

// The phases that appear and vanish from one stage to the next. A phase is present if any tied
// mixture has it.
pub data Change { appearing: List<Size>, vanishing: List<Size> }

pub spec fn Change.is_between(self, earlier: Stage, later: Stage) -> Bool {
  every phase: Size {
    @appearing.has(phase) == (later.lists(phase) and not earlier.lists(phase))
      and @vanishing.has(phase) == (earlier.lists(phase) and not later.lists(phase))
  }
}

pub spec fn Stage.lists(self, phase: Size) -> Bool {
  any mixture in @mixtures {
    any part in mixture.parts { part.phase == phase }
  }
}

// A stage lists just the phases that can form, at every share in it.
pub proof fn stage_lists_what_forms(
  addition: Addition,
  stage: Stage,
  phases: [Phase],
  share: Fraction,
  phase: Size,
) {
  require addition.passes_through(stage, phases), stage.has(share), phase < phases.size
  claim stage.lists(phase) == any lowest: Recipe {
    lowest.is_lowest(phases, addition.atoms_at(share)) and lowest.has(phase)
  }

  prove describes(phases, stage.mixtures, addition.atoms_at(share))
  prove every mixture in stage.mixtures {
    recipe_of(phases, mixture).has(phase) == any part in mixture.parts { part.phase == phase }
  }
}

// Returns the change on reaching a point, and then the change on leaving it. A phase is in both if
// it runs out there and forms again, or if it forms only there.
pub fn changes_at(stages: [Stage], point: Size) -> [Change; 2] {
  require point < stages.size

  // At either end of the addition, the point stands in for the range that it doesn't have.
  claim result[0].is_between(stages[max(point - 1, 0)], stages[point])
  claim result[1].is_between(stages[point], stages[min(point + 1, stages.size - 1)])

  here = stages[point]
  [
    change_between(stages.get(point - 1) else here, here),
    change_between(here, stages.get(point + 1) else here),
  ]
}

fn change_between(earlier: Stage, later: Stage) -> Change {
  claim result.is_between(earlier, later)

  (before, after) = (earlier.phases(), later.phases())
  Change {
    appearing: after.difference(before).keys().sorted(),
    vanishing: before.difference(after).keys().sorted(),
  }
}

fn Stage.phases(self) -> Set<Size> {
  claim every phase: Size { result.has(phase) == @lists(phase) }

  Set.of(@mixtures.flat_map(mixture => mixture.parts.map(part => part.phase)))
}
