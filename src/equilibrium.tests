import random
import ./drawn { Question }
import ./fraction
import ./mixture { shares }
import ./model { lowest_sets, sets_of }
import ./samples { Sample, atoms_of, binary, phase_of }

pub fn settled_sets(phases: [Phase], counts: [Int]) -> Text {
  "{sets_of(settle(phases, atoms_of(counts)).mixtures())}"
}

test "the proportions follow the lever rule" {
  [mixture] = settle(binary(-2), atoms_of([4, 1])).mixtures() else panic("there's no tie")
  expect "{mixture.proportions(binary(-2))}" == "[0.6, 0.4]"
}

test "a compound forms if it's lower, ties if it's level, and doesn't form if it's higher" {
  expect settled_sets(binary(-1), [3, 1]) == "[[0, 2]]"
  expect settled_sets(binary(0), [3, 1]) == "[[0, 1], [0, 2]]"
  expect settled_sets(binary(0), [1, 1]) == "[[0, 1], [2]]"
  expect settled_sets(binary(1), [3, 1]) == "[[0, 1]]"
}

test "a difference too small for a float isn't a tie" {
  large = 1_000_000_000_000_000_000
  expect settled_sets([phase_of("a", [1], large + 1), phase_of("b", [1], large)], [1]) == "[[1]]"
}

test "an alloy that no phases add up to is out of reach" {
  expect settle(binary(-2)[1..], atoms_of([3, 1])) is :out_of_reach(_)
  expect settle([], atoms_of([1])) is :out_of_reach(_)
}

test "finds just the mixtures that trying every set of phases does" (sample: Sample) {
  (phases, alloy) = (sample.phases(), sample.alloy())
  expect sets_of(settle(phases, alloy).mixtures()) == lowest_sets(phases, alloy)
}

test "finds every tie when all the phases are level" (sample: Sample) {
  phases = sample.phases().map(phase => Phase { ..phase, energy: phase.atoms[0] })
  expect sets_of(settle(phases, sample.alloy()).mixtures()) == lowest_sets(phases, sample.alloy())
}

test "finds every tie in a larger table" (seed: u64) {
  set_time_limit(120s)
  question = Question.drawn(seed)
  (phases, alloy) = (question.phases, atoms_of(question.counts()))
  expect sets_of(settle(phases, alloy).mixtures()) == lowest_sets(phases, alloy)
}

test "lists each tie once, in the table's order, among many level phases" (seed: u64) {
  set_time_limit(120s)
  var rng = random.new(seed)
  element_count = rng.between(3, 5)
  phases = List.filled_by(rng.between(10, 14), _ => {
    var counts = List.filled_by(element_count, _ => rng.below(2) * rng.below(4))
    counts[rng.below(element_count)] += 1
    phase_of("P", counts, 0)
  })

  alloy = atoms_of(List.filled_by(element_count, _ => rng.between(1, 3)))
  expect sets_of(settle(phases, alloy).mixtures()) == lowest_sets(phases, alloy)
}

test "the proportions that are reported add up to the alloy and its energy" (sample: Sample) {
  (phases, alloy) = (sample.phases(), sample.alloy())
  for lowest in settle(phases, alloy).mixtures() {
    var contents = alloy.map(_ => fraction.zero), energy = fraction.zero
    for at, proportion in lowest.proportions(phases) {
      expect proportion.sign() > 0
      phase = phases[lowest.parts[at].phase]
      energy = energy.add(proportion.mul(phase.energy_per_atom()))
      for element, share in shares(phase.atoms) {
        contents[element] = contents[element].add(proportion.mul(share))
      }
    }

    expect contents == shares(alloy)
    expect energy == lowest.energy_per_atom(phases)
  }
}
