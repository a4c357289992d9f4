import ./model { lowest_sets, sets_of }
import ./samples { Sample, atoms_of, binary, phase_of }

fn outline(phases: [Phase], counts: [Int], element: Size) -> Text {
  addition = Addition.of(atoms_of(counts), element) else panic("there's another element")
  addition.stages(phases)
    .map(stage => if stage.is_point() { "{stage.from}" } else { "{sets_of(stage.mixtures)}" })
    .join(" ")
}

test "the phases change at a stable compound, and not at an unstable one" {
  expect outline(binary(-1), [1, 0], 1) == "0 [[0, 2]] 0.5 [[1, 2]] 1"
  expect outline(binary(1), [1, 0], 1) == "0 [[0, 1]] 1"
}

test "a change among tied mixtures is found, though the energy has no kink there" {
  expect outline(binary(0), [4, 1], 1) == "0.2 [[0, 1], [0, 2]] 0.5 [[0, 1], [1, 2]] 1"
}

test "the one point that can be reached is found" {
  expect outline([phase_of("X", [7, 3], 0)], [1, 0], 1) == "0 [] 0.3 [] 1"
}

test "a phase that exists at one point both appears and vanishes there" {
  addition = Addition.of(atoms_of([1, 0]), 1) else panic("there's another element")
  stages = addition.stages([phase_of("X", [7, 3], 0)])
  expect changes_at(stages, 2)
    == [Change { appearing: [0], vanishing: [] }, Change { appearing: [], vanishing: [0] }]
  expect changes_at(stages, each(0, 4))[each(0, 1)] == Change { appearing: [], vanishing: [] }
}

test "a range too narrow for any sampling is found" {
  half = 500_000_000_000_000_000
  phases = binary(-2) + [phase_of("X", [half - 1, half + 1], -2 * half)]
  expect outline(phases, [1, 0], 1) == "0 [[0, 2]] 0.5 [[2, 3]] 0.500000000000000001 [[1, 3]] 1"
}

test "a range that has a point inside it is refused" {
  addition = Addition.of(atoms_of([1, 0]), 1) else panic("there's another element")
  (first, last) = (addition.alloy_at(fraction.zero), addition.alloy_at(Fraction.of_ints(3, 5)))
  for phases in [binary(-1), binary(0), [phase_of("AB", [1, 1], 0)]] {
    mixtures = settle(phases, addition.alloy_at(Fraction.of_ints(3, 10))).mixtures()
    expect not segment.holds_between(mixtures, phases, first, last)
  }
}

test "an element can't be added to itself" { expect Addition.of(atoms_of([0, 2]), 1) is none }

// Works the alloy out another way, by adding atoms to it until the element has this share.
fn enriched(alloy: [Integer], element: Size, share: Fraction) -> Atoms {
  var atoms = alloy.map(count => count.mul(share.denominator.sub(share.numerator)))
  added = share.numerator.mul(total(alloy)).sub(share.denominator.mul(alloy[element]))
  atoms[element] = atoms[element].add(added)
  atoms
}

fn expect_model_agrees(phases: [Phase], alloy: [Integer], element: Size) {
  addition = Addition.of(alloy, element) else return
  stages = addition.stages(phases)
  expect stages[0].from == Fraction(alloy[element], total(alloy))
  expect stages[stages.size - 1].from == fraction.one

  for at, stage in stages {
    expect if at % 2 == 0 { stage.is_point() } else { stage.from.is_below(stage.to) }
    expect at == 0 or stages[at - 1].to == stage.from

    // No point is missed.
    sets = sets_of(stage.mixtures)
    thousandths: List<Int> = if stage.is_point() { [0] } else { [1, 400, 999] }
    for step in thousandths {
      share = stage.from.add(stage.to.sub(stage.from).mul(Fraction.of_ints(step, 1000)))
      expect sets == lowest_sets(phases, enriched(alloy, element, share))
    }

    // No point is made up.
    if stage.is_point() and 0 < at < stages.size - 1 {
      expect sets != sets_of(stages[at - 1].mixtures) and sets != sets_of(stages[at + 1].mixtures)
    }
  }
}

test "the stages agree with trying every set of phases" (sample: Sample, choice: u8) {
  set_time_limit(120s)
  expect_model_agrees(sample.phases(), sample.alloy(), Int(choice) % sample.element_count)
}

test "the stages agree when all the phases are level" (sample: Sample, choice: u8) {
  set_time_limit(120s)
  phases = sample.phases().map(phase => Phase { ..phase, energy: phase.atoms[0] })
  expect_model_agrees(phases, sample.alloy(), Int(choice) % sample.element_count)
}
