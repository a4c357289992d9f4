import ./model { lowest_sets, sets_of }
import ./samples { Sample, binary, phase_of }

test "a compound is stable below its elements, tied level with them and unstable above" {
  expect judge(binary(-1), 2) == :stable
  expect judge(binary(0), 2) is :tied([_])
  expect judge(binary(1), 2) is :unstable([_])
}

test "a phase with a high energy is stable if nothing else has its composition" {
  expect judge(binary(100)[1..], 1) == :stable
}

test "forms of one composition are compared per atom" {
  forms = [phase_of("a", [1, 1], -2), phase_of("b", [2, 2], -3), phase_of("c", [3, 3], -6)]
  expect judge(forms, 0) is :tied([_])
  expect judge(forms, 1) is :unstable([_, _])
}

test "each verdict agrees with trying every set of phases" (sample: Sample, choice: u8) {
  phases = sample.phases()
  if phases.is_empty() { return }
  at = Int(choice) % phases.size
  lowest = lowest_sets(phases, phases[at].atoms)
  match judge(phases, at) {
    :stable => expect lowest == [[at]]
    :tied(others) => expect others.size > 0 and (sets_of(others) + [[at]]).sorted() == lowest
    :unstable(mixtures) => expect sets_of(mixtures) == lowest and not lowest.has([at])
  }
}
