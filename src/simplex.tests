import ./samples { Sample, atoms_of, binary }

test "the tangent touches the phases on each side of the alloy" {
  :tangent(plane) = search(binary(-2), atoms_of([3, 1])) else panic("A and AB make the alloy")
  expect binary(-2).map(phase => plane.height_of(phase).sign()) == [0, 1, 0]
}

test "an alloy beyond every phase gets a wall" {
  expect search(binary(-2)[1..], atoms_of([3, 1])) is :wall(_)
}

test "no phase is below the plane that's found" (sample: Sample) {
  phases = sample.phases()
  match search(phases, sample.alloy()) {
    :tangent(plane) => expect phases.all(phase => plane.height_of(phase).sign() >= 0)
    :wall(wall) => expect wall.rules_out(phases, sample.alloy())
  }
}

test "the key phases are those of each mixture in turn, until there's none" {
  alloy = atoms_of([3, 1])
  expect key_phases([], [0, 1, 2], binary(0), alloy) == Set.of([0, 1])
  expect key_phases([0], [1, 2], binary(0), alloy) == Set.of([1, 2])
  expect key_phases([], [1, 2], binary(0), alloy).is_empty()
  expect key_phases([0, 1], [], binary(0), alloy).is_empty()
}
