import ./samples { atoms_of, binary, mixture_of }

fn plane_of(potentials: [Int], scale: Int) -> Plane {
  Plane { potentials: atoms_of(potentials), scale: Integer.from_int(scale) }
}

test "a plane confirms the lowest mixture and no other" {
  alloy = atoms_of([3, 1])
  with_compound = mixture_of([(0, 2), (2, 1)], 1)
  unmixed = mixture_of([(0, 3), (1, 1)], 1)
  expect plane_of([0, -2], 1).confirms(binary(-2), [with_compound], alloy)
  expect not plane_of([0, -2], 1).confirms(binary(-2), [with_compound, unmixed], alloy)
  expect not plane_of([0, -2], 1).confirms(binary(-2), [mixture_of([(2, 1)], 1)], alloy)
  expect not plane_of([0, 0], each(-1, 0, 1)).confirms(binary(-2), [unmixed], alloy)
}

test "a wall rules out only an alloy that's beyond every phase" {
  wall = plane_of([1, -1], 0)
  phases = binary(-2)
  expect wall.rules_out(phases[1..], atoms_of([3, 1]))
  expect not wall.rules_out(phases[1..], atoms_of([1, 1]))
  expect not wall.rules_out(phases, atoms_of([3, 1]))
}
