import ./samples { atoms_of, binary, mixture_of }

test "a mixture is balanced only if it has exactly the alloy's atoms" {
  mixture = mixture_of([(0, 4), (2, 2)], 2)
  expect mixture.is_balanced(binary(-2), atoms_of([3, 1]))
  expect not mixture.is_balanced(binary(-2), atoms_of([3, 2]))
}

test "a negative amount, an unknown phase and an empty mixture aren't balanced" {
  pure_a = atoms_of([1, 0])
  expect not mixture_of([(1, -1), (2, 1)], 1).is_balanced(binary(-2), pure_a)
  expect not mixture_of([(3, 1)], 1).is_balanced(binary(-2), pure_a)
  expect not mixture_of([], 0).is_balanced(binary(-2), pure_a)
}

test "proportions and energies are per atom, and not per unit" {
  mixture = mixture_of([(0, 3), (2, 1)], 1)
  expect "{mixture.proportions(binary(-2))}" == "[0.6, 0.4]"
  expect "{mixture.energy_per_atom(binary(-2))}" == "-0.4"
  expect "{binary(-2)[2].energy_per_atom()}" == "-1"
}
