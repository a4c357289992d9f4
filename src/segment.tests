import ./samples { atoms_of, binary, mixture_of, phase_of }

fn a_and_ab_span(first: [Int], last: [Int]) -> Bool {
  spans(mixture_of([(0, 1), (2, 1)], 1), binary(-1), atoms_of(first), atoms_of(last))
}

test "a mixture spans the alloys up to where one of its phases runs out, and no further" {
  expect a_and_ab_span([1, 0], [1, 1]) and a_and_ab_span([3, 1], [2, 1])
  expect not a_and_ab_span([1, 0], [1000, 1001]) and not a_and_ab_span([1000, 1001], [1, 0])
  expect not a_and_ab_span([1, 1], [2, 2])
}

test "a mixture doesn't span alloys that leave atoms over" {
  expect not spans(mixture_of([(2, 1)], 1), binary(-1), atoms_of([1, 0]), atoms_of([0, 1]))
}

test "a segment is out of reach if it at most touches the phases, at an end" {
  phases = [phase_of("X", [7, 3], 0)]
  expect is_all_out_of_reach(phases, atoms_of([1, 0]), atoms_of(each([7, 3], [8, 3])))
  expect is_all_out_of_reach(phases, atoms_of([7, 3]), atoms_of([0, 1]))
  expect not is_all_out_of_reach(phases, atoms_of([1, 0]), atoms_of(each([699, 300], [0, 1])))
}

test "a segment that passes the phases by is out of reach, though it's behind several walls" {
  phases = [phase_of("X", [1, 1, 1], 0), phase_of("Y", [2, 1, 1], 0), phase_of("Z", [1, 2, 1], 0)]
  expect is_all_out_of_reach(phases, atoms_of([9, 1, 0]), atoms_of([0, 0, 1]))
  expect not is_all_out_of_reach(phases, atoms_of([2, 1, 0]), atoms_of([0, 0, 1]))
}
