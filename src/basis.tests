import ./samples { Sample }

test "the amounts of the slots add up to the composition" (sample: Sample) {
  (phases, alloy) = (sample.phases(), sample.alloy())
  var basis = Basis.empty(alloy.size)
  for at, phase in phases { basis.add_if_independent(at, phase.atoms) }

  expect basis.scale.sign() > 0
  columns = List.filled_by(alloy.size, slot => {
    basis.slots[slot].map(phase => phases[phase].atoms) else one_atom(slot, alloy.size)
  })

  for element, count in alloy {
    expect dot(basis.amounts(alloy), columns.map(atoms => atoms[element])) == count.mul(basis.scale)
  }
}
