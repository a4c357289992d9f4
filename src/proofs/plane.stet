// Why no mixture is below a plane that no phase is below.
part of plane

// The energy that the plane gives to the parts' atoms of the first `count` elements.
spec fn plane_energy(plane: Plane, phases: [Phase], parts: [Part], count: Int) -> Int {
  range_list(0, count).sum(at => value_at(plane.potentials, at) * atoms_in(phases, parts, at))
}

proof fn last_part_adds(plane: Plane, phases: [Phase], parts: [Part], count: Int) {
  require parts.size > 0
  decreases count

  spec last = parts[parts.size - 1]
  claim plane_energy(plane, phases, parts, count)
    == plane_energy(plane, phases, parts[..parts.size - 1], count)
      + last.units.value() * range_list(0, count)
        .sum(at => value_at(plane.potentials, at) * unit_atoms(phases, last.phase, at))

  if count > 0 { last_part_adds(plane, phases, parts, count - 1) }
}

proof fn parts_are_above(plane: Plane, phases: [Phase], parts: [Part]) {
  require is_floor(plane, phases)
  require every part in parts { 0 <= part.phase < phases.size and part.units.value() >= 0 }
  decreases parts.size
  claim plane.scale.value() * energy_in(phases, parts)
    >= plane_energy(plane, phases, parts, plane.potentials.size)

  if parts.last() is some(last) {
    parts_are_above(plane, phases, parts[..parts.size - 1])
    last_part_adds(plane, phases, parts, plane.potentials.size)
    prove range_list(0, plane.potentials.size)
        .sum(at => value_at(plane.potentials, at) * unit_atoms(phases, last.phase, at))
      == dot_value(plane.potentials, phases[last.phase].atoms)
    prove energy_in(phases, parts)
      == energy_in(phases, parts[..parts.size - 1])
        + last.units.value() * phases[last.phase].energy.value()
    mul_nonnegative(last.units.value(), height(plane, phases[last.phase]))
  }
}

proof fn mixture_is_above(plane: Plane, phases: [Phase], mixture: Mixture, alloy: [Integer]) {
  require is_floor(plane, phases),
    plane.potentials.size == alloy.size,
    makes(phases, mixture, alloy)
  claim plane.scale.value() * energy_in(phases, mixture.parts)
    >= mixture.batches.value() * dot_value(plane.potentials, alloy)

  parts_are_above(plane, phases, mixture.parts)
  sum_scaled(
    range_list(0, alloy.size),
    mixture.batches.value(),
    at => value_at(plane.potentials, at) * value_at(alloy, at),
    at => value_at(plane.potentials, at) * atoms_in(phases, mixture.parts, at),
  )
}

proof fn none_is_lower(
  plane: Plane,
  phases: [Phase],
  on_plane: Mixture,
  other: Mixture,
  alloy: [Integer],
) {
  require is_floor(plane, phases), plane.potentials.size == alloy.size, plane.scale.value() > 0
  require on_plane.batches.value() > 0, makes(phases, other, alloy)
  require plane.scale.value() * energy_in(phases, on_plane.parts)
    == on_plane.batches.value() * dot_value(plane.potentials, alloy)
  claim not has_less_energy(phases, other, on_plane)

  mixture_is_above(plane, phases, other, alloy)
}
