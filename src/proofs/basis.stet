// Why a basis stays right as phases are put in its empty slots.
part of basis

pub spec fn Basis.is_identity(self) -> Bool {
  @is_square()
    and @scale.value() == 1
    and every held in @slots { held is none }
    and every slot, row in @inverse {
      every element, entry in row {
        entry.value() == if element == slot { 1 } else { 0 }
      }
    }
}

pub spec fn Basis.gives(self, amounts: [Integer], atoms: [Integer]) -> Bool {
  amounts.size == @inverse.size
    and every slot in 0..amounts.size { value_at(amounts, slot) == @amount(slot, atoms) }
}

pub spec fn Basis.needs_no_loose_atoms(self, amounts: [Integer]) -> Bool {
  every slot, held in @slots { held is not none or value_at(amounts, slot) == 0 }
}

spec fn is_reduced(
  row: [Integer],
  scale: Int,
  pivot: Int,
  before: [Integer],
  amount: Int,
  pivot_row: [Int],
) -> Bool {
  row.size == before.size and every at in 0..row.size {
    scale * value_at(row, at) == pivot * value_at(before, at) - amount * item(pivot_row, at)
  }
}

// What `put` does.
pub spec fn Basis.is_pivot_of(
  self,
  before: Basis,
  slot: Size,
  phase: Size,
  amounts: [Integer],
) -> Bool {
  sign = if value_at(amounts, slot) < 0 { -1 } else { 1 }
  @is_square()
    and before.is_square()
    and slot < before.slots.size
    and @slots == before.slots.with_item_at(slot, phase)
    and @scale.value() == sign * value_at(amounts, slot)
    and @scale.value() > 0
    and every at in 0..@slots.size {
      value_at(@inverse[slot], at) == sign * value_at(before.inverse[slot], at)
    }
    and every other, row in @inverse {
      other == slot
        or is_reduced(
          row,
          before.scale.value(),
          @scale.value(),
          before.inverse[other],
          value_at(amounts, other),
          values(@inverse[slot]),
        )
    }
}

pub spec fn Basis.parts_before(self, end: Int, amounts: [Integer]) -> [Part] {
  decreases end

  if end <= 0 { return [] }
  earlier = @parts_before(end - 1, amounts)
  if @slots.get(end - 1) is some(some(phase)) and amounts.get(end - 1) is some(units) {
    earlier + [Part { phase, units }]
  } else {
    earlier
  }
}

pub proof fn empty_is_right(empty: Basis, phases: [Phase]) {
  require empty.is_identity()
  claim empty.is_right(phases)

  prove every atoms: Atoms { empty.rebuilds(phases, atoms) } by {
    prove every element in 0..empty.slots.size {
      range_list(0, empty.slots.size)
          .sum(slot => empty.amount(slot, atoms) * empty.slot_atoms(phases, slot, element))
        == value_at(atoms, element)
    } by {
      recipe.one_term(
        empty.slots.size,
        element,
        slot => empty.amount(slot, atoms) * empty.slot_atoms(phases, slot, element),
      )
      row = empty.inverse[element]
      recipe.one_term(row.size, element, at => value_at(row, at) * value_at(atoms, at))
    }
  }
}

proof fn amounts_after_pivot(
  after: Basis,
  before: Basis,
  slot: Size,
  phase: Size,
  amounts: [Integer],
  atoms: [Integer],
) {
  require after.is_pivot_of(before, slot, phase, amounts)
  claim value_at(amounts, slot) * after.amount(slot, atoms)
    == after.scale.value() * before.amount(slot, atoms)
  claim every other in 0..after.slots.size {
    other == slot
      or before.scale.value() * after.amount(other, atoms)
        == after.scale.value() * before.amount(other, atoms)
          - value_at(amounts, other) * after.amount(slot, atoms)
  }

  sign = if value_at(amounts, slot) < 0 { -1 } else { 1 }
  dots_combine(1, after.inverse[slot], sign, before.inverse[slot], 0, before.inverse[slot], atoms)
  prove every other in 0..after.slots.size {
    if other != slot {
      before.scale.value() * after.amount(other, atoms)
        == after.scale.value() * before.amount(other, atoms)
          - value_at(amounts, other) * after.amount(slot, atoms)
    }
  } by {
    dots_combine(
      before.scale.value(),
      after.inverse[other],
      after.scale.value(),
      before.inverse[other],
      -value_at(amounts, other),
      after.inverse[slot],
      atoms,
    )
  }
}

proof fn dots_combine(
  c: Int,
  z: [Integer],
  a: Int,
  x: [Integer],
  b: Int,
  y: [Integer],
  atoms: [Integer],
) {
  require x.size == z.size, y.size == z.size
  require every at in 0..z.size {
    c * value_at(z, at) == a * value_at(x, at) + b * value_at(y, at)
  }

  claim c * dot_value(z, atoms) == a * dot_value(x, atoms) + b * dot_value(y, atoms)

  recipe.sums_combine(
    z.size,
    c,
    at => value_at(z, at),
    a,
    at => value_at(x, at),
    b,
    at => value_at(y, at),
    at => value_at(atoms, at),
  )
}

pub proof fn put_keeps_right(
  after: Basis,
  before: Basis,
  slot: Size,
  phase: Size,
  amounts: [Integer],
  phases: [Phase],
) {
  require before.is_right(phases), after.is_pivot_of(before, slot, phase, amounts)
  require phase < phases.size,
    before.gives(amounts, phases[phase].atoms),
    before.slots[slot] is none
  claim after.is_right(phases)

  prove every own, held in after.slots {
    if held is some(kept) {
      kept < phases.size and every other in 0..after.slots.size {
        after.amount(other, phases[kept].atoms)
          == if other == own { after.scale.value() } else { 0 }
      }
    }
  } by {
    if held is some(kept) {
      amounts_after_pivot(after, before, slot, phase, amounts, phases[kept].atoms)
      prove after.amount(slot, phases[kept].atoms)
        == if own == slot { after.scale.value() } else { 0 }
    }
  }

  prove every atoms: Atoms { after.rebuilds(phases, atoms) } by {
    prove every element in 0..after.slots.size {
      range_list(0, after.slots.size)
          .sum(at => after.amount(at, atoms) * after.slot_atoms(phases, at, element))
        == after.scale.value() * value_at(atoms, element)
    } by {
      element_is_rebuilt(after, before, slot, phase, amounts, phases, atoms, element)
    }
  }
}

proof fn element_is_rebuilt(
  after: Basis,
  before: Basis,
  slot: Size,
  phase: Size,
  amounts: [Integer],
  phases: [Phase],
  atoms: [Integer],
  element: Int,
) {
  require after.is_pivot_of(before, slot, phase, amounts), before.scale.value() > 0
  require phase < phases.size,
    before.gives(amounts, phases[phase].atoms),
    0 <= element < after.slots.size
  require before.rebuilds(phases, atoms), before.rebuilds(phases, phases[phase].atoms)
  claim range_list(0, after.slots.size)
      .sum(at => after.amount(at, atoms) * after.slot_atoms(phases, at, element))
    == after.scale.value() * value_at(atoms, element)

  amounts_after_pivot(after, before, slot, phase, amounts, atoms)
  count = after.slots.size
  entering = phases[phase].atoms
  taken = after.amount(slot, atoms)
  kept = range_list(0, count).map(at => if at == slot { 0 } else { after.amount(at, atoms) })
  unfold before.rebuilds(phases, atoms)
  unfold before.rebuilds(phases, phases[phase].atoms)
  recipe.sums_combine(
    count,
    before.scale.value(),
    at => item(kept, at),
    after.scale.value(),
    at => before.amount(at, atoms),
    -taken,
    at => before.amount(at, entering),
    at => before.slot_atoms(phases, at, element),
  )
  in_others =
    range_list(0, count).sum(at => item(kept, at) * before.slot_atoms(phases, at, element))
  prove before.scale.value() * in_others
    == before.scale.value() * (
      after.scale.value() * value_at(atoms, element) - taken * unit_atoms(phases, phase, element)
    )
  prove in_others
    == after.scale.value() * value_at(atoms, element) - taken * unit_atoms(phases, phase, element)
  sum_differs_at(
    range_list(0, count),
    slot,
    at => after.amount(at, atoms) * after.slot_atoms(phases, at, element),
    at => item(kept, at) * before.slot_atoms(phases, at, element),
  )
}

proof fn parts_match_slots(basis: Basis, phases: [Phase], amounts: [Integer], end: Int) {
  require basis.finds_own_phases(phases), basis.scale.value() > 0
  require 0 <= end <= basis.slots.size, amounts.size == basis.slots.size
  decreases end

  spec parts = basis.parts_before(end, amounts)
  claim every phase in 0..phases.size {
    units_in(parts, phase) == 0 or any slot in 0..end { basis.slots[slot] == phase }
  }

  claim every part in parts {
    units_in(parts, part.phase) == part.units.value()
      and any slot in 0..end { basis.slots[slot] == part.phase }
  }

  if end > 0 {
    parts_match_slots(basis, phases, amounts, end - 1)
    if basis.slots[end - 1] is some(phase) {
      prove basis.amount(end - 1, phases[phase].atoms) == basis.scale.value()
    }
  }
}

proof fn parts_hold_slots(
  basis: Basis,
  phases: [Phase],
  amounts: [Integer],
  atoms: [Integer],
  element: Int,
  end: Int,
) {
  require basis.is_square(), basis.gives(amounts, atoms), basis.needs_no_loose_atoms(amounts)
  require 0 <= end <= basis.slots.size
  decreases end
  claim atoms_in(phases, basis.parts_before(end, amounts), element) == range_list(0, end)
    .sum(slot => basis.amount(slot, atoms) * basis.slot_atoms(phases, slot, element))

  if end > 0 {
    parts_hold_slots(basis, phases, amounts, atoms, element, end - 1)
  }
}

pub spec fn Basis.holds(self, phase: Int) -> Bool {
  any held in @slots { held is some(kept) and kept == phase }
}

// If no loose atom is needed, the basis's phases add up to the composition.
pub proof fn parts_add_up(
  basis: Basis,
  phases: [Phase],
  amounts: [Integer],
  atoms: [Integer],
  parts: [Part],
) {
  require basis.is_right(phases), basis.gives(amounts, atoms), basis.needs_no_loose_atoms(amounts)
  require atoms.size == basis.slots.size, basis.rebuilds(phases, atoms)
  require is_permutation(parts, basis.parts_before(basis.slots.size, amounts))

  spec made = Recipe { units: units_by_phase(phases, parts), batches: basis.scale.value() }
  claim made.adds_up(phases, values(atoms))
  claim every phase in 0..phases.size { not made.has(phase) or basis.holds(phase) }
  claim every part in parts {
    basis.holds(part.phase) and item(made.units, part.phase) == part.units.value()
  }

  unsorted = basis.parts_before(basis.slots.size, amounts)
  parts_match_slots(basis, phases, amounts, basis.slots.size)

  prove every element in 0..atoms.size {
    sum_product(made.units, contents(phases, element))
      == basis.scale.value() * value_at(atoms, element)
  } by {
    recipe.parts_hold(phases, unsorted, element)
    parts_hold_slots(basis, phases, amounts, atoms, element, basis.slots.size)
  }
}

// If the basis's phases can make a composition, it finds that no loose atom is needed.
pub proof fn own_phases_suffice(
  basis: Basis,
  phases: [Phase],
  amounts: [Integer],
  atoms: [Integer],
  made: Recipe,
) {
  require basis.is_right(phases), basis.gives(amounts, atoms), atoms.size == basis.slots.size
  require made.makes(phases, values(atoms))
  require every phase in 0..phases.size { not made.has(phase) or basis.holds(phase) }
  claim basis.needs_no_loose_atoms(amounts)

  prove every slot, held in basis.slots {
    if held is none { value_at(amounts, slot) == 0 }
  } by {
    row = basis.inverse[slot]
    recipe.total_is_zero(made.units, plane.products(phases, row))
    plane.products_add_up(phases, row, made, values(atoms))
    plane.dot_is_sum_product(row, atoms)
  }
}
