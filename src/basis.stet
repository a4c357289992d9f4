// Works out how much of each of a few phases it takes to make a composition.
import big { Integer }
import ./fraction { divide_exactly }
import ./mixture { Atoms, Mixture, Part, Phase, atoms_in, unit_atoms, value_at }
import ./plane { dot, dot_value }
import ./recipe { Recipe, contents, item, units_by_phase, units_in, values, sum_product }

part proofs/basis

// There's one slot for each element. It holds a phase, or else it's empty and stands for one loose
// atom of that element. Any composition is made of the slots in exactly one way, though some
// amounts may be negative.
pub type Basis {
  pub readonly slots: List<Size?>,
  // A row for each slot. Its product with a composition is that slot's amount, times `scale`.
  pub readonly inverse: List<List<Integer>>,
  // The size of the slots' determinant, which keeps every row whole.
  pub readonly scale: Integer,
}

// `inverse` is what its comment says, if the slots hold phases of this table.
pub spec fn Basis.is_right(self, phases: [Phase]) -> Bool {
  @is_square()
    and @scale.value() > 0
    and @finds_own_phases(phases)
    and every atoms: Atoms { @rebuilds(phases, atoms) }
}

pub spec fn Basis.is_square(self) -> Bool {
  @inverse.size == @slots.size and every row in @inverse { row.size == @slots.size }
}

pub spec fn Basis.amount(self, slot: Int, atoms: [Integer]) -> Int {
  if 0 <= slot < @inverse.size { dot_value(@inverse[slot], atoms) } else { 0 }
}

// A phase that's in a slot is made of that slot alone.
pub spec fn Basis.finds_own_phases(self, phases: [Phase]) -> Bool {
  every own, held in @slots {
    if held is some(phase) {
      phase < phases.size and every slot in 0..@slots.size {
        @amount(slot, phases[phase].atoms) == if slot == own { @scale.value() } else { 0 }
      }
    }
  }
}

// The slots' amounts hold `scale` times these atoms.
pub spec fn Basis.rebuilds(self, phases: [Phase], atoms: [Integer]) -> Bool {
  opaque
  every element in 0..@slots.size {
    range_list(0, @slots.size)
        .sum(slot => @amount(slot, atoms) * @slot_atoms(phases, slot, element))
      == @scale.value() * value_at(atoms, element)
  }
}

spec fn Basis.slot_atoms(self, phases: [Phase], slot: Int, element: Int) -> Int {
  if @slots.get(slot) is some(some(phase)) { return unit_atoms(phases, phase, element) }
  if slot == element { 1 } else { 0 }
}

pub fn Basis.empty(element_count: Size) -> Basis {
  claim result.is_identity() and result.slots.size == element_count

  Basis {
    slots: List<Size?>.filled(element_count, none),
    inverse: List.filled_by(element_count, element => one_atom(element, element_count)),
    scale: Integer.from_int(1),
  }
}

// Returns a basis that holds the mixture's phases.
pub fn Basis.of(mixture: Mixture, phases: [Phase], element_count: Size) -> Basis {
  var basis = Basis.empty(element_count)
  for part in mixture.parts {
    basis.add_if_independent(part.phase, phases[part.phase].atoms)
  }

  basis
}

pub fn one_atom(element: Int, element_count: Size) -> List<Integer> {
  claim result.size == element_count
  claim every at, count in result {
    count.value() == if at == element { 1 } else { 0 }
  }

  List.filled_by(element_count, at => Integer.from_int(if at == element { 1 } else { 0 }))
}

// Returns the amount of each slot that makes `scale` times these atoms.
pub fn Basis.amounts(self, atoms: [Integer]) -> List<Integer> {
  claim @gives(result, atoms)

  @inverse.map(row => dot(row, atoms))
}

pub fn Basis.empty_slot_count(self) -> Size { @slots.count(held => held is none) }

// Returns an empty slot that has a part in these amounts, or none if the phases alone make them.
pub fn Basis.empty_slot_in(self, amounts: [Integer]) -> Size? {
  claim match result {
    some(slot) => slot < @slots.size and @slots[slot] is none and value_at(amounts, slot) != 0
    none => @needs_no_loose_atoms(amounts)
  }

  for slot, phase in @slots {
    if phase is none and not amounts[slot].is_zero() { return slot }
  }

  none
}

// Puts a phase in a slot. `amounts` are those that make the phase. This is a step of Bareiss's
// elimination, whose divisions are exact.
pub fn Basis.put(edit self, slot: Size, phase: Size, amounts: [Integer]) {
  require not amounts[slot].is_zero()
  claim if (old self).is_square() { @is_pivot_of(old self, slot, phase, amounts) }

  pivot = amounts[slot].abs()
  pivot_row = @inverse[slot].map(entry => entry.mul_int(amounts[slot].sign()))
  spec before = @inverse
  for other, edit row in @inverse {
    invariant every at in other..before.size { @inverse[at] == before[at] }
    invariant every at in 0..other {
      at == slot
        or is_reduced(
          @inverse[at],
          @scale.value(),
          pivot.value(),
          before[at],
          value_at(amounts, at),
          values(pivot_row),
        )
    }

    if other == slot { continue }
    for element, edit entry in row {
      invariant every at in element..row.size { row[at] == before[other][at] }
      invariant every at in 0..element {
        @scale.value() * row[at].value()
          == pivot.value() * before[other][at].value()
            - value_at(amounts, other) * value_at(pivot_row, at)
      }

      entry = divide_exactly(entry.mul(pivot).sub(pivot_row[element].mul(amounts[other])), @scale)
    }
  }

  @inverse[slot] = pivot_row
  @slots[slot] = phase
  @scale = pivot
}

// Puts a phase in an empty slot, unless its composition depends on those that are here already.
pub fn Basis.add_if_independent(edit self, phase: Size, atoms: [Integer]) {
  amounts = @amounts(atoms)
  if @empty_slot_in(amounts) is some(slot) { @put(slot, phase, amounts) }
}

// Returns the phases in these amounts, in the table's order.
pub fn Basis.mixture(self, amounts: [Integer]) -> Mixture {
  claim is_permutation(result.parts, @parts_before(@slots.size, amounts))
    and result.batches == @scale

  var parts = List<Part>()
  for slot, held in @slots {
    if held is some(phase) { parts.push(Part { phase, units: amounts[slot] }) }
  }

  parts.sort_by(part => part.phase)
  Mixture { parts, batches: @scale }
}
