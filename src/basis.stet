// Works out how much of each of a few phases it takes to make a composition.
import big { Integer }
import ./fraction { divide_exactly }
import ./mixture { Mixture, Part }
import ./plane { dot }

// There's one slot for each element. It holds a phase, or else it's empty and stands for one loose
// atom of that element. Any composition is made of the slots in exactly one way, though some
// amounts may be negative.
pub type Basis {
  pub readonly slots: List<Size?>,
  // A row for each slot. Its product with a composition is that slot's amount, times `scale`.
  pub readonly inverse: List<List<Integer>>,
  // The size of the slots' determinant, which keeps every row whole.
  pub readonly scale: Integer,
}

pub fn Basis.empty(element_count: Size) -> Basis {
  Basis {
    slots: List<Size?>.filled(element_count, none),
    inverse: List.filled_by(element_count, element => one_atom(element, element_count)),
    scale: Integer.from_int(1),
  }
}

pub fn one_atom(element: Int, element_count: Size) -> List<Integer> {
  List.filled_by(element_count, at => Integer.from_int(if at == element { 1 } else { 0 }))
}

// Returns the amount of each slot that makes `scale` times these atoms.
pub fn Basis.amounts(self, atoms: [Integer]) -> List<Integer> {
  @inverse.map(row => dot(row, atoms))
}

// Returns an empty slot that has a part in these amounts, or none if the phases alone make them.
pub fn Basis.empty_slot_in(self, amounts: [Integer]) -> Size? {
  for slot, phase in @slots {
    if phase is none and not amounts[slot].is_zero() { return slot }
  }

  none
}

// Puts a phase in a slot. `amounts` are those that make the phase. This is a step of Bareiss's
// elimination, whose divisions are exact.
pub fn Basis.put(edit self, slot: Size, phase: Size, amounts: [Integer]) {
  require not amounts[slot].is_zero()

  pivot = amounts[slot].abs()
  pivot_row = @inverse[slot].map(entry => entry.mul_int(amounts[slot].sign()))
  for other, edit row in @inverse {
    if other == slot { continue }
    for element, edit entry in row {
      entry = divide_exactly(entry.mul(pivot).sub(pivot_row[element].mul(amounts[other])), @scale)
    }
  }

  @inverse[slot] = pivot_row
  @slots[slot] = phase
  @scale = pivot
}

// Puts a phase in an empty slot, unless its composition depends on those that are here already.
pub fn Basis.add_if_independent(edit self, phase: Size, atoms: [Integer]) {
  amounts = @amounts(atoms)
  if @empty_slot_in(amounts) is some(slot) { @put(slot, phase, amounts) }
}

// Returns the phases in these amounts, in the table's order.
pub fn Basis.mixture(self, amounts: [Integer]) -> Mixture {
  var parts = List<Part>()
  for slot, held in @slots {
    if held is some(phase) { parts.push(Part { phase, units: amounts[slot] }) }
  }

  parts.sort_by(part => part.phase)
  Mixture { parts, batches: @scale }
}
