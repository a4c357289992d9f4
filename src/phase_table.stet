// Reads the user's table of phases from CSV.
import csv
import ./fraction { Fraction }
import ./mixture { Phase, PhaseName, total }
import ./table_rows { Row, is_symbol, next_row, read_header, symbol_form }

pub data PhaseTable { elements: List<Text>, phases: List<Phase> }

// The header has to say which, since either guess would give plausible and wrong answers.
type EnergyColumn = energy_per_atom | energy_per_formula

// Where each thing is in a row.
data Columns {
  name: Size,
  energy: Size,
  energy_kind: EnergyColumn,
  brittle: Size,
  elements: List<Size>,
}

pub fn parse(text: Str) -> PhaseTable {
  // A phase with an element that the alloy lacks is left out, so any other column would hide it.
  claim if succeeds { result.elements.all(name => is_symbol(name)) }

  // Each line is checked before the next is read, since even reading a row can fail.
  var reader = csv.reader(text, ',')
  header = read_header(edit reader)
  columns = find_columns(header)

  var phases = List<Phase>(), names = Set<Text>()
  while next_row(edit reader) is some(row) {
    phase = read_phase(row, header, columns)
    if not names.add(phase.name) {
      fail row.error("there's already a phase called {phase.name}")
    }

    phases.push(phase)
  }

  if phases.is_empty() { fail header.error("there are no phases under the header") }
  PhaseTable { elements: columns.elements.map(at => header.cells[at]), phases }
}

// Returns a table with just these elements, in this order, and the phases that have no others.
pub fn PhaseTable.restricted_to(self, elements: [Size]) -> PhaseTable {
  var phases = List<Phase>()
  for phase in @phases {
    atoms = elements.map(element => phase.atoms[element])
    if total(atoms) == total(phase.atoms) { phases.push(Phase { ..phase, atoms }) }
  }

  PhaseTable { elements: elements.map(element => @elements[element]), phases }
}

fn is_name(text: Str) -> Bool {
  not text.is_empty() and not text.char_list().any(c => c.is_unsafe_to_print())
}

fn find_columns(header: Row) -> Columns {
  claim if succeeds {
    every at in result.elements { at < header.cells.size and is_symbol(header.cells[at]) }
  }

  if not header.cells.all(cell => is_name(cell)) {
    fail header.error("every column needs a name, with no control characters")
  }

  titles = header.cells.map(cell => cell.lower_ascii())
  name = titles.find("phase") else fail header.error("there's no column called phase")
  brittle = titles.find("brittle") else fail header.error("there's no column called brittle")
  [(energy, energy_kind)] = EnergyColumn.all.filter_map(kind => (try titles.find(kind.name), kind))
    else fail header.error(
      "there has to be a column called energy_per_atom or energy_per_formula, but not both"
    )

  var elements = List<Size>()
  for at, cell in header.cells {
    if [name, brittle, energy].any(known => titles[known] == titles[at]) { continue }
    if not is_symbol(cell) {
      fail header.error("the column {cell} isn't an element, whose name is {symbol_form}")
    }

    elements.push(at)
  }

  // This comes last, so that CO beside Co is refused for its form and not as a repeat.
  for at, title in titles {
    if titles[..at].has(title) {
      fail header.error("there are two columns for {header.cells[at]}")
    }
  }

  Columns { name, energy, energy_kind, brittle, elements }
}

fn read_phase(row: Row, header: Row, columns: Columns) -> Phase {
  row.check_size(header)
  written = row.cells[columns.name]
  if not is_name(written) {
    fail row.error("the phase needs a name, with no control characters")
  }

  name = PhaseName.of(written) else fail row.error(
    "{written} begins with #, but a table has no comments: delete the row or rename it"
  )

  is_brittle = match row.cells[columns.brittle].lower_ascii() {
    "yes" => true
    "no" | "" => false
    else => fail row.error("brittle has to be yes, no or blank")
  }

  var amounts = List<Fraction>(), atom_count = fraction.zero
  for at in columns.elements {
    amount = read_amount(row.cells[at])
      else fail row.error("the amount of {header.cells[at]} has to be a number that's 0 or more")
    atom_count = atom_count.add(amount)
    amounts.push(amount)
  }

  if atom_count == fraction.zero { fail row.error("{name} contains no element") }

  given = fraction.parse(row.cells[columns.energy])
    else fail row.error("the energy has to be a number such as -0.25, 1.5e-3 or -2/3")
  energy = match columns.energy_kind {
    :energy_per_atom => given.mul(atom_count)
    :energy_per_formula => given
  }

  unit = fraction.clear_denominators([energy] + amounts)
  Phase { name, energy: unit[0], atoms: unit[1..], is_brittle }
}

fn read_amount(cell: Str) -> Fraction? {
  if cell.is_empty() { return fraction.zero }
  amount = try fraction.parse(cell)
  if amount.sign() >= 0 { amount } else { none }
}
