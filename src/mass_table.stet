// Reads the user's table of atomic masses from CSV.
import csv
import ./fraction { Fraction }
import ./table_rows { Row, is_symbol, next_row, read_header, symbol_form }

// Each element's mass, by its name.
pub type MassTable = Map<Text, Fraction>

pub fn parse(text: Str) -> MassTable {
  var reader = csv.reader(text, ',')
  header = read_header(edit reader)
  (name_column, mass_column) = (find_column(header, "element"), find_column(header, "mass"))

  var masses: MassTable = Map()
  while next_row(edit reader) is some(row) {
    row.check_size(header)
    name = row.cells[name_column]
    if not is_symbol(name) { fail row.error("an element's name is {symbol_form}") }

    if masses.has(name) { fail row.error("there's already a mass for {name}") }
    masses[name] = fraction.parse_positive(row.cells[mass_column])
      else fail row.error("the mass of {name} has to be a number above 0")
  }

  masses
}

fn find_column(header: Row, title: Str) -> Size {
  titles = header.cells.map(cell => cell.lower_ascii())
  at = titles.find(title) else fail header.error("there's no column called {title}")
  if titles[at + 1..].has(title) { fail header.error("there are two columns for {title}") }
  at
}
