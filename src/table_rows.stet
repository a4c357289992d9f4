// Reads the rows of a table that the user wrote as CSV.
import csv
import unicode

pub data BadTable { line: Int, problem: Text }

pub data Row { line: Int, cells: List<Text> }

pub fn Row.error(self, problem: Str) -> BadTable { BadTable { line: @line, problem } }

pub fn Row.check_size(self, header: Row) {
  if @cells.size != header.cells.size {
    fail @error("expected {header.cells.size} cells, but found {@cells.size}")
  }
}

pub fn read_header(edit reader: csv.Reader) -> Row {
  next_row(edit reader) else fail BadTable { line: 1, problem: "the table is empty" }
}

// Returns the next row that isn't blank.
pub fn next_row(edit reader: csv.Reader) -> Row? {
  loop {
    has_row = reader.next() catch e {
      fail BadTable { line: e.line, problem: "{e.kind.message()}" }
    }

    if not has_row { return none }
    cells: List<Text> = reader.row.map(cell => unicode.trim(cell))
    if cells.any(cell => not cell.is_empty()) { return Row { line: reader.line, cells } }
  }
}

// Tests just the form of a chemical symbol, so that a table can have components such as A and Xx.
pub fn is_symbol(name: Str) -> Bool { name.bytes is ['A'..='Z'] | ['A'..='Z', 'a'..='z'] }

// What `is_symbol` accepts, in the words of a complaint.
pub const symbol_form = "one capital from A to Z and then at most one small letter from a to z"
