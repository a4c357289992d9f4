// Reads what the user asks for, from the command line and the files that it names.
import cli
import io
import ./addition { Addition }
import ./alloy { Alloy }
import ./fraction { Fraction }
import ./mass_table { MassTable }
import ./measure { Measure }
import ./phase_table { PhaseTable }
import ./specification { Decimals }
import ./table_rows { BadTable }
import ./weighing { Melt }
import ./weight { Masses }

const max_elements = 4  // This limit comes from the spec.

// Finds the mixture of phases that an alloy settles into, as in: settle phases.csv Fe=60 Ni=40
pub data Options {
  // CSV with columns phase, energy_per_atom, brittle, and one for each element
  table: cli.File,
  // the alloy, in parts by atoms or by weight: ELEMENT=NUMBER, or ELEMENT=bal for the rest of 100
  amounts: Amounts,
  // follow the alloy as more and more of this element is added
  add: Text?,
  // say whether each phase is stable, and if not, what it separates into
  stability: Bool,
  // take and give all proportions by weight, using a CSV with columns element and mass
  by_weight: cli.File?,
  // with --by-weight, say what to weigh out for this total weight of the alloy, in any unit
  melt: Text?,
  // with --add, also give the free ranges as limits for a specification, with 0 to 6 decimals
  decimals: Text?,
}

pub type Amounts = List<Text> where it.size > 0

pub Options is cli.Cli {
  table as "TABLE",
  amounts as "AMOUNT",
  add as "--add ELEMENT",
  by_weight as "--by-weight MASSES",
  melt as "--melt WEIGHT",
  decimals as "--decimals N"
}

pub data Request {
  whole_table: PhaseTable,
  alloy: Alloy,
  addition: Addition?,
  decimals: Decimals?,
  wants_verdicts: Bool,
  melt: Melt?,
}

pub data BadArgument { problem: Text }
pub data BadFile { name: Text, reason: BadTable }

// The order of these steps decides which complaint comes first.
pub fn Request.of(options: Options) -> Request {
  melt_weight = read_melt_weight(options)
  decimals = read_decimals(options)
  table = read_table(options.table, phase_table.parse)
  known_masses = options.by_weight.map(file => read_table(file, mass_table.parse))

  var amounts = parse_amounts(table, options.amounts)
  if options.add is some(name) {
    _ = amounts.get_or_insert(find_element(table, name), fraction.zero)
  }

  system = table.restricted_to(amounts.keys())
  var measure = Measure.atoms, melt: Melt? = none
  if known_masses is some(known) {
    masses = find_masses(known, system.elements)
    measure = :weight(masses)
    melt = melt_weight.map(weight => Melt { weight, masses })
  }

  atoms = measure.atoms_for(fraction.clear_denominators(amounts.values()))
  addition = options.add.map(name => {
    Addition.of(atoms, find_element(system, name))
      else fail BadArgument { problem: "the alloy is already pure {name}" }
  })

  alloy = Alloy { elements: system.elements, atoms, phases: system.phases, measure }
  Request { whole_table: table, alloy, addition, decimals, wants_verdicts: options.stability, melt }
}

fn read_melt_weight(options: Options) -> Fraction? {
  weight = try options.melt
  if options.by_weight is none { fail BadArgument { problem: "--melt needs --by-weight" } }
  fraction.parse_positive(weight)
    else fail BadArgument { problem: "--melt needs a number above 0, but got {weight}" }
}

fn read_decimals(options: Options) -> Decimals? {
  digit = try options.decimals
  if options.add is none { fail BadArgument { problem: "--decimals needs --add" } }
  specification.parse_decimals(digit)
    else fail BadArgument { problem: "--decimals needs one digit from 0 to 6, but got {digit}" }
}

fn read_table<T: Owned>(file: cli.File, parse: fn(Str) -> T fails BadTable) -> T {
  text = io.read_text(file.path())
  parse(text) catch reason { fail BadFile { name: file.text(), reason } }
}

// Returns the amounts by each element's position in the table.
fn parse_amounts(table: PhaseTable, words: [Text]) -> Map<Size, Fraction> {
  var amounts = Map<Size, Fraction>(), balance: Size? = none
  for word in words {
    (name, amount) = parse_amount(word) else fail BadArgument {
      problem: "expected an element and an amount of 0 or more, such as Fe=60, but got {word}",
    }

    element = find_element(table, name)
    if amounts.has(element) { fail BadArgument { problem: "{name} is given twice" } }
    match amount {
      :parts(parts) => amounts[element] = parts
      :balance => {
        if balance is some(first) {
          fail BadArgument {
            problem: "{table.elements[first]} and {name} can't both be the balance",
          }
        }

        balance = element
        amounts[element] = fraction.zero  // This keeps its position until the others are known.
      }
    }
  }

  if balance is some(element) { amounts[element] = rest_of_100(amounts.values()) }

  present = amounts.count((_, amount) => amount.sign() > 0)
  if not (1 <= present <= max_elements) {
    fail BadArgument {
      problem: "an alloy has 1 to {max_elements} elements, but this has {present}",
    }
  }

  amounts
}

type Amount = parts(Fraction) | balance

fn parse_amount(word: Str) -> (Str, Amount)? {
  (name, some(amount)) = word.cut_last('=') else return none
  if amount == "bal" { return (name, :balance) }
  parts = try fraction.parse(amount)
  if parts.sign() >= 0 { (name, :parts(parts)) } else { none }
}

fn rest_of_100(percentages: [Fraction]) -> Fraction {
  var sum = fraction.zero
  for percentage in percentages { sum = sum.add(percentage) }

  rest = Fraction.of_ints(100, 1).sub(sum)
  if rest.sign() < 0 {
    fail BadArgument { problem: "the amounts beside the balance are over 100: they make {sum}" }
  }

  rest
}

fn find_element(table: PhaseTable, name: Str) -> Size {
  table.elements.find(name) else fail BadArgument {
    problem: "the table has no element {name}, only {table.elements.join(", ")}",
  }
}

fn find_masses(known: MassTable, elements: [Text]) -> Masses {
  Masses(elements.map(name => {
    known.get(name) else fail BadArgument { problem: "there's no mass for {name}" }
  }))
}
