// The alloy that the user asks about, with the part of the table that it can form.
import ./addition { Addition }
import ./fraction { Fraction }
import ./mass_table { MassTable }
import ./measure { Measure }
import ./mixture { Atoms, Phase }
import ./phase_table { PhaseTable }
import ./recipe { item }
import ./weight { Masses }

const max_elements = 4  // This limit comes from the spec.

pub data Alloy {
  elements: List<Text>,
  atoms: Atoms,
  phases: List<Phase>,
  addition: Addition?,
  measure: Measure,  // It was given in this, and is reported in this.
}

pub data BadAlloy { problem: Text }

type Amount = parts(Fraction) | balance

// Reads words such as "Fe=bal" and "Ni=40", and the name of any element to add. The amounts are
// by weight if there's a table of masses.
pub fn parse(
  table: PhaseTable,
  words: [Text],
  added_name: Text?,
  known_masses: MassTable?,
) -> Alloy {
  var amounts = parse_amounts(table, words)
  if added_name is some(name) {
    _ = amounts.get_or_insert(find_element(table, name), fraction.zero)
  }

  system = table.restricted_to(amounts.keys())
  measure: Measure = match known_masses {
    some(known) => :weight(find_masses(known, system.elements))
    none => :atoms
  }

  atoms = measure.atoms_for(fraction.clear_denominators(amounts.values()))
  var addition: Addition? = none
  if added_name is some(name) {
    addition = Addition.of(atoms, find_element(system, name))
      else fail BadAlloy { problem: "the alloy is already pure {name}" }
  }

  Alloy { elements: system.elements, atoms, phases: system.phases, addition, measure }
}

// Returns the amounts by each element's position in the table.
fn parse_amounts(table: PhaseTable, words: [Text]) -> Map<Size, Fraction> {
  var amounts = Map<Size, Fraction>(), balance: Size? = none
  for word in words {
    (name, amount) = parse_amount(word) else fail BadAlloy {
      problem: "expected an element and an amount of 0 or more, such as Fe=60, but got {word}",
    }

    element = find_element(table, name)
    if amounts.has(element) { fail BadAlloy { problem: "{name} is given twice" } }
    match amount {
      :parts(parts) => amounts[element] = parts
      :balance => {
        if balance is some(first) {
          fail BadAlloy { problem: "{table.elements[first]} and {name} can't both be the balance" }
        }

        balance = element
        amounts[element] = fraction.zero  // This keeps its position until the others are known.
      }
    }
  }

  if balance is some(element) { amounts[element] = rest_of_100(amounts.values()) }

  present = amounts.count((_, amount) => amount.sign() > 0)
  if not (1 <= present <= max_elements) {
    fail BadAlloy { problem: "an alloy has 1 to {max_elements} elements, but this has {present}" }
  }

  amounts
}

fn parse_amount(word: Str) -> (Str, Amount)? {
  (name, some(amount)) = word.cut_last('=') else return none
  if amount == "bal" { return (name, :balance) }
  parts = try fraction.parse(amount)
  if parts.sign() >= 0 { (name, :parts(parts)) } else { none }
}

fn rest_of_100(percentages: [Fraction]) -> Fraction {
  var sum = fraction.zero
  for percentage in percentages { sum = sum.add(percentage) }

  rest = Fraction.of_ints(100, 1).sub(sum)
  if rest.sign() < 0 {
    fail BadAlloy { problem: "the amounts beside the balance are over 100: they make {sum}" }
  }

  rest
}

fn find_element(table: PhaseTable, name: Str) -> Size {
  table.elements.find(name) else fail BadAlloy {
    problem: "the table has no element {name}, only {table.elements.join(", ")}",
  }
}

fn find_masses(known: MassTable, elements: [Text]) -> Masses {
  Masses(elements.map(name => {
    known.get(name) else fail BadAlloy { problem: "there's no mass for {name}" }
  }))
}
