// The alloy that the user asks about, with the part of the table that it can form.
import ./fraction { Fraction }
import ./mixture { Atoms, Phase }
import ./phase_table { PhaseTable }

const max_elements = 4  // This limit comes from the spec.

pub data Alloy { elements: List<Text>, atoms: Atoms, phases: List<Phase> }

pub data BadAlloy { problem: Text }

// Reads words such as "Fe=60" and "Ni=40".
pub fn parse(table: PhaseTable, words: [Text]) -> Alloy {
  var amounts = Map<Size, Fraction>()
  for word in words {
    (name, amount) = parse_amount(word) else fail BadAlloy {
      problem: "expected an element and an amount of 0 or more, such as Fe=60, but got {word}",
    }

    element = find_element(table, name)
    if amounts.has(element) { fail BadAlloy { problem: "{name} is given twice" } }
    amounts[element] = amount
  }

  present = amounts.count((_, amount) => amount.sign() > 0)
  if not (1 <= present <= max_elements) {
    fail BadAlloy { problem: "an alloy has 1 to {max_elements} elements, but this has {present}" }
  }

  system = table.restricted_to(amounts.keys())
  Alloy {
    elements: system.elements,
    atoms: fraction.clear_denominators(amounts.values()),
    phases: system.phases,
  }
}

fn parse_amount(word: Str) -> (Str, Fraction)? {
  (name, number) = word.cut_last('=')
  amount = try fraction.parse(try number)
  if amount.sign() >= 0 { (name, amount) } else { none }
}

fn find_element(table: PhaseTable, name: Str) -> Size {
  table.elements.find(name) else fail BadAlloy {
    problem: "the table has no element {name}, only {table.elements.join(", ")}",
  }
}
