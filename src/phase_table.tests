import ./mixture { shares }

const header = "phase,energy_per_atom,brittle,Fe,Ni\n"

fn summary(table: PhaseTable) -> Text {
  table.phases
    .map(phase => "{phase.name} {shares(phase.atoms)} {phase.energy_per_atom()} {phase.is_brittle}")
    .join("; ")
}

fn refusal(text: Str) -> Text {
  _ = parse(text) catch e { return "{e.line}: {e.problem}" }
  "accepted"
}

test "amounts are ratios, and the header says what the energy is for" {
  expect summary(parse(header + "X,-0.1,yes," + each("1,3", "25,75", "0.25,3/4")))
    == "X [0.25, 0.75] -0.1 true"
  expect summary(parse("phase,energy_per_formula,brittle,Fe,Ni\nX,-0.1,no,1,3"))
    == "X [0.25, 0.75] -0.025 false"
}

test "reads what a spreadsheet writes, with its columns in any order" {
  table = parse(
    "\u{feff}Ni, Brittle,Phase,Fe,Energy_per_atom\r\n,YES,\"α, bcc\", 1 ,0\r\n,,,,\r\n1,,γ,,2\r\n"
  )
  expect table.elements == ["Ni", "Fe"]
  expect summary(table) == "α, bcc [0, 1] 0 true; γ [1, 0] 2 false"
}

test "restricting a table drops the phases that have other elements" {
  table = parse("phase,energy_per_atom,brittle,A,B,C\nAB,0,,1,1,\nAC3,-1,,1,,3\nB,0,,,1,")
  expect summary(table.restricted_to([2, 0])) == "AC3 [0.75, 0.25] -1 false"
}

test "refuses a bad header" {
  expect refusal("") == "1: the table is empty"
  expect refusal(header) == "1: there are no phases under the header"
  expect refusal("phase,energy_per_atom,britle,Fe") == "1: there's no column called brittle"
  expect refusal("name,energy_per_atom,brittle,Fe") == "1: there's no column called phase"
  for repeat in ["Fe", "Phase", "brittle", "ENERGY_PER_ATOM"] {
    expect refusal("{header.trim()},{repeat}") == "1: there are two columns for {repeat}"
  }

  expect refusal("{header.trim()},fe").starts_with("1: the column fe isn't an element")
  expect refusal("phase,,Fe") == "1: every column needs a name, with no control characters"
  expect refusal("phase,brittle,Fe," + each("energy", "energy_per_atom,energy_per_formula"))
    == "1: there has to be a column called energy_per_atom or energy_per_formula, but not both"
}

test "of all the names of one or two characters, just the symbols are taken as elements" {
  set_time_limit(120s)
  var symbols = Set<Text>(), taken = Set<Text>()
  for capital in "ABCDEFGHIJKLMNOPQRSTUVWXYZ".chars {
    symbols.add("{capital}")
    for small in "abcdefghijklmnopqrstuvwxyz".chars { symbols.add("{capital}{small}") }
  }

  // The first is a space, which is ignored. The last two are Cyrillic.
  characters = List.filled_by(95, at => Char(u8(32 + at))) + "Éé\u{421}\u{435}".char_list()
  for first in characters {
    for second in characters {
      table = parse("phase,energy_per_atom,brittle,{first}{second}\nX,0,,1") catch _ { continue }
      taken.extend(table.elements)
    }
  }

  expect taken == symbols
}

test "refuses a bad row, and gives its line" {
  expect refusal(header + "X,0,,1") == "2: expected 5 cells, but found 4"
  expect refusal(header + "X,0,,1,\n\nX,0,,,1") == "4: there's already a phase called X"
  expect refusal(header + "X,0,maybe,1,") == "2: brittle has to be yes, no or blank"
  expect refusal(header + "X,0,,0,") == "2: X contains no element"
  expect refusal(header + "X,0,,2," + each("-1", "some"))
    == "2: the amount of Ni has to be a number that's 0 or more"
  expect refusal(header + "X,,,1,")
    == "2: the energy has to be a number such as -0.25, 1.5e-3 or -2/3"
  expect refusal(header + each("", "a\u{1b}b", "\"a\nb\"") + ",0,,1,")
    == "2: the phase needs a name, with no control characters"
  expect refusal(header + "\"X,0,,1,").starts_with("2: ")
}

test "the first bad row is reported, whatever is wrong with a later one" {
  first = each("#X,0,,1,", "\" #X\",0,,1,", "X,0,,1", "X,0,maybe,1,")
  later = each("#Y,0,,1,", "Y,0,,1", "\"Y,0,,1,")
  expect refusal("{header}{first}\n{later}").starts_with("2: ")
}

test "any other mark is just part of a name" {
  name = each("//X", ";X", "%X", "!X", "-X", "＃X", "X#")
  expect parse("{header}{name},0,,1,").phases[0].name == name
}

test "a damaged table is refused, or else has usable phases" (position: u16, new_byte: u8?) {
  var bytes = copy "{header}\"Fe\",0,no,1,\nFeNi3,-8.9e-2,yes,1/4,0.75\n".bytes
  at = Int(position) % bytes.size
  if new_byte is some(byte) { bytes[at] = byte } else { bytes.truncate(at) }
  table = parse(bytes.utf8_lossy()) catch _ { return }
  for phase in table.phases {
    expect phase.atoms.size == table.elements.size
    expect total(phase.atoms).sign() > 0 and phase.atoms.all(count => count.sign() >= 0)
  }
}
