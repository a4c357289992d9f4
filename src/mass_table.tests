const header = "element,mass\n"
const shipped: Str = embed "../examples/masses.csv"

fn summary(text: Str) -> Text {
  masses = parse(text) catch e { return "{e.line}: {e.problem}" }
  masses.map((name, mass) => "{name} {mass}").join(", ")
}

test "reads what a spreadsheet writes, with its columns in any order or case" {
  expect summary("\u{feff}\r\nMASS, Element\r\n 7/2 ,\"Xx\"\r\n,\r\n\r\n\"1.5e1\", A\r\n")
    == "Xx 3.5, A 15"
}

test "other columns are ignored, whatever their names and cells are" {
  expect summary(",note,element,note,mass,\n-1,\"a,\nb\",Fe,,56,\u{1b}") == "Fe 56"
}

test "a header with no rows has no masses" { expect summary(header) == "" }

test "the example's masses can be read" {
  masses = parse(shipped)
  expect masses.size == 30
  expect masses.get("Fe") == Fraction.of_ints(55_845, 1000)
}

test "refuses a bad header" {
  expect summary(each("", "\n,\n")) == "1: the table is empty"
  expect summary("\nsymbol,mass\n\"unclosed") == "2: there's no column called element"
  expect summary("element,weight") == "1: there's no column called mass"
  expect summary("element,mass,Mass") == "1: there are two columns for mass"
  expect summary("ELEMENT,mass,element") == "1: there are two columns for element"
}

test "refuses a bad row, and gives its line" {
  expect summary(header + "Fe") == "2: expected 2 cells, but found 1"
  expect summary(header + "Fe,55,845") == "2: expected 2 cells, but found 3"
  expect summary(header + "Fe,56\n\nFe,56") == "4: there's already a mass for Fe"
  expect summary(header + "Fe,56\n\"Ni,59").starts_with("3: ")
  for mass in ["", "0", "-0.0", "-1", "1/0", "heavy", "1e5001"] {
    expect summary("{header}Fe,{mass}") == "2: the mass of Fe has to be a number above 0"
  }

  for name in ["", "fe", "FE", "Iron", "F3"] {
    expect summary("{header}{name},56")
      == "2: an element's name is one capital from A to Z and then at most one small letter from a to z"
  }
}
