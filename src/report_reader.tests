// Reads a printed report back, as a user would.
import ./fraction { Fraction }

// A report's sections in their order, each with any option that asks for it.
pub table Section | option: Str {
  heading         | ""
  lowest          | ""
  addition        | "--add"
  free_ranges     | "--add"
  limits          | "--decimals"
  verdicts        | "--stability"
  melt            | "--melt"
}

// Returns whatever is where the section belongs, so a test also fails if it's out of place.
pub fn section_in(report: Str, arguments: Str, wanted: Section) -> Text {
  asked_for = Section.all.filter(each => arguments.contains(each.option))
  at = asked_for.find(wanted) else panic("the arguments ask for the section")
  report.trim_end().split_text("\n\n").get(at) else panic("the report has the section")
}

// Returns the drawn phases that a part of a report names.
pub fn phases_named(text: Str) -> Set<Text> {
  var names = Set<Text>()
  for word in text.words() {
    if word.starts_with("P") { names.add(word) }
  }

  names
}

// Reads the number that the text starts with, such as "12.5%" or "1/3 (~33.33%)".
pub fn number_in(text: Str) -> Fraction {
  fraction.parse(text.cut(' ').0.replace("%", "e-2")) else panic("the text starts with a number")
}

// Reads a list such as "Fe 25%, Ni 75%".
pub fn amounts_in(list: Str) -> Map<Text, Fraction> {
  var amounts = Map<Text, Fraction>()
  for item in list.trim().trim_suffix(".").split_text(", ") {
    (name, some(number)) = item.cut(' ') else panic("an element has an amount")
    amounts[name] = number_in(number)
  }

  amounts
}

// Reads the alloy from a report's heading.
pub fn alloy_in(report: Str) -> Map<Text, Fraction> {
  amounts_in(report.trim_prefix("Alloy: ").cut_text(" All ").0)
}

// Reads the line that ends the limits, if they have one.
pub fn ratio_in(limits: Str) -> Map<Text, Fraction>? {
  line = try limits.cut_text("Only while ").1
  (names, some(rest)) = line.cut_text(" is ") else panic("a ratio has numbers")
  numbers = rest.split_text(" : ").map(number => number_in(number))
  var amounts = Map<Text, Fraction>()
  for at, name in names.split_text(" : ").list() { amounts[name] = numbers[at] }
  amounts
}

// Returns the words under a report's heading, with % in place of each proportion.
pub fn without_proportions(report: Str) -> List<Text> {
  (_, some(body)) = report.cut_text("\n\n") else panic("a report has several sections")
  var words = List<Text>()
  for word in body.words() {
    if word.contains("%)") { _ = words.pop() }
    words.push(if word.contains("%") { "%" } else { word })
  }

  words
}
