// The report that the slow model would print. It calls none of the program's code, and works on the
// whole table, with the elements in the table's order.
import ./drawn { Question, element_names }
import ./mixture { Phase }
import ./model { Way, lowest_ways, small }
import ./samples { atoms_of }

data Ratio { top: i128, bottom: i128 }

fn Ratio.new(top: i128, bottom: i128) -> Ratio {
  var common = top.abs(), rest = bottom.abs()
  while rest != 0 { (common, rest) = (rest, common % rest) }
  Ratio { top: top / common * bottom.sign(), bottom: bottom.abs() / common }
}

// Writes the decimal by long division, if that ends.
fn Ratio.exact_digits(self) -> Text? {
  var text = "{if @top < 0 { "-" } else { "" }}{@top.abs() / @bottom}", rest = @top.abs() % @bottom
  for place in 0..128 {
    if rest == 0 { return text }
    text += "{if place == 0 { "." } else { "" }}{rest * 10 / @bottom}"
    rest = rest * 10 % @bottom
  }

  none
}

// Rounds to two places, or more if it takes them to show four digits.
fn Ratio.rough_digits(self) -> Text {
  var places = 2, unit: i128 = 100
  while @top.abs() * unit / @bottom < 1000 { (places, unit) = (places + 1, unit * 10) }
  nearest = (2 * @top.abs() * unit + @bottom) / (2 * @bottom)
  "{if @top < 0 { "-" } else { "" }}{nearest / unit}.{Int(nearest % unit).zero_pad(places)}"
}

fn Ratio.number(self) -> Text { @exact_digits() else "{@top}/{@bottom} (~{@rough_digits()})" }

fn Ratio.percent(self) -> Text {
  hundredfold = Ratio(100 * @top, @bottom)
  if hundredfold.exact_digits() is some(digits) { return "{digits}%" }
  "{@top}/{@bottom} (~{hundredfold.rough_digits()}%)"
}

fn atom_count(phase: Phase) -> i128 { phase.atoms.map(count => small(count)).sum() }

fn atoms_by_phase(way: Way, phases: [Phase]) -> List<i128> {
  List.filled_by(way.phases.size, at => way.units[at] * atom_count(phases[way.phases[at]]))
}

fn label(phase: Phase) -> Text {
  phase.name + if phase.is_brittle { " [brittle]" } else { "" }
}

fn proportions(way: Way, phases: [Phase]) -> Text {
  atoms = atoms_by_phase(way, phases)
  List
    .filled_by(
      atoms.size,
      at => "{label(phases[way.phases[at]])} {Ratio(atoms[at], atoms.sum()).percent()}",
    )
    .join(" + ")
}

fn choices(texts: [Text]) -> Text {
  "      "
    + if texts.is_empty() { "no mixture has this composition" } else { texts.join("\n   or ") }
}

// The elements that the arguments name, in their order.
fn named_elements(question: Question) -> List<Size> {
  var elements = question.amounts.map(((element, _)) => element)
  if question.added is some(element) { elements.push_unique(element) }
  elements
}

fn is_left_out(phase: Phase, question: Question) -> Bool {
  any element, count in phase.atoms {
    not count.is_zero() and not named_elements(question).has(element)
  }
}

fn heading(question: Question) -> Text {
  (counts, named) = (question.counts(), named_elements(question))
  amounts = named.map(
    element => "{element_names[element]} {Ratio(counts[element], counts.sum()).percent()}"
  )
  text = "Alloy: {amounts.join(", ")}. All proportions are by atoms."
  left_out = question.phases.count(phase => is_left_out(phase, question))
  if left_out == 0 { return text }

  var others = List<Text>()
  for element in 0..question.element_count {
    if not named.has(element) { others.push(element_names[element]) }
  }

  "{text}\nLeft out: {left_out} phase{if left_out > 1 { "s" } else { "" }} with {others.join(" or ")}."
}

fn lowest(ways: [Way], phases: [Phase]) -> Text {
  last = ways.last() else return "No mixture of the table's phases has this composition."
  var text =
    "Lowest energy: {Ratio(last.energy, atoms_by_phase(last, phases).sum()).number()} per atom"
  if ways.size > 1 {
    text += "\n{ways.size} mixtures tie exactly, as does any blend of them:"
  }

  for way in ways { text += "\n  {proportions(way, phases)}" }
  text
}

fn verdict(at: Int, phases: [Phase]) -> Text {
  phase = phases[at]
  ways = lowest_ways(phases, phase.atoms)
  others = ways.filter(way => way.phases != [at]).map(way => proportions(way, phases))
  if others.is_empty() { return "stable" }
  if others.size < ways.size { return "stable, but ties exactly with\n{choices(others)}" }
  excess = Ratio(
    small(phase.energy) * ways[0].batches - ways[0].energy,
    ways[0].batches * atom_count(phase),
  )
  "unstable, {excess.number()} per atom above\n{choices(others)}"
}

fn verdicts(question: Question) -> Text {
  var text = "Each phase, at its own composition:"
  for at, phase in question.phases {
    if is_left_out(phase, question) { continue }
    text += "\n  {label(phase)}: {verdict(at, question.phases)}"
  }

  text
}

pub data Report { text: Text, exit_code: u8 }

pub fn expected_report(question: Question, with_stability: Bool) -> Report {
  ways = lowest_ways(question.phases, atoms_of(question.counts()))
  var sections: List<Text> = [heading(question), lowest(ways, question.phases)]
  if with_stability { sections.push(verdicts(question)) }
  Report { text: sections.join("\n\n"), exit_code: if ways.is_empty() { 1 } else { 0 } }
}
