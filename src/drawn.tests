// Draws larger tables than samples.tests does, with a question about each, and writes them out as a
// user would. They come from a seed, since generated lists lean toward being short.
import random { Rng }
import ./mixture { Phase }
import ./samples { phase_of, pure_counts }

pub const element_names: List<Text> = ["Fe", "Ni", "Cr", "Ti", "Mo", "Be"]

pub data Question {
  element_count: Size,
  phases: List<Phase>,
  amounts: List<(Size, Int)>,  // each element and its atoms, in the order that they're given
  added: Size?,
  masses: List<Int>? = none,  // one for each of the table's elements, if it's asked by weight
  balance: Size? = none,
  melt: (Int, Int)? = none,  // a numerator and a denominator
  decimals: Int? = none,
}

pub fn Question.drawn(seed: u64) -> Question {
  var rng = random.new(seed)
  element_count = rng.between(2, element_names.size)
  var order = List<Size>.filled_by(element_count, element => element)
  rng.shuffle(edit order)

  // The alloy has the first few. The next may be given as 0, and may be the one that's added.
  present = rng.between(1, min(element_count - 1, 4))
  var amounts = order[..present].map(element => (element, rng.between(1, 9)))
  extra = order[present]
  if rng.chance(0.4) {
    amounts.insert(rng.below(present + 1), (extra, if present < 4 { rng.below(4) } else { 0 }))
  }

  added = if present > 1 and rng.chance(0.3) { order[0] } else { extra }
  phases = draw_phases(edit rng, order[..present + 1], element_count)
  Question { element_count, phases, amounts, added }
}

fn Question.added_element(self) -> Size { @added else panic("the question has an addition") }

pub fn Question.added_name(self) -> Text { element_names[@added_element()] }

// Changes the alloy so that the addition passes exactly through a compound, if there's one to aim
// at. Several phases run out together there, which an alloy drawn at random seldom shows.
pub fn Question.aimed_at_compound(self, seed: u64) -> Question {
  added = @added_element()
  var hosts = List<List<(Size, Int)>>()
  for phase in @phases {
    var host = List<(Size, Int)>()
    for element, count in phase.atoms {
      if element == added or count.is_zero() { continue }
      host.push((element, count.to_int() else panic("the counts are small")))
    }

    if 2 <= host.size <= 4 and not phase.atoms[added].is_zero() { hosts.push(host) }
  }

  var rng = random.new(seed)
  Question { ..self, amounts: rng.choice(hosts) else @amounts }
}

// Asks about the same alloy by weight, and perhaps with a balance and a melt.
pub fn Question.by_weight(self, seed: u64) -> Question {
  var rng = random.new(seed), question = copy self
  question.masses = List.filled_by(@element_count, _ => rng.between(1, 30))
  if rng.chance(0.5) { question.balance = @amounts[rng.below(@amounts.size)].0 }
  if rng.chance(0.8) { question.melt = (rng.between(1, 500), rng.between(1, 4)) }
  question
}

// Returns what an atom of the element counts for in a proportion.
pub fn Question.measure_of(self, element: Int) -> Int {
  if @masses is some(masses) { masses[element] } else { 1 }
}

// Returns how many atoms the alloy has of each of the table's elements.
pub fn Question.counts(self) -> List<Int> {
  var counts = List.filled(@element_count, 0)
  for (element, amount) in @amounts { counts[element] = amount }
  counts
}

// The energies lie on a bowl of a few flat faces, so that phases often tie, or else just off it.
fn draw_phases(edit rng: Rng, usual_elements: [Size], element_count: Size) -> List<Phase> {
  faces =
    List.filled_by(rng.between(1, 4), _ => List.filled_by(element_count, _ => rng.between(-3, 3)))
  roughness = 0.3 * F64(rng.below(4))
  var phases = List<Phase>()
  for at, counts in draw_compositions(edit rng, usual_elements, element_count) {
    var energy = faces.map(face => energy_on(face, counts)).max() else panic("there's a face")
    if rng.chance(roughness) { energy += rng.between(-4, 4) }
    phases.push(phase_of("P{at}", counts, energy, rng.chance(0.25)))
  }

  phases
}

fn energy_on(face: [Int], counts: [Int]) -> Int {
  List.filled_by(counts.size, element => counts[element] * face[element]).sum()
}

fn draw_compositions(
  edit rng: Rng,
  usual_elements: [Size],
  element_count: Size,
) -> List<List<Int>> {
  var compositions = List<List<Int>>()
  has_gaps = rng.chance(0.3)
  for element in usual_elements {
    if has_gaps and rng.chance(0.5) { continue }
    compositions.push(pure_counts(element, element_count))
  }

  // The model tries every set of phases, so it can take more rows if there are fewer elements.
  largest = rng.choice([1, 3, 9]) else panic("there's a choice")
  for _ in 0..rng.between(2, 28 - 4 * usual_elements.size) {
    var counts = List.filled(element_count, 0)
    for element in rng.sample(usual_elements, rng.between(1, usual_elements.size)) {
      counts[element] = rng.between(1, largest)
    }

    if rng.chance(0.1) { counts[rng.below(element_count)] += 1 }
    compositions.push(counts)
  }

  rng.shuffle(edit compositions)
  compositions
}

// Writes the table as CSV. The seed chooses where the columns go, and how each number is spelled.
pub fn Question.table_text(self, seed: u64) -> Text {
  var rng = random.new(seed)
  is_per_atom = rng.chance(0.5)
  places = List.filled_by(3, added => rng.below(@element_count + added + 1))
  energy_title = if is_per_atom { "energy_per_atom" } else { "energy_per_formula" }
  var lines = List<Text>()
  lines.push(row(element_names[..@element_count], ["phase", energy_title, "brittle"], places))
  for phase in @phases {
    counts = phase.atoms.map(count => count.to_int() else panic("the counts are small"))
    energy = phase.energy.to_int() else panic("the energies are small")
    divisor = rng.between(1, 5)
    amounts = counts.map(count => {
      if count == 0 and rng.chance(0.8) { "" } else { spelled(count, divisor, edit rng) }
    })

    energy_text = spelled(energy, if is_per_atom { counts.sum() } else { divisor }, edit rng)
    brittle = if phase.is_brittle { "yes" } else if rng.chance(0.5) { "no" } else { "" }
    lines.push(row(amounts, [phase.name, energy_text, brittle], places))
  }

  lines.join("\n")
}

fn row(amounts: [Text], other_cells: [Text], places: [Int]) -> Text {
  var cells = copy amounts
  for at, cell in other_cells { cells.insert(places[at], cell) }
  cells.join(",")
}

// Writes any masses as CSV. The seed chooses the order, and how each number is spelled.
pub fn Question.masses_text(self, seed: u64) -> Text? {
  var rng = random.new(seed), lines = List<Text>()
  (divisor, places) = (rng.between(1, 5), [rng.below(2), rng.below(3)])
  for element, mass in try @masses {
    lines.push(row(["7"], [element_names[element], spelled(mass, divisor, edit rng)], places))
  }

  rng.shuffle(edit lines)
  row(["density"], ["element", "mass"], places) + "\n" + lines.join("\n")
}

// Writes the arguments that come after the table's name. Any masses are in the file drawn_masses.
pub fn Question.arguments(self, seed: u64) -> Text {
  var rng = random.new(seed)
  divisor = rng.between(1, 5)
  whole = @amounts.sum(((element, atoms)) => atoms * @measure_of(element))
  var words = List<Text>()
  for (element, atoms) in @amounts {
    parts = atoms * @measure_of(element)
    amount = match @balance {
      none => spelled(parts, divisor, edit rng)
      some(balance) if balance == element => "bal"
      some(_) => spelled(100 * parts, whole, edit rng)
    }

    words.push("{element_names[element]}={amount}")
  }

  if @added is some(element) { words.push("--add {element_names[element]}") }
  if @masses is not none { words.push("--by-weight drawn_masses") }
  if @melt is some((top, bottom)) { words.push("--melt {spelled(top, bottom, edit rng)}") }
  if @decimals is some(places) { words.push("--decimals {places}") }
  words.join(" ")
}

fn spelled(top: Int, bottom: Int, edit rng: Rng) -> Text {
  if 100 % bottom != 0 or rng.chance(0.3) { return "{top}/{bottom}" }
  if bottom == 1 { return "{top}" }
  hundredths = top.abs() * 100 / bottom
  sign = if top < 0 { "-" } else { "" }
  if rng.chance(0.3) { return "{sign}{hundredths}e-2" }
  "{sign}{hundredths / 100}.{(hundredths % 100).zero_pad(2)}"
}
