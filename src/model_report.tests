// The report that the slow model would print. It calls none of the program's code, and works on the
// whole table, with the elements in the table's order.
import ./drawn { Question, element_names }
import ./mixture { Phase }
import ./model { Way, closest_way, lowest_of, lowest_ways, sets_for, small }
import ./samples { atoms_of }

data Ratio { top: i128, bottom: i128 }

fn Ratio.new(top: i128, bottom: i128) -> Ratio {
  var common = top.abs(), rest = bottom.abs()
  while rest != 0 { (common, rest) = (rest, common % rest) }
  Ratio { top: top / common * bottom.sign(), bottom: bottom.abs() / common }
}

fn Ratio.is_below(self, other: Ratio) -> Bool { @top * other.bottom < other.top * @bottom }

// Writes the decimal by long division, if that ends.
fn Ratio.exact_digits(self) -> Text? {
  var text = "{if @top < 0 { "-" } else { "" }}{@top.abs() / @bottom}", rest = @top.abs() % @bottom
  for place in 0..128 {
    if rest == 0 { return text }
    text += "{if place == 0 { "." } else { "" }}{rest * 10 / @bottom}"
    rest = rest * 10 % @bottom
  }

  none
}

// Rounds to two places, or more if it takes them to show four digits.
fn Ratio.rough_digits(self) -> Text {
  var places = 2, unit: i128 = 100
  while @top.abs() * unit / @bottom < 1000 { (places, unit) = (places + 1, unit * 10) }
  nearest = (2 * @top.abs() * unit + @bottom) / (2 * @bottom)
  "{if @top < 0 { "-" } else { "" }}{nearest / unit}.{Int(nearest % unit).zero_pad(places)}"
}

fn Ratio.number(self) -> Text { @exact_digits() else "{@top}/{@bottom} (~{@rough_digits()})" }

fn Ratio.percent(self) -> Text {
  hundredfold = Ratio(100 * @top, @bottom)
  if hundredfold.exact_digits() is some(digits) { return "{digits}%" }
  "{@top}/{@bottom} (~{hundredfold.rough_digits()}%)"
}

fn atom_count(phase: Phase) -> i128 { phase.atoms.map(count => small(count)).sum() }

fn atoms_by_phase(way: Way, phases: [Phase]) -> List<i128> {
  List.filled_by(way.phases.size, at => way.units[at] * atom_count(phases[way.phases[at]]))
}

fn label(phase: Phase) -> Text {
  phase.name + if phase.is_brittle { " [brittle]" } else { "" }
}

// Returns each element's atoms, or their weight if the question is by weight.
fn measured(counts: [i128], question: Question) -> List<i128> {
  List.filled_by(counts.size, element => counts[element] * question.measure_of(element))
}

fn starting_amounts(question: Question) -> List<i128> {
  measured(question.counts().map(count => i128(count)), question)
}

fn proportions(way: Way, question: Question) -> Text {
  phases = way.phases.map(phase => question.phases[phase])
  amounts = List.filled_by(phases.size, at => {
    measured(phases[at].atoms.map(count => way.units[at] * small(count)), question).sum()
  })

  List
    .filled_by(
      phases.size,
      at => "{label(phases[at])} {Ratio(amounts[at], amounts.sum()).percent()}",
    )
    .join(" + ")
}

fn choices(texts: [Text]) -> Text {
  "      "
    + if texts.is_empty() { "no mixture has this composition" } else { texts.join("\n   or ") }
}

// The elements that the arguments name, in their order.
fn named_elements(question: Question) -> List<Size> {
  var elements = question.amounts.map(((element, _)) => element)
  if question.added is some(element) { elements.push_unique(element) }
  elements
}

fn is_left_out(phase: Phase, question: Question) -> Bool {
  any element, count in phase.atoms {
    not count.is_zero() and not named_elements(question).has(element)
  }
}

fn composition(question: Question) -> Text {
  amounts = starting_amounts(question)
  named_elements(question)
    .map(element => "{element_names[element]} {Ratio(amounts[element], amounts.sum()).percent()}")
    .join(", ")
}

fn heading(question: Question) -> Text {
  named = named_elements(question)
  var text = "Alloy: {composition(question)}. All proportions are by "
  text += if question.masses is none {
    "atoms."
  } else {
    "weight.\nBy atoms: {composition(Question { ..question, masses: none })}."
  }

  left_out = question.phases.count(phase => is_left_out(phase, question))
  if left_out == 0 { return text }

  var others = List<Text>()
  for element in 0..question.element_count {
    if not named.has(element) { others.push(element_names[element]) }
  }

  "{text}\nLeft out: {left_out} phase{if left_out > 1 { "s" } else { "" }} with {others.join(" or ")}."
}

fn lowest(ways: [Way], question: Question) -> Text {
  phases = question.phases
  last = ways.last() else return "No mixture of the table's phases has this composition."
  var text =
    "Lowest energy: {Ratio(last.energy, atoms_by_phase(last, phases).sum()).number()} per atom"
  if ways.size > 1 {
    text += "\n{ways.size} mixtures tie exactly, as does any blend of them:"
  }

  for way in ways { text += "\n  {proportions(way, question)}" }
  text
}

fn verdict(at: Int, question: Question) -> Text {
  phase = question.phases[at]
  ways = lowest_ways(question.phases, phase.atoms)
  others = ways.filter(way => way.phases != [at]).map(way => proportions(way, question))
  if others.is_empty() { return "stable" }
  if others.size < ways.size { return "stable, but ties exactly with\n{choices(others)}" }
  excess = Ratio(
    small(phase.energy) * ways[0].batches - ways[0].energy,
    ways[0].batches * atom_count(phase),
  )
  "unstable, {excess.number()} per atom above\n{choices(others)}"
}

fn verdicts(question: Question) -> Text {
  var text = "Each phase, at its own composition:"
  for at, phase in question.phases {
    if is_left_out(phase, question) { continue }
    text += "\n  {label(phase)}: {verdict(at, question)}"
  }

  text
}

// A set of phases, fitted to the alloy without the added element, and to as many atoms of that
// alone.
data Ends { with_none: Way, with_all: Way }

fn blended(with_none: i128, with_all: i128, share: Ratio) -> i128 {
  with_none * (share.bottom - share.top) + with_all * share.top
}

fn Ends.way_at(self, share: Ratio) -> Way {
  var way = copy @with_none
  for at, edit units in way.units { units = blended(units, @with_all.units[at], share) }
  for at, edit count in way.missing { count = blended(count, @with_all.missing[at], share) }
  way.energy = blended(way.energy, @with_all.energy, share)
  way
}

// Returns each share at which this set starts or stops making the alloy.
fn Ends.boundaries(self) -> List<Ratio> {
  var boundaries = List<Ratio>()
  last_values = @with_all.units + @with_all.missing
  for at, first in @with_none.units + @with_none.missing {
    if first == last_values[at] { continue }
    share = Ratio(first, first - last_values[at])
    way = @way_at(share)
    if way.units.all(units => units >= 0) and way.missing.all(count => count == 0) {
      boundaries.push(share)
    }
  }

  boundaries
}

// A point if `from == to`, and otherwise the range between them.
data Piece { from: Ratio, to: Ratio, ways: List<Way> }

fn Piece.sets(self) -> List<List<Int>> { @ways.map(way => way.phases) }
fn Piece.has(self, phase: Int) -> Bool { @ways.any(way => way.phases.has(phase)) }

fn piece(all_ends: [Ends], from: Ratio, to: Ratio) -> Piece {
  inside = Ratio(from.top + to.top, from.bottom + to.bottom)
  Piece { from, to, ways: lowest_of(all_ends.map(ends => ends.way_at(inside))) }
}

// Tries every share at which any set starts or stops making the alloy, and keeps those at which the
// lowest sets change. The lowest energy is convex, so one set can't overtake another anywhere else.
fn pieces_of(question: Question, element: Size) -> List<Piece> {
  (phases, counts) = (question.phases, question.counts())
  var host = copy counts, pure = counts.map(_ => 0), both = copy counts
  host[element] = 0
  pure[element] = host.sum()
  both[element] = 1
  all_ends = sets_for(phases, atoms_of(both)).filter_map(set => Ends {
    with_none: try closest_way(set, phases, atoms_of(host)),
    with_all: try closest_way(set, phases, atoms_of(pure)),
  })

  (start, end) = (Ratio(counts[element], counts.sum()), Ratio(1, 1))
  var shares = all_ends.flat_map(ends => ends.boundaries())
  shares.retain(share => start.is_below(share) and share.is_below(end))
  shares.sort_with((a, b) => a.is_below(b))
  shares.dedup()

  var pieces: List<Piece> = [piece(all_ends, start, start)]
  for share in shares + [end] {
    point = pieces[pieces.size - 1]
    var range = piece(all_ends, point.to, share)
    if pieces.size > 1 and point.sets() == range.sets() == pieces[pieces.size - 2].sets() {
      range.from = pieces[pieces.size - 2].from
      pieces.truncate(pieces.size - 2)
    }

    pieces += [range, piece(all_ends, share, share)]
  }

  pieces
}

// Returns the added element's share as it's printed, given its share of the atoms.
fn measured_share(share: Ratio, question: Question, element: Size) -> Ratio {
  counts = question.counts()
  var atoms = counts.map(count => count * (share.bottom - share.top))
  atoms[element] = share.top * (counts.sum() - counts[element])
  amounts = measured(atoms, question)
  Ratio(amounts[element], amounts.sum())
}

fn measured_pieces(question: Question, element: Size) -> List<Piece> {
  pieces_of(question, element).map(each => Piece {
    ..each,
    from: measured_share(each.from, question, element),
    to: measured_share(each.to, question, element),
  })
}

fn events(pieces: [Piece], at: Int, phases: [Phase]) -> Text {
  here = pieces[at]
  (before, after) = (pieces.get(at - 1) else here, pieces.get(at + 1) else here)
  var told = List<Text>()
  for (having, lacking, verb) in [
    (before, here, "vanishes"),
    (here, before, "appears"),
    (here, after, "vanishes"),
    (after, here, "appears"),
  ] {
    for position, phase in phases {
      if having.has(position) and not lacking.has(position) { told.push("{label(phase)} {verb}") }
    }
  }

  if at == 0 { told.insert(0, "start") }
  if at == pieces.size - 1 { told.push("end") }
  if told.is_empty() { "the tied mixtures change" } else { told.join(", ") }
}

fn course(pieces: [Piece], question: Question, element: Str) -> Text {
  phases = question.phases
  var text = "Adding {element}, while the other elements keep their ratio:"
  for at, each in pieces {
    if each.from == each.to {
      text += "\n  At {element} {each.from.percent()}: {events(pieces, at, phases)}"
      text += "\n{choices(each.ways.map(way => proportions(way, question)))}"
    } else {
      names = each.sets().map(set => set.map(phase => label(phases[phase])).join(" + "))
      text += "\n  Then\n{choices(names)}"
    }
  }

  text
}

// Writes a line for each unbroken run of the pieces that are wanted.
fn spans(pieces: [Piece], element: Str, is_wanted: fn(Piece) -> Bool) -> Text {
  var text = ""
  for run in pieces.chunks_by(each => is_wanted(each)) {
    (first, last) = (run[0], run[run.size - 1])
    if not is_wanted(first) { continue }
    low = "{first.from.percent()} {if first.from == first.to { "<=" } else { "<" }}"
    high = "{if last.from == last.to { "<=" } else { "<" }} {last.to.percent()}"
    text += if first.from == last.to {
      "\n  {element} = {last.to.percent()} exactly"
    } else {
      "\n  {low} {element} {high}"
    }
  }

  text
}

fn Piece.brittle_count(self, phases: [Phase]) -> Int {
  @ways.count(way => way.phases.any(phase => phases[phase].is_brittle))
}

fn Piece.is_free(self, phases: [Phase]) -> Bool { 0 == @brittle_count(phases) < @ways.size }

fn free_ranges(pieces: [Piece], phases: [Phase], element: Str) -> Text {
  free = spans(pieces, element, each => each.is_free(phases))
  uncertain = spans(pieces, element, each => 0 < each.brittle_count(phases) < each.ways.size)
  text = "Free of brittle phases:" + if free.is_empty() { "\n  nowhere" } else { free }
  if uncertain.is_empty() { return text }
  "{text}\nUncertain, since a brittle mixture ties with one that isn't:{uncertain}"
}

// It has some share from `low` to `high`, including both.
fn Piece.meets(self, low: Ratio, high: Ratio) -> Bool {
  if @from == @to { return not @from.is_below(low) and not high.is_below(@from) }
  @from.is_below(high) and low.is_below(@to)
}

// Returns the percentage's digits, rounded as at school, by looking at the next one.
fn Ratio.limit_digits(self, places: Int) -> i128 {
  digits = @top * 10.pow(places + 3) / @bottom
  digits / 10 + if digits % 10 >= 5 { 1 } else { 0 }
}

fn limit_text(digits: i128, places: Int) -> Text {
  var text = Int(digits).zero_pad(places + 1)
  if places > 0 { text.insert(text.size - places, ".") }
  "{text}%"
}

// Tries each run's limits in the order that NOTES.md gives, against the whole addition from 0%.
fn limits(pieces: [Piece], question: Question, element: Size, places: Int) -> Text {
  (phases, whole) = (question.phases, 10.pow(places + 2))
  host = question.amounts.filter(((each, _)) => each != element)
  from_zero = measured_pieces(Question { ..question, amounts: host }, element)
  unfree = from_zero.filter(each => not each.is_free(phases))
  var lines = ""
  for run in pieces.chunks_by(each => each.is_free(phases)) {
    if not run[0].is_free(phases) { continue }
    (from, to) = (run[0].from, run[run.size - 1].to)
    (low, high) = (from.limit_digits(places), to.limit_digits(places))
    raised = (from.top * whole + from.bottom - 1) / from.bottom
    lowered = to.top * whole / to.bottom
    tries = [(low, high), (low, lowered), (raised, lowered)]
    (first, last) = tries.first_where(((a, b)) => {
      a <= b and not unfree.any(each => each.meets(Ratio(a, whole), Ratio(b, whole)))
    }) else continue

    rest = if first == last { "only" } else { "to {limit_text(last, places)}" }
    lines += "\n  {element_names[element]} {limit_text(first, places)} {rest}"
  }

  "Free of brittle phases, to {places} decimal{if places == 1 { "" } else { "s" }}:"
    + if lines.is_empty() { "\n  nowhere" } else { lines + condition(question, element) }
}

fn condition(question: Question, added: Size) -> Text {
  amounts = starting_amounts(question)
  others = named_elements(question).filter(element => element != added and amounts[element] > 0)
  if others.size == 1 { return "" }

  var divisor = amounts[others[0]]
  while others.any(element => amounts[element] % divisor != 0) { divisor -= 1 }
  names = others.map(element => element_names[element]).join(" : ")
  numbers = others.map(element => "{amounts[element] / divisor}").join(" : ")
  "\n  Only while {names} is {numbers} by {if question.masses is none { "atoms" } else { "weight" }}."
}

fn weighing(melt: Ratio, pieces: [Piece], question: Question) -> Text {
  amounts = starting_amounts(question)
  weights = amounts.map(amount => Ratio(melt.top * amount, melt.bottom * amounts.sum()))
  listed = named_elements(question).map(each => "{element_names[each]} {weights[each].number()}")
  var text = "To weigh out, for a melt of {melt.number()}:\n  {listed.join(", ")}"
  element = question.added else return text

  // The other elements' weight doesn't change, so their share at a point gives the whole weight.
  others = Ratio(melt.top * (amounts.sum() - amounts[element]), melt.bottom * amounts.sum())
  for at in 2..pieces.size - 1 by 2 {
    share = pieces[at].from
    whole = Ratio(others.top * share.bottom, others.bottom * (share.bottom - share.top))
    gain = Ratio(whole.top * melt.bottom - melt.top * whole.bottom, whole.bottom * melt.bottom)
    text += "\n  To reach {element_names[element]} {share.percent()}, add {gain.number()}"
  }

  text
}

pub data Report { text: Text, exit_code: u8 }

pub fn expected_report(question: Question, with_stability: Bool) -> Report {
  ways = lowest_ways(question.phases, atoms_of(question.counts()))
  var sections: List<Text> = [heading(question), lowest(ways, question)]
  var pieces = List<Piece>()
  if question.added is some(element) {
    pieces = measured_pieces(question, element)
    sections.push(course(pieces, question, element_names[element]))
    sections.push(free_ranges(pieces, question.phases, element_names[element]))
    if question.decimals is some(places) {
      sections.push(limits(pieces, question, element, places))
    }
  }

  if with_stability { sections.push(verdicts(question)) }
  if question.melt is some((top, bottom)) {
    sections.push(weighing(Ratio(top, bottom), pieces, question))
  }

  Report { text: sections.join("\n\n"), exit_code: if ways.is_empty() { 1 } else { 0 } }
}
