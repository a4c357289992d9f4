// Puts the answers into words. Each public function returns one section, with no final newline.
import ./addition { Addition, Course, Stage, changes_at }
import ./alloy { Alloy }
import ./brittleness { Interval, Ranges }
import ./measure { Measure }
import ./mixture { Mixture, Phase }
import ./phase_table { PhaseTable }
import ./specification { Decimals, Limits, host_ratio }
import ./stability { judge }
import ./weighing { Weighing }

pub fn heading(alloy: Alloy, table: PhaseTable) -> Text {
  measure = alloy.measure
  var text = "Alloy: {composition(alloy, measure)}. All proportions are by {measure.word()}."
  if measure.converted_to() is some(converted) {
    text += "\nBy {converted.word()}: {composition(alloy, converted)}."
  }

  left_out = table.phases.size - alloy.phases.size
  if left_out > 0 {
    others = table.elements.filter(element => not alloy.elements.has(element))
    text += "\nLeft out: {left_out.with_noun("phase", "phases")} with {others.join(" or ")}."
  }

  text
}

fn composition(alloy: Alloy, measure: Measure) -> Text {
  shares = measure.shares(alloy.atoms)
  List.filled_by(shares.size, at => "{alloy.elements[at]} {shares[at].percent()}").join(", ")
}

pub fn lowest_mixtures(alloy: Alloy, mixtures: [Mixture]) -> Text {
  first = mixtures.first() else return "No mixture of the table's phases has this composition."
  var lines: List<Text> = ["Lowest energy: {first.energy_per_atom(alloy.phases)} per atom"]
  if mixtures.size > 1 {
    lines.push("{mixtures.size} mixtures tie exactly, as does any blend of them:")
  }

  for mixture in mixtures { lines.push("  {with_proportions(alloy, mixture)}") }
  lines.join("\n")
}

pub fn verdicts(alloy: Alloy) -> Text {
  phases = alloy.phases
  var lines: List<Text> = ["Each phase, at its own composition:"]
  for at, phase in phases {
    match judge(phases, at) {
      :stable => lines.push("  {label(phase)}: stable")
      :tied(others) => {
        lines.push("  {label(phase)}: stable, but ties exactly with")
        lines.append(mixture_lines(alloy, others))
      }
      :unstable(lower) => {
        excess = phase.energy_per_atom().sub(lower[0].energy_per_atom(phases))
        lines.push("  {label(phase)}: unstable, {excess} per atom above")
        lines.append(mixture_lines(alloy, lower))
      }
    }
  }

  lines.join("\n")
}

pub fn stages_of_addition(alloy: Alloy, course: Course) -> Text {
  Course { addition, stages } = course
  phases = alloy.phases
  element = alloy.elements[addition.element]
  var lines: List<Text> = ["Adding {element}, while the other elements keep their ratio:"]
  for at, stage in stages {
    if stage.is_point() {
      share = alloy.measure.added_share(addition, stage.from)
      lines.push("  At {element} {share.percent()}: {events(phases, stages, at).join(", ")}")
      lines.append(mixture_lines(alloy, stage.mixtures))
    } else {
      lines.push("  Then")
      lines.append(alternatives(stage.mixtures.map(mixture => names_only(phases, mixture))))
    }
  }

  lines.join("\n")
}

fn events(phases: [Phase], stages: [Stage], point: Size) -> List<Text> {
  var told = List<Text>()
  if point == 0 { told.push("start") }
  for change in changes_at(stages, point) {
    for phase in change.vanishing { told.push("{label(phases[phase])} vanishes") }
    for phase in change.appearing { told.push("{label(phases[phase])} appears") }
  }

  if point == stages.size - 1 { told.push("end") }
  if told.is_empty() { told.push("the tied mixtures change") }
  told
}

pub fn free_ranges(ranges: Ranges, element: Str) -> Text {
  var lines: List<Text> = ["Free of brittle phases:"]
  if ranges.free.is_empty() { lines.push("  nowhere") }
  for interval in ranges.free { lines.push("  {range(interval, element)}") }

  if not ranges.uncertain.is_empty() {
    lines.push("Uncertain, since a brittle mixture ties with one that isn't:")
  }

  for interval in ranges.uncertain { lines.push("  {range(interval, element)}") }
  lines.join("\n")
}

fn range(interval: Interval, element: Str) -> Text {
  (from, to) = (interval.from.percent(), interval.to.percent())
  if interval.from == interval.to { return "{element} = {from} exactly" }
  "{from} {bound_sign(interval.includes_from)} {element} {bound_sign(interval.includes_to)} {to}"
}

fn bound_sign(is_included: Bool) -> Str {
  if is_included { "<=" } else { "<" }
}

pub fn free_limits(alloy: Alloy, addition: Addition, free: [Limits], decimals: Decimals) -> Text {
  element = alloy.elements[addition.element]
  places = decimals.with_noun("decimal", "decimals")
  var lines: List<Text> = ["Free of brittle phases, to {places}:"]
  if free.is_empty() { lines.push("  nowhere") }
  for limits in free {
    (low, high) = (limit(limits.low, decimals), limit(limits.high, decimals))
    lines.push(if low == high { "  {element} {low} only" } else { "  {element} {low} to {high}" })
  }

  if not free.is_empty() and condition(alloy, addition) is some(text) { lines.push("  {text}") }
  lines.join("\n")
}

// Returns none if there's just one element beside the added one.
fn condition(alloy: Alloy, addition: Addition) -> Text? {
  var names = List<Text>(), numbers = List<Text>()
  for element, number in host_ratio(alloy, addition) {
    if number.is_zero() { continue }
    names.push(alloy.elements[element])
    numbers.push(number.decimal())
  }

  if names.size == 1 { return none }
  "Only while {names.join(" : ")} is {numbers.join(" : ")} by {alloy.measure.word()}."
}

fn limit(steps: Int, decimals: Decimals) -> Text {
  if decimals == 0 { return "{steps}%" }
  per_percent = 10.pow(decimals)
  "{steps / per_percent}.{(steps % per_percent).zero_pad(decimals)}%"
}

pub fn to_weigh_out(weighing: Weighing, elements: [Text]) -> Text {
  weights = List.filled_by(elements.size, at => "{elements[at]} {weighing.weights[at]}")
  var lines: List<Text> = ["To weigh out, for a melt of {weighing.melt}:", "  {weights.join(", ")}"]
  for each in weighing.top_ups {
    lines.push("  To reach {elements[each.element]} {each.share.percent()}, add {each.weight}")
  }

  lines.join("\n")
}

fn mixture_lines(alloy: Alloy, tied: [Mixture]) -> List<Text> {
  alternatives(tied.map(mixture => with_proportions(alloy, mixture)))
}

fn alternatives(choices: [Text]) -> List<Text> {
  if choices.is_empty() { return ["      no mixture has this composition"] }
  List.filled_by(choices.size, at => if at == 0 {
    "      {choices[at]}"
  } else {
    "   or {choices[at]}"
  })
}

fn label(phase: Phase) -> Text {
  if phase.is_brittle { "{phase.name} [brittle]" } else { phase.name }
}

fn names_only(phases: [Phase], mixture: Mixture) -> Text {
  mixture.parts.map(part => label(phases[part.phase])).join(" + ")
}

fn with_proportions(alloy: Alloy, mixture: Mixture) -> Text {
  var terms = List<Text>()
  for at, proportion in alloy.measure.proportions(mixture, alloy.phases) {
    terms.push("{label(alloy.phases[mixture.parts[at].phase])} {proportion.percent()}")
  }

  terms.join(" + ")
}
