// Puts the answers into words. Each public function returns one section, with no final newline.
import ./alloy { Alloy }
import ./mixture { Mixture, Phase, shares }
import ./phase_table { PhaseTable }

pub fn heading(alloy: Alloy, table: PhaseTable) -> Text {
  var amounts = List<Text>()
  for at, share in shares(alloy.atoms) { amounts.push("{alloy.elements[at]} {share.percent()}") }

  var text = "Alloy: {amounts.join(", ")}. All proportions are by atoms."
  left_out = table.phases.size - alloy.phases.size
  if left_out > 0 {
    others = table.elements.filter(element => not alloy.elements.has(element))
    text += "\nLeft out: {left_out.with_noun("phase", "phases")} with {others.join(" or ")}."
  }

  text
}

pub fn lowest_mixtures(phases: [Phase], mixtures: [Mixture]) -> Text {
  first = mixtures.first() else return "No mixture of the table's phases has this composition."
  var lines: List<Text> = ["Lowest energy: {first.energy_per_atom(phases)} per atom"]
  if mixtures.size > 1 {
    lines.push("{mixtures.size} mixtures tie exactly, as does any blend of them:")
  }

  for mixture in mixtures { lines.push("  {with_proportions(phases, mixture)}") }
  lines.join("\n")
}

fn label(phase: Phase) -> Text {
  if phase.is_brittle { "{phase.name} [brittle]" } else { phase.name }
}

fn with_proportions(phases: [Phase], mixture: Mixture) -> Text {
  var terms = List<Text>()
  for at, proportion in mixture.proportions(phases) {
    terms.push("{label(phases[mixture.parts[at].phase])} {proportion.percent()}")
  }

  terms.join(" + ")
}
