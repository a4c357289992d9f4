// Acts on a drawn question's report as a user would, and checks what comes of it.
import server/scenarios { CommandResult, run_command }
import ../drawn { Question, element_names }
import ../equilibrium { settle }
import ../fraction { Fraction }
import ../main { real_masses, section, with_question }
import ../mass_table
import ../report_reader {
  alloy_in, amounts_in, number_in, phases_named, ratio_in, section_in, without_proportions,
}
import ../specification { Decimals }

// Follows an addition as a reader would, by keeping a list of the phases that are there.
fn expect_events_explain_phases(course: Str) {
  expect course.starts_with("Adding ")
  var present = Set<Text>()
  for point in course.split_text("\n  At ").list()[1..] {
    (title, some(rest)) = point.cut('\n') else panic("a point has lines under it")
    (_, some(events)) = title.cut_text(": ") else panic("a point has events")
    (here, after) = rest.cut_text("\n  Then\n")
    if events.starts_with("start") { present = phases_named(here) }

    var has_reached_point = present == phases_named(here)
    for event in events.split_text(", ") {
      name = event.cut(' ').0
      if event.ends_with(" appears") { expect present.add(name) }
      if event.ends_with(" vanishes") { expect present.swap_remove(name) }
      if present == phases_named(here) { has_reached_point = true }
    }

    expect has_reached_point
    expect present == phases_named(after else here)
  }
}

fn as_arguments(amounts: Map<Text, Fraction>) -> Text {
  amounts.map((name, amount) => "{name}={amount.numerator}/{amount.denominator}").join(" ")
}

fn total_of(weights: Map<Text, Fraction>) -> Fraction {
  var sum = fraction.zero
  for _, weight in weights { sum = sum.add(weight) }
  sum
}

// Returns the alloy that has this share of the added element, with the others in the same ratio.
fn delivered(start: Map<Text, Fraction>, added: Str, share: Fraction) -> Map<Text, Fraction> {
  var amounts = copy start
  amounts[added] = fraction.zero
  dilution = fraction.one.sub(share).div(total_of(amounts))
  for _, edit amount in amounts { amount = amount.mul(dilution) }
  amounts[added] = share
  amounts
}

// This doesn't run the command, which can add a fifth element but can't start with one.
fn expect_free(question: Question, weights: Map<Text, Fraction>) {
  masses = mass_table.parse(real_masses)
  atoms = element_names[..question.element_count].map(name => {
    (weights.get(name) else fraction.zero).div(masses.get(name) else panic("each has a mass"))
  })

  mixtures = settle(question.phases, fraction.clear_denominators(atoms)).mixtures()
  expect not mixtures.is_empty()
  for mixture in mixtures {
    expect mixture.parts.all(part => not question.phases[part.phase].is_brittle)
  }
}

test "the events lead to each point's phases, and on to the next range's" (seed: u64)
    with scenarios {
  set_time_limit(120s)
  question = Question.drawn(seed).aimed_at_compound(seed)
  with_question(question, seed, asked => {
    expect_events_explain_phases(section(asked, :addition))
  })
}

test "with real masses, just the proportions differ from that alloy's by atoms" (seed: u64)
    with scenarios {
  set_time_limit(120s)
  question = Question.drawn(seed)
  with_question(question, seed, asked => {
    by_weight = run_command("{asked} --stability --by-weight masses")
    atoms = amounts_in(by_weight.stdout.lines()[1].trim_prefix("By atoms: "))
    by_atoms = run_command("drawn {as_arguments(atoms)} --add {question.added_name()} --stability")
    expect by_weight.exit_code == by_atoms.exit_code
    expect without_proportions(by_weight.stdout) == without_proportions(by_atoms.stdout)
  })
}

test "weighing out as I'm told makes my melt, and then reaches each point" (seed: u64)
    with scenarios {
  set_time_limit(120s)
  question = Question.drawn(seed)
  with_question(question, seed, asked => {
    arguments = "{asked} --by-weight masses --melt 2.5"
    text = run_command(arguments).stdout
    melt = section_in(text, arguments, :melt)
    lines = melt.lines()
    weights = amounts_in(lines[1])
    expect total_of(weights) == Fraction.of_ints(5, 2)
    for name, share in alloy_in(text) { expect weights.get(name) == share.mul(total_of(weights)) }

    added = question.added_name()
    points =
      text.split_text("\n  At {added} ").list()[1..].map(point => number_in(point.cut(':').0))
    reached = lines[2..].map(line => {
      extra = number_in(line.split_text(", add ").list()[1])
      expect extra.sign() > 0
      held = weights.get(added) else panic("the heading has the added element")
      held.add(extra).div(total_of(weights).add(extra))
    })

    expect reached == points[1..points.size - 1]
  })
}

test "the limits only add a section, and an alloy that's delivered at one isn't brittle" (
  seed: u64,
  decimals: Decimals,
) with scenarios {
  set_time_limit(120s)
  question = Question.drawn(seed)
  with_question(question, seed, asked => {
    arguments = "{asked} --stability --by-weight masses --melt 2.5"
    with_limits = "{arguments} --decimals {decimals}"
    ended = run_command(with_limits)
    limits = section_in(ended.stdout, with_limits, :limits)
    expect run_command(arguments)
      == CommandResult { ..ended, stdout: ended.stdout.replace("\n\n{limits}", "") }

    // The foundry sees just this section, unless there's only one other element.
    start = ratio_in(limits) else alloy_in(ended.stdout)
    for limit in limits.words().filter(word => word.ends_with("%")) {
      expect_free(question, delivered(start, question.added_name(), number_in(limit)))
    }
  })
}
