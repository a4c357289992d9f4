// Runs the real main on a simulated machine, for the tests here and those in command/.
import server/scenarios { CommandResult, run_command, start_command, write_file }
import ./drawn { Question, element_names }
import ./fraction { Fraction }
import ./model_report { expected_report }
import ./report_reader {
  Section, alloy_in, amounts_in, number_in, phases_named, ratio_in, section_in, without_proportions,
}
import ./samples { phase_of, pure_counts }

const plain_table = """
  phase,energy_per_atom,brittle,A,B,C,D,E
  A,0,no,1,,,,
  B,0,no,,1,,,
  A3B,-0.3,no,3,1,,,
  AB,-0.4,yes,1,1,,,
  AB2,-0.1,no,1,2,,,
  AC,-1,no,1,,1,,
  """

pub const springs_table: Str = embed "../examples/springs.csv"
pub const real_masses: Str = embed "../examples/masses.csv"

const tied_table = """
  phase,energy_per_atom,brittle,A,B
  A,0,yes,1,
  AB,0,no,1,1
  B,0,no,,1
  """

// Runs the scene on a machine that has the command and these files.
pub fn with_tool(scene: fn()) {
  scenarios.run(
    main,
    autostart: false,
    files: [
      ("plain", plain_table),
      ("tied", tied_table),
      ("bad", "{tied_table}\nB,0,no,,1"),
      ("springs", springs_table),
      ("masses", real_masses),
    ],
    scene,
  )
}

// Writes the question's files, and gives the scene the arguments that ask it.
pub fn with_question(question: Question, spelling: u64, scene: fn(Str)) {
  with_tool(() => {
    write_file("drawn", question.table_text(spelling))
    if question.masses_text(spelling) is some(text) { write_file("drawn_masses", text) }
    scene("drawn {question.arguments(spelling)}")
  })
}

pub fn printed(text: Str, exit_code: u8 = 0) -> CommandResult {
  CommandResult { exit_code, stdout: "{text}\n" }
}

// Runs the command, and returns one section of its report.
pub fn section(arguments: Str, wanted: Section) -> Text {
  section_in(run_command(arguments).stdout, arguments, wanted)
}

test "a tie is listed quickly, in the table's order, with the pure elements last" with scenarios {
  set_time_limit(60s)
  share = List.filled_by(98, atoms => Fraction.of_ints(atoms, 292).percent())
  var rows = "phase,energy_per_atom,brittle,A,B,C,D\n", mixtures = List<Text>()
  for at in 0..160 {
    (b, c, d) = (1 + at / 64, 1 + at / 8 % 8, 1 + at % 8)
    rows += "P{at},0,no,1,{b},{c},{d}\n"
    mixtures.push(
      "P{at} {share[1 + b + c + d]} + B {share[97 - b]} + C {share[97 - c]} + D {share[97 - d]}"
    )
  }

  with_tool(() => {
    write_file("t.csv", rows + "A,0,no,1,,,\nB,0,no,,1,,\nC,0,no,,,1,\nD,0,no,,,,1\n")
    expect run_command("t.csv A=1 B=97 C=97 D=97") == printed("""
      Alloy: A {share[1]}, B {share[97]}, C {share[97]}, D {share[97]}. All proportions are by atoms.

      Lowest energy: 0 per atom
      161 mixtures tie exactly, as does any blend of them:
        {mixtures.join("\n  ")}
        A 1/292 (~0.3425%) + B 97/292 (~33.22%) + C 97/292 (~33.22%) + D 97/292 (~33.22%)
      """)
  })
}

test "two tied series are listed in the table's order, with the pure elements last" with scenarios {
  set_time_limit(120s)
  var phases = List.filled_by(11, i => phase_of("P{i}", [30 - 2 * i, 20 - 2 * i, 20 - i, 10], 0))
  phases += List.filled_by(11, i => phase_of("Q{i}", [10 - i, 10, 3 * i, 20 + i], 0))
  for element, name in element_names[..4] {
    phases.push(phase_of(name, pure_counts(element, 4), 0))
  }

  question = Question {
    element_count: 4,
    phases,
    amounts: [(0, 1), (1, 2), (2, 3), (3, 5)],
    added: none,
  }

  expect expected_report(question, false).text.contains("\n103 mixtures tie exactly")
  expect_model_report(question, 0, false)
}

test "the help covers weights, a balance, a melt and decimals" with scenarios {
  with_tool(() => {
    help = run_command("--help").stdout
    for words in ["--by-weight MASSES", "ELEMENT=bal", "--melt WEIGHT", "--decimals N"] {
      expect help.contains(words)
    }
  })
}

test "a reader that goes away ends the tool with 141" with scenarios {
  with_tool(() => {
    process = start_command("plain A=1")
    process.close_output()
    expect process.wait_for_exit(1m) == 141
  })
}

pub fn expect_model_report(question: Question, spelling: u64, with_stability: Bool) {
  expected = expected_report(question, with_stability)
  option = if with_stability { " --stability" } else { "" }
  with_question(question, spelling, asked => {
    expect run_command("{asked}{option}") == printed(expected.text, expected.exit_code)
  })
}

test "prints the model's mixtures and verdicts" (seed: u64, spelling: u64) with scenarios {
  set_time_limit(120s)
  expect_model_report(Question { ..Question.drawn(seed), added: none }, spelling, true)
}

test "prints the model's points and ranges" (seed: u64, spelling: u64) with scenarios {
  set_time_limit(120s)
  expect_model_report(Question.drawn(seed), spelling, false)
}

test "prints the model's points and ranges through a compound" (seed: u64) with scenarios {
  set_time_limit(120s)
  expect_model_report(Question.drawn(seed).aimed_at_compound(seed), seed, false)
}

test "prints the model's mixtures and verdicts by weight" (seed: u64, spelling: u64)
    with scenarios {
  set_time_limit(120s)
  question = Question.drawn(seed).by_weight(spelling)
  expect_model_report(Question { ..question, added: none }, spelling, true)
}

test "prints the model's points, ranges and additions by weight" (seed: u64, spelling: u64)
    with scenarios {
  set_time_limit(120s)
  expect_model_report(Question.drawn(seed).by_weight(spelling), spelling, false)
}

test "prints the model's limits, by atoms and by weight" (seed: u64, decimals: Decimals)
    with scenarios {
  set_time_limit(120s)
  question = Question { ..Question.drawn(seed), decimals }
  expect_model_report(question, seed, false)
  expect_model_report(question.by_weight(seed), seed, false)
}

test "the drawn questions reach every kind of line, with --add and --stability" with scenarios {
  set_time_limit(120s)
  var reports = ""
  for seed in u64(0)..40 {
    question = Question.drawn(seed)
    expect_model_report(question, seed, true)
    expect_model_report(question.by_weight(seed), seed, true)
    reports += expected_report(question, true).text
  }

  for name in element_names { reports = reports.replace(name, "X") }
  for words in [
    "Left out", "No mixture of", "tie exactly", "unstable", "but ties", "[brittle] appears",
    "[brittle] vanishes", "mixtures change", "no mixture has", "nowhere", "Uncertain", ") exactly",
    " < X <= ", " <= X < ", " < X < ", " <= X <= ",
  ] {
    expect reports.contains(words)
  }
}

// Follows an addition as a reader would, by keeping a list of the phases that are there.
fn expect_events_explain_phases(course: Str) {
  expect course.starts_with("Adding ")
  var present = Set<Text>()
  for point in course.split_text("\n  At ").list()[1..] {
    (title, some(rest)) = point.cut('\n') else panic("a point has lines under it")
    (_, some(events)) = title.cut_text(": ") else panic("a point has events")
    (here, after) = rest.cut_text("\n  Then\n")
    if events.starts_with("start") { present = phases_named(here) }

    var has_reached_point = present == phases_named(here)
    for event in events.split_text(", ") {
      name = event.cut(' ').0
      if event.ends_with(" appears") { expect present.add(name) }
      if event.ends_with(" vanishes") { expect present.swap_remove(name) }
      if present == phases_named(here) { has_reached_point = true }
    }

    expect has_reached_point
    expect present == phases_named(after else here)
  }
}

test "the events lead to each point's phases, and on to the next range's" (seed: u64)
    with scenarios {
  set_time_limit(120s)
  question = Question.drawn(seed).aimed_at_compound(seed)
  with_question(question, seed, asked => {
    expect_events_explain_phases(section(asked, :addition))
  })
}

fn as_arguments(amounts: Map<Text, Fraction>) -> Text {
  amounts.map((name, amount) => "{name}={amount.numerator}/{amount.denominator}").join(" ")
}

test "with real masses, just the proportions differ from that alloy's by atoms" (seed: u64)
    with scenarios {
  set_time_limit(120s)
  question = Question.drawn(seed)
  with_question(question, seed, asked => {
    by_weight = run_command("{asked} --stability --by-weight masses")
    atoms = amounts_in(by_weight.stdout.lines()[1].trim_prefix("By atoms: "))
    by_atoms = run_command("drawn {as_arguments(atoms)} --add {question.added_name()} --stability")
    expect by_weight.exit_code == by_atoms.exit_code
    expect without_proportions(by_weight.stdout) == without_proportions(by_atoms.stdout)
  })
}

fn total_of(weights: Map<Text, Fraction>) -> Fraction {
  var sum = fraction.zero
  for _, weight in weights { sum = sum.add(weight) }
  sum
}

test "weighing out as I'm told makes my melt, and then reaches each point" (seed: u64)
    with scenarios {
  set_time_limit(120s)
  question = Question.drawn(seed)
  with_question(question, seed, asked => {
    arguments = "{asked} --by-weight masses --melt 2.5"
    text = run_command(arguments).stdout
    melt = section_in(text, arguments, :melt)
    lines = melt.lines()
    weights = amounts_in(lines[1])
    expect total_of(weights) == Fraction.of_ints(5, 2)
    for name, share in alloy_in(text) { expect weights.get(name) == share.mul(total_of(weights)) }

    added = question.added_name()
    points =
      text.split_text("\n  At {added} ").list()[1..].map(point => number_in(point.cut(':').0))
    reached = lines[2..].map(line => {
      extra = number_in(line.split_text(", add ").list()[1])
      expect extra.sign() > 0
      held = weights.get(added) else panic("the heading has the added element")
      held.add(extra).div(total_of(weights).add(extra))
    })

    expect reached == points[1..points.size - 1]
  })
}

// Returns the alloy that has this share of the added element, with the others in the same ratio.
fn delivered(start: Map<Text, Fraction>, added: Str, share: Fraction) -> Map<Text, Fraction> {
  var amounts = copy start
  amounts[added] = fraction.zero
  dilution = fraction.one.sub(share).div(total_of(amounts))
  for _, edit amount in amounts { amount = amount.mul(dilution) }
  amounts[added] = share
  amounts
}

// This doesn't run the command, which can add a fifth element but can't start with one.
fn expect_free(question: Question, weights: Map<Text, Fraction>) {
  masses = mass_table.parse(real_masses)
  atoms = element_names[..question.element_count].map(name => {
    (weights.get(name) else fraction.zero).div(masses.get(name) else panic("each has a mass"))
  })

  mixtures = settle(question.phases, fraction.clear_denominators(atoms)).mixtures()
  expect not mixtures.is_empty()
  for mixture in mixtures {
    expect mixture.parts.all(part => not question.phases[part.phase].is_brittle)
  }
}

test "the limits only add a section, and an alloy that's delivered at one isn't brittle" (
  seed: u64,
  decimals: Decimals,
) with scenarios {
  set_time_limit(120s)
  question = Question.drawn(seed)
  with_question(question, seed, asked => {
    arguments = "{asked} --stability --by-weight masses --melt 2.5"
    with_limits = "{arguments} --decimals {decimals}"
    ended = run_command(with_limits)
    limits = section_in(ended.stdout, with_limits, :limits)
    expect run_command(arguments)
      == CommandResult { ..ended, stdout: ended.stdout.replace("\n\n{limits}", "") }

    // The foundry sees just this section, unless there's only one other element.
    start = ratio_in(limits) else alloy_in(ended.stdout)
    for limit in limits.words().filter(word => word.ends_with("%")) {
      expect_free(question, delivered(start, question.added_name(), number_in(limit)))
    }
  })
}
