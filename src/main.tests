// Runs the real main on a simulated machine, for the tests here and those in command/.
import server/scenarios { CommandResult, run_command, start_command, write_file }
import ./drawn { Question, element_names }
import ./fraction { Fraction }
import ./model_report { expected_report }
import ./report_reader {
  Section, alloy_in, amounts_in, number_in, phases_named, ratio_in, section_in, without_proportions,
}
import ./samples { phase_of, pure_counts }

const plain_table = """
  phase,energy_per_atom,brittle,A,B,C,D,E
  A,0,no,1,,,,
  B,0,no,,1,,,
  A3B,-0.3,no,3,1,,,
  AB,-0.4,yes,1,1,,,
  AB2,-0.1,no,1,2,,,
  AC,-1,no,1,,1,,
  """

pub const springs_table: Str = embed "../examples/springs.csv"
pub const real_masses: Str = embed "../examples/masses.csv"

const tied_table = """
  phase,energy_per_atom,brittle,A,B
  A,0,yes,1,
  AB,0,no,1,1
  B,0,no,,1
  """

// Runs the scene on a machine that has the command and these files.
pub fn with_tool(scene: fn()) {
  scenarios.run(
    main,
    autostart: false,
    files: [
      ("plain", plain_table),
      ("tied", tied_table),
      ("bad", "{tied_table}\nB,0,no,,1"),
      ("springs", springs_table),
      ("masses", real_masses),
    ],
    scene,
  )
}

// Writes the question's files, and gives the scene the arguments that ask it.
pub fn with_question(question: Question, spelling: u64, scene: fn(Str)) {
  with_tool(() => {
    write_file("drawn", question.table_text(spelling))
    if question.masses_text(spelling) is some(text) { write_file("drawn_masses", text) }
    scene("drawn {question.arguments(spelling)}")
  })
}

pub fn printed(text: Str, exit_code: u8 = 0) -> CommandResult {
  CommandResult { exit_code, stdout: "{text}\n" }
}

// Runs the command, and returns one section of its report.
pub fn section(arguments: Str, wanted: Section) -> Text {
  section_in(run_command(arguments).stdout, arguments, wanted)
}

test "prints the lowest mixture in exact proportions" with scenarios {
  with_tool(() => {
    expect run_command("plain B=0.5 A=1") == printed("""
      Alloy: B 1/3 (~33.33%), A 2/3 (~66.67%). All proportions are by atoms.
      Left out: 1 phase with C or D or E.

      Lowest energy: -1/3 (~-0.3333) per atom
        A3B 2/3 (~66.67%) + AB [brittle] 1/3 (~33.33%)
      """)
  })
}

test "prints every tied mixture" with scenarios {
  with_tool(() => {
    expect run_command("tied A=1 B=3") == printed("""
      Alloy: A 25%, B 75%. All proportions are by atoms.

      Lowest energy: 0 per atom
      2 mixtures tie exactly, as does any blend of them:
        A [brittle] 25% + B 75%
        AB 50% + B 50%
      """)
  })
}

test "a tie is listed quickly, in the table's order, with the pure elements last" with scenarios {
  set_time_limit(60s)
  share = List.filled_by(98, atoms => Fraction.of_ints(atoms, 292).percent())
  var rows = "phase,energy_per_atom,brittle,A,B,C,D\n", mixtures = List<Text>()
  for at in 0..160 {
    (b, c, d) = (1 + at / 64, 1 + at / 8 % 8, 1 + at % 8)
    rows += "P{at},0,no,1,{b},{c},{d}\n"
    mixtures.push(
      "P{at} {share[1 + b + c + d]} + B {share[97 - b]} + C {share[97 - c]} + D {share[97 - d]}"
    )
  }

  with_tool(() => {
    write_file("t.csv", rows + "A,0,no,1,,,\nB,0,no,,1,,\nC,0,no,,,1,\nD,0,no,,,,1\n")
    expect run_command("t.csv A=1 B=97 C=97 D=97") == printed("""
      Alloy: A {share[1]}, B {share[97]}, C {share[97]}, D {share[97]}. All proportions are by atoms.

      Lowest energy: 0 per atom
      161 mixtures tie exactly, as does any blend of them:
        {mixtures.join("\n  ")}
        A 1/292 (~0.3425%) + B 97/292 (~33.22%) + C 97/292 (~33.22%) + D 97/292 (~33.22%)
      """)
  })
}

test "two tied series are listed in the table's order, with the pure elements last" with scenarios {
  set_time_limit(120s)
  var phases = List.filled_by(11, i => phase_of("P{i}", [30 - 2 * i, 20 - 2 * i, 20 - i, 10], 0))
  phases += List.filled_by(11, i => phase_of("Q{i}", [10 - i, 10, 3 * i, 20 + i], 0))
  for element, name in element_names[..4] {
    phases.push(phase_of(name, pure_counts(element, 4), 0))
  }

  question = Question {
    element_count: 4,
    phases,
    amounts: [(0, 1), (1, 2), (2, 3), (3, 5)],
    added: none,
  }

  expect expected_report(question, false).text.contains("\n103 mixtures tie exactly")
  expect_model_report(question, 0, false)
}

test "exits with 1 if no mixture makes the alloy" with scenarios {
  with_tool(() => {
    expect run_command("plain A=1 C=3") == printed(
      """
        Alloy: A 25%, C 75%. All proportions are by atoms.
        Left out: 4 phases with B or D or E.

        No mixture of the table's phases has this composition.
        """,
      1,
    )
  })
}

test "shows the mixture that makes a phase unstable or tied" with scenarios {
  with_tool(() => {
    expect section("plain A=1 B=1 --stability", :verdicts) == """
      Each phase, at its own composition:
        A: stable
        B: stable
        A3B: stable
        AB [brittle]: stable
        AB2: unstable, 1/6 (~0.1667) per atom above
            B 1/3 (~33.33%) + AB [brittle] 2/3 (~66.67%)
      """
    expect section("tied A=1 B=0 --stability", :verdicts) == """
      Each phase, at its own composition:
        A [brittle]: stable
        AB: stable, but ties exactly with
            A [brittle] 50% + B 50%
        B: stable
      """
  })
}

test "names the phases that appear and vanish as an element is added" with scenarios {
  with_tool(() => {
    expect section("plain A=1 --add B", :addition) == """
      Adding B, while the other elements keep their ratio:
        At B 0%: start, A3B appears
            A 100%
        Then
            A + A3B
        At B 25%: A vanishes, AB [brittle] appears
            A3B 100%
        Then
            A3B + AB [brittle]
        At B 50%: A3B vanishes, B appears
            AB [brittle] 100%
        Then
            B + AB [brittle]
        At B 100%: AB [brittle] vanishes, end
            B 100%
      """
  })
}

test "shows the ties along an addition" with scenarios {
  with_tool(() => {
    expect section("tied A=1 --add B", :addition) == """
      Adding B, while the other elements keep their ratio:
        At B 0%: start, AB appears, B appears
            A [brittle] 100%
        Then
            A [brittle] + AB
         or A [brittle] + B
        At B 50%: the tied mixtures change
            A [brittle] 50% + B 50%
         or AB 100%
        Then
            A [brittle] + B
         or AB + B
        At B 100%: A [brittle] vanishes, AB vanishes, end
            B 100%
      """
  })
}

test "shows where an addition leaves the table's reach" with scenarios {
  with_tool(() => {
    expect section("plain A=9 C=1 --add C", :addition) == """
      Adding C, while the other elements keep their ratio:
        At C 10%: start
            A 80% + AC 20%
        Then
            A + AC
        At C 50%: A vanishes, AC vanishes
            AC 100%
        Then
            no mixture has this composition
        At C 100%: end
            no mixture has this composition
      """
  })
}

test "a phase that runs out at a point and forms again vanishes and then appears" with scenarios {
  with_tool(() => {
    write_file(
      "ternary",
      """
        phase,energy_per_atom,brittle,A,B,C
        A,0,yes,1,,
        B,0,no,,1,
        C,0,no,,,1
        ABC,-1,no,1,1,1
        AB2C6,-0.9,no,1,2,6
        """,
    )
    expect section("ternary A=1 B=1 --add C", :addition).lines()[4..9].map(line => line.trim()) == [
      "A [brittle] + B + ABC",
      "At C 1/3 (~33.33%): A [brittle] vanishes, B vanishes, A [brittle] appears, AB2C6 appears",
      "ABC 100%",
      "Then",
      "A [brittle] + ABC + AB2C6",
    ]
  })
}

test "a phase that forms only at a point appears and then vanishes" with scenarios {
  with_tool(() => {
    write_file("lone", "phase,energy_per_atom,brittle,A,B\nX,0,no,7,3")
    expect section("lone A=1 --add B", :addition).lines()[5] == "  At B 30%: X appears, X vanishes"
  })
}

test "lists the ranges that are free of brittle phases" with scenarios {
  with_tool(() => {
    expect section("plain A=1 --add B", :free_ranges) == """
      Free of brittle phases:
        0% <= B <= 25%
        B = 100% exactly
      """
    expect section("tied A=1 B=9 --add A", :free_ranges) == """
      Free of brittle phases:
        nowhere
      Uncertain, since a brittle mixture ties with one that isn't:
        10% <= A <= 50%
      """
    expect section("tied A=1 --add B", :free_ranges).ends_with("\n  50% <= B < 100%")
    expect section("tied B=1 --add A", :free_ranges).ends_with("\n  0% < A <= 50%")
  })
}

test "a brittle range too narrow for any sampling is left out of the free ones" with scenarios {
  with_tool(() => {
    (zeros, nines) = ("0".repeat(40), "9".repeat(40))
    write_file(
      "narrow",
      """
        phase,energy_per_atom,brittle,A,B
        A,0,no,1,
        B,0,no,,1
        B_rich,-1,no,0.4{nines},0.5{zeros[1..]}1
        A_rich,-1,no,0.5{zeros[1..]}1,0.4{nines}
        AB,-1.{zeros}{zeros}1,yes,1,1
        """,
    )
    expect section("narrow A=1 --add B", :free_ranges) == """
      Free of brittle phases:
        0% <= B <= 49.{nines[1..]}%
        50.{zeros[2..]}1% <= B <= 100%
      """
  })
}

test "lists each free range between several brittle phases" with scenarios {
  with_tool(() => {
    var rows = "phase,energy_per_atom,brittle,A,B"
    for b in 0..=10 {
      rows += "\nP{b},{b * b},{if b is 2 | 4 | 7 { "yes" } else { "no" }},{10 - b},{b}"
    }

    write_file("bowl", rows)
    expect section("bowl A=1 --add B", :free_ranges) == """
      Free of brittle phases:
        0% <= B <= 10%
        B = 30% exactly
        50% <= B <= 60%
        80% <= B <= 100%
      """
  })
}

test "the added element may be a fifth" with scenarios {
  with_tool(() => {
    expect section("plain A=1 B=1 C=1 D=1 --add E", :addition).starts_with("Adding E")
  })
}

test "the balance gets what's left of 100, and keeps its position" with scenarios {
  with_tool(() => {
    expect run_command("springs Ni=42 Fe=bal Cr=5.3 Ti=2.5") == printed("""
      Alloy: Ni 42%, Fe 50.2%, Cr 5.3%, Ti 2.5%. All proportions are by atoms.

      Lowest energy: -0.0983 per atom
        Fe 15.7% + Cr 5.3% + FeNi 69% + Ni3Ti 10%
      """)
  })
}

test "a balance is the same as the number that it stands for" with scenarios {
  with_tool(() => {
    for (arguments, number, exit_code) in [
      ("A=bal", "100", 0),
      ("B=100/3 A=bal", "200/3", 0),
      ("A=bal B=100 --stability", "0", 0),
      ("A=bal B=10 --add C", "90", 0),
      ("A=80 B=bal --add B", "20", 0),
      ("A=100 B=bal --add B", "0", 0),
      ("A=25 B=25 E=bal C=25 D=25", "0", 1),
      ("A=25 B=25 E=bal C=25 D=24", "1", 2),
      ("A=bal B=0 --add A", "100", 2),
      ("A=bal A=1", "99", 2),
    ] {
      with_balance = run_command("plain {arguments}")
      expect with_balance == run_command("plain {arguments.replace("bal", number)}")
      expect with_balance.exit_code == exit_code
    }
  })
}

test "by weight, the springs' alloy is brittle above 9.81% Ti, and not 11.76%" with scenarios {
  with_tool(() => {
    expect run_command("springs Fe=bal Ni=40 --add Ti --by-weight masses --melt 250") == printed("""
      Alloy: Fe 60%, Ni 40%, Ti 0%. All proportions are by weight.
      By atoms: Fe 58693/95923 (~61.19%), Ni 37230/95923 (~38.81%), Ti 0%.
      Left out: 3 phases with Cr.

      Lowest energy: -26061/479615 (~-0.05434) per atom
        Fe 64389/293465 (~21.94%) + FeNi 229076/293465 (~78.06%)

      Adding Ti, while the other elements keep their ratio:
        At Ti 0%: start, Ni3Ti appears
            Fe 64389/293465 (~21.94%) + FeNi 229076/293465 (~78.06%)
        Then
            Fe + FeNi + Ni3Ti
        At Ti 95734/976129 (~9.808%): FeNi vanishes, Fe2Ti [brittle] appears
            Fe 528237/976129 (~54.12%) + Ni3Ti 447892/976129 (~45.88%)
        Then
            Fe + Ni3Ti + Fe2Ti [brittle]
        At Ti 3997516771/14923218721 (~26.79%): Fe vanishes, NiTi appears
            Ni3Ti 5558339720/14923218721 (~37.25%) + Fe2Ti [brittle] 9364879001/14923218721 (~62.75%)
        Then
            Ni3Ti + NiTi + Fe2Ti [brittle]
        At Ti 6373634651/17299336601 (~36.84%): Ni3Ti vanishes, Ti appears
            NiTi 7934457600/17299336601 (~45.87%) + Fe2Ti [brittle] 9364879001/17299336601 (~54.13%)
        Then
            Ti + NiTi + Fe2Ti [brittle]
        At Ti 100%: NiTi vanishes, Fe2Ti [brittle] vanishes, end
            Ti 100%

      Free of brittle phases:
        0% <= Ti <= 95734/976129 (~9.808%)
        Ti = 100% exactly

      To weigh out, for a melt of 250:
        Fe 150, Ni 100, Ti 0
        To reach Ti 95734/976129 (~9.808%), add 4786700/176079 (~27.18)
        To reach Ti 3997516771/14923218721 (~26.79%), add 19987583855/218514039 (~91.47)
        To reach Ti 6373634651/17299336601 (~36.84%), add 31868173255/218514039 (~145.84)
      """)
  })
}

test "ties, verdicts and uncertain ranges are by weight too" with scenarios {
  with_tool(() => {
    write_file(
      "t.csv",
      """
        phase,energy_per_formula,brittle,A,B,C
        A,0,no,1,,
        B,0,no,,1,
        A3B,-2,no,3,1,
        AB,-1,yes,1,1,
        AB3,-2,no,1,3,
        A2B,-0.9,no,2,1,
        AC,-5,yes,1,,1
        """,
    )
    write_file("m.csv", "Mass, name, Element\n\n10, light, A\n30, heavy, B\n7/2, unused, Xx\n")
    expect run_command("t.csv A=9 B=1 --add B --stability --by-weight m.csv --melt 50")
      == printed("""
        Alloy: A 90%, B 10%. All proportions are by weight.
        By atoms: A 27/28 (~96.43%), B 1/28 (~3.571%).
        Left out: 1 phase with C.

        Lowest energy: -1/14 (~-0.07143) per atom
          A 80% + A3B 20%

        Adding B, while the other elements keep their ratio:
          At B 10%: start
              A 80% + A3B 20%
          Then
              A + A3B
          At B 50%: A vanishes, AB [brittle] appears, AB3 appears
              A3B 100%
          Then
              A3B + AB [brittle]
           or A3B + AB3
          At B 75%: the tied mixtures change
              A3B 37.5% + AB3 62.5%
           or AB [brittle] 100%
          Then
              A3B + AB3
           or AB [brittle] + AB3
          At B 90%: A3B vanishes, AB [brittle] vanishes, B appears
              AB3 100%
          Then
              B + AB3
          At B 100%: AB3 vanishes, end
              B 100%

        Free of brittle phases:
          10% <= B <= 50%
          90% <= B <= 100%
        Uncertain, since a brittle mixture ties with one that isn't:
          50% < B < 90%

        Each phase, at its own composition:
          A: stable
          B: stable
          A3B: stable
          AB [brittle]: stable, but ties exactly with
              A3B 37.5% + AB3 62.5%
          AB3: stable
          A2B: unstable, 0.2 per atom above
              A3B 60% + AB [brittle] 40%
           or A3B 75% + AB3 25%

        To weigh out, for a melt of 50:
          A 45, B 5
          To reach B 50%, add 40
          To reach B 75%, add 130
          To reach B 90%, add 400
        """)
  })
}

test "an addition by weight can start from an alloy that no mixture makes" with scenarios {
  with_tool(() => {
    write_file(
      "t.csv",
      "phase,energy_per_atom,brittle,A,B\nAB,-1,no,1,1\nAB3,-0.75,no,1,3\nB,0,yes,,1\n",
    )
    write_file("m.csv", "element,mass\nA,60\nB,20\n")
    expect run_command("t.csv A=1 --add B --by-weight m.csv --melt 1e1") == printed(
      """
        Alloy: A 100%, B 0%. All proportions are by weight.
        By atoms: A 100%, B 0%.

        No mixture of the table's phases has this composition.

        Adding B, while the other elements keep their ratio:
          At B 0%: start
              no mixture has this composition
          Then
              no mixture has this composition
          At B 25%: AB appears, AB3 appears
              AB 100%
          Then
              AB + AB3
          At B 50%: AB vanishes, B [brittle] appears
              AB3 100%
          Then
              AB3 + B [brittle]
          At B 100%: AB3 vanishes, end
              B [brittle] 100%

        Free of brittle phases:
          25% <= B <= 50%

        To weigh out, for a melt of 10:
          A 10, B 0
          To reach B 25%, add 10/3 (~3.333)
          To reach B 50%, add 10
        """,
      1,
    )
  })
}

test "a melt with no addition has just the elements' weights, even those at 0" with scenarios {
  with_tool(() => {
    expect section("springs Ni=30 Cr=0 Fe=bal --melt 10/3 --by-weight masses", :melt) == """
      To weigh out, for a melt of 10/3 (~3.333):
        Ni 1, Cr 0, Fe 7/3 (~2.333)
      """
  })
}

test "the help covers weights, a balance, a melt and decimals" with scenarios {
  with_tool(() => {
    help = run_command("--help").stdout
    for words in ["--by-weight MASSES", "ELEMENT=bal", "--melt WEIGHT", "--decimals N"] {
      expect help.contains(words)
    }
  })
}

test "a reader that goes away ends the tool with 141" with scenarios {
  with_tool(() => {
    process = start_command("plain A=1")
    process.close_output()
    expect process.wait_for_exit(1m) == 141
  })
}

pub fn expect_model_report(question: Question, spelling: u64, with_stability: Bool) {
  expected = expected_report(question, with_stability)
  option = if with_stability { " --stability" } else { "" }
  with_question(question, spelling, asked => {
    expect run_command("{asked}{option}") == printed(expected.text, expected.exit_code)
  })
}

test "prints the model's mixtures and verdicts" (seed: u64, spelling: u64) with scenarios {
  set_time_limit(120s)
  expect_model_report(Question { ..Question.drawn(seed), added: none }, spelling, true)
}

test "prints the model's points and ranges" (seed: u64, spelling: u64) with scenarios {
  set_time_limit(120s)
  expect_model_report(Question.drawn(seed), spelling, false)
}

test "prints the model's points and ranges through a compound" (seed: u64) with scenarios {
  set_time_limit(120s)
  expect_model_report(Question.drawn(seed).aimed_at_compound(seed), seed, false)
}

test "prints the model's mixtures and verdicts by weight" (seed: u64, spelling: u64)
    with scenarios {
  set_time_limit(120s)
  question = Question.drawn(seed).by_weight(spelling)
  expect_model_report(Question { ..question, added: none }, spelling, true)
}

test "prints the model's points, ranges and additions by weight" (seed: u64, spelling: u64)
    with scenarios {
  set_time_limit(120s)
  expect_model_report(Question.drawn(seed).by_weight(spelling), spelling, false)
}

test "prints the model's limits, by atoms and by weight" (seed: u64, decimals: Decimals)
    with scenarios {
  set_time_limit(120s)
  question = Question { ..Question.drawn(seed), decimals }
  expect_model_report(question, seed, false)
  expect_model_report(question.by_weight(seed), seed, false)
}

test "the drawn questions reach every kind of line, with --add and --stability" with scenarios {
  set_time_limit(120s)
  var reports = ""
  for seed in u64(0)..40 {
    question = Question.drawn(seed)
    expect_model_report(question, seed, true)
    expect_model_report(question.by_weight(seed), seed, true)
    reports += expected_report(question, true).text
  }

  for name in element_names { reports = reports.replace(name, "X") }
  for words in [
    "Left out", "No mixture of", "tie exactly", "unstable", "but ties", "[brittle] appears",
    "[brittle] vanishes", "mixtures change", "no mixture has", "nowhere", "Uncertain", ") exactly",
    " < X <= ", " <= X < ", " < X < ", " <= X <= ",
  ] {
    expect reports.contains(words)
  }
}

// Follows an addition as a reader would, by keeping a list of the phases that are there.
fn expect_events_explain_phases(course: Str) {
  expect course.starts_with("Adding ")
  var present = Set<Text>()
  for point in course.split_text("\n  At ").list()[1..] {
    (title, some(rest)) = point.cut('\n') else panic("a point has lines under it")
    (_, some(events)) = title.cut_text(": ") else panic("a point has events")
    (here, after) = rest.cut_text("\n  Then\n")
    if events.starts_with("start") { present = phases_named(here) }

    var has_reached_point = present == phases_named(here)
    for event in events.split_text(", ") {
      name = event.cut(' ').0
      if event.ends_with(" appears") { expect present.add(name) }
      if event.ends_with(" vanishes") { expect present.swap_remove(name) }
      if present == phases_named(here) { has_reached_point = true }
    }

    expect has_reached_point
    expect present == phases_named(after else here)
  }
}

test "the events lead to each point's phases, and on to the next range's" (seed: u64)
    with scenarios {
  set_time_limit(120s)
  question = Question.drawn(seed).aimed_at_compound(seed)
  with_question(question, seed, asked => {
    expect_events_explain_phases(section(asked, :addition))
  })
}

fn as_arguments(amounts: Map<Text, Fraction>) -> Text {
  amounts.map((name, amount) => "{name}={amount.numerator}/{amount.denominator}").join(" ")
}

test "with real masses, just the proportions differ from that alloy's by atoms" (seed: u64)
    with scenarios {
  set_time_limit(120s)
  question = Question.drawn(seed)
  with_question(question, seed, asked => {
    by_weight = run_command("{asked} --stability --by-weight masses")
    atoms = amounts_in(by_weight.stdout.lines()[1].trim_prefix("By atoms: "))
    by_atoms = run_command("drawn {as_arguments(atoms)} --add {question.added_name()} --stability")
    expect by_weight.exit_code == by_atoms.exit_code
    expect without_proportions(by_weight.stdout) == without_proportions(by_atoms.stdout)
  })
}

fn total_of(weights: Map<Text, Fraction>) -> Fraction {
  var sum = fraction.zero
  for _, weight in weights { sum = sum.add(weight) }
  sum
}

test "weighing out as I'm told makes my melt, and then reaches each point" (seed: u64)
    with scenarios {
  set_time_limit(120s)
  question = Question.drawn(seed)
  with_question(question, seed, asked => {
    arguments = "{asked} --by-weight masses --melt 2.5"
    text = run_command(arguments).stdout
    melt = section_in(text, arguments, :melt)
    lines = melt.lines()
    weights = amounts_in(lines[1])
    expect total_of(weights) == Fraction.of_ints(5, 2)
    for name, share in alloy_in(text) { expect weights.get(name) == share.mul(total_of(weights)) }

    added = question.added_name()
    points =
      text.split_text("\n  At {added} ").list()[1..].map(point => number_in(point.cut(':').0))
    reached = lines[2..].map(line => {
      extra = number_in(line.split_text(", add ").list()[1])
      expect extra.sign() > 0
      held = weights.get(added) else panic("the heading has the added element")
      held.add(extra).div(total_of(weights).add(extra))
    })

    expect reached == points[1..points.size - 1]
  })
}

// Returns the alloy that has this share of the added element, with the others in the same ratio.
fn delivered(start: Map<Text, Fraction>, added: Str, share: Fraction) -> Map<Text, Fraction> {
  var amounts = copy start
  amounts[added] = fraction.zero
  dilution = fraction.one.sub(share).div(total_of(amounts))
  for _, edit amount in amounts { amount = amount.mul(dilution) }
  amounts[added] = share
  amounts
}

// This doesn't run the command, which can add a fifth element but can't start with one.
fn expect_free(question: Question, weights: Map<Text, Fraction>) {
  masses = mass_table.parse(real_masses)
  atoms = element_names[..question.element_count].map(name => {
    (weights.get(name) else fraction.zero).div(masses.get(name) else panic("each has a mass"))
  })

  mixtures = settle(question.phases, fraction.clear_denominators(atoms)).mixtures()
  expect not mixtures.is_empty()
  for mixture in mixtures {
    expect mixture.parts.all(part => not question.phases[part.phase].is_brittle)
  }
}

test "the limits only add a section, and an alloy that's delivered at one isn't brittle" (
  seed: u64,
  decimals: Decimals,
) with scenarios {
  set_time_limit(120s)
  question = Question.drawn(seed)
  with_question(question, seed, asked => {
    arguments = "{asked} --stability --by-weight masses --melt 2.5"
    with_limits = "{arguments} --decimals {decimals}"
    ended = run_command(with_limits)
    limits = section_in(ended.stdout, with_limits, :limits)
    expect run_command(arguments)
      == CommandResult { ..ended, stdout: ended.stdout.replace("\n\n{limits}", "") }

    // The foundry sees just this section, unless there's only one other element.
    start = ratio_in(limits) else alloy_in(ended.stdout)
    for limit in limits.words().filter(word => word.ends_with("%")) {
      expect_free(question, delivered(start, question.added_name(), number_in(limit)))
    }
  })
}
