// Large ties with the pure elements last. test/pure_rows.sh times larger ones.
import server/scenarios { run_command, write_file }
import ./against_model { expect_model_report }
import ../drawn { Question, element_names }
import ../fraction { Fraction }
import ../main { printed, with_tool }
import ../model_report { expected_report }
import ../samples { phase_of, pure_counts }

test "a tie is listed quickly, in the table's order, with the pure elements last" with scenarios {
  set_time_limit(60s)
  share = List.filled_by(98, atoms => Fraction.of_ints(atoms, 292).percent())
  var rows = "phase,energy_per_atom,brittle,A,B,C,D\n", mixtures = List<Text>()
  for at in 0..160 {
    (b, c, d) = (1 + at / 64, 1 + at / 8 % 8, 1 + at % 8)
    rows += "P{at},0,no,1,{b},{c},{d}\n"
    mixtures.push(
      "P{at} {share[1 + b + c + d]} + B {share[97 - b]} + C {share[97 - c]} + D {share[97 - d]}"
    )
  }

  with_tool(() => {
    write_file("t.csv", rows + "A,0,no,1,,,\nB,0,no,,1,,\nC,0,no,,,1,\nD,0,no,,,,1\n")
    expect run_command("t.csv A=1 B=97 C=97 D=97") == printed("""
      Alloy: A {share[1]}, B {share[97]}, C {share[97]}, D {share[97]}. All proportions are by atoms.

      Lowest energy: 0 per atom
      161 mixtures tie exactly, as does any blend of them:
        {mixtures.join("\n  ")}
        A 1/292 (~0.3425%) + B 97/292 (~33.22%) + C 97/292 (~33.22%) + D 97/292 (~33.22%)
      """)
  })
}

test "two tied series are listed in the table's order, with the pure elements last" with scenarios {
  set_time_limit(120s)
  var phases = List.filled_by(11, i => phase_of("P{i}", [30 - 2 * i, 20 - 2 * i, 20 - i, 10], 0))
  phases += List.filled_by(11, i => phase_of("Q{i}", [10 - i, 10, 3 * i, 20 + i], 0))
  for element, name in element_names[..4] {
    phases.push(phase_of(name, pure_counts(element, 4), 0))
  }

  question = Question {
    element_count: 4,
    phases,
    amounts: [(0, 1), (1, 2), (2, 3), (3, 5)],
    added: none,
  }

  expect expected_report(question, false).text.contains("\n103 mixtures tie exactly")
  expect_model_report(question, 0, false)
}
