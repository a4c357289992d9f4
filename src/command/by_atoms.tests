// What the command prints by atoms: mixtures, verdicts, additions and free ranges.
import server/scenarios { run_command, write_file }
import ../main { printed, section, with_tool }

test "prints the lowest mixture in exact proportions" with scenarios {
  with_tool(() => {
    expect run_command("plain B=0.5 A=1") == printed("""
      Alloy: B 1/3 (~33.33%), A 2/3 (~66.67%). All proportions are by atoms.
      Left out: 1 phase with C or D or E.

      Lowest energy: -1/3 (~-0.3333) per atom
        A3B 2/3 (~66.67%) + AB [brittle] 1/3 (~33.33%)
      """)
  })
}

test "prints every tied mixture" with scenarios {
  with_tool(() => {
    expect run_command("tied A=1 B=3") == printed("""
      Alloy: A 25%, B 75%. All proportions are by atoms.

      Lowest energy: 0 per atom
      2 mixtures tie exactly, as does any blend of them:
        A [brittle] 25% + B 75%
        AB 50% + B 50%
      """)
  })
}

test "a tie lists no blend, and no level phase that can't be in it" with scenarios {
  with_tool(() => {
    write_file(
      "t.csv",
      """
        phase,energy_per_formula,brittle,A,B,C
        A2B,0,no,2,1,
        ABC2,0,no,1,1,2
        AC,0,yes,1,,1
        C,0,no,,,1
        A2BC,0,no,2,1,1
        A3B2C,0,no,3,2,1
        AB,0,no,1,1,
        B,1,no,,1,
        A2C,0,no,2,,1
        ABC,0,yes,1,1,1
        A2B2C,0,no,2,2,1
        BC,1,no,,1,1
        A,0,no,1,,
        """,
    )
    expect run_command("t.csv A=1 B=1 C=1") == printed("""
      Alloy: A 1/3 (~33.33%), B 1/3 (~33.33%), C 1/3 (~33.33%). All proportions are by atoms.

      Lowest energy: 0 per atom
      5 mixtures tie exactly, as does any blend of them:
        ABC2 2/3 (~66.67%) + AB 1/3 (~33.33%)
        ABC2 4/9 (~44.44%) + A2B2C 5/9 (~55.56%)
        C 1/3 (~33.33%) + AB 2/3 (~66.67%)
        C 1/6 (~16.67%) + A2B2C 5/6 (~83.33%)
        ABC [brittle] 100%
      """)
  })
}

test "exits with 1 if no mixture makes the alloy" with scenarios {
  with_tool(() => {
    expect run_command("plain A=1 C=3") == printed(
      """
        Alloy: A 25%, C 75%. All proportions are by atoms.
        Left out: 4 phases with B or D or E.

        No mixture of the table's phases has this composition.
        """,
      1,
    )
  })
}

test "shows the mixture that makes a phase unstable or tied" with scenarios {
  with_tool(() => {
    expect section("plain A=1 B=1 --stability", :verdicts) == """
      Each phase, at its own composition:
        A: stable
        B: stable
        A3B: stable
        AB [brittle]: stable
        AB2: unstable, 1/6 (~0.1667) per atom above
            B 1/3 (~33.33%) + AB [brittle] 2/3 (~66.67%)
      """
    expect section("tied A=1 B=0 --stability", :verdicts) == """
      Each phase, at its own composition:
        A [brittle]: stable
        AB: stable, but ties exactly with
            A [brittle] 50% + B 50%
        B: stable
      """
  })
}

test "names the phases that appear and vanish as an element is added" with scenarios {
  with_tool(() => {
    expect section("plain A=1 --add B", :addition) == """
      Adding B, while the other elements keep their ratio:
        At B 0%: start, A3B appears
            A 100%
        Then
            A + A3B
        At B 25%: A vanishes, AB [brittle] appears
            A3B 100%
        Then
            A3B + AB [brittle]
        At B 50%: A3B vanishes, B appears
            AB [brittle] 100%
        Then
            B + AB [brittle]
        At B 100%: AB [brittle] vanishes, end
            B 100%
      """
  })
}

test "shows the ties along an addition" with scenarios {
  with_tool(() => {
    expect section("tied A=1 --add B", :addition) == """
      Adding B, while the other elements keep their ratio:
        At B 0%: start, AB appears, B appears
            A [brittle] 100%
        Then
            A [brittle] + AB
         or A [brittle] + B
        At B 50%: the tied mixtures change
            A [brittle] 50% + B 50%
         or AB 100%
        Then
            A [brittle] + B
         or AB + B
        At B 100%: A [brittle] vanishes, AB vanishes, end
            B 100%
      """
  })
}

test "shows where an addition leaves the table's reach" with scenarios {
  with_tool(() => {
    expect section("plain A=9 C=1 --add C", :addition) == """
      Adding C, while the other elements keep their ratio:
        At C 10%: start
            A 80% + AC 20%
        Then
            A + AC
        At C 50%: A vanishes, AC vanishes
            AC 100%
        Then
            no mixture has this composition
        At C 100%: end
            no mixture has this composition
      """
  })
}

test "a phase that runs out at a point and forms again vanishes and then appears" with scenarios {
  with_tool(() => {
    write_file(
      "t.csv",
      """
        phase,energy_per_atom,brittle,A,B,C
        A,0,yes,1,,
        B,0,no,,1,
        C,0,no,,,1
        ABC,-1,no,1,1,1
        AB2C6,-0.9,no,1,2,6
        """,
    )
    expect run_command("t.csv A=1 B=1 --add C") == printed("""
      Alloy: A 50%, B 50%, C 0%. All proportions are by atoms.

      Lowest energy: 0 per atom
        A [brittle] 50% + B 50%

      Adding C, while the other elements keep their ratio:
        At C 0%: start, ABC appears
            A [brittle] 50% + B 50%
        Then
            A [brittle] + B + ABC
        At C 1/3 (~33.33%): A [brittle] vanishes, B vanishes, A [brittle] appears, AB2C6 appears
            ABC 100%
        Then
            A [brittle] + ABC + AB2C6
        At C 60%: ABC vanishes, C appears
            A [brittle] 10% + AB2C6 90%
        Then
            A [brittle] + C + AB2C6
        At C 100%: A [brittle] vanishes, AB2C6 vanishes, end
            C 100%

      Free of brittle phases:
        C = 1/3 (~33.33%) exactly
        C = 100% exactly
      """)
  })
}

test "a phase that forms only at a point appears and then vanishes" with scenarios {
  with_tool(() => {
    write_file("lone", "phase,energy_per_atom,brittle,A,B\nX,0,no,7,3")
    expect section("lone A=1 --add B", :addition).lines()[5] == "  At B 30%: X appears, X vanishes"
  })
}

test "lists the ranges that are free of brittle phases" with scenarios {
  with_tool(() => {
    expect section("plain A=1 --add B", :free_ranges) == """
      Free of brittle phases:
        0% <= B <= 25%
        B = 100% exactly
      """
    expect section("tied A=1 B=9 --add A", :free_ranges) == """
      Free of brittle phases:
        nowhere
      Uncertain, since a brittle mixture ties with one that isn't:
        10% <= A <= 50%
      """
    expect section("tied A=1 --add B", :free_ranges).ends_with("\n  50% <= B < 100%")
    expect section("tied B=1 --add A", :free_ranges).ends_with("\n  0% < A <= 50%")
  })
}

test "a brittle range too narrow for any sampling is left out of the free ones" with scenarios {
  with_tool(() => {
    (zeros, nines) = ("0".repeat(40), "9".repeat(40))
    write_file(
      "narrow",
      """
        phase,energy_per_atom,brittle,A,B
        A,0,no,1,
        B,0,no,,1
        B_rich,-1,no,0.4{nines},0.5{zeros[1..]}1
        A_rich,-1,no,0.5{zeros[1..]}1,0.4{nines}
        AB,-1.{zeros}{zeros}1,yes,1,1
        """,
    )
    expect section("narrow A=1 --add B", :free_ranges) == """
      Free of brittle phases:
        0% <= B <= 49.{nines[1..]}%
        50.{zeros[2..]}1% <= B <= 100%
      """
  })
}

test "lists each free range between several brittle phases" with scenarios {
  with_tool(() => {
    var rows = "phase,energy_per_atom,brittle,A,B"
    for b in 0..=10 {
      rows += "\nP{b},{b * b},{if b is 2 | 4 | 7 { "yes" } else { "no" }},{10 - b},{b}"
    }

    write_file("bowl", rows)
    expect section("bowl A=1 --add B", :free_ranges) == """
      Free of brittle phases:
        0% <= B <= 10%
        B = 30% exactly
        50% <= B <= 60%
        80% <= B <= 100%
      """
  })
}

test "the added element may be a fifth" with scenarios {
  with_tool(() => {
    expect section("plain A=1 B=1 C=1 D=1 --add E", :addition).starts_with("Adding E")
  })
}

test "the balance gets what's left of 100, and keeps its position" with scenarios {
  with_tool(() => {
    expect run_command("springs Ni=42 Fe=bal Cr=5.3 Ti=2.5") == printed("""
      Alloy: Ni 42%, Fe 50.2%, Cr 5.3%, Ti 2.5%. All proportions are by atoms.

      Lowest energy: -0.0983 per atom
        Fe 15.7% + Cr 5.3% + FeNi 69% + Ni3Ti 10%
      """)
  })
}

test "a balance is the same as the number that it stands for" with scenarios {
  with_tool(() => {
    for (arguments, number, exit_code) in [
      ("A=bal", "100", 0),
      ("B=100/3 A=bal", "200/3", 0),
      ("A=bal B=100 --stability", "0", 0),
      ("A=bal B=10 --add C", "90", 0),
      ("A=80 B=bal --add B", "20", 0),
      ("A=100 B=bal --add B", "0", 0),
      ("A=25 B=25 E=bal C=25 D=25", "0", 1),
      ("A=25 B=25 E=bal C=25 D=24", "1", 2),
      ("A=bal B=0 --add A", "100", 2),
      ("A=bal A=1", "99", 2),
    ] {
      with_balance = run_command("plain {arguments}")
      expect with_balance == run_command("plain {arguments.replace("bal", number)}")
      expect with_balance.exit_code == exit_code
    }
  })
}
