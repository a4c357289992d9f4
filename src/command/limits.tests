// What --decimals prints.
import server/scenarios { run_command, write_file }
import ../main { printed, section, with_tool }

// Returns the lines of limits as B is added. Each row is a phase, energy, brittleness, A and B.
fn limits_for(rows: Str, decimals: Int, alloy: Str = "A=1") -> List<Text> {
  write_file("t.csv", "phase,energy_per_atom,brittle,A,B\n{rows.replace(" ", "\n")}")
  text = section("t.csv {alloy} --add B --decimals {decimals}", :limits)
  text.lines()[1..].map(line => "{line.trim()}")
}

test "the limits are by weight, and come before what to weigh out" with scenarios {
  with_tool(() => {
    alloy = "Fe=bal Ni=42 Cr=5.3 Ti=2.5"
    expect run_command("springs {alloy} --add Ti --by-weight masses --melt 250 --decimals 2")
      == printed("""
        Alloy: Fe 50.2%, Ni 42%, Cr 5.3%, Ti 2.5%. All proportions are by weight.
        By atoms: Fe 24444148609699784/48095086137891329 (~50.82%), Ni 19458908482935600/48095086137891329 (~40.46%), Cr 2771797048775445/48095086137891329 (~5.763%), Ti 1420231996480500/48095086137891329 (~2.953%).

        Lowest energy: -4968213742050174/48095086137891329 (~-0.1033) per atom
          Fe 533460426737/2809457831000 (~18.99%) + Cr 5.3% + FeNi 179849457477/280945783100 (~64.02%) + Ni3Ti 111973/957340 (~11.70%)

        Adding Ti, while the other elements keep their ratio:
          At Ti 2.5%: start
              Fe 533460426737/2809457831000 (~18.99%) + Cr 5.3% + FeNi 179849457477/280945783100 (~64.02%) + Ni3Ti 111973/957340 (~11.70%)
          Then
              Fe + Cr + FeNi + Ni3Ti
          At Ti 1340276/12785411 (~10.48%): FeNi vanishes, Fe2Ti [brittle] appears
              Fe 29463886/63927055 (~46.09%) + Cr 3110729/63927055 (~4.866%) + Ni3Ti 6270488/12785411 (~49.04%)
          Then
              Fe + Cr + Ni3Ti + Fe2Ti [brittle]
          At Ti 1079412481681/4275180302056 (~25.25%): Fe vanishes, Cr2Ti [brittle] appears
              Cr 173718661005/4275180302056 (~4.063%) + Ni3Ti 218859626475/534397537757 (~40.95%) + Fe2Ti [brittle] 2350584629251/4275180302056 (~54.98%)
          Then
              Cr + Ni3Ti + Fe2Ti [brittle] + Cr2Ti [brittle]
          At Ti 40188551313765629/150966647039244629 (~26.62%): Cr vanishes, NiTi appears
              Ni3Ti 60692400737035200/150966647039244629 (~40.20%) + Fe2Ti [brittle] 81480665588356664/150966647039244629 (~53.97%) + Cr2Ti [brittle] 8793580713852765/150966647039244629 (~5.825%)
          Then
              Ni3Ti + NiTi + Fe2Ti [brittle] + Cr2Ti [brittle]
          At Ti 66133762624346429/176911858349825429 (~37.38%): Ni3Ti vanishes, Ti appears
              NiTi 86637612047616000/176911858349825429 (~48.97%) + Fe2Ti [brittle] 81480665588356664/176911858349825429 (~46.06%) + Cr2Ti [brittle] 8793580713852765/176911858349825429 (~4.971%)
          Then
              Ti + NiTi + Fe2Ti [brittle] + Cr2Ti [brittle]
          At Ti 100%: NiTi vanishes, Fe2Ti [brittle] vanishes, Cr2Ti [brittle] vanishes, end
              Ti 100%

        Free of brittle phases:
          2.5% <= Ti <= 1340276/12785411 (~10.48%)
          Ti = 100% exactly

        Free of brittle phases, to 2 decimals:
          Ti 2.50% to 10.48%
          Ti 100.00% only
          Only while Fe : Ni : Cr is 502 : 420 : 53 by weight.

        To weigh out, for a melt of 250:
          Fe 125.5, Ni 105, Cr 13.25, Ti 6.25
          To reach Ti 1340276/12785411 (~10.48%), add 5234055/234772 (~22.29)
          To reach Ti 1079412481681/4275180302056 (~25.25%), add 249367429264/3277710585 (~76.08)
          To reach Ti 40188551313765629/150966647039244629 (~26.62%), add 37348087320804629/454474238873760 (~82.18)
          To reach Ti 66133762624346429/176911858349825429 (~37.38%), add 63293298631385429/454474238873760 (~139.27)
        """)
  })
}

test "a limit has all of its decimals, and no mark that it's rounded" with scenarios {
  with_tool(() => {
    write_file(
      "t.csv",
      """
        phase,energy_per_atom,brittle,A,B
        A,0,no,1,
        B,0,no,,1
        A2B,-0.9,no,2,1
        AB,-1,yes,1,1
        AB2,-0.9,no,1,2
        """,
    )
    expect run_command("t.csv A=1 --add B --decimals 6") == printed("""
      Alloy: A 100%, B 0%. All proportions are by atoms.

      Lowest energy: 0 per atom
        A 100%

      Adding B, while the other elements keep their ratio:
        At B 0%: start, A2B appears
            A 100%
        Then
            A + A2B
        At B 1/3 (~33.33%): A vanishes, AB [brittle] appears
            A2B 100%
        Then
            A2B + AB [brittle]
        At B 50%: A2B vanishes, AB2 appears
            AB [brittle] 100%
        Then
            AB [brittle] + AB2
        At B 2/3 (~66.67%): AB [brittle] vanishes, B appears
            AB2 100%
        Then
            B + AB2
        At B 100%: AB2 vanishes, end
            B 100%

      Free of brittle phases:
        0% <= B <= 1/3 (~33.33%)
        2/3 (~66.67%) <= B <= 100%

      Free of brittle phases, to 6 decimals:
        B 0.000000% to 33.333333%
        B 66.666667% to 100.000000%
      """)
  })
}

test "two limits that are the same are given once" with scenarios {
  with_tool(() => {
    write_file(
      "t.csv",
      """
        phase,energy_per_atom,brittle,A,B
        A,0,yes,1,
        B,0,yes,,1
        P,-1,no,505,495
        Q,-1,no,496,504
        """,
    )
    expect run_command("t.csv A=1 --add B --decimals 0") == printed("""
      Alloy: A 100%, B 0%. All proportions are by atoms.

      Lowest energy: 0 per atom
        A [brittle] 100%

      Adding B, while the other elements keep their ratio:
        At B 0%: start, P appears
            A [brittle] 100%
        Then
            A [brittle] + P
        At B 49.5%: A [brittle] vanishes, Q appears
            P 100%
        Then
            P + Q
        At B 50.4%: P vanishes, B [brittle] appears
            Q 100%
        Then
            B [brittle] + Q
        At B 100%: Q vanishes, end
            B [brittle] 100%

      Free of brittle phases:
        49.5% <= B <= 50.4%

      Free of brittle phases, to 0 decimals:
        B 50% only
      """)
  })
}

test "a half goes up, uncertain ranges have no limits, and the verdicts follow" with scenarios {
  with_tool(() => {
    write_file(
      "t.csv",
      """
        phase,energy_per_atom,brittle,A,B
        A,0,no,1,
        B,0,no,,1
        AB,-1,no,1,1
        AB3,-0.5,yes,1,3
        """,
    )
    expect run_command("t.csv A=15 B=1 --add B --stability --decimals 1") == printed("""
      Alloy: A 93.75%, B 6.25%. All proportions are by atoms.

      Lowest energy: -0.125 per atom
        A 87.5% + AB 12.5%

      Adding B, while the other elements keep their ratio:
        At B 6.25%: start
            A 87.5% + AB 12.5%
        Then
            A + AB
        At B 50%: A vanishes, B appears, AB3 [brittle] appears
            AB 100%
        Then
            B + AB
         or AB + AB3 [brittle]
        At B 75%: the tied mixtures change
            B 50% + AB 50%
         or AB3 [brittle] 100%
        Then
            B + AB
         or B + AB3 [brittle]
        At B 100%: AB vanishes, AB3 [brittle] vanishes, end
            B 100%

      Free of brittle phases:
        6.25% <= B <= 50%
        B = 100% exactly
      Uncertain, since a brittle mixture ties with one that isn't:
        50% < B < 100%

      Free of brittle phases, to 1 decimal:
        B 6.3% to 50.0%
        B 100.0% only

      Each phase, at its own composition:
        A: stable
        B: stable
        AB: stable
        AB3 [brittle]: stable, but ties exactly with
            B 50% + AB 50%
      """)
  })
}

test "with no free range there are no limits, and the exit code is kept" with scenarios {
  with_tool(() => {
    write_file(
      "t.csv",
      """
        phase,energy_per_atom,brittle,A,B
        AB,-1,yes,1,1
        B,0,yes,,1
        """,
    )
    expect run_command("t.csv A=1 --add B --decimals 2") == printed(
      """
        Alloy: A 100%, B 0%. All proportions are by atoms.

        No mixture of the table's phases has this composition.

        Adding B, while the other elements keep their ratio:
          At B 0%: start
              no mixture has this composition
          Then
              no mixture has this composition
          At B 50%: AB [brittle] appears, B [brittle] appears
              AB [brittle] 100%
          Then
              AB [brittle] + B [brittle]
          At B 100%: AB [brittle] vanishes, end
              B [brittle] 100%

        Free of brittle phases:
          nowhere

        Free of brittle phases, to 2 decimals:
          nowhere
        """,
      1,
    )
  })
}

test "a limit isn't rounded up to 9.81% Ti, where the springs' alloy is brittle" with scenarios {
  with_tool(() => {
    expect section("springs Fe=bal Ni=40 --add Ti --by-weight masses --decimals 2", :limits) == """
      Free of brittle phases, to 2 decimals:
        Ti 0.00% to 9.80%
        Ti 100.00% only
        Only while Fe : Ni is 3 : 2 by weight.
      """
    expect section("springs Fe=bal Ni=36.076 Ti=9.81 --by-weight masses", :lowest)
      .contains("[brittle]")
    expect not section("springs Fe=bal Ni=36.08 Ti=9.8 --by-weight masses", :lowest)
      .contains("[brittle]")
  })
}

test "the ratio is in the heading's order, without the added element or one at 0" with scenarios {
  with_tool(() => {
    expect section("springs Ni=1/2 Ti=0.05 Cr=0 Fe=0.75 --add Ti --stability --decimals 1", :limits)
      == """
        Free of brittle phases, to 1 decimal:
          Ti 3.8% to 11.7%
          Ti 100.0% only
          Only while Ni : Fe is 2 : 3 by atoms.
        """
  })
}

test "the ratio is exact however long it is, and is given for any limit" with scenarios {
  with_tool(() => {
    expect section("springs Fe=2 Cr=6e-30 --add Ti --decimals 0 --by-weight masses", :limits) == """
      Free of brittle phases, to 0 decimals:
        Ti 0% only
        Ti 100% only
        Only while Fe : Cr is 1000000000000000000000000000000 : 3 by weight.
      """
    expect section("springs Fe=1 Ti=1 Ni=1 --add Ti --decimals 0", :limits) == """
      Free of brittle phases, to 0 decimals:
        Ti 100% only
        Only while Fe : Ni is 1 : 1 by atoms.
      """
  })
}

test "there's no ratio of just one element, or with no limits" with scenarios {
  with_tool(() => {
    header = "phase,energy_per_atom,brittle,A,B,C\n"
    write_file("t.csv", header + "A,0,no,1,,\nB,0,no,,1,\nC,0,yes,,,1\nA3C,-0.1,no,3,,1\n")
    expect section("t.csv A=2 B=0 --add C --decimals 0", :limits)
      == "Free of brittle phases, to 0 decimals:\n  C 0% to 25%"
    write_file("t.csv", header + "A,0,no,1,,\nB,0,yes,,1,\nC,0,yes,,,1\n")
    expect section("t.csv A=2 B=1 --add C --decimals 0", :limits)
      == "Free of brittle phases, to 0 decimals:\n  nowhere"
  })
}

test "limits go inward from what's brittle, uncertain or can't be made" with scenarios {
  outside = each("A,0,yes,1, B,0,yes,,1", "A,0,yes,1, B,0,yes,,1 a,0,no,1, b,0,no,,1", "")
  with_tool(() => {
    expect limits_for("A2B,-1,no,2,1 AB2,-1,no,1,2 {outside}", 2) == ["B 33.34% to 66.66%"]
    expect limits_for("P,-1,no,506,494 Q,-1,no,495,505 {outside}", 0) == ["B 50% only"]
  })
}

test "a range that's too narrow for any limits has no line" with scenarios {
  with_tool(() => {
    expect limits_for("A,0,yes,1, A2B,-1,no,2,1 B,0,yes,,1", 6) == ["nowhere"]

    rows = "A,0,yes,1, P,-1,no,666,334 Q,-1,no,664,336 AB,-0.9,yes,1,1 B,0,no,,1"
    expect limits_for(rows, 0) == ["B 100% only"]
    expect limits_for(rows, 1) == ["B 33.4% to 33.6%", "B 100.0% only"]
  })
}

test "a limit is rounded to below the start just if the alloy is free there" with scenarios {
  with_tool(() => {
    rows = "A,0,yes,1, A2B,-1,no,2,1 B,0,no,,1"
    expect limits_for(rows, 1, "A=bal B=33.44") == ["B 33.4% to 100.0%"]
    expect limits_for(rows, 1, "A=bal B=33.34") == ["B 33.4% to 100.0%"]
    expect limits_for(rows, 1, "A=2 B=1") == ["B 33.4% to 100.0%"]
    expect limits_for("A2B,-1,no,2,1 B,0,no,,1", 1, "A=2 B=1") == ["B 33.4% to 100.0%"]

    // A2B is exactly 60% B by weight with the first masses, and just above that with the second.
    by_weight = "A=bal B=60.4 --by-weight m.csv"
    write_file("m.csv", "element,mass\nA,1\nB,3")
    expect limits_for(rows, 0, by_weight) == ["B 60% to 100%"]
    write_file("m.csv", "element,mass\nA,1\nB,3.000000001")
    expect limits_for(rows, 0, by_weight) == ["B 61% to 100%"]
  })
}

test "a narrow range at the start keeps its line if it's free below" with scenarios {
  with_tool(() => {
    expect limits_for("A,0,no,1, A2B,-1,no,2,1 B,0,yes,,1", 0, "A=2 B=1") == ["B 33% only"]
    expect limits_for("A,0,no,1, P,-1,no,664,336 B,0,yes,,1", 0, "A=2 B=1") == ["B 33% only"]
  })
}

test "a limit isn't rounded across a narrow brittle range to a share that's free" with scenarios {
  with_tool(() => {
    rows = "A,0,no,1, P,-1,no,499,501 X,-1.0001,yes,498,502 Q,-1,no,497,503 B,0,no,,1"
    expect limits_for(rows, 1) == ["B 0.0% to 50.1%", "B 50.3% to 100.0%"]
    expect limits_for(rows, 0) == ["B 0% to 50%", "B 51% to 100%"]
    expect limits_for(rows, 0, "A=bal B=50.4") == ["B 51% to 100%"]
  })
}

test "the one share that can be made has no limits if no decimal is exact" with scenarios {
  with_tool(() => {
    write_file("t.csv", "phase,energy_per_formula,brittle,A,B\nA2B,-3,no,2,1\n")
    expect run_command("t.csv A=1 --add B --decimals 6") == printed(
      """
        Alloy: A 100%, B 0%. All proportions are by atoms.

        No mixture of the table's phases has this composition.

        Adding B, while the other elements keep their ratio:
          At B 0%: start
              no mixture has this composition
          Then
              no mixture has this composition
          At B 1/3 (~33.33%): A2B appears, A2B vanishes
              A2B 100%
          Then
              no mixture has this composition
          At B 100%: end
              no mixture has this composition

        Free of brittle phases:
          B = 1/3 (~33.33%) exactly

        Free of brittle phases, to 6 decimals:
          nowhere
        """,
      1,
    )
  })
}

test "a limit below the start doesn't move the start of the addition" with scenarios {
  with_tool(() => {
    write_file("t.csv", "phase,energy_per_atom,brittle,A,B\nA,0,yes,1,\nA2B,-1,no,2,1\nB,0,no,,1\n")
    write_file("m.csv", "element,mass\nA,1\nB,3\n")
    expect run_command("t.csv A=bal B=60.4 --add B --by-weight m.csv --decimals 0") == printed("""
      Alloy: A 39.6%, B 60.4%. All proportions are by weight.
      By atoms: A 297/448 (~66.29%), B 151/448 (~33.71%).

      Lowest energy: -891/896 (~-0.9944) per atom
        A2B 99% + B 1%

      Adding B, while the other elements keep their ratio:
        At B 60.4%: start
            A2B 99% + B 1%
        Then
            A2B + B
        At B 100%: A2B vanishes, end
            B 100%

      Free of brittle phases:
        60.4% <= B <= 100%

      Free of brittle phases, to 0 decimals:
        B 60% to 100%
      """)
  })
}

test "limits go inward from an uncertain range and one that can't be made" with scenarios {
  with_tool(() => {
    write_file(
      "t.csv",
      """
        phase,energy_per_atom,brittle,A,B
        A,0,yes,1,
        a,0,no,1,
        A2B,-1,no,2,1
        AB2,-1,no,1,2
        """,
    )
    expect run_command("t.csv A=1 --add B --decimals 2") == printed("""
      Alloy: A 100%, B 0%. All proportions are by atoms.

      Lowest energy: 0 per atom
      2 mixtures tie exactly, as does any blend of them:
        A [brittle] 100%
        a 100%

      Adding B, while the other elements keep their ratio:
        At B 0%: start, A2B appears
            A [brittle] 100%
         or a 100%
        Then
            A [brittle] + A2B
         or a + A2B
        At B 1/3 (~33.33%): A [brittle] vanishes, a vanishes, AB2 appears
            A2B 100%
        Then
            A2B + AB2
        At B 2/3 (~66.67%): A2B vanishes, AB2 vanishes
            AB2 100%
        Then
            no mixture has this composition
        At B 100%: end
            no mixture has this composition

      Free of brittle phases:
        1/3 (~33.33%) <= B <= 2/3 (~66.67%)
      Uncertain, since a brittle mixture ties with one that isn't:
        0% <= B < 1/3 (~33.33%)

      Free of brittle phases, to 2 decimals:
        B 33.34% to 66.66%
      """)
  })
}
