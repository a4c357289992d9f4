// What --by-weight and --melt print.
import server/scenarios { run_command, write_file }
import ../main { printed, section, with_tool }

test "by weight, the springs' alloy is brittle above 9.81% Ti, and not 11.76%" with scenarios {
  with_tool(() => {
    expect run_command("springs Fe=bal Ni=40 --add Ti --by-weight masses --melt 250") == printed("""
      Alloy: Fe 60%, Ni 40%, Ti 0%. All proportions are by weight.
      By atoms: Fe 58693/95923 (~61.19%), Ni 37230/95923 (~38.81%), Ti 0%.
      Left out: 3 phases with Cr.

      Lowest energy: -26061/479615 (~-0.05434) per atom
        Fe 64389/293465 (~21.94%) + FeNi 229076/293465 (~78.06%)

      Adding Ti, while the other elements keep their ratio:
        At Ti 0%: start, Ni3Ti appears
            Fe 64389/293465 (~21.94%) + FeNi 229076/293465 (~78.06%)
        Then
            Fe + FeNi + Ni3Ti
        At Ti 95734/976129 (~9.808%): FeNi vanishes, Fe2Ti [brittle] appears
            Fe 528237/976129 (~54.12%) + Ni3Ti 447892/976129 (~45.88%)
        Then
            Fe + Ni3Ti + Fe2Ti [brittle]
        At Ti 3997516771/14923218721 (~26.79%): Fe vanishes, NiTi appears
            Ni3Ti 5558339720/14923218721 (~37.25%) + Fe2Ti [brittle] 9364879001/14923218721 (~62.75%)
        Then
            Ni3Ti + NiTi + Fe2Ti [brittle]
        At Ti 6373634651/17299336601 (~36.84%): Ni3Ti vanishes, Ti appears
            NiTi 7934457600/17299336601 (~45.87%) + Fe2Ti [brittle] 9364879001/17299336601 (~54.13%)
        Then
            Ti + NiTi + Fe2Ti [brittle]
        At Ti 100%: NiTi vanishes, Fe2Ti [brittle] vanishes, end
            Ti 100%

      Free of brittle phases:
        0% <= Ti <= 95734/976129 (~9.808%)
        Ti = 100% exactly

      To weigh out, for a melt of 250:
        Fe 150, Ni 100, Ti 0
        To reach Ti 95734/976129 (~9.808%), add 4786700/176079 (~27.18)
        To reach Ti 3997516771/14923218721 (~26.79%), add 19987583855/218514039 (~91.47)
        To reach Ti 6373634651/17299336601 (~36.84%), add 31868173255/218514039 (~145.84)
      """)
  })
}

test "ties, verdicts and uncertain ranges are by weight too" with scenarios {
  with_tool(() => {
    write_file(
      "t.csv",
      """
        phase,energy_per_formula,brittle,A,B,C
        A,0,no,1,,
        B,0,no,,1,
        A3B,-2,no,3,1,
        AB,-1,yes,1,1,
        AB3,-2,no,1,3,
        A2B,-0.9,no,2,1,
        AC,-5,yes,1,,1
        """,
    )
    write_file("m.csv", "Mass, name, Element\n\n10, light, A\n30, heavy, B\n7/2, unused, Xx\n")
    expect run_command("t.csv A=9 B=1 --add B --stability --by-weight m.csv --melt 50")
      == printed("""
        Alloy: A 90%, B 10%. All proportions are by weight.
        By atoms: A 27/28 (~96.43%), B 1/28 (~3.571%).
        Left out: 1 phase with C.

        Lowest energy: -1/14 (~-0.07143) per atom
          A 80% + A3B 20%

        Adding B, while the other elements keep their ratio:
          At B 10%: start
              A 80% + A3B 20%
          Then
              A + A3B
          At B 50%: A vanishes, AB [brittle] appears, AB3 appears
              A3B 100%
          Then
              A3B + AB [brittle]
           or A3B + AB3
          At B 75%: the tied mixtures change
              A3B 37.5% + AB3 62.5%
           or AB [brittle] 100%
          Then
              A3B + AB3
           or AB [brittle] + AB3
          At B 90%: A3B vanishes, AB [brittle] vanishes, B appears
              AB3 100%
          Then
              B + AB3
          At B 100%: AB3 vanishes, end
              B 100%

        Free of brittle phases:
          10% <= B <= 50%
          90% <= B <= 100%
        Uncertain, since a brittle mixture ties with one that isn't:
          50% < B < 90%

        Each phase, at its own composition:
          A: stable
          B: stable
          A3B: stable
          AB [brittle]: stable, but ties exactly with
              A3B 37.5% + AB3 62.5%
          AB3: stable
          A2B: unstable, 0.2 per atom above
              A3B 60% + AB [brittle] 40%
           or A3B 75% + AB3 25%

        To weigh out, for a melt of 50:
          A 45, B 5
          To reach B 50%, add 40
          To reach B 75%, add 130
          To reach B 90%, add 400
        """)
  })
}

test "an addition by weight can start from an alloy that no mixture makes" with scenarios {
  with_tool(() => {
    write_file(
      "t.csv",
      "phase,energy_per_atom,brittle,A,B\nAB,-1,no,1,1\nAB3,-0.75,no,1,3\nB,0,yes,,1\n",
    )
    write_file("m.csv", "element,mass\nA,60\nB,20\n")
    expect run_command("t.csv A=1 --add B --by-weight m.csv --melt 1e1") == printed(
      """
        Alloy: A 100%, B 0%. All proportions are by weight.
        By atoms: A 100%, B 0%.

        No mixture of the table's phases has this composition.

        Adding B, while the other elements keep their ratio:
          At B 0%: start
              no mixture has this composition
          Then
              no mixture has this composition
          At B 25%: AB appears, AB3 appears
              AB 100%
          Then
              AB + AB3
          At B 50%: AB vanishes, B [brittle] appears
              AB3 100%
          Then
              AB3 + B [brittle]
          At B 100%: AB3 vanishes, end
              B [brittle] 100%

        Free of brittle phases:
          25% <= B <= 50%

        To weigh out, for a melt of 10:
          A 10, B 0
          To reach B 25%, add 10/3 (~3.333)
          To reach B 50%, add 10
        """,
      1,
    )
  })
}

test "a melt with no addition has just the elements' weights, even those at 0" with scenarios {
  with_tool(() => {
    expect section("springs Ni=30 Cr=0 Fe=bal --melt 10/3 --by-weight masses", :melt) == """
      To weigh out, for a melt of 10/3 (~3.333):
        Ni 1, Cr 0, Fe 7/3 (~2.333)
      """
  })
}

test "a fifth element has its limits and its weight to add" with scenarios {
  with_tool(() => {
    write_file(
      "t.csv",
      """
        phase,energy_per_atom,brittle,A,B,C,D,E
        A,0,no,1,,,,
        B,0,no,,1,,,
        C,0,no,,,1,,
        D,0,no,,,,1,
        E,0,yes,,,,,1
        AE,-1,no,1,,,,1
        """,
    )
    write_file("m.csv", "element,mass\nA,1\nB,2\nC,3\nD,4\nE,2\n")
    arguments = "t.csv A=10 B=20 C=bal D=40 --add E --by-weight m.csv --melt 20 --decimals 1"
    expect run_command(arguments) == printed("""
        Alloy: A 10%, B 20%, C 30%, D 40%, E 0%. All proportions are by weight.
        By atoms: A 25%, B 25%, C 25%, D 25%, E 0%.

        Lowest energy: 0 per atom
          A 10% + B 20% + C 30% + D 40%

        Adding E, while the other elements keep their ratio:
          At E 0%: start, AE appears
              A 10% + B 20% + C 30% + D 40%
          Then
              A + B + C + D + AE
          At E 1/6 (~16.67%): A vanishes, E [brittle] appears
              B 1/6 (~16.67%) + C 25% + D 1/3 (~33.33%) + AE 25%
          Then
              B + C + D + E [brittle] + AE
          At E 100%: B vanishes, C vanishes, D vanishes, AE vanishes, end
              E [brittle] 100%

        Free of brittle phases:
          0% <= E <= 1/6 (~16.67%)

        Free of brittle phases, to 1 decimal:
          E 0.0% to 16.6%
          Only while A : B : C : D is 1 : 2 : 3 : 4 by weight.

        To weigh out, for a melt of 20:
          A 2, B 4, C 6, D 8, E 0
          To reach E 1/6 (~16.67%), add 4
        """)
  })
}
