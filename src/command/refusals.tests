// The arguments and files that the command refuses, and the near misses that it accepts.
import random
import server/scenarios { CommandResult, run_command, write_file }
import ../drawn { Question }
import ../equilibrium { settle }
import ../main { printed, springs_table, with_tool }

const stray_names: List<Text> = [
  "hardness", "Density", "HV", "fe", "NI", "Fe2", "CaO", "Uue", "F e", "x", "7", "Å", "energy",
]

fn refused(message: Str) -> CommandResult {
  CommandResult { exit_code: 2, stderr: "settle: {message}\n" }
}

fn refused_column(name: Str, line: Int = 1) -> CommandResult {
  refused(
    "t.csv, line {line}: the column {name} isn't an element, "
      + "whose name is one capital from A to Z and then at most one small letter from a to z"
  )
}

fn refused_comment(name: Str, line: Int) -> CommandResult {
  refused(
    "t.csv, line {line}: {name} begins with #, but a table has no comments: "
      + "delete the row or rename it"
  )
}

test "refuses a bad table or alloy" with scenarios {
  with_tool(() => {
    expect run_command("x A=1") == refused("\"x\": no such file or folder")
    expect run_command("bad A=1") == refused("bad, line 5: there's already a phase called B")
    expect run_command("tied a=1") == refused("the table has no element a, only A, B")
    expect run_command("tied A=1 A=2") == refused("A is given twice")
    expect run_command("tied A=0") == refused("an alloy has 1 to 4 elements, but this has 0")
    expect run_command("plain A=1 B=1 C=1 D=1 E=1")
      == refused("an alloy has 1 to 4 elements, but this has 5")
    expect run_command("tied A=1 --add C") == refused("the table has no element C, only A, B")
    expect run_command("tied A=1 B=0 --add A") == refused("the alloy is already pure A")
    for word in ["A", "A=", "A=-1", "A=1/0", "bal", "A=BAL", "A=balance"] {
      expect run_command("tied {word}")
        == refused("expected an element and an amount of 0 or more, such as Fe=60, but got {word}")
    }

    expect run_command("tied").exit_code == 2
    expect run_command("--help").stdout.contains("usage")
  })
}

test "refuses two balances, or one beside more than 100" with scenarios {
  with_tool(() => {
    expect run_command("springs Fe=bal Ni=80 Cr=20.5")
      == refused("the amounts beside the balance are over 100: they make 100.5")
    expect run_command("springs Ni=100 Cr=1e-30 Fe=bal")
      == refused("the amounts beside the balance are over 100: they make 100.{"0".repeat(29)}1")
    expect run_command("springs Fe=bal Ni=40 Cr=bal")
      == refused("Fe and Cr can't both be the balance")
  })
}

test "refuses a melt that isn't by weight, or isn't above 0" with scenarios {
  with_tool(() => {
    expect run_command("springs Fe=60 Ni=40 --melt 250") == refused("--melt needs --by-weight")
    for weight in ["0", "-5", "250g", "1/0", "bal"] {
      expect run_command("springs Fe=1 --melt {weight}") == refused("--melt needs --by-weight")
      expect run_command("springs Fe=1 --by-weight masses --melt {weight}")
        == refused("--melt needs a number above 0, but got {weight}")
    }
  })
}

test "refuses decimals with no addition, or that aren't one digit from 0 to 6" with scenarios {
  with_tool(() => {
    expect run_command("plain A=1 B=1 --decimals 2") == refused("--decimals needs --add")
    for word in ["7", "10", "-1", "-0", "02", "+2", "2.0", "x", "٢"] {
      expect run_command("plain A=1 --decimals {word}") == refused("--decimals needs --add")
      expect run_command("plain A=1 --add B --decimals {word}")
        == refused("--decimals needs one digit from 0 to 6, but got {word}")
    }

    for option in ["--decimals", "--decimals=", "--decimals 1 --decimals 2"] {
      ended = run_command("plain A=1 --add B {option}")
      expect ended.exit_code == 2 and ended.stdout == "" and ended.stderr.contains("--decimals")
    }
  })
}

test "just the elements that are named or added need a mass" with scenarios {
  with_tool(() => {
    write_file("m.csv", "element,mass\nFe,55.845\nNi,58.693\n")
    expect run_command("springs Fe=60 Ni=40 --stability --by-weight m.csv").exit_code == 0
    for (arguments, first) in [
      ("Fe=60 Ni=40 --add Ti", "Ti"),
      ("Fe=60 Ti=0 Cr=1", "Ti"),
      ("--add Ti Fe=100 Cr=bal", "Cr"),
    ] {
      expect run_command("springs {arguments} --by-weight m.csv")
        == refused("there's no mass for {first}")
    }
  })
}

test "bad masses are refused by their own file's name, even for a row that isn't used"
    with scenarios {
  with_tool(() => {
    write_file("m.csv", "element,mass\nFe,55.845\nNi,58.693\nW,0\n")
    expect run_command("springs Fe=60 Ni=40 --by-weight m.csv")
      == refused("m.csv, line 4: the mass of W has to be a number above 0")
    expect run_command("springs Fe=1 --by-weight x") == refused("\"x\": no such file or folder")
    expect run_command("bad A=1 --by-weight masses")
      == refused("bad, line 5: there's already a phase called B")
  })
}

test "a hardness column is refused, and doesn't hide the brittle phases" with scenarios {
  with_tool(() => {
    write_file(
      "t.csv",
      """
        phase,energy_per_atom,brittle,Fe,Ni,Cr,Ti,hardness
        Fe,0,no,1,,,,
        Ni,0,no,,1,,,
        Cr,0,no,,,1,,
        Ti,0,no,,,,1,
        FeNi,-0.07,no,1,1,,,
        FeNi3,-0.09,no,1,3,,,
        Fe3Ni,-0.02,no,3,1,,,
        sigma,0.01,yes,1,,1,,900
        Ni3Ti,-0.5,no,,3,,1,
        NiTi,-0.4,no,,1,,1,
        Fe2Ti,-0.29,yes,2,,,1,900
        Cr2Ti,-0.1,yes,,,2,1,900
        """,
    )
    expect run_command("t.csv Fe=60 Ni=40 --add Ti") == refused_column("hardness")
  })
}

test "a stray column is refused even if it's blank, or the alloy names it" with scenarios {
  with_tool(() => {
    write_file("t.csv", "phase,energy_per_atom,brittle,Fe,HV,Ni\nFe,0,no,1,,\nNi,0,no,,,1\n")
    expect run_command("t.csv Fe=1 Ni=1") == refused_column("HV")
    write_file(
      "t.csv",
      "phase,Density,energy_per_atom,brittle,Fe,Ni\nFe,7.87,0,no,1,\nNi,8.91,0,no,,1\n",
    )
    expect run_command("t.csv Fe=1 Ni=1 --stability") == refused_column("Density")
    write_file("t.csv", "phase,energy_per_atom,brittle,Fe2,Ni\niron,0,no,1,\nnickel,0,no,,1\n")
    expect run_command("t.csv Fe2=1 Ni=1") == refused_column("Fe2")
  })
}

test "the first stray column is named, wherever it is and whatever the rows hold" (seed: u64)
    with scenarios {
  var rng = random.new(seed)
  var names: List<Text> = ["phase", "energy_per_atom", "brittle", "Fe", "Ni"]
  for _ in 0..rng.between(1, 3) { names.push(stray_names[rng.below(stray_names.size)]) }
  rng.shuffle(edit names)
  first = names.first_where(name => stray_names.has(name)) else panic("one was added")
  blank_lines = rng.below(3)
  header = "\n".repeat(blank_lines) + names.join(if rng.chance(0.5) { "," } else { " , " })
  with_tool(() => {
    for row in ["", "short", "\"unclosed", names.join(",")] {
      write_file("t.csv", "{header}\n{row}")
      expect run_command("t.csv Fe=1 --add Ni") == refused_column(first, blank_lines + 1)
    }
  })
}

test "a symbol needn't be a real element's, and may have spaces around it" with scenarios {
  with_tool(() => {
    write_file(
      "t.csv",
      """
        Phase,Energy_per_atom,Brittle, A , Xx ,T
        A,0,no,1,,
        Xx,0,no,,1,
        AXx,-0.1,yes,1,1,
        AT,-1,no,1,,1
        """,
    )
    expect run_command("t.csv A=3 Xx=1") == printed("""
      Alloy: A 75%, Xx 25%. All proportions are by atoms.
      Left out: 1 phase with T.

      Lowest energy: -0.05 per atom
        A 50% + AXx [brittle] 50%
      """)
  })
}

test "a row that's commented out is refused, and doesn't give a free range" with scenarios {
  with_tool(() => {
    write_file("t.csv", springs_table.replace("Ni3Ti", "#Ni3Ti"))
    expect run_command("t.csv Fe=60 Ni=40 --add Ti --decimals 2") == refused_comment("#Ni3Ti", 10)
  })
}

test "a name that begins with # is refused in any column, even if it's left out" with scenarios {
  with_tool(() => {
    write_file(
      "t.csv",
      "A,B,C,phase,energy_per_atom,brittle\n1,,,A,0,no\n,1,,B,0,no\n1,,1,  # AC,-0.1,yes\n",
    )
    expect run_command("t.csv A=1 B=1") == refused_comment("# AC", 4)
  })
}

test "a # later in a name is fine" with scenarios {
  with_tool(() => {
    write_file(
      "t.csv",
      "phase,energy_per_atom,brittle,A,B\nfcc#1,0,no,1,\nfcc#2,0,no,,1\nAB #,-0.2,no,1,1\n",
    )
    expect run_command("t.csv A=3 B=1") == printed("""
      Alloy: A 75%, B 25%. All proportions are by atoms.

      Lowest energy: -0.1 per atom
        fcc#1 50% + AB # 50%
      """)
  })
}

test "a row that's commented out is refused, whichever column comes first" (seed: u64)
    with scenarios {
  var rng = random.new(seed)
  question = Question.drawn(seed)
  var lines: List<Text> = question.table_text(seed).lines().map(line => "{line}")
  at = rng.between(1, lines.size - 1)
  lines[at].insert(0, ["#", "# ", "  #", "\t##", "\u{a0}#"][rng.below(5)])

  // A later row may be bad too, but the first is reported.
  lines.push(["", "short", "\"unclosed", lines[at]][rng.below(4)])
  with_tool(() => {
    write_file("t.csv", lines.join("\n"))
    ended = run_command("t.csv {question.arguments(seed)}")
    expect ended.exit_code == 2 and ended.stdout == ""
    expect ended.stderr.starts_with("settle: t.csv, line {at + 1}: ")
  })
}

test "a bad row is reported before a later unclosed quote" with scenarios {
  with_tool(() => {
    write_file(
      "t.csv",
      """
        phase,energy_per_atom,brittle,A,B
        A,0,no,1,
        B,0,maybe,,1
        "AB,-1,no,1,1
        """,
    )
    expect run_command("t.csv A=1 B=1")
      == refused("t.csv, line 3: brittle has to be yes, no or blank")
  })
}

test "bad decimals are reported before a bad table or amount" with scenarios {
  with_tool(() => {
    write_file("t.csv", "phase,energy_per_atom,brittle,A,B\nA,0,no,1,\nA,0,no,,1\n")
    expect run_command("t.csv A=-1 --add B --decimals 02")
      == refused("--decimals needs one digit from 0 to 6, but got 02")
  })
}

test "mending each complaint brings the next, from the options to the alloy" with scenarios {
  with_tool(() => {
    write_file("m.csv", "element,mass\nA,1")
    for (arguments, complaint) in [
      ("bad A=-1 --by-weight x --decimals 7 --melt 0", "--melt needs a number above 0, but got 0"),
      ("bad A=-1 --by-weight x --decimals 7", "--decimals needs --add"),
      ("bad A=-1 --add C --by-weight x", "bad, line 5: there's already a phase called B"),
      ("tied A=0 --add C --by-weight x", "\"x\": no such file or folder"),
      ("tied A=0 --add C --by-weight masses", "an alloy has 1 to 4 elements, but this has 0"),
      ("tied A=1 --add C --by-weight masses", "the table has no element C, only A, B"),
      ("tied A=1 --add A --by-weight masses", "there's no mass for A"),
      ("tied A=1 --add A --by-weight m.csv", "the alloy is already pure A"),
    ] {
      expect run_command(arguments) == refused(complaint)
    }
  })
}
