// Runs the real main on a simulated machine, for the tests here and those in command/.
import server/scenarios { CommandResult, run_command, start_command, write_file }
import ./drawn { Question }
import ./report_reader { Section, section_in }

const plain_table = """
  phase,energy_per_atom,brittle,A,B,C,D,E
  A,0,no,1,,,,
  B,0,no,,1,,,
  A3B,-0.3,no,3,1,,,
  AB,-0.4,yes,1,1,,,
  AB2,-0.1,no,1,2,,,
  AC,-1,no,1,,1,,
  """

pub const springs_table: Str = embed "../examples/springs.csv"
pub const real_masses: Str = embed "../examples/masses.csv"

const tied_table = """
  phase,energy_per_atom,brittle,A,B
  A,0,yes,1,
  AB,0,no,1,1
  B,0,no,,1
  """

// Runs the scene on a machine that has the command and these files.
pub fn with_tool(scene: fn()) {
  scenarios.run(
    main,
    autostart: false,
    files: [
      ("plain", plain_table),
      ("tied", tied_table),
      ("bad", "{tied_table}\nB,0,no,,1"),
      ("springs", springs_table),
      ("masses", real_masses),
    ],
    scene,
  )
}

// Writes the question's files, and gives the scene the arguments that ask it.
pub fn with_question(question: Question, spelling: u64, scene: fn(Str)) {
  with_tool(() => {
    write_file("drawn", question.table_text(spelling))
    if question.masses_text(spelling) is some(text) { write_file("drawn_masses", text) }
    scene("drawn {question.arguments(spelling)}")
  })
}

pub fn printed(text: Str, exit_code: u8 = 0) -> CommandResult {
  CommandResult { exit_code, stdout: "{text}\n" }
}

// Runs the command, and returns one section of its report.
pub fn section(arguments: Str, wanted: Section) -> Text {
  section_in(run_command(arguments).stdout, arguments, wanted)
}

test "the help covers weights, a balance, a melt and decimals" with scenarios {
  with_tool(() => {
    help = run_command("--help").stdout
    for words in ["--by-weight MASSES", "ELEMENT=bal", "--melt WEIGHT", "--decimals N"] {
      expect help.contains(words)
    }
  })
}

test "a reader that goes away ends the tool with 141" with scenarios {
  with_tool(() => {
    process = start_command("plain A=1")
    process.close_output()
    expect process.wait_for_exit(1m) == 141
  })
}
