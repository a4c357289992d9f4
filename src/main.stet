// The command: it reads the arguments and the table, and prints the report.
import cli
import io
import system
import ./addition { Stage }
import ./alloy { BadAlloy }
import ./brittleness
import ./equilibrium { settle }
import ./fraction { Fraction }
import ./mass_table
import ./phase_table
import ./report
import ./specification { Decimals }
import ./table_rows { BadTable }
import ./weighing

// Finds the mixture of phases that an alloy settles into, as in: settle phases.csv Fe=60 Ni=40
data Options {
  // CSV with columns phase, energy_per_atom, brittle, and one for each element
  table: cli.File,
  // the alloy, in parts by atoms or by weight: ELEMENT=NUMBER, or ELEMENT=bal for the rest of 100
  amounts: Amounts,
  // follow the alloy as more and more of this element is added
  add: Text?,
  // say whether each phase is stable, and if not, what it separates into
  stability: Bool,
  // take and give all proportions by weight, using a CSV with columns element and mass
  by_weight: cli.File?,
  // with --by-weight, say what to weigh out for this total weight of the alloy, in any unit
  melt: Text?,
  // with --add, also give the free ranges as limits for a specification, with 0 to 6 decimals
  decimals: Text?,
}

type Amounts = List<Text> where it.size > 0

Options is cli.Cli {
  table as "TABLE",
  amounts as "AMOUNT",
  add as "--add ELEMENT",
  by_weight as "--by-weight MASSES",
  melt as "--melt WEIGHT",
  decimals as "--decimals N"
}

table Exit     | code: u8 {
  settled      | 0
  out_of_reach | 1
  bad_input    | 2
  lost_output  | 3
}

data Answer { sections: List<Text>, exit: Exit }

data BadFile { name: Text, reason: BadTable }

fn read_table<T: Owned>(file: cli.File, parse: fn(Str) -> T fails BadTable) -> T {
  text = io.read_text(file.path())
  parse(text) catch reason { fail BadFile { name: file.text(), reason } }
}

fn read_melt(options: Options) -> Fraction? {
  weight = try options.melt
  if options.by_weight is none { fail BadAlloy { problem: "--melt needs --by-weight" } }
  fraction.parse_positive(weight)
    else fail BadAlloy { problem: "--melt needs a number above 0, but got {weight}" }
}

fn read_decimals(options: Options) -> Decimals? {
  digit = try options.decimals
  if options.add is none { fail BadAlloy { problem: "--decimals needs --add" } }
  specification.parse_decimals(digit)
    else fail BadAlloy { problem: "--decimals needs one digit from 0 to 6, but got {digit}" }
}

fn work_out(options: Options) -> Answer {
  melt = read_melt(options)
  decimals = read_decimals(options)
  table = read_table(options.table, phase_table.parse)
  masses = options.by_weight.map(file => read_table(file, mass_table.parse))
  asked = alloy.parse(table, options.amounts, options.add, masses)
  mixtures = settle(asked.phases, asked.atoms).mixtures()
  var sections: List<Text> = [report.heading(asked, table), report.lowest_mixtures(asked, mixtures)]
  var stages = List<Stage>()
  if asked.addition is some(addition) {
    stages = addition.stages(asked.phases)
    element = asked.elements[addition.element]
    sections.push(report.stages_of_addition(asked, addition, stages))
    ranges = brittleness.ranges(proof_only(addition), asked.phases, stages)
    sections.push(report.free_ranges(asked.measure.ranges(addition, ranges), element))
    if decimals is some(places) {
      limits = specification.limits(asked, addition, ranges, places)
      sections.push(report.free_limits(asked, addition, limits, places))
    }
  }

  if options.stability { sections.push(report.verdicts(asked)) }
  if melt is some(weight) {
    sections.push(report.to_weigh_out(weighing.plan(weight, asked, stages), asked.elements))
  }

  Answer { sections, exit: if mixtures.is_empty() { :out_of_reach } else { :settled } }
}

fn complain(exit: Exit, message: Str) -> u8 {
  io.report(exit.code, "settle: {system.unquoted_line(message)}")
}

fn main() -> u8 {
  options = cli.read<Options>("settle", reject_repeats: true) catch e { return cli.report(e) }
  answer = work_out(options) catch e {
    return complain(:bad_input, match e {
      io.Error(error) => "{error}"
      BadFile(bad) => "{bad.name}, line {bad.reason.line}: {bad.reason.problem}"
      BadAlloy(bad) => bad.problem
    })
  }

  io.with_stdout(add => add(answer.sections.join("\n\n") + "\n")) catch e {
    return complain(:lost_output, "the output is incomplete: {e}")
  }

  answer.exit.code
}
