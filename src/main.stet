// The command: it reads the arguments and the table, and prints the report.
import cli
import io
import system
import ./alloy { BadAlloy }
import ./brittleness
import ./equilibrium { settle }
import ./phase_table
import ./report
import ./table_rows { BadTable }

// Finds the mixture of phases that an alloy settles into, as in: settle phases.csv Fe=60 Ni=40
data Options {
  table: cli.File,  // CSV with columns phase, energy_per_atom, brittle, and one for each element
  // the alloy, in parts by atoms: ELEMENT=NUMBER, or ELEMENT=bal for the rest of 100
  amounts: Amounts,
  add: Text?,       // follow the alloy as more and more of this element is added
  stability: Bool,  // say whether each phase is stable, and if not, what it separates into
}

type Amounts = List<Text> where it.size > 0

Options is cli.Cli {
  table as "TABLE", amounts as "AMOUNT", add as "--add ELEMENT"
}

table Exit     | code: u8 {
  settled      | 0
  out_of_reach | 1
  bad_input    | 2
  lost_output  | 3
}

data Answer { sections: List<Text>, exit: Exit }

fn work_out(options: Options) -> Answer {
  table = phase_table.parse(io.read_text(options.table.path()))
  asked = alloy.parse(table, options.amounts, options.add)
  mixtures = settle(asked.phases, asked.atoms).mixtures()
  var sections: List<Text> = [
    report.heading(asked, table),
    report.lowest_mixtures(asked.phases, mixtures),
  ]
  if asked.addition is some(addition) {
    stages = addition.stages(asked.phases)
    element = asked.elements[addition.element]
    sections.push(report.stages_of_addition(asked.phases, stages, element))
    ranges = brittleness.ranges(proof_only(addition), asked.phases, stages)
    sections.push(report.free_ranges(ranges, element))
  }

  if options.stability { sections.push(report.verdicts(asked.phases)) }
  Answer { sections, exit: if mixtures.is_empty() { :out_of_reach } else { :settled } }
}

fn complain(exit: Exit, message: Str) -> u8 {
  io.report(exit.code, "settle: {system.unquoted_line(message)}")
}

fn main() -> u8 {
  options = cli.read<Options>("settle", reject_repeats: true) catch e { return cli.report(e) }
  answer = work_out(options) catch e {
    return complain(:bad_input, match e {
      io.Error(error) => "{error}"
      BadTable(bad) => "{options.table.text()}, line {bad.line}: {bad.problem}"
      BadAlloy(bad) => bad.problem
    })
  }

  io.with_stdout(add => add(answer.sections.join("\n\n") + "\n")) catch e {
    return complain(:lost_output, "the output is incomplete: {e}")
  }

  answer.exit.code
}
