// The command: it works out the answer to a request, and prints the report or a complaint.
import cli
import io
import system
import ./addition { Stage }
import ./brittleness
import ./equilibrium { settle }
import ./report
import ./request { BadArgument, BadFile, Options, Request }
import ./specification
import ./weighing

table Exit     | code: u8 {
  settled      | 0
  out_of_reach | 1
  bad_input    | 2
  lost_output  | 3
}

data Answer { sections: List<Text>, exit: Exit }

fn work_out(asked: Request) -> Answer {
  alloy = asked.alloy
  mixtures = settle(alloy.phases, alloy.atoms).mixtures()
  var sections: List<Text> = [
    report.heading(alloy, asked.whole_table),
    report.lowest_mixtures(alloy, mixtures),
  ]
  var stages = List<Stage>()
  if asked.addition is some(addition) {
    stages = addition.stages(alloy.phases)
    element = alloy.elements[addition.element]
    sections.push(report.stages_of_addition(alloy, addition, stages))
    ranges = brittleness.ranges(proof_only(addition), alloy.phases, stages)
    sections.push(report.free_ranges(alloy.measure.ranges(addition, ranges), element))
    if asked.decimals is some(places) {
      limits = specification.limits(alloy, addition, ranges, places)
      sections.push(report.free_limits(alloy, addition, limits, places))
    }
  }

  if asked.wants_verdicts { sections.push(report.verdicts(alloy)) }
  if asked.melt is some(weight) {
    sections.push(
      report.to_weigh_out(weighing.plan(weight, alloy, asked.addition, stages), alloy.elements)
    )
  }

  Answer { sections, exit: if mixtures.is_empty() { :out_of_reach } else { :settled } }
}

fn complain(exit: Exit, message: Str) -> u8 {
  io.report(exit.code, "settle: {system.unquoted_line(message)}")
}

fn main() -> u8 {
  options = cli.read<Options>("settle", reject_repeats: true) catch e { return cli.report(e) }
  asked = Request.of(options) catch e {
    return complain(:bad_input, match e {
      io.Error(error) => "{error}"
      BadFile(bad) => "{bad.name}, line {bad.reason.line}: {bad.reason.problem}"
      BadArgument(bad) => bad.problem
    })
  }

  answer = work_out(asked)
  io.with_stdout(add => add(answer.sections.join("\n\n") + "\n")) catch e {
    return complain(:lost_output, "the output is incomplete: {e}")
  }

  answer.exit.code
}
