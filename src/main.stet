// The command: it works out the answer to a request, and prints the report or a complaint.
import cli
import io
import system
import ./addition { Course }
import ./alloy { Alloy }
import ./brittleness
import ./equilibrium { settle }
import ./report
import ./request { BadArgument, BadFile, Options, Request }
import ./specification { Decimals }
import ./weighing

table Exit     | code: u8 {
  settled      | 0
  out_of_reach | 1
  bad_input    | 2
  lost_output  | 3
}

data Answer { sections: List<Text>, exit: Exit }

fn work_out(asked: Request) -> Answer {
  alloy = asked.alloy
  mixtures = settle(alloy.phases, alloy.atoms).mixtures()
  var sections: List<Text> = [
    report.heading(alloy, asked.whole_table),
    report.lowest_mixtures(alloy, mixtures),
  ]

  course = asked.addition?.follow(alloy.phases)
  if course is some(followed) {
    sections.append(addition_sections(alloy, followed, asked.decimals))
  }

  if asked.wants_verdicts { sections.push(report.verdicts(alloy)) }
  if asked.melt is some(melt) {
    sections.push(report.to_weigh_out(weighing.plan(melt, alloy.atoms, course), alloy.elements))
  }

  Answer { sections, exit: if mixtures.is_empty() { :out_of_reach } else { :settled } }
}

fn addition_sections(alloy: Alloy, course: Course, decimals: Decimals?) -> List<Text> {
  proved require course.addition.is_traced_by(course.stages, alloy.phases)

  addition = course.addition
  ranges = brittleness.ranges(proof_only(addition), alloy.phases, course.stages)
  var sections: List<Text> = [
    report.stages_of_addition(alloy, course),
    report.free_ranges(alloy.measure.ranges(addition, ranges), alloy.elements[addition.element]),
  ]

  if decimals is some(places) {
    limits = specification.limits(alloy, addition, ranges, places)
    sections.push(report.free_limits(alloy, addition, limits, places))
  }

  sections
}

fn complain(exit: Exit, message: Str) -> u8 {
  io.report(exit.code, "settle: {system.unquoted_line(message)}")
}

fn main() -> u8 {
  options = cli.read<Options>("settle", reject_repeats: true) catch e { return cli.report(e) }
  asked = Request.of(options) catch e {
    return complain(:bad_input, match e {
      io.Error(error) => "{error}"
      BadFile(bad) => "{bad.name}, line {bad.reason.line}: {bad.reason.problem}"
      BadArgument(bad) => bad.problem
    })
  }

  answer = work_out(asked)
  io.with_stdout(add => add(answer.sections.join("\n\n") + "\n")) catch e {
    return complain(:lost_output, "the output is incomplete: {e}")
  }

  answer.exit.code
}
