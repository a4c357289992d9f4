// Compares whole reports on drawn questions with the slow model's.
import server/scenarios { run_command }
import ../drawn { Question, element_names }
import ../main { printed, with_question }
import ../model_report { expected_report }
import ../specification { Decimals }

pub fn expect_model_report(question: Question, spelling: u64, with_stability: Bool) {
  expected = expected_report(question, with_stability)
  option = if with_stability { " --stability" } else { "" }
  with_question(question, spelling, asked => {
    expect run_command("{asked}{option}") == printed(expected.text, expected.exit_code)
  })
}

test "prints the model's mixtures and verdicts" (seed: u64, spelling: u64) with scenarios {
  set_time_limit(120s)
  expect_model_report(Question { ..Question.drawn(seed), added: none }, spelling, true)
}

test "prints the model's points and ranges" (seed: u64, spelling: u64) with scenarios {
  set_time_limit(120s)
  expect_model_report(Question.drawn(seed), spelling, false)
}

test "prints the model's points and ranges through a compound" (seed: u64) with scenarios {
  set_time_limit(120s)
  expect_model_report(Question.drawn(seed).aimed_at_compound(seed), seed, false)
}

test "prints the model's mixtures and verdicts by weight" (seed: u64, spelling: u64)
    with scenarios {
  set_time_limit(120s)
  question = Question.drawn(seed).by_weight(spelling)
  expect_model_report(Question { ..question, added: none }, spelling, true)
}

test "prints the model's points, ranges and additions by weight" (seed: u64, spelling: u64)
    with scenarios {
  set_time_limit(120s)
  expect_model_report(Question.drawn(seed).by_weight(spelling), spelling, false)
}

test "prints the model's limits, by atoms and by weight" (seed: u64, decimals: Decimals)
    with scenarios {
  set_time_limit(120s)
  question = Question { ..Question.drawn(seed), decimals }
  expect_model_report(question, seed, false)
  expect_model_report(question.by_weight(seed), seed, false)
}

test "the drawn questions reach every kind of line, with --add and --stability" with scenarios {
  set_time_limit(120s)
  var reports = ""
  for seed in u64(0)..40 {
    question = Question.drawn(seed)
    expect_model_report(question, seed, true)
    expect_model_report(question.by_weight(seed), seed, true)
    reports += expected_report(question, true).text
  }

  for name in element_names { reports = reports.replace(name, "X") }
  for words in [
    "Left out", "No mixture of", "tie exactly", "unstable", "but ties", "[brittle] appears",
    "[brittle] vanishes", "mixtures change", "no mixture has", "nowhere", "Uncertain", ") exactly",
    " < X <= ", " <= X < ", " < X < ", " <= X <= ",
  ] {
    expect reports.contains(words)
  }
}
