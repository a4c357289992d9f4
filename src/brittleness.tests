import ./addition { Addition }
import ./samples { atoms_of, phase_of }

fn runs_when_adding(phases: [Phase]) -> Text {
  addition = Addition.of(atoms_of([1, 0]), 1) else panic("there's another element")
  stages = addition.stages(phases)
  free = free_runs(phases, stages).map(run => (run.first, run.last))
  tied = uncertain_runs(phases, stages).map(run => (run.first, run.last))
  "free {free}, tied {tied}"
}

fn with_brittle_compound(energy: Int) -> List<Phase> {
  [phase_of("A", [1, 0], 0), phase_of("B", [0, 1], 0), phase_of("AB", [1, 1], energy, true)]
}

test "a brittle compound spoils the range where it forms or ties, and no other" {
  expect runs_when_adding(with_brittle_compound(-1)) == "free [(0, 0), (4, 4)], tied []"
  expect runs_when_adding(with_brittle_compound(0)) == "free [(0, 0), (4, 4)], tied [(1, 3)]"
  expect runs_when_adding(with_brittle_compound(1)) == "free [(0, 2)], tied []"
}

test "a range that no mixture reaches isn't called free" {
  expect runs_when_adding([phase_of("AB", [1, 1], 0)]) == "free [(2, 2)], tied []"
}

test "runs are in order, and as long as they can be" (kinds: List<Brittleness>) {
  runs = runs_of(:free, kinds)
  expect runs.all(run => run.first <= run.last < kinds.size)
  for at in 1..runs.size { expect runs[at - 1].last + 1 < runs[at].first }
}
