// Tests the shortcuts. That the search finds just the right ties is tested in equilibrium.tests.
import random
import ./equilibrium { settled_sets }
import ./model { lowest_sets }
import ./samples { phase_of, pure_counts }

test "an alloy at the corner of many level phases settles quickly" {
  set_time_limit(30s)
  var phases =
    List.filled_by(512, at => phase_of("P{at}", [1, 1 + at / 64, 1 + at / 8 % 8, 1 + at % 8], 0))
  phases.push(phase_of("corner", [97, 1, 1, 1], 0))
  expect settled_sets(phases, [97, 1, 1, 1]) == "[[512]]"
}

test "level phases that can't be in the mixture don't slow the search" (seed: u64) {
  set_time_limit(120s)
  var rng = random.new(seed)
  (element, energy) = (rng.below(4), rng.between(-3, 3))
  var compositions = List.filled_by(200, _ => {
    List.filled_by(4, at => if at == element { rng.between(1, 29) } else { rng.between(10, 30) })
  })

  // The alloy is at a corner, on an edge or on a face. Half of its atoms are of the one element,
  // and only the phases that it's made from have that much.
  var alloy = List.filled(4, 0), expected = List<Int>(), place = -1
  for step in 1..=rng.between(1, 3) {
    var counts = List.filled(4, 1)
    counts[element] = 6
    counts[(element + step) % 4] = 4
    place = rng.between(place + 1, compositions.size)
    compositions.insert(place, counts)
    expected.push(place)
    for at, count in counts { alloy[at] += count }
  }

  phases = compositions.map(counts => phase_of("P", counts, energy * counts.sum()))
  expect settled_sets(phases, alloy) == "[{expected}]"
}

test "the usable phases are just those that some mixture has" (seed: u64) {
  set_time_limit(120s)
  var rng = random.new(seed)
  phases = List.filled_by(rng.between(12, 15), _ => {
    var counts = List.filled_by(4, _ => rng.below(2) * rng.below(3))
    counts[rng.below(4)] += 1
    phase_of("P", counts, 0)
  })

  // The alloy is made from two of them, so it's often on an edge or a face of them all.
  alloy = List.filled_by(4, at => phases[0].atoms[at].add(phases[1].atoms[at]))
  used = Set.of(lowest_sets(phases, alloy).flat_map(set => set))
  kept = usable(List<Size>.filled_by(phases.size, at => at), phases, alloy)
  expect Set.of(kept.map(at => Int(at))).has_all(used)
  expect kept.size == used.size or not has_many_sets(4, kept)
}

// A unit of a corner has one atom of its own element, and `impurities` more of every element.
fn atoms_in_corners(units: [Int], impurities: Int) -> List<Int> {
  units.map(count => count + impurities * units.sum())
}

test "a short list of ties is found quickly, in whatever order the rows are" (seed: u64) {
  set_time_limit(60s)
  var rng = random.new(seed)

  // Each row is so many units of four corner phases, which may be pure elements or compounds. The
  // corners are scattered, or else last.
  var rows = List.filled_by(140, _ => List.filled_by(4, _ => rng.between(1, 9)))
  var corners = List<Int>(), place = -1
  are_last = rng.chance(0.5)
  for corner in 0..4 {
    place = if are_last { rows.size } else { rng.between(place + 1, rows.size) }
    rows.insert(place, pure_counts(corner, 4))
    corners.push(place)
  }

  (impurities, energy) = (rng.below(3), rng.between(-3, 3))
  phases = rows.map(units => {
    counts = atoms_in_corners(units, impurities)
    phase_of("P", counts, energy * counts.sum())
  })

  // The alloy has just a trace of one corner, so it takes the other three and any one more phase.
  scarce = rng.below(4)
  alloy = atoms_in_corners(List.filled_by(4, at => if at == scarce { 1 } else { 97 }), impurities)
  needed = corners.filter(at => at != corners[scarce])
  var expected = List<List<Int>>()
  for at in 0..phases.size {
    if not needed.has(at) { expected.push((needed + [at]).sorted()) }
  }

  expect settled_sets(phases, alloy) == "{expected.sorted()}"
}
