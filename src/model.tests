// A slow and obvious version, which tries every set of phases. It calls none of the program's code.
import big { Integer }
import ./mixture { Mixture, Phase }

// Some phases that make an alloy, whose energy is then `energy / batches`.
pub data Way { phases: List<Int>, energy: i128, batches: i128 }

fn small(number: Integer) -> i128 { number.to_i128() else panic("the tests' numbers are small") }

fn inner_product(left: [Integer], right: [Integer]) -> i128 {
  var sum: i128 = 0
  for at in 0..left.size { sum += small(left[at]) * small(right[at]) }
  sum
}

fn determinant(rows: [List<i128>], taken_columns: u8 = 0) -> i128 {
  first = rows.first() else return 1
  var sum: i128 = 0, sign: i128 = 1
  for column, entry in first {
    bit = u8(1 << column)
    if (taken_columns & bit) != 0 { continue }
    sum += sign * entry * determinant(rows[1..], taken_columns | bit)
    sign = -sign
  }

  sum
}

// Finds the amounts that come closest to the alloy, by least squares and Cramer's rule, and keeps
// them if they're unique, positive and exact.
fn way_from(chosen: [Int], phases: [Phase], alloy: [Integer]) -> Way? {
  matrix = chosen.map(a => chosen.map(b => inner_product(phases[a].atoms, phases[b].atoms)))
  batches = determinant(matrix)
  if batches == 0 { return none }

  var energy: i128 = 0, missing = alloy.map(count => small(count) * batches)
  for at, phase in chosen {
    var replaced = copy matrix
    replaced[at] = chosen.map(each => inner_product(phases[each].atoms, alloy))
    units = determinant(replaced)
    if units <= 0 { return none }
    energy += units * small(phases[phase].energy)
    for element, count in phases[phase].atoms { missing[element] -= units * small(count) }
  }

  if missing.all(count => count == 0) { Way { phases: chosen, energy, batches } } else { none }
}

pub fn lowest_ways(phases: [Phase], alloy: [Integer]) -> List<Way> {
  var sets: List<List<Int>> = [[]]
  for phase in 0..phases.size {
    sets += sets.filter(set => set.size < alloy.size).map(set => set + [phase])
  }

  ways = sets.sorted().filter_map(set => way_from(set, phases, alloy))
  ways.filter(way => ways.all(other => way.energy * other.batches <= other.energy * way.batches))
}

// Returns the phases of each lowest mixture.
pub fn lowest_sets(phases: [Phase], alloy: [Integer]) -> List<List<Int>> {
  lowest_ways(phases, alloy).map(way => way.phases)
}

// Puts the program's answer in the form that `lowest_sets` has.
pub fn sets_of(mixtures: [Mixture]) -> List<List<Int>> {
  mixtures.map(mixture => mixture.parts.map(part => Int(part.phase)))
}
