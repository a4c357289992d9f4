// A slow and obvious version, which tries every set of phases. It calls none of the program's code.
import big { Integer }
import ./mixture { Mixture, Phase }

// These units of some phases have this energy, and the atoms of `batches` of an alloy, apart from
// those that are `missing`.
pub data Way {
  phases: List<Int>,
  units: List<i128>,
  energy: i128,
  batches: i128,
  missing: List<i128>,
}

pub fn Way.is_possible(self) -> Bool {
  @units.all(units => units > 0) and @missing.all(count => count == 0)
}

pub fn small(number: Integer) -> i128 {
  number.to_i128() else panic("the tests' numbers are small")
}

fn inner_product(left: [Integer], right: [Integer]) -> i128 {
  var sum: i128 = 0
  for at in 0..left.size { sum += small(left[at]) * small(right[at]) }
  sum
}

fn determinant(rows: [List<i128>], taken_columns: u8 = 0) -> i128 {
  first = rows.first() else return 1
  var sum: i128 = 0, sign: i128 = 1
  for column, entry in first {
    bit = u8(1 << column)
    if (taken_columns & bit) != 0 { continue }
    if entry != 0 {
      sum += sign * entry * determinant(rows[1..], taken_columns | bit)
    }

    sign = -sign
  }

  sum
}

// Finds the amounts that come closest to the alloy, by least squares and Cramer's rule, if they're
// unique.
pub fn closest_way(chosen: [Int], phases: [Phase], alloy: [Integer]) -> Way? {
  matrix = chosen.map(a => chosen.map(b => inner_product(phases[a].atoms, phases[b].atoms)))
  batches = determinant(matrix)
  if batches == 0 { return none }

  missing = alloy.map(count => small(count) * batches)
  var way = Way { phases: chosen, units: [], energy: 0, batches, missing }
  for at, phase in chosen {
    var replaced = copy matrix
    replaced[at] = chosen.map(each => inner_product(phases[each].atoms, alloy))
    units = determinant(replaced)
    way.units.push(units)
    way.energy += units * small(phases[phase].energy)
    for element, count in phases[phase].atoms { way.missing[element] -= units * small(count) }
  }

  way
}

// Returns every set of the phases that have no element but the alloy's, up to one for each of
// those.
pub fn sets_for(phases: [Phase], alloy: [Integer]) -> List<List<Int>> {
  element_count = alloy.count(count => not count.is_zero())
  var sets: List<List<Int>> = [[]]
  for at, phase in phases {
    if any element, count in alloy { count.is_zero() and not phase.atoms[element].is_zero() } {
      continue
    }

    sets += sets.filter(set => set.size < element_count).map(set => set + [at])
  }

  sets.sorted()
}

pub fn lowest_of(ways: [Way]) -> List<Way> {
  possible = ways.filter(way => way.is_possible())
  possible.filter(way => {
    possible.all(other => way.energy * other.batches <= other.energy * way.batches)
  })
}

pub fn lowest_ways(phases: [Phase], alloy: [Integer]) -> List<Way> {
  lowest_of(sets_for(phases, alloy).filter_map(set => closest_way(set, phases, alloy)))
}

// Returns the phases of each lowest mixture.
pub fn lowest_sets(phases: [Phase], alloy: [Integer]) -> List<List<Int>> {
  lowest_ways(phases, alloy).map(way => way.phases)
}

// Puts the program's answer in the form that `lowest_sets` has.
pub fn sets_of(mixtures: [Mixture]) -> List<List<Int>> {
  mixtures.map(mixture => mixture.parts.map(part => Int(part.phase)))
}
