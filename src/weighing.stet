// What to weigh out for a melt, and what to add to it to reach each point of an addition.
import big { Integer }
import ./addition { Course }
import ./fraction { Fraction }
import ./recipe { item, values }
import ./weight { Masses }

part proofs/weighing

// The starting alloy's whole weight, with the masses that it takes to weigh that out.
pub data Melt { weight: Fraction, masses: Masses }

// `weights` has one for each of the alloy's elements.
pub data Weighing { melt: Fraction, weights: List<Fraction>, top_ups: List<TopUp> }

// Adding this weight of the element to the starting melt gives it this share of the weight.
pub data TopUp { element: Size, share: Fraction, weight: Fraction }

// What a scale shows for each element and for an addition, if a weight of 1 shows as `unit`. With a
// fine enough scale, these are all whole numbers.
pub spec data Reading { unit: Int, weights: List<Int>, added: Int }

pub spec fn Reading.shows(self, weights: [Fraction]) -> Bool {
  @unit > 0
    and @weights.size == weights.size
    and every at, weight in weights { weight.is_ratio(@weights[at], @unit) }
}

// The weights add up to the melt, and each element has the share of them that it has of the alloy.
pub spec fn Reading.is_of(self, melt: Fraction, masses: Masses, atoms: [Integer]) -> Bool {
  melt.is_ratio(@weights.sum(), @unit)
    and every element, held in @weights { masses.is_content(held, @weights.sum(), element, atoms) }
}

pub spec fn make_melt(
  weights: [Fraction],
  melt: Fraction,
  masses: Masses,
  atoms: [Integer],
) -> Bool {
  weights.size == atoms.size and every reading: Reading {
    if reading.shows(weights) { reading.is_of(melt, masses, atoms) }
  }
}

// Once it's added to the weights, its element has exactly its share of them all.
pub spec fn TopUp.is_exact(self, weights: [Fraction]) -> Bool {
  every reading: Reading {
    if reading.shows(weights) and @weight.is_ratio(reading.added, reading.unit) {
      @share.is_ratio(
        item(reading.weights, @element) + reading.added,
        reading.weights.sum() + reading.added,
      )
    }
  }
}

// There are top-ups only if an element is added.
pub fn plan(melt: Melt, atoms: [Integer], course: Course?) -> Weighing {
  claim make_melt(result.weights, melt.weight, melt.masses, atoms)
  claim every top_up in result.top_ups { top_up.is_exact(result.weights) }

  weights = starting_weights(melt.weight, melt.masses, atoms)
  some(Course { addition, stages }) = course
    else return Weighing { melt: melt.weight, weights, top_ups: [] }

  var top_ups = List<TopUp>()
  for stage in stages[1..stages.size - 1] {
    if not stage.is_point() { continue }
    share = melt.masses.added_share(addition, stage.from)
    weight = weight_to_add(melt.weight, weights[addition.element], share)
    top_up = TopUp { element: addition.element, share, weight }
    proof top_up_is_exact(top_up, weights, melt.weight, melt.masses, atoms)
    top_ups.push(top_up)
  }

  Weighing { melt: melt.weight, weights, top_ups }
}

fn starting_weights(melt: Fraction, masses: Masses, atoms: [Integer]) -> List<Fraction> {
  require not atoms.is_empty()
  claim make_melt(result, melt, masses, atoms)

  shares = masses.shares(atoms)
  weights = shares.map(share => share.mul(melt))
  proof shares_make_melt(shares, weights, melt, masses, atoms)
  weights
}

// The melt already has `held` of the element. What's added makes the melt heavier too, so it takes
// more than the shortfall.
fn weight_to_add(melt: Fraction, held: Fraction, share: Fraction) -> Fraction {
  require held.is_below(melt)
  claim closes_gap(result, melt, held, share)

  wanted = share.mul(melt)
  shortfall = wanted.sub(held)
  others_share = fraction.one.sub(share)
  added = shortfall.div(others_share)
  proof quotient_closes_gap(added, melt, held, share, wanted, shortfall, others_share)
  added
}
