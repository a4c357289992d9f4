// What to weigh out for a melt, and what to add to it to reach each point of an addition.
import ./addition { Stage }
import ./alloy { Alloy }
import ./fraction { Fraction }

// `weights` has one for each of the alloy's elements.
pub data Weighing { melt: Fraction, weights: List<Fraction>, top_ups: List<TopUp> }

// Adding this weight of the element to the starting melt gives it this share of the weight.
pub data TopUp { element: Size, share: Fraction, weight: Fraction }

// `stages` are those of the alloy's addition, if it has one.
pub fn plan(melt: Fraction, alloy: Alloy, stages: [Stage]) -> Weighing {
  masses = alloy.masses else panic("a melt's alloy is given by weight")
  weights = masses.shares(alloy.atoms).map(share => share.mul(melt))
  addition = alloy.addition else return Weighing { melt, weights, top_ups: [] }

  var top_ups = List<TopUp>()
  for stage in stages[1..stages.size - 1] {
    if not stage.is_point() { continue }
    share = masses.added_share(addition, stage.from)
    weight = weight_to_add(melt, weights[addition.element], share)
    top_ups.push(TopUp { element: addition.element, share, weight })
  }

  Weighing { melt, weights, top_ups }
}

// The melt already has `held` of the element. What's added makes the melt heavier too, so it takes
// more than the shortfall.
fn weight_to_add(melt: Fraction, held: Fraction, share: Fraction) -> Fraction {
  shortfall = share.mul(melt).sub(held)
  shortfall.div(fraction.one.sub(share))
}
