import ./geometry { Spot }
import ./harvest { Mesh }
import ./samples { ramp_plan, ramp_site, trough_site }
import ./season { Totals, totals }

test "two thick nights carry the well through three clear days" {
  outcome = Outcome(Works(ramp_site, ramp_plan()), :ordinary)
  expect totals(outcome.days) == Totals { collected: 1000, stored: 0, used: 1000, spilled: 0 }
  expect outcome.medals() == [:running, :thrifty]
}

test "a season with a dry tap wins nothing" {
  outcome = Outcome(Works(ramp_site, ramp_plan()), :drought)
  expect outcome.dry_days() == 3 and outcome.medals().is_empty()
}

test "a dearer plan loses the medals whose limits it passes" {
  expect Outcome(Works(ramp_site, ramp_plan(size: :small)), :ordinary).medals() == [:running]
  expect Outcome(Works(ramp_site, ramp_plan(size: :large)), :ordinary).medals().is_empty()
}

test "a price that's right on the limit wins, and a dearer one doesn't replace it" {
  var bests = Bests {}
  bests.note(:drought, 2000)
  bests.note(:drought, 2001)
  expect bests.medals(ramp_site) == [:drought_proof]
}

test "a day on which two taps are dry counts once" {
  outcome = Outcome(Works(trough_site(10), ramp_plan()), :drought)
  expect outcome.shortages.size == 8 and outcome.dry_days() == 5
}

// Net 2 is 130 m upwind of Net 1, and takes 175 L of its 500. It is 235 m up, so its own
// share of the fog is 115 in 160.
test "what a net was robbed of isn't collected" {
  var plan = ramp_plan()
  plan.nets[2] = Mesh { spot: Spot { x: 570, y: 100 }, facing: 270 }
  outcome = Outcome(Works(ramp_site, plan), :drought)
  expect [2, 3].map(node => (outcome.caught_by(node), outcome.robbed[node]))
    == [(325, 175), (359, 0)]
}
