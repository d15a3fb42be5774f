import ./samples { ramp_plan, ramp_site }
import ./season { Totals, totals }

test "two thick nights carry the well through three clear days" {
  outcome = Outcome(Works(ramp_site, ramp_plan()), :ordinary)
  expect totals(outcome.days) == Totals { collected: 1000, stored: 0, used: 1000, spilled: 0 }
  expect outcome.medals() == [:running, :thrifty]
}

test "a season with a dry tap wins nothing" {
  outcome = Outcome(Works(ramp_site, ramp_plan()), :drought)
  expect outcome.dry_days() == 3 and outcome.medals().is_empty()
}

test "a dearer plan loses the medals whose limits it passes" {
  expect Outcome(Works(ramp_site, ramp_plan(size: :small)), :ordinary).medals() == [:running]
  expect Outcome(Works(ramp_site, ramp_plan(size: :large)), :ordinary).medals().is_empty()
}

test "a price that's right on the limit wins, and a dearer one doesn't replace it" {
  var bests = Bests {}
  bests.note(:drought, 2000)
  bests.note(:drought, 2001)
  expect bests.medals(ramp_site) == [:drought_proof]
}
