import ./samples { blocked_well_plan, ramp_plan, ramp_site }

fn steps_left(plan: Plan) -> List<Step> {
  Step.all.filter(step => not step.is_done(Works(ramp_site, plan)))
}

test "an empty plan has every step left, and a working one has none" {
  expect steps_left(Plan {}) == Step.all
  expect steps_left(ramp_plan()).is_empty()
}

test "a blocked pipe doesn't count, and nor does a net that's turned away" {
  var plan = blocked_well_plan()
  expect steps_left(plan) == [:pipe_taps]
  plan.nets[2] = Mesh { spot: Spot { x: 700, y: 300 }, facing: 300 }
  expect steps_left(plan) == [:turn_nets, :pipe_nets, :pipe_taps]
}
