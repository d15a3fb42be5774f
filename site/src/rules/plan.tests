import ./samples { ramp_plan, ramp_site }

test "nothing is built in the sea, or on top of something else" {
  var plan = ramp_plan()
  expect plan.add_net(ramp_site, Spot { x: 50, y: 100 }, 270) fails Refusal.in_the_sea
  expect plan.add_tank(ramp_site, Spot { x: 200, y: 139 }, :small) fails Refusal.too_close
  expect plan.move_part(ramp_site, :net(1), Spot { x: 510, y: 100 }) fails Refusal.too_close
  expect plan == ramp_plan()
  expect plan.add_tank(ramp_site, Spot { x: 200, y: 140 }, :small) == :tank(2)
}

test "a part can be moved a short way" {
  var plan = ramp_plan()
  plan.move_part(ramp_site, :net(1), Spot { x: 701, y: 100 })
  expect plan.nets[1].spot == Spot { x: 701, y: 100 }
  plan.move_part(ramp_site, :tank(1), Spot { x: 499, y: 100 })
  expect plan.tanks[1].spot == Spot { x: 499, y: 100 }
}

test "removing a pipe leaves the others" {
  var plan = ramp_plan()
  plan.remove_pipe(1)
  expect plan.pipes.keys() == [2]
}

test "a pipe joins two parts that aren't joined yet" {
  var plan = ramp_plan()
  expect plan.add_pipe(ramp_site, Pipe { from: :tank(1), to: :net(1) }) fails Refusal.already_joined
  expect plan.add_pipe(ramp_site, Pipe { from: :tap(0), to: :tap(0) }) fails Refusal.same_part
  expect plan.add_pipe(ramp_site, Pipe { from: :net(2), to: :tap(0) }) fails Refusal.gone
  expect plan.add_pipe(ramp_site, Pipe { from: :net(1), to: :tap(0) }) == 3
}

test "a part takes its pipes with it, and a tap can't be removed" {
  var plan = ramp_plan()
  plan.remove_part(:tap(0))
  expect plan == ramp_plan()
  plan.remove_part(:net(1))
  expect plan.nets.is_empty() and plan.pipes.keys() == [2]
}

test "a plan has room for forty parts" {
  var plan = Plan {}
  for i in 0..40 {
    _ = plan.add_net(ramp_site, Spot { x: 400 + i % 10 * 50, y: i / 10 * 50 }, 270)
  }

  expect plan.add_tank(ramp_site, Spot { x: 900, y: 600 }, :small) fails Refusal.too_many
}

test "a plan has room for sixty pipes" {
  var plan = Plan {}
  for i in 0..31 {
    _ = plan.add_net(ramp_site, Spot { x: 400 + i % 10 * 50, y: i / 10 * 50 }, 270)
    _ = plan.add_pipe(ramp_site, Pipe { from: :net(i + 1), to: :tap(0) })
  }

  for i in 1..30 {
    _ = plan.add_pipe(ramp_site, Pipe { from: :net(i), to: :net(i + 1) })
  }

  expect plan.pipes.size == 60
  expect plan.add_pipe(ramp_site, Pipe { from: :net(30), to: :net(31) }) fails Refusal.too_many
}
