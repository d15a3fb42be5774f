import ./plan { Tank }
import ./samples { ramp_plan, ramp_site }
import ./sites { Village }

test "a pipe runs downhill, whichever way it was drawn" {
  works = Works(ramp_site, ramp_plan())
  expect works.lines.map(line => line.name) == ["Net 1 to Tank 1", "Tank 1 to Well"]
  expect works.lines.map(line => line.link.flow.fall) == [100, 150]
}

test "the price adds up nets, tanks, meters of pipe and valves" {
  var plan = ramp_plan()
  expect Works(ramp_site, plan).price() == 500 + 300 + 200 + 300

  // Doubling back up the ramp adds 200 m, and makes one hump.
  bends: List<Spot> = [Spot { x: 300, y: 100 }, Spot { x: 400, y: 100 }]
  plan.pipes[2] = Pipe { from: :tank(1), to: :tap(0), bends, bore: :wide, has_valves: true }
  expect Works(ramp_site, plan).price() == 500 + 300 + 200 + 2 * 500 + 120

  // Each hump needs its own valve.
  plan.pipes[2].bends = bends + bends
  expect Works(ramp_site, plan).price() == 500 + 300 + 200 + 2 * 700 + 2 * 120
}

test "a pipe is blocked by a bend that's too high, however sharply it turns there" {
  (site, bend) = (Village.caleta.site(), Spot { x: 495, y: 160 })
  var plan = Plan {}
  plan.tanks[1] = Tank { spot: Spot { x: 490, y: 235 }, size: :small }
  (from, to) = each((PartId.tank(1), PartId.tap(0)), (PartId.tap(0), PartId.tank(1)))
  plan.pipes[1] = Pipe { from, to, bends: [bend], has_valves: true }
  link = Works(site, plan).lines[0].link
  expect link.profile.start() == 143 and site.terrain.height(bend) == 150
  expect link.flow.capacity == 0 and link.flow.blockage == :ground_too_high
}

test "a pipe is blocked by a crest that's too high, wherever the survey's steps fall" {
  site = Village.pueblos.site()
  var plan = Plan {}
  plan.tanks[1] = Tank { spot: Spot { x: 914, y: 266 }, size: :small }
  plan.tanks[2] = Tank { spot: Spot { x: 974, y: 161 }, size: :small }
  plan.pipes[1] = Pipe { from: :tank(1), to: :tank(2), has_valves: true }
  link = Works(site, plan).lines[0].link
  expect link.profile.start() == 284 and site.terrain.height(Spot { x: 922, y: 252 }) == 287
  expect link.flow.capacity == 0 and link.flow.blockage == :ground_too_high
}

test "only nets catch fog" {
  catches = Works(ramp_site, ramp_plan()).catches(Night { fog: :steady, wind: 270 })
  expect catches.map(caught => caught.liters) == [0, 0, 320]
}

test "any saved plan can be built, without its pipes to nowhere" (village: Village, plan: Plan) {
  places = plan.places(village.site())
  sound = plan.pipes.count((_, pipe) => places.has(pipe.from) and places.has(pipe.to))
  expect Works(village.site(), plan).lines.size == sound
}
