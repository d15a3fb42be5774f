import ./plan { Refusal, Tank, most_pipes }
import ./samples { cascade_plan, plan_of, ramp_plan, ramp_site }
import ./sites { Village }

fn tried(site: Site, plan: Plan, opening: Str = "") -> List<Text> {
  works = Works(site, plan)
  changes_to(works).map(change => change.words(works)).filter(words => words.starts_with(opening))
}

test facing_into {
  240 => 240
  310 => 315
  307 => 300
  308 => 315
  353 => 0
}

// Tank 2 is above Tank 1. The pipes are numbered out of order, and two are drawn uphill.
test "every change is listed, by kind and then by part" {
  var plan = plan_of(
    270,
    [(700, 100), (700, 300)],
    [(400, 100, :barrel), (500, 100, :medium)],
    [(:tap(0), :tank(1)), (:tank(1), :net(2)), (:net(1), :tank(2))],
  )
  plan.nets[2].facing = 300
  plan.pipes[2].bore = :wide
  expect tried(ramp_site, plan) == [
    "Make Tank 1 hold 2,500 L.", "Make Tank 1 hold 5,000 L.", "Make Tank 1 hold 10,000 L.",
    "Make Tank 1 hold 20,000 L.", "Make Tank 2 hold 1,000 L.", "Make Tank 2 hold 2,500 L.",
    "Make Tank 2 hold 10,000 L.", "Make Tank 2 hold 20,000 L.",
    "Turn Net 2 to 270°.",
    "Widen the pipe from Net 1 to Tank 2.", "Narrow the pipe from Net 2 to Tank 1.",
    "Widen the pipe from Tank 1 to Well.",
    "Lay a pipe from Net 1 to Tank 1.", "Lay a pipe from Net 2 to Tank 2.",
    "Lay a pipe from Tank 2 to Tank 1.", "Lay a pipe from Tank 2 to Well.",
    "Remove Net 1.", "Remove Net 2.", "Remove Tank 1.", "Remove Tank 2.",
    "Remove the pipe from Net 1 to Tank 2.", "Remove the pipe from Net 2 to Tank 1.",
    "Remove the pipe from Tank 1 to Well.",
  ]
}

test "an empty plan has nothing to change" { expect tried(ramp_site, Plan {}).is_empty() }

// Tanks 1 and 2 are level, and above the net. Tank 3 is below the tap.
test "no pipe is laid along the level, down to a net, or down from a tap" {
  plan =
    plan_of(270, [(400, 100)], [(500, 100, :barrel), (500, 200, :barrel), (150, 100, :barrel)], [])
  expect tried(ramp_site, plan, opening: "Lay") == [
    "Lay a pipe from Net 1 to Tank 3.", "Lay a pipe from Tank 1 to Tank 3.",
    "Lay a pipe from Tank 1 to Well.", "Lay a pipe from Tank 2 to Tank 3.",
    "Lay a pipe from Tank 2 to Well.",
  ]
}

// Twelve tanks and a tap can be joined in 78 ways.
test "a pipe is laid only while the plan has room for one" {
  var plan = plan_of(270, [], List.filled_by(12, i => (300 + 50 * i, 100, TankSize.barrel)), [])
  layings = changes_to(Works(ramp_site, plan)).filter(change => change is :lay(_))
  for change in layings[..most_pipes - 1] { _ = change.make(ramp_site, edit plan) }
  expect tried(ramp_site, plan, opening: "Lay").size == 19
  _ = layings[most_pipes].make(ramp_site, edit plan)
  expect tried(ramp_site, plan, opening: "Lay").is_empty()
}

test "only a pipe with humps has its valves switched, or is laid with them" {
  site = Village.jorobas.site()
  var plan = plan_of(
    285,
    [(860, 250), (850, 150)],
    [(790, 280, :medium)],
    [(:net(1), :tank(1)), (:tank(1), :tap(0))],
  )
  expect changes_to(Works(site, plan)).filter(change => change is :lay(_)) == [
    :lay(Pipe { from: :net(2), to: :tank(1) }),
    :lay(Pipe { from: :tank(1), to: :tap(1), has_valves: true }),
  ]
  expect tried(site, plan, opening: "Fit") == ["Fit valves to the pipe from Tank 1 to Market."]
  for number in 1..=2 { plan.pipes[number].has_valves = true }
  expect tried(site, plan, opening: "Take")
    == ["Take the valves off the pipe from Tank 1 to Market."]
}

test "a change alters just what it names, and returns that unless it's gone" {
  var expected = ramp_plan()
  pipe = Pipe { from: :net(1), to: :tap(0) }
  var plan = ramp_plan()
  expected.tanks[1].size = :large
  expect Change.resize(1, :large).make(ramp_site, edit plan) == :part(:tank(1))
  expected.nets[1].facing = 90
  expect Change.turn(1, 90).make(ramp_site, edit plan) == :part(:net(1))
  expected.pipes[2].bore = :wide
  expect Change.set_bore(2, :wide).make(ramp_site, edit plan) == :pipe(2)
  expected.pipes[1].has_valves = true
  expect Change.set_valves(1, true).make(ramp_site, edit plan) == :pipe(1)
  expected.pipes[3] = pipe
  expect Change.lay(pipe).make(ramp_site, edit plan) == :pipe(3)
  expect plan == expected

  expect Change.remove_pipe(1).make(ramp_site, edit plan) is none
  expect plan.pipes.keys() == [2, 3]
  expect Change.remove_part(:tank(1)).make(ramp_site, edit plan) is none
  expect plan.pipes.keys() == [3] and plan.tanks.is_empty() and plan.nets == expected.nets
}

fn together(changes: [Change], take plan: Plan, site: Site = ramp_site) -> Plan {
  make_together(changes, site, edit plan)
  plan
}

test "changes that are made together are all made, even two to one pipe" {
  pipe = Pipe { from: :net(1), to: :tap(0) }
  var expected = ramp_plan(size: :large)
  expected.nets[1].facing = 90
  expected.pipes[2].bore = :wide
  expected.pipes[2].has_valves = true
  expected.pipes[3] = pipe
  changes: List<Change> = [
    :lay(pipe),
    :set_bore(2, :wide),
    :turn(1, 90),
    :set_valves(2, true),
    :resize(1, :large),
  ]
  expect together(changes, ramp_plan()) == expected
}

test "what's removed is gone with its pipes, whatever else would be done to it" {
  (removal, other) = each(
    (Change.remove_part(:tank(1)), Change.resize(1, :large)),
    (Change.remove_part(:tank(1)), Change.set_bore(2, :wide)),
    (Change.remove_part(:tank(1)), Change.remove_pipe(1)),
    (Change.remove_part(:net(1)), Change.turn(1, 90)),
    (Change.remove_part(:net(1)), Change.lay(Pipe { from: :net(1), to: :tap(0) })),
    (Change.remove_part(:net(1)), Change.lay(Pipe { from: :tap(0), to: :net(1) })),
    (Change.remove_pipe(2), Change.set_valves(2, true)),
  )
  var expected = ramp_plan()
  _ = removal.make(ramp_site, edit expected)
  expect together([removal, other], ramp_plan()) == expected
  expect together([other, removal], ramp_plan()) == expected
}

test "a new pipe doesn't get the changes to a removed one whose number it takes" {
  pipe = Pipe { from: :net(1), to: :tap(0) }
  plan = together([:remove_pipe(1), :lay(pipe), :set_bore(1, :wide)], ramp_plan())
  expect plan.pipes.size == 2 and plan.pipes[1] == pipe and plan.pipes[2] == ramp_plan().pipes[2]
}

// The plan has 59 pipes, and Net 1 has one of them.
test "the limit on pipes is held against the plan that's left" {
  site = Village.pueblos.site()
  layings = [2, 3].map(net => Change.lay(Pipe { from: :net(net), to: :tank(2) }))
  expect together(layings, cascade_plan(), site: site) fails Refusal.too_many
  removal = each(Change.remove_pipe(1), Change.remove_part(:net(1)))
  expect together(layings + [removal], cascade_plan(), site: site).pipes.size == most_pipes
}
