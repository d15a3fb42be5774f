// Water goes to the nearest tank, and comes from it, whatever order the pipes were laid in.
import ./geometry { Spot }
import ./outcome { Outcome }
import ./plan { PartId, Pipe, Plan }
import ./samples { plan_of, ramp_site }
import ./season { Totals, totals }
import ./sites { Site, Village }
import ./works { Works }

const plaza = PartId.tap(0)
const quay = PartId.tap(1)

fn in_caleta(plan: Plan) -> Outcome { Outcome(Works(Village.caleta.site(), plan), :ordinary) }

fn lengths(outcome: Outcome) -> List<Size> {
  outcome.works.lines.map(line => line.link.profile.length)
}

// What Tank 1 and Tank 2 hold on the evening of a day that's counted from 1.
fn evening(outcome: Outcome, day: Size) -> List<Int> {
  [1, 2].map(number => {
    node = outcome.works.node_of(:tank(number)) else panic("the plan has two tanks")
    Int(outcome.days[day - 1].daytime.accounts[node].held)
  })
}

test "a tap draws on the nearer tank, whichever pipe was laid first" {
  (first, second) = each((2, 1), (1, 2))
  outcome = in_caleta(
    plan_of(
      240,
      [(620, 250), (680, 340), (595, 190)],
      [(400, 310, :small), (520, 380, :small)],
      [
        (:net(1), :tank(1)), (:net(3), :tank(1)), (:net(2), :tank(2)), (:tank(2), quay),
        (:tank(first), plaza), (:tank(second), plaza),
      ],
    )
  )
  expect outcome.works.price() == 3868
  expect evening(outcome, 1) == [323, 167]
  expect outcome.shortages.is_empty() and outcome.medals() == [:running]
  expect totals(outcome.days)
    == Totals { collected: 38_504, used: 27_000, stored: 3875, spilled: 7629 }
}

test "a net fills the nearer tank, and then the farther one" {
  plan = plan_of(
    240,
    [(620, 250)],
    [(400, 310, :small), (540, 250, :barrel)],
    [(:net(1), :tank(1)), (:net(1), :tank(2))],
  )
  outcome = in_caleta(plan)
  expect lengths(outcome) == [228, 80]
  expect [1, 2, 3].map(day => evening(outcome, day)) == [[0, 317], [0, 812], [310, 1000]]
}

test "two short pipes are nearer than one long one" {
  outcome = in_caleta(
    plan_of(
      240,
      [(620, 250), (580, 200)],
      [(400, 310, :small), (530, 190, :small)],
      [(:net(1), :tank(1)), (:net(1), :net(2)), (:net(2), :tank(2))],
    )
  )
  expect lengths(outcome) == [228, 64, 51]
  expect evening(outcome, 1) == [0, 589]
}

test "a pipe's bends count toward its length" {
  var plan = plan_of(
    240,
    [(620, 250)],
    [(400, 310, :small), (540, 250, :small)],
    [(:net(1), :tank(2)), (:net(1), :tank(1))],
  )
  plan.pipes[1].bends = [Spot { x: 470, y: 160 }]
  plan.pipes[1].has_valves = true
  outcome = in_caleta(plan)
  expect lengths(outcome) == [289, 228]
  expect evening(outcome, 1) == [317, 0]
}

fn twin_tanks() -> Plan {
  plan_of(
    240,
    [(620, 250)],
    [(520, 220, :small), (520, 280, :small)],
    [(:net(1), :tank(2)), (:net(1), :tank(1))],
  )
}

test "of two tanks that are equally near, the lower number goes first" {
  outcome = in_caleta(twin_tanks())
  expect lengths(outcome) == [104, 104]
  expect evening(outcome, 1) == [317, 0]
}

test "the lower number goes first even if that tank was taken away and put back" {
  var plan = twin_tanks()
  site = Village.caleta.site()
  plan.remove_part(:tank(1))
  expect plan.add_tank(site, Spot { x: 520, y: 220 }, :small) == :tank(1)
  _ = plan.add_pipe(site, Pipe { from: :net(1), to: :tank(1) })
  expect evening(in_caleta(plan), 1) == [317, 0]
}

// Both nets are 300 m up. Tank 1 is the nearer for both, and only Net 2 has another.
test "a net that's taken away and put back on the same spot changes nothing" {
  site = Site { ..ramp_site, taps: [], ordinary_chart: "333" }
  var plan = plan_of(
    240,
    [(700, 100), (700, 200)],
    [(500, 100, :small), (500, 500, :small)],
    [(:net(1), :tank(1)), (:net(2), :tank(1)), (:net(2), :tank(2))],
  )
  before = totals(Outcome(Works(site, plan), :ordinary).days)
  expect before.spilled == 0

  plan.remove_part(:net(1))
  expect plan.add_net(site, Spot { x: 700, y: 100 }, 240) == :net(1)
  _ = plan.add_pipe(site, Pipe { from: :net(1), to: :tank(1) })
  expect totals(Outcome(Works(site, plan), :ordinary).days) == before
}
