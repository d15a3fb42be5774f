import ./geometry { Spot }
import ./harvest { Mesh }
import ./plan { Item, Pipe, Plan, Tank }
import ./samples { blocked_well_plan, ramp_plan, ramp_site, trough_site }
import ./sites { Site, Tap, Year }
import ./works { Works }

fn findings_for(plan: Plan, year: Year = :ordinary, site: Site = ramp_site) -> List<Finding> {
  findings_of(Outcome(Works(site, plan), year))
}

fn stories(findings: [Finding]) -> List<Text> { findings.map(finding => finding.diagnosis.story) }

expect written_days([2, 3, 4, 8, 10, 11]) == "days 3–5, 9, 11–12"
expect written_days([0]) == "day 1"

test "a tap's dry days are gathered under their reason" {
  findings = findings_for(ramp_plan(), year: :drought)
  expect findings.map(finding => (finding.tap, finding.days, finding.liters))
    == [("Well", [2, 3, 4], 500)]
  expect stories(findings) == ["The nets hadn't caught enough to last."]
}

test "one tap can be short of storage first, and of collection later" {
  findings = findings_for(ramp_plan(), site: Site { ..ramp_site, ordinary_chart: "3333......." })
  expect findings.map(finding => (finding.diagnosis.cause, finding.days))
    == [(:storage, [8, 9]), (:collection, [10])]
}

test "a net that's robbed is named" {
  var plan = ramp_plan()
  plan.nets[2] = Mesh { spot: Spot { x: 570, y: 100 }, facing: 270 }
  plan.pipes[3] = Pipe { from: :net(2), to: :tank(1) }
  findings = findings_for(plan, year: :drought)
  expect stories(findings)
    == ["The nets hadn't caught enough to last. Net 1 lost 175 L to the nets upwind."]
  expect findings[0].diagnosis.culprit == :part(:net(1))
}

// Net 1 would catch 500 L. A net that's 222 m upwind takes 51 L of that, and one at 223 m takes 50.
test "a net is named only if it was robbed of over a tenth" {
  (x, culprit) = each((478, some(Item.part(:net(1)))), (477, none))
  var plan = ramp_plan()
  plan.tanks[1].spot = Spot { x: 400, y: 100 }
  plan.nets[2] = Mesh { spot: Spot { x, y: 100 }, facing: 270 }
  plan.pipes[3] = Pipe { from: :net(2), to: :tank(1) }
  expect findings_for(plan, year: :drought)[0].diagnosis.culprit == culprit
}

test "a net that feeds no tank is named before anything else" {
  var plan = ramp_plan()
  plan.nets[2] = Mesh { spot: Spot { x: 700, y: 300 }, facing: 270 }
  findings = findings_for(plan, year: :drought)
  expect stories(findings) == ["Too little reached the tanks. Net 2 spilled all of its 500 L."]
  expect findings[0].diagnosis.culprit == :part(:net(2))
}

test "a pipe that keeps a tank's water from the tap is named" {
  findings = findings_for(blocked_well_plan())
  expect stories(findings) == [
    "Tank 1 still held water, but the pipe from Tank 1 to Well crosses ground that's higher than its start.",
  ]
  expect findings[0].diagnosis.culprit == :pipe(2)
}

test "a tank that's below the tap is told from a blocked pipe" {
  var plan = ramp_plan()
  plan.tanks[1] = Tank { spot: Spot { x: 150, y: 100 }, size: :barrel }
  expect stories(findings_for(plan))
    == ["Tank 1 still held water, but it's no higher than Well, and water can't climb."]
}

test "a blocked pipe above an empty tank is a failure to collect" {
  var plan = ramp_plan()
  plan.pipes[1].bends = [Spot { x: 800, y: 200 }]
  finding = findings_for(plan)[0]
  expect finding.diagnosis.cause == :collection and finding.diagnosis.culprit == :pipe(1)
}

type Reach = Int where 0 <= it <= 8

test "every shortage is in one finding, under its own cause" (
  xs: [Reach; 4],
  joins: List<(Reach, Reach, Reach?)>,
) {
  spots = List.filled_by(4, i => Spot { x: 100 + xs[i] * 100, y: i * 150 })
  var plan = Plan {}
  for i in 0..2 {
    plan.nets[i] = Mesh { spot: spots[i], facing: 270 }
    plan.tanks[i] = Tank { spot: spots[i + 2], size: :barrel }
  }

  ids = plan.places(ramp_site).keys()
  for number, (from, to, bend) in joins {
    bends: List<Spot> = if bend is some(x) { [Spot { x: x * 100, y: 0 }] } else { [] }
    plan.pipes[number] = Pipe { from: ids[from % 5], to: ids[to % 5], bends }
  }

  outcome = Outcome(Works(ramp_site, plan), :ordinary)
  listed = findings_of(outcome)
    .flat_map(finding => finding.days.map(day => (day, finding.diagnosis.cause)))
  expect listed.sorted_by(entry => entry.0)
    == outcome.shortages.map(shortage => (shortage.day, shortage.cause()))
}

test "a level pipe gets the same report, whichever end it was drawn from" {
  var plan = ramp_plan()
  plan.tanks[1].spot = Spot { x: 200, y: 300 }
  plan.pipes[2] = each(Pipe { from: :tank(1), to: :tap(0) }, Pipe { from: :tap(0), to: :tank(1) })
  findings = findings_for(plan, year: :drought, site: Site { ..ramp_site, drought_chart: ".3" })
  expect stories(findings) == [
    "The nets hadn't caught enough to last.",
    "Tank 1 still held water, but the pipe from Tank 1 to Well has too little fall.",
  ]
}

test "a net that has no tank isn't said to have overflowed one" {
  var plan = ramp_plan(size: :large)
  plan.nets[2] = Mesh { spot: Spot { x: 700, y: 300 }, facing: 270 }
  plan.pipes[3] = Pipe { from: :net(2), to: :tap(0) }
  findings = findings_for(plan, year: :drought)
  expect findings.map(finding => (finding.diagnosis.cause, finding.days)) == [(:storage, [2, 3, 4])]
  expect stories(findings)
    == ["The tanks ran out. Net 2 spilled 500 L, with no tank between it and this tap."]
  expect findings[0].diagnosis.culprit == :part(:net(2))
}

test "a blocked pipe to a tank that feeds nothing doesn't hide an overflow" {
  var plan = ramp_plan()
  plan.tanks[2] = Tank { spot: Spot { x: 500, y: 300 }, size: :barrel }
  plan.pipes[3] = Pipe { from: :net(1), to: :tank(2), bends: [Spot { x: 800, y: 200 }] }
  findings = findings_for(plan, site: Site { ..ramp_site, ordinary_chart: "3333......" })
  expect findings.map(finding => (finding.diagnosis.cause, finding.days)) == [(:storage, [8, 9])]
  expect stories(findings) == ["The tanks ran out, after overflowing in the fog."]
}

// Tank 1 is never a fifth full. Net 2 spills 400 L past Tank 2, which feeds only the trough.
test "a tap isn't told to buy tank room because another tap's tank overflowed" {
  var site = Site { ..trough_site(200), ordinary_chart: "3333....." }
  site.taps[0].needs = 250
  var plan = ramp_plan(size: :large)
  plan.nets[2] = Mesh { spot: Spot { x: 700, y: 300 }, facing: 270 }
  plan.tanks[2] = Tank { spot: Spot { x: 500, y: 300 }, size: :barrel }
  plan.pipes[3] = Pipe { from: :net(2), to: :tank(2) }
  plan.pipes[4] = Pipe { from: :net(2), to: :tap(0) }
  plan.pipes[5] = Pipe { from: :tank(2), to: :tap(1) }
  well = findings_for(plan, site: site).filter(finding => finding.tap == "Well")
  expect stories(well[..1])
    == ["The tanks ran out. Net 2 spilled 400 L, with no tank between it and this tap."]
  expect well[0].diagnosis.culprit == :part(:net(2))
}

// Net 2 is barely in the fog. It spills 64 L, and Net 1 spills 400 L past the full tank.
test "a trickle from a net with no tank doesn't hide an overflowing tank" {
  var plan = ramp_plan()
  plan.nets[2] = Mesh { spot: Spot { x: 350, y: 400 }, facing: 270 }
  plan.pipes[3] = Pipe { from: :net(2), to: :tap(0) }
  findings = findings_for(plan, site: Site { ..ramp_site, ordinary_chart: "3333......" })
  expect stories(findings) == ["The tanks ran out, after overflowing in the fog."]
}

const thirsty_site = Site {
  ..ramp_site,
  taps: [Tap { ..ramp_site.taps[0], needs: 800 }],
  ordinary_chart: "3",
}

// The nets catch 1,000 L, of which their nearly level pipes carry 115 L and 200 L.
fn two_choked_nets() -> Plan {
  var plan = ramp_plan()
  plan.tanks[1].spot = Spot { x: 692, y: 400 }
  plan.nets[2] = Mesh { spot: Spot { x: 700, y: 600 }, facing: 270 }
  plan.pipes[3] = Pipe { from: :net(2), to: :tank(1) }
  plan
}

test "nets that caught enough aren't blamed when their pipes lost it between them" {
  expect stories(findings_for(two_choked_nets(), site: thirsty_site)) == [
    "A net's catch never reached its tank, since the pipe from Net 1 to Tank 1 carries only 115 L.",
  ]
}

// Net 1 is turned 45° from the wind, so its pipe loses 239 L. Net 2's loses 300.
test "of two pipes that stranded water, the one that lost more is named" {
  var plan = two_choked_nets()
  plan.nets[1].facing = 315
  expect findings_for(plan, site: thirsty_site)[0].diagnosis.culprit == :pipe(3)
}

// The trough empties the tank every day, so the well's blocked pipe is never called plumbing.
fn well_findings(plan: Plan) -> List<Finding> {
  findings_for(plan, year: :drought, site: trough_site(900))
    .filter(finding => finding.tap == "Well")
}

test "a tap that's cut off still hears which net was robbed, but is led to its pipe" {
  var plan = blocked_well_plan()
  plan.nets[2] = Mesh { spot: Spot { x: 570, y: 100 }, facing: 270 }
  plan.pipes[3] = Pipe { from: :net(2), to: :tank(1) }
  plan.pipes[4] = Pipe { from: :tank(1), to: :tap(1) }
  expect well_findings(plan).map(finding => finding.diagnosis) == [
    Diagnosis {
      cause: :collection,
      story: "The nets hadn't caught enough to last. Net 1 lost 175 L to the nets upwind.",
      advice: "No water can reach Well, since the pipe from Tank 1 to Well crosses ground that's higher than its start. Bend it round the high ground, or start it higher.",
      culprit: :pipe(2),
    },
  ]
}

test "a tap that's cut off is still told of a net that has no pipe" {
  var plan = blocked_well_plan()
  plan.nets[2] = Mesh { spot: Spot { x: 700, y: 300 }, facing: 270 }
  plan.pipes[3] = Pipe { from: :tank(1), to: :tap(1) }
  expect well_findings(plan).map(finding => finding.diagnosis.advice)
    == ["Give it a pipe that runs down to a tank."]
}
