import ./changes { changes_to }
import ./geometry { Spot }
import ./guide { example_plan }
import ./plan { Pipe, Tank, TankSize }
import ./samples {
  air_locked_plan, askew_plan, chained_taps_plan, idle_tank_plan, lavish_plan, plan_of, ramp_plan,
  ramp_site, trough_site, unpiped_tank_plan,
}
import ./sites { Site, Village }

const caleta = Village.caleta.site()

fn baseline_of(plan: Plan, site: Site = caleta, year: Year = :ordinary) -> Baseline {
  Baseline(Works(site, plan), year)
}

pub fn offers_for(baseline: Baseline) -> List<Offer> {
  best_of(changes_to(baseline.works).filter_map(change => baseline.weigh(change)))
}

pub fn words_of(baseline: Baseline, offer: Offer) -> Text {
  pitch = baseline.pitch(offer)
  ([pitch.change, pitch.price, pitch.water] + pitch.warnings).join(" ")
}

pub fn said(baseline: Baseline) -> List<Text> {
  offers_for(baseline).map(offer => words_of(baseline, offer))
}

fn said_together(baseline: Baseline) -> Text? {
  baseline.weigh_together(offers_for(baseline)).map(offer => words_of(baseline, offer))
}

fn changes_said(baseline: Baseline) -> List<Text> {
  offers_for(baseline).map(offer => baseline.pitch(offer).change)
}

fn figures(baseline: Baseline) -> (Int, Int) { (baseline.now.price, baseline.now.missing) }

test "of three sizes that end the shortage, only the cheapest is offered, and then nothing is" {
  baseline = baseline_of(example_plan())
  expect figures(baseline) == (2904, 1950)
  expect said(baseline) == ["Make Tank 1 hold 5,000 L. Costs $350. No tap would run dry."]
  expect said(baseline_of(offers_for(baseline)[0].plan)).is_empty()
}

test "the fewest missing liters come first" {
  baseline = baseline_of(askew_plan())
  expect figures(baseline) == (2904, 2934)
  expect said(baseline) == [
    "Turn Net 1 to 240°. Costs nothing. The village would go without 1,994 L.",
    "Turn Net 3 to 240°. Costs nothing. The village would go without 1,997 L.",
    "Make Tank 1 hold 5,000 L. Costs $350. The village would go without 2,280 L.",
  ]
}

test "a plan with no dry tap is offered savings, with a warning of the drought" {
  baseline = baseline_of(lavish_plan())
  expect figures(baseline) == (4814, 0)
  expect said(baseline) == [
    "Remove Net 4. Saves $768. No tap would run dry. The plan would no longer last the drought year.",
    "Remove Net 2. Saves $704. No tap would run dry. The plan would no longer last the drought year.",
    "Remove Net 3. Saves $659. No tap would run dry. The plan would no longer last the drought year.",
  ]
}

test "of changes that all end the shortage, the cheapest comes first" {
  baseline = baseline_of(unpiped_tank_plan())
  expect figures(baseline) == (4467, 2694)
  expect said(baseline) == [
    "Remove the pipe from Net 2 to Tank 1. Saves $204. No tap would run dry.",
    "Lay a pipe from Tank 1 to Tank 2. Costs $144. No tap would run dry.",
    "Lay a pipe from Tank 1 to Quay. Costs $298. No tap would run dry.",
  ]
}

test "a tank's best size is the best that the budget allows" {
  var plan = example_plan()
  plan.tanks[1].size = :barrel
  plan.tanks[2] = Tank { spot: Spot { x: 400, y: 420 }, size: :cistern }
  baseline = baseline_of(plan, year: :drought)
  expect figures(baseline) == (5254, 11_650)
  expect said(baseline)
    == ["Make Tank 1 hold 5,000 L. Costs $600. The village would go without 1,725 L."]

  // The next size would bring the price to $6,454.
  expect said(baseline_of(plan, site: Site { ..caleta, budget: 6453 }, year: :drought))
    == said(baseline)
  expect said(baseline_of(plan, site: Site { ..caleta, budget: 6454 }, year: :drought))
    == ["Make Tank 1 hold 10,000 L. Costs $1,200. The village would go without 1,295 L."]
}

test "valves are offered for pipes that are locked by air" {
  baseline = baseline_of(air_locked_plan(), site: Village.jorobas.site())
  expect figures(baseline) == (4541, 39_000)
  expect said(baseline) == [
    "Fit valves to the pipe from Tank 1 to Market. Costs $240. The village would go without 15,000 L.",
    "Fit valves to the pipe from Tank 1 to School. Costs $240. The village would go without 24,000 L.",
  ]
}

test "a tap that would lose by a change is named" {
  baseline = baseline_of(chained_taps_plan(), site: Village.pueblos.site())
  expect figures(baseline) == (5357, 12_949)
  expect said(baseline) == [
    "Make Tank 1 hold 10,000 L. Costs $600. The village would go without 9,320 L.",
    "Widen the pipe from Tank 1 to Hill town. Costs $254. The village would go without 12,589 L. Port would be 240 L worse off.",
    "Lay a pipe from Tank 1 to Orchard. Costs $375. The village would go without 12,589 L. Port would be 240 L worse off.",
  ]
}

test "a plan that's over budget is still offered what's free, or saves" {
  poor = Site { ..caleta, budget: 1000 }
  expect said(baseline_of(askew_plan(), site: poor)) == said(baseline_of(askew_plan()))[..2]
  expect said(baseline_of(lavish_plan(), site: poor)) == said(baseline_of(lavish_plan()))
}

// Six clear days take 1,200 L, which is more than a barrel holds.
test "a saving in the drought warns of the ordinary year, but only if the plan lasts that now" {
  site = Site { ..ramp_site, ordinary_chart: "333333......", drought_chart: "3." }
  saving = "Make Tank 1 hold 1,000 L. Saves $250. No tap would run dry."
  expect said(baseline_of(ramp_plan(size: :small), site: site, year: :drought))
    == ["{saving} The plan would no longer last the ordinary year."]
  expect said(
    baseline_of(
      ramp_plan(size: :small),
      site: Site { ..site, ordinary_chart: "3...." },
      year: :drought,
    )
  ) == [saving]
}

// The two nets mirror each other, and either is enough. Net 2's pipe was laid first.
test "a tie goes to the part with the lower number" {
  plan = plan_of(
    270,
    [(700, 50), (700, 150)],
    [(500, 100, :barrel)],
    [(:net(2), :tank(1)), (:net(1), :tank(1)), (:tank(1), :tap(0))],
  )
  baseline = baseline_of(plan, site: ramp_site)
  expect changes_said(baseline)
    == ["Remove Net 1.", "Remove Net 2.", "Remove the pipe from Net 1 to Tank 1."]
}

test "three offers are weighed together, against the plan as it stands" {
  expect said_together(baseline_of(askew_plan()))
    == "Make all three changes. Costs $350. No tap would run dry."
}

test "nothing is added to one offer, or to none" {
  baseline = baseline_of(example_plan())
  expect offers_for(baseline).size == 1 and said_together(baseline) is none
  expect baseline.weigh_together([]) is none
}

test "two new pipes are laid together" {
  var plan = example_plan()
  plan.tanks[1].size = :medium
  for number in [4, 5] { plan.remove_pipe(number) }
  baseline = baseline_of(plan)
  expect baseline.now.price == 2912
  expect changes_said(baseline)
    == ["Lay a pipe from Tank 1 to Plaza.", "Lay a pipe from Tank 1 to Quay."]
  expect said_together(baseline) == "Make both changes. Costs $490. No tap would run dry."
  offer = baseline.weigh_together(offers_for(baseline)) else panic("it was just worded")
  expect offer.plan.pipes.size == 5 and Works(caleta, offer.plan).price() == 3402
}

test "two savings are made together" {
  var plan = example_plan()
  plan.tanks[1].size = :large
  plan.pipes[4].bore = :wide
  baseline = baseline_of(plan)
  expect baseline.now.price == 4046
  expect changes_said(baseline)
    == ["Make Tank 1 hold 5,000 L.", "Narrow the pipe from Tank 1 to Plaza."]
  expect said_together(baseline) == "Make both changes. Saves $792. No tap would run dry."
}

test "a tank that's both removed and resized is saved on once" {
  baseline = baseline_of(idle_tank_plan())
  expect baseline.now.price == 6122
  expect changes_said(baseline) == ["Remove Tank 2.", "Make Tank 2 hold 1,000 L.", "Remove Net 4."]
  expect said_together(baseline)
    == "Make all three changes. Saves $2,268. No tap would run dry. The plan would no longer last the drought year."
}

test "the water for changes together comes from their own season" {
  expect said_together(baseline_of(air_locked_plan(), site: Village.jorobas.site()))
    == "Make both changes. Costs $480. The village would go without 872 L."
}

test "a warning of a single change isn't carried over to them all" {
  expect said_together(baseline_of(chained_taps_plan(), site: Village.pueblos.site()))
    == "Make all three changes. Costs $1,229. The village would go without 9,248 L."
}

// Any one of three nets can be spared.
test "savings that together would leave a tap dry aren't offered together" {
  baseline = baseline_of(lavish_plan())
  expect offers_for(baseline).size == 3 and said_together(baseline) is none
}

// The plan costs $4,541, and each of the two changes $240.
test "changes that together would pass the budget aren't offered together" {
  (budget, is_offered) = each((5020, false), (5021, true))
  baseline = baseline_of(air_locked_plan(), site: Site { ..Village.jorobas.site(), budget })
  expect offers_for(baseline).size == 2 and (said_together(baseline) is not none) == is_offered
}

// Neither tap has a pipe. The spare tanks are too high to be filled, and are joined to each other.
test "new pipes that together would pass the limit aren't offered together" {
  (pipes, is_offered) = each((58, true), (59, false))
  spare = List.filled_by(12, i => (750 + 50 * (i % 4), 100 + 50 * (i / 4), TankSize.barrel))
  var plan = plan_of(270, [(700, 100)], [(500, 100, TankSize.large)] + spare, [(:net(1), :tank(1))])
  for upper in 2..=13 {
    for lower in 2..upper {
      if plan.pipes.size == pipes { break }
      _ = plan.add_pipe(ramp_site, Pipe { from: :tank(upper), to: :tank(lower) })
    }
  }

  site = Site { ..trough_site(200, y: 200), budget: 100_000 }
  baseline = baseline_of(plan, site: site)
  offers = [0, 1].filter_map(tap => baseline.weigh(:lay(Pipe { from: :tank(1), to: :tap(tap) })))
  expect offers.size == 2 and (baseline.weigh_together(offers) is not none) == is_offered
}
