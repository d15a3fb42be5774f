// The offers for generated plans, compared with a plain reading of README.md's rules. The model
// runs every change's season in full, as the player would.
import random
import ./changes { changes_to, make_together }
import ./hydraulics { Bore }
import ./offers { Baseline, offers_for, said, words_of }
import ./outcome { Outcome }
import ./plan { PartId, Pipe, Plan, TankSize }
import ./samples { plan_of }
import ./sites { Village, Year }
import ./walks { kind_and_number }
import ./works { Part, Works }

// The seasons are short, to keep this quick, and the needs vary, so that some plans last. The
// budget is near the price, on either side.
fn scattered_works(seed: u32) -> Works {
  var rng = random.new(seed)
  var site = Village.all[rng.below(4)].site()
  site.ordinary_chart = "3333332" + ".".repeat(2 + rng.below(8))
  site.drought_chart = "33332" + ".".repeat(2 + rng.below(8))
  for edit tap in site.taps { tap.needs = [50, 100, 150, 300, 900][rng.below(5)] }

  // The nets stand along the main ridge, and the tanks on its seaward side.
  ridge = copy site.terrain.ridges[0]
  crest =
    List.filled_by(3, _ => (ridge.from + (ridge.to - ridge.from) * rng.float()).nearest_spot())
  nets = crest.map(spot => (spot.x - 20, spot.y))
  tanks =
    crest[..2].map(spot => (spot.x - rng.between(60, 160), spot.y + 60, TankSize.all[rng.below(3)]))
  ids = plan_of(site.wind, nets, tanks, []).places(site).keys()
  var pipes = List<(PartId, PartId)>()
  for i, from in ids {
    for to in ids[..i] {
      has_tank = from is :tank(_) or to is :tank(_)
      if rng.chance(if has_tank { 0.7 } else { 0.1 }) {
        pipes.push(if rng.chance(0.5) { (from, to) } else { (to, from) })
      }
    }
  }

  rng.shuffle(edit pipes)
  var plan = plan_of(site.wind, nets, tanks, pipes)
  plan.nets[1 + rng.below(3)].facing = 225 + 15 * rng.below(8)
  for number in 1..=pipes.size {
    plan.pipes[number].bore = Bore.all[rng.below(2)]
    plan.pipes[number].has_valves = rng.chance(0.5)
  }

  site.budget = Works(site, plan).price() + rng.between(-300, 900)
  Works(site, plan)
}

// `kind` is the change's number in the README's list.
data Attempt { kind: Int, parts: List<Part>, words: Text, plan: Plan }

fn attempt(
  works: Works,
  kind: Int,
  parts: List<Part>,
  words: Str,
  alter: fn(edit Plan),
) -> Attempt {
  var plan = copy works.plan
  alter(edit plan)
  Attempt { kind, parts, words, plan }
}

fn model_attempts(works: Works) -> List<Attempt> {
  var all = List<Attempt>()
  for line in works.lines {
    (number, name) = (line.number, "the pipe from {line.name}.")
    ends = [line.link.upper, line.link.lower].map(node => works.parts[node])
    all.push(attempt(works, 3, ends, "Widen {name}", plan => plan.pipes[number].bore = :wide))
    all.push(attempt(works, 3, ends, "Narrow {name}", plan => plan.pipes[number].bore = :thin))
    all.push(attempt(works, 7, ends, "Remove {name}", plan => plan.remove_pipe(number)))
    if line.link.flow.humps.is_empty() { continue }
    for (verb, is_on) in [("Fit valves to", true), ("Take the valves off", false)] {
      all.push(
        attempt(works, 4, ends, "{verb} {name}", plan => plan.pipes[number].has_valves = is_on)
      )
    }
  }

  facing = (F64(works.site.wind) / 15.0).round().to_int_clamped(0, 23) * 15
  for part in works.parts.filter(part => part.id is not :tap(_)) {
    number = part.id.number()
    all.push(attempt(works, 6, [part], "Remove {part.name}.", plan => plan.remove_part(part.id)))
    if part.id is :net(_) {
      words = "Turn {part.name} to {facing}°."
      all.push(attempt(works, 2, [part], words, plan => plan.nets[number].facing = facing))
    } else {
      for size in TankSize.all {
        words = "Make {part.name} hold {size.liters.with_commas()} L."
        all.push(attempt(works, 1, [part], words, plan => plan.tanks[number].size = size))
      }
    }

    for lower in works.parts.filter(lower => lower.node.height < part.node.height) {
      if lower.id is :net(_) or part.id is :net(_) and lower.id is :tap(_) { continue }
      var plan = copy works.plan
      laid = plan.add_pipe(works.site, Pipe { from: part.id, to: lower.id }) catch _ { continue }
      plan.pipes[laid].has_valves = Works(works.site, plan).lines
        .any(line => line.number == laid and line.link.flow.humps.size > 0)
      words = "Lay a pipe from {part.name} to {lower.name}."
      all.push(Attempt { kind: 5, parts: [part, lower], words, plan })
    }
  }

  all
}

fn missing(outcome: Outcome) -> Int { outcome.shortages.sum(shortage => shortage.liters) }

fn missing_at(outcome: Outcome, tap: Str) -> Int {
  outcome.shortages.filter(dry => outcome.works.parts[dry.tap].name == tap).sum(dry => dry.liters)
}

fn may_be_offered(now: Outcome, after: Outcome) -> Bool {
  price = now.works.price()
  after.works.price() <= max(price, now.works.site.budget)
    and if now.shortages.is_empty() {
      after.shortages.is_empty() and after.works.price() < price
    } else {
      missing(after) < missing(now)
    }
}

fn model_helpful(now: Outcome) -> List<(Attempt, Outcome)> {
  model_attempts(now.works)
    .map(tried => (tried, Outcome(Works(now.works.site, tried.plan), now.year)))
    .filter(((_, after)) => may_be_offered(now, after))
    .sorted_by(((tried, _)) => (tried.kind, tried.parts.map(part => kind_and_number(part.node))))
}

fn model_best(helpful: [(Attempt, Outcome)]) -> List<(Attempt, Outcome)> {
  ranked = helpful.sorted_by(((_, after)) => (missing(after), after.works.price()))
  var best = List<(Attempt, Outcome)>()
  for i, (tried, _) in ranked {
    has_better_size = tried.kind == 1
      and ranked[..i].any(((better, _)) => better.kind == 1 and better.parts == tried.parts)
    if not has_better_size { best.push(ranked[i]) }
  }

  best[..min(best.size, 3)]
}

// Copies into the plan whatever each attempt altered or added, and last takes out what any lacks.
fn model_together(works: Works, attempts: [Attempt]) -> Plan {
  before = works.plan
  var plan = copy before
  for tried in attempts {
    for number, net in tried.plan.nets {
      if net != before.nets[number] { plan.nets[number] = net }
    }

    for number, tank in tried.plan.tanks {
      if tank != before.tanks[number] { plan.tanks[number] = tank }
    }

    for number, pipe in tried.plan.pipes {
      was = before.pipes.get(number) else {
        plan.pipes[plan.pipes.size + 1] = pipe
        continue
      }

      if pipe.bore != was.bore { plan.pipes[number].bore = pipe.bore }
      if pipe.has_valves != was.has_valves { plan.pipes[number].has_valves = pipe.has_valves }
    }
  }

  for tried in attempts {
    if tried.kind == 6 { plan.remove_part(tried.parts[0].id) }
    for number, _ in before.pipes {
      if not tried.plan.pipes.has(number) { plan.remove_pipe(number) }
    }
  }

  plan
}

// The player never sees a pipe's number.
fn look_alike(one: Plan, other: Plan) -> Bool {
  one.nets == other.nets and one.tanks == other.tanks and one.pipes.values() == other.pipes.values()
}

fn model_words(now: Outcome, opening: Str, after: Outcome) -> Text {
  rise = after.works.price() - now.works.price()
  var words = Text(opening)
  if rise > 0 { words += " Costs ${rise.with_commas()}." }
  if rise < 0 { words += " Saves ${rise.abs().with_commas()}." }
  if rise == 0 { words += " Costs nothing." }
  words += if after.shortages.is_empty() {
    " No tap would run dry."
  } else {
    " The village would go without {missing(after).with_commas()} L."
  }

  for tap in now.works.site.taps {
    worse = missing_at(after, tap.name) - missing_at(now, tap.name)
    if worse > 0 {
      words += " {tap.name} would be {worse.with_commas()} L worse off."
    }
  }

  for year in Year.all.filter(year => year != now.year) {
    if Outcome(now.works, year).dry_days() == 0 and Outcome(after.works, year).dry_days() > 0 {
      words += " The plan would no longer last the {year.label.lower_ascii()}."
    }
  }

  words
}

test "the offers, their words and their plans are those that the README says" (
  seed: u32,
  year: Year,
) {
  set_time_limit(120s)
  works = scattered_works(seed)
  (baseline, now) = (Baseline(works, year), Outcome(works, year))
  helpful = model_helpful(now)
  expect changes_to(works).filter_map(change => baseline.weigh(change)).map(offer => offer.plan)
    == helpful.map(((tried, _)) => tried.plan)

  expected = model_best(helpful)
  expect said(baseline) == expected.map(((tried, after)) => model_words(now, tried.words, after))
  expect offers_for(baseline).map(offer => offer.plan) == expected.map(((tried, _)) => tried.plan)

  plan = model_together(works, expected.map(((tried, _)) => tried))
  after = Outcome(Works(works.site, plan), year)
  together = baseline.weigh_together(offers_for(baseline))
  expect (together is not none) == (expected.size >= 2 and may_be_offered(now, after))
  if together is some(offer) {
    opening = if expected.size == 2 { "Make both changes." } else { "Make all three changes." }
    expect words_of(baseline, offer) == model_words(now, opening, after)
    expect look_alike(offer.plan, plan) and offer.item is none
  }
}

// The best three seldom touch the same part, so this takes many changes, helpful or not.
test "any changes made together give the plan that making the removals last would" (seed: u32) {
  set_time_limit(120s)
  works = scattered_works(seed)
  var rng = random.new(seed), changes = changes_to(works)
  rng.shuffle(edit changes)
  changes.truncate(2 + rng.below(12))
  attempts = model_attempts(works)
  chosen = changes.flat_map(change => attempts.filter(tried => tried.words == change.words(works)))
  expect chosen.size == changes.size

  var plan = copy works.plan
  make_together(changes, works.site, edit plan)
  expect look_alike(plan, model_together(works, chosen))
}
