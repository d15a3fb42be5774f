// Puts a season's shortages into words, and points to what should be mended.
import ./blame { Cause, Shortage, is_best_clue, is_true_of, leads_to_water }
import ./faults { fault_of, remedy_for }
import ./hydraulics { Flow }
import ./nearest { has_no_route }
import ./network { Route }
import ./outcome { Outcome }
import ./plan { Item, Pipe }
import ./shift { Shift }
import ./sums { plus, too_large }
import ./tank_routes {
  has_open_route_to, is_cut_off_from, is_first_block, is_piped_to, leads, nodes_above,
  pipe_that_cuts_off, reaches_tank, routes_between, routes_to_tanks,
}
import ./works { Works }

pub data Diagnosis { cause: Cause, story: Text, advice: Text, culprit: Item? = none }

// All the days, counted from 0, on which one tap was dry for one reason.
pub data Finding { tap: Text, diagnosis: Diagnosis, days: List<Size>, liters: Int }

// The finding has this shortage's tap and day, and its words are those of the shortage's reason.
pub spec fn tells_of(outcome: Outcome, finding: Finding, shortage: Shortage) -> Bool {
  finding.tap == outcome.works.parts[shortage.tap].name
    and finding.days.has(shortage.day)
    and is_worded_for(outcome, shortage, finding.diagnosis)
    and asks_for_height_fairly(outcome.days[shortage.day].daytime, shortage.tap, finding.diagnosis)
    and asks_for_pipe_fairly(outcome.works, finding.diagnosis)
    and asks_for_water_fairly(outcome.works, shortage.tap, finding.diagnosis)
}

pub spec fn is_worded_for(outcome: Outcome, shortage: Shortage, diagnosis: Diagnosis) -> Bool {
  (works, story) = (outcome.works, diagnosis.story)
  diagnosis.cause == shortage.cause() and match shortage.reason {
    :no_nets => story.starts_with("No net is piped")
    :no_tank => story.starts_with("Fog comes at night")
    :tanks_full => story.starts_with("The tanks ran out, after overflowing")
      and names_pipe_if_cut_off(works, shortage.tap, diagnosis)
    :tankless(net) => works.parts.get(net) is some(part)
      and story.starts_with("The tanks ran out. {part.name} spilled")
      and diagnosis.culprit == :part(part.id)
    :too_little => names_first_wasted_net(outcome, shortage.tap, diagnosis)
      or story.starts_with("The nets hadn't caught")
        and has_no_wasted_net(outcome, shortage.tap)
        and names_pipe_if_cut_off(works, shortage.tap, diagnosis)
    :stranded(link) => story.starts_with("A net's catch never reached")
      and works.lines.get(link) is some(line)
      and diagnosis.culprit == :pipe(line.number)
    :held_back(route) =>
      names_tank_and_obstacle(works, outcome.days[shortage.day].daytime, route, diagnosis)
  }
}

// The story opens with the tank at the route's end. If pipes lead down from it to the tap, it
// points to one on that route that's blocked, or had carried all that it could that day. Otherwise
// it points to the tank, and says whether that lacks pipes or height.
pub spec fn names_tank_and_obstacle(
  works: Works,
  daytime: Shift,
  route: Route,
  diagnosis: Diagnosis,
) -> Bool {
  (tap, tank, story) = (works.parts[route.stops[0]], works.parts[route.end()], diagnosis.story)
  story.starts_with("{tank.name} still held water")
    and if leads(works.network, route.stops[0], :uphill, route.end()) {
      works.network.is_chain(route.stops[0], :uphill, route) and any link in route.links {
        line = works.lines[link]
        story.starts_with("{tank.name} still held water, but the pipe from {line.name} ")
          and diagnosis.culprit == :pipe(line.number)
          and daytime.passages[link].liters == line.link.flow.capacity
      }
    } else {
      diagnosis.culprit == :part(tank.id)
        and if tank.node.height > tap.node.height {
          story == "{tank.name} still held water, but no pipes run down from it to {tap.name}."
        } else {
          story
            == "{tank.name} still held water, but it's no higher than {tap.name}, and water can't climb."
        }
    }
}

// The harm to rule out is telling a player to put water above a tap when it's already there.
pub spec fn asks_for_height_fairly(daytime: Shift, tap: Size, diagnosis: Diagnosis) -> Bool {
  nodes = daytime.network.nodes
  if diagnosis.advice == "Keep more of the water in a tank that's above the tap." {
    every route: Route {
      if leads_to_water(daytime, tap, route) { nodes[route.end()].height <= nodes[tap].height }
    }
  }
}

// The net caught water that no open route could take to a tank, and either it's piped down to none,
// or it's piped down through one to this tap.
pub spec fn is_wasted(outcome: Outcome, net: Size, tap: Size) -> Bool {
  network = outcome.works.network
  outcome.days.sum(day => day.night.accounts[net].caught) > 0
    and not has_open_route_to(network, :any_tank(net, :downhill))
    and (not is_piped_to(network, :any_tank(net, :downhill))
      or is_piped_to(network, :tank_between(net, tap)))
}

pub spec fn has_no_wasted_net(outcome: Outcome, tap: Size) -> Bool {
  every net in 0..outcome.works.parts.size { not is_wasted(outcome, net, tap) }
}

pub spec fn names_first_wasted_net(outcome: Outcome, tap: Size, diagnosis: Diagnosis) -> Bool {
  any net in 0..outcome.works.parts.size {
    is_wasted(outcome, net, tap)
      and (every earlier in 0..net { not is_wasted(outcome, earlier, tap) })
      and names_net_and_obstacle(outcome.works, net, tap, diagnosis)
  }
}

// The story names the net. If that's piped down to a tank, it points to the first block on the
// way to one that's above the tap, and gives that pipe's remedy. Otherwise it points to the net.
pub spec fn names_net_and_obstacle(
  works: Works,
  net: Size,
  tap: Size,
  diagnosis: Diagnosis,
) -> Bool {
  diagnosis.story.starts_with("Too little reached the tanks. {works.parts[net].name} spilled all")
    and if is_piped_to(works.network, :any_tank(net, :downhill)) {
      any link, line in works.lines {
        is_first_block(works.network, :tank_between(net, tap), link)
          and diagnosis.culprit == :pipe(line.number)
          and diagnosis.advice == remedy_for(works.plan.pipes[line.number], line.link.flow)
      }
    } else {
      diagnosis.culprit == :part(works.parts[net].id)
    }
}

// The harm to rule out is telling a player to lay a pipe that's already there.
pub spec fn asks_for_pipe_fairly(works: Works, diagnosis: Diagnosis) -> Bool {
  if diagnosis.advice.starts_with("Give it a pipe") {
    any net, part in works.parts {
      diagnosis.story.starts_with("Too little reached the tanks. {part.name} spilled all")
        and diagnosis.culprit == :part(part.id)
        and not is_piped_to(works.network, :any_tank(net, :downhill))
    }
  }
}

// The advice says that no water can reach the tap just when that's so. It then points to the pipe
// that's in the way, and gives its remedy.
pub spec fn names_pipe_if_cut_off(works: Works, tap: Size, diagnosis: Diagnosis) -> Bool {
  advice = diagnosis.advice
  if is_cut_off_from(works.network, :any_tank(tap, :uphill)) {
    any link, line in works.lines {
      is_first_block(works.network, :any_tank(tap, :uphill), link)
        and diagnosis.culprit == :pipe(line.number)
        and advice.starts_with(
          "No water can reach {works.parts[tap].name}, since the pipe from {line.name} "
        )
        and advice.ends_with(remedy_for(works.plan.pipes[line.number], line.link.flow))
    }
  } else {
    not advice.starts_with("No water can reach")
  }
}

// The advice is to buy more tank room, or is one of the two that suggest another net.
pub spec fn asks_for_water(advice: Str) -> Bool {
  advice.starts_with("Buy more")
    or advice.starts_with("Add a net")
    or advice.starts_with("Move it out")
}

// The harm to rule out is telling a player to pay for water that couldn't get to the tap.
pub spec fn asks_for_water_fairly(works: Works, tap: Size, diagnosis: Diagnosis) -> Bool {
  if asks_for_water(diagnosis.advice) { has_open_route_to(works.network, :any_tank(tap, :uphill)) }
}

pub proof fn remedies_ask_for_no_water_or_pipe(pipe: Pipe, flow: Flow) {
  spec remedy = remedy_for(pipe, flow)
  claim not asks_for_water(remedy) and not remedy.starts_with("Give it a pipe")
}

// Every one of the shortages is reported, and nothing else is.
pub spec fn reports(outcome: Outcome, findings: [Finding], shortages: [Shortage]) -> Bool {
  (every shortage in shortages {
    any finding in findings { tells_of(outcome, finding, shortage) }
  })
    and (every finding in findings {
      not finding.days.is_empty() and every day in finding.days {
        any shortage in shortages { shortage.day == day and tells_of(outcome, finding, shortage) }
      }
    })
    and findings.sum(finding => finding.days.size) == shortages.size
    and findings.sum(finding => finding.liters) == shortages.sum(shortage => shortage.liters)
}

// The third rule, as the player reads it: on each day that a finding lists under plumbing, the
// tank that it names was piped to that tap, and held water in the evening.
pub proof fn plumbing_names_a_tank_with_water(
  outcome: Outcome,
  findings: [Finding],
  row: Size,
  day: Size,
) {
  require reports(outcome, findings, outcome.shortages) and row < findings.size
  require findings[row].diagnosis.cause == :plumbing and findings[row].days.has(day)

  spec works = outcome.works
  claim any route: Route {
    works.parts.get(route.stops[0]) is some(tap)
      and tap.name == findings[row].tap
      and works.network.is_walk_from(route.stops[0], route)
      and works.parts[route.end()].id is :tank(number)
      and findings[row].diagnosis.story.starts_with("Tank {number} still held water")
      and outcome.days[day].daytime.accounts[route.end()].held > 0
  }

  // The route is the one that a shortage on this day was traced along.
  prove any shortage in outcome.shortages {
    shortage.day == day
      and works.parts[shortage.tap].name == findings[row].tap
      and shortage.reason is :held_back(route)
      and leads_to_water(outcome.days[day].daytime, shortage.tap, route)
      and findings[row].diagnosis.story.starts_with(
        "{works.parts[route.end()].name} still held water"
      )
  }
}

pub fn findings_of(outcome: Outcome) -> List<Finding> {
  claim reports(outcome, result, outcome.shortages)
  claim never panics except [too_large]

  var findings = List<Finding>()
  for at, shortage in outcome.shortages {
    invariant reports(outcome, findings, outcome.shortages[..at])

    (tap, diagnosis) = (outcome.works.parts[shortage.tap].name, diagnose(outcome, shortage))
    if findings.find_where(finding => finding.tap == tap and finding.diagnosis == diagnosis)
        is some(same) {
      findings[same].days.push(shortage.day)
      findings[same].liters = plus(findings[same].liters, shortage.liters)
    } else {
      findings.push(Finding { tap, diagnosis, days: [shortage.day], liters: shortage.liters })
    }
  }

  findings
}

fn diagnose(outcome: Outcome, shortage: Shortage) -> Diagnosis {
  proved require is_true_of(outcome.days, shortage)
  claim is_worded_for(outcome, shortage, result)
  claim asks_for_height_fairly(outcome.days[shortage.day].daytime, shortage.tap, result)
  claim asks_for_pipe_fairly(outcome.works, result)
  claim asks_for_water_fairly(outcome.works, shortage.tap, result)
  claim never panics except [too_large]

  cause = shortage.cause()
  match shortage.reason {
    :no_nets => Diagnosis {
      cause,
      story: "No net is piped down to this tap.",
      advice: "Pipe a net to a tank, and the tank to the tap. Each has to be lower than the last.",
    }
    :no_tank => Diagnosis {
      cause,
      story: "Fog comes at night, while the tap is shut, and no tank on the way kept the water.",
      advice: "Put a tank between the nets and the tap.",
    }
    :tankless(net) => tankless_net(outcome, net)
    :tanks_full => unless_cut_off(outcome.works, shortage.tap, Diagnosis {
      cause,
      story: "The tanks ran out, after overflowing in the fog.",
      advice: "Buy more tank room, to keep what was spilled.",
    })
    :too_little => wasted_net(outcome, shortage.tap)
      else unless_cut_off(outcome.works, shortage.tap, poor_catch(outcome, shortage.tap))
    :stranded(link) =>
      pipe_fault(outcome.works, link, cause, "A net's catch never reached its tank, since")
    :held_back(route) => held_back(outcome.works, outcome.days[shortage.day].daytime, route)
  }
}

// More water is no use to a tap whose every route from a tank is blocked, so it gets the usual
// story with other advice.
fn unless_cut_off(works: Works, tap: Size, usual: Diagnosis) -> Diagnosis {
  proved require tap < works.parts.size and not usual.advice.starts_with("No water can reach")
  proved require is_piped_to(works.network, :any_tank(tap, :uphill))
  claim result.cause == usual.cause and result.story == usual.story
  claim names_pipe_if_cut_off(works, tap, result)
  claim result.advice == usual.advice or result.advice.starts_with("No water can reach")
  claim asks_for_water_fairly(works, tap, result)

  routes = routes_to_tanks(works.network, tap, :uphill)
  blocked = pipe_that_cuts_off(works.network, :any_tank(tap, :uphill), routes) else return usual
  fault =
    pipe_fault(works, blocked, usual.cause, "No water can reach {works.parts[tap].name}, since")
  Diagnosis { ..fault, story: usual.story, advice: "{fault.story} {fault.advice}" }
}

// A bigger tank won't keep what this net spills.
fn tankless_net(outcome: Outcome, node: Size) -> Diagnosis {
  proved require node < outcome.works.parts.size

  (net, spilled) = (outcome.works.parts[node], outcome.spilled_by(node))
  Diagnosis {
    cause: :storage,
    story: "The tanks ran out. {net.name} spilled {spilled.with_commas()} L, with no tank between it and this tap.",
    advice: "Pipe it down to a tank that's above the tap.",
    culprit: :part(net.id),
  }
}

// There's no sense in buying another net while one is dripping into the sand.
fn wasted_net(outcome: Outcome, tap: Size) -> Diagnosis? {
  proved require tap < outcome.works.parts.size
  claim never panics except [too_large]
  claim if result is some(diagnosis) {
    diagnosis.cause == :collection
      and names_first_wasted_net(outcome, tap, diagnosis)
      and asks_for_pipe_fairly(outcome.works, diagnosis)
      and not asks_for_water(diagnosis.advice)
  } else {
    has_no_wasted_net(outcome, tap)
  }

  for node in 0..outcome.works.parts.size {
    caught = outcome.caught_by(node)
    if caught == 0 or reaches_tank(outcome.works.network, node, :downhill) { continue }
    if wasted_catch(outcome.works, node, caught, tap) is some(diagnosis) { return diagnosis }
  }

  none
}

// Tells why none of this net's catch got to a tank. Gives none if it's piped only to tanks that
// can't feed this tap, since mending those pipes wouldn't help it.
fn wasted_catch(works: Works, node: Size, caught: Int, tap: Size) -> Diagnosis? {
  proved require node < works.parts.size and tap < works.parts.size
  proved require not has_open_route_to(works.network, :any_tank(node, :downhill))
  claim never panics
  claim (result is none)
    == (is_piped_to(works.network, :any_tank(node, :downhill))
      and not is_piped_to(works.network, :tank_between(node, tap)))
  claim if result is some(diagnosis) {
    diagnosis.cause == :collection
      and names_net_and_obstacle(works, node, tap, diagnosis)
      and asks_for_pipe_fairly(works, diagnosis)
      and not asks_for_water(diagnosis.advice)
  }

  (net, network) = (works.parts[node], works.network)
  opening = "Too little reached the tanks. {net.name} spilled all of its {caught.with_commas()} L"
  if routes_to_tanks(network, node, :downhill).is_empty() {
    return Diagnosis {
      cause: :collection,
      story: "{opening}.",
      advice: "Give it a pipe that runs down to a tank.",
      culprit: :part(net.id),
    }
  }

  routes = routes_between(network, node, tap, nodes_above(network, tap))
  blocked = try pipe_that_cuts_off(network, :tank_between(node, tap), routes)
  pipe_fault(works, blocked, :collection, "{opening}, since")
}

// The net that was robbed of the most is named, if it lost a tenth of its catch.
fn poor_catch(outcome: Outcome, tap: Size) -> Diagnosis {
  proved require tap < outcome.works.parts.size
  claim never panics except [too_large]
  claim result.cause == :collection and result.story.starts_with("The nets hadn't caught")
  claim asks_for_water(result.advice)

  story = "The nets hadn't caught enough to last."
  above = nodes_above(outcome.works.network, tap)
  worst = above.max_by(node => outcome.robbed[node]) else tap
  robbed = outcome.robbed[worst]
  if robbed <= outcome.caught_by(worst) / 9 {
    return Diagnosis {
      cause: :collection,
      story,
      advice: "Add a net, or move yours higher and turn them into the wind.",
    }
  }

  net = outcome.works.parts[worst]
  Diagnosis {
    cause: :collection,
    story: "{story} {net.name} lost {robbed.with_commas()} L to the nets upwind.",
    advice: "Move it out of their wakes, or add a net.",
    culprit: :part(net.id),
  }
}

// The route goes from the tap to the tank, so water can follow it only if it climbs all the way.
fn held_back(works: Works, daytime: Shift, route: Route) -> Diagnosis {
  proved require daytime.network == works.network and leads_to_water(daytime, route.stops[0], route)
  proved require is_best_clue(daytime, route.stops[0], route)
  proved require has_no_route(daytime, route.stops[0], :uphill)
  claim result.cause == :plumbing and names_tank_and_obstacle(works, daytime, route, result)
  claim asks_for_height_fairly(daytime, route.stops[0], result)
    and not asks_for_water(result.advice)
  claim never panics

  (tap, tank) = (works.parts[route.stops[0]], works.parts[route.end()])
  opening = "{tank.name} still held water, but"
  if every step, link in route.links { works.lines[link].link.lower == route.stops[step] } {
    tight = route.links.first_where(link => daytime.spare(link) == 0)
      else panic("a tap draws until some pipe to each tank with water is full")
    return pipe_fault(works, tight, :plumbing, opening)
  }

  if tank.node.height > tap.node.height {
    return Diagnosis {
      cause: :plumbing,
      story: "{opening} no pipes run down from it to {tap.name}.",
      advice: "Pipe it down to {tap.name}, round any high ground.",
      culprit: :part(tank.id),
    }
  }

  Diagnosis {
    cause: :plumbing,
    story: "{opening} it's no higher than {tap.name}, and water can't climb.",
    advice: "Keep more of the water in a tank that's above the tap.",
    culprit: :part(tank.id),
  }
}

fn pipe_fault(works: Works, link: Size, cause: Cause, opening: Str) -> Diagnosis {
  proved require link < works.lines.size

  spec named = works.lines[link]
  claim result.cause == cause and result.culprit == :pipe(named.number)
  claim result.story.starts_with("{opening} the pipe from {named.name} ")
  claim result.advice == remedy_for(works.plan.pipes[named.number], named.link.flow)

  line = works.lines[link]
  Diagnosis {
    cause,
    story: "{opening} the pipe from {line.name} {fault_of(line.link.flow)}.",
    advice: remedy_for(works.plan.pipes[line.number], line.link.flow),
    culprit: :pipe(line.number),
  }
}

// Writes days that are counted from 0 as a person would, as in "days 3–5, 9".
pub fn written_days(days: [Size]) -> Text {
  claim never panics

  var runs = List<(Int, Int)>()
  for day in days {
    if edit runs.last() is some(run) and run.1 == day {
      run.1 = day + 1
    } else {
      runs.push((day + 1, day + 1))
    }
  }

  spans = runs.map(((first, last)) => if first == last { "{first}" } else { "{first}–{last}" })
  "{if days.size == 1 { "day" } else { "days" }} {spans.join(", ")}"
}
