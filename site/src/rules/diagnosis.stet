// Puts one shortage into words, and points to what should be mended.
import ./blame { Cause, Shortage, is_best_clue, is_true_of, leads_to_water }
import ./diagnosis_specs {
  asks_for_height_fairly, asks_for_pipe_fairly, asks_for_water, asks_for_water_fairly,
  has_no_wasted_net, is_wasted, is_worded_for, names_first_wasted_net, names_net_and_obstacle,
  names_pipe_if_cut_off, names_tank_and_obstacle,
}
import ./faults { fault_of, remedy_for }
import ./nearest { has_no_route }
import ./network { Route }
import ./outcome { Outcome }
import ./plan { Item }
import ./shift { Shift }
import ./sums { plus, too_large }
import ./tank_routes {
  has_open_route_to, is_first_block, is_piped_to, nodes_above, pipe_that_cuts_off, reaches_tank,
  routes_between, routes_to_tanks,
}
import ./works { Line, Works }

pub data Diagnosis { cause: Cause, story: Text, advice: Text, culprit: Item? = none }

pub fn diagnose(outcome: Outcome, shortage: Shortage) -> Diagnosis {
  proved require is_true_of(outcome.days, shortage)
  claim is_worded_for(outcome, shortage, result)
  claim asks_for_height_fairly(outcome.days[shortage.day].daytime, shortage.tap, result)
  claim asks_for_pipe_fairly(outcome.works, result)
  claim asks_for_water_fairly(outcome.works, shortage.tap, result)
  claim never panics except [too_large]

  cause = shortage.cause()
  match shortage.reason {
    :no_nets => Diagnosis {
      cause,
      story: "No net is piped down to this tap.",
      advice: "Pipe a net to a tank, and the tank to the tap. Each has to be lower than the last.",
    }
    :no_tank => Diagnosis {
      cause,
      story: "Fog comes at night, while the tap is shut, and no tank on the way kept the water.",
      advice: "Put a tank between the nets and the tap.",
    }
    :tankless(net) => tankless_net(outcome, net)
    :tanks_full => unless_cut_off(outcome.works, shortage.tap, Diagnosis {
      cause,
      story: "The tanks ran out, after overflowing in the fog.",
      advice: "Buy more tank room, to keep what was spilled.",
    })
    :too_little => wasted_net(outcome, shortage.tap)
      else unless_cut_off(outcome.works, shortage.tap, poor_catch(outcome, shortage.tap))
    :stranded(link) =>
      pipe_fault(outcome.works, link, cause, "A net's catch never reached its tank, since")
    :held_back(route) => held_back(outcome.works, outcome.days[shortage.day].daytime, route)
  }
}

// More water is no use to a tap whose every route from a tank is blocked, so it gets the usual
// story with other advice.
fn unless_cut_off(works: Works, tap: Size, usual: Diagnosis) -> Diagnosis {
  proved require tap < works.parts.size and not usual.advice.starts_with("No water can reach")
  proved require is_piped_to(works.network, :any_tank(tap, :uphill))
  claim result.cause == usual.cause and result.story == usual.story
  claim names_pipe_if_cut_off(works, tap, result)
  claim result.advice == usual.advice or result.advice.starts_with("No water can reach")
  claim asks_for_water_fairly(works, tap, result)

  routes = routes_to_tanks(works.network, tap, :uphill)
  blocked = pipe_that_cuts_off(works.network, :any_tank(tap, :uphill), routes) else return usual
  line = works.lines[blocked]
  remedy = remedy_for(works.plan.pipes[line.number], line.link.flow)
  Diagnosis {
    ..usual,
    advice: "No water can reach {works.parts[tap].name}, since {trouble_with(line)}. {remedy}",
    culprit: :pipe(line.number),
  }
}

// A bigger tank won't keep what this net spills.
fn tankless_net(outcome: Outcome, node: Size) -> Diagnosis {
  proved require node < outcome.works.parts.size

  (net, spilled) = (outcome.works.parts[node], outcome.spilled_by(node))
  Diagnosis {
    cause: :storage,
    story: "The tanks ran out. {net.name} spilled {spilled.with_commas()} L, with no tank between it and this tap.",
    advice: "Pipe it down to a tank that's above the tap.",
    culprit: :part(net.id),
  }
}

// There's no sense in buying another net while one is dripping into the sand.
fn wasted_net(outcome: Outcome, tap: Size) -> Diagnosis? {
  proved require tap < outcome.works.parts.size
  claim never panics except [too_large]
  claim if result is some(diagnosis) {
    diagnosis.cause == :collection
      and names_first_wasted_net(outcome, tap, diagnosis)
      and asks_for_pipe_fairly(outcome.works, diagnosis)
      and not asks_for_water(diagnosis.advice)
  } else {
    has_no_wasted_net(outcome, tap)
  }

  for node in 0..outcome.works.parts.size {
    invariant every earlier in 0..node { not is_wasted(outcome, earlier, tap) }

    caught = outcome.caught_by(node)
    if caught == 0 or reaches_tank(outcome.works.network, node, :downhill) { continue }
    diagnosis = wasted_catch(outcome.works, node, caught, tap) else continue
    prove is_wasted(outcome, node, tap)
    return diagnosis
  }

  none
}

// Tells why none of this net's catch got to a tank. Gives none if it's piped only to tanks that
// can't feed this tap, since mending those pipes wouldn't help it.
fn wasted_catch(works: Works, node: Size, caught: Int, tap: Size) -> Diagnosis? {
  proved require node < works.parts.size and tap < works.parts.size
  proved require not has_open_route_to(works.network, :any_tank(node, :downhill))
  claim never panics
  claim (result is none)
    == (is_piped_to(works.network, :any_tank(node, :downhill))
      and not is_piped_to(works.network, :tank_between(node, tap)))
  claim if result is some(diagnosis) {
    diagnosis.cause == :collection
      and names_net_and_obstacle(works, node, tap, diagnosis)
      and asks_for_pipe_fairly(works, diagnosis)
      and not asks_for_water(diagnosis.advice)
  }

  (net, network) = (works.parts[node], works.network)
  opening = "Too little reached the tanks. {net.name} spilled all of its {caught.with_commas()} L"
  below = routes_to_tanks(network, node, :downhill)
  if below.is_empty() {
    return Diagnosis {
      cause: :collection,
      story: "{opening}.",
      advice: "Give it a pipe that runs down to a tank.",
      culprit: :part(net.id),
    }
  }

  routes = routes_between(network, node, tap, below, nodes_above(network, tap))
  blocked =
    network.first_blocked(try routes.first()) else panic("the net has no open route to a tank")
  prove is_first_block(network, :tank_between(node, tap), blocked) and blocked < works.lines.size
  pipe_fault(works, blocked, :collection, "{opening}, since")
}

// The net that was robbed of the most is named, if that was over a tenth of what it could have
// caught.
fn poor_catch(outcome: Outcome, tap: Size) -> Diagnosis {
  proved require tap < outcome.works.parts.size
  claim never panics except [too_large]
  claim result.cause == :collection and result.story.starts_with("The nets hadn't caught")
  claim asks_for_water(result.advice)

  story = "The nets hadn't caught enough to last."
  network = outcome.works.network
  nets = nodes_above(network, tap).filter(node => network.nodes[node].role == :net)
  if nets.max_by(net => outcome.robbed[net]) is some(worst) {
    (net, robbed) = (outcome.works.parts[worst], outcome.robbed[worst])
    could_have_caught = plus(outcome.caught_by(worst), robbed)
    if robbed > could_have_caught / 10 {
      return Diagnosis {
        cause: :collection,
        story: "{story} {net.name} lost {robbed.with_commas()} L to the nets upwind.",
        advice: "Move it out of their wakes, or add a net.",
        culprit: :part(net.id),
      }
    }
  }

  Diagnosis {
    cause: :collection,
    story,
    advice: "Add a net, or move yours higher and turn them into the wind.",
  }
}

// The route goes from the tap to the tank, so water can follow it only if it climbs all the way.
fn held_back(works: Works, daytime: Shift, route: Route) -> Diagnosis {
  proved require daytime.network == works.network and leads_to_water(daytime, route.stops[0], route)
  proved require is_best_clue(daytime, route.stops[0], route)
  proved require has_no_route(daytime, route.stops[0], :uphill)
  claim result.cause == :plumbing and names_tank_and_obstacle(works, daytime, route, result)
  claim asks_for_height_fairly(daytime, route.stops[0], result)
    and not asks_for_water(result.advice)
  claim never panics

  (tap, tank) = (works.parts[route.stops[0]], works.parts[route.end()])
  opening = "{tank.name} still held water, but"
  if every step, link in route.links { works.lines[link].link.lower == route.stops[step] } {
    tight = route.links.first_where(link => daytime.spare(link) == 0)
      else panic("a tap draws until some pipe to each tank with water is full")
    return pipe_fault(works, tight, :plumbing, opening)
  }

  if tank.node.height > tap.node.height {
    return Diagnosis {
      cause: :plumbing,
      story: "{opening} no pipes run down from it to {tap.name}.",
      advice: "Pipe it down to {tap.name}, round any high ground.",
      culprit: :part(tank.id),
    }
  }

  Diagnosis {
    cause: :plumbing,
    story: "{opening} it's no higher than {tap.name}, and water can't climb.",
    advice: "Keep more of the water in a tank that's above the tap.",
    culprit: :part(tank.id),
  }
}

fn pipe_fault(works: Works, link: Size, cause: Cause, opening: Str) -> Diagnosis {
  proved require link < works.lines.size

  spec named = works.lines[link]
  claim result.cause == cause and result.culprit == :pipe(named.number)
  claim result.story.starts_with("{opening} the pipe from {named.name} ")
  claim result.advice == remedy_for(works.plan.pipes[named.number], named.link.flow)

  line = works.lines[link]
  Diagnosis {
    cause,
    story: "{opening} {trouble_with(line)}.",
    advice: remedy_for(works.plan.pipes[line.number], line.link.flow),
    culprit: :pipe(line.number),
  }
}

fn trouble_with(line: Line) -> Text { "the pipe from {line.name} {fault_of(line.link.flow)}" }
