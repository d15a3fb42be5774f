// What a diagnosis has to say, and what it must never say. The claims in diagnosis.stet use these.
import ./blame { Shortage, leads_to_water }
import ./diagnosis { Diagnosis }
import ./faults { remedy_for }
import ./hydraulics { Flow }
import ./network { Route }
import ./outcome { Outcome }
import ./plan { Pipe }
import ./shift { Shift }
import ./tank_routes { has_open_route_to, is_cut_off_from, is_first_block, is_piped_to, leads }
import ./works { Works }

pub spec fn is_worded_for(outcome: Outcome, shortage: Shortage, diagnosis: Diagnosis) -> Bool {
  (works, story) = (outcome.works, diagnosis.story)
  diagnosis.cause == shortage.cause() and match shortage.reason {
    :no_nets => story.starts_with("No net is piped")
    :no_tank => story.starts_with("Fog comes at night")
    :tanks_full => story.starts_with("The tanks ran out, after overflowing")
      and names_pipe_if_cut_off(works, shortage.tap, diagnosis)
    :tankless(net) => works.parts.get(net) is some(part)
      and story.starts_with("The tanks ran out. {part.name} spilled")
      and diagnosis.culprit == :part(part.id)
    :too_little => names_first_wasted_net(outcome, shortage.tap, diagnosis)
      or story.starts_with("The nets hadn't caught")
        and has_no_wasted_net(outcome, shortage.tap)
        and names_pipe_if_cut_off(works, shortage.tap, diagnosis)
    :stranded(link) => story.starts_with("A net's catch never reached")
      and works.lines.get(link) is some(line)
      and diagnosis.culprit == :pipe(line.number)
    :held_back(route) =>
      names_tank_and_obstacle(works, outcome.days[shortage.day].daytime, route, diagnosis)
  }
}

// The story opens with the tank at the route's end. If pipes lead down from it to the tap, it
// points to one on that route that's blocked, or had carried all that it could that day. Otherwise
// it points to the tank, and says whether that lacks pipes or height.
pub spec fn names_tank_and_obstacle(
  works: Works,
  daytime: Shift,
  route: Route,
  diagnosis: Diagnosis,
) -> Bool {
  (tap, tank, story) = (works.parts[route.stops[0]], works.parts[route.end()], diagnosis.story)
  story.starts_with("{tank.name} still held water")
    and if leads(works.network, route.stops[0], :uphill, route.end()) {
      works.network.is_chain(route.stops[0], :uphill, route) and any link in route.links {
        line = works.lines[link]
        story.starts_with("{tank.name} still held water, but the pipe from {line.name} ")
          and diagnosis.culprit == :pipe(line.number)
          and daytime.passages[link].liters == line.link.flow.capacity
      }
    } else {
      diagnosis.culprit == :part(tank.id)
        and if tank.node.height > tap.node.height {
          story == "{tank.name} still held water, but no pipes run down from it to {tap.name}."
        } else {
          story
            == "{tank.name} still held water, but it's no higher than {tap.name}, and water can't climb."
        }
    }
}

// The harm to rule out is telling a player to put water above a tap when it's already there.
pub spec fn asks_for_height_fairly(daytime: Shift, tap: Size, diagnosis: Diagnosis) -> Bool {
  nodes = daytime.network.nodes
  if diagnosis.advice == "Keep more of the water in a tank that's above the tap." {
    every route: Route {
      if leads_to_water(daytime, tap, route) { nodes[route.end()].height <= nodes[tap].height }
    }
  }
}

// The net caught water that no open route could take to a tank, and either it's piped down to none,
// or it's piped down through one to this tap.
pub spec fn is_wasted(outcome: Outcome, net: Size, tap: Size) -> Bool {
  network = outcome.works.network
  outcome.days.sum(day => day.night.accounts[net].caught) > 0
    and not has_open_route_to(network, :any_tank(net, :downhill))
    and (not is_piped_to(network, :any_tank(net, :downhill))
      or is_piped_to(network, :tank_between(net, tap)))
}

pub spec fn has_no_wasted_net(outcome: Outcome, tap: Size) -> Bool {
  every net in 0..outcome.works.parts.size { not is_wasted(outcome, net, tap) }
}

pub spec fn names_first_wasted_net(outcome: Outcome, tap: Size, diagnosis: Diagnosis) -> Bool {
  any net in 0..outcome.works.parts.size {
    is_wasted(outcome, net, tap)
      and (every earlier in 0..net { not is_wasted(outcome, earlier, tap) })
      and names_net_and_obstacle(outcome.works, net, tap, diagnosis)
  }
}

// The story names the net. If that's piped down to a tank, it points to the first block on the
// way to one that's above the tap, and gives that pipe's remedy. Otherwise it points to the net.
pub spec fn names_net_and_obstacle(
  works: Works,
  net: Size,
  tap: Size,
  diagnosis: Diagnosis,
) -> Bool {
  diagnosis.story.starts_with("Too little reached the tanks. {works.parts[net].name} spilled all")
    and if is_piped_to(works.network, :any_tank(net, :downhill)) {
      any link, line in works.lines {
        is_first_block(works.network, :tank_between(net, tap), link)
          and diagnosis.culprit == :pipe(line.number)
          and diagnosis.advice == remedy_for(works.plan.pipes[line.number], line.link.flow)
      }
    } else {
      diagnosis.culprit == :part(works.parts[net].id)
    }
}

// The harm to rule out is telling a player to lay a pipe that's already there.
pub spec fn asks_for_pipe_fairly(works: Works, diagnosis: Diagnosis) -> Bool {
  if diagnosis.advice.starts_with("Give it a pipe") {
    any net, part in works.parts {
      diagnosis.story.starts_with("Too little reached the tanks. {part.name} spilled all")
        and diagnosis.culprit == :part(part.id)
        and not is_piped_to(works.network, :any_tank(net, :downhill))
    }
  }
}

// The advice says that no water can reach the tap just when that's so. It then points to the pipe
// that's in the way, and gives its remedy.
pub spec fn names_pipe_if_cut_off(works: Works, tap: Size, diagnosis: Diagnosis) -> Bool {
  advice = diagnosis.advice
  if is_cut_off_from(works.network, :any_tank(tap, :uphill)) {
    any link, line in works.lines {
      is_first_block(works.network, :any_tank(tap, :uphill), link)
        and diagnosis.culprit == :pipe(line.number)
        and advice.starts_with(
          "No water can reach {works.parts[tap].name}, since the pipe from {line.name} "
        )
        and advice.ends_with(remedy_for(works.plan.pipes[line.number], line.link.flow))
    }
  } else {
    not advice.starts_with("No water can reach")
  }
}

// The advice is to buy more tank room, or is one of the two that suggest another net. Keep these
// openings short. Other advice goes on with a name, as in "Pipe it down to Quay", and the prover
// can only tell that it doesn't start with a phrase if that's no longer than the words before the
// name.
pub spec fn asks_for_water(advice: Str) -> Bool {
  advice.starts_with("Buy more")
    or advice.starts_with("Add a net")
    or advice.starts_with("Move it out")
}

// The harm to rule out is telling a player to pay for water that couldn't get to the tap.
pub spec fn asks_for_water_fairly(works: Works, tap: Size, diagnosis: Diagnosis) -> Bool {
  if asks_for_water(diagnosis.advice) { has_open_route_to(works.network, :any_tank(tap, :uphill)) }
}

pub proof fn remedies_ask_for_no_water_or_pipe(pipe: Pipe, flow: Flow) {
  spec remedy = remedy_for(pipe, flow)
  claim not asks_for_water(remedy) and not remedy.starts_with("Give it a pipe")
}
