// Why a tap ran dry.
import ./hydraulics { Liters }
import ./nearest { room_in }
import ./network { Heading, Network, Route }
import ./season { Day }
import ./shift { Shift }
import ./sums { plus, too_large, total }

pub table Cause | label: Str {
  collection    | "Collection"
  storage       | "Storage"
  plumbing      | "Plumbing"
}

// `held_back` has the route from the tap to a tank that still held water. `stranded` has a pipe
// that couldn't bring a net's catch to a tank with room for it.
pub type Reason = no_nets | stranded(Size) | too_little | no_tank | tanks_full | held_back(Route)

pub table cause_of(reason: Reason) -> Cause {
  :no_nets or :stranded(_) or :too_little => :collection
  :no_tank or :tanks_full                 => :storage
  :held_back(_)                           => :plumbing
}

// `day` counts from 0, and `tap` is a node.
pub data Shortage { day: Size, tap: Size, liters: Liters, reason: Reason }

pub fn Shortage.cause(self) -> Cause { cause_of(@reason) }

// What one net has spilled that no shortage has been put down to yet. It overflowed if every tank
// below it was full, and was stranded if a pipe kept it from a tank that had room.
data Losses { overflowed: Liters = 0, stranded: Liters = 0, tight_pipe: Size? = none }

// The route leads by pipes from the tap to a tank that held water at the end of the day.
pub spec fn leads_to_water(daytime: Shift, tap: Size, route: Route) -> Bool {
  daytime.network.is_walk_from(tap, route)
    and daytime.network.nodes[route.end()].role is :tank(_)
    and daytime.accounts[route.end()].held > 0
}

// Plumbing is blamed just when a connected tank still held water.
pub spec fn is_fair(daytime: Shift, tap: Size, reason: Reason) -> Bool {
  if cause_of(reason) == :plumbing {
    reason is :held_back(route) and leads_to_water(daytime, tap, route)
  } else {
    every route: Route { not leads_to_water(daytime, tap, route) }
  }
}

// A chain of pipes, open or not, leads that way from one node to the other.
pub spec fn leads(network: Network, from: Size, heading: Heading, to: Size) -> Bool {
  any route: Route { network.is_chain(from, heading, route) and route.end() == to }
}

pub spec fn is_net_above(network: Network, net: Size, tap: Size) -> Bool {
  leads(network, tap, :uphill, net) and network.nodes[net].role == :net
}

// Only a tank that's below the net and above the tap can keep that net's water for that tap.
pub spec fn is_tank_between(network: Network, net: Size, tank: Size, tap: Size) -> Bool {
  leads(network, net, :downhill, tank)
    and leads(network, tap, :uphill, tank)
    and network.nodes[tank].role is :tank(_)
}

pub spec fn has_tank_between(network: Network, net: Size, tap: Size) -> Bool {
  any tank in 0..network.nodes.size { is_tank_between(network, net, tank, tap) }
}

// A tap is said to lack nets, or a tank for them, just when it does.
pub spec fn suits_layout(network: Network, tap: Size, reason: Reason) -> Bool {
  has_net = any net in 0..network.nodes.size { is_net_above(network, net, tap) }
  has_tank = any net in 0..network.nodes.size {
    is_net_above(network, net, tap) and has_tank_between(network, net, tap)
  }

  match reason {
    :held_back(_) => true
    :no_nets => not has_net
    :no_tank => has_net and not has_tank
    :tanks_full | :stranded(_) | :too_little => has_tank
  }
}

// Water was spilled on this night, while the pipe was blocked or at its limit.
pub spec fn strands_water(night: Shift, link: Size) -> Bool {
  link < night.passages.size
    and night.passages[link].liters == night.network.links[link].flow.capacity
    and any account in night.accounts { account.spilled > 0 }
}

pub spec fn has_stranded_water(days: [Day], link: Size) -> Bool {
  any day in days { strands_water(day.night, link) }
}

// On this night a net above the tap spilled water, in the way that the reason says.
pub spec fn shows_spill(night: Shift, net: Size, tap: Size, reason: Reason) -> Bool {
  network = night.network
  is_net_above(network, net, tap) and night.accounts[net].spilled > 0 and match reason {
    :tanks_full => has_tank_between(network, net, tap) and every tank in 0..network.nodes.size {
      if is_tank_between(network, net, tank, tap) { night.accounts[tank].held == network.nodes[tank].holds() }
    }
    :stranded(link) => any route: Route {
      network.is_chain(net, :downhill, route)
        and is_tank_between(network, net, route.end(), tap)
        and night.accounts[route.end()].held < network.nodes[route.end()].holds()
        and route.links.has(link)
        and night.passages[link].liters == network.links[link].flow.capacity
    }
    else => false
  }
}

// A shortage is put down to a spill only if there was one, by that day, that could have fed the tap.
pub spec fn suits_spills(days: [Day], today: Size, tap: Size, reason: Reason) -> Bool {
  reason is :no_nets | :no_tank | :too_little | :held_back(_) or any day in 0..=today {
    any net in 0..days[day].night.accounts.size { shows_spill(days[day].night, net, tap, reason) }
  }
}

pub spec fn is_true_of(days: [Day], shortage: Shortage) -> Bool {
  days.get(shortage.day) is some(day)
    and shortage.tap < day.daytime.accounts.size
    and shortage.liters > 0
    and shortage.liters
      == day.daytime.network.nodes[shortage.tap].needs() - day.daytime.accounts[shortage.tap].used
    and is_fair(day.daytime, shortage.tap, shortage.reason)
    and suits_layout(day.daytime.network, shortage.tap, shortage.reason)
    and suits_spills(days, shortage.day, shortage.tap, shortage.reason)
}

// Each tap that went short on a day is listed for that day, just once, and in order of days.
pub spec fn lists_every_dry_tap(days: [Day], shortages: [Shortage]) -> Bool {
  (every number, day in days {
    every node, account in day.daytime.accounts {
      if account.used < day.daytime.network.nodes[node].needs() {
        any shortage in shortages { shortage.day == number and shortage.tap == node }
      }
    }
  })
    and every later in 0..shortages.size {
      every earlier in 0..later {
        (shortages[earlier].day, shortages[earlier].tap)
          < (shortages[later].day, shortages[later].tap)
      }
    }
}

pub fn find_shortages(days: [Day]) -> List<Shortage> {
  claim every shortage in result { is_true_of(days, shortage) }
  claim lists_every_dry_tap(days, result)
  claim never panics except [too_large]

  var shortages = List<Shortage>(), losses = Map<Size, Losses>()
  for number, day in days {
    invariant lists_every_dry_tap(days[..number], shortages)
    invariant names_tight_pipes(days[..number], losses)

    note_losses(edit losses, day.night)
    for tap in 0..day.daytime.accounts.size {
      invariant every shortage in shortages {
        (shortage.day, shortage.tap) < (number, tap) and is_true_of(days, shortage)
      }

      invariant lists_every_dry_tap(days[..number], shortages)
      invariant every node in 0..tap {
        day.shortage(node) == 0
          or any shortage in shortages { shortage.day == number and shortage.tap == node }
      }

      invariant names_tight_pipes(days[..=number], losses)

      liters = day.shortage(tap)
      if liters == 0 { continue }
      reason = explain(day.daytime, tap, liters, edit losses)
      shortages.push(Shortage { day: number, tap, liters, reason })
    }
  }

  shortages
}

spec fn names_tight_pipes(days: [Day], losses: Map<Size, Losses>) -> Bool {
  every _, lost in losses {
    if lost.tight_pipe is some(link) { has_stranded_water(days, link) }
  }
}

spec fn names_pipe(losses: Map<Size, Losses>, link: Size) -> Bool {
  any _, lost in losses { lost.tight_pipe == link }
}

spec fn names_no_new_pipe(losses: Map<Size, Losses>, earlier: Map<Size, Losses>) -> Bool {
  every _, lost in losses {
    if lost.tight_pipe is some(link) { names_pipe(earlier, link) }
  }
}

fn explain(daytime: Shift, tap: Size, liters: Liters, edit losses: Map<Size, Losses>) -> Reason {
  proved require tap < daytime.accounts.size
  claim is_fair(daytime, tap, result) and suits_layout(daytime.network, tap, result)
  claim if result is :stranded(link) { names_pipe(old losses, link) }
  claim names_no_new_pipe(losses, old losses)

  if route_to_water(daytime, tap) is some(route) { return :held_back(route) }

  network = daytime.network
  above = nodes_above(network, tap)
  nets = above.filter(node => network.nodes[node].role == :net)
  if nets.is_empty() { return :no_nets }
  if not has_storage(network, nets, tap, above) { return :no_tank }
  if use_overflow(edit losses, nets, liters) { return :tanks_full }
  if use_stranded(edit losses, nets, liters) is some(pipe) { return :stranded(pipe) }
  :too_little
}

spec fn are_all_above(network: Network, nodes: [Size], tap: Size) -> Bool {
  (every node in nodes { node < network.nodes.size }) and every node in 0..network.nodes.size {
    nodes.has(node) == leads(network, tap, :uphill, node)
  }
}

// Those that are the fewest pipes away come first.
fn nodes_above(network: Network, tap: Size) -> List<Size> {
  proved require tap < network.nodes.size
  claim are_all_above(network, result, tap)

  network.all_routes_from(tap, :uphill).map(route => route.end())
}

fn has_storage(network: Network, nets: [Size], tap: Size, above: [Size]) -> Bool {
  proved require are_all_above(network, above, tap) and every net in nets { above.has(net) }
  claim result == any net in nets { has_tank_between(network, net, tap) }

  for net in nets {
    if not routes_to_tanks(network, net, tap, above).is_empty() { return true }
  }

  false
}

// Leads down from the net to each tank that's between it and the tap.
fn routes_to_tanks(network: Network, net: Size, tap: Size, above: [Size]) -> List<Route> {
  proved require net < network.nodes.size and are_all_above(network, above, tap)
  claim every route in result {
    network.is_chain(net, :downhill, route) and is_tank_between(network, net, route.end(), tap)
  }

  claim every tank in 0..network.nodes.size {
    if is_tank_between(network, net, tank, tap) {
      any route in result { route.end() == tank }
    }
  }

  claim result.is_empty() == not has_tank_between(network, net, tap)

  network.all_routes_from(net, :downhill)
    .filter(route => above.has(route.end()) and network.nodes[route.end()].is_tank())
}

// A tank above the tap is the better clue, so it's looked for first.
fn route_to_water(daytime: Shift, tap: Size) -> Route? {
  proved require tap < daytime.accounts.size
  claim if result is some(route) { leads_to_water(daytime, tap, route) }
  claim if result is none {
    every route: Route { not leads_to_water(daytime, tap, route) }
  }

  network = daytime.network
  for route in network.all_routes_from(tap, :uphill) + network.all_routes_from(tap, :either_way) {
    if network.nodes[route.end()].is_tank() and daytime.accounts[route.end()].held > 0 {
      return route
    }
  }

  none
}

fn note_losses(edit losses: Map<Size, Losses>, night: Shift) {
  claim every _, lost in losses {
    if lost.tight_pipe is some(link) { names_pipe(old losses, link) or strands_water(night, link) }
  }

  for net, account in night.accounts {
    if account.spilled == 0 { continue }
    edit lost = losses.get_or_insert(net, Losses {})
    routes = night.network.all_routes_from(net, :downhill)
    if routes.first_where(route => room_in(night, route.end()) > 0) is some(route) {
      lost.stranded = plus(lost.stranded, account.spilled)
      lost.tight_pipe = route.links.first_where(link => night.spare(link) == 0)
    } else {
      lost.overflowed = plus(lost.overflowed, account.spilled)
    }
  }
}

// Sets a shortage against what these nets have overflowed, if that's enough to cover it. A spilled
// liter explains only one missing liter, so one wet night can't excuse a whole dry season.
fn use_overflow(edit losses: Map<Size, Losses>, nets: [Size], liters: Liters) -> Bool {
  claim names_no_new_pipe(losses, old losses)

  if total(nets, net => losses.get(net)?.overflowed else 0) < liters { return false }

  var left = liters
  for net in nets {
    edit lost = losses.get_or_insert(net, Losses {})
    share = min(left, lost.overflowed)
    lost.overflowed -= share
    left -= share
  }

  true
}

// Sets a shortage against one net's stranded water, and returns the pipe that stranded it.
fn use_stranded(edit losses: Map<Size, Losses>, nets: [Size], liters: Liters) -> Size? {
  claim names_no_new_pipe(losses, old losses)
  claim if result is some(link) { names_pipe(old losses, link) }

  for net in nets {
    edit lost = losses.get_or_insert(net, Losses {})
    if lost.stranded >= liters {
      lost.stranded -= liters
      return lost.tight_pipe
    }
  }

  none
}
