// The routes down from a net to a tank, or up from a tap to one, and the pipe that blocks them.
import ./network { Heading, Network, Route }

// Where a route starts, and which tanks it may end at. `tank_between` leads down from the net to a
// tank that's above the tap.
pub type Goal = any_tank(start: Size, Heading) | tank_between(net: Size, tap: Size)

// A chain of pipes, open or not, leads that way from one node to the other.
pub spec fn leads(network: Network, from: Size, heading: Heading, to: Size) -> Bool {
  any route: Route { network.is_chain(from, heading, route) and route.end() == to }
}

pub spec fn is_route_to(network: Network, goal: Goal, route: Route) -> Bool {
  network.nodes.get(route.end()) is some(end) and end.role is :tank(_) and match goal {
    :any_tank(start, heading) => network.is_chain(start, heading, route)
    :tank_between(net, tap) =>
      network.is_chain(net, :downhill, route) and leads(network, tap, :uphill, route.end())
  }
}

pub spec fn is_piped_to(network: Network, goal: Goal) -> Bool {
  any route: Route { is_route_to(network, goal, route) }
}

pub spec fn has_open_route_to(network: Network, goal: Goal) -> Bool {
  any route: Route { is_route_to(network, goal, route) and network.is_open(route) }
}

pub spec fn is_cut_off_from(network: Network, goal: Goal) -> Bool {
  is_piped_to(network, goal) and not has_open_route_to(network, goal)
}

// The pipe is the first blocked one on the way to whichever of the tanks is the fewest pipes from
// the start, and then has the lower number.
pub spec fn is_first_block(network: Network, goal: Goal, link: Size) -> Bool {
  any route: Route {
    is_route_to(network, goal, route)
      and network.is_first_blocked(route, link)
      and every other: Route {
        if is_route_to(network, goal, other) { network.has_as_few_pipes(route, other) }
      }
  }
}

// There's a route with the fewest pipes to each of the tanks, and to nothing else. They're in order
// of that count, and then of the tank's number.
pub spec fn are_routes_to(network: Network, goal: Goal, routes: [Route]) -> Bool {
  (every route in routes { is_route_to(network, goal, route) })
    and (every other: Route {
      if is_route_to(network, goal, other) {
        any route in routes {
          route.end() == other.end() and route.links.size <= other.links.size
        }
      }
    })
    and every later in 0..routes.size {
      every earlier in 0..later { network.has_as_few_pipes(routes[earlier], routes[later]) }
    }
}

pub spec fn are_all_above(network: Network, nodes: [Size], tap: Size) -> Bool {
  (every node in nodes { node < network.nodes.size }) and every node in 0..network.nodes.size {
    nodes.has(node) == leads(network, tap, :uphill, node)
  }
}

// Those that are the fewest pipes away come first.
pub fn nodes_above(network: Network, tap: Size) -> List<Size> {
  proved require tap < network.nodes.size
  claim are_all_above(network, result, tap)

  network.all_routes_from(tap, :uphill).map(route => route.end())
}

pub fn routes_to_tanks(network: Network, start: Size, heading: Heading) -> List<Route> {
  proved require start < network.nodes.size
  claim are_routes_to(network, :any_tank(start, heading), result)

  network.all_routes_from(start, heading).filter(route => network.nodes[route.end()].is_tank())
}

// Of the net's routes to the tanks `below` it, keeps those that end at a node `above` the tap.
pub fn routes_between(
  network: Network,
  net: Size,
  tap: Size,
  below: [Route],
  above: [Size],
) -> List<Route> {
  proved require are_routes_to(network, :any_tank(net, :downhill), below)
  proved require are_all_above(network, above, tap)
  claim are_routes_to(network, :tank_between(net, tap), result)

  below.filter(route => above.has(route.end()))
}

pub fn reaches_tank(network: Network, start: Size, heading: Heading) -> Bool {
  require start < network.nodes.size
  claim result == has_open_route_to(network, :any_tank(start, heading))

  network.open_routes_from(start, heading).any(route => network.nodes[route.end()].is_tank())
}

// The pipe to blame, if there's no open route to any of the tanks that these routes lead to.
pub fn pipe_that_cuts_off(network: Network, goal: Goal, routes: [Route]) -> Size? {
  proved require are_routes_to(network, goal, routes)
  claim (result is not none) == is_cut_off_from(network, goal)
  claim if result is some(link) { is_first_block(network, goal, link) }

  blocked = try network.first_blocked(try routes.first())
  open_routes = match goal {
    :any_tank(start, heading) => network.open_routes_from(start, heading)
    :tank_between(net, _) => network.open_routes_from(net, :downhill)
  }

  if open_routes.any(open => routes.any(route => route.end() == open.end())) { return none }
  blocked
}
