// Which tank is the nearest, and sending water to it or from it.
import ./hydraulics { Liters }
import ./network { Heading, Network, Route }
import ./shift { Shift }

// Leads down from a net to a tank with room, or up from a tap to a tank with water.
pub fn route_to_nearest(shift: Shift, start: Size, heading: Heading) -> Route? {
  require start < shift.accounts.size and heading != :either_way
  claim if result is some(route) { could_serve(shift, start, heading, route) }
  claim every other: Route {
    if could_serve(shift, start, heading, other) {
      result is some(route) and not goes_before(shift.network, other, route)
    }
  }

  routes = shift.network.routes_from(start, heading, pipes_under_limit(shift))
  routes.first_where(route => if heading == :downhill {
    room_in(shift, route.end()) > 0
  } else {
    shift.accounts[route.end()].held > 0
  })
}

// Returns the liters that went, which are all that the net, the tank and the pipes allow.
pub fn fill_by(edit shift: Shift, net: Size, route: Route) -> Liters {
  proved require is_nearest(shift, net, :downhill, route) and shift.accounts[net].held > 0

  spec room =
    (old shift).network.nodes[route.end()].holds() - (old shift).accounts[route.end()].held
  spec most = min((old shift).accounts[net].held, room)
  claim shift.has_sent(old shift, net, route.end(), route.links, result)
  claim 0 < result <= most and (result == most or shift.has_full_pipe(route.links))

  shift.send_down(route, min(shift.accounts[net].held, room_in(shift, route.end())))
}

// Returns the liters that came, which are all that the tap, the tank and the pipes allow.
pub fn draw_by(edit shift: Shift, tap: Size, route: Route) -> Liters {
  proved require is_nearest(shift, tap, :uphill, route) and shortage_at(shift, tap) > 0

  spec wanted = (old shift).network.nodes[tap].needs() - (old shift).accounts[tap].used
  spec most = min(wanted, (old shift).accounts[route.end()].held)
  claim shift.has_sent(old shift, route.end(), tap, route.links, result)
  claim 0 < result <= most and (result == most or shift.has_full_pipe(route.links))

  shift.send_down(route.reversed(), min(shortage_at(shift, tap), shift.accounts[route.end()].held))
}

pub spec fn is_nearest(shift: Shift, start: Size, heading: Heading, route: Route) -> Bool {
  could_serve(shift, start, heading, route) and every other: Route {
    if could_serve(shift, start, heading, other) { not goes_before(shift.network, other, route) }
  }
}

pub spec fn has_no_route(shift: Shift, start: Size, heading: Heading) -> Bool {
  every route: Route { not could_serve(shift, start, heading, route) }
}

// Every pipe on the route runs the right way and is under its limit, and the route's end could take
// water from a net above, or give it to a tap below.
pub spec fn could_serve(shift: Shift, start: Size, heading: Heading, route: Route) -> Bool {
  (network, end) = (shift.network, route.end())
  network.is_walk_from(start, route)
    and (every i, index in route.links {
      link = network.links[index]
      shift.passages[index].liters < link.flow.capacity
        and route.stops[i] == if heading == :downhill { link.upper } else { link.lower }
    })
    and if heading == :downhill {
      shift.accounts[end].held < network.nodes[end].holds()
    } else {
      shift.accounts[end].held > 0
    }
}

pub spec fn meters_along(network: Network, route: Route) -> Int {
  route.links.sum(link => Int(network.links[link].profile.length))
}

// The first route has fewer meters of pipe, or has as many and ends at a tank with a lower number.
pub spec fn goes_before(network: Network, one: Route, other: Route) -> Bool {
  (end, other_end) = (network.nodes[one.end()], network.nodes[other.end()])
  meters_along(network, one) < meters_along(network, other)
    or meters_along(network, one) == meters_along(network, other)
      and end.is_tank()
      and other_end.is_tank()
      and end.number < other_end.number
}

fn pipes_under_limit(shift: Shift) -> List<Bool> {
  List.filled_by(shift.passages.size, link => shift.spare(link) > 0)
}

pub fn room_in(shift: Shift, node: Size) -> Int {
  require node < shift.accounts.size

  shift.network.nodes[node].holds() - shift.accounts[node].held
}

pub fn shortage_at(shift: Shift, node: Size) -> Liters {
  require node < shift.accounts.size

  shift.network.nodes[node].needs() - shift.accounts[node].used
}
