// The waterworks as the water sees them: nodes at heights, and the pipes that link them.
import ./hydraulics { Bore, Flow, Height, Liters, Profile, flow_through, has_height_to_flow }

pub type Role = net | tank(holds: Liters) | tap(needs: Liters)
pub data Node { role: Role, height: Height }

pub fn Node.is_tank(self) -> Bool { @role is :tank(_) }

// How much the node can keep until tomorrow.
pub fn Node.holds(self) -> Liters {
  if @role is :tank(liters) { liters } else { 0 }
}

// How much people come to draw from the node each day.
pub fn Node.needs(self) -> Liters {
  if @role is :tap(liters) { liters } else { 0 }
}

// A pipe, which runs from the node `upper` to the node `lower`.
pub type Link {
  pub readonly upper: Size,
  pub readonly lower: Size,
  pub readonly profile: Profile,
  pub readonly flow: Flow,
}
  claim if @flow.capacity > 0 { has_height_to_flow(@profile) }

pub fn Link.new(upper: Size, lower: Size, profile: Profile, bore: Bore, has_valves: Bool) -> Link {
  Link { upper, lower, profile, flow: flow_through(profile, bore, has_valves) }
}

pub data Network { nodes: List<Node>, links: List<Link> } where links.all(link => fits(link, nodes))

// A pipe's two ends are at the heights of the nodes that it joins.
fn fits(link: Link, nodes: [Node]) -> Bool {
  link.upper < nodes.size
    and link.lower < nodes.size
    and link.profile.start() == nodes[link.upper].height
    and link.profile.end() == nodes[link.lower].height
}

// A walk along the pipes. `links[i]` leads from `stops[i]` to the next stop.
pub data Route { stops: List<Size>, links: List<Size> } where stops.size == links.size + 1

pub fn Route.end(self) -> Size { @stops[@links.size] }

pub type Heading = downhill | uphill | either_way

pub spec fn Network.joins(self, link: Size, one: Size, other: Size) -> Bool {
  link < @links.size
    and (@links[link].upper == one and @links[link].lower == other
      or @links[link].upper == other and @links[link].lower == one)
}

pub spec fn Network.is_walk_from(self, start: Size, route: Route) -> Bool {
  route.stops[0] == start and route.end() < @nodes.size and every i in 0..route.links.size {
    @joins(route.links[i], route.stops[i], route.stops[i + 1])
  }
}

// Gives a route to each node that can be reached by open pipes, starting with the nearest, which
// is `start` itself.
pub fn Network.routes_from(self, start: Size, heading: Heading, is_open: [Bool]) -> List<Route> {
  require start < @nodes.size and is_open.size == @links.size
  claim every route in result { @is_walk_from(start, route) }

  var routes: List<Route> = [Route { stops: [start], links: [] }]
  var is_reached = List.filled_by(@nodes.size, node => node == start)
  var done = 0
  while done < routes.size {
    route = copy routes[done]
    for index, link in @links {
      next = link.crossed_from(route.end(), heading) else continue
      if is_reached[next] or not is_open[index] { continue }
      is_reached[next] = true
      routes.push(Route { stops: route.stops + [next], links: route.links + [index] })
    }

    done += 1
  }

  routes
}

// The same, by any pipe, whether or not water can get through it.
pub fn Network.all_routes_from(self, start: Size, heading: Heading) -> List<Route> {
  require start < @nodes.size

  @routes_from(start, heading, List.filled(@links.size, true))
}

fn Link.crossed_from(self, node: Size, heading: Heading) -> Size? {
  if node == @upper and heading != :uphill { return @lower }
  if node == @lower and heading != :downhill { return @upper }
  none
}
