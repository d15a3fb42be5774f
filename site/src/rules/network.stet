// The waterworks as the water sees them: nodes at heights, and the pipes that link them.
import ./hydraulics { Bore, Flow, Height, Liters, Profile, flow_through, has_height_to_flow }
import ./sums { plus, too_large }

pub type Role = net | tank(holds: Liters) | tap(needs: Liters)

// `number` tells the node from the others of its kind.
pub data Node { role: Role, number: Size, height: Height }

pub fn Node.is_tank(self) -> Bool { @role is :tank(_) }

// How much the node can keep until tomorrow.
pub fn Node.holds(self) -> Liters {
  if @role is :tank(liters) { liters } else { 0 }
}

// How much people come to draw from the node each day.
pub fn Node.needs(self) -> Liters {
  if @role is :tap(liters) { liters } else { 0 }
}

// A level pipe carries nothing, but a shortage is still traced up it, so it needs an upper end.
pub fn Node.is_above(self, other: Node) -> Bool {
  @height > other.height or @height == other.height and @rank() < other.rank()
}

// Ties go to a net before a tank, to a tank before a tap, and then to the lower number.
pub fn Node.rank(self) -> (Int, Size) {
  match @role {
    :net => (0, @number)
    :tank(_) => (1, @number)
    :tap(_) => (2, @number)
  }
}

// A pipe, which runs from the node `upper` to the node `lower`.
pub type Link {
  pub readonly upper: Size,
  pub readonly lower: Size,
  pub readonly profile: Profile,
  pub readonly flow: Flow,
}
  claim if @flow.capacity > 0 { has_height_to_flow(@profile) }

pub fn Link.new(upper: Size, lower: Size, profile: Profile, bore: Bore, has_valves: Bool) -> Link {
  Link { upper, lower, profile, flow: flow_through(profile, bore, has_valves) }
}

pub data Network { nodes: List<Node>, links: List<Link> } where links.all(link => fits(link, nodes))

// A pipe's two ends are at the heights of the nodes that it joins.
fn fits(link: Link, nodes: [Node]) -> Bool {
  link.upper < nodes.size
    and link.lower < nodes.size
    and link.profile.start() == nodes[link.upper].height
    and link.profile.end() == nodes[link.lower].height
}

// A walk along the pipes. `links[i]` leads from `stops[i]` to the next stop.
pub data Route { stops: List<Size>, links: List<Size> } where stops.size == links.size + 1

pub fn Route.end(self) -> Size { @stops[@links.size] }

pub fn Route.reversed(self) -> Route {
  Route { stops: @stops.reversed(), links: @links.reversed() }
}

pub type Heading = downhill | uphill | either_way

// A route is as long as its meters of pipe, or as the count of its pipes.
pub type Measure = meters | pipes

fn Link.length(self, measure: Measure) -> Size {
  if measure == :meters { @profile.length } else { 1 }
}

pub spec fn Network.joins(self, link: Size, one: Size, other: Size) -> Bool {
  link < @links.size
    and (@links[link].upper == one and @links[link].lower == other
      or @links[link].upper == other and @links[link].lower == one)
}

pub spec fn Network.is_walk_from(self, start: Size, route: Route) -> Bool {
  route.stops[0] == start and route.end() < @nodes.size and every i in 0..route.links.size {
    @joins(route.links[i], route.stops[i], route.stops[i + 1])
  }
}

// The route is a walk that keeps to its heading, and to the pipes that are allowed.
pub spec fn Network.is_allowed_walk(
  self,
  start: Size,
  heading: Heading,
  is_allowed: [Bool],
  route: Route,
) -> Bool {
  @is_walk_from(start, route) and every i, link in route.links {
    is_allowed[link] and @links[link].crossed_from(route.stops[i], heading) == route.stops[i + 1]
  }
}

// The route is a walk that keeps to its heading, by any pipes at all.
pub spec fn Network.is_chain(self, start: Size, heading: Heading, route: Route) -> Bool {
  @is_walk_from(start, route) and every i, link in route.links {
    match heading {
      :downhill => @links[link].upper == route.stops[i]
      :uphill => @links[link].lower == route.stops[i]
      :either_way => true
    }
  }
}

// No pipe on the route is blocked. One that's only at its limit is still open.
pub spec fn Network.is_open(self, route: Route) -> Bool {
  every link in route.links { @links[link].flow.capacity > 0 }
}

pub spec fn Network.is_first_blocked(self, route: Route, blocked: Size) -> Bool {
  any step, link in route.links {
    link == blocked
      and @links[link].flow.capacity == 0
      and every earlier in 0..step { @links[route.links[earlier]].flow.capacity > 0 }
  }
}

pub spec fn Network.length_of(self, links: [Size], measure: Measure) -> Int {
  links.sum(link => Int(@links[link].length(measure)))
}

// The first route is the shorter, or is as long and doesn't end at a node of later rank.
pub spec fn Network.is_as_near(self, one: Route, other: Route, measure: Measure) -> Bool {
  (length, other_length) = (@length_of(one.links, measure), @length_of(other.links, measure))
  length < other_length
    or length == other_length and @nodes[one.end()].rank() <= @nodes[other.end()].rank()
}

// Gives the shortest route to each node that can be reached by allowed pipes, starting with the
// nearest, which is `start` itself. The nodes' ranks settle ties, so the links' order never does.
pub fn Network.routes_from(
  self,
  start: Size,
  heading: Heading,
  is_allowed: [Bool],
  measure: Measure = :meters,
) -> List<Route> {
  require start < @nodes.size and is_allowed.size == @links.size
  claim every route in result { @is_allowed_walk(start, heading, is_allowed, route) }
  claim every later in 0..result.size {
    every earlier in 0..later { @is_as_near(result[earlier], result[later], measure) }
  }

  claim every other: Route {
    if @is_allowed_walk(start, heading, is_allowed, other) {
      any route in result {
        route.end() == other.end() and @is_as_near(route, other, measure)
      }
    }
  }

  best = @search(start, heading, is_allowed, measure)
  prove every other: Route {
    if @is_allowed_walk(start, heading, is_allowed, other) {
      best[other.end()] is some(found) and found.length <= @length_of(other.links, measure)
    }
  } by {
    if @is_allowed_walk(start, heading, is_allowed, other) {
      no_walk_is_shorter(self, start, heading, is_allowed, measure, best, other, other.links.size)
    }
  }

  best
    .filter_map(found => found)
    .sorted_by(found => (found.length, @nodes[found.route.end()].rank()))
    .map(found => found.route)
}

data Found { route: Route, length: Int }

// Finds the best route to each node. A node waits to be gone on from whenever its route improves.
fn Network.search(
  self,
  start: Size,
  heading: Heading,
  is_allowed: [Bool],
  measure: Measure,
) -> List<Found?> {
  require start < @nodes.size and is_allowed.size == @links.size
  claim never panics except [too_large]
  claim @has_true_routes(result, start, heading, is_allowed, measure)
  claim every node in 0..@nodes.size {
    every index, link in @links {
      if is_allowed[index] { is_no_shortcut(result, node, link, heading, measure) }
    }
  }

  var best: List<Found?> = List.filled(@nodes.size, none)
  best[start] = Found { route: Route { stops: [start], links: [] }, length: 0 }
  var waiting: List<Size> = [start]
  while not waiting.is_empty() {
    // This is what rules out the panic below.
    invariant every at in waiting { at < best.size and best[at] is not none }
    invariant @has_true_routes(best, start, heading, is_allowed, measure)
    invariant every at in 0..@nodes.size {
      waiting.has(at) or every i, pipe in @links {
        if is_allowed[i] { is_no_shortcut(best, at, pipe, heading, measure) }
      }
    }

    node = waiting.remove(0)
    here = copy best[node] else panic("a node waits only once it has a route")
    for index, link in @links {
      invariant @has_true_routes(best, start, heading, is_allowed, measure)
      invariant best[node] is some(now) and now.length == here.length
      invariant every at in 0..@nodes.size {
        waiting.has(at) or every i, pipe in @links {
          if is_allowed[i] and (at != node or i < index) {
            is_no_shortcut(best, at, pipe, heading, measure)
          }
        }
      }

      next = link.crossed_from(node, heading) else continue
      if not is_allowed[index] { continue }
      onward = Found {
        route: Route { stops: here.route.stops + [next], links: here.route.links + [index] },
        length: plus(here.length, link.length(measure)),
      }

      if best[next] is some(known) and not @is_better(onward, known) { continue }
      best[next] = onward
      if not waiting.has(next) { waiting.push(next) }
    }
  }

  best
}

// The start is no distance away, and each route leads to its own node and is as long as is noted.
spec fn Network.has_true_routes(
  self,
  best: [Found?],
  start: Size,
  heading: Heading,
  is_allowed: [Bool],
  measure: Measure,
) -> Bool {
  best.size == @nodes.size
    and best[start] is some(origin)
    and origin.length <= 0
    and every node, entry in best {
      if entry is some(found) {
        @is_allowed_walk(start, heading, is_allowed, found.route)
          and found.route.end() == node
          and found.length == @length_of(found.route.links, measure)
      }
    }
}

// Going on from the node by this link wouldn't shorten the route to its other end.
spec fn is_no_shortcut(
  best: [Found?],
  node: Size,
  link: Link,
  heading: Heading,
  measure: Measure,
) -> Bool {
  if best[node] is some(here) and link.crossed_from(node, heading) is some(next) {
    best[next] is some(there) and there.length <= here.length + link.length(measure)
  } else {
    true
  }
}

// Where no one link is a shortcut, no walk is, however many of its steps are taken.
proof fn no_walk_is_shorter(
  network: Network,
  start: Size,
  heading: Heading,
  is_allowed: [Bool],
  measure: Measure,
  best: [Found?],
  walk: Route,
  steps: Size,
) {
  require best.size == network.nodes.size and is_allowed.size == network.links.size
  require start < best.size and best[start] is some(origin) and origin.length <= 0
  require every node in 0..best.size {
    every index, link in network.links {
      if is_allowed[index] { is_no_shortcut(best, node, link, heading, measure) }
    }
  }

  require network.is_allowed_walk(start, heading, is_allowed, walk) and steps <= walk.links.size
  claim best[walk.stops[steps]] is some(found)
    and found.length <= network.length_of(walk.links[..steps], measure)

  if steps > 0 {
    no_walk_is_shorter(network, start, heading, is_allowed, measure, best, walk, steps - 1)
  }
}

// Two routes that are equally long are compared at the first stop where they differ.
fn Network.is_better(self, one: Found, other: Found) -> Bool {
  proved require @has_stops(one.route) and @has_stops(other.route)

  if one.length != other.length { return one.length < other.length }
  @ranks_along(one.route) < @ranks_along(other.route)
}

spec fn Network.has_stops(self, route: Route) -> Bool {
  every node in route.stops { node < @nodes.size }
}

fn Network.ranks_along(self, route: Route) -> List<(Int, Size)> {
  proved require @has_stops(route)

  route.stops.map(node => @nodes[node].rank())
}

// The first route has fewer pipes, or has as many and doesn't end at a node of later rank.
pub spec fn Network.has_as_few_pipes(self, one: Route, other: Route) -> Bool {
  one.links.size < other.links.size
    or one.links.size == other.links.size and @nodes[one.end()].rank() <= @nodes[other.end()].rank()
}

// The routes by any pipe, whether or not water can get through it. These are for tracing a
// shortage, which looks first at what's the fewest pipes away.
pub fn Network.all_routes_from(self, start: Size, heading: Heading) -> List<Route> {
  require start < @nodes.size
  claim every route in result { @is_chain(start, heading, route) }
  claim every other: Route {
    if @is_chain(start, heading, other) {
      any route in result {
        route.end() == other.end() and route.links.size <= other.links.size
      }
    }
  }

  claim every later in 0..result.size {
    every earlier in 0..later { @has_as_few_pipes(result[earlier], result[later]) }
  }

  @routes_from(start, heading, List.filled(@links.size, true), measure: :pipes)
}

// The routes that water could take, if no pipe were at its limit.
pub fn Network.open_routes_from(self, start: Size, heading: Heading) -> List<Route> {
  require start < @nodes.size
  claim every route in result { @is_chain(start, heading, route) and @is_open(route) }
  claim every other: Route {
    if @is_chain(start, heading, other) and @is_open(other) {
      any route in result { route.end() == other.end() }
    }
  }

  @routes_from(start, heading, @links.map(link => link.flow.capacity > 0))
}

pub fn Network.first_blocked(self, route: Route) -> Size? {
  proved require every link in route.links { link < @links.size }
  claim if result is some(link) { @is_first_blocked(route, link) } else { @is_open(route) }

  try route.links.first_where(link => @links[link].flow.capacity == 0)
}

fn Link.crossed_from(self, node: Size, heading: Heading) -> Size? {
  if node == @upper and heading != :uphill { return @lower }
  if node == @lower and heading != :downhill { return @upper }
  none
}
