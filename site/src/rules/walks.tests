// Slow and plain ways to follow the pipes, for the models. They call none of the game's own
// searches.
import ./network { Heading, Link, Network, Node }

// The order that settles a tie between two parts.
pub fn kind_and_number(node: Node) -> (Int, Int) {
  match node.role {
    :net => (0, node.number)
    :tank(_) => (1, node.number)
    :tap(_) => (2, node.number)
  }
}

// `stops` has the kind and the number of each part on the way.
pub data Way { end: Size, links: List<Size> = [], stops: List<(Int, Int)> = [] }

pub type Pipes = any_pipes | open_pipes

// The ways that go on from this one by one more pipe.
pub fn steps_on(network: Network, way: Way, heading: Heading, pipes: Pipes) -> List<Way> {
  var ways = List<Way>()
  for index, link in network.links {
    goes_down = way.end == link.upper and heading is :downhill | :either_way
    goes_up = way.end == link.lower and heading is :uphill | :either_way
    if not (goes_down or goes_up) or pipes == :open_pipes and is_blocked(link) { continue }
    end = if goes_down { link.lower } else { link.upper }
    stops = way.stops + [kind_and_number(network.nodes[end])]
    ways.push(Way { end, links: way.links + [index], stops })
  }

  ways
}

fn is_blocked(link: Link) -> Bool { link.flow.blockage is not none }

// The way by the fewest pipes to each part that can be reached, the start included. They're listed
// by that count, and then by the part's kind and number.
pub fn ways_from(network: Network, start: Size, heading: Heading, pipes: Pipes) -> List<Way> {
  var ways: List<Way> = [Way { end: start }]
  for count in 0..network.nodes.size {
    longer = ways
      .filter(way => way.links.size == count)
      .flat_map(way => steps_on(network, way, heading, pipes))
    for way in longer.sorted_by(way => way.stops) {
      if ways.all(known => known.end != way.end) { ways.push(way) }
    }
  }

  ways.sorted_by(way => (way.links.size, kind_and_number(network.nodes[way.end])))
}

pub fn reached_from(network: Network, start: Size, heading: Heading, pipes: Pipes) -> List<Size> {
  ways_from(network, start, heading, pipes).map(way => way.end)
}

pub fn ways_to_tanks(network: Network, start: Size, heading: Heading) -> List<Way> {
  ways_from(network, start, heading, :any_pipes)
    .filter(way => network.nodes[way.end].role is :tank(_))
}

// The ways down from the net to the tanks that are above the tap.
pub fn ways_between(network: Network, net: Size, tap: Size) -> List<Way> {
  above = reached_from(network, tap, :uphill, :any_pipes)
  ways_to_tanks(network, net, :downhill).filter(way => above.has(way.end))
}

// The pipe to name, if these ways lead from the start to some tanks, and no way to any is open.
pub fn first_block(network: Network, start: Size, heading: Heading, ways: [Way]) -> Size? {
  reached = reached_from(network, start, heading, :open_pipes)
  if ways.is_empty() or ways.any(way => reached.has(way.end)) { return none }
  ways[0].links.filter(link => is_blocked(network.links[link]))[0]
}
