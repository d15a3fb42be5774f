// Small networks for the rules' tests.
import ./hydraulics { Height, Liters, Profile }
import ./network { Link, Network, Node }
import ./season { Day, run_season }

pub fn net(height: Height) -> Node { Node { role: :net, height } }
pub fn tank(height: Height, holds: Liters) -> Node { Node { role: :tank(holds), height } }
pub fn tap(height: Height, needs: Liters) -> Node { Node { role: :tap(needs), height } }

// Joins the nodes by thin hoses of 400 m, so a fall of 104 m carries 1,000 L, and one of 29 m
// carries 500 L. The hoses at the positions in `blocked` cross a mountain.
pub fn piped(nodes: List<Node>, pipes: [(Size, Size)], blocked: [Size] = []) -> Network {
  var links = List<Link>()
  for index, (one, other) in pipes {
    (upper, lower) = if nodes[one].height >= nodes[other].height {
      (one, other)
    } else {
      (other, one)
    }

    (start, end) = (nodes[upper].height, nodes[lower].height)
    middle = if blocked.has(index) { 9000 } else { end }
    links.push(
      Link(upper, lower, Profile { heights: [start, middle, end], length: 400 }, :thin, false)
    )
  }

  Network { nodes, links }
}

// A generated network has six nodes, which is few enough for its pipes to meet.
pub type Place = Int where 0 <= it < 6
pub type Step = Int where 0 <= it <= 8
pub type Kind = net | tank | tap
pub data Sketch { nodes: [(Kind, Step, Step); 6], pipes: List<(Place, Place)>, blocked: Place }

pub fn Sketch.network(self) -> Network {
  nodes = @nodes.map(((kind, level, size)) => match kind {
    :net => net(level * 30)
    :tank => tank(level * 30, size * 250)
    :tap => tap(level * 30, size * 100)
  })

  piped(nodes, @pipes.map(((one, other)) => (Size(one), Size(other))), blocked: [@blocked])
}

// A slow and plain answer to which nodes are joined to `start`.
pub fn joined_to(network: Network, start: Size) -> List<Size> {
  var joined: List<Size> = [start]
  for _ in network.nodes {
    for link in network.links {
      if joined.has(link.upper) and not joined.has(link.lower) { joined.push(link.lower) }
      if joined.has(link.lower) and not joined.has(link.upper) { joined.push(link.upper) }
    }
  }

  joined.sorted()
}

// Runs a season in which every net catches the same on any one night.
pub fn season_of(network: Network, nights: [Liters]) -> List<Day> {
  catches = nights.map(liters => network.nodes.map(node => if node.role == :net {
    liters
  } else {
    Liters(0)
  }))

  run_season(Frozen.of(network), catches)
}
