// Small networks and plans for the rules' tests.
import ./geometry { Bearing, Spot }
import ./guide { example_plan }
import ./harvest { Mesh }
import ./hydraulics { Height, Liters, Profile }
import ./network { Link, Network, Node }
import ./plan { PartId, Pipe, Plan, Tank, TankSize }
import ./season { Day, run_season }
import ./sites { Site, Tap, Village }
import ./terrain { Terrain }

pub fn net(height: Height) -> Node { Node { role: :net, number: 0, height } }

pub fn tank(height: Height, holds: Liters) -> Node {
  Node { role: :tank(holds), number: 0, height }
}

pub fn tap(height: Height, needs: Liters) -> Node { Node { role: :tap(needs), number: 0, height } }

// Numbers the nodes by their positions, and joins them by thin hoses of 400 m, so a fall of 104 m
// carries 1,000 L, and one of 29 m carries 500 L. The hoses at the positions in `blocked` cross a
// mountain.
pub fn piped(nodes: List<Node>, pipes: [(Size, Size)], blocked: [Size] = []) -> Network {
  var links = List<Link>()
  for index, (one, other) in pipes {
    (upper, lower) = if nodes[one].height >= nodes[other].height {
      (one, other)
    } else {
      (other, one)
    }

    (start, end) = (nodes[upper].height, nodes[lower].height)
    middle = if blocked.has(index) { 9000 } else { end }
    links.push(
      Link(upper, lower, Profile { heights: [start, middle, end], length: 400 }, :thin, false)
    )
  }

  Network { nodes: List.filled_by(nodes.size, number => Node { ..nodes[number], number }), links }
}

// A generated network has six nodes, which is few enough for its pipes to meet.
pub type Place = Int where 0 <= it < 6
pub type Step = Int where 0 <= it <= 8
pub type Kind = net | tank | tap
pub data Sketch { nodes: [(Kind, Step, Step); 6], pipes: List<(Place, Place)>, blocked: Place }

pub fn Sketch.network(self) -> Network {
  nodes = @nodes.map(((kind, level, size)) => match kind {
    :net => net(level * 30)
    :tank => tank(level * 30, size * 250)
    :tap => tap(level * 30, size * 100)
  })

  piped(nodes, @pipes.map(((one, other)) => (Size(one), Size(other))), blocked: [@blocked])
}

// Runs a season in which every net catches the same on any one night.
pub fn season_of(network: Network, nights: [Liters]) -> List<Day> {
  catches = nights.map(liters => network.nodes.map(node => if node.role == :net {
    liters
  } else {
    Liters(0)
  }))

  run_season(Frozen.of(network), catches)
}

// A ramp that's half as high as it's far east of the shore, with a tap that's 50 m up.
pub const ramp_site = Site {
  name: "Ramp",
  story: "",
  terrain: Terrain { shore: 100.0, slope: 0.5 },
  taps: [Tap { name: "Well", spot: Spot { x: 200, y: 100 }, needs: 200 }],
  wind: 270,
  swing: 0,
  ordinary_chart: "33...",
  drought_chart: "3....",
  budget: 2000,
  thrifty_price: 1400,
}

// The ramp with a second tap, which is as high as the well and `y` meters south on the map.
pub fn trough_site(needs: Liters, y: Int = 300) -> Site {
  trough = Tap { name: "Trough", spot: Spot { x: 200, y }, needs }
  Site { ..ramp_site, taps: ramp_site.taps + [trough] }
}

// A net at 300 m feeds a tank at 200 m, which feeds the tap. The last pipe is drawn uphill.
pub fn ramp_plan(size: TankSize = :barrel) -> Plan {
  plan_of(270, [(700, 100)], [(500, 100, size)], [(:net(1), :tank(1)), (:tap(0), :tank(1))])
}

// The pipe from the tank to the well bends up over higher ground.
pub fn blocked_well_plan() -> Plan {
  var plan = ramp_plan()
  plan.pipes[2].bends = [Spot { x: 600, y: 200 }]
  plan
}

// Everything is numbered from 1, in the order given. The pipes are thin and straight.
pub fn plan_of(
  facing: Bearing,
  nets: [(Int, Int)],
  tanks: [(Int, Int, TankSize)],
  pipes: [(PartId, PartId)],
) -> Plan {
  var plan = Plan {}
  for i, (x, y) in nets { plan.nets[i + 1] = Mesh { spot: Spot { x, y }, facing } }
  for i, (x, y, size) in tanks { plan.tanks[i + 1] = Tank { spot: Spot { x, y }, size } }
  for i, (from, to) in pipes { plan.pipes[i + 1] = Pipe { from, to } }
  plan
}

// One net feeds one tank, which feeds the first tap.
pub fn simple_plan(net_at: (Int, Int), tank_at: (Int, Int), facing: Bearing) -> Plan {
  plan_of(
    facing,
    [net_at],
    [(tank_at.0, tank_at.1, :small)],
    [(:net(1), :tank(1)), (:tank(1), :tap(0))],
  )
}

// In Caleta Sola, Tank 1 is far above Quay, but is joined to it only by way of Net 2.
pub fn unpiped_tank_plan() -> Plan {
  plan_of(
    240,
    [(620, 250), (680, 340), (595, 190)],
    [(480, 300, :medium), (400, 420, :medium)],
    [
      (:net(1), :tank(1)), (:net(2), :tank(1)), (:net(3), :tank(1)), (:tank(1), :tap(0)),
      (:net(2), :tank(2)), (:tank(2), :tap(1)),
    ],
  )
}

// In Caleta Sola, the net is behind the ridge, and its pipe to the tank crosses the crest.
pub fn blocked_net_plan() -> Plan {
  plan_of(
    240,
    [(820, 300)],
    [(480, 300, :small)],
    [(:net(1), :tank(1)), (:tank(1), :tap(0)), (:tap(0), :tap(1))],
  )
}

// The example, with two nets turned 60° from the wind.
pub fn askew_plan() -> Plan {
  var plan = example_plan()
  for number in [1, 3] { plan.nets[number].facing = 300 }
  plan
}

// The example, with a larger tank, a wider pipe and one more net than an ordinary year needs.
pub fn lavish_plan() -> Plan {
  var plan = example_plan()
  plan.tanks[1].size = :large
  plan.pipes[4].bore = :wide
  plan.nets[4] = Mesh { spot: Spot { x: 720, y: 420 }, facing: 240 }
  plan.pipes[6] = Pipe { from: :net(4), to: :tank(1) }
  plan
}

// The example, with a larger tank, one more net, and a second tank that has no pipes.
pub fn idle_tank_plan() -> Plan {
  var plan = lavish_plan()
  plan.pipes[4].bore = :thin
  plan.tanks[2] = Tank { spot: Spot { x: 400, y: 420 }, size: :large }
  plan
}

// In Las Jorobas, air locks the pipes to both taps.
pub fn air_locked_plan() -> Plan {
  plan_of(
    285,
    [(850, 150), (860, 250), (870, 350), (875, 430)],
    [(790, 280, :medium)],
    [
      (:net(1), :tank(1)), (:net(2), :tank(1)), (:net(3), :tank(1)), (:net(4), :tank(1)),
      (:tank(1), :tap(0)), (:tank(1), :tap(1)),
    ],
  )
}

// In Las Jorobas, the nets feed one tank, whose pipe to Market has valves. School's pipe is the
// last one, and is blocked both from the tank and from Market.
pub fn dry_school_plan(nets: Size, size: TankSize, school_from: PartId) -> Plan {
  spots = [(850, 150), (860, 250), (870, 350)]
  var pipes = List.filled_by(nets, i => (PartId.net(i + 1), PartId.tank(1)))
  pipes.extend([(:tank(1), :tap(0)), (school_from, :tap(1))])
  var plan = plan_of(285, spots[..nets], [(790, 280, size)], pipes)
  plan.pipes[nets + 1].has_valves = true
  plan
}

// In Dos Pueblos, Orchard gets its water by way of Hill town.
pub fn chained_taps_plan() -> Plan {
  plan_of(
    315,
    [(540, 130), (490, 170), (800, 390), (880, 260), (840, 320)],
    [(540, 220, :medium)],
    [
      (:net(1), :tank(1)), (:net(2), :tank(1)), (:net(3), :tank(1)), (:net(4), :tank(1)),
      (:net(5), :tank(1)), (:tank(1), :tap(0)), (:tank(1), :tap(1)), (:tap(0), :tap(2)),
    ],
  )
}

// In Dos Pueblos, 20 nets feed a cascade of 20 tanks. It has 59 pipes, which leaves room to try one
// more between any two parts.
pub fn cascade_plan() -> Plan {
  nets = List.filled_by(20, i => (450 + i % 5 * 45, 60 + i / 5 * 45))
  tanks = List
    .filled_by(20, i => (300 + i % 5 * 45, 240 + i / 5 * 45, TankSize.barrel))
    .sorted_by(((x, y, _)) => -Village.pueblos.site().terrain.height(Spot { x, y }))
  var pipes: List<(PartId, PartId)> = [(:tank(12), :tap(1)), (:tank(12), :tap(2))]
  for number in 1..=20 {
    pipes.push((:net(number), :tank(1)))
    for lower in number + 1..=min(number + 2, 20) { pipes.push((:tank(number), :tank(lower))) }
  }

  plan_of(270, nets, tanks, pipes)
}
