import ./hydraulics { Profile }
import ./network { Link, Network }
import ./samples { Sketch, Step, net, piped, season_of, tank, tap }
import ./season { run_season, totals }
import ./walks { reached_from }

fn reasons(network: Network, nights: [Liters]) -> List<Reason> {
  find_shortages(season_of(network, nights)).map(shortage => shortage.reason)
}

fn line(holds: Liters, blocked: [Size] = []) -> Network {
  piped([net(308), tank(204, holds), tap(100, 200)], [(0, 1), (1, 2)], blocked)
}

test "a tap that gets all it needs isn't listed" { expect reasons(line(1000), [400, 0]).is_empty() }

test "with nothing spilled, a shortage is down to collection" {
  expect find_shortages(season_of(line(1000), [250, 0]))
    == [Shortage { day: 1, tap: 2, liters: 150, reason: :too_little }]
}

test "storage is blamed only for as much as overflowed" {
  expect reasons(line(200), [650, 0, 0, 0]) == [:tanks_full, :tanks_full, :too_little]
}

test "an overflow that comes later doesn't explain a shortage" {
  expect reasons(line(200), [0, 900]) == [:too_little]
}

test "another tap's overflow doesn't explain a shortage" {
  nodes = [net(308), tank(204, 0), net(308), tank(204, 1000), tap(100, 200)]
  expect reasons(piped(nodes, [(0, 1), (2, 3), (3, 4)]), [200, 0]) == [:too_little]
}

// The first net feeds both taps, and overflows only enough to explain one of their shortages.
test "which net's overflow explains a shortage doesn't depend on which was piped first" {
  nodes = [net(400), net(400), tank(300, 200), tank(300, 200), tap(100, 200), tap(150, 200)]
  (first, second) = each((Size(0), Size(1)), (Size(1), Size(0)))
  network = piped(nodes, [(first, 2), (second, 2), (0, 3), (2, 4), (3, 5)])
  expect reasons(network, [600, 0]) == [:tanks_full, :too_little]
}

test "the overflow that's the fewest pipes away is used first, however long those pipes are" {
  nodes = [
    net(400), net(400), tank(300, 200), tank(300, 200), tap(100, 200), tap(150, 200), net(450),
  ]

  short = piped(nodes, [(1, 2), (6, 1), (6, 3), (2, 4), (3, 5)])
  long = Link(0, 2, Profile { heights: [400, 300], length: 2000 }, :wide, false)
  network = Network { ..short, links: short.links + [long] }

  // The first net's overflow explains the lower tap, which leaves the last net's for the other.
  days = run_season(Frozen.of(network), [[400, 0, 0, 0, 0, 0, 400], [0, 0, 0, 0, 0, 0, 0]])
  expect find_shortages(days).map(shortage => shortage.reason) == [:tanks_full, :tanks_full]
}

test "a blocked pipe below a tank with water is plumbing, down to the last liter" {
  expect reasons(line(1000, blocked: [1]), [1]) == [:held_back(Route { stops: [2, 1], links: [1] })]
  expect reasons(line(1000, blocked: [1]), [0]) == [:too_little]
}

test "a blocked pipe above an empty tank isn't plumbing, but is named" {
  expect reasons(line(1000, blocked: [0]), [300]) == [:stranded(0)]
}

test "a net that's cut off doesn't overflow a tank that another net fills" {
  nodes = [net(308), net(308), tank(204, 200), tap(100, 200)]
  network = piped(nodes, [(0, 2), (1, 2), (2, 3)], blocked: [0])
  expect reasons(network, [200, 0]) == [:stranded(0)]
}

test "an open route to another tap's tank doesn't make a cut off net's spill overflow" {
  nodes = [net(308), net(308), tank(204, 200), tap(100, 200), tank(204, 0)]
  network = piped(nodes, [(0, 2), (1, 2), (2, 3), (0, 4)], blocked: [0])
  expect reasons(network, [200, 0]) == [:stranded(0)]
}

test "a net with a longer way round its blocked pipe can overflow the tank" {
  nodes = [net(412), net(308), tank(204, 200), tap(100, 200)]
  network = piped(nodes, [(0, 2), (0, 1), (1, 2), (2, 3)], blocked: [0])
  expect reasons(network, [200, 0]) == [:tanks_full]
}

// The net's pipe carries 1,000 L, which just fills the tank.
test "a pipe that's only at its limit is still open" {
  expect reasons(line(1000), [1200, 0, 0, 0, 0, 0]) == [:tanks_full]
}

// The tank that's named is full, since it holds nothing.
test "a cut off net's pipe is on the way to the tank with the fewest pipes, then the lower number" {
  nodes = [net(400), tank(200, 500), tank(300, 0), tank(300, 500), tap(100, 200)]
  network = piped(nodes, [(0, 3), (3, 1), (0, 2), (2, 4), (1, 4)], blocked: [0, 2])
  expect reasons(network, [200]) == [:stranded(2)]
}

test "of two blocked routes with as few pipes, the one by way of a net is named, at its first block" {
  nodes = [net(400), tap(300, 0), net(300), tank(200, 500), tap(100, 200)]
  network = piped(nodes, [(0, 1), (1, 3), (2, 3), (0, 2), (3, 4)], blocked: [0, 2, 3])
  days = run_season(Frozen.of(network), [[200, 0, 0, 0, 0]])
  expect find_shortages(days).map(shortage => shortage.reason) == [:stranded(3)]
}

test "a pipe is named only for as much as it stranded" {
  expect reasons(line(1000, blocked: [0]), [400, 0, 0]) == [:stranded(0), :stranded(0), :too_little]
}

test "of two tanks with water, the one above the tap is named, though the other is nearer" {
  nodes = [net(400), tank(300, 100), net(200), tap(100, 200), tank(50, 500)]
  network = piped(nodes, [(0, 1), (1, 2), (2, 3), (3, 4), (0, 4)], blocked: [1])
  expect reasons(network, [300]) == [:held_back(Route { stops: [3, 2, 1], links: [2, 1] })]
}

test "a full tank that isn't connected doesn't make it plumbing" {
  network = piped([net(308), tank(204, 500), tap(100, 200)], [(0, 1)])
  expect reasons(network, [500]) == [:no_nets]
}

test "a tank that another tap emptied that day doesn't make it plumbing" {
  nodes = [net(400), tank(300, 1000), tap(150, 200), tap(100, 200)]
  expect reasons(piped(nodes, [(0, 1), (1, 2), (1, 3)]), [250]) == [:too_little]
}

test "a tap with nets and no tank lacks storage" {
  expect reasons(piped([net(300), tap(100, 200)], [(0, 1)]), [700]) == [:no_tank]
}

test "a tank that no net is piped to doesn't count as storage" {
  network = piped([net(300), tank(200, 1000), tap(100, 200)], [(0, 2), (1, 2)])
  expect reasons(network, [300, 0, 0]) == [:no_tank, :no_tank, :no_tank]
}

test "plumbing is blamed just when a connected tank has water" (sketch: Sketch, nights: [Step; 4]) {
  network = sketch.network()
  days = season_of(network, nights.map(step => Liters(step * 150)))
  shortages = find_shortages(days)
  for shortage in shortages {
    levels = days[shortage.day].daytime.levels()
    joined = reached_from(network, shortage.tap, :either_way, :any_pipes)
    has_water = joined.any(node => levels[node] > 0)
    expect (shortage.cause() == :plumbing) == has_water
  }

  needed = network.nodes.sum(node => node.needs()) * 4
  expect shortages.sum(shortage => shortage.liters) == needed - totals(days).used
  put_down_to_spills =
    shortages.filter(shortage => shortage.reason is :tanks_full | :tankless(_) | :stranded(_))
  expect put_down_to_spills.sum(shortage => shortage.liters) <= totals(days).spilled
}
