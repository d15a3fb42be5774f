import ./samples { Place, Sketch, net, piped, tank, tap }
import ./walks { reached_from }

fn fork() -> Network {
  piped([net(300), tank(200, 1000), tap(100, 50), tap(50, 50), net(310)], [(0, 1), (1, 2), (3, 1)])
}

fn ends(routes: [Route]) -> List<Size> { routes.map(route => route.end()) }

test "routes keep to their heading, and come nearest first" {
  expect ends(fork().all_routes_from(1, :downhill)) == [1, 2, 3]
  expect ends(fork().all_routes_from(3, :uphill)) == [3, 1, 0]
  expect fork().all_routes_from(3, :either_way).last() == Route { stops: [3, 1, 2], links: [2, 1] }
  expect ends(fork().all_routes_from(4, :either_way)) == [4]
}

test "a route never crosses a pipe that isn't allowed" {
  expect ends(fork().routes_from(0, :downhill, [true, false, true])) == [0, 1, 3]
}

test "of two equally long routes, the one that parts toward a net, or a lower number, is taken" {
  pipes: List<(Size, Size)> = [(0, 1), (1, 3), (0, 2), (2, 3)]
  laid = each(pipes, pipes.reversed())
  for (first, second, stop) in [
    (net(200), net(210), 1), (tank(200, 0), net(210), 2), (tap(200, 0), tank(210, 0), 2),
  ] {
    network = piped([net(300), first, second, tank(100, 1000)], laid)
    expect network.routes_from(0, :downhill, [true; 4])[3].stops == [0, stop, 3]
    expect network.routes_from(3, :uphill, [true; 4])[3].stops == [3, stop, 0]
  }
}

test "every node that's joined is found, once" (sketch: Sketch, start: Place) {
  network = sketch.network()
  expect ends(network.all_routes_from(start, :either_way)).sorted()
    == reached_from(network, start, :either_way, :any_pipes).sorted()
}
