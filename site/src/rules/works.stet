// A plan as it would be built on its site: surveyed, priced and ready for water.
import ./geometry { Spot }
import ./harvest { Catch, Mesh, catch_of }
import ./network { Heading, Link, Network, Node, Role }
import ./plan { PartId, Pipe, Plan, net_price, valve_price }
import ./sites { Site }
import ./weather { Night }

pub data Part { key id: PartId, name: Text, spot: Spot, node: Node, price: Int }

// `spots` goes from the pipe's upper end to its lower one.
pub data Line { key number: Size, name: Text, spots: List<Spot>, link: Link, price: Int }

// The network has a node for each part and a link for each line, in the same order.
pub data Works {
  site: Site,
  plan: Plan,
  parts: List<Part>,
  lines: List<Line>,
  network: Frozen<Network>,
}

pub fn Works.new(site: Site, plan: Plan) -> Works {
  parts = parts_of(site, plan)
  var lines = List<Line>()
  for number, pipe in plan.pipes {
    // A saved plan that was edited by hand may have a pipe to nowhere.
    lines.push(lay(site, parts, number, pipe) else continue)
  }

  network = Network { nodes: parts.map(part => part.node), links: lines.map(line => line.link) }
  Works { site, plan, parts, lines, network: Frozen.of(network) }
}

fn parts_of(site: Site, plan: Plan) -> List<Part> {
  var parts = List<Part>()
  for index, tap in site.taps {
    parts.push(stand(site, :tap(index), tap.name, tap.spot, :tap(tap.needs), 0))
  }

  for number, tank in plan.tanks {
    parts.push(
      stand(
        site,
        :tank(number),
        "Tank {number}",
        tank.spot,
        :tank(tank.size.liters),
        tank.size.price,
      )
    )
  }

  for number, net in plan.nets {
    parts.push(stand(site, :net(number), "Net {number}", net.spot, :net, net_price))
  }

  parts
}

fn stand(site: Site, id: PartId, name: Str, spot: Spot, role: Role, price: Int) -> Part {
  Part {
    id,
    name,
    spot,
    node: Node { role, number: id.number(), height: site.terrain.height(spot) },
    price,
  }
}

fn lay(site: Site, parts: [Part], number: Size, pipe: Pipe) -> Line? {
  var upper = try parts.find_where(part => part.id == pipe.from)
  var lower = try parts.find_where(part => part.id == pipe.to)
  var spots = [parts[upper].spot] + pipe.bends + [parts[lower].spot]
  if parts[lower].node.is_above(parts[upper].node) {
    (upper, lower) = (lower, upper)
    spots.reverse()
  }

  link = Link(upper, lower, site.terrain.survey(spots), pipe.bore, pipe.has_valves)
  valves = if pipe.has_valves { link.flow.humps.size } else { 0 }
  price = link.profile.length * pipe.bore.price_per_meter + valves * valve_price
  Line { number, name: "{parts[upper].name} to {parts[lower].name}", spots, link, price }
}

pub fn Works.price(self) -> Int {
  @parts.sum(part => part.price) + @lines.sum(line => line.price)
}

pub fn Works.tank_room(self) -> Int { @parts.sum(part => part.node.holds()) }

pub fn Works.node_of(self, id: PartId) -> Size? { @parts.find_where(part => part.id == id) }
pub fn Works.part(self, id: PartId) -> read Part? { @parts.first_where(part => part.id == id) }

pub fn Works.line(self, number: Size) -> read Line? {
  @lines.first_where(line => line.number == number)
}

// Whether pipes that can carry water lead from this node to a tank.
pub fn Works.reaches_tank(self, node: Size, heading: Heading) -> Bool {
  is_open = @lines.map(line => line.link.flow.capacity > 0)
  @network.routes_from(node, heading, is_open).any(route => @parts[route.end()].node.is_tank())
}

// What each part catches on one night, which is nothing unless it's a net.
pub fn Works.catches(self, night: Night) -> List<Catch> {
  meshes: List<Mesh> = @plan.nets.values()
  @parts.map(part => match part.id {
    :net(number) => catch_of(@plan.nets[number], meshes, @site.terrain, night)
    else => Catch { liters: 0, robbed: 0 }
  })
}
