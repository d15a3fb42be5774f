// A plan as it would be built on its site: surveyed, priced and ready for water.
import ./geometry { Spot }
import ./harvest { Catch, Mesh, catch_of }
import ./hydraulics { flow_through }
import ./network { Link, Network, Node, Role }
import ./plan { PartId, Pipe, Plan, net_price, valve_price }
import ./shift { Shift }
import ./sites { Site }
import ./weather { Night }

pub data Part { key id: PartId, name: Text, spot: Spot, node: Node, price: Int }

// `spots` goes from the pipe's upper end to its lower one.
pub data Line { key number: Size, name: Text, spots: List<Spot>, link: Link, price: Int }

pub type Works {
  pub readonly site: Site,
  pub readonly plan: Plan,
  pub readonly parts: List<Part>,
  pub readonly lines: List<Line>,
  pub readonly network: Frozen<Network>,
}
  // The network has a node for each part and a link for each line, in the same order.
  claim @network.nodes.size == @parts.size and @network.links.size == @lines.size
  claim every node, part in @parts { @network.nodes[node] == part.node }
  claim every link, line in @lines { @network.links[link] == line.link }
  claim every part in @parts { stands_as_planned(@site, @plan, part) }
  claim every line in @lines {
    @plan.pipes.get(line.number) is some(pipe) and follows(@site, @parts, pipe, line)
  }

// The part is one of the site's or the plan's, under its own name, and stands on the ground.
pub spec fn stands_as_planned(site: Site, plan: Plan, part: Part) -> Bool {
  part.node.height == site.terrain.height(part.spot)
    and part.node.number == part.id.number()
    and match part.id {
      :net(number) => plan.nets.get(number) is some(net)
        and part.name == "Net {number}"
        and part.spot == net.spot
        and part.node.role == :net
      :tank(number) => plan.tanks.get(number) is some(tank)
        and part.name == "Tank {number}"
        and part.spot == tank.spot
        and part.node.role == :tank(tank.size.liters)
      :tap(index) => site.taps.get(index) is some(tap)
        and part.name == tap.name
        and part.spot == tap.spot
        and part.node.role == :tap(tap.needs)
    }
}

// The line runs from the pipe's higher end to its lower one, and its survey has the ground at both
// ends and at every bend.
pub spec fn follows(site: Site, parts: [Part], pipe: Pipe, line: Line) -> Bool {
  parts.get(line.link.upper) is some(upper)
    and parts.get(line.link.lower) is some(lower)
    and (pipe.from == upper.id and pipe.to == lower.id
      or pipe.from == lower.id and pipe.to == upper.id)
    and line.name == "{upper.name} to {lower.name}"
    and upper.node.height >= lower.node.height
    and line.spots == [upper.spot] + bends_from(upper.id, pipe) + [lower.spot]
    and line.link.profile == site.terrain.survey(line.spots)
    and line.link.profile.start() == site.terrain.height(upper.spot)
    and line.link.profile.end() == site.terrain.height(lower.spot)
    and (every bend in pipe.bends { line.link.profile.heights.has(site.terrain.height(bend)) })
    and line.link.flow == flow_through(line.link.profile, pipe.bore, pipe.has_valves)
}

pub spec fn bends_from(end: PartId, pipe: Pipe) -> [Spot] {
  if end == pipe.from { pipe.bends } else { pipe.bends.reversed() }
}

// The first rule, in terms of the ground itself and of the pipe that the player drew.
pub proof fn water_follows_the_ground(works: Works, shift: Shift, link: Size) {
  require shift.network == works.network
  require link < shift.passages.size and shift.passages[link].liters > 0

  spec ground = works.site.terrain
  spec source = ground.height(works.parts[shift.passages[link].from].spot)
  claim ground.height(works.parts[shift.passages[link].to].spot) < source
  claim every bend in works.plan.pipes[works.lines[link].number].bends {
    ground.height(bend) <= source + 2
  }
}

pub spec fn has_both_ends(parts: [Part], pipe: Pipe) -> Bool {
  parts.any(part => part.id == pipe.from) and parts.any(part => part.id == pipe.to)
}

pub spec fn has_every_part(site: Site, plan: Plan, parts: [Part]) -> Bool {
  (every index in 0..site.taps.size { parts.any(part => part.id == :tap(index)) })
    and (every number, _ in plan.tanks { parts.any(part => part.id == :tank(number)) })
    and every number, _ in plan.nets { parts.any(part => part.id == :net(number)) }
}

pub fn Works.new(site: Site, plan: Plan) -> Works {
  claim identical(result.site, site) and identical(result.plan, plan)
  claim result.parts.size == site.taps.size + plan.tanks.size + plan.nets.size

  claim has_every_part(site, plan, result.parts)

  // A pipe that was laid twice would carry twice its limit.
  claim every later in 0..result.lines.size {
    every earlier in 0..later { result.lines[earlier].number != result.lines[later].number }
  }

  // No pipe is left out, unless one of its ends is missing.
  claim every number, pipe in plan.pipes {
    if has_both_ends(result.parts, pipe) { result.lines.any(line => line.number == number) }
  }

  parts = parts_of(site, plan)
  var lines = List<Line>()
  for number, pipe in plan.pipes {
    invariant every line in lines { not _rest.has(line.number) }

    // A saved plan that was edited by hand may have a pipe to nowhere.
    lines.push(lay(site, parts, number, pipe) else continue)
  }

  network = Network { nodes: parts.map(part => part.node), links: lines.map(line => line.link) }
  Works { site, plan, parts, lines, network: Frozen.of(network) }
}

// Nets and tanks go by their numbers, since this order settles ties and the player can't see
// another.
fn parts_of(site: Site, plan: Plan) -> List<Part> {
  claim result.size == site.taps.size + plan.tanks.size + plan.nets.size
  claim every part in result { stands_as_planned(site, plan, part) }
  claim has_every_part(site, plan, result)

  var parts = List<Part>()
  for index, tap in site.taps {
    parts.push(stand(site, :tap(index), tap.name, tap.spot, :tap(tap.needs), 0))
  }

  for number in plan.tanks.keys().sorted() {
    tank = plan.tanks[number]
    parts.push(
      stand(
        site,
        :tank(number),
        "Tank {number}",
        tank.spot,
        :tank(tank.size.liters),
        tank.size.price,
      )
    )
  }

  for number in plan.nets.keys().sorted() {
    parts.push(stand(site, :net(number), "Net {number}", plan.nets[number].spot, :net, net_price))
  }

  parts
}

fn stand(site: Site, id: PartId, name: Str, spot: Spot, role: Role, price: Int) -> Part {
  Part {
    id,
    name,
    spot,
    node: Node { role, number: id.number(), height: site.terrain.height(spot) },
    price,
  }
}

fn lay(site: Site, parts: [Part], number: Size, pipe: Pipe) -> Line? {
  proved require every part in parts { part.node.height == site.terrain.height(part.spot) }
  claim (result is not none) == has_both_ends(parts, pipe)
  claim if result is some(line) { line.number == number and follows(site, parts, pipe, line) }

  var upper = try parts.find_where(part => part.id == pipe.from)
  var lower = try parts.find_where(part => part.id == pipe.to)
  var spots = [parts[upper].spot] + pipe.bends + [parts[lower].spot]
  if parts[lower].node.is_above(parts[upper].node) {
    (upper, lower) = (lower, upper)
    spots.reverse()
  }

  link = Link(upper, lower, site.terrain.survey(spots), pipe.bore, pipe.has_valves)
  valves = if pipe.has_valves { link.flow.humps.size } else { 0 }
  price = link.profile.length * pipe.bore.price_per_meter + valves * valve_price
  Line { number, name: "{parts[upper].name} to {parts[lower].name}", spots, link, price }
}

pub fn Works.price(self) -> Int {
  @parts.sum(part => part.price) + @lines.sum(line => line.price)
}

pub fn Works.tank_room(self) -> Int { @parts.sum(part => part.node.holds()) }

pub fn Works.node_of(self, id: PartId) -> Size? { @parts.find_where(part => part.id == id) }
pub fn Works.part(self, id: PartId) -> read Part? { @parts.first_where(part => part.id == id) }

pub fn Works.line(self, number: Size) -> read Line? {
  @lines.first_where(line => line.number == number)
}

// What each part catches on one night, which is nothing unless it's a net.
pub fn Works.catches(self, night: Night) -> List<Catch> {
  claim result.size == @parts.size
  claim every node, part in @parts { part.id is :net(_) or result[node].liters == 0 }

  meshes: List<Mesh> = @plan.nets.values()
  @parts.map(part => match part.id {
    :net(number) => catch_of(@plan.nets[number], meshes, @site.terrain, night)
    else => Catch { liters: 0, robbed: 0 }
  })
}
