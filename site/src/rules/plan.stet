// What the player has drawn, and the changes that they may make to it.
import json { Json }
import ./geometry { Bearing, Spot }
import ./harvest { Mesh }
import ./hydraulics { Bore, Liters }
import ./sites { Site }

pub const net_price = 500
pub const valve_price = 120
pub const least_gap = 40

// A net turns by this many degrees at a time.
pub const turning_step = 15

// These keep a season quick to work out. No budget comes near them.
pub const most_parts = 40
pub const most_pipes = 60

pub table TankSize | liters: Liters | price: Int {
  barrel           | 1000           | 300
  small            | 2500           | 550
  medium           | 5000           | 900
  large            | 10_000         | 1500
  cistern          | 20_000         | 2600
}

// Nets and tanks have the numbers that the player sees. A tap has its position in the site's list.
pub type PartId = net(Size) | tank(Size) | tap(Size)

pub fn PartId.number(self) -> Size {
  match self {
    :net(number) | :tank(number) | :tap(number) => number
  }
}

// Anything that can be chosen on the map.
pub type Item = part(PartId) | pipe(Size)

pub data Tank { spot: Spot, size: TankSize }

// Water runs from whichever end is higher, so `from` only says where the bends start.
pub data Pipe {
  from: PartId,
  to: PartId,
  bends: List<Spot> = [],
  bore: Bore = :thin,
  has_valves: Bool = false,
}

pub fn Pipe.touches(self, part: PartId) -> Bool { @from == part or @to == part }
pub fn Pipe.joins_two_taps(self) -> Bool { @from is :tap(_) and @to is :tap(_) }

pub data Plan {
  nets: Map<Size, Mesh> = Map(),
  tanks: Map<Size, Tank> = Map(),
  pipes: Map<Size, Pipe> = Map(),
}

pub Plan is Json

pub table Refusal | message: Str {
  in_the_sea      | "That's in the sea."
  too_close       | "That's too close to something else."
  same_part       | "A pipe has to end at a different part."
  already_joined  | "Those two are already joined by a pipe."
  too_many        | "There's no room in the plan for any more of those."
  gone            | "That's no longer in the plan."
}

pub fn Plan.is_empty(self) -> Bool { @nets.size + @tanks.size + @pipes.size == 0 }

// The taps come first, and then the tanks and the nets.
pub fn Plan.places(self, site: Site) -> Map<PartId, Spot> {
  var places = Map<PartId, Spot>()
  for index, tap in site.taps { places[:tap(index)] = tap.spot }
  for number, tank in @tanks { places[:tank(number)] = tank.spot }
  for number, net in @nets { places[:net(number)] = net.spot }
  places
}

// Why nothing can stand at this spot, if that's so. A part that's being moved isn't in its own way.
pub fn Plan.objection_to(self, site: Site, spot: Spot, moved: PartId? = none) -> Refusal? {
  if site.terrain.is_sea(spot) { return :in_the_sea }
  is_crowded =
    @places(site).any((part, other) => moved != part and spot.distance_to(other) < F64(least_gap))
  if is_crowded { :too_close } else { none }
}

fn Plan.check_room(self, site: Site, spot: Spot) {
  if @nets.size + @tanks.size >= most_parts { fail Refusal.too_many }
  if @objection_to(site, spot) is some(refusal) { fail refusal }
}

fn first_free<T>(numbered: Map<Size, T>) -> Size {
  var number: Size = 1
  while numbered.has(number) { number += 1 }
  number
}

pub spec fn Plan.has_room_at(self, site: Site, spot: Spot) -> Bool {
  @nets.size + @tanks.size < 40 and @objection_to(site, spot) is none
}

// The item has a number that was free, and everything else is as it was.
pub spec fn is_added<T: Equal>(
  now: Map<Size, T>,
  before: Map<Size, T>,
  number: Size,
  item: T,
) -> Bool {
  not before.has(number)
    and now.get(number) == item
    and now.size == before.size + 1
    and every other, kept in before { now.get(other) == kept }
}

pub fn Plan.add_net(edit self, site: Site, spot: Spot, facing: Bearing) -> PartId {
  claim succeeds == (old self).has_room_at(site, spot)
  claim if fails {
    identical(self, old self)
  } else {
    result is :net(number) and is_added(@nets, old @nets, number, Mesh { spot, facing })
  }

  claim identical(self, Plan { ..old self, nets: @nets })

  @check_room(site, spot)
  number = first_free(@nets)
  @nets[number] = Mesh { spot, facing }
  :net(number)
}

pub fn Plan.add_tank(edit self, site: Site, spot: Spot, size: TankSize) -> PartId {
  claim succeeds == (old self).has_room_at(site, spot)
  claim if fails {
    identical(self, old self)
  } else {
    result is :tank(number) and is_added(@tanks, old @tanks, number, Tank { spot, size })
  }

  claim identical(self, Plan { ..old self, tanks: @tanks })

  @check_room(site, spot)
  number = first_free(@tanks)
  @tanks[number] = Tank { spot, size }
  :tank(number)
}

pub fn Plan.add_pipe(edit self, site: Site, pipe: Pipe) -> Size {
  claim if fails {
    identical(self, old self)
  } else {
    is_added(@pipes, old @pipes, result, pipe) and @pipes.size <= 60
  }

  claim identical(self, Plan { ..old self, pipes: @pipes })

  places = @places(site)
  if not places.has(pipe.from) or not places.has(pipe.to) { fail Refusal.gone }
  if pipe.from == pipe.to { fail Refusal.same_part }
  if @pipes.any((_, other) => other.touches(pipe.from) and other.touches(pipe.to)) {
    fail Refusal.already_joined
  }

  if @pipes.size >= most_pipes { fail Refusal.too_many }

  number = first_free(@pipes)
  @pipes[number] = pipe
  number
}

// The village's taps stay where they are.
pub fn Plan.move_part(edit self, site: Site, part: PartId, spot: Spot) {
  if @objection_to(site, spot, moved: part) is some(refusal) { fail refusal }
  match part {
    :net(number) => if edit @nets.get(number) is some(net) { net.spot = spot }
    :tank(number) => if edit @tanks.get(number) is some(tank) { tank.spot = spot }
    :tap(_) => {}
  }
}

// A part's pipes go with it, so that none is joined to the next part that gets its number.
pub fn Plan.remove_part(edit self, part: PartId) {
  claim every number, pipe in old @pipes {
    @pipes.get(number)
      == if part is :tap(_) or pipe.from != part and pipe.to != part { some(pipe) } else { none }
  }

  claim every number: Size {
    @nets.get(number) == (if part == :net(number) { none } else { (old @nets).get(number) })
      and @tanks.get(number)
        == (if part == :tank(number) { none } else { (old @tanks).get(number) })
  }

  match part {
    :net(gone) => @nets.retain((number, _) => number != gone)
    :tank(gone) => @tanks.retain((number, _) => number != gone)
    :tap(_) => return
  }

  @pipes.retain((_, pipe) => not pipe.touches(part))
}

pub fn Plan.remove_pipe(edit self, gone: Size) { @pipes.retain((number, _) => number != gone) }
