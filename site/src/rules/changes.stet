// The single changes to a plan that a comparison tries, and how several are made together.
import ./geometry { Bearing }
import ./harvest { Mesh }
import ./hydraulics { Bore, flow_through }
import ./plan { Item, PartId, Pipe, Plan, Tank, TankSize, is_added, turning_step }
import ./sites { Site }
import ./works { Part, Works }

pub type Change =
  | resize(tank: Size, TankSize)
  | turn(net: Size, Bearing)
  | set_bore(pipe: Size, Bore)
  | set_valves(pipe: Size, Bool)
  | lay(Pipe)
  | remove_part(PartId)
  | remove_pipe(Size)

// They come in the order that settles a tie between two offers.
pub fn changes_to(works: Works) -> List<Change> {
  (site, plan) = (works.site, works.plan)
  parts = works.parts.sorted_by(part => part.node.rank())
  lines = works.lines.sorted_by(
    line => (works.parts[line.link.upper].node.rank(), works.parts[line.link.lower].node.rank())
  )

  var changes = List<Change>()
  for number in plan.tanks.keys().sorted() {
    for size in TankSize.all {
      if size != plan.tanks[number].size { changes.push(:resize(number, size)) }
    }
  }

  facing = facing_into(site.wind)
  for number in plan.nets.keys().sorted() {
    if facing != plan.nets[number].facing { changes.push(:turn(number, facing)) }
  }

  for line in lines {
    is_thin = plan.pipes[line.number].bore == :thin
    changes.push(:set_bore(line.number, if is_thin { :wide } else { :thin }))
  }

  for line in lines.filter(line => not line.link.flow.humps.is_empty()) {
    changes.push(:set_valves(line.number, not plan.pipes[line.number].has_valves))
  }

  for upper in parts {
    for lower in parts {
      if new_pipe(works, upper, lower) is some(pipe) { changes.push(:lay(pipe)) }
    }
  }

  for part in parts.filter(part => part.id is not :tap(_)) { changes.push(:remove_part(part.id)) }
  for line in lines { changes.push(:remove_pipe(line.number)) }
  changes
}

fn facing_into(wind: Bearing) -> Bearing {
  (wind + turning_step / 2) / turning_step * turning_step % 360
}

fn new_pipe(works: Works, upper: Part, lower: Part) -> Pipe? {
  could_feed = (upper.id, lower.id) is (:net(_), :tank(_)) | (:tank(_), :tank(_) | :tap(_))
  if not could_feed or lower.node.height >= upper.node.height { return none }

  // The plan itself says which pipes the player would be allowed.
  pipe = Pipe { from: upper.id, to: lower.id }
  var plan = copy works.plan
  _ = plan.add_pipe(works.site, pipe) catch _ { return none }

  profile = works.site.terrain.survey([upper.spot, lower.spot])
  Pipe { ..pipe, has_valves: not flow_through(profile, pipe.bore, false).humps.is_empty() }
}

// The second plan is the first with this change, and no other.
pub spec fn Change.leads(self, from: Plan, to: Plan) -> Bool {
  match self {
    :resize(number, size) => identical(to, Plan { ..from, tanks: to.tanks })
      and differs_at(to.tanks, from.tanks, number, Tank { ..from.tanks[number], size })
    :turn(number, facing) => identical(to, Plan { ..from, nets: to.nets })
      and differs_at(to.nets, from.nets, number, Mesh { ..from.nets[number], facing })
    :set_bore(number, bore) =>
      differs_by_pipe(to, from, number, Pipe { ..from.pipes[number], bore })
    :set_valves(number, has_valves) =>
      differs_by_pipe(to, from, number, Pipe { ..from.pipes[number], has_valves })
    :lay(pipe) => identical(to, Plan { ..from, pipes: to.pipes })
      and any number: Size { is_added(to.pipes, from.pipes, number, pipe) }
    :remove_pipe(number) => differs_by_pipe(to, from, number, none)
    :remove_part(id) => every number: Size {
      to.nets.get(number) == (if id == :net(number) { none } else { from.nets.get(number) })
        and to.tanks.get(number)
          == (if id == :tank(number) { none } else { from.tanks.get(number) })
        and to.pipes.get(number)
          == if from.pipes.get(number) is some(pipe) and (id is :tap(_) or not pipe.touches(id)) {
            some(pipe)
          } else {
            none
          }
    }
  }
}

pub spec fn differs_by_pipe(to: Plan, from: Plan, number: Size, pipe: Pipe?) -> Bool {
  identical(to, Plan { ..from, pipes: to.pipes }) and differs_at(to.pipes, from.pipes, number, pipe)
}

// That number now has `item`, and every other has what it had.
pub spec fn differs_at<T: Equal + Copy>(
  now: Map<Size, T>,
  before: Map<Size, T>,
  number: Size,
  item: T?,
) -> Bool {
  now.get(number) == item
    and every other: Size { other == number or now.get(other) == before.get(other) }
}

// Returns what it changed or laid, which is nothing for a removal.
pub fn Change.make(self, site: Site, edit plan: Plan) -> Item? {
  claim if succeeds { @leads(old plan, plan) } else { self is :lay(_) }

  match self {
    :resize(number, size) => {
      plan.tanks[number].size = size
      return :part(:tank(number))
    }
    :turn(number, facing) => {
      plan.nets[number].facing = facing
      return :part(:net(number))
    }
    :set_bore(number, bore) => {
      plan.pipes[number].bore = bore
      return :pipe(number)
    }
    :set_valves(number, has_valves) => {
      plan.pipes[number].has_valves = has_valves
      return :pipe(number)
    }
    :lay(pipe) => return :pipe(plan.add_pipe(site, pipe))
    :remove_part(id) => plan.remove_part(id)
    :remove_pipe(number) => plan.remove_pipe(number)
  }

  none
}

// The second plan is the first with each of these changes and no other, where a removal wins.
pub spec fn lead_together(changes: [Change], from: Plan, to: Plan) -> Bool {
  has_parts_left(changes, changes, from, to)
    and has_pipes_left(changes, changes, from, to)
    and has_new_pipes(changes, changes, from, to)
}

// The nets and tanks are those that `removals` leave, and are as `alterations` set them.
pub spec fn has_parts_left(
  alterations: [Change],
  removals: [Change],
  from: Plan,
  to: Plan,
) -> Bool {
  (every number: Size {
    if from.nets.get(number) is some(was) and not removals.has(:remove_part(:net(number))) {
      to.nets.get(number) is some(net)
        and net.spot == was.spot
        and (alterations.has(:turn(number, net.facing))
          or net.facing == was.facing
            and every other: Bearing { not alterations.has(:turn(number, other)) })
    } else {
      not to.nets.has(number)
    }
  })
    and every number: Size {
      if from.tanks.get(number) is some(was) and not removals.has(:remove_part(:tank(number))) {
        to.tanks.get(number) is some(tank)
          and tank.spot == was.spot
          and (alterations.has(:resize(number, tank.size))
            or tank.size == was.size
              and every other: TankSize { not alterations.has(:resize(number, other)) })
      } else {
        not to.tanks.has(number)
      }
    }
}

// Each pipe that `removals` leave is there, and is as `alterations` set it.
pub spec fn has_pipes_left(
  alterations: [Change],
  removals: [Change],
  from: Plan,
  to: Plan,
) -> Bool {
  every number, was in from.pipes {
    if is_pipe_left(removals, from, number) {
      to.pipes.get(number) is some(pipe)
        and pipe == Pipe { ..was, bore: pipe.bore, has_valves: pipe.has_valves }
        and (alterations.has(:set_bore(number, pipe.bore))
          or pipe.bore == was.bore
            and every other: Bore { not alterations.has(:set_bore(number, other)) })
        and (alterations.has(:set_valves(number, pipe.has_valves))
          or pipe.has_valves == was.has_valves
            and not alterations.has(:set_valves(number, not was.has_valves)))
    }
  }
}

// The other pipes are just those of `layings` whose ends `removals` leave, once each.
pub spec fn has_new_pipes(layings: [Change], removals: [Change], from: Plan, to: Plan) -> Bool {
  (every number, pipe in to.pipes {
    is_pipe_left(removals, from, number)
      or layings.has(:lay(pipe))
        and are_ends_left(removals, pipe)
        and every other, twin in to.pipes { other == number or twin != pipe }
  })
    and every change in layings {
      if change is :lay(pipe) and are_ends_left(removals, pipe) {
        any number: Size {
          to.pipes.get(number) == pipe and not is_pipe_left(removals, from, number)
        }
      }
    }
}

pub spec fn is_pipe_left(removals: [Change], from: Plan, number: Size) -> Bool {
  from.pipes.get(number) is some(pipe)
    and not removals.has(:remove_pipe(number))
    and are_ends_left(removals, pipe)
}

pub spec fn are_ends_left(removals: [Change], pipe: Pipe) -> Bool {
  (pipe.from is :tap(_) or not removals.has(:remove_part(pipe.from)))
    and (pipe.to is :tap(_) or not removals.has(:remove_part(pipe.to)))
}

// The plan comes out as if the removals were made last. New pipes wait for them all the same, so
// that the limit on pipes is held against the plan that's left.
pub fn make_together(changes: [Change], site: Site, edit plan: Plan) {
  claim if succeeds { lead_together(changes, old plan, plan) }
  claim if succeeds { plan.pipes.size <= max(60, old plan.pipes.size) }

  for at, change in changes {
    invariant has_parts_left(changes[..at], [], old plan, plan)
    invariant has_pipes_left(changes[..at], [], old plan, plan)
    invariant has_new_pipes([], [], old plan, plan)
    invariant plan.pipes.size <= old plan.pipes.size

    if not change.is_removal() and change is not :lay(_) { _ = change.make(site, edit plan) }
  }

  for at, change in changes {
    invariant has_parts_left(changes, changes[..at], old plan, plan)
    invariant has_pipes_left(changes, changes[..at], old plan, plan)
    invariant has_new_pipes([], changes[..at], old plan, plan)
    invariant plan.pipes.size <= old plan.pipes.size

    if change.is_removal() { _ = change.make(site, edit plan) }
  }

  for at, change in changes {
    invariant has_parts_left(changes, changes, old plan, plan)
    invariant has_pipes_left(changes, changes, old plan, plan)
    invariant has_new_pipes(changes[..at], changes, old plan, plan)
    invariant plan.pipes.size <= max(60, old plan.pipes.size)

    if change is :lay(pipe) and not loses_an_end(pipe, changes) { _ = plan.add_pipe(site, pipe) }
  }
}

fn Change.is_removal(self) -> Bool { self is :remove_part(_) | :remove_pipe(_) }

fn loses_an_end(pipe: Pipe, changes: [Change]) -> Bool {
  changes.any(change => change is :remove_part(id) and id is not :tap(_) and pipe.touches(id))
}

// `works` are as they stand before the change.
pub fn Change.words(self, works: Works) -> Text {
  match self {
    :resize(number, size) => "Make Tank {number} hold {size.liters.with_commas()} L."
    :turn(number, facing) => "Turn Net {number} to {facing}°."
    :set_bore(number, :wide) => "Widen {pipe_name(works, number)}."
    :set_bore(number, :thin) => "Narrow {pipe_name(works, number)}."
    :set_valves(number, true) => "Fit valves to {pipe_name(works, number)}."
    :set_valves(number, false) => "Take the valves off {pipe_name(works, number)}."
    :lay(pipe) => "Lay a pipe from {part_name(works, pipe.from)} to {part_name(works, pipe.to)}."
    :remove_part(id) => "Remove {part_name(works, id)}."
    :remove_pipe(number) => "Remove {pipe_name(works, number)}."
  }
}

fn part_name(works: Works, id: PartId) -> Text {
  works.part(id)?.name else panic("a change is to a part of its own works")
}

fn pipe_name(works: Works, number: Size) -> Text {
  line = works.line(number) else panic("a change is to a pipe of its own works")
  "the pipe from {line.name}"
}
