// The tools, and what pressing, dragging and letting go do with each. A place is a point in the
// map's picture, and a spot is the ground that's drawn there.
import widgets/toasts
import ../drawing/picking { bend_at, nearest_leg, part_at, pipe_at }
import ../drawing/projection { on_ground, spot_under }
import ../rules/geometry { Bearing, Point, Spot }
import ../rules/hydraulics { Bore }
import ../rules/offers { Offer }
import ../rules/plan { Item, PartId, Pipe, Plan, Refusal, TankSize }
import ../rules/sites { Village }
import ./workshop

pub table Tool | label: Str | hint: Str {
  select       | "Select"   | "Click anything to inspect it, or drag it to move it."
  net          | "Net"      | "Click to raise a net. The greener the ground, the thicker the fog."
  tank         | "Tank"     | "Click to stand a tank, lower than the nets and higher than the taps."
  pipe         | "Pipe"     | "Click one part and then another. Click the ground to add a bend."
}

// What a press took hold of. A part's `offset` leads from the pointer to its foot, so that it
// doesn't jump. A drag on a pipe gives it a new bend.
type Grip =
  | ground
  | part(PartId, offset: Point)
  | pipe(Size)
  | bend(pipe: Size, index: Size)
  | pipe_start
  | pipe_end

// A pipe that has been started and not yet ended.
pub data HalfLaid { from: PartId, bends: List<Spot> = [] }

data Press { start: Point, grip: Grip, has_moved: Bool = false }

pub var tool = Tool.net
pub var pointer: Point? = none
var selected: Item? = none
var press: Press? = none
pub var half_laid: HalfLaid? = none

// A new net or tank is like the last one that was adjusted.
pub var next_facing: Bearing = 270
pub var next_size = TankSize.small

// Undo can take away what was selected.
pub live selection: Item? = match @selected {
  some(:part(id)) if workshop.works.part(id) is not none => @selected
  some(:pipe(number)) if workshop.works.line(number) is not none => @selected
  _ => none
}

pub live pointed_spot: Spot? = @pointer.map(place => spot_at(place))

pub live pointed_part: PartId? = if @pointer is some(place) {
  part_at(workshop.works, place)
} else {
  none
}

pub live is_pressing = @press is not none
pub live is_holding = @press is some(held) and held.grip is not :ground
pub live is_dragging = @press is some(held) and held.has_moved

fn spot_at(place: Point) -> Spot { spot_under(workshop.site.terrain, place) }

pub fn choose_tool(chosen: Tool) {
  cancel()
  @tool = chosen
}

pub fn select(item: Item?) { @selected = item }

pub fn open_village(village: Village) {
  cancel()
  @selected = none
  workshop.open(village)
}

pub fn press_at(place: Point) {
  @pointer = place
  @press = Press { start: place, grip: grip_at(place) }
}

fn grip_at(place: Point) -> Grip {
  if @tool == :pipe { return grip_for_pipe(place) }

  terrain = workshop.site.terrain
  if @selection is some(:pipe(number))
      and bend_at(terrain, workshop.plan.pipes[number].bends, place) is some(index) {
    return :bend(number, index)
  }

  if part_at(workshop.works, place) is some(id) and workshop.works.part(id) is some(part) {
    @selected = :part(id)
    return :part(id, on_ground(terrain, part.spot.point()) - place)
  }

  if @tool == :select and pipe_at(workshop.works, place) is some(number) {
    @selected = :pipe(number)
    return :pipe(number)
  }

  :ground
}

fn grip_for_pipe(place: Point) -> Grip {
  part = part_at(workshop.works, place) else return :ground
  if @half_laid is not none { return :pipe_end }
  @half_laid = HalfLaid { from: part }
  :pipe_start
}

pub fn point_at(place: Point) { @pointer = place }

pub fn drag_to(place: Point) {
  held = copy (@press else return)
  grip = if held.grip is :pipe(number) { add_bend(number, spot_at(held.start)) } else { held.grip }
  @press = Press { start: held.start, grip, has_moved: true }
  match grip {
    :part(id, offset) => drag_part(id, spot_at(place + offset))
    :bend(number, index) => drag_bend(number, index, spot_at(place))
    else => {}
  }
}

fn add_bend(number: Size, spot: Spot) -> Grip {
  pipe = copy workshop.plan.pipes[number]
  places = workshop.plan.places(workshop.site)
  corners = [places[pipe.from]] + pipe.bends + [places[pipe.to]]
  (index, _) = nearest_leg(corners.map(corner => corner.point()), spot.point())
  workshop.sketch(plan => plan.pipes[number].bends.insert(index, spot))
  :bend(number, index)
}

// Over a spot that it can't have, a part or a bend waits at the last one that it could.
fn drag_part(id: PartId, spot: Spot) {
  site = copy workshop.site
  workshop.sketch(plan => plan.move_part(site, id, spot)) catch _ { return }
}

fn drag_bend(number: Size, index: Size, spot: Spot) {
  if workshop.site.terrain.is_sea(spot) { return }
  workshop.sketch(plan => plan.pipes[number].bends[index] = spot)
}

pub fn release_at(place: Point) {
  held = @press.take() else return
  workshop.keep_draft()
  finish_press(held, place) catch refusal { toasts.show(refusal.message, kind: :warning) }
}

fn finish_press(held: Press, place: Point) {
  if @half_laid is some(half_laid) { return continue_pipe(copy half_laid, held, place) }
  if held.has_moved or held.grip is not :ground { return }

  (site, spot, facing, size) = (copy workshop.site, spot_at(place), @next_facing, @next_size)
  match @tool {
    :net => @selected = :part(workshop.change(plan => plan.add_net(site, spot, facing)))
    :tank => @selected = :part(workshop.change(plan => plan.add_tank(site, spot, size)))
    :select | :pipe => @selected = pipe_at(workshop.works, place).map(number => Item.pipe(number))
  }
}

// A pipe can be laid with one drag, or with a click on each end. A second click on its start
// abandons it.
fn continue_pipe(half_laid: HalfLaid, held: Press, place: Point) {
  // A drag that began on bare ground was a pan.
  if held.has_moved and held.grip is :ground { return }

  to = part_at(workshop.works, place) else {
    spot = spot_at(place)
    if workshop.site.terrain.is_sea(spot) { fail Refusal.in_the_sea }
    @half_laid = HalfLaid { from: half_laid.from, bends: half_laid.bends + [spot] }
    return
  }

  if to == half_laid.from and held.grip is :pipe_start { return }
  @half_laid = none
  if to == half_laid.from { return }

  (site, pipe) = (copy workshop.site, Pipe { from: half_laid.from, to, bends: half_laid.bends })
  @selected = :pipe(workshop.change(plan => plan.add_pipe(site, pipe)))
}

// Takes back the last bend of a half laid pipe, or drops the pipe if it has none.
pub fn take_back() {
  var shortened = copy (@half_laid else return)
  if shortened.bends.pop() is none { cancel() } else { @half_laid = shortened }
}

pub fn leave() { @pointer = none }

// Ends a press as if it had never begun.
pub fn let_go() {
  @press = none
  workshop.drop_draft()
}

// Abandons whatever is half done.
fn cancel() {
  let_go()
  @half_laid = none
}

pub fn back_out() {
  if @press is none and @half_laid is none { @selected = none }
  cancel()
}

// Turns the selected net, or else the one that the next click will raise.
pub fn turn_net(degrees: Int) {
  if @selection is some(:part(:net(number))) {
    facing = (workshop.plan.nets[number].facing + degrees).floor_mod(360)
    workshop.change(plan => plan.nets[number].facing = facing)
    @next_facing = facing
  } else {
    @next_facing = (@next_facing + degrees).floor_mod(360)
  }
}

pub fn resize_tank(number: Size, size: TankSize) {
  workshop.change(plan => plan.tanks[number].size = size)
  @next_size = size
}

pub fn set_bore(number: Size, bore: Bore) {
  workshop.change(plan => plan.pipes[number].bore = bore)
}

pub fn set_valves(number: Size, has_valves: Bool) {
  workshop.change(plan => plan.pipes[number].has_valves = has_valves)
}

pub fn straighten(number: Size) { workshop.change(plan => plan.pipes[number].bends.clear()) }

pub fn remove_selected() {
  cancel()
  item = copy (@selection else return)
  match item {
    :part(id) => workshop.change(plan => plan.remove_part(id))
    :pipe(number) => workshop.change(plan => plan.remove_pipe(number))
  }

  @selected = none
}

pub fn replace_plan(replacement: Plan) {
  cancel()
  @selected = none
  workshop.change(plan => plan = replacement)
}

pub fn apply(offer: Offer) {
  // A drag hides what another tab does while it lasts, which an offer mustn't erase.
  cancel()
  if workshop.plan != offer.from { return }
  replace_plan(offer.plan)
  @selected = offer.item
}

pub fn undo() {
  cancel()
  workshop.undo_step()
}

pub fn redo() {
  cancel()
  workshop.redo_step()
}
