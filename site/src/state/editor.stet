// The tools, and what pressing, dragging and letting go do with each. A place is a point in the
// map's picture, and a spot is the ground that's drawn there.
import widgets/toasts
import ../drawing/picking { part_at }
import ../drawing/projection { on_ground, spot_under }
import ../rules/geometry { Bearing, Point, Spot }
import ../rules/plan { Item, PartId, TankSize }
import ../rules/sites { Village }
import ./workshop

pub table Tool | label: Str | hint: Str {
  select       | "Select"   | "Click anything to inspect it, or drag it to move it."
  net          | "Net"      | "Click to raise a net. The greener the ground, the thicker the fog."
  tank         | "Tank"     | "Click to stand a tank, lower than the nets and higher than the taps."
}

// `offset` leads from the pointer to the foot of the part, so that the part doesn't jump.
type Grip = ground | part(PartId, offset: Point)

// A press is a click until the pointer has gone this far.
const click_slack = 5.0

data Press { start: Point, grip: Grip, has_moved: Bool = false }

pub var tool = Tool.net
pub var pointer: Point? = none
var selected: Item? = none
var press: Press? = none

// A new net or tank is like the last one that was adjusted.
pub var next_facing: Bearing = 270
pub var next_size = TankSize.small

// Undo can take away what was selected.
pub live selection: Item? = match @selected {
  some(:part(id)) if workshop.works.part(id) is not none => @selected
  _ => none
}

pub live pointed_spot: Spot? = @pointer.map(place => spot_at(place))
pub live pointed_part: PartId? = part_at(workshop.works, @pointer else Point { x: -999.0 })
pub live is_dragging = @press is some(held) and held.has_moved

fn spot_at(place: Point) -> Spot { spot_under(workshop.site.terrain, place) }

pub fn choose_tool(chosen: Tool) {
  cancel()
  @tool = chosen
}

pub fn select(item: Item?) { @selected = item }

pub fn open_village(village: Village) {
  cancel()
  @selected = none
  workshop.open(village)
}

pub fn press_at(place: Point) {
  @pointer = place
  @press = Press { start: place, grip: grip_at(place) }
}

fn grip_at(place: Point) -> Grip {
  id = part_at(workshop.works, place) else return :ground
  part = workshop.works.part(id) else return :ground
  @selected = :part(id)
  :part(id, on_ground(workshop.site.terrain, part.spot.point()) - place)
}

pub fn move_to(place: Point) {
  @pointer = place
  held = copy (@press else return)
  if not held.has_moved and (place - held.start).length() < click_slack { return }
  @press = Press { ..held, has_moved: true }

  if held.grip is :part(id, offset) {
    (site, spot) = (copy workshop.site, spot_at(place + offset))

    // Over a spot that it can't have, a part waits at the last one that it could.
    workshop.sketch(plan => plan.move_part(site, id, spot)) catch _ { return }
  }
}

pub fn release_at(place: Point) {
  held = @press.take() else return
  workshop.keep_draft()
  if held.grip is :ground and not held.has_moved { click_ground(spot_at(place)) }
}

fn click_ground(spot: Spot) {
  (site, facing, size) = (copy workshop.site, @next_facing, @next_size)
  @selected = match @tool {
    :select => none
    :net => some(Item.part(workshop.change(plan => plan.add_net(site, spot, facing))))
    :tank => some(Item.part(workshop.change(plan => plan.add_tank(site, spot, size))))
  } catch refusal {
    toasts.show(refusal.message, kind: :warning)
    return
  }
}

pub fn leave() { @pointer = none }

// Abandons whatever is half done.
pub fn cancel() {
  @press = none
  workshop.drop_draft()
}

pub fn undo() {
  cancel()
  workshop.undo_step()
}

pub fn redo() {
  cancel()
  workshop.redo_step()
}
