// The nets, tanks and taps on the map, and the one that the next click would add.
import ../drawing/projection { on_ground, path_through, width, written }
import ../rules/geometry { Bearing, Point, Spot, toward }
import ../rules/harvest { Mesh, aim_of, catch_of, wake_end_width, wake_length, wake_start_width }
import ../rules/weather { Night }
import ../rules/works { Part }
import ../state/editor
import ../state/playback
import ../state/workshop
import ./sprites { NetSprite, TankSprite, TapSprite }

pub fn drawn_at(spot: Spot) -> Point { on_ground(workshop.site.terrain, spot.point()) }

// Those in the south are nearer, so they're drawn last.
pub view Parts() {
  for part in workshop.works.parts.sorted_by(part => part.spot.y) { <Standing part={part}/> }
}

view Standing(part: Part) {
  live node = workshop.works.node_of(part.id)

  <g class="part" data-name={part.name} transform="translate({written(drawn_at(part.spot))})">
    if editor.selection == :part(part.id) { <ellipse class="halo" rx="27" ry="17"/> }
    match part.id {
      :net(number) => if workshop.plan.nets.get(number) is some(net) {
        <NetSprite facing={net.facing} is_dripping={is_dripping(@node)}/>
        <text class="caption" y="19">"{number}"</text>
      }
      :tank(number) => if workshop.plan.tanks.get(number) is some(tank) {
        <TankSprite size={tank.size} fullness={fullness(@node)}/>
        <text class="caption" y="22">{part.name}</text>
      }
      :tap(_) => {
        <TapSprite is_dry={is_dry(@node)}/>
        <text class="caption village" y="18">{part.name}</text>
      }
    }
  </g>
}

fn is_dripping(node: Size?) -> Bool {
  playback.today is some(day) and node is some(net) and day.night.accounts[net].caught > 0
}

fn is_dry(node: Size?) -> Bool {
  playback.today is some(day) and node is some(tap) and day.shortage(tap) > 0
}

fn fullness(node: Size?) -> F64 {
  day = playback.today else return 0.0
  tank = node else return 0.0
  F64(day.daytime.accounts[tank].held) / F64(day.daytime.network.nodes[tank].holds())
}

pub view Wakes(wind: Bearing) {
  for number, net in workshop.plan.nets key number { <Wake net={net} wind={wind}/> }
}

// Three wedges of different lengths lie on each other, so the wake fades as its robbing does.
view Wake(net: Mesh, wind: Bearing) {
  <g class="wake" opacity={aim_of(net, wind).to_fixed(2)}>
    for thirds in 1..=3 {
      <path d={wedge(net.spot.point(), wind, F64(thirds) / 3.0)}/>
    }
  </g>
}

fn wedge(net: Point, wind: Bearing, reach: F64) -> Text {
  var left = List<Point>(), right = List<Point>()
  for step in 0..=8 {
    behind = reach * F64(step) / 8.0
    middle = net - toward(wind) * (wake_length * behind)

    // The very edge of a wake robs next to nothing, and isn't drawn.
    aside =
      toward(wind + 90) * (0.8 * (wake_start_width + (wake_end_width - wake_start_width) * behind))
    left.push(middle + aside)
    right.push(middle - aside)
  }

  path_through((left + right.reversed()).map(point => drawn_at(point.nearest_spot()))) + "Z"
}

// Shows what a click would build, and how well that would do.
pub view Ghost(spot: Spot) {
  live objection = workshop.plan.objection_to(workshop.site, spot)
  live height = workshop.site.terrain.height(spot)
  live net = Mesh { spot, facing: editor.next_facing }
  live night = Night { fog: :thick, wind: workshop.site.wind }
  live caught = catch_of(@net, workshop.plan.nets.values(), workshop.site.terrain, @night)

  <g
    class="ghost-part"
    class.refused={@objection is not none}
    transform="translate({written(drawn_at(spot))})"
  >
    if editor.tool == :net {
      <NetSprite facing={@net.facing}/>
    } else {
      <TankSprite size={editor.next_size}/>
    }
  </g>
  if @objection is some(refusal) {
    <Readout spot={spot} text={refusal.message}/>
  } else if editor.tool == :net {
    <Readout spot={spot} text="{@height} m up · {@caught.liters} L in thick fog"/>
  } else {
    <Readout spot={spot} text="{@height} m up"/>
  }
}

// A label above a spot, which keeps inside the picture.
pub view Readout(spot: Spot, text: Str) {
  live half = F64(text.char_count()) * 3.5 + 10.0
  live place = drawn_at(spot)
  live above = if @place.y < 75.0 { -42.0 } else { 52.0 }

  <g
    class="readout"
    transform="translate({@place.x.clamp(@half, width - @half)} {@place.y - @above})"
  >
    <rect x={-@half} y="-13" width={@half * 2.0} height="25" rx="12.5"/>
    <text y="4">{text}</text>
  </g>
}
