// A pipe seen from the side, with the sum that decides how much it carries.
import ../drawing/projection { path_through }
import ../rules/faults { fault_of, has_fault, remedy_for }
import ../rules/geometry { Point }
import ../rules/hydraulics { Bore, Profile, stand_height }
import ../rules/plan { Pipe, valve_price }
import ../rules/terrain { Terrain }
import ../rules/works { Line }
import ../state/editor
import ../state/workshop
import ./units { dollars, liters }

pub view PipeFacts(line: Line, pipe: Pipe) {
  live flow = line.link.flow
  live number = line.number

  <SideView line={line} has_valves={pipe.has_valves}/>
  <p class="sum muted">
    "{@flow.fall} m fall − {@flow.friction} m friction − {@flow.lost_to_air} m air = {@flow.drive()} m"
  </p>
  if has_fault(@flow) {
    <p class="carrying fault"><strong>"It {fault_of(@flow)}. "</strong>{remedy_for(pipe, @flow)}</p>
  } else {
    <p class="carrying">
      "Carries up to " <strong>{liters(@flow.capacity)}</strong> " in a night, or in a day."
    </p>
  }
  <div class="segmented" role="group" aria-label="Bore">
    for bore in Bore.all {
      <button
        aria-label={bore.label}
        aria-pressed={pipe.bore == bore}
        on.click={editor.set_bore(@number, bore)}
      >
        "{bore.label}, {dollars(bore.price_per_meter)}/m"
      </button>
    }
  </div>
  if not @flow.humps.is_empty() {
    <label>
      <input
        type="checkbox"
        role="switch"
        aria-label="Air valves"
        checked={pipe.has_valves}
        on.change={editor.set_valves(@number, checked)}
      />
      "Air valves on {@flow.humps.size.with_noun("hump", "humps")}, {dollars(@flow.humps.size * valve_price)}"
    </label>
  }
  if not pipe.bends.is_empty() {
    <button class="small" on.click={editor.straighten(@number)}>"Straighten"</button>
  }
}

const chart_width = 310.0
const chart_height = 112.0
const margin = 9.0
const highest_y = 22.0
const lowest_y = 88.0

// A nearly level pipe is drawn over at least this many meters, so that it looks nearly level.
const least_span = 20

fn chart_y(profile: Profile, height: Int) -> F64 {
  low = profile.heights.min() else profile.end()
  high = max(profile.heights.max() else profile.start(), low + least_span)
  lowest_y - (lowest_y - highest_y) * F64(height - low) / F64(high - low)
}

// A short leg is surveyed in shorter steps, so each point is placed by its distance along the pipe.
fn chart_points(terrain: Terrain, line: Line) -> List<Point> {
  (profile, surveyed) = (line.link.profile, terrain.stations(line.spots))
  var distances: List<F64> = [0.0]
  for i in 1..surveyed.size {
    distances.push(distances[i - 1] + (surveyed[i] - surveyed[i - 1]).length())
  }

  per_meter = (chart_width - 2.0 * margin) / max(distances[surveyed.size - 1], 1.0)
  List.filled_by(surveyed.size, i => Point {
    x: margin + per_meter * distances[i],
    y: chart_y(profile, profile.heights[i]),
  })
}

view SideView(line: Line, has_valves: Bool) {
  live profile = line.link.profile
  live flow = line.link.flow
  live points = chart_points(workshop.site.terrain, line)
  live path = path_through(@points)
  live limit = chart_y(@profile, @profile.start() + stand_height)

  <svg
    class="side-view"
    viewBox="0 0 {chart_width} {chart_height}"
    role="img"
    aria-label="The pipe from the side, from {@profile.start()} m down to {@profile.end()} m"
  >
    <path class="ground" d="{@path}H{chart_width}V{chart_height}H0V{@points[0].y}Z"/>
    <path class="limit" d="M0 {@limit}H{chart_width}"/>
    <path class="casing" d={@path}/>
    <path class="bore" class.blocked={@flow.blockage is not none} d={@path}/>
    for hump in @flow.humps key hump.top {
      top = @points[hump.top]
      if has_valves {
        <path class="valve" d="M{top.x} {top.y}v-9m-4 0h8"/>
      } else {
        <path class="air" d={path_through(@points[hump.top..=hump.foot])}/>
        <text x={top.x} y={top.y - 7.0} text-anchor="middle">"air"</text>
      }
    }
    // A blocked pipe can cross this label, which is therefore drawn after it.
    <text class="limit-label" x={chart_width - 5.0} y={@limit - 5.0} text-anchor="end">
      "Water can't rise above this"
    </text>
    <text class="height" x="5" y={chart_height - 6.0}>"{@profile.start()} m"</text>
    <text class="height" x={chart_width - 5.0} y={chart_height - 6.0} text-anchor="end">
      "{@profile.end()} m"
    </text>
  </svg>
}
