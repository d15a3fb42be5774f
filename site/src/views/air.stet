// The fog that drifts over the map, the sun, and the vane that shows the wind.
import random
import ../drawing/projection { height, per_depth, width }
import ../rules/geometry { Bearing, compass_name, toward }
import ../rules/weather { Fog }

// A bank of fog. Its place and size are percentages, and `head_start` spreads the banks out.
data Bank { top: Int, size: Int, head_start: Int }

const banks = scatter_banks()

fn scatter_banks() -> List<Bank> {
  var rng = random.new(7)
  List.filled_by(14, i => Bank {
    top: 14 + i * 5 % 14 * 4,
    size: rng.between(30, 52),
    head_start: i * 3,
  })
}

// The way that the wind blows across the picture, in degrees clockwise from rightward.
fn drawn_angle(wind: Bearing) -> F64 {
  downwind = toward(wind + 180)
  (downwind.y * per_depth).atan2(downwind.x).to_degrees()
}

// With no `fog`, no season is showing, and there's only a haze.
pub view Air(fog: Fog?, usual_wind: Bearing, wind: Bearing) {
  <div class="weather fog-{fog?.name else "haze"}" aria-hidden="true">
    <div class="sun"></div>
    <div class="gloom"></div>
    <div class="banks" style.rotate="{drawn_angle(usual_wind)}deg">
      for i, bank in banks key i {
        <div
          style.top="{bank.top}%"
          style.width="{bank.size}%"
          style.animation-delay="{-bank.head_start}s"
        ></div>
      }
    </div>
    <svg viewBox="0 0 {width} {height}">
      <g class="vane" transform="translate(46 44)">
        <circle r="27"/>
        <path d="M-19 -3H5V-10L21 0L5 10V3H-19L-15 0Z" style.rotate="{drawn_angle(wind)}deg"/>
        <text x="37" y="5">"Wind from {compass_name(wind)}"</text>
      </g>
    </svg>
  </div>
}
