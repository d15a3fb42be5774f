// The pictures of a net, a tank and a tap. Each stands on the origin.
import ../drawing/projection { path_through, per_depth, written }
import ../rules/geometry { Bearing, Point, toward }
import ../rules/plan { TankSize }

// A net that runs north and south would be seen edge on, so its top leans to one side.
pub view NetSprite(facing: Bearing, is_dripping: Bool = false) {
  live across = toward(facing + 90)
  live foot = Point { x: @across.x, y: @across.y * per_depth } * 17.0
  live lean = if @across.x * @across.y < -0.01 { -17.0 } else { 17.0 }
  live up = Point { x: @lean * @across.y.abs(), y: -21.0 }
  live mesh = path_through([@foot + @up * 0.25, @foot + @up, @up - @foot, @up * 0.25 - @foot]) + "Z"
  live posts = "M{written(@foot)}l{written(@up * 1.1)}M{written(@foot * -1.0)}l{written(@up * 1.1)}"

  <path
    class="shadow"
    d={path_through([
      @foot,
      @foot + Point { x: 13.0, y: 4.0 },
      Point { x: 13.0, y: 4.0 } - @foot,
      @foot * -1.0,
    ])}
  />
  <path class="mesh-backing" class.dripping={is_dripping} d={@mesh}/>
  <path fill="url(#mesh)" d={@mesh}/>
  <path class="posts" d={@posts}/>
  <path class="gutter" d={path_through([@foot + @up * 0.2, @up * 0.2 - @foot])}/>
}

// `fullness` goes from 0 to 1.
pub view TankSprite(size: TankSize, fullness: F64 = 0.0) {
  live radius = 9.0 + 2.5 * F64(Int(size))
  live tall = 15.0 + 3.0 * F64(Int(size))

  <ellipse class="shadow" cx="6" cy="3" rx={@radius + 4.0} ry={@radius * 0.45}/>
  <path class="tank-wall" d={cylinder(@radius, @tall)}/>
  if fullness > 0.0 {
    <path class="tank-water" d={cylinder(@radius, @tall * fullness)}/>
    <ellipse class="tank-surface" cy={-@tall * fullness} rx={@radius} ry={@radius * 0.4}/>
  }
  <path class="tank-edge" d={cylinder(@radius, @tall)}/>
  <ellipse class="tank-edge tank-lid" cy={-@tall} rx={@radius} ry={@radius * 0.4}/>
}

fn cylinder(radius: F64, tall: F64) -> Text {
  "M{-radius} {-tall}V0A{radius} {radius * 0.4} 0 0 0 {radius} 0V{-tall}Z"
}

pub view TapSprite(is_dry: Bool) {
  <ellipse class="shadow" cx="2" cy="1" rx="10" ry="4"/>
  <g class="tap" class.dry={is_dry} transform="translate(0 -11)">
    <circle r="12"/>
    if is_dry {
      <path class="tap-cross" d="M-4.5 -4.5l9 9m0 -9l-9 9"/>
    } else {
      <path class="tap-drop" d="M0 -7.5C2 -4 5 -1.5 5 2A5 5 0 0 1 -5 2C-5 -1.5 -2 -4 0 -7.5Z"/>
    }
  </g>
}

pub view MeshPattern() {
  <pattern
    id="mesh"
    width="3.4"
    height="3.4"
    patternUnits="userSpaceOnUse"
    patternTransform="rotate(40)"
  >
    <path class="threads" d="M0 0H3.4M0 0V3.4"/>
  </pattern>
}
