// The sky, the sea and the land, which stay the same while a plan is drawn.
import ../drawing/contours { Layer, layer_height, layers_of }
import ../drawing/projection { height, horizon, path_through, per_height, project, width }
import ../rules/harvest { fog_base, fog_top }
import ../rules/terrain { Terrain }

const far_range = "M190 97l60 -9 40 3 70 -19 36 8 58 -22 40 14 62 -20 48 12 74 -26 46 20 40 -9 62 17 58 -31 54 24 62 -12V97Z"

pub view Land(terrain: Terrain) {
  live layers = layers_of(terrain)

  <svg class="land" viewBox="0 0 {width} {height}" aria-hidden="true">
    <defs>
      <linearGradient id="sea" x1="0" y1="0" x2="0" y2="1">
        <stop offset="0" stop-color="#9cc3c9"/>
        <stop offset="0.25" stop-color="#4f97a6"/>
        <stop offset="1" stop-color="#256b82"/>
      </linearGradient>
      <pattern id="waves" width="74" height="46" patternUnits="userSpaceOnUse">
        <path class="wave" d="M6 12q5 -4 10 0t10 0M42 35q5 -4 10 0t10 0"/>
      </pattern>
      <clipPath id="below-horizon"><rect y={horizon} width={width} height={height}/></clipPath>
    </defs>
    <path class="far-range" d={far_range}/>
    <rect y={horizon} width={width} height={height - horizon} fill="url(#sea)"/>
    <rect y={horizon + 30.0} width={width} height={height} fill="url(#waves)"/>
    if @layers.first() is some(shore) {
      <g clip-path="url(#below-horizon)">
        <path class="shallows" d={outline(shore)}/>
        <path class="surf" d={outline(shore)}/>
      </g>
    }
    for layer in @layers key layer.height { <Terrace layer={layer}/> }
  </svg>
}

// A layer is drawn three times: as its shadow, its edge and its top.
view Terrace(layer: Layer) {
  live path = outline(layer)
  live tint = tint_at(F64(layer.height))
  live thickness = F64(layer_height) * per_height

  <path class="shade" d={@path} transform="translate(5 {@thickness + 1.0})"/>
  <path
    d={@path}
    transform="translate(0 {@thickness})"
    fill="hsl({@tint.hue - 5.0} {@tint.saturation - 8.0}% {@tint.lightness - 13.0}%)"
  />
  <path
    class="terrace"
    class.fog-line={F64(layer.height) == fog_base}
    d={@path}
    fill="hsl({@tint.hue} {@tint.saturation}% {@tint.lightness}%)"
  />
}

// The ground on a layer is half a layer above its outline, on average.
fn outline(layer: Layer) -> Text {
  top = F64(layer.height + layer_height / 2)
  layer.outlines
    .map(points => path_through(points.map(point => project(point, top))) + "Z")
    .join("")
}

data Tint { hue: F64, saturation: F64, lightness: F64 }
Tint is vector

const sand = Tint { hue: 39.0, saturation: 62.0, lightness: 83.0 }
const rock = Tint { hue: 27.0, saturation: 50.0, lightness: 67.0 }
const scrub = Tint { hue: 48.0, saturation: 38.0, lightness: 66.0 }
const meadow = Tint { hue: 108.0, saturation: 25.0, lightness: 54.0 }

// Plants grow only where the fog reaches, so the greenest ground has the thickest fog.
fn tint_at(elevation: F64) -> Tint {
  if elevation < fog_base { return sand + (rock - sand) * (elevation / fog_base) }
  scrub + (meadow - scrub) * min((elevation - fog_base) / (fog_top - fog_base), 1.0)
}
