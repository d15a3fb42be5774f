// The map is drawn as a model that's seen from the south, so higher ground is further up the
// picture.
import ../rules/geometry { Point, Spot, map_depth, map_width }
import ../rules/terrain { Terrain }

pub const width = F64(map_width)
pub const height = 596.0
pub const horizon = 96.0

// How far a meter southward moves a point down the picture, and a meter of height moves it up.
pub const per_depth = 0.78
pub const per_height = 0.3

pub fn project(point: Point, elevation: F64) -> Point {
  Point { x: point.x, y: horizon + point.y * per_depth - elevation * per_height }
}

pub fn on_ground(terrain: Terrain, point: Point) -> Point {
  project(point, max(terrain.elevation(point), 0.0))
}

// The spot that's drawn at this place in the picture, or the nearest one to the north or south.
pub fn spot_under(terrain: Terrain, place: Point) -> Spot {
  x = Point { x: place.x }.nearest_spot().x
  for y in reverse 0..=map_depth {
    if on_ground(terrain, Spot { x, y }.point()).y <= place.y + per_depth / 2.0 {
      return Spot { x, y }
    }
  }

  Spot { x, y: 0 }
}

pub fn written(point: Point) -> Text { "{point.x.to_fixed(1)} {point.y.to_fixed(1)}" }

// An SVG path through the points.
pub fn path_through(points: [Point]) -> Text {
  if points.is_empty() { "" } else { "M" + points.map(written).join("L") }
}
