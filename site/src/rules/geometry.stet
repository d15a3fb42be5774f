// Places on the map, in meters east and south of its northwest corner.
import json { Json }

pub const map_width = 1000
pub const map_depth = 640

pub data Point { x: F64 = 0.0, y: F64 = 0.0 }
pub Point is vector

pub fn Point.length(self) -> F64 { (@x * @x + @y * @y).sqrt() }
pub fn Point.dot(self, other: Point) -> F64 { @x * other.x + @y * other.y }

// How far from `from` to `to` the closest point of that line is, from 0 to 1.
pub fn Point.share_along(self, from: Point, to: Point) -> F64 {
  line = to - from
  if line.dot(line) == 0.0 {
    0.0
  } else {
    ((self - from).dot(line) / line.dot(line)).clamp(0.0, 1.0)
  }
}

pub fn Point.distance_to_line(self, from: Point, to: Point) -> F64 {
  (from + (to - from) * @share_along(from, to) - self).length()
}

// A place where something can be built.
pub data Spot { x: Int, y: Int } where 0 <= x <= map_width and 0 <= y <= map_depth
pub Spot is Json

pub fn Spot.point(self) -> Point { Point { x: F64(@x), y: F64(@y) } }
pub fn Spot.distance_to(self, other: Spot) -> F64 { (@point() - other.point()).length() }

pub fn Point.nearest_spot(self) -> Spot {
  Spot { x: @x.round().to_int_clamped(0, map_width), y: @y.round().to_int_clamped(0, map_depth) }
}

// Degrees clockwise from north.
pub type Bearing = Int where 0 <= it < 360

// One meter in that direction.
pub fn toward(bearing: Int) -> Point {
  Point { x: F64(bearing).to_radians().sin(), y: -F64(bearing).to_radians().cos() }
}

const compass = [
  "N", "NNE", "NE", "ENE", "E", "ESE", "SE", "SSE", "S", "SSW", "SW", "WSW", "W", "WNW", "NW",
  "NNW",
]

pub fn compass_name(bearing: Bearing) -> Str { compass[(bearing * 16 + 180) / 360 % 16] }

expect compass_name(240) == "WSW" and compass_name(355) == "N" and compass_name(225) == "SW"
expect (Point { x: 3.0, y: 4.0 }).distance_to_line(Point {}, Point { x: 9.0 }) == 4.0
expect (Point { x: 3.0, y: 4.0 }).distance_to_line(Point {}, Point {}) == 5.0
