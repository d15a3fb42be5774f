// The shape of the land: a plain that rises from a western shore, with ridges on it.
import ./geometry { Point, Spot }
import ./hydraulics { Height, Profile }

// A crest from one point to another, which falls away over about `width` meters on each side. One
// with negative heights is a gully.
pub data Ridge { from: Point, to: Point, from_height: F64, to_height: F64, width: F64 }

// `shore` is how far east the plain meets the sea, and `roughness` is how far the slopes wander.
pub data Terrain { shore: F64, slope: F64, ridges: List<Ridge> = [], roughness: F64 = 0.0 }

const survey_step = 10.0

pub fn Terrain.elevation(self, point: Point) -> F64 {
  bent = point + wander(point) * @roughness
  (bent.x - @shore) * @slope + @ridges.sum(ridge => ridge.elevation(bent))
}

pub fn Terrain.height(self, spot: Spot) -> Height { whole_meters(@elevation(spot.point())) }
pub fn Terrain.is_sea(self, spot: Spot) -> Bool { @elevation(spot.point()) < 0.0 }

fn whole_meters(elevation: F64) -> Height { elevation.round().to_int_clamped(-10_000, 10_000) }

// Bending the whole map a little cuts spurs and ravines into its slopes.
fn wander(point: Point) -> Point {
  Point { x, y } = point
  Point {
    x: (y / 53.0 + x / 210.0).sin()
      + 0.4 * (y / 21.0 - x / 130.0).sin()
      + 0.1 * (y / 9.0 + x / 47.0).sin(),
    y: 0.8 * (x / 67.0 - y / 190.0).cos() + 0.25 * (x / 24.0 + y / 110.0).sin(),
  }
}

fn Ridge.elevation(self, point: Point) -> F64 {
  crest = @from_height + (@to_height - @from_height) * point.share_along(@from, @to)
  away = point.distance_to_line(@from, @to) / @width
  crest * (-away * away).exp()
}

// The ground under a line through these spots. Its length is measured on the map.
pub fn Terrain.survey(self, spots: [Spot]) -> Profile {
  require spots.size >= 2
  claim result.start() == @height(spots[0]) and result.end() == @height(spots[spots.size - 1])
  claim every spot in spots { result.heights.has(@height(spot)) }
  claim result.heights.size == @stations(spots).size
  claim every i, point in @stations(spots) { result.heights[i] == whole_meters(@elevation(point)) }

  Profile {
    heights: @stations(spots).map(point => whole_meters(@elevation(point))),
    length: length_of(spots).round().to_int_clamped(1, 1_000_000),
  }
}

// Points along a line, at most ten meters apart. Each spot and each crest is one of them, since it
// can be higher than the ground a few meters to either side.
pub fn Terrain.stations(self, spots: [Spot]) -> List<Point> {
  require spots.size >= 2
  claim result.size >= 2
  claim identical(result[0], spots[0].point())
  claim identical(result[result.size - 1], spots[spots.size - 1].point())
  claim every spot in spots {
    any point in result { identical(point, spot.point()) }
  }

  var points: List<Point> = [spots[0].point()]
  for i in 1..spots.size {
    points.append(@points_between(spots[i - 1].point(), spots[i].point()))
    points.push(spots[i].point())
  }

  points
}

fn Terrain.points_between(self, from: Point, to: Point) -> List<Point> {
  steps = ((to - from).length() / survey_step).ceil().to_int_clamped(1, 100_000)
  var points = List<Point>(), last = from
  for step in 1..=steps {
    next = from + (to - from) * (F64(step) / F64(steps))
    if @crest_between(last, next) is some(crest) { points.push(crest) }
    if step < steps { points.push(next) }
    last = next
  }

  points
}

// The highest ground within one step, looked for every meter, if that's above both of its ends.
fn Terrain.crest_between(self, from: Point, to: Point) -> Point? {
  var crest: Point? = none, highest = whole_meters(max(@elevation(from), @elevation(to)))
  for tenth in 1..10 {
    point = from + (to - from) * (F64(tenth) / 10.0)
    height = whole_meters(@elevation(point))
    if height > highest { (crest, highest) = (point, height) }
  }

  crest
}

fn length_of(spots: [Spot]) -> F64 {
  var length = 0.0
  for i in 1..spots.size { length += spots[i - 1].distance_to(spots[i]) }
  length
}
