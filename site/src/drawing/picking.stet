// What's under the pointer.
import ../rules/geometry { Point, Spot }
import ../rules/plan { PartId }
import ../rules/terrain { Terrain }
import ../rules/works { Part, Works }
import ./projection { on_ground }

const part_reach = 23.0
const bend_reach = 12.0
const pipe_reach = 9.0

// A part's picture stands on its spot, so its middle is a little above that.
pub fn middle_of(works: Works, part: Part) -> Point {
  on_ground(works.site.terrain, part.spot.point()) - Point { y: 9.0 }
}

pub fn part_at(works: Works, place: Point) -> PartId? {
  nearest = try works.parts.min_by(part => (middle_of(works, part) - place).length())
  if (middle_of(works, nearest) - place).length() <= part_reach { nearest.id } else { none }
}

// Where a pipe through these spots is drawn, as it lies over the ground.
pub fn draped(terrain: Terrain, spots: [Spot]) -> List<Point> {
  terrain.stations(spots).map(point => on_ground(terrain, point))
}

pub fn pipe_at(works: Works, place: Point) -> Size? {
  distances = works.lines.map(line => nearest_leg(draped(works.site.terrain, line.spots), place).1)
  nearest = try distances.find_min_by(distance => distance)
  if distances[nearest] <= pipe_reach { works.lines[nearest].number } else { none }
}

pub fn bend_at(terrain: Terrain, bends: [Spot], place: Point) -> Size? {
  bends.find_where(bend => (on_ground(terrain, bend.point()) - place).length() <= bend_reach)
}

// Which leg of a line is nearest to the point, counting from 0, and how far away that is.
pub fn nearest_leg(line: [Point], point: Point) -> (Size, F64) {
  require line.size >= 2

  distances = List.filled_by(line.size - 1, leg => point.distance_to_line(line[leg], line[leg + 1]))
  nearest = distances.find_min_by(distance => distance) else panic("a line has a leg")
  (nearest, distances[nearest])
}
