// What's under the pointer.
import ../rules/geometry { Point }
import ../rules/plan { PartId }
import ../rules/works { Part, Works }
import ./projection { on_ground }

const part_reach = 23.0

// A part's picture stands on its spot, so its middle is a little above that.
pub fn middle_of(works: Works, part: Part) -> Point {
  on_ground(works.site.terrain, part.spot.point()) - Point { y: 9.0 }
}

pub fn part_at(works: Works, place: Point) -> PartId? {
  nearest = try works.parts.min_by(part => (middle_of(works, part) - place).length())
  if (middle_of(works, nearest) - place).length() <= part_reach { nearest.id } else { none }
}
