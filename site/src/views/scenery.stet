// Houses, boats and cacti, which are only there to be looked at.
import random
import ../drawing/projection { height, on_ground, width, written }
import ../rules/geometry { Point, map_depth, map_width, toward }
import ../rules/harvest { fog_base }
import ../rules/sites { Site }

type Kind = house | cactus | boat
data Prop { kind: Kind, point: Point, shade: Int }

// Houses stand to the north and the sides of a tap, clear of its name.
const house_bearings = [262, 305, 345, 30, 72, 108]

fn props_of(site: Site) -> List<Prop> {
  var rng = random.new(site.wind), props = List<Prop>()
  for tap in site.taps {
    for bearing in house_bearings {
      point = tap.spot.point() + toward(bearing) * F64(rng.between(42, 60))
      if site.terrain.elevation(point) > 0.5 {
        props.push(Prop { kind: :house, point, shade: rng.below(4) })
      }
    }
  }

  for _ in 0..110 {
    point = Point {
      x: F64(rng.between(20, map_width - 20)),
      y: F64(rng.between(40, map_depth - 20)),
    }

    elevation = site.terrain.elevation(point)
    if fog_base - 70.0 < elevation < fog_base + 40.0 {
      props.push(Prop { kind: :cactus, point, shade: 0 })
    } else if elevation < -2.5 and props.count(prop => prop.kind == :boat) < 3 {
      props.push(Prop { kind: :boat, point, shade: rng.below(4) })
    }
  }

  props.sorted_by(prop => prop.point.nearest_spot().y)
}

pub view Scenery(site: Site) {
  <svg viewBox="0 0 {width} {height}" aria-hidden="true">
    for i, prop in props_of(site) key i {
      <g
        class="shade-{prop.shade}"
        transform="translate({written(on_ground(site.terrain, prop.point))})"
      >
        match prop.kind {
          :house => {
            <path class="shadow" d="M-8 0H9L15 -5V-8H9Z"/>
            <path class="wall" d="M-8 0V-8H8V0Z"/>
            <path class="paint" d="M-10 -8L-6 -14H6L10 -8Z"/>
            <path class="door" d="M-4 0V-5H-1V0ZM2 -3V-6H5V-3Z"/>
          }
          :cactus => <path class="cactus" d="M0 0V-10M0 -3H-3V-7M0 -5H3V-8"/>
          :boat => {
            <path class="paint" d="M-11 -4H12L8 1H-8Z"/>
            <path class="wall" d="M1 -5V-20L10 -5ZM-1 -5V-15L-7 -5Z"/>
          }
        }
      </g>
    }
  </svg>
}
