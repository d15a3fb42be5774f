import random
import ./sites { Village }

const ramp = Terrain { shore: 100.0, slope: 0.5 }

test "a survey follows each bend, ten meters at a time" {
  profile = ramp.survey([Spot { x: 300, y: 0 }, Spot { x: 300, y: 20 }, Spot { x: 270, y: 20 }])
  expect profile == Profile { heights: [100, 100, 100, 95, 90, 85], length: 50 }
}

test "a ridge is highest along its crest" {
  crest = Ridge {
    from: Point { x: 500.0 },
    to: Point { x: 500.0, y: 400.0 },
    from_height: 100.0,
    to_height: 200.0,
    width: 50.0,
  }

  land = Terrain { shore: 0.0, slope: 0.0, ridges: [crest] }
  expect land.height(Spot { x: 500, y: 100 }) == 125
  expect land.height(Spot { x: 550, y: 0 }) == 37
}

test "the sea is west of the shore" {
  expect ramp.is_sea(Spot { x: 99, y: 5 }) and not ramp.is_sea(Spot { x: 101, y: 5 })
}

test "a survey starts and ends at the heights of its spots" (from: Spot, bend: Spot, to: Spot) {
  land = Terrain { ..ramp, roughness: 20.0 }
  profile = land.survey([from, bend, to])
  expect profile.start() == land.height(from) and profile.end() == land.height(to)
}

test "a survey stops at the tip of a bend that's between two of its steps" {
  profile = ramp.survey([Spot { x: 300, y: 0 }, Spot { x: 316, y: 0 }, Spot { x: 292, y: 0 }])
  expect profile == Profile { heights: [100, 104, 108, 104, 100, 96], length: 40 }
}

test "a survey keeps to its line, in steps of at most ten meters" (
  village: Village,
  from: Spot,
  bends: List<Spot>,
  to: Spot,
) {
  spots = [from] + bends + [to]
  land = village.site().terrain
  points = land.stations(spots)
  steps = List.filled_by(points.size - 1, i => (points[i + 1] - points[i]).length())
  expect steps.all(step => step <= 10.000001)

  // Points that pass through every spot, and go no further than the line does, can't have left it.
  expect spots.all(spot => points.has(spot.point()))
  expect steps.sum().is_near(F64(land.survey(spots).length), 1.0)
  legs = List.filled_by(spots.size - 1, i => spots[i].distance_to(spots[i + 1]))
  expect steps.sum().is_near(legs.sum(), 0.001)
}

// A sharper ridge than these would need a finer search for crests.
test "no village has a crest that hides more than 2 cm between points a meter apart" {
  land = each(Village.all).site().terrain
  for x in 0..990 by 7 {
    for y in 10..630 by 31 {
      from = Spot { x, y }.point()
      for step in [Point { x: 1.0 }, Point { y: 1.0 }, Point { x: 0.8, y: -0.6 }] {
        ends = max(land.elevation(from), land.elevation(from + step))
        expect [0.25, 0.5, 0.75].all(share => land.elevation(from + step * share) <= ends + 0.02)
      }
    }
  }
}

// Heights are rounded to the meter, and a crest can stand 2 cm above points that are a meter apart.
test "no ground under a pipe is higher than its survey says" (village: Village, seed: u32) {
  var rng = random.new(seed)
  land = village.site().terrain
  for _ in 0..20 {
    from = Spot { x: rng.between(0, 900), y: rng.between(100, 540) }
    to = Spot { x: from.x + rng.between(0, 100), y: from.y + rng.between(-100, 100) }
    highest = land.survey([from, to]).heights.max() else panic("a survey has two ends")
    for i in 0..=400 {
      point = from.point() + (to.point() - from.point()) * (F64(i) / 400.0)
      expect land.elevation(point) <= F64(highest) + 0.52
    }
  }
}
