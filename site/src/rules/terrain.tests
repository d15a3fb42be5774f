const ramp = Terrain { shore: 100.0, slope: 0.5 }

test "a survey follows each bend, ten meters at a time" {
  profile = ramp.survey([Spot { x: 300, y: 0 }, Spot { x: 300, y: 20 }, Spot { x: 270, y: 20 }])
  expect profile == Profile { heights: [100, 100, 100, 95, 90, 85], length: 50 }
}

test "a ridge is highest along its crest" {
  crest = Ridge {
    from: Point { x: 500.0 },
    to: Point { x: 500.0, y: 400.0 },
    from_height: 100.0,
    to_height: 200.0,
    width: 50.0,
  }

  land = Terrain { shore: 0.0, slope: 0.0, ridges: [crest] }
  expect land.height(Spot { x: 500, y: 100 }) == 125
  expect land.height(Spot { x: 550, y: 0 }) == 37
}

test "the sea is west of the shore" {
  expect ramp.is_sea(Spot { x: 99, y: 5 }) and not ramp.is_sea(Spot { x: 101, y: 5 })
}

test "a survey starts and ends at the heights of its spots" (from: Spot, bend: Spot, to: Spot) {
  land = Terrain { ..ramp, roughness: 20.0 }
  profile = land.survey([from, bend, to])
  expect profile.start() == land.height(from) and profile.end() == land.height(to)
}
