import ../rules/sites { Village }

test "pointing where a spot is drawn finds ground that's drawn there" (
  village: Village,
  spot: Spot,
) {
  terrain = village.site().terrain
  place = on_ground(terrain, spot.point())
  found = on_ground(terrain, spot_under(terrain, place).point())
  expect (found - place).length() < 2.0
  expect 0.0 <= place.y <= height
}

test "a place outside the picture gives a spot on the map's edge" {
  flat = Terrain { shore: 0.0, slope: 0.0 }
  expect spot_under(flat, Point { x: -50.0, y: -50.0 }) == Spot { x: 0, y: 0 }
  expect spot_under(flat, Point { x: 5000.0, y: 5000.0 }) == Spot { x: 1000, y: 640 }
  expect spot_under(flat, Point { x: 40.0, y: 174.0 }) == Spot { x: 40, y: 100 }
}
