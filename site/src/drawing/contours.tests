import ../rules/terrain { Ridge }

fn hill(x: F64) -> Ridge {
  top = Point { x, y: 300.0 }
  Ridge { from: top, to: top, from_height: 45.0, to_height: 45.0, width: 80.0 }
}

test "two hills have two outlines, which follow their level" {
  land = Terrain { shore: 0.0, slope: 0.0, ridges: [hill(250.0), hill(750.0)] }
  layers = layers_of(land)
  expect layers.map(layer => (layer.height, layer.outlines.size))
    == [(0, 1), (10, 2), (20, 2), (30, 2), (40, 2)]
  expect layers[2].outlines.flatten().all(point => land.elevation(point).is_near(20.0, 0.2))
}

test "open sea has no layers" {
  expect layers_of(Terrain { shore: 2000.0, slope: 0.1 }).is_empty()
}
