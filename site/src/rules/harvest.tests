// This rises to the east, so it's 300 m high at x = 600, and open to a west wind.
const ramp = Terrain { shore: 0.0, slope: 0.5 }
const westerly = Night { fog: :thick, wind: 270 }

fn mesh_at(x: Int, y: Int, facing: Bearing = 270) -> Mesh { Mesh { spot: Spot { x, y }, facing } }

fn catches(meshes: [Mesh], night: Night = westerly) -> List<Liters> {
  meshes.map(mesh => catch_of(mesh, meshes, ramp, night).liters)
}

test "a net catches more the higher it is in the fog, and nothing on a clear night" {
  expect catches([mesh_at(600, 0), mesh_at(400, 200), mesh_at(240, 400)]) == [500, 250, 0]
  expect catches([mesh_at(600, 0)], night: Night { fog: :clear, wind: 270 }) == [0]
}

test "a net catches most across the wind, from either side" {
  expect catches([mesh_at(600, 0, facing: 210)]) == [250]
  expect catches([mesh_at(600, 0, facing: 180)]) == [0]
  expect catches([mesh_at(600, 0, facing: 90)]) == [500]
}

test "higher ground upwind shelters a net" {
  expect catches([mesh_at(600, 0)], night: Night { fog: :thick, wind: 90 }) == [50]
}

test "an upwind net robs the one behind, and loses nothing itself" {
  // Halfway down the wake, half of 70% is gone.
  pair = [mesh_at(600, 100), mesh_at(730, 100)]
  expect catches(pair) == [500, 325]
  expect catch_of(pair[1], pair, ramp, westerly).robbed == 175
}

test "a net isn't robbed from beside it, from far off, or by one that's edge on" {
  expect catches([mesh_at(600, 100), mesh_at(600, 140)]) == [500, 500]
  expect catches([mesh_at(600, 100), mesh_at(730, 155)]) == [500, 500]
  expect catches([mesh_at(600, 100), mesh_at(860, 100)]) == [500, 500]
  expect catches([mesh_at(600, 100, facing: 180), mesh_at(650, 100)]) == [0, 500]
}

test "another net never adds to a net's catch" (mesh: Mesh, others: List<Mesh>, night: Night) {
  crowded = catch_of(mesh, others, ramp, night)
  expect crowded.liters + crowded.robbed == catch_of(mesh, [mesh], ramp, night).liters
}
