// Cuts the land into layers, as for a cardboard model, by marching squares.
import ../rules/geometry { Point, map_depth, map_width }
import ../rules/terrain { Terrain }

pub const layer_height = 10

const cell = 8

// The grid has a rim of very low points round the map, which closes every outline.
const columns = map_width / cell + 3
const rows = map_depth / cell + 3
const rim = -1.0e9

// All the land that's at least `height` high.
pub data Layer { height: Int, outlines: List<List<Point>> }

// A side of a cell that an outline crosses, as the grid's points above and below that outline.
data Crossing { above: Int, below: Int }

pub fn layers_of(terrain: Terrain) -> List<Layer> {
  grid = List.filled_by(columns * rows, at => if is_on_rim(at) {
    rim
  } else {
    terrain.elevation(grid_point(at))
  })

  peak = (grid.max() else rim).floor().to_int_clamped(-1, 10_000)

  var layers = List<Layer>()
  for height in 0..=peak by layer_height {
    layers.push(Layer { height, outlines: outlines_at(grid, F64(height)) })
  }

  layers
}

fn is_on_rim(at: Int) -> Bool {
  not (0 < at % columns < columns - 1 and 0 < at / columns < rows - 1)
}

fn grid_point(at: Int) -> Point {
  Point { x: F64((at % columns - 1) * cell), y: F64((at / columns - 1) * cell) }
}

fn outlines_at(grid: [F64], level: F64) -> List<List<Point>> {
  var next = crossings_at(grid, level), outlines = List<List<Point>>()
  for start in next.keys() {
    var outline = List<Point>(), crossing = start
    while next.swap_remove(crossing) is some(following) {
      outline.push(crossing.point(grid, level))
      crossing = following
    }

    if not outline.is_empty() { outlines.push(outline) }
  }

  outlines
}

// Pairs each crossing with the one that its outline comes to next.
fn crossings_at(grid: [F64], level: F64) -> Map<Crossing, Crossing> {
  var next = Map<Crossing, Crossing>()
  for row in 0..rows - 1 {
    for at in row * columns..(row + 1) * columns - 1 {
      is_above = grid[at] >= level
      if (grid[at + 1] >= level) != is_above
          or (grid[at + columns] >= level) != is_above
          or (grid[at + columns + 1] >= level) != is_above {
        cross_cell(edit next, grid, level, [at, at + 1, at + columns + 1, at + columns])
      }
    }
  }

  next
}

// Going round a cell's corners, an outline joins each climb above the level to the next descent.
fn cross_cell(edit next: Map<Crossing, Crossing>, grid: [F64], level: F64, corners: [Int; 4]) {
  for side in 0..4 {
    if grid[corners[side]] >= level or grid[corners[(side + 1) % 4]] < level { continue }
    var last_above = side + 1
    while grid[corners[(last_above + 1) % 4]] >= level { last_above += 1 }
    climb = Crossing { above: corners[(side + 1) % 4], below: corners[side] }
    next[climb] = Crossing { above: corners[last_above % 4], below: corners[(last_above + 1) % 4] }
  }
}

fn Crossing.point(self, grid: [F64], level: F64) -> Point {
  share = (grid[@above] - level) / (grid[@above] - grid[@below])
  grid_point(@above) + (grid_point(@below) - grid_point(@above)) * share
}
