fn thin(heights: List<Height>, length: Size = 400, has_valves: Bool = false) -> Flow {
  flow_through(Profile { heights, length }, :thin, has_valves)
}

test "the flow goes with the square root of the slope that's left after friction" {
  // 104 m of fall less 4 m of friction is a slope of a quarter, whose root is a half.
  expect thin([204, 150, 100]).capacity == 1000
  expect thin([129, 110, 100]).capacity == 500
  expect flow_through(Profile { heights: [204, 100], length: 400 }, :wide, false).capacity == 4000
}

test "a pipe needs more fall than friction takes" {
  expect thin([104, 100]).blockage == :too_flat
  expect thin([105, 100]).capacity == 100
  expect thin([105, 100], length: 401).blockage == :too_flat
  expect thin([100, 100]).blockage == :too_flat
  expect thin([100, 101]).capacity == 0
}

test "water crosses a bank as high as its stand, and no higher, even with valves" {
  expect thin([200, 202, 100]).blockage is none
  expect thin([200, 203, 100], has_valves: true).blockage == :ground_too_high
}

test "air takes the fall from the top of a hump to its foot" {
  flow = thin([200, 161, 171, 150, 151, 96])
  expect flow.humps == [Hump { top: 2, foot: 5, drop: 75 }]
  expect flow.drive() == 25 and flow.capacity == 500
}

test "two humps lock a pipe that valves would open" {
  ground: List<Height> = [200, 180, 192, 150, 162, 96]
  expect thin(ground).humps.map(hump => hump.drop) == [42, 66]
  expect thin(ground).blockage == :air_lock
  expect thin(ground, has_valves: true).capacity == 1000
}

test "a ripple traps no air, and nor does a last climb to the outlet" {
  expect thin([200, 150, 152, 100]).humps.is_empty()
  expect thin([200, 150, 153, 100]).humps.size == 1
  expect thin([200, 50, 100]).humps.is_empty()
}

test "valves and a wider bore never make a pipe carry less" (profile: Profile) {
  plain = flow_through(profile, :thin, false).capacity
  expect flow_through(profile, :thin, true).capacity >= plain
  expect flow_through(profile, :wide, false).capacity >= plain
}

test "each of three humps is measured from its highest point to its lowest" {
  flow = thin([300, 280, 284, 290, 260, 255, 259, 258, 266, 240, 244, 250, 230, 200])
  expect flow.humps == [
    Hump { top: 3, foot: 5, drop: 35 },
    Hump { top: 8, foot: 9, drop: 26 },
    Hump { top: 11, foot: 13, drop: 50 },
  ]
}

type Level = Int where 0 <= it <= 9

// The most humps that fit along this ground, each beginning no earlier than the last one's foot.
fn most_humps(heights: [Height]) -> Int {
  for foot in 0..heights.size {
    has_hump = any top in 0..foot {
      heights[top] - heights[foot] >= 3 and any dip in 0..top { heights[top] - heights[dip] >= 3 }
    }

    if has_hump { return 1 + most_humps(heights[foot..]) }
  }

  0
}

test "no hump is missed, however many there are" (levels: [Level; 16]) {
  heights = List.filled_by(16, i => Height(levels[i]))
  expect find_humps(heights).size == most_humps(heights)
}
