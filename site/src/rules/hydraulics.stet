// How much water one pipe can carry, given the ground that it lies on. Heights and lengths are in
// whole meters.

pub type Liters = Int where 0 <= it
pub type Height = Int where -10_000 <= it <= 10_000

// Every gutter, tank and tap stands this far above the ground, so water can cross a low bank.
pub const stand_height = 2

// The flow sweeps the air out of any hump that's lower than this.
pub const least_hump = 3

// Friction uses up a meter of fall for each stretch of this length.
pub const meters_per_friction = 100

// `full_flow` is what the pipe would carry in twelve hours if it pointed straight down.
pub table Bore | label: Str  | price_per_meter: Int | full_flow: F64 {
  thin         | "Thin hose" | 1                    | 2000.0
  wide         | "Wide pipe" | 2                    | 8000.0
}

// The ground under a pipe, at each surveyed point from its upper end to its lower one.
pub data Profile { heights: List<Height>, length: Size } where heights.size >= 2 and length >= 1

pub fn Profile.start(self) -> Height { @heights[0] }
pub fn Profile.end(self) -> Height { @heights[@heights.size - 1] }

// Air fills a pipe from the top of a hump to its foot, so that stretch of fall drives nothing.
// `top` and `foot` are positions in the profile's heights.
pub data Hump { top: Size, foot: Size, drop: Size }

pub type Blockage = ground_too_high | too_flat | air_lock

pub data Flow {
  fall: Int,
  friction: Int,
  humps: List<Hump>,
  lost_to_air: Int,
  blockage: Blockage?,
  // The most that the pipe carries in one night, or in one day.
  capacity: Liters,
}

pub fn Flow.drive(self) -> Int { @fall - @friction - @lost_to_air }

// The harm to rule out is water that runs uphill, along the level, or over a hill that's higher
// than where it began.
pub spec fn has_height_to_flow(profile: Profile) -> Bool {
  source = profile.heights[0]
  source - profile.heights[profile.heights.size - 1] >= 1
    and (source - profile.heights[profile.heights.size - 1]) * 100 > profile.length
    and every ground in profile.heights { ground <= source + 2 }
}

pub fn flow_through(profile: Profile, bore: Bore, has_valves: Bool) -> Flow {
  claim if result.capacity > 0 { has_height_to_flow(profile) }
  claim (result.capacity > 0) == (result.blockage is none)
  claim (result.capacity > 0)
    == (result.fall > result.friction + result.lost_to_air
      and every ground in profile.heights { ground <= profile.heights[0] + 2 })
  claim result.fall == profile.start() - profile.end()
  claim result.friction == profile.length.ceil_div(100)
  claim result.lost_to_air == if has_valves { 0 } else { result.humps.sum(hump => hump.drop) }
  claim if never_climbs(profile.heights) { result.lost_to_air == 0 }
  claim are_humps_of(profile.heights, result.humps)
  claim if result.humps.is_empty() { has_no_hump(profile.heights) }

  fall = profile.start() - profile.end()
  friction = profile.length.ceil_div(meters_per_friction)
  humps = find_humps(profile.heights)
  lost_to_air = if has_valves { 0 } else { humps.sum(hump => hump.drop) }
  drive = fall - friction - lost_to_air

  blockage: Blockage? = if not is_clear_of_hills(profile) {
    :ground_too_high
  } else if fall <= friction {
    :too_flat
  } else if drive <= 0 {
    :air_lock
  } else {
    none
  }

  capacity = if blockage is none { capacity_of(bore, drive, profile.length) } else { 0 }
  Flow { fall, friction, humps, lost_to_air, blockage, capacity }
}

fn is_clear_of_hills(profile: Profile) -> Bool {
  profile.heights.all(ground => ground <= profile.start() + stand_height)
}

// As in a real pipe, the flow goes with the square root of the slope that drives it.
fn capacity_of(bore: Bore, drive: Int, length: Int) -> Liters {
  (bore.full_flow * (F64(drive) / F64(length)).sqrt()).to_int_clamped(1, 1_000_000)
}

spec fn never_climbs(heights: [Height]) -> Bool {
  every i in 1..heights.size { heights[i] <= heights[i - 1] }
}

// Each hump has a climb of 3 m before its top and a drop of 3 m after it, and no two overlap.
pub spec fn are_humps_of(heights: [Height], humps: [Hump]) -> Bool {
  (every hump in humps {
    hump.top < hump.foot < heights.size
      and 3 <= hump.drop == heights[hump.top] - heights[hump.foot]
      and any dip in 0..hump.top { heights[hump.top] - heights[dip] >= 3 }
  }) and every i in 1..humps.size { humps[i - 1].foot < humps[i].top }
}

pub spec fn has_no_hump(heights: [Height]) -> Bool {
  every top in 0..heights.size {
    every dip in 0..top {
      every foot in top..heights.size {
        heights[top] - heights[dip] < 3 or heights[top] - heights[foot] < 3
      }
    }
  }
}

// A hump is a climb of `least_hump` or more, and then a descent of at least as much.
fn find_humps(heights: [Height]) -> List<Hump> {
  claim if never_climbs(heights) { result.is_empty() }
  claim are_humps_of(heights, result)
  claim if result.is_empty() { has_no_hump(heights) }

  var humps = List<Hump>(), dip: Size = 0, summit: Size? = none
  for at, height in heights {
    invariant are_humps_of(heights, humps) and (at == 0 or dip < at)
    invariant if humps.last() is some(last) { last.foot == dip }
    invariant if summit is some(top) { dip < top < at and heights[top] - heights[dip] >= 3 }

    // Until the first hump, `dip` is the lowest point so far, and nothing after a climb is higher
    // than `summit`.
    invariant if humps.is_empty() {
      has_no_hump(heights[..at]) and every i in 0..at {
        heights[i] >= heights[dip]
          and if any earlier in 0..i { heights[i] - heights[earlier] >= 3 } {
            summit is some(top) and heights[i] <= heights[top]
          }
      }
    }

    if summit is some(top) {
      if height > heights[top] {
        summit = at
      } else if heights[top] - height >= least_hump {
        humps.push(Hump { top, foot: at, drop: heights[top] - height })
        (dip, summit) = (at, none)
      }
    } else if height <= heights[dip] {
      dip = at
      if edit humps.last() is some(hump) {
        hump = Hump { top: hump.top, foot: at, drop: heights[hump.top] - height }
      }
    } else if height - heights[dip] >= least_hump {
      summit = at
    }
  }

  humps
}
