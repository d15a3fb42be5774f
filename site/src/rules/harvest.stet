// How much water a net combs from the fog.
import ./geometry { Bearing, Point, Spot, toward }
import ./hydraulics { Liters }
import ./terrain { Terrain }
import ./weather { Night }

// The fog begins at one height, and is at its thickest from the other one up.
pub const fog_base = 120.0
pub const fog_top = 280.0

// Behind a net is a wake of drier air, which widens and fades. The widths are from its middle.
pub const wake_length = 260.0
pub const wake_start_width = 34.0
pub const wake_end_width = 74.0
const most_robbed = 0.7

const net_height = 4.0

pub data Mesh { spot: Spot, facing: Bearing }

// Each of these is the share of the fog that's left to a net, from 0 to 1.
pub data Shares {
  // The fog is thinner lower down.
  height: F64,
  // Higher ground upwind shelters the net.
  exposure: F64,
  // A net that's turned from the wind shows it less mesh.
  aim: F64,
  // Other nets upwind have combed the air already.
  unrobbed: F64,
}

pub fn Shares.overall(self) -> F64 { @height * @exposure * @aim * @unrobbed }

// `meshes` has all of the nets, and may include this one.
pub fn shares_of(mesh: Mesh, meshes: [Mesh], terrain: Terrain, wind: Bearing) -> Shares {
  place = mesh.spot.point()
  var unrobbed = 1.0
  for other in meshes { unrobbed *= 1.0 - robbed_by(other, place, wind) }

  Shares {
    height: ((terrain.elevation(place) - fog_base) / (fog_top - fog_base)).clamp(0.0, 1.0),
    exposure: exposure_at(place, terrain, wind),
    aim: aim_of(mesh, wind),
    unrobbed,
  }
}

// A night's catch, in whole liters, and how much more it would have been with no nets upwind.
pub data Catch { liters: Liters, robbed: Liters }

pub fn catch_of(mesh: Mesh, meshes: [Mesh], terrain: Terrain, night: Night) -> Catch {
  if night.fog == :clear { return Catch { liters: 0, robbed: 0 } }

  shares = shares_of(mesh, meshes, terrain, night.wind)
  alone = whole_liters(night.fog.liters * Shares { ..shares, unrobbed: 1.0 }.overall())
  liters = whole_liters(night.fog.liters * shares.overall())
  Catch { liters, robbed: alone - liters }
}

fn whole_liters(liters: F64) -> Liters { liters.round().to_int_clamped(0, 1_000_000) }

pub fn aim_of(mesh: Mesh, wind: Bearing) -> F64 { F64(mesh.facing - wind).to_radians().cos().abs() }

// The steeper the climb to the ground upwind, the less fog gets over it.
fn exposure_at(place: Point, terrain: Terrain, wind: Bearing) -> F64 {
  top = terrain.elevation(place) + net_height
  var steepest = 0.0
  for distance in 30..=420 by 30 {
    rise = terrain.elevation(place + toward(wind) * F64(distance)) - top
    steepest = max(steepest, rise / F64(distance))
  }

  max(1.0 - 2.5 * steepest, 0.1)
}

fn robbed_by(robber: Mesh, place: Point, wind: Bearing) -> F64 {
  offset = place - robber.spot.point()
  behind = -offset.dot(toward(wind)) / wake_length
  if not 0.001 < behind < 1.0 { return 0.0 }

  width = wake_start_width + (wake_end_width - wake_start_width) * behind
  aside = offset.dot(toward(wind + 90)).abs() / width
  most_robbed * aim_of(robber, wind) * (1.0 - behind) * max(1.0 - aside * aside, 0.0)
}
