// Why a tap ran dry.
import ./hydraulics { Liters }
import ./network { Route }
import ./season { Day, room_in }
import ./shift { Shift }

pub table Cause | label: Str {
  collection    | "Collection"
  storage       | "Storage"
  plumbing      | "Plumbing"
}

// `held_back` has the route from the tap to a tank that still held water. `stranded` has a pipe
// that couldn't bring a net's catch to a tank with room for it.
pub type Reason = no_nets | stranded(Size) | too_little | no_tank | tanks_full | held_back(Route)

pub table cause_of(reason: Reason) -> Cause {
  :no_nets or :stranded(_) or :too_little => :collection
  :no_tank or :tanks_full                 => :storage
  :held_back(_)                           => :plumbing
}

// `day` counts from 0, and `tap` is a node.
pub data Shortage { day: Size, tap: Size, liters: Liters, reason: Reason }

pub fn Shortage.cause(self) -> Cause { cause_of(@reason) }

// What one net has spilled that no shortage has been put down to yet. It overflowed if every tank
// below it was full, and was stranded if a pipe kept it from a tank that had room.
data Losses { overflowed: Liters = 0, stranded: Liters = 0, tight_pipe: Size? = none }

// The route leads by pipes from the tap to a tank that held water at the end of the day.
spec fn leads_to_water(daytime: Shift, tap: Size, route: Route) -> Bool {
  daytime.network.is_walk_from(tap, route)
    and daytime.network.nodes[route.end()].role is :tank(_)
    and daytime.accounts[route.end()].held > 0
}

spec fn is_fair(daytime: Shift, tap: Size, reason: Reason) -> Bool {
  if cause_of(reason) == :plumbing {
    reason is :held_back(route) and leads_to_water(daytime, tap, route)
  } else {
    true
  }
}

spec fn is_true_of(days: [Day], shortage: Shortage) -> Bool {
  shortage.day < days.size
    and shortage.tap < days[shortage.day].daytime.accounts.size
    and shortage.liters > 0
    and shortage.liters == days[shortage.day].shortage(shortage.tap)
    and is_fair(days[shortage.day].daytime, shortage.tap, shortage.reason)
}

// Lists each tap that went short on each day, in order of days.
pub fn find_shortages(days: [Day]) -> List<Shortage> {
  claim every shortage in result { is_true_of(days, shortage) }
  claim result.size == days.sum(day => dry_taps(day).size)

  var shortages = List<Shortage>(), losses = Map<Size, Losses>()
  for number, day in days {
    note_losses(edit losses, day.night)
    for tap in dry_taps(day) {
      liters = day.shortage(tap)
      reason = explain(day.daytime, tap, liters, edit losses)
      shortages.push(Shortage { day: number, tap, liters, reason })
    }
  }

  shortages
}

fn dry_taps(day: Day) -> List<Size> {
  List
    .filled_by(day.daytime.accounts.size, node => Size(node))
    .filter(node => day.shortage(node) > 0)
}

fn explain(daytime: Shift, tap: Size, liters: Liters, edit losses: Map<Size, Losses>) -> Reason {
  claim is_fair(daytime, tap, result)

  if route_to_water(daytime, tap) is some(route) { return :held_back(route) }

  network = daytime.network
  above = network.all_routes_from(tap, :uphill).map(route => route.end())
  nets = above.filter(node => network.nodes[node].role == :net)
  if nets.is_empty() { return :no_nets }
  if not above.any(node => network.nodes[node].is_tank()) { return :no_tank }
  if use_overflow(edit losses, nets, liters) { return :tanks_full }
  if use_stranded(edit losses, nets, liters) is some(pipe) { return :stranded(pipe) }
  :too_little
}

// A tank above the tap is the better clue, so it's looked for first.
fn route_to_water(daytime: Shift, tap: Size) -> Route? {
  claim if result is some(route) { leads_to_water(daytime, tap, route) }

  network = daytime.network
  for route in network.all_routes_from(tap, :uphill) + network.all_routes_from(tap, :either_way) {
    if network.nodes[route.end()].is_tank() and daytime.accounts[route.end()].held > 0 {
      return route
    }
  }

  none
}

fn note_losses(edit losses: Map<Size, Losses>, night: Shift) {
  for net, account in night.accounts {
    if account.spilled == 0 { continue }
    edit lost = losses.get_or_insert(net, Losses {})
    routes = night.network.all_routes_from(net, :downhill)
    if routes.first_where(route => room_in(night, route.end()) > 0) is some(route) {
      lost.stranded += account.spilled
      lost.tight_pipe = route.links.first_where(link => night.spare(link) == 0)
    } else {
      lost.overflowed += account.spilled
    }
  }
}

// Sets a shortage against what these nets have overflowed, if that's enough to cover it. A spilled
// liter explains only one missing liter, so one wet night can't excuse a whole dry season.
fn use_overflow(edit losses: Map<Size, Losses>, nets: [Size], liters: Liters) -> Bool {
  if nets.sum(net => losses.get(net)?.overflowed else 0) < liters { return false }

  var left = liters
  for net in nets {
    edit lost = losses.get_or_insert(net, Losses {})
    share = min(left, lost.overflowed)
    lost.overflowed -= share
    left -= share
  }

  true
}

// Sets a shortage against one net's stranded water, and returns the pipe that stranded it.
fn use_stranded(edit losses: Map<Size, Losses>, nets: [Size], liters: Liters) -> Size? {
  for net in nets {
    edit lost = losses.get_or_insert(net, Losses {})
    if lost.stranded >= liters {
      lost.stranded -= liters
      return lost.tight_pipe
    }
  }

  none
}
