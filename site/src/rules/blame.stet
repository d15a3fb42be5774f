// Why a tap ran dry.
import ./hydraulics { Liters }
import ./nearest { room_in }
import ./network { Heading, Network, Route }
import ./season { Day, is_whole_night }
import ./shift { Shift }
import ./sums { plus, too_large, total }
import ./tank_routes {
  are_all_above, are_routes_to, has_open_route_to, is_cut_off_from, is_first_block, is_piped_to,
  is_route_to, leads, nodes_above, pipe_that_cuts_off, routes_between, routes_to_tanks,
}

pub table Cause | label: Str {
  collection    | "Collection"
  storage       | "Storage"
  plumbing      | "Plumbing"
}

// `stranded` has a pipe that couldn't bring a net's catch to a tank with room for it, or that cut
// the net off from the tap's tanks. `tankless` has a net that spilled with no tank between it and
// the tap. `held_back` has the route from the tap to a tank that still held water.
pub type Reason =
  | no_nets
  | stranded(Size)
  | too_little
  | no_tank
  | tankless(Size)
  | tanks_full
  | held_back(Route)

pub table cause_of(reason: Reason) -> Cause {
  :no_nets or :stranded(_) or :too_little => :collection
  :no_tank or :tankless(_) or :tanks_full => :storage
  :held_back(_)                           => :plumbing
}

// `day` counts from 0, and `tap` is a node.
pub data Shortage { day: Size, tap: Size, liters: Liters, reason: Reason }

pub fn Shortage.cause(self) -> Cause { cause_of(@reason) }

// What's left of one net's spill on one night, and why it didn't reach the tap that's being traced.
data Loss { day: Size, net: Size, liters: Liters, reason: Reason }

// How much of each spill, by its day and its net, has been set against a shortage already.
type Explained = Map<(Size, Size), Liters>

// The route leads by pipes from the tap to a tank that held water at the end of the day.
pub spec fn leads_to_water(daytime: Shift, tap: Size, route: Route) -> Bool {
  daytime.network.is_walk_from(tap, route)
    and daytime.network.nodes[route.end()].role is :tank(_)
    and daytime.accounts[route.end()].held > 0
}

// Plumbing is blamed just when a connected tank still held water.
pub spec fn is_fair(daytime: Shift, tap: Size, reason: Reason) -> Bool {
  if cause_of(reason) == :plumbing {
    reason is :held_back(route)
      and leads_to_water(daytime, tap, route)
      and is_best_clue(daytime, tap, route)
  } else {
    every route: Route { not leads_to_water(daytime, tap, route) }
  }
}

// A tank with pipes down to the tap is the best clue, and then one that stands higher than the tap.
// Ties go to the fewest pipes, and then to the lower number.
pub spec fn clue_order(network: Network, tap: Size, route: Route) -> (Int, Int, Int) {
  tank = network.nodes[route.end()]
  kind = if network.is_chain(tap, :uphill, route) {
    0
  } else if tank.height > network.nodes[tap].height {
    1
  } else {
    2
  }

  (kind, route.links.size, tank.number)
}

pub spec fn is_best_clue(daytime: Shift, tap: Size, route: Route) -> Bool {
  every other: Route {
    if leads_to_water(daytime, tap, other) {
      clue_order(daytime.network, tap, route) <= clue_order(daytime.network, tap, other)
    }
  }
}

pub spec fn is_net_above(network: Network, net: Size, tap: Size) -> Bool {
  leads(network, tap, :uphill, net) and network.nodes[net].role == :net
}

// Only a tank that's below the net and above the tap can keep that net's water for that tap.
pub spec fn is_tank_between(network: Network, net: Size, tank: Size, tap: Size) -> Bool {
  leads(network, net, :downhill, tank)
    and leads(network, tap, :uphill, tank)
    and network.nodes[tank].role is :tank(_)
}

// A tap is said to lack nets, or a tank for them, just when it does.
pub spec fn suits_layout(network: Network, tap: Size, reason: Reason) -> Bool {
  has_net = any net in 0..network.nodes.size { is_net_above(network, net, tap) }
  has_tank = any net in 0..network.nodes.size {
    is_net_above(network, net, tap) and is_piped_to(network, :tank_between(net, tap))
  }

  match reason {
    :held_back(_) => true
    :no_nets => not has_net
    :no_tank => has_net and not has_tank
    :tankless(_) | :tanks_full | :stranded(_) | :too_little => has_tank
  }
}

// On this night a net above the tap spilled water, in the way that the reason says. The harm to
// rule out is calling water the tanks' overflow when it couldn't have reached them.
pub spec fn shows_spill(night: Shift, net: Size, tap: Size, reason: Reason) -> Bool {
  network = night.network
  can_fill_a_tank = has_open_route_to(network, :tank_between(net, tap))
  is_net_above(network, net, tap) and night.accounts[net].spilled > 0 and match reason {
    :tanks_full => can_fill_a_tank and every tank in 0..network.nodes.size {
      if is_tank_between(network, net, tank, tap) {
        night.accounts[tank].held == network.nodes[tank].holds()
      }
    }
    :tankless(named) => named == net and not is_piped_to(network, :tank_between(net, tap))
    :stranded(link) if not can_fill_a_tank => is_first_block(network, :tank_between(net, tap), link)
    :stranded(link) => any route: Route {
      is_route_to(network, :tank_between(net, tap), route)
        and night.accounts[route.end()].held < network.nodes[route.end()].holds()
        and route.links.has(link)
        and night.passages[link].liters == network.links[link].flow.capacity
    }
    else => false
  }
}

// A shortage is put down to a spill only if there was one, by that day, that could have fed the
// tap.
pub spec fn suits_spills(days: [Day], today: Size, tap: Size, reason: Reason) -> Bool {
  reason is :no_nets | :no_tank | :too_little | :held_back(_) or any day in 0..=today {
    any net in 0..days[day].night.accounts.size { shows_spill(days[day].night, net, tap, reason) }
  }
}

pub spec fn is_true_of(days: [Day], shortage: Shortage) -> Bool {
  days.get(shortage.day) is some(day)
    and shortage.tap < day.daytime.accounts.size
    and shortage.liters > 0
    and shortage.liters
      == day.daytime.network.nodes[shortage.tap].needs() - day.daytime.accounts[shortage.tap].used
    and is_fair(day.daytime, shortage.tap, shortage.reason)
    and suits_layout(day.daytime.network, shortage.tap, shortage.reason)
    and suits_spills(days, shortage.day, shortage.tap, shortage.reason)
}

// Each tap that went short on a day is listed for that day, just once, and in order of days.
pub spec fn lists_every_dry_tap(days: [Day], shortages: [Shortage]) -> Bool {
  (every number, day in days {
    every node, account in day.daytime.accounts {
      if account.used < day.daytime.network.nodes[node].needs() {
        any shortage in shortages { shortage.day == number and shortage.tap == node }
      }
    }
  })
    and every later in 0..shortages.size {
      every earlier in 0..later {
        (shortages[earlier].day, shortages[earlier].tap)
          < (shortages[later].day, shortages[later].tap)
      }
    }
}

pub spec fn are_of_one_network(days: [Day]) -> Bool {
  every day in days { day.night.network == days[0].night.network }
}

pub fn find_shortages(days: [Day]) -> List<Shortage> {
  proved require are_of_one_network(days)
  claim every shortage in result { is_true_of(days, shortage) }
  claim lists_every_dry_tap(days, result)
  claim result.sum(shortage => shortage.liters) == days.sum(day => day.missing())
  claim never panics except [too_large]

  var shortages = List<Shortage>(), explained = Explained()
  for number, day in days {
    invariant lists_every_dry_tap(days[..number], shortages)
    invariant shortages.sum(dry => dry.liters) == days[..number].sum(past => past.missing())

    for tap in 0..day.daytime.accounts.size {
      invariant every shortage in shortages {
        (shortage.day, shortage.tap) < (number, tap) and is_true_of(days, shortage)
      }

      invariant lists_every_dry_tap(days[..number], shortages)
      invariant every node in 0..tap {
        day.shortage(node) == 0
          or any shortage in shortages { shortage.day == number and shortage.tap == node }
      }

      invariant shortages.sum(dry => dry.liters)
        == days[..number].sum(past => past.missing())
          + range_list(0, tap).sum(node => day.shortage(node))

      liters = day.shortage(tap)
      if liters == 0 { continue }
      reason = explain(days, number, tap, liters, edit explained)
      shortages.push(Shortage { day: number, tap, liters, reason })
    }
  }

  shortages
}

fn explain(
  days: [Day],
  today: Size,
  tap: Size,
  liters: Liters,
  edit explained: Explained,
) -> Reason {
  proved require are_of_one_network(days) and today < days.size
  proved require tap < days[today].daytime.accounts.size and liters > 0
  claim is_fair(days[today].daytime, tap, result)
  claim suits_layout(days[today].daytime.network, tap, result)
  claim suits_spills(days, today, tap, result)

  daytime = days[today].daytime
  if route_to_water(daytime, tap) is some(route) { return :held_back(route) }

  network = daytime.network
  above = nodes_above(network, tap)
  nets = above.filter(node => network.nodes[node].role == :net)
  if nets.is_empty() { return :no_nets }
  if not has_storage(network, nets, tap, above) { return :no_tank }

  losses = losses_of(days, today, nets, tap, above, explained)
  overflow = losses.filter(loss => cause_of(loss.reason) == :storage)
  if set_against(edit explained, overflow, liters) { return main_reason(overflow) }

  // Too little was caught only if all that was spilled, for any reason, wouldn't have covered it.
  stranded = losses.filter(loss => cause_of(loss.reason) != :storage)
  if set_against(edit explained, stranded + overflow, liters) { return main_reason(stranded) }

  :too_little
}

fn has_storage(network: Network, nets: [Size], tap: Size, above: [Size]) -> Bool {
  proved require are_all_above(network, above, tap) and every net in nets { above.has(net) }
  claim result == any net in nets { is_piped_to(network, :tank_between(net, tap)) }

  for net in nets {
    below = routes_to_tanks(network, net, :downhill)
    if not routes_between(network, net, tap, below, above).is_empty() { return true }
  }

  false
}

fn route_to_water(daytime: Shift, tap: Size) -> Route? {
  proved require tap < daytime.accounts.size
  claim if result is some(route) {
    leads_to_water(daytime, tap, route) and is_best_clue(daytime, tap, route)
  }

  claim if result is none {
    every route: Route { not leads_to_water(daytime, tap, route) }
  }

  nodes = daytime.network.nodes
  if routes_to_water(daytime, tap, :uphill).first() is some(route) { return route }
  routes = routes_to_water(daytime, tap, :either_way)
  routes.first_where(route => nodes[route.end()].height > nodes[tap].height) else try routes.first()
}

// Those with the fewest pipes come first, and then those to the lower number.
fn routes_to_water(daytime: Shift, tap: Size, heading: Heading) -> List<Route> {
  proved require tap < daytime.accounts.size
  claim every route in result {
    leads_to_water(daytime, tap, route) and daytime.network.is_chain(tap, heading, route)
  }

  claim every other: Route {
    if leads_to_water(daytime, tap, other) and daytime.network.is_chain(tap, heading, other) {
      any route in result {
        route.end() == other.end() and route.links.size <= other.links.size
      }
    }
  }

  claim every later in 0..result.size {
    every earlier in 0..later {
      daytime.network.has_as_few_pipes(result[earlier], result[later])
    }
  }

  network = daytime.network
  network.all_routes_from(tap, heading).filter(
    route => network.nodes[route.end()].is_tank() and daytime.accounts[route.end()].held > 0
  )
}

// What these nets have spilled up to today, and hasn't been explained. Each net's oldest comes
// first.
fn losses_of(
  days: [Day],
  today: Size,
  nets: [Size],
  tap: Size,
  above: [Size],
  explained: Explained,
) -> List<Loss> {
  proved require are_of_one_network(days) and today < days.size
  proved require are_all_above(days[today].night.network, above, tap)
  proved require every net in nets {
    above.has(net) and days[today].night.network.nodes[net].role == :net
  }

  claim every loss in result { is_real(days, today, tap, loss) }

  network = days[today].night.network
  var losses = List<Loss>()
  for net in nets {
    below = routes_to_tanks(network, net, :downhill)
    routes = routes_between(network, net, tap, below, above)
    cut_by = pipe_that_cuts_off(network, :tank_between(net, tap), routes)
    for day in 0..=today {
      night = days[day].night
      liters = night.accounts[net].spilled - (explained.get((day, net)) else 0)
      if liters <= 0 { continue }
      reason = why_spilled(night, net, tap, routes, cut_by)
      losses.push(Loss { day, net, liters, reason })
    }
  }

  losses
}

spec fn is_real(days: [Day], today: Size, tap: Size, loss: Loss) -> Bool {
  loss.day <= today
    and loss.net < days[loss.day].night.accounts.size
    and shows_spill(days[loss.day].night, loss.net, tap, loss.reason)
}

// `routes` lead to the tanks between the net and the tap, and `cut_by` is the pipe that cuts the
// net off from them, if one does. Both are the same on every night.
fn why_spilled(night: Shift, net: Size, tap: Size, routes: [Route], cut_by: Size?) -> Reason {
  proved require is_whole_night(night)
    and net < night.accounts.size
    and night.accounts[net].spilled > 0
  proved require is_net_above(night.network, net, tap)
    and are_routes_to(night.network, :tank_between(net, tap), routes)
  proved require (cut_by is not none) == is_cut_off_from(night.network, :tank_between(net, tap))
  proved require if cut_by is some(link) {
    is_first_block(night.network, :tank_between(net, tap), link)
  }

  claim shows_spill(night, net, tap, result)

  if routes.is_empty() { return :tankless(net) }
  if cut_by is some(link) { return :stranded(link) }
  route = routes.first_where(route => room_in(night, route.end()) > 0) else return :tanks_full
  tight = route.links.first_where(link => night.spare(link) == 0)
    else panic("a net spills only once some pipe to each tank with room is full")
  :stranded(tight)
}

// Sets a shortage against these losses in turn, if they're enough to cover it. A spilled liter
// explains only one missing liter, so one wet night can't excuse a whole dry season.
fn set_against(edit explained: Explained, losses: [Loss], liters: Liters) -> Bool {
  claim result == (losses.sum(loss => loss.liters) >= liters)

  if total(losses, loss => loss.liters) < liters { return false }

  var left = liters
  for loss in losses {
    share = min(left, loss.liters)
    edit spent = explained.get_or_insert((loss.day, loss.net), 0)
    spent = plus(spent, share)
    left -= share
  }

  true
}

// The reason that accounts for the most liters.
fn main_reason(losses: [Loss]) -> Reason {
  proved require not losses.is_empty()
  claim any loss in losses { loss.reason == result }

  var lost = Map<Reason, Int>()
  for loss in losses {
    lost[loss.reason] = plus(lost.get(loss.reason) else 0, loss.liters)
  }

  (losses.max_by(loss => lost[loss.reason]) else panic("there's a loss")).reason
}
