// Where the water goes, night by night and day by day.
import ./hydraulics { Liters }
import ./nearest { draw_by, fill_by, has_no_route, route_to_nearest, shortage_at }
import ./network { Network }
import ./shift { Shift }
import ./sums { too_large }

// Fog comes at night, while the taps are shut, so only what reaches a tank is there by day.
pub type Day { pub readonly night: Shift, pub readonly daytime: Shift }
  claim @daytime.network == @night.network
  // Each tank begins the day with what it held at dawn.
  claim every node, account in @daytime.accounts {
    account.opening == @night.accounts[node].held and account.caught == 0
  }
  claim is_whole_night(@night) and is_whole_daytime(@daytime)

// At night no tank loses water or goes over its size, and nothing else keeps any. A net spills only
// its own catch, and only when no route could take that to a tank with room.
pub spec fn is_whole_night(night: Shift) -> Bool {
  every node, account in night.accounts {
    account.opening <= account.held <= night.network.nodes[node].holds()
      and account.used == 0
      and account.spilled <= account.caught
      and if account.spilled > 0 { has_no_route(night, node, :downhill) }
  }
}

// By day no tank gains water, and none is spilled. A tap goes short only when no route could bring
// it any from a tank.
pub spec fn is_whole_daytime(daytime: Shift) -> Bool {
  every node, account in daytime.accounts {
    account.held <= account.opening <= daytime.network.nodes[node].holds()
      and account.spilled == 0
      and if account.used < daytime.network.nodes[node].needs() {
        has_no_route(daytime, node, :uphill)
      }
  }
}

spec fn Day.collected(self) -> Int { @night.caught() }
spec fn Day.used(self) -> Int { @night.used() + @daytime.used() }
spec fn Day.spilled(self) -> Int { @night.spilled() + @daytime.spilled() }
spec fn Day.stored(self) -> Int { @daytime.stored() }

// How much less the node gave than people came for.
pub fn Day.shortage(self, node: Size) -> Liters {
  require node < @daytime.accounts.size

  shortage_at(@daytime, node)
}

// How much the whole village went without.
pub spec fn Day.missing(self) -> Int {
  range_list(0, @daytime.accounts.size).sum(node => @shortage(node))
}

pub fn missing_over(days: [Day]) -> Int {
  claim result == days.sum(day => day.missing())

  var liters = 0
  for day in days {
    for node in 0..day.daytime.accounts.size { liters += day.shortage(node) }
  }

  liters
}

pub data Totals { collected: Int, stored: Int, used: Int, spilled: Int }

// The figures that the page shows for a season so far.
pub fn totals(days: [Day]) -> Totals {
  claim result.collected == days.sum(day => day.collected())
  claim result.stored == stored_after(days)
  claim result.used == days.sum(day => day.used())
  claim result.spilled == days.sum(day => day.spilled())

  var sums = Totals { collected: 0, stored: 0, used: 0, spilled: 0 }
  for day in days {
    sums.collected += day.night.accounts.sum(account => account.caught)
    sums.stored = day.daytime.accounts.sum(account => account.held)
    sums.used += day.night.accounts.sum(account => account.used)
    sums.used += day.daytime.accounts.sum(account => account.used)
    sums.spilled += day.night.accounts.sum(account => account.spilled)
    sums.spilled += day.daytime.accounts.sum(account => account.spilled)
  }

  sums
}

spec fn stored_after(days: [Day]) -> Int {
  if days.is_empty() { 0 } else { days[days.size - 1].stored() }
}

spec fn held_after(days: [Day], node: Size) -> Int {
  if days.is_empty() { 0 } else { days[days.size - 1].daytime.accounts[node].held }
}

spec fn is_balanced(days: [Day]) -> Bool {
  days.sum(day => day.collected())
    == stored_after(days) + days.sum(day => day.used()) + days.sum(day => day.spilled())
}

// Each tank begins each night with its own water, and no liter is lost or gained.
pub spec fn is_season_of(network: Frozen<Network>, days: [Day]) -> Bool {
  is_balanced(days)
    and (every day in days { day.night.network == network })
    and every i, day in days {
      every node, account in day.night.accounts { account.opening == held_after(days[..i], node) }
    }
}

pub spec fn is_caught_by_nets(network: Network, caught: [Liters]) -> Bool {
  caught.size == network.nodes.size
    and every node, liters in caught { liters == 0 or network.nodes[node].role == :net }
}

// `catches` says what each node collects on each night. The tanks start empty.
pub fn run_season(network: Frozen<Network>, catches: [List<Liters>]) -> List<Day> {
  proved require every caught in catches { is_caught_by_nets(network, caught) }
  claim result.size == catches.size and is_season_of(network, result)
  claim never panics except [too_large]
  claim every i, day in result { day.collected() == catches[i].sum() }
  claim every i, day in result {
    every node, account in day.night.accounts { account.caught == catches[i][node] }
  }

  var days = List<Day>(), levels: List<Liters> = List.filled(network.nodes.size, 0)
  for caught in catches {
    invariant is_balanced(days) and levels.sum() == stored_after(days)
    invariant fits_in_tanks(network, levels)
    invariant every day in days { day.night.network == network }
    invariant every node, level in levels { level == held_after(days, node) }

    night = run_night(network, levels, caught)
    daytime = run_daytime(network, night.levels())
    levels = daytime.levels()
    days.push(Day { night, daytime })
  }

  days
}

spec fn fits_in_tanks(network: Network, levels: [Liters]) -> Bool {
  levels.size == network.nodes.size
    and every node, level in levels { level <= network.nodes[node].holds() }
}

fn run_night(network: Frozen<Network>, levels: [Liters], caught: [Liters]) -> Shift {
  proved require fits_in_tanks(network, levels) and is_caught_by_nets(network, caught)
  claim result.network == network
  claim result.opening() == levels.sum() and result.caught() == caught.sum()
  claim result.began_with(levels, caught)
  claim is_whole_night(result)

  var night = Shift(network, levels, caught)
  spec dusk = night
  order = lowest_first(network)
  for turn, node in order {
    invariant has_only_filled(night, dusk)
    invariant every net in order[..turn] {
      caught[net] == 0 or night.accounts[net].held == 0 or has_no_route(night, net, :downhill)
    }

    if caught[node] > 0 { fill_tanks(edit night, node) }
  }

  night.spill()
  night
}

fn run_daytime(network: Frozen<Network>, levels: [Liters]) -> Shift {
  proved require fits_in_tanks(network, levels)
  claim result.network == network
  claim result.opening() == levels.sum() and result.caught() == 0
  claim every node, account in result.accounts {
    account.opening == levels[node] and account.caught == 0
  }

  claim is_whole_daytime(result)

  var daytime = Shift(network, levels, List.filled(levels.size, 0))
  spec dawn = daytime
  order = lowest_first(network)
  for turn, node in order {
    invariant has_only_drawn(daytime, dawn)
    invariant every tap in order[..turn] {
      daytime.accounts[tap].used == network.nodes[tap].needs()
        or has_no_route(daytime, tap, :uphill)
    }

    if network.nodes[node].needs() > 0 { draw_water(edit daytime, node) }
  }

  daytime.spill()
  daytime
}

fn lowest_first(network: Network) -> List<Size> {
  claim result.size == network.nodes.size
    and every node in 0..network.nodes.size { result.has(node) }
  claim every node in result { node < network.nodes.size }
  claim every turn in 1..result.size {
    network.nodes[result[turn - 1]].height <= network.nodes[result[turn]].height
  }

  List
    .filled_by(network.nodes.size, node => Size(node))
    .sorted_by(node => network.nodes[node].height)
}

// Water has gone only into tanks, so a net that had no route then has none now.
spec fn has_only_filled(shift: Shift, earlier: Shift) -> Bool {
  shift.continues(earlier)
    and (every link, passage in shift.passages { passage.liters >= earlier.passages[link].liters })
    and every node, account in shift.accounts {
      before = earlier.accounts[node]
      account.used == before.used
        and account.spilled == before.spilled
        and if shift.network.nodes[node].is_tank() {
          before.held <= account.held <= max(before.held, shift.network.nodes[node].holds())
        } else {
          account.held <= before.held
        }
    }
}

// Water has gone only to people, so a tap that had no route then has none now.
spec fn has_only_drawn(shift: Shift, earlier: Shift) -> Bool {
  shift.continues(earlier)
    and (every link, passage in shift.passages { passage.liters >= earlier.passages[link].liters })
    and every node, account in shift.accounts {
      before = earlier.accounts[node]
      account.held <= before.held
        and account.used >= before.used
        and account.spilled == before.spilled
    }
}

// A net's catch fills the nearest tank below it, and then runs on to the next.
fn fill_tanks(edit shift: Shift, net: Size) {
  proved require net < shift.accounts.size and shift.network.nodes[net].role == :net
  claim has_only_filled(shift, old shift)
  claim shift.accounts[net].held == 0 or has_no_route(shift, net, :downhill)

  while shift.accounts[net].held > 0 {
    route = route_to_nearest(shift, net, :downhill) else return
    _ = fill_by(edit shift, net, route)
  }
}

// A tap draws on the nearest tank above it that has water, and then on the next.
fn draw_water(edit shift: Shift, tap: Size) {
  proved require tap < shift.accounts.size and shift.accounts[tap].held == 0
  claim has_only_drawn(shift, old shift)
  claim shift.accounts[tap].used == shift.network.nodes[tap].needs()
    or has_no_route(shift, tap, :uphill)

  while shortage_at(shift, tap) > 0 {
    invariant has_only_drawn(shift, old shift)

    route = route_to_nearest(shift, tap, :uphill) else return
    _ = draw_by(edit shift, tap, route)
    shift.use_water(tap)
  }
}
