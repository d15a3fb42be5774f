// Where the water goes, night by night and day by day.
import ./hydraulics { Liters }
import ./network { Network }
import ./shift { Shift }

// Fog comes at night, while the taps are shut, so only what reaches a tank is there by day.
pub data Day { night: Shift, daytime: Shift }

spec fn Day.collected(self) -> Int { @night.caught() }
spec fn Day.used(self) -> Int { @night.used() + @daytime.used() }
spec fn Day.spilled(self) -> Int { @night.spilled() + @daytime.spilled() }
spec fn Day.stored(self) -> Int { @daytime.stored() }

// How much less the node gave than people came for.
pub fn Day.shortage(self, node: Size) -> Liters {
  @daytime.network.nodes[node].needs() - @daytime.accounts[node].used
}

pub data Totals { collected: Int, stored: Int, used: Int, spilled: Int }

// The figures that the page shows for a season so far.
pub fn totals(days: [Day]) -> Totals {
  claim result.collected == days.sum(day => day.collected())
  claim result.stored == stored_after(days)
  claim result.used == days.sum(day => day.used())
  claim result.spilled == days.sum(day => day.spilled())

  var sums = Totals { collected: 0, stored: 0, used: 0, spilled: 0 }
  for day in days {
    sums.collected += day.night.accounts.sum(account => account.caught)
    sums.stored = day.daytime.accounts.sum(account => account.held)
    sums.used += day.night.accounts.sum(account => account.used)
    sums.used += day.daytime.accounts.sum(account => account.used)
    sums.spilled += day.night.accounts.sum(account => account.spilled)
    sums.spilled += day.daytime.accounts.sum(account => account.spilled)
  }

  sums
}

spec fn stored_after(days: [Day]) -> Int {
  if days.is_empty() { 0 } else { days[days.size - 1].stored() }
}

spec fn is_balanced(days: [Day]) -> Bool {
  days.sum(day => day.collected())
    == stored_after(days) + days.sum(day => day.used()) + days.sum(day => day.spilled())
}

// `catches` says what each node collects on each night. The tanks start empty.
pub fn run_season(network: Frozen<Network>, catches: [List<Liters>]) -> List<Day> {
  require catches.all(caught => caught.size == network.nodes.size)
  claim result.size == catches.size
  claim every i, day in result { day.collected() == catches[i].sum() }
  claim is_balanced(result)
  claim every day in result {
    day.night.network == network and day.daytime.network == network
  }

  claim every day in result {
    every node, account in day.daytime.accounts {
      account.held <= day.daytime.network.nodes[node].holds()
    }
  }

  var days = List<Day>(), levels: List<Liters> = List.filled(network.nodes.size, 0)
  for caught in catches {
    invariant is_balanced(days) and levels.sum() == stored_after(days)

    night = run_night(network, levels, caught)
    daytime = run_daytime(network, night.levels())
    levels = daytime.levels()
    days.push(Day { night, daytime })
  }

  days
}

fn run_night(network: Frozen<Network>, levels: [Liters], caught: [Liters]) -> Shift {
  claim result.network == network
  claim result.opening() == levels.sum() and result.caught() == caught.sum()

  var night = Shift(network, levels, caught)
  for node in lowest_first(network) {
    if caught[node] > 0 { fill_tanks(edit night, node) }
  }

  night.spill()
  night
}

fn run_daytime(network: Frozen<Network>, levels: [Liters]) -> Shift {
  claim result.network == network
  claim result.opening() == levels.sum() and result.caught() == 0
  claim every node, account in result.accounts { account.held <= network.nodes[node].holds() }

  var daytime = Shift(network, levels, List.filled(levels.size, 0))
  for node in lowest_first(network) {
    if network.nodes[node].needs() > 0 { draw_water(edit daytime, node) }
  }

  daytime.spill()
  daytime
}

fn lowest_first(network: Network) -> List<Size> {
  List
    .filled_by(network.nodes.size, node => Size(node))
    .sorted_by(node => network.nodes[node].height)
}

// A net's catch fills the nearest tank below it, and then runs on to the next.
fn fill_tanks(edit shift: Shift, net: Size) {
  claim shift.continues(old shift)

  while shift.accounts[net].held > 0 {
    routes = shift.network.routes_from(net, :downhill, open_pipes(shift))
    route = routes.first_where(route => room_in(shift, route.end()) > 0) else return
    send_down(edit shift, route.links, min(shift.accounts[net].held, room_in(shift, route.end())))
  }
}

// A tap draws on the nearest tank above it that has water, and then on the next.
fn draw_water(edit shift: Shift, tap: Size) {
  claim shift.continues(old shift)

  loop {
    wanted = shift.network.nodes[tap].needs() - shift.accounts[tap].used
    if wanted == 0 { return }
    routes = shift.network.routes_from(tap, :uphill, open_pipes(shift))
    route = routes.first_where(route => shift.accounts[route.end()].held > 0) else return
    send_down(edit shift, route.links.reversed(), min(wanted, shift.accounts[route.end()].held))
    shift.use_water(tap)
  }
}

// Sends `most` liters down a chain of pipes, or as much as its tightest pipe can still carry.
fn send_down(edit shift: Shift, links: [Size], most: Liters) {
  claim shift.continues(old shift)

  liters = min(most, links.map(link => shift.spare(link)).min() else most)
  for link in links { shift.send(link, liters) }
}

fn open_pipes(shift: Shift) -> List<Bool> {
  List.filled_by(shift.passages.size, link => shift.spare(link) > 0)
}

pub fn room_in(shift: Shift, node: Size) -> Int {
  shift.network.nodes[node].holds() - shift.accounts[node].held
}
