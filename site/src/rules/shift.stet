// The books for one night or one day. Only this file can move water, so its claims hold whatever
// the rest of the program asks for.
import ./hydraulics { Liters, has_height_to_flow }
import ./network { Network, Route }
import ./sums { plus }

// One node's account.
pub data Account {
  opening: Liters,
  caught: Liters,
  piped_in: Liters = 0,
  piped_out: Liters = 0,
  used: Liters = 0,
  spilled: Liters = 0,
  held: Liters,
} where opening + caught + piped_in == piped_out + used + spilled + held

// The water that one pipe has carried.
pub data Passage { from: Size, to: Size, liters: Liters }

pub type Shift {
  pub readonly network: Frozen<Network>,
  pub readonly accounts: List<Account>,
  pub readonly passages: List<Passage>,
}
  claim @accounts.size == @network.nodes.size and @passages.size == @network.links.size
  // Every liter that was here or has been caught is stored, used or spilled.
  claim @opening() + @caught() == @stored() + @used() + @spilled()
  // Water goes from one node to another only through a pipe.
  claim every node, account in @accounts {
    account.piped_in
        == @passages.sum(passage => if passage.to == node { passage.liters } else { 0 })
      and account.piped_out
        == @passages.sum(passage => if passage.from == node { passage.liters } else { 0 })
  }
  // It goes down the pipe, and never faster than the pipe allows.
  claim every index, link in @network.links {
    @passages[index].from == link.upper
      and @passages[index].to == link.lower
      and @passages[index].liters <= link.flow.capacity
  }
  // Only a tap uses water, and no more than it needs.
  claim every node, account in @accounts { account.used <= @network.nodes[node].needs() }

pub proof fn water_flows_only_with_height(shift: Shift, index: Size) {
  require index < shift.passages.size and shift.passages[index].liters > 0

  spec passage = shift.passages[index]
  claim shift.network.nodes[passage.from].height > shift.network.nodes[passage.to].height
  claim has_height_to_flow(shift.network.links[index].profile)
}

pub fn Shift.new(network: Frozen<Network>, opening: [Liters], caught: [Liters]) -> Shift {
  require opening.size == network.nodes.size and caught.size == network.nodes.size
  claim result.network == network
  claim result.opening() == opening.sum() and result.caught() == caught.sum()
  claim result.began_with(opening, caught)

  accounts = List.filled_by(network.nodes.size, node => Account {
    opening: opening[node],
    caught: caught[node],
    held: plus(opening[node], caught[node]),
  })

  passages = network.links.map(link => Passage { from: link.upper, to: link.lower, liters: 0 })
  Shift { network, accounts, passages }
}

pub spec fn Shift.opening(self) -> Int { @accounts.sum(account => account.opening) }
pub spec fn Shift.caught(self) -> Int { @accounts.sum(account => account.caught) }
pub spec fn Shift.stored(self) -> Int { @accounts.sum(account => account.held) }
pub spec fn Shift.used(self) -> Int { @accounts.sum(account => account.used) }
pub spec fn Shift.spilled(self) -> Int { @accounts.sum(account => account.spilled) }

pub spec fn Shift.began_with(self, opening: [Liters], caught: [Liters]) -> Bool {
  opening.size == @accounts.size
    and caught.size == @accounts.size
    and every node, account in @accounts {
      account.opening == opening[node] and account.caught == caught[node]
    }
}

// Moving water about changes neither the network nor what any node began with.
pub spec fn Shift.continues(self, earlier: Shift) -> Bool {
  @network == earlier.network
    and @opening() == earlier.opening()
    and @caught() == earlier.caught()
    and every node, account in @accounts {
      account.opening == earlier.accounts[node].opening
        and account.caught == earlier.accounts[node].caught
    }
}

pub fn Shift.levels(self) -> List<Liters> { @accounts.map(account => account.held) }

// How much more the pipe can carry in this shift.
pub fn Shift.spare(self, link: Size) -> Liters {
  require link < @passages.size

  @network.links[link].flow.capacity - @passages[link].liters
}

// Every pipe on the route leads down to the next stop, and is under its limit.
pub spec fn Shift.can_send_down(self, route: Route) -> Bool {
  route.stops[0] < @accounts.size and every i, link in route.links {
    link < @passages.size
      and @passages[link].from == route.stops[i]
      and @passages[link].to == route.stops[i + 1]
      and @passages[link].liters < @network.links[link].flow.capacity
  }
}

// The liters left `from`, went once through each of these pipes and reached `to`. Nothing else
// has moved, been used or been spilled.
pub spec fn Shift.has_sent(
  self,
  earlier: Shift,
  from: Size,
  to: Size,
  links: [Size],
  liters: Int,
) -> Bool {
  @continues(earlier)
    and (every link, passage in @passages {
      passage.liters == earlier.passages[link].liters + if links.has(link) { liters } else { 0 }
    })
    and every node, account in @accounts {
      before = earlier.accounts[node]
      account.held
          == before.held
            - (if node == from { liters } else { 0 })
            + (if node == to { liters } else { 0 })
        and account.used == before.used
        and account.spilled == before.spilled
    }
}

pub spec fn Shift.has_full_pipe(self, links: [Size]) -> Bool {
  any link in links { @passages[link].liters == @network.links[link].flow.capacity }
}

// Sends `most` liters down the route, or as much as its tightest pipe can still carry, and returns
// how many that was.
pub fn Shift.send_down(edit self, route: Route, most: Liters) -> Liters {
  proved require @can_send_down(route) and 0 < most <= @accounts[route.stops[0]].held
  claim @has_sent(old self, route.stops[0], route.end(), route.links, result)
  claim 0 < result <= most
  claim result == most or @has_full_pipe(route.links)

  liters = min(most, route.links.map(link => @spare(link)).min() else most)
  for at, link in route.links {
    invariant @has_sent(old self, route.stops[0], route.stops[at], route.links[..at], liters)

    // No pipe comes twice, since each starts lower than the last.
    invariant every earlier in 0..at {
      @network.nodes[route.stops[earlier]].height > @network.nodes[route.stops[at]].height
    }

    @send(link, liters)
  }

  liters
}

// Lets water down one pipe.
fn Shift.send(edit self, link: Size, liters: Liters) {
  proved require link < @passages.size
  proved require liters <= @spare(link) and liters <= @accounts[@passages[link].from].held
  claim @has_sent(old self, @passages[link].from, @passages[link].to, [link], liters)

  Passage { from, to, .. } = copy @passages[link]
  @passages[link].liters += liters
  source = copy @accounts[from]
  @accounts[from] = Account {
    ..source,
    piped_out: plus(source.piped_out, liters),
    held: source.held - liters,
  }

  outlet = copy @accounts[to]
  @accounts[to] = Account {
    ..outlet,
    piped_in: plus(outlet.piped_in, liters),
    held: plus(outlet.held, liters),
  }
}

// People take what has reached their tap.
pub fn Shift.use_water(edit self, node: Size) {
  require node < @accounts.size
  claim @continues(old self)

  account = copy @accounts[node]
  liters = min(account.held, @network.nodes[node].needs() - account.used)
  @accounts[node] = Account { ..account, used: account.used + liters, held: account.held - liters }
}

// Whatever isn't in a tank at the end of a shift runs into the sand.
pub fn Shift.spill(edit self) {
  claim @continues(old self)
  claim every node, account in @accounts {
    before = (old self).accounts[node]
    account.held == min(before.held, @network.nodes[node].holds())
      and account.spilled == before.spilled + before.held - account.held
      and account.used == before.used
  }

  claim @passages == old @passages

  for node in 0..@accounts.size {
    account = copy @accounts[node]
    kept = min(account.held, @network.nodes[node].holds())
    @accounts[node] = Account {
      ..account,
      spilled: plus(account.spilled, account.held - kept),
      held: kept,
    }
  }
}
