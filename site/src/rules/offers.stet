// Which changes are worth their price, and what's said of each.
import ./changes { Change, lead_together, make_together }
import ./forecast { Forecast, forecast_of, foretells }
import ./outcome { Outcome }
import ./plan { Item, Plan }
import ./sites { Year }
import ./works { Works }

const most_offers = 3

// The plan as it stands, which each change is measured against.
pub type Baseline { pub readonly works: Works, pub readonly year: Year, pub readonly now: Forecast }

pub fn Baseline.new(works: Works, year: Year) -> Baseline {
  claim identical(result.works, works) and result.year == year
  claim result.now.price == works.price()
  claim if Outcome(works, year) returns outcome { foretells(result.now, outcome) }

  Baseline { works, year, now: forecast_of(works, year) }
}

// The changes turn `from` into `plan`, and `item` is what a single one changed or laid.
pub data Offer { changes: List<Change>, from: Plan, plan: Plan, item: Item?, after: Forecast }

pub spec fn is_worth_offering(now: Forecast, after: Forecast, budget: Int) -> Bool {
  after.price <= max(now.price, budget)
    and if now.missing == 0 {
      after.missing == 0 and after.price < now.price
    } else {
      after.missing < now.missing
    }
}

// Building the offer's plan and running its season gives the figures that it states.
pub spec fn Baseline.bears_out(self, offer: Offer) -> Bool {
  if Works(@works.site, offer.plan) returns built {
    offer.after.price == built.price()
      and if Outcome(built, @year) returns outcome { foretells(offer.after, outcome) }
  }
}

// The harm to rule out is paying more for no more water, losing water, or being led over budget.
pub spec fn Baseline.is_unharmed_by(self, offer: Offer) -> Bool {
  offer.after.missing <= @now.missing
    and (offer.after.missing < @now.missing or offer.after.price < @now.price)
    and (offer.after.price <= @works.site.budget or @now.price > @works.site.budget)
}

// Tries one change, and offers it if it helps.
pub fn Baseline.weigh(self, change: Change) -> Offer? {
  claim if result is some(offer) {
    offer.changes == [change]
      and identical(offer.from, @works.plan)
      and change.leads(offer.from, offer.plan)
      and is_worth_offering(@now, offer.after, @works.site.budget)
  }

  claim if result is some(offer) { @bears_out(offer) }
  claim if result is some(offer) { @is_unharmed_by(offer) }

  var plan = copy @works.plan
  item = change.make(@works.site, edit plan) catch _ { return none }
  @offer_if_helpful([change], plan, item)
}

// Tries the changes of two or more offers at once. Changes that each help may not help together, or
// may pass the budget or the limit on pipes, and then there's no offer.
pub fn Baseline.weigh_together(self, offers: [Offer]) -> Offer? {
  claim if result is some(all) {
    offers.size >= 2
      and all.changes == offers.flat_map(offer => offer.changes)
      and identical(all.from, @works.plan)
      and lead_together(all.changes, all.from, all.plan)
      and all.plan.pipes.size <= max(60, all.from.pipes.size)
      and is_worth_offering(@now, all.after, @works.site.budget)
  }

  claim if result is some(all) { @bears_out(all) }
  claim if result is some(all) { @is_unharmed_by(all) }

  if offers.size < 2 { return none }
  changes = offers.flat_map(offer => offer.changes)
  var plan = copy @works.plan
  make_together(changes, @works.site, edit plan) catch _ { return none }
  @offer_if_helpful(changes, plan, none)
}

fn Baseline.offer_if_helpful(self, changes: [Change], plan: Plan, item: Item?) -> Offer? {
  changed = Works(@works.site, plan)

  // The price alone rules out many changes, with no need to run their season.
  price = changed.price()
  if price > @now.price and price > @works.site.budget { return none }
  if @now.missing == 0 and price >= @now.price { return none }

  after = forecast_of(changed, @year)
  helps = if @now.missing == 0 { after.missing == 0 } else { after.missing < @now.missing }
  if helps { Offer { changes, from: @works.plan, plan, item, after } } else { none }
}

pub spec fn is_as_good(one: Offer, other: Offer) -> Bool {
  one.after.missing < other.after.missing
    or one.after.missing == other.after.missing and one.after.price <= other.after.price
}

// The best come first, and no tank has two sizes.
pub spec fn is_shortlist(offers: [Offer]) -> Bool {
  offers.size <= 3 and every later in 0..offers.size {
    every earlier in 0..later {
      is_as_good(offers[earlier], offers[later])
        and not resize_one_tank(offers[earlier], offers[later])
    }
  }
}

// An offer is left out only for as good a size of its tank, or for three that are as good.
pub spec fn is_kept_or_beaten(offer: Offer, best: [Offer]) -> Bool {
  best.has(offer)
    or (any kept in best { resize_one_tank(kept, offer) and is_as_good(kept, offer) })
    or best.size == 3 and every kept in best { is_as_good(kept, offer) }
}

// Of two that are equally good, the earlier goes first.
pub fn best_of(offers: [Offer]) -> List<Offer> {
  claim is_shortlist(result)
  claim every offer in result { offers.has(offer) }
  claim every offer in offers { is_kept_or_beaten(offer, result) }

  ranked = offers.sorted_by(offer => (offer.after.missing, offer.after.price))
  var best = List<Offer>()
  for at, offer in ranked {
    invariant is_shortlist(best)
    invariant every kept in best {
      every later in at..ranked.size { is_as_good(kept, ranked[later]) }
    }

    invariant every earlier in 0..at { is_kept_or_beaten(ranked[earlier], best) }

    if best.size < most_offers and not best.any(better => resize_one_tank(better, offer)) {
      best.push(offer)
    }
  }

  best
}

fn resize_one_tank(one: Offer, other: Offer) -> Bool {
  one.changes is [:resize(tank, _)]
    and other.changes is [:resize(other_tank, _)]
    and tank == other_tank
}

// An offer's sentences: the change, its price and its gain, and then what it would make worse.
pub data Pitch { change: Text, price: Text, water: Text, warnings: List<Text> }

pub fn Baseline.pitch(self, offer: Offer) -> Pitch {
  Pitch {
    change: change_words(offer.changes, @works),
    price: price_words(offer.after.price - @now.price),
    water: water_words(offer.after.missing),
    warnings: @warnings_for(offer),
  }
}

fn change_words(changes: [Change], works: Works) -> Text {
  match changes {
    [change] => change.words(works)
    [_, _] => "Make both changes."
    [_, _, _] => "Make all three changes."
    else => panic("an offer makes one, two or three changes")
  }
}

fn price_words(rise: Int) -> Text {
  if rise == 0 { return "Costs nothing." }
  if rise > 0 { "Costs ${rise.with_commas()}." } else { "Saves ${(-rise).with_commas()}." }
}

fn water_words(missing: Int) -> Text {
  if missing == 0 { return "No tap would run dry." }
  "The village would go without {missing.with_commas()} L."
}

fn Baseline.warnings_for(self, offer: Offer) -> List<Text> {
  var warnings = List<Text>()
  for index, tap in @works.site.taps {
    loss = offer.after.missing_at[index] - @now.missing_at[index]
    if loss > 0 {
      warnings.push("{tap.name} would be {loss.with_commas()} L worse off.")
    }
  }

  other: Year = if @year == :ordinary { :drought } else { :ordinary }
  if forecast_of(@works, other).missing == 0
      and forecast_of(Works(@works.site, offer.plan), other).missing > 0 {
    warnings.push("The plan would no longer last the {other.name} year.")
  }

  warnings
}
