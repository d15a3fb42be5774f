// Which changes are worth their price, and what's said of each.
import ./changes { Change }
import ./forecast { Forecast, forecast_of }
import ./plan { Item, Plan }
import ./sites { Year }
import ./works { Works }

const most_offers = 3

// The plan as it stands, which each change is measured against.
pub type Baseline { pub readonly works: Works, pub readonly year: Year, pub readonly now: Forecast }

pub fn Baseline.new(works: Works, year: Year) -> Baseline {
  Baseline { works, year, now: forecast_of(works, year) }
}

// The change turns `from` into `plan`, and `item` is what it changed or laid.
pub data Offer { change: Change, from: Plan, plan: Plan, item: Item?, after: Forecast }

// Tries one change, and offers it if it helps.
pub fn Baseline.weigh(self, change: Change) -> Offer? {
  var plan = copy @works.plan
  item = change.make(@works.site, edit plan) catch _ { return none }
  changed = Works(@works.site, plan)

  // The price alone rules out many changes, with no need to run their season.
  price = changed.price()
  if price > @now.price and price > @works.site.budget { return none }
  if @now.missing == 0 and price >= @now.price { return none }

  after = forecast_of(changed, @year)
  helps = if @now.missing == 0 { after.missing == 0 } else { after.missing < @now.missing }
  if helps { Offer { change, from: @works.plan, plan, item, after } } else { none }
}

// Of two that are equally good, the earlier goes first.
pub fn best_of(offers: [Offer]) -> List<Offer> {
  var best = List<Offer>()
  for offer in offers.sorted_by(offer => (offer.after.missing, offer.after.price)) {
    if best.size < most_offers and not best.any(better => resize_one_tank(better, offer)) {
      best.push(offer)
    }
  }

  best
}

fn resize_one_tank(one: Offer, other: Offer) -> Bool {
  one.change is :resize(tank, _) and other.change is :resize(other_tank, _) and tank == other_tank
}

// An offer's sentences: the change, its price and its gain, and then what it would make worse.
pub data Pitch { change: Text, price: Text, water: Text, warnings: List<Text> }

pub fn Baseline.pitch(self, offer: Offer) -> Pitch {
  Pitch {
    change: offer.change.words(@works),
    price: price_words(offer.after.price - @now.price),
    water: water_words(offer.after.missing),
    warnings: @warnings_for(offer),
  }
}

fn price_words(rise: Int) -> Text {
  if rise == 0 { return "Costs nothing." }
  if rise > 0 { "Costs ${rise.with_commas()}." } else { "Saves ${(-rise).with_commas()}." }
}

fn water_words(missing: Int) -> Text {
  if missing == 0 { return "No tap would run dry." }
  "The village would go without {missing.with_commas()} L."
}

fn Baseline.warnings_for(self, offer: Offer) -> List<Text> {
  var warnings = List<Text>()
  for index, tap in @works.site.taps {
    loss = offer.after.missing_at[index] - @now.missing_at[index]
    if loss > 0 {
      warnings.push("{tap.name} would be {loss.with_commas()} L worse off.")
    }
  }

  other: Year = if @year == :ordinary { :drought } else { :ordinary }
  if forecast_of(@works, other).missing == 0
      and forecast_of(Works(@works.site, offer.plan), other).missing > 0 {
    warnings.push("The plan would no longer last the {other.name} year.")
  }

  warnings
}
