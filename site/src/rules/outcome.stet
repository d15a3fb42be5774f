// What becomes of a plan in one year's weather.
import json { Json }
import ./blame { Shortage, find_shortages, is_true_of, lists_every_dry_tap }
import ./harvest { Catch }
import ./season { Day, is_season_of, run_season }
import ./sites { Site, Year }
import ./sums { total }
import ./weather { Night }
import ./works { Works }

// `robbed` has what each part lost to the nets upwind of it, over the whole season.
pub type Outcome {
  pub readonly works: Works,
  pub readonly year: Year,
  pub readonly nights: List<Night>,
  pub readonly days: List<Day>,
  pub readonly shortages: List<Shortage>,
  pub readonly robbed: List<Int>,
}
  claim @days.size == @nights.size and @robbed.size == @works.parts.size
  claim is_season_of(@works.network, @days)
  claim every shortage in @shortages { is_true_of(@days, shortage) }
  claim lists_every_dry_tap(@days, @shortages)
  claim @shortages.sum(shortage => shortage.liters) == @days.sum(day => day.missing())

pub fn Outcome.new(works: Works, year: Year) -> Outcome {
  claim identical(result.works, works) and result.year == year
  claim result.nights == works.site.nights(year)
  claim identical(result.days, catch_and_run(works, works.site.nights(year)).1)
  claim every i, day in result.days {
    every node, caught in works.catches(result.nights[i]) {
      day.night.accounts[node].caught == caught.liters
    }
  }

  nights = works.site.nights(year)
  (catches, days) = catch_and_run(works, nights)
  robbed = List.filled_by(works.parts.size, node => catches.sum(night => night[node].robbed))
  Outcome { works, year, nights, days, shortages: find_shortages(days), robbed }
}

// What each part catches on each night, and where that water goes.
pub fn catch_and_run(works: Works, nights: [Night]) -> (List<List<Catch>>, List<Day>) {
  catches = nights.map(night => works.catches(night))
  days = run_season(works.network, catches.map(night => night.map(caught => caught.liters)))
  (catches, days)
}

pub fn Outcome.caught_by(self, node: Size) -> Int {
  require node < @works.parts.size

  total(@days, day => day.night.accounts[node].caught)
}

pub fn Outcome.spilled_by(self, node: Size) -> Int {
  require node < @works.parts.size

  total(@days, day => day.night.accounts[node].spilled)
}

// How many days had at least one dry tap.
pub fn Outcome.dry_days(self) -> Int { Set.of(@shortages.map(shortage => shortage.day)).size }

pub table Medal | label: Str {
  running       | "Running water"
  thrifty       | "Thrifty"
  drought_proof | "Drought-proof"
}

pub fn Medal.year(self) -> Year {
  if self == :drought_proof { :drought } else { :ordinary }
}

pub fn Medal.price_limit(self, site: Site) -> Int {
  if self == :thrifty { site.thrifty_price } else { site.budget }
}

// The least that the player has paid, in each kind of year, for a season with no dry tap.
pub data Bests { ordinary: Int? = none, drought: Int? = none }
pub Bests is Json

pub fn Bests.price_in(self, year: Year) -> Int? {
  if year == :ordinary { @ordinary } else { @drought }
}

pub fn Bests.note(edit self, year: Year, price: Int) {
  claim @price_in(year) == min(price, (old self).price_in(year) else price)
  claim every other: Year {
    other == year or @price_in(other) == (old self).price_in(other)
  }

  claim every other: Year {
    if (old self).price_in(other) is some(before) {
      @price_in(other) is some(now) and now <= before
    }
  }

  best = min(price, @price_in(year) else price)
  if year == :ordinary { @ordinary = best } else { @drought = best }
}

pub fn Bests.medals(self, site: Site) -> List<Medal> {
  Medal.all.filter(
    medal => @price_in(medal.year()) is some(price) and price <= medal.price_limit(site)
  )
}

// The medals that this season would win by itself.
pub fn Outcome.medals(self) -> List<Medal> {
  spec site = @works.site
  spec is_watered = every day in @days {
    every node, part in @works.parts { day.daytime.accounts[node].used == part.node.needs() }
  }

  claim result.has(:running)
    == (is_watered and @year == :ordinary and @works.price() <= site.budget)
  claim result.has(:thrifty)
    == (is_watered and @year == :ordinary and @works.price() <= site.thrifty_price)
  claim result.has(:drought_proof)
    == (is_watered and @year == :drought and @works.price() <= site.budget)

  var bests = Bests {}
  if @shortages.is_empty() { bests.note(@year, @works.price()) }
  bests.medals(@works.site)
}
