// What a plan would cost, and how short it would leave the village. It's a season without the
// tracing of its shortages, which can take several times as long as the rest.
import ./season { run_season }
import ./sites { Year }
import ./works { Works }

// `missing` is the liters that the village goes without. `missing_at` has each tap's share, in the
// site's order.
pub data Forecast { price: Int, missing: Int, missing_at: List<Int> }

pub fn forecast_of(works: Works, year: Year) -> Forecast {
  catches = works.site.nights(year).map(night => works.catches(night))
  days = run_season(works.network, catches.map(night => night.map(caught => caught.liters)))

  // The taps are the first nodes.
  missing_at = List.filled_by(works.site.taps.size, tap => days.sum(day => day.shortage(tap)))
  Forecast { price: works.price(), missing: missing_at.sum(), missing_at }
}
