// What a plan would cost, and how short it would leave the village. It's a season without the
// tracing of its shortages, which can take several times as long as the rest.
import ./outcome { Outcome, catch_and_run }
import ./season { Day, missing_over }
import ./sites { Year }
import ./works { Works }

// `missing` is the liters that the village goes without. `missing_at` has each tap's share, in the
// site's order.
pub data Forecast { price: Int, missing: Int, missing_at: List<Int> }

// The forecast has the figures that the page shows once that season has been run.
pub spec fn foretells(forecast: Forecast, outcome: Outcome) -> Bool {
  forecast.missing == outcome.shortages.sum(shortage => shortage.liters)
    and forecast.missing_at.size == outcome.works.site.taps.size
    and every tap, liters in forecast.missing_at { liters == missed_by(tap, outcome.days) }
}

pub spec fn missed_by(tap: Size, days: [Day]) -> Int { days.sum(day => day.shortage(tap)) }

pub fn forecast_of(works: Works, year: Year) -> Forecast {
  claim result.price == works.price()
  claim if Outcome(works, year) returns outcome { foretells(result, outcome) }

  (_, days) = catch_and_run(works, works.site.nights(year))

  // The taps are the first nodes.
  var missing_at = List<Int>()
  for tap in 0..works.site.taps.size {
    invariant missing_at.size == tap
    invariant every node, liters in missing_at { liters == missed_by(node, days) }

    missing_at.push(days.sum(day => day.shortage(tap)))
  }

  Forecast { price: works.price(), missing: missing_over(days), missing_at }
}
