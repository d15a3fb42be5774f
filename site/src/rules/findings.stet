// Gathers a season's shortages into the report's findings.
import ./blame { Shortage, leads_to_water }
import ./diagnosis { Diagnosis, diagnose }
import ./diagnosis_specs {
  asks_for_height_fairly, asks_for_pipe_fairly, asks_for_water_fairly, is_worded_for,
}
import ./network { Route }
import ./outcome { Outcome }
import ./sums { plus, too_large }

// All the days, counted from 0, on which one tap was dry for one reason.
pub data Finding { tap: Text, diagnosis: Diagnosis, days: List<Size>, liters: Int }

pub fn findings_of(outcome: Outcome) -> List<Finding> {
  claim reports(outcome, result, outcome.shortages)
  claim never panics except [too_large]

  var findings = List<Finding>()
  for at, shortage in outcome.shortages {
    invariant reports(outcome, findings, outcome.shortages[..at])

    (tap, diagnosis) = (outcome.works.parts[shortage.tap].name, diagnose(outcome, shortage))
    if findings.find_where(finding => finding.tap == tap and finding.diagnosis == diagnosis)
        is some(same) {
      findings[same].days.push(shortage.day)
      findings[same].liters = plus(findings[same].liters, shortage.liters)
    } else {
      findings.push(Finding { tap, diagnosis, days: [shortage.day], liters: shortage.liters })
    }
  }

  findings
}

// Writes days that are counted from 0 as a person would, as in "days 3–5, 9".
pub fn written_days(days: [Size]) -> Text {
  claim never panics

  var spans = List<(Int, Int)>()
  for day in days {
    if edit spans.last() is some(span) and span.1 == day {
      span.1 = day + 1
    } else {
      spans.push((day + 1, day + 1))
    }
  }

  written = spans.map(((first, last)) => if first == last { "{first}" } else { "{first}–{last}" })
  "{if days.size == 1 { "day" } else { "days" }} {written.join(", ")}"
}

// The finding has this shortage's tap and day, and its words are those of the shortage's reason.
pub spec fn tells_of(outcome: Outcome, finding: Finding, shortage: Shortage) -> Bool {
  finding.tap == outcome.works.parts[shortage.tap].name
    and finding.days.has(shortage.day)
    and is_worded_for(outcome, shortage, finding.diagnosis)
    and asks_for_height_fairly(outcome.days[shortage.day].daytime, shortage.tap, finding.diagnosis)
    and asks_for_pipe_fairly(outcome.works, finding.diagnosis)
    and asks_for_water_fairly(outcome.works, shortage.tap, finding.diagnosis)
}

// Every one of the shortages is reported, and nothing else is.
pub spec fn reports(outcome: Outcome, findings: [Finding], shortages: [Shortage]) -> Bool {
  (every shortage in shortages {
    any finding in findings { tells_of(outcome, finding, shortage) }
  })
    and (every finding in findings {
      not finding.days.is_empty() and every day in finding.days {
        any shortage in shortages { shortage.day == day and tells_of(outcome, finding, shortage) }
      }
    })
    and findings.sum(finding => finding.days.size) == shortages.size
    and findings.sum(finding => finding.liters) == shortages.sum(shortage => shortage.liters)
}

// The third rule, as the player reads it: on each day that a finding lists under plumbing, the
// tank that it names was piped to that tap, and held water in the evening.
pub proof fn plumbing_names_a_tank_with_water(
  outcome: Outcome,
  findings: [Finding],
  row: Size,
  day: Size,
) {
  require reports(outcome, findings, outcome.shortages) and row < findings.size
  require findings[row].diagnosis.cause == :plumbing and findings[row].days.has(day)

  spec works = outcome.works
  claim any route: Route {
    works.parts.get(route.stops[0]) is some(tap)
      and tap.name == findings[row].tap
      and works.network.is_walk_from(route.stops[0], route)
      and works.parts[route.end()].id is :tank(number)
      and findings[row].diagnosis.story.starts_with("Tank {number} still held water")
      and outcome.days[day].daytime.accounts[route.end()].held > 0
  }

  // The route is the one that a shortage on this day was traced along.
  prove any shortage in outcome.shortages {
    shortage.day == day
      and works.parts[shortage.tap].name == findings[row].tap
      and shortage.reason is :held_back(route)
      and leads_to_water(outcome.days[day].daytime, shortage.tap, route)
      and findings[row].diagnosis.story.starts_with(
        "{works.parts[route.end()].name} still held water"
      )
  }
}
