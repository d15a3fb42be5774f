// The season that was last run, and how far through it the page has got.
import ../rules/outcome { Outcome }
import ../rules/season { Day }
import ../rules/sites { Village, Year }
import ../rules/weather { Night }
import ./editor
import ./medals
import ./workshop

const time_per_day = 200ms

data Trial { village: Village, outcome: Outcome }

pub var year = Year.ordinary
var trial: Trial? = none
pub var is_playing = false

// The day that the map shows, counted from 0.
pub var day = 0

pub live nights = workshop.site.nights(@year)

// A report stays up while the player mends the plan, so it may be out of date.
pub live outcome: Outcome? = match @trial {
  some(ran) if ran.village == workshop.village and ran.outcome.year == @year => some(ran.outcome)
  _ => none
}

pub live is_current = @outcome is some(ran) and ran.works == workshop.works

pub live today: Day? = if @is_current and @outcome is some(ran) {
  some(ran.days[@day])
} else {
  none
}

// While a net is being worked on, the map shows the usual wind, which its figures are for.
live is_siting_net = editor.tool == :net or editor.selection is some(:part(:net(_)))
live tonight: Night? = if @is_current and not @is_siting_net { @nights[@day] } else { none }
pub live wind = @tonight?.wind else workshop.site.wind
pub live fog = @tonight?.fog

pub live days_known = if @is_playing { @day + 1 } else { @nights.size }

pub fn choose_year(chosen: Year) { @year = chosen }

pub fn run_or_skip() {
  if @is_playing { finish() } else { run_season() }
}

fn run_season() {
  editor.choose_tool(:select)
  editor.select(none)
  @trial = Trial { village: workshop.village, outcome: Outcome(workshop.works, @year) }
  @day = 0
  @is_playing = true
}

// A change of plan, village or year ends the season early.
task play {
  run while @is_playing

  loop {
    await sleep(time_per_day)
    if not @is_current or @day + 1 == @nights.size { break }
    @day += 1
  }

  finish()
}

fn finish() {
  ran = @trial else return
  if @is_playing { medals.note(ran.village, ran.outcome) }
  @day = ran.outcome.days.size - 1
  @is_playing = false
}

pub fn show_day(chosen: Int) {
  finish()
  @day = chosen.clamp(0, @nights.size - 1)
}
