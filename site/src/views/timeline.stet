// The season from left to right: each night's fog, the water in store, and each tap's days.
import icons { Icon }
import ../rules/blame { Cause }
import ../rules/geometry { compass_name }
import ../rules/outcome { Outcome }
import ../rules/season { totals }
import ../rules/sites { Year }
import ../rules/weather { Fog, longest_clear_spell }
import ../state/playback
import ../state/workshop
import ./units { liters }

pub view Timeline() {
  live count = playback.nights.size

  <section class="timeline" aria-label="Season">
    <Controls/>
    <div class="rows" class.stale={playback.outcome is not none and not playback.is_current}>
      <span>"Fog"</span>
      <svg class="fogs" viewBox="0 0 {@count} 3" preserveAspectRatio="none" aria-hidden="true">
        for day, night in playback.nights key day {
          if night.fog != Fog.clear {
            <rect x={F64(day) + 0.08} y={3 - Int(night.fog)} width="0.84" height={Int(night.fog)}/>
          }
        }
      </svg>
      <span>"Tanks"</span>
      <svg class="stores" viewBox="0 0 {@count} 100" preserveAspectRatio="none" aria-hidden="true">
        if playback.outcome is some(outcome) { <Stores outcome={outcome}/> }
      </svg>
      for node, tap in workshop.site.taps key tap.name {
        <span>{tap.name}</span>
        <svg
          class="tap-days"
          data-name={tap.name}
          viewBox="0 0 {@count} 1"
          preserveAspectRatio="none"
          aria-hidden="true"
        >
          if playback.outcome is some(outcome) { <TapDays outcome={outcome} node={node}/> }
        </svg>
      }
      if playback.is_current {
        <input
          type="range"
          aria-label="Day"
          min="1"
          max={@count}
          value={playback.day + 1}
          on.input={playback.show_day(value - 1)}
        />
      }
    </div>
    <Legend/>
  </section>
}

view Controls() {
  <div class="controls">
    <button class="primary" on.click={playback.run_or_skip()}>
      if playback.is_playing {
        <Icon name={icons.skip_forward}/>
        "Skip to the end"
      } else {
        <Icon name={icons.play}/>
        "Run the season"
      }
    </button>
    <div class="segmented" role="group" aria-label="Year">
      for year in Year.all {
        <button aria-pressed={playback.year == year} on.click={playback.choose_year(year)}>
          {year.label}
        </button>
      }
    </div>
    <p class="today"><Today/></p>
  </div>
}

view Today() {
  live nights = playback.nights

  if playback.today is some(today) {
    night = @nights[playback.day]
    sums = totals([today])
    <strong>"Day {playback.day + 1} · {night.fog.label} · {compass_name(night.wind)} wind"</strong>
    "Caught {liters(sums.collected)}, used {liters(sums.used)}, spilled {liters(sums.spilled)}, in store {liters(sums.stored)}"
  } else {
    <strong>
      "Fog on {@nights.count(night => night.fog != Fog.clear)} of {@nights.size} nights"
    </strong>
    "The longest clear spell is {longest_clear_spell(@nights)} days."
  }
}

// A bar's height is how full the tanks were that evening. A cap marks a night with a spill.
view Stores(outcome: Outcome) {
  live room = F64(max(outcome.works.tank_room(), 1))

  for day in 0..playback.days_known {
    sums = totals(outcome.days[day..=day])
    fullness = 100.0 * F64(sums.stored) / @room
    <rect class="store" x={day} y={100.0 - fullness} width="1" height={fullness}/>
    if sums.spilled > 0 {
      <rect class="spill" x={F64(day) + 0.08} width="0.84" height="12"/>
    }
  }
}

view TapDays(outcome: Outcome, node: Size) {
  for day in 0..playback.days_known {
    <rect class={state_of(outcome, node, day)} x={F64(day) + 0.08} width="0.84" height="1"/>
  }
}

fn state_of(outcome: Outcome, node: Size, day: Size) -> HtmlName {
  shortage =
    outcome.shortages.first_where(dry => dry.tap == node and dry.day == day) else return "served"
  "dry-{shortage.cause().name}"
}

view Legend() {
  <ul class="legend" aria-label="Key">
    <li><i class="spill"></i>"Spilled"</li>
    <li><i class="served"></i>"Running"</li>
    for cause in Cause.all { <li><i class="dry-{cause.name}"></i>"Dry: {cause.name}"</li> }
  </ul>
}
