// How the season went: the verdict, where the water ended up, and why each dry tap was dry.
import ../rules/findings { Finding, findings_of, written_days }
import ../rules/outcome { Outcome }
import ../rules/plan { Item }
import ../rules/season { Totals, totals }
import ../state/editor
import ../state/playback
import ../rules/sites { Village, Year }
import ../state/workshop
import ./brief { MedalIcon }
import ./comparison { Comparison }
import ./units { dollars, liters }

pub view Report(outcome: Outcome) {
  <section class="sheet report" aria-label="Report">
    <div role="status">
      if playback.is_playing {
        <h2>"The season is under way…"</h2>
      } else {
        <Verdict outcome={outcome}/>
      }
    </div>
    if not playback.is_current {
      <p class="outdated">
        "The plan has changed since this season. Run it again to see what that did."
      </p>
    }
    <Ledger sums={totals(outcome.days[..playback.days_known])}/>
    if not playback.is_playing {
      if playback.is_current { <Comparison/> }
      <ul class="findings">
        for i, finding in findings_of(outcome) key i { <FindingRow finding={finding}/> }
      </ul>
    }
  </section>
}

view Verdict(outcome: Outcome) {
  live overspend = outcome.works.price() - outcome.works.site.budget

  if outcome.shortages.is_empty() {
    <h2 class="success">"Every tap ran, every day"</h2>
    if @overspend > 0 {
      <p>"But the village can't pay for it. Save {dollars(@overspend)} to win a medal."</p>
    } else {
      <Awards outcome={outcome}/>
    }
  } else {
    <h2>"Taps ran dry on {outcome.dry_days().with_noun("day", "days")}"</h2>
    <p class="muted missing">
      "The village went without {liters(outcome.shortages.sum(shortage => shortage.liters))}."
    </p>
  }
}

view Awards(outcome: Outcome) {
  <ul class="awards">
    for medal in outcome.medals() {
      <li><MedalIcon medal={medal} is_won={true}/>{medal.label}</li>
    }
  </ul>
  if outcome.year == Year.ordinary {
    <button on.click={playback.choose_year(:drought)}>"Now plan for the drought"</button>
  } else if Village.all.get(Int(workshop.village) + 1) is some(next) {
    <button on.click={move_on(next)}>"On to {next.site().name}"</button>
  }
}

fn move_on(village: Village) {
  editor.open_village(village)
  playback.choose_year(:ordinary)
}

view Ledger(sums: Totals) {
  <div class="ledger">
    <p><strong>{liters(sums.collected)}</strong>" collected"</p>
    <div class="split-bar">
      <div class="used" style.flex-grow={sums.used}></div>
      <div class="stored" style.flex-grow={sums.stored}></div>
      <div class="spilled" style.flex-grow={sums.spilled}></div>
    </div>
    <dl>
      <div class="used"><dt>"Used"</dt><dd>{liters(sums.used)}</dd></div>
      <div class="stored"><dt>"Stored"</dt><dd>{liters(sums.stored)}</dd></div>
      <div class="spilled"><dt>"Spilled"</dt><dd>{liters(sums.spilled)}</dd></div>
    </dl>
  </div>
}

view FindingRow(finding: Finding) {
  live diagnosis = finding.diagnosis

  <li class="dry-{@diagnosis.cause.name}">
    <h3>"{finding.tap}: " <span class="cause">{@diagnosis.cause.label}</span></h3>
    <p class="muted when">"{liters(finding.liters)} short on {written_days(finding.days)}"</p>
    <p class="why">"{@diagnosis.story} {@diagnosis.advice}"</p>
    if playback.is_current {
      <button
        class="link"
        aria-label="Show {finding.tap} on day {finding.days[0] + 1}"
        on.click={show(finding.days[0], @diagnosis.culprit)}
      >
        "Show day {finding.days[0] + 1}"
      </button>
    }
  </li>
}

fn show(day: Size, culprit: Item?) {
  playback.show_day(day)
  editor.select(culprit)
  Window.focus("works")
}
