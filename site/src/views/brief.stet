// What the village asks for, how to begin, and the medals to be won.
import icons { Icon }
import ../rules/guide { Step, example_plan }
import ../rules/outcome { Medal }
import ../rules/plan { Plan }
import ../rules/sites { Village }
import ../state/editor
import ../state/medals
import ../state/playback
import ../state/workshop
import ./units { dollars, liters }

pub view Brief() {
  live site = workshop.site

  <section class="sheet" aria-label="The village">
    <h2>{@site.name}</h2>
    <p class="story">
      "{@site.story} Keep "
      <strong>"{liters(@site.daily_need())} a day"</strong>
      " running for 60 days."
    </p>
    if playback.outcome is none { <Steps/> }
    <ul class="medals">
      for medal in Medal.all { <MedalRow medal={medal}/> }
    </ul>
    if not workshop.plan.is_empty() {
      <button class="small" on.click={editor.replace_plan(Plan {})}>"Clear the plan"</button>
    } else if workshop.village == Village.caleta {
      <button on.click={editor.replace_plan(example_plan())}>"Start from an example"</button>
    }
  </section>
}

view Steps() {
  <ol class="steps">
    for step in Step.all {
      is_done = step.is_done(workshop.works)
      <li class.done={is_done}>
        if is_done { <Icon name={icons.circle_check}/> } else { <Icon name={icons.circle}/> }
        {step.text}
        if is_done { <span class="sr-only">", done"</span> }
      </li>
    }
  </ol>
}

view MedalRow(medal: Medal) {
  live is_won = medals.won_in(workshop.village).has(medal)
  live best = medals.bests_in(workshop.village).price_in(medal.year())

  <li class.won={@is_won}>
    <MedalIcon medal={medal} is_won={@is_won}/>
    <div>
      <strong>{medal.label}</strong>
      if @is_won and @best is some(price) {
        <span class="muted best">" won for {dollars(price)}"</span>
      }
      <small class="muted">
        "{medal.year().label}, no dry tap, {dollars(medal.price_limit(workshop.site))} or less"
      </small>
    </div>
  </li>
}

pub view MedalIcon(medal: Medal, is_won: Bool) {
  <span class="medal" class.gold={is_won}>
    match medal {
      :running => <Icon name={icons.droplet}/>
      :thrifty => <Icon name={icons.coins}/>
      :drought_proof => <Icon name={icons.sun}/>
    }
  </span>
}
