// Tries each single change to the plan, and offers the best, alone and together. A comparison is
// kept in its view, so it ends, and its offers go, as soon as the report stops being finished and
// up to date.
import worker
import ../rules/changes { changes_to }
import ../rules/offers { Baseline, Offer, Pitch, best_of }
import ../state/editor
import ../state/playback
import ../state/workshop

pub view Comparison() {
  // Comparing saves nothing, so it can't change a plan or a medal. Only Apply does.
  claim never uses Storage.set except [editor.apply]

  var tried = 0
  var total: Int? = none
  var offers: List<(Offer, Pitch)>? = none

  action compare() {
    skip if running

    @tried = 0
    @total = none
    @offers = none
    (works, year) = (copy workshop.works, playback.year)
    (baseline, changes) = await in_background(() => (Baseline(works, year), changes_to(works)))
    @total = changes.size

    var helpful = List<Offer>()
    for change in changes {
      if await in_background(() => baseline.weigh(change)) is some(offer) { helpful.push(offer) }
      @tried += 1
    }

    var best = best_of(helpful)
    if await in_background(() => baseline.weigh_together(best)) is some(offer) { best.push(offer) }
    @offers = await in_background(() => best.map(offer => (offer, baseline.pitch(offer))))
  }

  <div class="comparison" role="group" aria-label="Comparison" tabindex="-1">
    if compare.running {
      <div class="comparing">
        <label>
          if @total is some(total) {
            "Tried {@tried.with_commas()} of {total.with_noun("change", "changes")}"
            <progress value={@tried} max={total}></progress>
          } else {
            "Listing the changes…"
            <progress></progress>
          }
        </label>
        <button on.click={compare.stop()}>"Stop"</button>
      </div>
    } else {
      <button on.click={compare()}>"Compare changes"</button>
    }
    <div role="status">
      if @offers is some(offers) { <Offers offers={offers}/> }
    </div>
  </div>
}

// If no worker can be loaded, as when the network has gone, the page does the work between clicks.
fn in_background<R: Owned + Copy>(work: pure fn() -> R uses nothing) -> R {
  if await worker.run(work) is some(answer) { return answer }
  await sleep(1ms)
  work()
}

view Offers(offers: List<(Offer, Pitch)>) {
  if offers.is_empty() {
    <p class="no-offers">
      "No single change that was tried helps within the budget. Adding or moving nets and tanks, and bending pipes, weren't tried."
    </p>
  } else {
    <ol class="offers">
      for i, (offer, pitch) in offers key i {
        <li>
          <p id="offer-{i}">
            <strong><Sentence text={pitch.change}/></strong>
            " {pitch.price} "
            <Sentence text={pitch.water}/>
            for warning in pitch.warnings {
              " " <span class="caveat"><Sentence text={warning}/></span>
            }
          </p>
          <button class="small" aria-describedby="offer-{i}" on.click={editor.apply(offer)}>
            "Apply"
          </button>
        </li>
      }
    </ol>
  }
}

// Keeps a figure and its "L" on one line. No sentence of an offer has two.
view Sentence(text: Str) {
  words = text.split(' ').list()

  if words.find_where(word => word is "L" | "L.") is some(unit) {
    "{words[..unit - 1].join(" ")} "
    <span class="liters">"{words[unit - 1]} {words[unit]}"</span>
    {words[unit + 1..].map(word => " {word}").join("")}
  } else {
    {text}
  }
}
