import icons { Icon }
import widgets/dialog
import widgets/shortcuts
import ../rules/harvest { fog_base, fog_top }
import ../rules/hydraulics { meters_per_friction, stand_height }
import ../rules/plan { most_pipes, net_price }
import ../state/keys
import ./units { dollars }

pub view Help() {
  <dialog.Dialog class="help" aria-label="How it works" on.close={keys.set_help(false)}>
    <header>
      <h2>"How it works"</h2>
      <button class="ghost icon" aria-label="Close" on.click={keys.set_help(false)}>
        <Icon name={icons.x}/>
      </button>
    </header>
    <div class="topics">
      <section>
        <h3>"Nets"</h3>
        <p>
          "A net costs {dollars(net_price)}. Fog begins at the dotted line, {fog_base} m up, and is thickest above {fog_top} m. "
          "A net does best square to the wind, with no higher ground in front of it. It leaves a brown wake of dry air, which robs any net that stands there."
        </p>
      </section>
      <section>
        <h3>"Pipes"</h3>
        <p>
          "Water runs from a pipe's higher end to its lower one, and can't cross ground that's over {stand_height} m above its start. "
          "Friction takes a meter of fall in every {meters_per_friction}. Air gathers behind each hump, and takes all the fall there, unless you fit valves. "
          "Nets, tanks and taps can all be chained."
        </p>
      </section>
      <section>
        <h3>"Tanks and taps"</h3>
        <p>
          "Tanks start empty. At night, a net fills the nearest tank below it and then the next, and the rest is spilled. "
          "By day the taps draw on the nearest tanks above them, and the lowest tap goes first. "
          "The nearest tank is the one with the fewest meters of pipe on the way, bends included, by a route that can still carry water. "
          "If two are equally near, the lower number goes first."
        </p>
      </section>
      <section>
        <h3>"The report"</h3>
        <p>
          "A tap is dry if it gives less than people need. That's "
          <strong>"plumbing"</strong>
          " if a tank connected to it still held water. "
          "It's "
          <strong>"storage"</strong>
          " if no tank lies between it and its nets, or they had already overflowed enough to cover it. Otherwise it's "
          <strong>"collection"</strong> "."
        </p>
      </section>
      <section>
        <h3>"Comparing changes"</h3>
        <p>
          "In an up-to-date report, " <strong>"Compare changes"</strong>
          " tries one change at a time over that year's season: resizing a tank, facing a net into the wind, switching a pipe's bore or valves, laying a pipe, or removing a net, a tank or a pipe. "
          "It doesn't add or move nets and tanks, or bend pipes. It leaves your plan alone, and ends if you stop it, run a season, or change the plan, the village or the year."
        </p>
      </section>
      <section>
        <h3>"Offers"</h3>
        <p>
          "You're offered up to three changes: those that leave the fewest liters missing or, if no tap ran dry, those that save the most and keep it so. None raises the price to over the budget. "
          "An offer warns if a tap would be worse off, or the plan would no longer last the other year. "
          <strong>"Apply"</strong>
          " makes just that change, which you can undo. Run the season again to win a medal."
        </p>
      </section>
      <section>
        <h3>"Offers together"</h3>
        <p>
          "After two or three offers comes one that makes them all, as one step for Undo. What one change removes is gone, whatever another would do to it. "
          "This offer is left out if the changes together wouldn't help, would raise the price to over the budget, or would need more than {most_pipes} pipes."
        </p>
      </section>
    </div>
    <h3>"Keys"</h3>
    <p>
      "On the map, the arrows move a pointer, Enter clicks, and Shift with an arrow drags. Hold Alt as well for a fine step."
    </p>
    <p>
      "While a pipe is half laid, Backspace or Delete takes back its last bend, or drops the pipe if it has none."
    </p>
    <shortcuts.Sheet class="keys" commands={keys.commands}/>
  </dialog.Dialog>
}
