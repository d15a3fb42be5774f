// What can be got out of a save that can't be read whole.
import json { Json, RawJson }
import ./plan { Plan }
import ./sites { Village }

// `is_muddled` says that some of the save couldn't be put down to any one village.
pub data Salvage {
  plans: Map<Village, Plan> = Map(),
  damaged: Set<Village> = Set(),
  is_muddled: Bool = false,
}

// Reads each village's plan by itself. Of two that can be read for one village, the first is kept.
pub fn salvage(saved: Str) -> Salvage {
  (entries, is_whole) = entries_in(saved)
  var found = Salvage { is_muddled: not is_whole }
  for entry in entries {
    if json.try_decode<(Village, Plan)>(entry) is some((village, plan)) {
      if found.plans.has(village) { found.is_muddled = true } else { found.plans[village] = plan }
    } else if village_named_in(entry) is some(village) {
      found.damaged.add(village)
    } else {
      found.is_muddled = true
    }
  }

  found
}

// Each village has its salvaged plan, or else the earlier one.
pub fn Salvage.laid_over(self, take earlier: Map<Village, Plan>) -> Map<Village, Plan> {
  for village, plan in @plans { earlier[village] = plan }
  earlier
}

pub fn Salvage.notices(self) -> List<Text> {
  var notices = Village.all
    .filter(village => @damaged.has(village) and not @plans.has(village))
    .map(village => "The saved plan for {village.site().name} couldn't be read.")
  if @is_muddled { notices.push("Your saved plans couldn't be read.") }
  notices
}

data Outline is Json { plans: List<RawJson> }

// The text of each entry, such as `["caleta",{…}]`, and whether the list of them is whole.
fn entries_in(saved: Str) -> (List<Text>, Bool) {
  if json.try_decode<Outline>(saved) is some(outline) {
    return (outline.plans.map(entry => Text(entry.text())), true)
  }

  // One stray bracket in a plan stops the whole save from being JSON. But as the page writes it,
  // only an entry starts with `["`.
  pieces = saved.split_text(`["`)
  entries = pieces[1..].map(piece => `["` + piece.cut_last_text(`}]`).0 + `}]`)
  (entries, pieces[0] == `{"plans":[` and saved.ends_with(`]]}`))
}

fn village_named_in(entry: Str) -> Village? { Village.from_name(try entry.split_text(`"`).get(1)) }
