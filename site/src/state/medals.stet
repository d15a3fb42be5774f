// The player's best result in each village, which is kept in the browser.
import json { Json }
import storage
import ../rules/outcome { Bests, Medal, Outcome }
import ../rules/sites { Village }

data Record { bests: Map<Village, Bests> = Map() }
Record is Json

live record = storage.slot("medals", Record {})

pub fn bests_in(village: Village) -> Bests { @record.value.bests.get(village) else Bests {} }
pub fn won_in(village: Village) -> List<Medal> { bests_in(village).medals(village.site()) }

pub fn note(village: Village, outcome: Outcome) {
  if outcome.medals().is_empty() { return }
  (year, price) = (outcome.year, outcome.works.price())
  @record.change(it => it.bests.get_or_insert(village, Bests {}).note(year, price))
}
