import json
import random
import test_tabs { BrowserTab, css, open_tab, wait }
import ../hands { open_with, price }
import ../rules/guide { example_plan }
import ../rules/plan { Plan }
import ../rules/samples { plan_of }
import ../rules/sites { Village }

with test_tabs

const one_damaged = `{"plans":[["caleta",{"nets":[[1,{"spot":{"x":620,"y":250},"facing":240}]],"tanks":[],"pipes":[]}],["jorobas",{"nets":[],"tanks":[[1,{}]],"pipes":[]}]]}`

fn open_on(saved: Str) -> BrowserTab {
  tab = open_tab("/")
  tab.store(:local, "waterworks", saved)
  tab.reload()
  tab
}

// Each toast ends with its button.
fn notices(tab: BrowserTab) -> List<Text> {
  tab.texts(css(".toast")).map(text => text.replace(" ×", ""))
}

// How many nets each village shows.
fn nets_shown(tab: BrowserTab) -> List<Int> {
  ["Caleta Sola", "Las Jorobas", "El Cuchillo", "Dos Pueblos"].map(name => {
    tab.click(name)
    tab.count(css(".wake"))
  })
}

fn raise_net_in(tab: BrowserTab, village: Str) {
  tab.click(village)
  tab.press_in(css("#works"), "enter")
}

test "a sound plan opens beside a damaged one, and outlasts a change" {
  tab = open_on(one_damaged)
  expect tab.count(css(".part[data-name='Net 1']")) == 1
  expect notices(tab) == ["The saved plan for Las Jorobas couldn't be read."]

  raise_net_in(tab, "Las Jorobas")
  tab.reload()
  expect nets_shown(tab) == [1, 1, 0, 0] and notices(tab).is_empty()
  expect tab.stored(:local, "waterworks.unread") == one_damaged
}

test "a save that has no villages in it is announced until that's dismissed, and is kept" {
  tab = open_on("nonsense")
  wait(1m)
  expect nets_shown(tab) == [0, 0, 0, 0]
  expect notices(tab) == ["Your saved plans couldn't be read."]
  tab.click("Dismiss")
  wait(1s)
  expect notices(tab).is_empty() and tab.stored(:local, "waterworks") == "nonsense"

  raise_net_in(tab, "El Cuchillo")
  expect notices(tab).is_empty() and tab.stored(:local, "waterworks.unread") == "nonsense"
}

test "each notice is dismissed by itself, and medals are untouched" {
  tab = open_on(`{"plans": [["caleta", 1], ["jorobas", 2], ["cuchillo", 3], ["pueblos", 4]]}`)
  medals = `{"bests":[["jorobas",{"ordinary":7000}]]}`
  tab.store(:local, "medals", medals)
  raise_net_in(tab, "Las Jorobas")
  wait(1m)
  expect notices(tab).size == 4
  tab.click(css(".toast:first-child button"))
  wait(1s)
  expect notices(tab).size == 3
  expect tab.count(css(".pips i")) == 1 and tab.stored(:local, "medals") == medals
}

test "saved medals open, and damage to one loses them all, with no notice and no harm to a plan" {
  (best, won) = each(("7000", 3), (`"x"`, 0))
  tab = open_with(example_plan())
  medals = `{"bests":[["cuchillo",{"ordinary":5000}],["jorobas",{"ordinary":` + best + "}]]}"
  tab.store(:local, "medals", medals)
  tab.reload()
  expect tab.count(css(".pips i")) == won and notices(tab).is_empty()
  expect price(tab) == "$2,904"
}

test "two tabs that opened on a damaged save keep each other's changes" {
  (tab, other) = (open_on(one_damaged), open_tab("/"))
  raise_net_in(tab, "El Cuchillo")
  raise_net_in(other, "Dos Pueblos")
  expect nets_shown(tab) == [1, 0, 1, 1] and nets_shown(other) == [1, 0, 1, 1]
  expect tab.stored(:local, "waterworks.unread") == one_damaged
}

test "damage that comes while the page is open loses nothing that the tab or the save has" {
  tab = open_tab("/")
  for name in ["El Cuchillo", "Las Jorobas", "Caleta Sola"] { raise_net_in(tab, name) }
  for village in [Village.caleta, Village.cuchillo] {
    tab.click(village.site().name)
    expect not tab.is_disabled("Undo")
    caleta = (Village.caleta, plan_for(:jorobas))
    changed = if village == :caleta {
      json.fill(`{"plans": [?, ["jorobas", 7]]}`, caleta)
    } else {
      json.fill(`{"plans": [?, ["jorobas", 7], [?, ?]]}`, caleta, village, plan_for(village))
    }

    tab.store(:local, "waterworks", changed)
    expect tab.is_disabled("Undo")
    expect notices(tab) == ["The saved plan for Las Jorobas couldn't be read."]
  }

  raise_net_in(tab, "Dos Pueblos")
  tab.reload()
  expect nets_shown(tab) == [2, 1, 3, 1]
}

test "a page that's open with nothing saved takes in a damaged save, and can undo a change to it" {
  tab = open_tab("/")
  tab.store(:local, "waterworks", one_damaged)
  expect notices(tab) == ["The saved plan for Las Jorobas couldn't be read."]
  raise_net_in(tab, "Caleta Sola")
  expect tab.count(css(".wake")) == 2
  tab.click("Undo")
  expect nets_shown(tab) == [1, 0, 0, 0]
}

test "a damaged save isn't written over if there's no room to keep it" {
  tab = open_on(one_damaged)
  tab.set_storage_full(true)
  raise_net_in(tab, "Las Jorobas")
  expect tab.stored(:local, "waterworks") == one_damaged and nets_shown(tab)[0] == 1
}

// Each village has a different number of nets.
fn plan_for(village: Village) -> Plan {
  nets = List.filled_by(Int(village) + 1, i => (600 + i * 60, 100))
  plan_of(240, nets, [(480, 200, :small)], [(:net(1), :tank(1)), (:tank(1), :tap(0))])
}

// Some of these leave the save as JSON, and some don't.
fn damage(plan: Str, edit rng: random.Rng) -> Text {
  at = rng.below(plan.size)
  match rng.below(7) {
    0 => plan.replace("240", "360")
    1 => plan.replace("small", "huge")
    2 => ["null", "7", "[]", `"plan"`][rng.below(4)]
    3 => plan.replace(`"tanks"`, `"nets"`)
    4 => plan[..at]
    5 => plan[at + 1..]
    else => plan[..at] + ["]", `"`, "\{"][rng.below(3)] + plan[at..]
  }
}

test "whichever plans are damaged, and however, just those are lost and announced" {
  set_time_limit(120s)
  var rng = random.new(each(0..24))
  var entries = List<Text>(), kept = Map<Village, Plan>(), lost = List<Text>()
  for village in Village.all {
    sound = json.encode(plan_for(village))
    text = if rng.chance(0.4) { damage(sound, edit rng) } else { sound }
    entries.push(`["` + village.name + `",` + text + "]")
    if json.try_decode<Plan>(text) is some(plan) {
      kept[village] = plan
    } else {
      lost.push("The saved plan for {village.site().name} couldn't be read.")
    }
  }

  rng.shuffle(edit entries)
  saved = `{"plans":[` + entries.join(",") + "]}"
  tab = open_on(saved)
  var nets = Village.all.map(village => Int(kept.get(village)?.nets.size else 0))
  expect nets_shown(tab) == nets and notices(tab).sorted() == lost.sorted()

  changed = Village.all[rng.below(4)]
  raise_net_in(tab, changed.site().name)
  nets[Int(changed)] += 1
  tab.reload()
  expect nets_shown(tab) == nets and notices(tab).is_empty()
  expect tab.stored(:local, "waterworks.unread") == if lost.is_empty() { none } else { some(saved) }
  for village, plan in kept {
    expect village == changed
      or (tab.stored(:local, "waterworks") else "").contains(json.encode((village, plan)))
  }
}
