import test_tabs { BrowserTab, becomes_true, css, open_tab, wait }
import ../hands { click_at, open_report, open_with, pipe_names, point, price, run_to_the_end }
import ../rules/samples {
  air_locked_plan, askew_plan, cascade_plan, chained_taps_plan, idle_tank_plan, lavish_plan,
  unpiped_tank_plan,
}

with test_tabs

const no_offers = "No single change that was tried helps within the budget. Adding or moving nets and tanks, and bending pipes, weren't tried."

const askew_offers: List<Text> = [
  "Turn Net 1 to 240°. Costs nothing. The village would go without 1,994 L.",
  "Turn Net 3 to 240°. Costs nothing. The village would go without 1,997 L.",
  "Make Tank 1 hold 5,000 L. Costs $350. The village would go without 2,280 L.",
  "Make all three changes. Costs $350. No tap would run dry.",
]

fn compare(tab: BrowserTab) {
  tab.click("Compare changes")
  expect becomes_true(60s, () => not tab.is_visible("Stop"))
}

fn offers(tab: BrowserTab) -> List<Text> { tab.texts(css(".offers p")) }
fn apply(tab: BrowserTab, place: Int) { tab.click(css(".offers li:nth-child({place}) button")) }

test "an offer is applied as one saved step, and wins nothing until the season is run" {
  set_time_limit(120s)
  tab = open_tab("/")
  tab.click("Start from an example")
  run_to_the_end(tab)
  compare(tab)
  expect offers(tab) == ["Make Tank 1 hold 5,000 L. Costs $350. No tap would run dry."]
  expect not tab.is_visible(no_offers)

  tab.click("Apply")
  expect price(tab) == "$3,254" and tab.texts(css(".inspector h2")) == ["Tank 1"]
  expect offers(tab).is_empty() and tab.count(css(".won")) == 0
  expect tab.count(css(".outdated")) == 1 and price(open_tab("/")) == "$3,254"
  tab.click("Undo")
  expect price(tab) == "$2,904" and offers(tab).is_empty()

  tab.click("Redo")
  run_to_the_end(tab)
  expect tab.texts(css(".won strong")) == ["Running water", "Thrifty"]
  compare(tab)
  expect tab.is_visible(no_offers) and offers(tab).is_empty()
}

test "README.md's example runs as it's shown" {
  set_time_limit(120s)
  tab = open_tab("/")
  tab.click("Start from an example")
  expect price(tab) == "$2,904"
  run_to_the_end(tab)
  expect tab.texts(css(".report h2, .ledger strong, .spilled dd, .findings :is(h3, .when)")) == [
    "Taps ran dry on 6 days",
    "38,504 L",
    "11,429 L",
    "Plaza: Storage",
    "1,500 L short on days 30–32, 45, 55–56",
    "Quay: Storage",
    "450 L short on days 31–32, 56",
  ]

  compare(tab)
  expect offers(tab) == ["Make Tank 1 hold 5,000 L. Costs $350. No tap would run dry."]
  tab.click("Apply")
  expect price(tab) == "$3,254"
  run_to_the_end(tab)
  expect tab.texts(css(".report h2, .awards li"))
    == ["Every tap ran, every day", "Running water", "Thrifty"]

  tab.click("Now plan for the drought")
  run_to_the_end(tab)
  expect tab.texts(css(".report h2, .won strong"))
    == ["Taps ran dry on 5 days", "Running water", "Thrifty"]
}

test "only a finished, up-to-date report can compare, even if there's nothing to try" {
  tab = open_tab("/")
  expect not tab.is_visible("Compare changes")
  tab.click("Run the season")
  expect not tab.is_visible("Compare changes")
  tab.click("Skip to the end")
  compare(tab)
  expect tab.is_visible(no_offers)
  tab.click("Start from an example")
  expect not tab.is_visible("Compare changes") and not tab.is_visible(no_offers)
}

test "each offer gives the price and the missing liters that it stated" {
  set_time_limit(120s)
  tab = open_report(askew_plan())
  compare(tab)
  expect offers(tab) == askew_offers
  (place, selected, dollars, liters) = each(
    (1, "Net 1", "$2,904", "1,994"),
    (2, "Net 3", "$2,904", "1,997"),
    (3, "Tank 1", "$3,254", "2,280"),
  )
  apply(tab, place)
  expect price(tab) == dollars and tab.texts(css(".inspector h2")) == [selected]
  run_to_the_end(tab)
  expect tab.texts(css(".missing")) == ["The village went without {liters} L."]
}

test "a pipe that's laid is selected, and a removal selects nothing" {
  tab = open_report(unpiped_tank_plan())
  compare(tab)
  apply(tab, 2)
  expect price(tab) == "$4,611" and tab.texts(css(".inspector h2")) == ["Tank 1 to Tank 2"]

  tab.click("Undo")
  compare(tab)
  tab.click("Show Quay on day 1")
  apply(tab, 1)
  expect price(tab) == "$4,263" and tab.count(css(".inspector")) == 0
  expect pipe_names(tab).size == 5 and not pipe_names(tab).has("Net 2 to Tank 1")
}

test "the offers are taken together as one saved step, which selects nothing and wins nothing" {
  set_time_limit(120s)
  tab = open_report(askew_plan())
  compare(tab)
  click_at(tab, 480, 300)
  expect tab.texts(css(".inspector h2")) == ["Tank 1"] and offers(tab) == askew_offers
  saved = tab.stored(:local, "waterworks")

  apply(tab, 4)
  expect price(tab) == "$3,254" and tab.count(css(".inspector")) == 0
  expect offers(tab).is_empty() and tab.count(css(".won")) == 0
  expect tab.count(css(".outdated")) == 1 and price(open_tab("/")) == "$3,254"
  tab.click("Undo")
  expect price(tab) == "$2,904" and tab.is_disabled("Undo") and offers(tab).is_empty()
  expect tab.stored(:local, "waterworks") == saved

  tab.click("Redo")
  run_to_the_end(tab)
  expect tab.texts(css(".won strong")) == ["Running water", "Thrifty"]
}

test "both changes give the price and the missing liters that were stated" {
  tab = open_report(air_locked_plan(), village: :jorobas)
  compare(tab)
  expect offers(tab)[2..] == ["Make both changes. Costs $480. The village would go without 872 L."]
  apply(tab, 3)
  run_to_the_end(tab)
  expect price(tab) == "$5,021"
  expect tab.texts(css(".missing")) == ["The village went without 872 L."]
}

test "a tank that one offer removes and another resizes is gone when they're taken together" {
  tab = open_report(idle_tank_plan())
  compare(tab)
  expect offers(tab)[3]
    == "Make all three changes. Saves $2,268. No tap would run dry. The plan would no longer last the drought year."
  names = ["Tank 1", "Tank 2", "Net 3", "Net 4"]
  apply(tab, 4)
  expect price(tab) == "$3,854"
  expect names.filter(name => tab.count(css(".part[data-name='{name}']")) > 0)
    == ["Tank 1", "Net 3"]
}

test "nothing follows offers that together would leave a tap dry" {
  tab = open_report(lavish_plan())
  compare(tab)
  expect tab.texts(css(".offers strong")) == ["Remove Net 4.", "Remove Net 2.", "Remove Net 3."]
}

test "a figure and its L stay on one line, at any width" {
  set_time_limit(120s)
  tab = open_report(chained_taps_plan(), village: :pueblos)
  compare(tab)
  expect offers(tab)[2]
    == "Lay a pipe from Tank 1 to Orchard. Costs $375. The village would go without 12,589 L. Port would be 240 L worse off."
  expect tab.texts(css(".offers .liters"))
    == ["10,000 L.", "9,320 L.", "12,589 L.", "240 L", "12,589 L.", "240 L", "9,248 L."]

  line = tab.bounding_box(css(".offers li:last-child strong")).height
  for width in [1280] + List.filled_by(12, i => 320 + 10 * i) {
    tab.resize(width, 800)
    expect tab.bounding_boxes(css(".offers .liters")).all(box => box.height < 1.5 * line)
  }
}

// Each saving that's tried would be a new best price, and the drought would be a new medal.
test "comparing leaves the plan, the steps and the medals alone, and goes by the report's year" {
  set_time_limit(120s)
  tab = open_with(lavish_plan())
  tab.click("Clear the plan")
  tab.click("Undo")
  run_to_the_end(tab)
  saved = ["waterworks", "medals"].map(key => tab.stored(:local, key))
  compare(tab)
  expect offers(tab)[0]
    == "Remove Net 4. Saves $768. No tap would run dry. The plan would no longer last the drought year."
  expect ["waterworks", "medals"].map(key => tab.stored(:local, key)) == saved
  expect tab.is_disabled("Undo") and tab.is_enabled("Redo")
  apply(tab, 1)
  expect tab.texts(css(".best")) == ["won for $4,814"]

  tab.click("Undo")
  tab.click("Drought year")
  run_to_the_end(tab)
  compare(tab)
  expect offers(tab) == ["Narrow the pipe from Tank 1 to Plaza. Saves $192. No tap would run dry."]
}

// There are 4 sizes, 2 turns, 5 bores, 1 new pipe, 4 parts and 5 pipes to try.
test "progress is shown, the page answers meanwhile, and Stop ends it" {
  tab = open_report(askew_plan())
  tab.click("Compare changes")
  expect becomes_true(1s, () => tab.texts(css(".comparing label")) == ["Tried 6 of 21 changes"])
  expect tab.attribute(css("progress"), "max") == "21"
  tab.click("Pipe")
  expect tab.texts(css(".toolbar [aria-pressed=true]")) == ["Pipe"]
  tab.click("Stop")
  wait(5s)
  expect tab.texts(css(".comparison")) == ["Compare changes"]
  compare(tab)
  expect offers(tab) == askew_offers
}

test "a season, or a change of plan, village or year, ends a comparison for good" {
  set_time_limit(120s)
  (tab, other) = (open_report(askew_plan()), open_tab("/"))
  if each(true, false) { compare(tab) } else { tab.click("Compare changes") }
  (actor, away, back) = each(
    (tab, "Run the season", "Skip to the end"),
    (tab, "Clear the plan", "Undo"),
    (tab, "Las Jorobas", "Caleta Sola"),
    (tab, "Drought year", "Ordinary year"),
    (other, "Clear the plan", "Undo"),
  )
  if actor == other { tab.hide() }
  actor.click(away)
  actor.click(back)
  tab.show()
  wait(5s)
  expect tab.texts(css(".comparison")) == ["Compare changes"]
}

test "a drag clears the offers, even if it's canceled" {
  tab = open_report(askew_plan())
  compare(tab)
  point(tab, 480, 300)
  tab.pointer_down()
  expect offers(tab) == askew_offers
  point(tab, 450, 300)
  tab.press("escape")
  expect tab.texts(css(".comparison")) == ["Compare changes"]
}

test "offers outlast what leaves the plan as it is" {
  (tab, other) = (open_report(askew_plan()), open_tab("/"))
  compare(tab)
  tab.type("Day", "3")
  tab.click(css(".findings li:first-child button"))
  tab.click("Ordinary year")
  tab.click("Caleta Sola")
  run_to_the_end(other)
  other.click("Las Jorobas")
  other.press("n")
  other.press_in(css("#works"), "enter")
  expect other.count(css(".wake")) == 1 and offers(tab) == askew_offers
}

test "when another tab removes a net, the offers go, and so does the button until the next season" {
  (tab, other) = (open_report(askew_plan()), open_tab("/"))
  compare(tab)
  click_at(other, 620, 250)
  other.click("Remove")
  expect offers(tab).is_empty() and not tab.is_visible("Compare changes")
  run_to_the_end(tab)
  expect tab.is_visible("Compare changes")
}

test "an offer that's applied in the middle of a drag doesn't erase another tab's change" {
  (tab, other) = (open_report(askew_plan()), open_tab("/"))
  compare(tab)

  // Plaza can't be moved, so the report stays up to date.
  point(tab, 290, 330)
  tab.pointer_down()
  point(tab, 350, 330)
  other.click("Clear the plan")
  tab.press_in(css(".offers li:first-child button"), "enter")
  expect price(tab) == "$0" and price(other) == "$0"
}

test "the largest plan's comparison shows its progress, and can be stopped" {
  set_time_limit(120s)
  tab = open_report(cascade_plan(), village: :pueblos)
  tab.click("Compare changes")
  expect becomes_true(1s, () => tab.has_text(css(".comparing"), "Tried 20 of"))
  tab.click("Stop")
  expect tab.count(css(".pipe")) == 59 and tab.texts(css(".comparison")) == ["Compare changes"]
}
