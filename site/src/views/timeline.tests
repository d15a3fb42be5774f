import test_tabs { BrowserTab, css, wait }
import ../hands { click_at, open_report, open_with, run_to_the_end }
import ../rules/guide { example_plan }

with test_tabs

fn days_marked(tab: BrowserTab, tap: Str, mark: Str) -> List<Int> {
  days = List.filled_by(60, day => day + 1)
  days.filter(day => tab.count(css(".tap-days[data-name='{tap}'] .{mark}:nth-child({day})")) == 1)
}

// Each foggy spell leaves 2,050 L in the tank, which is four days of 450 L with 250 L over. On the
// fifth clear day the Quay, which is lower, gets its 150 L, and the Plaza goes short.
test "the timeline marks the days that a small tank can't cover" {
  tab = open_report(example_plan())
  expect days_marked(tab, "Plaza", "dry-storage") == [30, 31, 32, 45, 55, 56]
  expect days_marked(tab, "Quay", "dry-storage") == [31, 32, 56]
  expect tab.count(css(".tap-days .served")) == 120 - 9
}

test "the map and the figures show the day that's chosen" {
  tab = open_report(example_plan())
  tab.type("Day", "29")
  expect tab.has_text(css(".today"), "Caught 0 L, used 450 L, spilled 0 L, in store 250 L")
  expect tab.attribute(css(".store[x='28']"), "height") == "10"
  expect tab.attribute(css(".tank-surface"), "cy") == "-1.8"
  expect tab.count(css(".tap.dry")) == 0 and tab.count(css(".dripping")) == 0
  expect tab.count(css(".flow-marks")) == 2

  tab.type("Day", "30")
  expect tab.count(css(".tap.dry")) == 1 and tab.count(css("[data-name='Plaza'] .tap.dry")) == 1
  tab.type("Day", "31")
  expect tab.count(css(".flow-marks")) == 0 and tab.count(css(".tank-water")) == 0
  tab.type("Day", "33")
  expect tab.count(css(".dripping")) == 3 and tab.count(css(".flow-marks")) == 5
}

test "a season plays five days a second, and stops on its last" {
  tab = open_with(example_plan())
  expect tab.texts(css(".today")) == ["Fog on 35 of 60 nights The longest clear spell is 7 days."]
  tab.click("Run the season")
  wait(2100ms)
  expect tab.value("Day") == "11" and tab.count(css(".store")) == 11
  wait(11s)
  expect tab.value("Day") == "60" and tab.is_visible("Run the season")
}

test "another year or village ends a season, and doesn't show its results" {
  tab = open_with(example_plan())
  tab.click("Run the season")
  tab.click(each("Drought year", "Dos Pueblos"))
  wait(1s)
  expect tab.is_visible("Run the season") and tab.count(css(".store")) == 0
}

test "a change of plan ends a season, whose results fade until it's undone" {
  tab = open_with(example_plan())
  tab.click("Run the season")
  click_at(tab, 480, 300)
  tab.click("Remove")
  wait(1s)
  expect tab.is_visible("Run the season") and tab.count(css(".stale")) == 1
  tab.click("Undo")
  expect tab.count(css(".stale")) == 0
}

test "the air over the map is that of the day that's shown" {
  tab = open_with(example_plan())
  expect tab.count(css(".fog-haze")) == 1 and tab.texts(css(".vane text")) == ["Wind from WSW"]
  run_to_the_end(tab)
  tab.type("Day", "2")
  expect tab.count(css(".fog-thick")) == 1
  tab.type("Day", "8")
  expect tab.count(css(".fog-clear")) == 1
}

// The chart begins 2332321.., and the three nets have filled the tank by the third night.
test "the fog's bars follow the year's chart, and spills are marked on their nights" {
  tab = open_with(example_plan())
  heights =
    List.filled_by(7, i => tab.attribute(css(".fogs rect:nth-child({i + 1})"), "height") else "")
  expect heights.join("") == "2332321" and tab.count(css(".fogs rect")) == 35
  run_to_the_end(tab)
  expect tab.count(css(".spill[x='1.08']")) == 0 and tab.count(css(".spill[x='2.08']")) == 1
  expect tab.count(css(".spill[x='7.08']")) == 0

  tab.click("Drought year")
  expect tab.has_text(css(".today"), "The longest clear spell is 11 days.")
}
