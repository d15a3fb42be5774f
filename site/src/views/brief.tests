import test_tabs { css, open_tab, wait }
import ../hands { open_report, open_with, price, run_to_the_end }
import ../rules/geometry { Spot }
import ../rules/harvest { Mesh }
import ../rules/plan { Pipe, TankSize }

with test_tabs

fn example_with(size: TankSize) -> Plan {
  var plan = example_plan()
  plan.tanks[1].size = size
  plan
}

test "the example ticks every step, and clearing it can be undone" {
  tab = open_tab("/")
  expect tab.texts(css(".story strong")) == ["450 L a day"] and tab.count(css(".done")) == 0
  tab.click("Start from an example")
  expect tab.count(css(".done")) == 5 and price(tab) == "$2,904"
  tab.click("Clear the plan")
  expect price(tab) == "$0"
  tab.click("Undo")
  expect price(tab) == "$2,904"
}

test "medals are won at the season's end, and kept through a reload and a worse season" {
  tab = open_with(example_with(:medium))
  tab.click("Run the season")
  wait(1s)
  expect tab.count(css(".won")) == 0
  tab.click("Skip to the end")
  expect tab.texts(css(".awards li")) == ["Running water", "Thrifty"]

  tab.click("Now plan for the drought")
  run_to_the_end(tab)
  expect tab.has_text(css(".report h2"), "Taps ran dry")
  tab.reload()
  expect tab.texts(css(".won strong")) == ["Running water", "Thrifty"]
  expect tab.texts(css(".best")) == ["won for $3,254", "won for $3,254"]
}

test "a season with a dry tap wins nothing" {
  tab = open_report(example_plan())
  expect tab.count(css(".won, .pips i, .awards")) == 0
}

test "leaving during a season gives its medals to the village that earned them" {
  tab = open_with(example_with(:large))
  tab.click("Run the season")
  tab.click("Las Jorobas")
  wait(1s)
  expect tab.count(css(".won")) == 0
  tab.click("Caleta Sola")
  expect tab.texts(css(".won strong")) == ["Running water"] and tab.count(css(".pips i")) == 1
}

test "getting through the drought leads on to the next village" {
  var plan = example_with(:large)
  plan.nets[4] = Mesh { spot: Spot { x: 690, y: 410 }, facing: 240 }
  plan.pipes[6] = Pipe { from: :net(4), to: :tank(1) }
  tab = open_with(plan)
  tab.click("Drought year")
  run_to_the_end(tab)
  expect tab.texts(css(".awards li")) == ["Drought-proof"]
  tab.click("On to Las Jorobas")
  expect tab.texts(css(".timeline [aria-pressed=true], .story strong"))
    == ["Ordinary year", "650 L a day"]
}
