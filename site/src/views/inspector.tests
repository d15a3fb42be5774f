import test_tabs { css, open_tab }
import ../hands { click_at, corners, open_with, pipe_names, point, price }
import ../rules/geometry { Point, Spot }
import ../rules/guide { example_plan }
import ../rules/plan { Pipe }
import ../rules/samples { blocked_net_plan, plan_of, simple_plan }
import ../rules/sites { Village }
import ../rules/works { Works }

with test_tabs

test "a net's catch follows its facing, and the next net faces the same way" {
  tab = open_tab("/")
  click_at(tab, 620, 250)

  // The net is above the fog's top, and 30° off the wind, so it gets 500 L × cos 30°.
  expect tab.texts(css(".shares dd")) == ["100%", "100%", "87%", "100%"]
  expect tab.texts(css(".catch strong")) == ["433 L"]
  tab.click("Turn left")
  tab.click("Turn left")
  expect tab.texts(css(".catch strong")) == ["500 L"]

  // This one is 100 m upwind, so it takes 70% × (1 − 100/260) from the first.
  click_at(tab, 533, 300)
  expect tab.has_text(css(".turning"), "Faces WSW, 240°")
  click_at(tab, 620, 250)
  expect tab.texts(css(".shares dd")) == ["100%", "100%", "100%", "57%"]
}

test "a bigger tank lasts longer and costs more, and the budget says when it's passed" {
  tab = open_tab("/")
  tab.click("Tank")
  click_at(tab, 480, 300)
  expect price(tab) == "$550"
  expect tab.texts(css(".lasting strong, .left")) == ["$5,450 left", "5.6 days"]
  tab.click("20,000 L")
  click_at(tab, 480, 400)
  click_at(tab, 480, 500)
  expect price(tab) == "$7,800"
  expect tab.texts(css(".lasting strong, .left")) == ["$1,800 over", "44.4 days"]
}

test "valves open a pipe that's locked by air, and a wide one carries four times as much" {
  tab = open_with(simple_plan((860, 250), (810, 280), 285), village: :jorobas)
  tab.click("Select")
  click_at(tab, 522, 255, village: :jorobas)
  expect tab.texts(css(".sum")) == ["233 m fall − 6 m friction − 227 m air = 0 m"]
  expect tab.count(css(".side-view .air")) == 2 and tab.count(css(".pipe.blocked .bubble")) == 2

  // 2,000 L × √(227 / 577) is 1,254 L.
  tab.click("Air valves")
  expect tab.texts(css(".detail, .carrying strong")) == ["577 m long · $817", "1,254 L"]
  expect tab.count(css(".air")) == 0 and tab.count(css(".pipe .valve")) == 2
  tab.click("Wide pipe")
  expect tab.texts(css(".detail, .carrying strong")) == ["577 m long · $1,394", "5,017 L"]
}

test "a pipe that's choked by air says so, before it's laid and after" {
  tab = open_with(plan_of(285, [], [(827, 296, :small)], []), village: :jorobas)
  tab.click("Pipe")
  click_at(tab, 827, 296, village: :jorobas)
  point(tab, 235, 230, village: :jorobas)
  expect tab.texts(css(".readout")) == ["It is choked by air, and carries only 409 L"]
  click_at(tab, 235, 230, village: :jorobas)
  expect tab.texts(css(".detail, .sum, .carrying")) == [
    "596 m long · $596",
    "258 m fall − 6 m friction − 227 m air = 25 m",
    "It is choked by air, and carries only 409 L. Fit air valves, or bend it round the humps.",
  ]
}

test "a pipe's length is measured on the map, so a steep one is shorter than its fall" {
  tab = open_with(example_plan())
  click_at(tab, 480, 300)
  tab.click("Net 1 to Tank 1")
  expect tab.texts(css(".detail, .sum, .carrying")) == [
    "149 m long · $149",
    "188 m fall − 2 m friction − 0 m air = 186 m",
    "Carries up to 2,234 L in a night, or in a day.",
  ]
}

test "a pipe between two taps that crosses high ground isn't told to start higher" {
  tab = open_tab("/")
  tab.click("El Cuchillo")
  tab.click("Pipe")
  click_at(tab, 410, 555, village: :cuchillo)
  click_at(tab, 270, 130, village: :cuchillo)
  expect tab.texts(css(".inspector .fault")) == [
    "It crosses ground that's higher than its start. Bend it round the high ground, or give each tap its own pipe from a tank.",
  ]
}

test "removing a tank removes its pipes, and Undo brings them all back" {
  tab = open_with(simple_plan((620, 250), (480, 300), 240))
  click_at(tab, 480, 300)
  tab.click("Remove")
  expect tab.count(css(".pipe")) == 0 and price(tab) == "$500"
  tab.click("Undo")
  expect tab.count(css(".pipe")) == 2 and price(tab) == "$1,391"
  click_at(tab, 290, 330)
  expect tab.has_text(css(".inspector"), "People draw 300 L a day") and not tab.is_visible("Remove")
}

test "undoing a net closes its inspector" {
  tab = open_tab("/")
  click_at(tab, 620, 250)
  expect tab.count(css(".inspector")) == 1
  tab.click("Undo")
  expect tab.count(css(".inspector")) == 0
}

test "a pipe is drawn from its upper end, on the map and from the side" {
  tab = open_with(simple_plan((620, 250), (480, 300), 240))
  tab.click("Select")
  click_at(tab, 385, 315)
  on_map = corners(tab, ".pipe.chosen .bore")
  expect on_map[0].x == 480.0 and on_map[on_map.size - 1].x == 290.0

  from_side = corners(tab, ".side-view .bore")
  expect from_side[0] == Point { x: 9.0, y: 22.0 }
  expect from_side[from_side.size - 1] == Point { x: 301.0, y: 88.0 }
}

test "no part of a blocked pipe is drawn over the side view's label" {
  tab = open_with(blocked_net_plan())
  click_at(tab, 480, 300)
  tab.click("Net 1 to Tank 1")
  expect tab.texts(css(".side-view .blocked ~ .limit-label")) == ["Water can't rise above this"]
  expect tab.count(css(".side-view .limit-label ~ :not(.height)")) == 0
}

test "a bent pipe costs more until it's straightened" {
  var plan = simple_plan((620, 250), (480, 300), 240)
  plan.pipes[2].bends = [Spot { x: 290, y: 300 }]
  tab = open_with(plan)
  tab.click("Select")
  click_at(tab, 385, 300)
  expect tab.texts(css(".detail")) == ["220 m long · $220"]
  tab.click("Straighten")
  expect tab.texts(css(".detail")) == ["192 m long · $192"]
}

// The first leg is 4 m of the pipe's 220, and the side view is 292 wide.
test "a short leg is drawn to scale from the side" {
  var plan = simple_plan((620, 250), (480, 300), 240)
  plan.pipes[2].bends = [Spot { x: 476, y: 300 }, Spot { x: 290, y: 300 }]
  tab = open_with(plan)
  tab.click("Select")
  click_at(tab, 385, 300)
  expect corners(tab, ".side-view .bore")[1].x == 14.3
}

// The parts are 40 m apart, so a click anywhere on this pipe chooses one of them.
test "a pipe between two neighbors can be chosen and removed" {
  tab = open_with(simple_plan((620, 250), (585, 270), 240))
  tab.click("Select")
  click_at(tab, 600, 261)
  expect tab.texts(css(".inspector h2")) == ["Tank 1"] and tab.is_visible("Net 1 to Tank 1")
  tab.click("Net 1 to Tank 1")
  tab.click("Remove")
  expect pipe_names(tab) == ["Tank 1 to Plaza"] and tab.count(css(".wake")) == 1
}

// The parts stand in a tight row, each piped to the others, so the pipes hide each other too.
test "every pipe can be chosen by way of either of its ends, however it's hidden" {
  set_time_limit(120s)
  var plan = simple_plan((620, 250), (500, 250), 240)
  plan.nets[2] = Mesh { spot: Spot { x: 580, y: 250 }, facing: 240 }
  plan.nets[3] = Mesh { spot: Spot { x: 540, y: 250 }, facing: 240 }
  site = Village.caleta.site()
  ids = plan.places(site).keys()
  for from in ids {
    for to in ids {
      _ = plan.add_pipe(site, Pipe { from, to }) catch _ { continue }
    }
  }

  (works, tab) = (Works(site, plan), open_with(plan))
  expect works.lines.size == 15
  tab.click("Select")
  for line in works.lines {
    for end in [line.spots[0], line.spots[1]] {
      click_at(tab, end.x, end.y)
      expect tab.count(css(".joined button")) == 5
      tab.click(line.name)
      expect tab.texts(css(".inspector h2")) == [line.name]
    }
  }
}
