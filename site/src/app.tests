import test_tabs { css, open_tab }
import ./hands {
  click_at, drag, east_of, open_report, open_with, pipe_names, place_net_and_tank, point, price,
}
import ./rules/geometry { Spot }
import ./rules/guide { example_plan }
import ./rules/plan { Pipe, Plan, most_parts, most_pipes }

with test_tabs

test "each village has its own land and story" {
  tab = open_tab("/")
  shore = tab.attribute(css(".surf"), "d")
  tab.click("El Cuchillo")
  expect tab.has_text(css(".story"), "This ridge is a knife")
  expect tab.attribute(css(".surf"), "d") != shore
}

test "nets and tanks stand where they're clicked, and are still there after a reload" {
  tab = open_tab("/")
  click_at(tab, 620, 250)
  tab.click("Tank")
  click_at(tab, 480, 300)
  tab.reload()
  expect east_of(tab, "Net 1").is_near(620.0, 2.0) and east_of(tab, "Tank 1").is_near(480.0, 2.0)
  tab.click("Las Jorobas")
  expect tab.texts(css(".caption")) == ["Market", "School"]
}

test "a net in the sea is refused, and a second click on a net adds nothing" {
  tab = open_tab("/")
  click_at(tab, 40, 350)
  expect tab.has_text(css(".toast"), "That's in the sea.") and tab.is_disabled("Undo")
  click_at(tab, 620, 250)
  click_at(tab, 620, 250)
  expect tab.count(css(".wake")) == 1
}

test "a drag is one step to undo and redo" {
  tab = open_tab("/")
  click_at(tab, 620, 250)
  point(tab, 620, 250)
  tab.pointer_down()
  point(tab, 650, 300)
  point(tab, 700, 350)
  tab.pointer_up()
  expect east_of(tab, "Net 1").is_near(700.0, 2.0)
  tab.click("Undo")
  expect east_of(tab, "Net 1").is_near(620.0, 2.0)
  tab.click("Redo")
  expect east_of(tab, "Net 1").is_near(700.0, 2.0)
}

test "a net can't be dragged into the sea, and a tap can't be dragged at all" {
  tab = open_tab("/")
  click_at(tab, 620, 250)
  drag(tab, (620, 250), (40, 350))
  drag(tab, (290, 330), (400, 330))
  expect east_of(tab, "Net 1") > 100.0 and east_of(tab, "Plaza") == 290.0
}

test "two tabs share a plan, and neither undoes the other's work" {
  (first, second) = (open_tab("/"), open_tab("/"))
  click_at(first, 620, 250)
  click_at(second, 700, 400)
  expect first.count(css(".wake")) == 2 and first.is_disabled("Undo")
}

test "a pipe is laid by two clicks or by a drag, and runs downhill" {
  tab = open_tab("/")
  place_net_and_tank(tab)
  click_at(tab, 620, 250)
  click_at(tab, 480, 300)
  drag(tab, (290, 330), (480, 300))
  expect pipe_names(tab) == ["Net 1 to Tank 1", "Tank 1 to Plaza"]

  drag(tab, (480, 300), (290, 330))
  expect tab.has_text(css(".toast"), "already joined") and tab.count(css(".pipe")) == 2
}

test "a half laid pipe is dropped by a click on its start, another tool or Undo" {
  tab = open_tab("/")
  place_net_and_tank(tab)
  click_at(tab, 480, 300)
  click_at(tab, 400, 400)
  expect tab.count(css(".half-laid")) == 1
  match each(0..3) {
    0 => click_at(tab, 480, 300)
    1 => tab.click("Select")
    else => tab.click("Undo")
  }

  expect tab.count(css(".half-laid")) == 0 and tab.count(css(".pipe")) == 0
}

test "the pointer says how a half laid pipe would do, and the sea gets no bend" {
  tab = open_with(example_plan())
  tab.click("Pipe")
  click_at(tab, 480, 300)
  point(tab, 290, 330)
  expect tab.texts(css(".readout")) == ["Those two are already joined by a pipe."]
  point(tab, 235, 470)
  expect tab.texts(css(".readout")) == ["Carries 1,111 L · $298"]

  click_at(tab, 40, 350)
  expect tab.has_text(css(".toast"), "That's in the sea.") and tab.count(css(".half-laid")) == 1
  click_at(tab, 235, 470)
  expect tab.texts(css(".inspector h2")) == ["Tank 1 to Quay"] and tab.count(css(".bend")) == 0
  expect price(tab) == "$3,202"
}

test "a pipe over higher ground is flagged until its bend is dragged clear" {
  tab = open_tab("/")
  place_net_and_tank(tab)
  click_at(tab, 480, 300)
  click_at(tab, 640, 420)
  point(tab, 290, 330)
  expect tab.texts(css(".readout")) == ["It crosses ground that's higher than its start"]
  click_at(tab, 290, 330)
  expect tab.count(css(".pipe.blocked")) == 1

  tab.click("Select")
  drag(tab, (640, 420), (390, 360))
  expect tab.count(css(".pipe.blocked")) == 0 and tab.count(css(".bend")) == 1
}

test "dragging the middle of a pipe gives it a bend, and clicking it doesn't" {
  tab = open_tab("/")
  place_net_and_tank(tab)
  drag(tab, (480, 300), (290, 330))
  tab.click("Select")
  click_at(tab, 385, 315)
  expect tab.count(css(".pipe.chosen")) == 1 and tab.count(css(".bend")) == 0
  drag(tab, (385, 315), (385, 400))
  expect tab.count(css(".bend")) == 1
}

test "a reload returns to the same village" {
  tab = open_tab("/")
  tab.click("El Cuchillo")
  tab.reload()
  expect tab.has_text(css(".story"), "This ridge is a knife")
}

test "a saved plan that can't be read gives an empty map that still works" {
  tab = open_tab("/")
  tab.store(:local, "waterworks", each("nonsense", `{"plans": [["caleta", {"tanks": [[1, {}]]}]]}`))
  tab.reload()
  tab.click("Start from an example")
  expect tab.count(css(".pipe")) == 5
}

test "the largest plan runs a season" {
  set_time_limit(120s)
  site = Village.pueblos.site()
  var plan = Plan {}
  for i in 0..most_parts {
    spot = Spot { x: 450 + i % 10 * 50, y: 100 + i / 10 * 80 }
    _ = if i < 28 { plan.add_net(site, spot, 315) } else { plan.add_tank(site, spot, :barrel) }
  }

  ids = plan.places(site).keys()
  for i in 0..most_pipes {
    _ = plan.add_pipe(site, Pipe { from: ids[i % 43], to: ids[(i + 1 + i / 43 * 4) % 43] })
  }

  tab = open_report(plan, village: :pueblos)
  expect tab.count(css(".pipe")) == 60 and tab.count(css(".tap-days rect")) == 180
}

test "clicking about at random breaks nothing" {
  set_time_limit(120s)
  tab = open_with(example_plan())
  tab.run_random_steps(50)
}
