import test_tabs { BrowserTab, css, open_tab, wait }
import ../hands { click_at, corners, east_of, place_net_and_tank, point, run_to_the_end }

with test_tabs

fn map_width(tab: BrowserTab) -> F64 { tab.bounding_box(css("#works")).width }

test "a click lands on the same ground when the map is zoomed, and a pan builds nothing" {
  tab = open_tab("/")
  before = map_width(tab)
  tab.click("Zoom in")
  wait(1s)
  expect map_width(tab).is_near(before * 2.0, 2.0)
  click_at(tab, 620, 300)
  expect east_of(tab, "Net 1").is_near(620.0, 2.0)

  left = tab.bounding_box(css("#works")).x
  point(tab, 450, 350)
  tab.pointer_down()
  point(tab, 500, 350)
  tab.pointer_up()
  expect tab.bounding_box(css("#works")).x > left + 20.0 and tab.count(css(".wake")) == 1
}

test "a finger raises a net and drags it, and a pinch builds nothing" {
  tab = open_tab("/")
  tab.resize(390, 800)
  tab.finger_down(css("#works"), 620.0, 200.0)
  tab.finger_up()
  tab.finger_down(css("#works"), 620.0, 200.0)
  tab.finger_move(css("#works"), 700.0, 300.0)
  tab.finger_up()
  expect east_of(tab, "Net 1").is_near(700.0, 4.0)

  before = map_width(tab)
  tab.finger_down(css("#works"), 450.0, 300.0)
  tab.finger_down(css("#works"), 550.0, 300.0, finger: 2)
  tab.finger_move(css("#works"), 650.0, 300.0, finger: 2)
  tab.finger_up(finger: 2)
  tab.finger_up()
  expect map_width(tab) > before * 1.3 and tab.count(css(".wake")) == 1
}

test "the page fits a phone, and no figure in its tables is cut off" {
  tab = open_tab("/")
  tab.resize(each(360, 1280), 800)
  tab.click("Start from an example")
  run_to_the_end(tab)
  expect not tab.overflows_horizontally(css("html"))
  sheet = tab.bounding_box(css(".accounts"))
  last_column = tab.bounding_box(css("#tanks td:last-child"))
  expect last_column.x + last_column.width <= sheet.x + sheet.width
}

test "ending a pipe on a tank that was just placed isn't a double click to zoom" {
  tab = open_tab("/")
  before = map_width(tab)
  place_net_and_tank(tab)
  click_at(tab, 620, 250)
  click_at(tab, 480, 300)
  expect tab.count(css(".pipe")) == 1 and map_width(tab) == before
}

test "the pointer says what a net would catch, and its wake lies downwind" {
  tab = open_tab("/")
  tab.click("El Cuchillo")

  // The summit is above the fog's top, and a new net faces this west wind squarely.
  point(tab, 790, 292, village: :cuchillo)
  expect tab.has_text(css(".readout"), "m up · 500 L in thick fog")
  click_at(tab, 540, 310, village: :cuchillo)
  easts = corners(tab, ".wake path:last-child").map(corner => corner.x)
  expect (easts.min() else 0.0).is_near(540.0, 2.0) and (easts.max() else 0.0).is_near(800.0, 2.0)
}

fn shows_crosshair(tab: BrowserTab) -> Bool {
  (cross, frame) = (tab.bounding_box(css(".crosshair")), tab.bounding_box(css(".viewport")))
  frame.x - 1.0 <= cross.x + cross.width / 2.0 <= frame.x + frame.width + 1.0
    and frame.y - 1.0 <= cross.y + cross.height / 2.0 <= frame.y + frame.height + 1.0
}

test "a zoomed map follows the arrow keys' pointer" {
  tab = open_tab("/")
  tab.click("Zoom in")
  wait(1s)
  tab.focus(css("#works"))
  for _ in 0..25 { tab.press("right") }
  wait(1s)
  expect shows_crosshair(tab)
}

fn expect_view_holds(tab: BrowserTab, scale: F64) {
  wait(500ms)
  (map, frame) = (tab.bounding_box(css("#works")), tab.bounding_box(css(".viewport")))
  expect shows_crosshair(tab) and map.width.is_near(frame.width * scale, 2.0)
  expect map.x <= frame.x + 1.0 and map.x + map.width >= frame.x + frame.width - 1.0
  expect map.y <= frame.y + 1.0 and map.y + map.height >= frame.y + frame.height - 1.0
}

test "wherever the keys go, at any zoom, their pointer shows and the map fills its frame" {
  set_time_limit(120s)
  tab = open_tab("/")
  (across, down) = each(("left", "up"), ("right", "down"))
  for (key, times, button, scale) in [
    (across, 30, "Zoom in", 2.0),
    (down, 26, "Zoom in", 4.0),
    (across, 13, "Zoom out", 2.0),
  ] {
    before = map_width(tab) / tab.bounding_box(css(".viewport")).width
    tab.focus(css("#works"))
    for _ in 0..times { tab.press(key) }
    expect_view_holds(tab, before)
    tab.press_in(button, "enter")
    expect_view_holds(tab, scale)
  }

  tab.click("Las Jorobas")
  expect map_width(tab).is_near(tab.bounding_box(css(".viewport")).width, 2.0)
}
