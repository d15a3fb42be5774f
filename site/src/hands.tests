// What a player's hands do, for the page's tests.
import json
import test_tabs { BrowserTab, css, open_tab }
import ./drawing/projection { on_ground }
import ./rules/geometry { Point, Spot }
import ./rules/plan { Plan }
import ./rules/sites { Village }

// Points at the ground that's x meters east and y meters south.
pub fn point(tab: BrowserTab, x: Int, y: Int, village: Village = :caleta) {
  place = on_ground(village.site().terrain, Spot { x, y }.point())
  tab.point_at(css("#works"), place.x, place.y)
}

pub fn click_at(tab: BrowserTab, x: Int, y: Int, village: Village = :caleta) {
  point(tab, x, y, village)
  tab.pointer_down()
  tab.pointer_up()
}

pub fn drag(tab: BrowserTab, from: (Int, Int), to: (Int, Int)) {
  point(tab, from.0, from.1)
  tab.pointer_down()
  point(tab, to.0, to.1)
  tab.pointer_up()
}

// Where in the picture a part stands.
pub fn drawn_at(tab: BrowserTab, name: Str) -> Point {
  transform =
    tab.attribute(css(".part[data-name='{name}']"), "transform") else panic("no such part")
  point_in(transform.replace("translate(", "").replace(")", ""))
}

// How far east a part is drawn.
pub fn east_of(tab: BrowserTab, name: Str) -> F64 { drawn_at(tab, name).x }

fn point_in(pair: Str) -> Point {
  numbers = pair.split(' ').list().map(word => word.to_float() else panic("{pair} isn't a point"))
  Point { x: numbers[0], y: numbers[1] }
}

pub fn pipe_names(tab: BrowserTab) -> List<Text> {
  List.filled_by(tab.count(css(".pipe")), i => {
    tab.attribute(css(".pipe:nth-of-type({i + 1})"), "data-name") else panic("a pipe has a name")
  })
}

// Stands a net and a tank above Caleta Sola, and takes up the pipe tool.
pub fn place_net_and_tank(tab: BrowserTab) {
  tab.click("Net")
  click_at(tab, 620, 250)
  tab.click("Tank")
  click_at(tab, 480, 300)
  tab.click("Pipe")
}

// Opens the page with a plan that was saved earlier.
pub fn open_with(plan: Plan, village: Village = :caleta) -> BrowserTab {
  tab = open_tab("/")
  tab.store(:local, "waterworks", json.fill(`{"plans": [[?, ?]]}`, village, plan))
  tab.click(village.site().name)
  tab
}

pub fn run_to_the_end(tab: BrowserTab) {
  tab.click("Run the season")
  tab.click("Skip to the end")
}

// Opens the page with a plan that was saved earlier, and runs its season.
pub fn open_report(plan: Plan, village: Village = :caleta) -> BrowserTab {
  tab = open_with(plan, village)
  run_to_the_end(tab)
  tab
}

// What the page says that the plan costs.
pub fn price(tab: BrowserTab) -> Text {
  [shown] = tab.texts(css(".spent strong")) else panic("the page shows one price")
  shown
}

// The corners of a path that's made of straight lines.
pub fn corners(tab: BrowserTab, selector: Str) -> List<Point> {
  path = tab.attribute(css(selector), "d") else panic("{selector} isn't a path")
  path.replace("M", "").replace("Z", "").split('L').list().map(pair => point_in(pair))
}
