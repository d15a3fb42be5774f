import test_tabs { BrowserTab, css }
import ../hands { open_with, run_to_the_end }
import ../rules/geometry { Spot }
import ../rules/guide { example_plan }
import ../rules/harvest { Mesh }
import ../rules/plan { Pipe, Plan, Tank, most_parts }

with test_tabs

// Nothing in the tables is cut off, or has to be scrolled to. A heading's button is meant to reach
// a little past its cell, so there it's the words and the arrow that have to be inside.
fn expect_whole(tab: BrowserTab) {
  expect not tab.overflows_horizontally(css(".accounts :is(th *, td, td *)"))
  expect not tab.overflows_horizontally(css("html, .accounts, #nets, #tanks"))
  for heading in [1, 2, 3, 4].flat_map(n => [
    "#nets th:nth-child({n})",
    "#tanks th:nth-child({n})",
  ]) {
    cell = tab.bounding_box(css(heading))
    for box in tab.bounding_boxes(css("{heading} button > *")) {
      expect cell.x - 0.5 <= box.x and box.x + box.width <= cell.x + cell.width + 0.5
    }
  }
}

test "the example's tables have whole headings, on a phone and on a wide screen" {
  tab = open_with(example_plan())
  tab.resize(each(390, 1366), 800)
  run_to_the_end(tab)
  expect tab.texts(css(".report h2")) == ["Taps ran dry on 6 days"]
  expect tab.texts(css(".ledger :is(strong, dd)"))
    == ["38,504 L", "25,050 L", "2,025 L", "11,429 L"]
  expect tab.texts(css("#nets th")) == ["Net", "Caught", "Robbed", "Spilled"]
  expect tab.texts(css("#tanks th")) == ["Tank", "Holds", "Fullest", "Empty"]
  expect_whole(tab)
}

// The most parts that a plan can have. The nets rob each other, and four of them fill one cistern.
fn long_tables_plan() -> Plan {
  var plan = Plan {}
  for i in 0..28 {
    plan.nets[i + 1] = Mesh { spot: Spot { x: 600 + i % 4 * 40, y: 150 + i / 4 * 40 }, facing: 240 }
  }

  for i in 0..most_parts - 28 {
    plan.tanks[i + 1] = Tank { spot: Spot { x: 450, y: 100 + i * 40 }, size: :cistern }
  }

  for number in [5, 9, 13, 17] {
    plan.pipes[number] = Pipe { from: :net(number), to: :tank(5) }
  }

  plan
}

test "the longest names and figures are whole, however the tables are sorted" {
  set_time_limit(120s)
  tab = open_with(long_tables_plan())
  tab.resize(each(390, 1366), 800)
  run_to_the_end(tab)
  cells = tab.texts(css("#tanks td"))
  expect cells[16..20] == ["Tank 5", "20,000 L", "20,000 L", "0 days"]
  expect cells[44..] == ["Tank 12", "20,000 L", "0 L", "60 days"]
  for column in 2..=4 {
    expect tab.texts(css("#nets td:nth-child({column})")).any(text => text.size == "10,000 L".size)
  }

  expect_whole(tab)
  for heading in tab.texts(css(".accounts th")) {
    tab.click(css(".accounts th button", text: heading))
    expect_whole(tab)
  }
}
