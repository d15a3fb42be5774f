import random
import test_tabs { BrowserTab, css, open_tab, role }
import ../hands { click_at, drawn_at, east_of, open_with, pipe_names, point, price }
import ../drawing/projection { on_ground }
import ../rules/geometry { Spot }
import ../rules/guide { example_plan }
import ../rules/sites { Village }

with test_tabs

fn press_each(tab: BrowserTab, keys: Str) {
  for key in keys.split(' ') { tab.press(key) }
}

test "a net can be raised, piped, turned, moved and removed with the keys alone" {
  tab = open_tab("/")
  tab.focus(css("#works"))
  press_each(
    tab,
    "enter t left left left left left enter p enter right right right right right enter",
  )
  expect pipe_names(tab) == ["Net 1 to Tank 1"]

  press_each(tab, "s enter q shift+right")
  expect tab.has_text(css(".turning"), "255°") and east_of(tab, "Net 1") == 512.0
  tab.press(each("delete", "backspace"))
  expect price(tab) == "$550"
  tab.press("ctrl+z")
  expect pipe_names(tab) == ["Net 1 to Tank 1"]
}

test "Escape in the middle of a drag puts the part back" {
  tab = open_with(example_plan())
  point(tab, 480, 300)
  tab.pointer_down()
  point(tab, 400, 200)
  expect east_of(tab, "Tank 1") < 410.0
  tab.press("escape")
  point(tab, 380, 200)
  tab.pointer_up()
  expect east_of(tab, "Tank 1") == 480.0 and tab.is_disabled("Undo")
}

test "turning a net in the middle of its drag saves the drag so far" {
  tab = open_with(example_plan())
  point(tab, 620, 250)
  tab.pointer_down()
  point(tab, 700, 250)
  tab.press("e")
  point(tab, 760, 250)
  tab.press("escape")
  tab.pointer_up()
  expect east_of(tab, "Net 1").is_near(700.0, 2.0) and tab.has_text(css(".turning"), "255°")
  tab.click("Undo")
  expect east_of(tab, "Net 1") == 620.0
}

test "removing a part in the middle of its drag ends the drag" {
  tab = open_with(example_plan())
  point(tab, 480, 300)
  tab.pointer_down()
  point(tab, 400, 200)
  tab.press("delete")
  point(tab, 380, 200)
  tab.pointer_up()
  expect pipe_names(tab) == ["Plaza to Quay"] and tab.count(css(".wake")) == 3
}

test "Escape drops a half laid pipe" {
  tab = open_with(example_plan())
  tab.press("p")
  click_at(tab, 480, 300)
  expect tab.count(css(".half-laid")) == 1
  tab.press("escape")
  expect tab.count(css(".half-laid")) == 0
}

// In the example, with Tank 1 selected, starts a pipe at Net 2 and gives it these bends.
fn half_lay_pipe(bends: [(Int, Int)]) -> BrowserTab {
  tab = open_with(example_plan())
  click_at(tab, 480, 300)
  tab.click("Pipe")
  click_at(tab, 680, 340)
  for (x, y) in bends { click_at(tab, x, y) }
  tab
}

test "Backspace takes back a half laid pipe's last bend" {
  tab = half_lay_pipe([(560, 420), (450, 480)])
  tab.press(each("backspace", "delete"))
  click_at(tab, 290, 330)
  expect tab.count(css(".pipe")) == 6 and price(tab) == "$3,333"
  expect tab.has_text(css(".inspector h2"), "Net 2 to Plaza")
  expect tab.stored(:local, "waterworks") is some(saved)
    and saved.contains(`"bends":[{"x":560,"y":420}]`)
}

test "Backspace drops a half laid pipe that has no bends, and only then removes the selection" {
  tab = half_lay_pipe([(560, 420), (450, 480)])
  press_each(tab, "backspace backspace backspace")
  expect tab.count(css(".half-laid")) == 0 and price(tab) == "$2,904"
  tab.press("backspace")
  expect price(tab) == "$1,650"
}

test "whatever is selected, taking a pipe back changes neither that nor the plan" {
  set_time_limit(120s)
  tab = open_with(example_plan())
  tab.click("Select")

  // These are a net, a tank, a tap and the middle of a pipe.
  (x, y) = each((620, 250), (480, 300), (290, 330), (385, 315))
  click_at(tab, x, y)
  (saved, selected) = (tab.stored(:local, "waterworks"), tab.texts(css(".inspector h2")))
  expect selected.size == 1
  tab.click("Pipe")

  // `corners` counts the pipe's start and its bends.
  var rng = random.new(x), corners = 0
  for _ in 0..16 {
    key = ["backspace", "delete"][rng.below(2)]
    match if corners == 0 { 0 } else { rng.between(1, 6) } {
      0 => {
        click_at(tab, 680, 340)
        corners = 1
      }
      1 | 2 => {
        click_at(tab, 400 + corners * 20, 500)
        corners += 1
      }
      3 => {
        tab.key_down(key)
        for _ in 0..corners + 2 { tab.key_repeat(key) }
        tab.key_up(key)
        corners = 0
      }
      4 => {
        point(tab, 400, 560)
        tab.pointer_down()
        for _ in 0..corners { tab.press(key) }
        tab.pointer_up()
        corners = 0
      }
      else => {
        tab.press(key)
        corners -= 1
      }
    }

    expect tab.count(css(".half-laid")) == min(corners, 1)
    expect tab.stored(:local, "waterworks") == saved and tab.texts(css(".inspector h2")) == selected
  }
}

test "the Remove button removes the selection, even while a pipe is half laid" {
  tab = half_lay_pipe([(560, 420)])
  tab.click("Remove")
  expect tab.count(css(".half-laid")) == 0 and price(tab) == "$1,650"
}

test "the help opens and closes, and the shortcuts rest while it's open" {
  tab = open_tab("/")
  tab.click("How it works")
  expect tab.has_text(role(:dialog), "Fog begins at the dotted line, 120 m up")
  expect tab.has_text(role(:dialog), "The nearest tank is the one with the fewest meters of pipe")
  expect tab.has_text(role(:dialog), "Compare changes tries one change at a time")
  expect tab.has_text(role(:dialog), "Apply makes just that change")
  expect tab.has_text(role(:dialog), "After two or three offers comes one that makes them all")
  expect tab.has_text(
    role(:dialog),
    "Backspace or Delete takes back its last bend, or drops the pipe",
  )
  tab.press("t")
  tab.press("escape")
  expect tab.count(css("dialog")) == 0 and tab.texts(css(".toolbar [aria-pressed=true]")) == ["Net"]
}

test "the keys can stand a tank at the least gap from a net, and nudge it by a meter" {
  tab = open_tab("/")
  tab.focus(css("#works"))
  press_each(tab, "enter t right right right alt+right alt+right alt+right alt+right enter")
  expect east_of(tab, "Net 1") == 500.0 and east_of(tab, "Tank 1") == 540.0
  tab.press("alt+shift+right")
  expect east_of(tab, "Tank 1") == 541.0
}

fn walk(tab: BrowserTab, distance: F64, back: Str, forward: Str) {
  (key, units) =
    (if distance < 0.0 { back } else { forward }, distance.abs().round().to_int_clamped(0, 1000))
  for _ in 0..units / 12 { tab.press(key) }
  for _ in 0..units % 12 { tab.press("alt+{key}") }
}

test "the keys can build on any spot, to within a meter or so" {
  set_time_limit(120s)
  var rng = random.new(each(0..6))
  spot = Spot { x: rng.between(400, 800), y: rng.between(150, 500) }
  place = on_ground(Village.caleta.site().terrain, spot.point())
  tab = open_tab("/")
  tab.focus(css("#works"))
  walk(tab, place.x - width / 2.0, "left", "right")
  walk(tab, place.y - height / 2.0, "up", "down")
  tab.press("enter")
  expect east_of(tab, "Net 1") == place.x and drawn_at(tab, "Net 1").y.is_near(place.y, 1.4)
}
