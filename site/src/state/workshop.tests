import random
import test_tabs { css, open_tab }
import ../hands { click_at, east_of, open_with, point, price }
import ../rules/guide { example_plan }

with test_tabs

test "a cleared plan can be brought back after a look at another village" {
  tab = open_with(example_plan())
  tab.click("Clear the plan")
  tab.click("Las Jorobas")
  expect tab.is_disabled("Undo")
  tab.click("Caleta Sola")
  expect not tab.is_disabled("Undo")
  tab.click("Undo")
  expect tab.count(css(".pipe")) == 5
}

test "a cleared plan can be brought back after another tab has built in another village" {
  (tab, other) = (open_with(example_plan()), open_tab("/"))
  tab.click("Clear the plan")
  other.click("Las Jorobas")
  other.press_in(css("#works"), "enter")
  expect other.count(css(".wake")) == 1 and not tab.is_disabled("Undo")
  tab.click("Undo")
  expect tab.count(css(".pipe")) == 5 and other.count(css(".wake")) == 1
}

test "a cleared plan can be brought back after a thousand more changes" {
  set_time_limit(120s)
  tab = open_tab("/")
  tab.click("Start from an example")
  tab.click("Clear the plan")
  tab.press_in(css("#works"), "enter")
  for _ in 0..999 { tab.press("e") }
  left = tab.stored(:local, "waterworks")
  expect tab.has_text(css(".turning"), "135°")

  for _ in 0..1001 { tab.press("ctrl+z") }
  expect price(tab) == "$2,904"
  for _ in 0..1001 { tab.press("ctrl+shift+z") }
  expect tab.stored(:local, "waterworks") == left and tab.is_disabled("Redo")
}

// Each step raises one net, so a tab's history of a village is two counts.
data Steps { back: Int = 0, ahead: Int = 0 }

test "a tab can undo and redo all its steps in a village, until another tab changes that village" {
  set_time_limit(120s)
  var rng = random.new(each(0..4))
  (tabs, names) = ([open_tab("/"), open_tab("/")], ["Caleta Sola", "Las Jorobas"])
  var opened = [0, 0], nets = [0, 0], steps = [[Steps {}; 2]; 2]

  // Each tab builds along a row of its own, and moves on after each net.
  for _ in 0..6 { tabs[1].press_in(css("#works"), "down") }
  for turn in 0..24 {
    who = turn / 4 % 2
    (tab, here) = (tabs[who], opened[who])
    Steps { back, ahead } = copy steps[who][here]
    before = nets[here]
    match rng.below(6) {
      0 | 1 => {
        opened[who] = 1 - here
        tab.click(names[opened[who]])
      }
      2 if ahead > 0 => {
        tab.click("Redo")
        nets[here] += 1
        steps[who][here] = Steps { back: back + 1, ahead: ahead - 1 }
      }
      3 if back > 0 => {
        tab.click("Undo")
        nets[here] -= 1
        steps[who][here] = Steps { back: back - 1, ahead: ahead + 1 }
      }
      else => {
        for key in ["enter", "right", "right", "right", "right"] {
          tab.press_in(css("#works"), key)
        }

        nets[here] += 1
        steps[who][here] = Steps { back: back + 1 }
      }
    }

    if nets[here] != before { steps[1 - who][here] = Steps {} }
    for i, shown in tabs {
      expect shown.count(css(".wake")) == nets[opened[i]]
      expect shown.is_disabled("Undo") == (steps[i][opened[i]].back == 0)
      expect shown.is_disabled("Redo") == (steps[i][opened[i]].ahead == 0)
    }
  }
}

test "a drag doesn't erase what another tab builds while it lasts" {
  (tab, other) = (open_with(example_plan()), open_tab("/"))
  point(tab, 480, 300)
  tab.pointer_down()
  point(tab, 450, 300)
  click_at(other, 740, 440)
  tab.pointer_up()
  expect tab.count(css(".wake")) == 4 and other.count(css(".wake")) == 4
  expect east_of(tab, "Tank 1") == 480.0
}

test "whatever is held, and however the drag ends, another tab's change stands" {
  set_time_limit(120s)
  (tab, other) = (open_with(example_plan()), open_tab("/"))
  tab.click("Select")

  // These are a net, and the middle of a pipe.
  (x, y) = each((620, 250), (385, 315))
  point(tab, x, y)
  tab.pointer_down()
  point(tab, x, y - 30)
  other.click("Clear the plan")
  theirs = other.stored(:local, "waterworks")
  match each(0..3) {
    0 => point(tab, x, y - 40)
    1 => tab.press("q")
    else => tab.press("delete")
  }

  tab.pointer_up()
  expect tab.stored(:local, "waterworks") == theirs and tab.count(css(".pipe, .wake")) == 0
}
