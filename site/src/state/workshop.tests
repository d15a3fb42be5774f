import test_tabs { css, open_tab }
import ../hands { open_with }
import ../rules/guide { example_plan }

with test_tabs

test "a cleared plan can be brought back after a look at another village" {
  tab = open_with(example_plan())
  tab.click("Clear the plan")
  tab.click("Las Jorobas")
  expect tab.is_disabled("Undo")
  tab.click("Caleta Sola")
  expect not tab.is_disabled("Undo")
  tab.click("Undo")
  expect tab.count(css(".pipe")) == 5
}

test "a cleared plan can be brought back after another tab has built in another village" {
  (tab, other) = (open_with(example_plan()), open_tab("/"))
  tab.click("Clear the plan")
  other.click("Las Jorobas")
  other.press_in(css("#works"), "enter")
  expect other.count(css(".wake")) == 1 and not tab.is_disabled("Undo")
  tab.click("Undo")
  expect tab.count(css(".pipe")) == 5 and other.count(css(".wake")) == 1
}
