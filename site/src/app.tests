import test_tabs { css, open_tab }

with test_tabs

test "each village has its own land and story" {
  tab = open_tab("/")
  shore = tab.attribute(css(".surf"), "d")
  tab.click("El Cuchillo")
  expect tab.has_text(css(".story"), "This ridge is a knife")
  expect tab.attribute(css(".surf"), "d") != shore
}
