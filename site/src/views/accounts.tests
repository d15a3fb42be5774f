import test_tabs { BrowserTab, css }
import ../hands { open_with, run_to_the_end }
import ../rules/guide { example_plan }

with test_tabs

// Nothing in the tables is cut off, or has to be scrolled to.
fn expect_whole(tab: BrowserTab) {
  expect not tab.overflows_horizontally(css(".accounts :is(th, td), .accounts :is(th, td) *"))
  expect not tab.overflows_horizontally(css("html, .accounts, .accounts div"))
}

test "the example's tables have whole headings, on a phone and on a wide screen" {
  tab = open_with(example_plan())
  tab.resize(each(390, 1366), 800)
  run_to_the_end(tab)
  expect tab.texts(css(".report h2")) == ["Taps ran dry on 6 days"]
  expect tab.texts(css(".ledger :is(strong, dd)"))
    == ["38,504 L", "25,050 L", "2,025 L", "11,429 L"]
  expect tab.texts(css("#nets th")) == ["Net", "Caught", "Robbed", "Spilled"]
  expect tab.texts(css("#tanks th")) == ["Tank", "Holds", "Fullest", "Empty"]
  expect_whole(tab)
}
