import test_tabs { BrowserTab, css, open_tab, wait }

with test_tabs

const one_damaged = `{"plans":[["caleta",{"nets":[[1,{"spot":{"x":620,"y":250},"facing":240}]],"tanks":[],"pipes":[]}],["jorobas",{"nets":[],"tanks":[[1,{}]],"pipes":[]}]]}`

fn open_on(saved: Str) -> BrowserTab {
  tab = open_tab("/")
  tab.store(:local, "waterworks", saved)
  tab.reload()
  tab
}

fn notices(tab: BrowserTab) -> List<Text> { tab.texts(css(".toast")) }

// How many nets each village shows.
fn nets_shown(tab: BrowserTab) -> List<Int> {
  ["Caleta Sola", "Las Jorobas", "El Cuchillo", "Dos Pueblos"].map(name => {
    tab.click(name)
    tab.count(css(".wake"))
  })
}

fn raise_net_in(tab: BrowserTab, village: Str) {
  tab.click(village)
  tab.press_in(css("#works"), "enter")
}

test "a sound plan opens beside a damaged one, and outlasts a change" {
  tab = open_on(one_damaged)
  expect tab.count(css(".part[data-name='Net 1']")) == 1
  expect notices(tab) == ["The saved plan for Las Jorobas couldn't be read."]

  raise_net_in(tab, "Las Jorobas")
  tab.reload()
  expect nets_shown(tab) == [1, 1, 0, 0] and notices(tab).is_empty()
  expect tab.stored(:local, "waterworks.unread") == one_damaged
}

test "a save that has no villages in it is announced until that's dismissed, and is kept" {
  tab = open_on("nonsense")
  wait(1m)
  expect nets_shown(tab) == [0, 0, 0, 0]
  expect notices(tab) == ["Your saved plans couldn't be read."]
  tab.click("Dismiss")
  wait(1s)
  expect notices(tab).is_empty() and tab.stored(:local, "waterworks") == "nonsense"

  raise_net_in(tab, "El Cuchillo")
  expect notices(tab).is_empty() and tab.stored(:local, "waterworks.unread") == "nonsense"
}
