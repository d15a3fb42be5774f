import test_tabs { BrowserTab, css, open_tab, wait }
import ../hands { open_report, open_with, run_to_the_end }
import ../rules/guide { example_plan }
import ../rules/geometry { Spot }
import ../rules/harvest { Mesh }
import ../rules/plan { Pipe }
import ../rules/samples { blocked_net_plan, dry_school_plan, simple_plan, unpiped_tank_plan }

with test_tabs

fn figures(tab: BrowserTab, selector: Str) -> List<Int> {
  tab.texts(css(selector))
    .map(text => text.replace(",", "").replace(" L", "").to_int() else panic("{text} isn't liters"))
}

// The dry days are worked out in the timeline's tests. The village needs 27,000 L in all.
test "a small tank's dry taps are traced to storage" {
  tab = open_report(example_plan())
  expect tab.texts(css(".report :is(h2, .missing)"))
    == ["Taps ran dry on 6 days", "The village went without 1,950 L."]
  expect tab.texts(css(".findings h3")) == ["Plaza: Storage", "Quay: Storage"]
  expect tab.texts(css(".when"))
    == ["1,500 L short on days 30–32, 45, 55–56", "450 L short on days 31–32, 56"]
  expect figures(tab, ".used dd") == [25_050]
  expect tab.texts(css("#tanks td")) == ["Tank 1", "2,500 L", "2,500 L", "6 days"]

  expect figures(tab, "#nets td:nth-child(2)").sum() == figures(tab, ".ledger strong")[0]
  expect figures(tab, "#nets td:nth-child(4)").sum() == figures(tab, ".spilled dd")[0]
}

test "the ledger balances while the season plays, and keeps the ending to itself" {
  tab = open_with(example_plan())
  tab.click("Run the season")
  wait(100ms)
  for day in 1..=8 {
    expect figures(tab, ".used dd") == [450 * day]
    expect figures(tab, ".ledger dd").sum() == figures(tab, ".ledger strong")[0]
    expect tab.count(css(".findings")) == 0
    wait(200ms)
  }
}

test "an empty plan is told that nothing is piped" {
  tab = open_tab("/")
  run_to_the_end(tab)
  expect tab.texts(css(".findings h3")) == ["Plaza: Collection", "Quay: Collection"]
  expect tab.texts(css(".when")) == ["18,000 L short on days 1–60", "9,000 L short on days 1–60"]
  expect tab.is_visible("There were no nets.")
}

test "an air lock is traced to plumbing, and the report leads to the pipe" {
  tab = open_report(simple_plan((860, 250), (810, 280), 285), village: :jorobas)
  expect tab.texts(css(".findings h3")) == ["Market: Plumbing", "School: Collection"]
  expect tab.has_text(
    css(".dry-plumbing .why"),
    "Tank 1 still held water, but the pipe from Tank 1 to Market is locked by air.",
  )

  tab.click("Show Market on day 1")
  expect tab.value("Day") == "1" and tab.texts(css(".inspector h2")) == ["Tank 1 to Market"]
  expect tab.count(css(".outdated")) == 0
  tab.click("Air valves")
  expect tab.count(css(".outdated")) == 1
  run_to_the_end(tab)
  expect not tab.texts(css(".findings h3")).has("Market: Plumbing")
}

test "a bend above its tank is traced to plumbing, and the report says what to do" {
  var plan = simple_plan((620, 250), (490, 235), 240)
  plan.pipes[2] = Pipe {
    from: :tank(1),
    to: :tap(0),
    bends: [Spot { x: 495, y: 160 }],
    has_valves: true,
  }

  tab = open_report(plan)
  expect tab.count(css(".pipe.blocked")) == 1 and figures(tab, ".used dd") == [0]
  expect tab.texts(css(".dry-plumbing :is(h3, .when, .why)")) == [
    "Plaza: Plumbing",
    "18,000 L short on days 1–60",
    "Tank 1 still held water, but the pipe from Tank 1 to Plaza crosses ground that's higher than its start. Bend it round the high ground, or start it higher.",
  ]
}

test "a tank that lacks a pipe down to the tap is named, and the report leads to it" {
  tab = open_report(unpiped_tank_plan())
  expect tab.texts(css(".findings :is(h3, .when, .why)")) == [
    "Quay: Plumbing",
    "2,694 L short on days 1–5, 8–10, 33–34, 44–48, 54–58",
    "Tank 1 still held water, but no pipes run down from it to Quay. Pipe it down to Quay, round any high ground.",
  ]

  tab.click("Show Quay on day 1")
  expect tab.texts(css(".inspector h2")) == ["Tank 1"]
}

test "a net's blocked pipe is named, and the report leads to it" {
  tab = open_report(blocked_net_plan())
  expect tab.texts(css(".findings li:first-child :is(h3, .when, .why)")) == [
    "Plaza: Collection",
    "18,000 L short on days 1–60",
    "Too little reached the tanks. Net 1 spilled all of its 400 L, since the pipe from Net 1 to Tank 1 crosses ground that's higher than its start. Bend it round the high ground, or start it higher.",
  ]

  tab.click("Show Plaza on day 1")
  expect tab.texts(css(".inspector h2")) == ["Net 1 to Tank 1"]
}

test "a level pipe between two taps gets advice that can be followed, in the inspector too" {
  tab = open_report(dry_school_plan(3, :medium, :tap(0)), village: :jorobas)
  remedy = "Taps can't be moved, so give each tap its own pipe from a tank."
  expect tab.texts(css(".findings :is(h3, .when, .why)")) == [
    "School: Plumbing",
    "15,000 L short on days 1–60",
    "Tank 1 still held water, but the pipe from Market to School has too little fall. {remedy}",
  ]

  tab.click("Show School on day 1")
  expect tab.texts(css(".inspector .fault")) == ["It has too little fall. {remedy}"]
}

test "each finding of a tap that no water can reach leads to its blocked pipe" {
  tab = open_report(dry_school_plan(2, :small, :tank(1)), village: :jorobas)
  expect tab.texts(css(".dry-storage .why")).has(
    "The tanks ran out, after overflowing in the fog. No water can reach School, since the pipe from Tank 1 to School is locked by air. Fit air valves, or bend it round the humps."
  )

  tab.click("Show School on day {each(32, 35)}")
  expect tab.texts(css(".inspector h2")) == ["Tank 1 to School"]
}

test "a net in a wake is shown to have been robbed, and the one upwind isn't" {
  var plan = simple_plan((620, 250), (480, 300), 240)
  plan.nets[2] = Mesh { spot: Spot { x: 577, y: 275 }, facing: 240 }
  plan.pipes[3] = Pipe { from: :net(2), to: :tank(1) }
  tab = open_report(plan)

  // At 50 m behind, Net 1 loses a little over half of what it would have caught.
  (caught, robbed) = (figures(tab, "#nets td:nth-child(2)"), figures(tab, "#nets td:nth-child(3)"))
  expect caught[0] < robbed[0] < caught[0] * 13 / 10 and robbed[1] == 0
}

test "a plan that works but costs too much is told what to save" {
  var plan = example_plan()
  plan.tanks[1].size = :cistern
  for number in 1..=5 { plan.pipes[number].bore = :wide }
  plan.nets[4] = Mesh { spot: Spot { x: 740, y: 440 }, facing: 240 }
  tab = open_report(plan)
  expect tab.is_visible("Every tap ran, every day") and tab.has_text(css(".report"), "Save $308")
  expect tab.count(css(".won, .awards")) == 0
}
