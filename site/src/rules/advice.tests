// Whole reports on plans in the real villages, as a player reads them.
import ./findings { findings_of, written_days }
import ./guide { example_plan }
import ./outcome { Outcome }
import ./plan { Item, PartId, Pipe, Plan }
import ./samples { blocked_net_plan, dry_school_plan, plan_of, unpiped_tank_plan }
import ./sites { Village, Year }
import ./works { Works }

// Each finding's heading, its words and what its Show button selects.
fn report_on(village: Village, plan: Plan, year: Year = :ordinary) -> List<(Text, Text, Item?)> {
  findings_of(Outcome(Works(village.site(), plan), year)).map(finding => {
    (diagnosis, days) = (finding.diagnosis, written_days(finding.days))
    heading = "{finding.tap}, {diagnosis.cause.name}, {finding.liters.with_commas()} L on {days}"
    (heading, "{diagnosis.story} {diagnosis.advice}", diagnosis.culprit)
  })
}

test "a tank that's above the tap is told that it lacks a pipe, and that pipe mends it" {
  var plan = unpiped_tank_plan()
  expect report_on(:caleta, plan) == [
    (
      "Quay, plumbing, 2,694 L on days 1–5, 8–10, 33–34, 44–48, 54–58",
      "Tank 1 still held water, but no pipes run down from it to Quay. Pipe it down to Quay, round any high ground.",
      some(:part(:tank(1))),
    ),
  ]

  plan.pipes[7] = Pipe { from: :tank(1), to: :tap(1) }
  expect report_on(:caleta, plan).is_empty()
}

test "one tank can be too low for one tap, and lack a pipe to another" {
  plan = plan_of(
    315,
    [(540, 130), (600, 90)],
    [(400, 260, :medium)],
    [
      (:net(1), :tank(1)), (:net(2), :tank(1)), (:tank(1), :tap(1)), (:tap(1), :tap(2)),
      (:tap(2), :tap(0)),
    ],
  )

  expect report_on(:pueblos, plan).filter(row => row.0.contains("plumbing")) == [
    (
      "Hill town, plumbing, 14,350 L on days 1–15, 19–28, 39–51, 58–60",
      "Tank 1 still held water, but it's no higher than Hill town, and water can't climb. Keep more of the water in a tank that's above the tap.",
      some(:part(:tank(1))),
    ),
    (
      "Orchard, plumbing, 8,200 L on days 1–15, 19–28, 39–51, 58–60",
      "Tank 1 still held water, but no pipes run down from it to Orchard. Pipe it down to Orchard, round any high ground.",
      some(:part(:tank(1))),
    ),
  ]
}

test "a tank that's above the tap is named before a nearer one that's below it" {
  plan = plan_of(
    315,
    [(540, 130)],
    [(400, 260, :medium), (540, 220, :barrel)],
    [(:net(1), :tank(1)), (:net(1), :tank(2)), (:tank(1), :tap(0))],
  )

  expect report_on(:pueblos, plan).filter(row => row.0.starts_with("Hill town")) == [
    (
      "Hill town, plumbing, 21,000 L on days 1–60",
      "Tank 2 still held water, but no pipes run down from it to Hill town. Pipe it down to Hill town, round any high ground.",
      some(:part(:tank(2))),
    ),
  ]
}

test "a net whose pipe is blocked is told how to mend that pipe" {
  expect report_on(:caleta, blocked_net_plan())[0]
    == (
      "Plaza, collection, 18,000 L on days 1–60",
      "Too little reached the tanks. Net 1 spilled all of its 400 L, since the pipe from Net 1 to Tank 1 crosses ground that's higher than its start. Bend it round the high ground, or start it higher.",
      some(:pipe(1)),
    )
}

// Net 1's pipe is blocked, and its tank feeds only Quay.
fn two_lines() -> Plan {
  plan_of(
    240,
    [(820, 300), (620, 250)],
    [(480, 300, :small), (400, 420, :small)],
    [(:net(1), :tank(2)), (:tank(2), :tap(1)), (:net(2), :tank(1)), (:tank(1), :tap(0))],
  )
}

const plaza_heading = "Plaza, collection, 5,105 L on days 9, 16–18, 27–32, 42–46, 52–56"

test "a net with a blocked pipe is named only under the taps that it would feed" {
  report = report_on(:caleta, two_lines())
  expect report.first_where(row => row.0 == plaza_heading)?.1
    == "The nets hadn't caught enough to last. Add a net, or move yours higher and turn them into the wind."
  quay = report.first_where(row => row.0.starts_with("Quay, collection, 8,700 L"))
  expect quay?.1
    == "Too little reached the tanks. Net 1 spilled all of its 400 L, since the pipe from Net 1 to Tank 2 crosses ground that's higher than its start. Bend it round the high ground, or start it higher."
  expect quay is some((_, _, some(:pipe(1))))
}

test "a net with no pipe is named under any tap" {
  var plan = two_lines()
  plan.remove_pipe(1)
  expect report_on(:caleta, plan).has(
    (
      plaza_heading,
      "Too little reached the tanks. Net 1 spilled all of its 400 L. Give it a pipe that runs down to a tank.",
      some(:part(:net(1))),
    )
  )
}

test "a tap with a net and no tank lacks storage, and one with no net lacks collection" {
  expect report_on(:caleta, plan_of(240, [(620, 250)], [], [(:net(1), :tap(0))])) == [
    (
      "Plaza, storage, 18,000 L on days 1–60",
      "Fog comes at night, while the tap is shut, and no tank on the way kept the water. Put a tank between the nets and the tap.",
      none,
    ),
    (
      "Quay, collection, 9,000 L on days 1–60",
      "No net is piped down to this tap. Pipe a net to a tank, and the tank to the tap. Each has to be lower than the last.",
      none,
    ),
  ]
}

test "a net that's piped straight to the tap is told to go by way of a tank" {
  plan = plan_of(
    240,
    [(620, 250), (680, 340)],
    [(480, 300, :large)],
    [(:net(1), :tank(1)), (:net(2), :tap(0)), (:tank(1), :tap(0))],
  )

  expect report_on(:caleta, plan).filter(row => row.0.starts_with("Plaza")) == [
    (
      "Plaza, storage, 5,105 L on days 9, 16–18, 27–32, 42–46, 52–56",
      "The tanks ran out. Net 2 spilled 12,985 L, with no tank between it and this tap. Pipe it down to a tank that's above the tap.",
      some(:part(:net(2))),
    ),
  ]
}

test "a net that's below the fog, and catches nothing, still robs the one in its wake" {
  plan = plan_of(
    270,
    [(520, 312), (380, 318)],
    [(466, 354, :medium)],
    [(:net(1), :tank(1)), (:tank(1), :tap(0))],
  )

  outcome = Outcome(Works(Village.cuchillo.site(), plan), :ordinary)
  nets = [1, 2].filter_map(number => outcome.works.node_of(:net(number)))
  expect nets.map(net => outcome.caught_by(net)) == [7644, 0]
  expect report_on(:cuchillo, plan).filter(row => row.0.starts_with("Cannery")) == [
    (
      "Cannery, collection, 19,356 L on days 1–60",
      "The nets hadn't caught enough to last. Net 1 lost 3,382 L to the nets upwind. Move it out of their wakes, or add a net.",
      some(:part(:net(1))),
    ),
  ]
}

const overflow_words =
  "The tanks ran out, after overflowing in the fog. Buy more tank room, to keep what was spilled."

test "a small tank whose pipes are all open is told to be larger" {
  expect report_on(:caleta, example_plan()) == [
    ("Plaza, storage, 1,500 L on days 30–32, 45, 55–56", overflow_words, none),
    ("Quay, storage, 450 L on days 31–32, 56", overflow_words, none),
  ]
}

// The pipes from Nets 1, 3 and 4 are blocked, and have those nets' numbers.
test "nets with blocked pipes aren't said to have overflowed the tank, though it was full" {
  plan = plan_of(
    240,
    [(605, 100), (712, 386), (660, 189), (794, 484), (582, 170)],
    [(515, 245, :barrel)],
    [
      (:net(1), :tank(1)), (:net(2), :tank(1)), (:net(3), :tank(1)), (:net(4), :tank(1)),
      (:net(5), :tank(1)), (:tank(1), :tap(0)), (:tank(1), :tap(1)),
    ],
  )

  expect Works(Village.caleta.site(), plan).price() == 4436
  report = report_on(:caleta, plan, year: :drought)
  expect report.filter(row => row.0.contains("storage")) == [
    ("Plaza, storage, 1,735 L on days 8–10, 15, 24–25, 39, 53", overflow_words, none),
    ("Quay, storage, 750 L on days 8–9, 15, 25, 42, 53–54", overflow_words, none),
  ]

  others = report.filter(row => not row.0.contains("storage"))
  expect others.map(row => (Text(row.0.cut_text(" on ").0), row.2)).sorted_by(row => row.0) == [
    ("Plaza, collection, 1,943 L", some(:pipe(4))),
    ("Plaza, collection, 4,497 L", some(:pipe(3))),
    ("Plaza, collection, 600 L", some(:pipe(1))),
    ("Quay, collection, 1,950 L", some(:pipe(3))),
    ("Quay, collection, 150 L", some(:pipe(1))),
    ("Quay, collection, 900 L", some(:pipe(4))),
  ]

  expect others.has(
    (
      "Plaza, collection, 600 L on days 16–17",
      "A net's catch never reached its tank, since the pipe from Net 1 to Tank 1 crosses ground that's higher than its start. Bend it round the high ground, or start it higher.",
      some(:pipe(1)),
    )
  )
}

test "a tap that no water can reach is told of its pipe, and the other of tank room and nets" {
  (from, fault) = each(
    (
      PartId.tank(1),
      "Tank 1 to School is locked by air. Fit air valves, or bend it round the humps.",
    ),
    (
      PartId.tap(0),
      "Market to School has too little fall. Taps can't be moved, so give each tap its own pipe from a tank.",
    ),
  )

  report = report_on(:jorobas, dry_school_plan(2, :small, from))
  advice = "No water can reach School, since the pipe from {fault}"
  expect report.filter(row => row.0.starts_with("School")) == [
    (
      "School, plumbing, 13,500 L on days 1–31, 36–49, 52–60",
      "Tank 1 still held water, but the pipe from {fault}",
      some(:pipe(4)),
    ),
    (
      "School, storage, 750 L on days 32–34",
      "The tanks ran out, after overflowing in the fog. {advice}",
      some(:pipe(4)),
    ),
    (
      "School, collection, 750 L on days 35, 50–51",
      "The nets hadn't caught enough to last. {advice}",
      some(:pipe(4)),
    ),
  ]

  market = report.filter(row => row.0.starts_with("Market"))
  expect market.map(row => (Text(row.0.cut_text(" on ").0), row.1, row.2)) == [
    ("Market, storage, 554 L", overflow_words, none),
    (
      "Market, collection, 1,508 L",
      "The nets hadn't caught enough to last. Add a net, or move yours higher and turn them into the wind.",
      none,
    ),
  ]
}

test "of a tap's two blocked pipes, the lower number's is named, though it's newer and longer" {
  var plan = plan_of(
    285,
    [(850, 150), (860, 250)],
    [(790, 280, :small), (800, 400, :barrel)],
    [
      (:net(1), :tank(1)), (:net(2), :tank(1)), (:tank(1), :tap(0)), (:tank(2), :tap(1)),
      (:tank(1), :tap(1)),
    ],
  )

  plan.pipes[3].has_valves = true
  to_school = Works(Village.jorobas.site(), plan).lines[3..].map(line => line.link)
  expect to_school.map(link => link.profile.length) == [585, 587]
  expect to_school.all(link => link.flow.blockage == :air_lock)
  expect report_on(:jorobas, plan).filter(row => row.0.starts_with("School, storage")) == [
    (
      "School, storage, 750 L on days 32–34",
      "The tanks ran out, after overflowing in the fog. No water can reach School, since the pipe from Tank 1 to School is locked by air. Fit air valves, or bend it round the humps.",
      some(:pipe(5)),
    ),
  ]
}
