// Whole reports on plans in the real villages, as a player reads them.
import ./findings { Finding, findings_of, written_days }
import ./outcome { Outcome }
import ./plan { Item, Pipe, Plan }
import ./samples { blocked_net_plan, plan_of, unpiped_tank_plan }
import ./sites { Village }
import ./works { Works }

// Each finding's heading, its words and what its Show button selects.
fn report_on(village: Village, plan: Plan) -> List<(Text, Text, Item?)> {
  findings_of(Outcome(Works(village.site(), plan), :ordinary)).map(finding => {
    (diagnosis, days) = (finding.diagnosis, written_days(finding.days))
    heading = "{finding.tap}, {diagnosis.cause.name}, {finding.liters.with_commas()} L on {days}"
    (heading, "{diagnosis.story} {diagnosis.advice}", diagnosis.culprit)
  })
}

test "a tank that's above the tap is told that it lacks a pipe, and that pipe mends it" {
  var plan = unpiped_tank_plan()
  expect report_on(:caleta, plan) == [
    (
      "Quay, plumbing, 2,694 L on days 1–5, 8–10, 33–34, 44–48, 54–58",
      "Tank 1 still held water, but no pipes run down from it to Quay. Pipe it down to Quay, round any high ground.",
      some(:part(:tank(1))),
    ),
  ]

  plan.pipes[7] = Pipe { from: :tank(1), to: :tap(1) }
  expect report_on(:caleta, plan).is_empty()
}

test "one tank can be too low for one tap, and lack a pipe to another" {
  plan = plan_of(
    315,
    [(540, 130), (600, 90)],
    [(400, 260, :medium)],
    [
      (:net(1), :tank(1)), (:net(2), :tank(1)), (:tank(1), :tap(1)), (:tap(1), :tap(2)),
      (:tap(2), :tap(0)),
    ],
  )

  expect report_on(:pueblos, plan).filter(row => row.0.contains("plumbing")) == [
    (
      "Hill town, plumbing, 14,350 L on days 1–15, 19–28, 39–51, 58–60",
      "Tank 1 still held water, but it's no higher than Hill town, and water can't climb. Keep more of the water in a tank that's above the tap.",
      some(:part(:tank(1))),
    ),
    (
      "Orchard, plumbing, 8,200 L on days 1–15, 19–28, 39–51, 58–60",
      "Tank 1 still held water, but no pipes run down from it to Orchard. Pipe it down to Orchard, round any high ground.",
      some(:part(:tank(1))),
    ),
  ]
}

test "a tank that's above the tap is named before a nearer one that's below it" {
  plan = plan_of(
    315,
    [(540, 130)],
    [(400, 260, :medium), (540, 220, :barrel)],
    [(:net(1), :tank(1)), (:net(1), :tank(2)), (:tank(1), :tap(0))],
  )

  expect report_on(:pueblos, plan).filter(row => row.0.starts_with("Hill town")) == [
    (
      "Hill town, plumbing, 21,000 L on days 1–60",
      "Tank 2 still held water, but no pipes run down from it to Hill town. Pipe it down to Hill town, round any high ground.",
      some(:part(:tank(2))),
    ),
  ]
}

test "a net whose pipe is blocked is told how to mend that pipe" {
  expect report_on(:caleta, blocked_net_plan())[0]
    == (
      "Plaza, collection, 18,000 L on days 1–60",
      "Too little reached the tanks. Net 1 spilled all of its 400 L, since the pipe from Net 1 to Tank 1 crosses ground that's higher than its start. Bend it round the high ground, or start it higher.",
      some(:pipe(1)),
    )
}

// Net 1's pipe is blocked, and its tank feeds only Quay.
fn two_lines() -> Plan {
  plan_of(
    240,
    [(820, 300), (620, 250)],
    [(480, 300, :small), (400, 420, :small)],
    [(:net(1), :tank(2)), (:tank(2), :tap(1)), (:net(2), :tank(1)), (:tank(1), :tap(0))],
  )
}

const plaza_heading = "Plaza, collection, 5,105 L on days 9, 16–18, 27–32, 42–46, 52–56"

test "a net with a blocked pipe is named only under the taps that it would feed" {
  report = report_on(:caleta, two_lines())
  expect report.first_where(row => row.0 == plaza_heading)?.1
    == "The nets hadn't caught enough to last. Add a net, or move yours higher and turn them into the wind."
  quay = report.first_where(row => row.0.starts_with("Quay, collection, 8,700 L"))
  expect quay?.1
    == "Too little reached the tanks. Net 1 spilled all of its 400 L, since the pipe from Net 1 to Tank 2 crosses ground that's higher than its start. Bend it round the high ground, or start it higher."
  expect quay is some((_, _, some(:pipe(1))))
}

test "a net with no pipe is named under any tap" {
  var plan = two_lines()
  plan.remove_pipe(1)
  expect report_on(:caleta, plan).has(
    (
      plaza_heading,
      "Too little reached the tanks. Net 1 spilled all of its 400 L. Give it a pipe that runs down to a tank.",
      some(:part(:net(1))),
    )
  )
}
