// Why each tap ran dry on generated plans, and then what the report says of it, compared with a
// slow and plain reading of README.md's rules.
import random
import ./blame { Cause, Reason, Shortage }
import ./diagnosis { Diagnosis }
import ./faults { fault_of }
import ./findings { findings_of }
import ./generated { grid_works, likely_outcome, scattered_outcome }
import ./outcome { Outcome }
import ./season { Day }
import ./walks { first_block, reached_from, ways_between, ways_to_tanks }
import ./works { Line, Works }

fn model_net_block(works: Works, net: Size, tap: Size) -> Size? {
  first_block(works.network, net, :downhill, ways_between(works.network, net, tap))
}

// `left` is what hasn't yet been set against a shortage. `unfilled` has the parts that had room.
data Puddle { net: Size, left: Int, unfilled: List<Size> }

// Takes the missing liters from the chosen puddles in turn, if they have that many.
fn cover(edit puddles: List<Puddle>, chosen: [Int], liters: Int) -> Bool {
  if chosen.sum(i => puddles[i].left) < liters { return false }

  var missing = liters
  for i in chosen {
    covered = min(missing, puddles[i].left)
    puddles[i].left -= covered
    missing -= covered
  }

  true
}

fn nets_above(works: Works, tap: Size) -> List<Size> {
  reached_from(works.network, tap, :uphill, :any_pipes)
    .filter(node => works.parts[node].id is :net(_))
}

// The puddles of the tap's nets that overflowed and those that were stranded, in the order of use.
fn puddles_above(works: Works, tap: Size, puddles: [Puddle]) -> (List<Int>, List<Int>) {
  var overflowed = List<Int>(), stranded = List<Int>()
  for net in nets_above(works, tap) {
    ways = ways_between(works.network, net, tap)
    is_cut_off = model_net_block(works, net, tap) is not none
    for i, puddle in puddles {
      if puddle.net != net { continue }
      if is_cut_off or ways.any(way => puddle.unfilled.has(way.end)) {
        stranded.push(i)
      } else {
        overflowed.push(i)
      }
    }
  }

  (overflowed, stranded)
}

fn model_cause(works: Works, day: Day, tap: Size, edit puddles: List<Puddle>) -> Cause {
  joined = reached_from(works.network, tap, :either_way, :any_pipes)
  if joined.any(node => day.daytime.accounts[node].held > 0) { return :plumbing }

  nets = nets_above(works, tap)
  if nets.is_empty() { return :collection }
  if nets.all(net => ways_between(works.network, net, tap).is_empty()) { return :storage }

  (overflowed, stranded) = puddles_above(works, tap, puddles)
  if cover(edit puddles, overflowed, day.shortage(tap)) { return :storage }
  _ = cover(edit puddles, stranded + overflowed, day.shortage(tap))
  :collection
}

// Of the full tanks and each net that has none, the report tells of the one that lost the most.
fn expect_main_overflow(works: Works, shortage: Shortage, puddles: [Puddle]) {
  if shortage.reason is not :tanks_full | :tankless(_) { return }

  var lost = Map<Reason, Int>()
  for i in puddles_above(works, shortage.tap, puddles).0 {
    net = puddles[i].net
    reason: Reason = if ways_between(works.network, net, shortage.tap).is_empty() {
      :tankless(net)
    } else {
      :tanks_full
    }

    lost.get_or_insert(reason, 0) += puddles[i].left
  }

  expect lost.get(shortage.reason) == lost.values().max()
}

test "each dry tap is blamed as the README says" (seed: u32) {
  var rng = random.new(seed)
  works = grid_works(edit rng)
  outcome = Outcome(works, :drought)
  var puddles = List<Puddle>(), causes = List<(Size, Size, Cause)>()
  for number, day in outcome.days {
    unfilled = List
      .filled_by(works.parts.size, node => Size(node))
      .filter(node => day.night.accounts[node].held < works.parts[node].node.holds())
    for net, account in day.night.accounts {
      if account.spilled > 0 {
        puddles.push(Puddle { net, left: account.spilled, unfilled })
      }
    }

    for tap in 0..works.site.taps.size {
      if day.shortage(tap) > 0 {
        expect_main_overflow(works, outcome.shortages[causes.size], puddles)
        causes.push((number, tap, model_cause(works, day, tap, edit puddles)))
      }
    }
  }

  expect outcome.shortages.map(shortage => (shortage.day, shortage.tap, shortage.cause())) == causes
}

// With one tap, no other can have had the water.
test "the nets are said to have caught too little only if they caught less than was needed" (
  seed: u32,
) {
  var rng = random.new(seed)
  grid = grid_works(edit rng)
  var site = copy grid.site
  for i, edit tap in site.taps {
    tap.needs = if i == 0 { 200 + rng.below(1200) } else { 0 }
  }

  works = Works(site, grid.plan)
  outcome = Outcome(works, :drought)
  for shortage in outcome.shortages.filter(shortage => shortage.reason == :too_little) {
    (so_far, nets) = (outcome.days[..=shortage.day], nets_above(works, 0))
    caught = so_far.sum(day => nets.sum(net => day.night.accounts[net].caught))
    expect caught < site.daily_need() * so_far.size
  }
}

test "a tap's overflow is never more than was spilled by the nets that weren't cut off" (
  seed: u32,
) {
  outcome = likely_outcome(seed)
  works = outcome.works
  for tap in 0..works.site.taps.size {
    spilled = List
      .filled_by(works.parts.size, node => Size(node))
      .filter(node => model_net_block(works, node, tap) is none)
      .sum(node => outcome.spilled_by(node))
    overflowed = outcome.shortages.filter(
      shortage => shortage.tap == tap and shortage.reason is :tanks_full | :tankless(_)
    )
    expect overflowed.sum(shortage => shortage.liters) <= spilled
  }
}

test "where only nets that are cut off have spilled, the pipe that the README says is named" (
  seed: u32,
) {
  outcome = likely_outcome(seed)
  works = outcome.works
  for tap in 0..works.site.taps.size {
    blocks = reached_from(works.network, tap, :uphill, :any_pipes)
      .filter(node => outcome.spilled_by(node) > 0)
      .map(net => model_net_block(works, net, tap))
    if blocks.has(none) { continue }
    for shortage in outcome.shortages.filter(shortage => shortage.tap == tap) {
      if shortage.reason is :stranded(link) { expect blocks.has(link) }
    }
  }
}

// Each shortage, with what the report says of it.
fn diagnosed(outcome: Outcome) -> List<(Shortage, Diagnosis)> {
  findings = findings_of(outcome)
  outcome.shortages.map(shortage => {
    tap = outcome.works.parts[shortage.tap].name
    finding = findings.first_where(finding => finding.tap == tap and finding.days.has(shortage.day))
      else panic("every shortage is reported")
    (shortage, finding.diagnosis)
  })
}

// A remedy asks for an end to be moved only if one of them can be.
fn model_remedy(works: Works, line: Line) -> Text {
  flow = line.link.flow
  can_move =
    [line.link.upper, line.link.lower].any(end => works.parts[end].id is :net(_) | :tank(_))
  match (flow.blockage, can_move) {
    (some(:too_flat), true) => "Raise its upper end, or lower the other."
    (some(:too_flat), false) => "Taps can't be moved, so give each tap its own pipe from a tank."
    (some(:ground_too_high), true) => "Bend it round the high ground, or start it higher."
    (some(:ground_too_high), false) =>
      "Bend it round the high ground, or give each tap its own pipe from a tank."
    _ if flow.lost_to_air > 0 => "Fit air valves, or bend it round the humps."
    else => "Widen it, give it more fall, or lay a second route."
  }
}

test "a finding that points to a pipe ends with a remedy that suits the pipe's ends" (seed: u32) {
  outcome = likely_outcome(seed)
  for finding in findings_of(outcome) {
    if finding.diagnosis.culprit is some(:pipe(number)) {
      line = outcome.works.line(number) else panic("the report names a pipe of the plan")
      expect finding.diagnosis.advice.ends_with(model_remedy(outcome.works, line))
    }
  }
}

fn model_plumbing(outcome: Outcome, shortage: Shortage) -> Diagnosis {
  (works, daytime) = (outcome.works, outcome.days[shortage.day].daytime)
  tap = works.parts[shortage.tap]
  above = ways_to_tanks(works.network, shortage.tap, :uphill)
  if above.first_where(way => daytime.accounts[way.end].held > 0) is some(way) {
    tight = way.links.first_where(
      link => daytime.passages[link].liters == works.lines[link].link.flow.capacity
    ) else panic("some pipe kept the water back")

    (tank, line) = (works.parts[way.end], works.lines[tight])
    return Diagnosis {
      cause: :plumbing,
      story: "{tank.name} still held water, but the pipe from {line.name} {fault_of(line.link.flow)}.",
      advice: model_remedy(works, line),
      culprit: :pipe(line.number),
    }
  }

  tanks = ways_to_tanks(works.network, shortage.tap, :either_way)
    .filter(way => daytime.accounts[way.end].held > 0)
    .map(way => works.parts[way.end])
  if tanks.first_where(tank => tank.node.height > tap.node.height) is some(tank) {
    return Diagnosis {
      cause: :plumbing,
      story: "{tank.name} still held water, but no pipes run down from it to {tap.name}.",
      advice: "Pipe it down to {tap.name}, round any high ground.",
      culprit: :part(tank.id),
    }
  }

  Diagnosis {
    cause: :plumbing,
    story: "{tanks[0].name} still held water, but it's no higher than {tap.name}, and water can't climb.",
    advice: "Keep more of the water in a tank that's above the tap.",
    culprit: :part(tanks[0].id),
  }
}

test "a plumbing story is of the tank that the README says" (seed: u32) {
  outcome = scattered_outcome(seed)
  for (shortage, diagnosis) in diagnosed(outcome) {
    if diagnosis.cause == :plumbing { expect diagnosis == model_plumbing(outcome, shortage) }
  }
}

fn model_wasted_net(outcome: Outcome, tap: Size) -> Diagnosis? {
  works = outcome.works
  for number in works.plan.nets.keys().sorted() {
    net = works.node_of(:net(number)) else panic("every net is built")
    caught = outcome.days.sum(day => day.night.accounts[net].caught)
    reached = reached_from(works.network, net, :downhill, :open_pipes)
    if caught == 0 or reached.any(node => works.parts[node].id is :tank(_)) { continue }

    opening =
      "Too little reached the tanks. Net {number} spilled all of its {caught.with_commas()} L"
    if ways_to_tanks(works.network, net, :downhill).is_empty() {
      return Diagnosis {
        cause: :collection,
        story: "{opening}.",
        advice: "Give it a pipe that runs down to a tank.",
        culprit: :part(:net(number)),
      }
    }

    if model_net_block(works, net, tap) is some(link) {
      line = works.lines[link]
      return Diagnosis {
        cause: :collection,
        story: "{opening}, since the pipe from {line.name} {fault_of(line.link.flow)}.",
        advice: model_remedy(works, line),
        culprit: :pipe(line.number),
      }
    }
  }

  none
}

test "where too little was caught, the net and the pipe that the README says are named" (
  seed: u32,
) {
  outcome = scattered_outcome(seed)
  for (shortage, diagnosis) in diagnosed(outcome) {
    if shortage.reason != :too_little { continue }
    if model_wasted_net(outcome, shortage.tap) is some(expected) {
      expect diagnosis == expected
    } else {
      expect diagnosis.story.starts_with("The nets hadn't caught enough to last.")
    }
  }
}

test "a tap that's cut off is told of its pipe, and never of tank room or another net" (seed: u32) {
  outcome = likely_outcome(seed)
  works = outcome.works
  blocks = List.filled_by(works.site.taps.size, tap => {
    first_block(works.network, tap, :uphill, ways_to_tanks(works.network, tap, :uphill))
  })

  for (shortage, diagnosis) in diagnosed(outcome) {
    (story, advice) = (diagnosis.story, diagnosis.advice)
    if blocks[shortage.tap] is not none {
      expect not advice.contains("tank room") and not advice.lower_ascii().contains("add a net")
    }

    is_out_of_water =
      story.starts_with("The tanks ran out, after") or story.starts_with("The nets hadn't")
    if is_out_of_water and blocks[shortage.tap] is some(link) {
      line = works.lines[link]
      (tap, fault) = (works.parts[shortage.tap].name, fault_of(line.link.flow))
      expect advice
        == "No water can reach {tap}, since the pipe from {line.name} {fault}. {model_remedy(works, line)}"
      expect diagnosis.culprit == :pipe(line.number)
    } else {
      expect not advice.contains("No water can reach")
    }
  }
}

// The claims cover how a story opens. This reads the rest of it back.
test "what the report says happened did happen" (seed: u32) {
  var rng = random.new(seed)
  works = grid_works(edit rng)
  outcome = Outcome(works, :drought)
  for finding in findings_of(outcome) {
    (story, so_far) = (finding.diagnosis.story, outcome.days[..=finding.days[0]])
    if story.contains("overflowing") {
      expect any day in so_far {
        any node, part in works.parts {
          part.id is :tank(_) and day.night.accounts[node].held == part.node.holds()
        }
      }
    }

    match finding.diagnosis.culprit {
      some(:part(id)) => {
        node = works.node_of(id) else panic("the report names a part of the plan")
        (name, caught) = (works.parts[node].name, outcome.caught_by(node))
        if story.contains("spilled all") {
          expect story.contains("{name} spilled all of its {caught.with_commas()} L")
          expect outcome.days.sum(day => day.night.accounts[node].spilled) == caught
        } else if story.contains("no tank between") {
          spilled = outcome.days.sum(day => day.night.accounts[node].spilled)
          expect story.contains("{name} spilled {spilled.with_commas()} L")
        } else if story.starts_with("{name} still held water") {
          tap = works.parts.first_where(part => part.name == finding.tap) else panic("it's a tap")
          expect story.contains("can't climb") == (works.parts[node].node.height <= tap.node.height)
        } else {
          expect story.contains("{name} lost {outcome.robbed[node].with_commas()} L")
        }
      }
      some(:pipe(number)) => {
        line = works.line(number) else panic("the report names a pipe of the plan")
        (upper, lower) = (works.parts[line.link.upper].name, works.parts[line.link.lower].name)

        // A tap that's cut off keeps its story, and hears of the pipe in the advice.
        advice = finding.diagnosis.advice
        words = if advice.starts_with("No water can reach") { advice } else { story }
        expect words.contains("the pipe from {upper} to {lower} ")
        expect words.contains("carries only {line.link.flow.capacity.with_commas()} L")
          == (line.link.flow.capacity > 0)
      }
      none => expect finding.diagnosis.cause != :plumbing
    }
  }
}
