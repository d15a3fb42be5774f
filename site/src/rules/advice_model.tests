// Which tank or net the report names, on scattered plans, compared with a plain reading of
// README.md's rules.
import random
import ./blame { Shortage }
import ./diagnosis { Diagnosis }
import ./faults { fault_of }
import ./findings { findings_of }
import ./outcome { Outcome }
import ./plan { PartId, Pipe, TankSize }
import ./samples { plan_of }
import ./sites { Village, Year }
import ./walks { first_block, reached_from, ways_between, ways_to_tanks }
import ./works { Line, Works }

// The pipes join parts at random, so many are blocked or lead the wrong way.
fn scattered_outcome(seed: u32) -> Outcome {
  var rng = random.new(seed)
  site = Village.all[rng.below(4)].site()
  nets = List.filled_by(4, _ => (500 + rng.below(400), 100 + rng.below(400)))
  tanks = List.filled_by(3, _ => (200 + rng.below(500), 100 + rng.below(400), TankSize.barrel))
  ids = plan_of(site.wind, nets, tanks, []).places(site).keys()
  chance = 0.1 + rng.float() * 0.25
  var pipes = List<(PartId, PartId)>()
  for i, from in ids {
    for to in ids[..i] {
      if rng.chance(chance) { pipes.push((from, to)) }
    }
  }

  rng.shuffle(edit pipes)
  Outcome(Works(site, plan_of(site.wind, nets, tanks, pipes)), :ordinary)
}

// These are laid as a player might, mostly from net to tank to tap. So tanks fill and run out,
// while some of the pipes on either side are blocked.
fn likely_outcome(seed: u32) -> Outcome {
  var rng = random.new(seed)
  site = Village.all[rng.below(4)].site()
  nets = List.filled_by(5, _ => (550 + rng.below(350), 100 + rng.below(400)))
  tanks = List.filled_by(2, _ => (350 + rng.below(450), 100 + rng.below(400), TankSize.barrel))
  var plan = plan_of(site.wind, nets, tanks, [])
  ids = plan.places(site).keys()
  for i, from in ids {
    for to in ids[..i] {
      chance = match (from, to) {
        (:net(_), :tap(_)) => 0.02
        (:net(_), :net(_)) => 0.1
        else => 0.5
      }

      if rng.chance(chance) {
        plan.pipes[plan.pipes.size + 1] = Pipe { from, to, has_valves: rng.chance(0.7) }
      }
    }
  }

  Outcome(Works(site, plan), Year.all[rng.below(2)])
}

// Each shortage, with what the report says of it.
fn diagnosed(outcome: Outcome) -> List<(Shortage, Diagnosis)> {
  findings = findings_of(outcome)
  outcome.shortages.map(shortage => {
    tap = outcome.works.parts[shortage.tap].name
    finding = findings.first_where(finding => finding.tap == tap and finding.days.has(shortage.day))
      else panic("every shortage is reported")
    (shortage, finding.diagnosis)
  })
}

// A remedy asks for an end to be moved only if one of them can be.
fn model_remedy(works: Works, line: Line) -> Text {
  flow = line.link.flow
  can_move =
    [line.link.upper, line.link.lower].any(end => works.parts[end].id is :net(_) | :tank(_))
  match (flow.blockage, can_move) {
    (some(:too_flat), true) => "Raise its upper end, or lower the other."
    (some(:too_flat), false) => "Taps can't be moved, so give each tap its own pipe from a tank."
    (some(:ground_too_high), true) => "Bend it round the high ground, or start it higher."
    (some(:ground_too_high), false) =>
      "Bend it round the high ground, or give each tap its own pipe from a tank."
    _ if flow.lost_to_air > 0 => "Fit air valves, or bend it round the humps."
    else => "Widen it, give it more fall, or lay a second route."
  }
}

test "a finding that points to a pipe ends with a remedy that suits the pipe's ends" (seed: u32) {
  outcome = likely_outcome(seed)
  for finding in findings_of(outcome) {
    if finding.diagnosis.culprit is some(:pipe(number)) {
      line = outcome.works.line(number) else panic("the report names a pipe of the plan")
      expect finding.diagnosis.advice.ends_with(model_remedy(outcome.works, line))
    }
  }
}

fn model_plumbing(outcome: Outcome, shortage: Shortage) -> Diagnosis {
  (works, daytime) = (outcome.works, outcome.days[shortage.day].daytime)
  tap = works.parts[shortage.tap]
  above = ways_to_tanks(works.network, shortage.tap, :uphill)
  if above.first_where(way => daytime.accounts[way.end].held > 0) is some(way) {
    tight = way.links.first_where(
      link => daytime.passages[link].liters == works.lines[link].link.flow.capacity
    ) else panic("some pipe kept the water back")

    (tank, line) = (works.parts[way.end], works.lines[tight])
    return Diagnosis {
      cause: :plumbing,
      story: "{tank.name} still held water, but the pipe from {line.name} {fault_of(line.link.flow)}.",
      advice: model_remedy(works, line),
      culprit: :pipe(line.number),
    }
  }

  tanks = ways_to_tanks(works.network, shortage.tap, :either_way)
    .filter(way => daytime.accounts[way.end].held > 0)
    .map(way => works.parts[way.end])
  if tanks.first_where(tank => tank.node.height > tap.node.height) is some(tank) {
    return Diagnosis {
      cause: :plumbing,
      story: "{tank.name} still held water, but no pipes run down from it to {tap.name}.",
      advice: "Pipe it down to {tap.name}, round any high ground.",
      culprit: :part(tank.id),
    }
  }

  Diagnosis {
    cause: :plumbing,
    story: "{tanks[0].name} still held water, but it's no higher than {tap.name}, and water can't climb.",
    advice: "Keep more of the water in a tank that's above the tap.",
    culprit: :part(tanks[0].id),
  }
}

test "a plumbing story is of the tank that the README says" (seed: u32) {
  outcome = scattered_outcome(seed)
  for (shortage, diagnosis) in diagnosed(outcome) {
    if diagnosis.cause == :plumbing { expect diagnosis == model_plumbing(outcome, shortage) }
  }
}

fn model_wasted_net(outcome: Outcome, tap: Size) -> Diagnosis? {
  works = outcome.works
  for number in works.plan.nets.keys().sorted() {
    net = works.node_of(:net(number)) else panic("every net is built")
    caught = outcome.days.sum(day => day.night.accounts[net].caught)
    reached = reached_from(works.network, net, :downhill, :open_pipes)
    if caught == 0 or reached.any(node => works.parts[node].id is :tank(_)) { continue }

    opening =
      "Too little reached the tanks. Net {number} spilled all of its {caught.with_commas()} L"
    if ways_to_tanks(works.network, net, :downhill).is_empty() {
      return Diagnosis {
        cause: :collection,
        story: "{opening}.",
        advice: "Give it a pipe that runs down to a tank.",
        culprit: :part(:net(number)),
      }
    }

    if model_net_block(works, net, tap) is some(link) {
      line = works.lines[link]
      return Diagnosis {
        cause: :collection,
        story: "{opening}, since the pipe from {line.name} {fault_of(line.link.flow)}.",
        advice: model_remedy(works, line),
        culprit: :pipe(line.number),
      }
    }
  }

  none
}

test "where too little was caught, the net and the pipe that the README says are named" (
  seed: u32,
) {
  outcome = scattered_outcome(seed)
  for (shortage, diagnosis) in diagnosed(outcome) {
    if shortage.reason != :too_little { continue }
    if model_wasted_net(outcome, shortage.tap) is some(expected) {
      expect diagnosis == expected
    } else {
      expect diagnosis.story.starts_with("The nets hadn't caught enough to last.")
    }
  }
}

fn model_net_block(works: Works, net: Size, tap: Size) -> Size? {
  first_block(works.network, net, :downhill, ways_between(works.network, net, tap))
}

test "a tap's overflow is never more than was spilled by the nets that weren't cut off" (
  seed: u32,
) {
  outcome = likely_outcome(seed)
  works = outcome.works
  for tap in 0..works.site.taps.size {
    spilled = List
      .filled_by(works.parts.size, node => Size(node))
      .filter(node => model_net_block(works, node, tap) is none)
      .sum(node => outcome.spilled_by(node))
    overflowed = outcome.shortages.filter(
      shortage => shortage.tap == tap and shortage.reason is :tanks_full | :tankless(_)
    )
    expect overflowed.sum(shortage => shortage.liters) <= spilled
  }
}

test "where only nets that are cut off have spilled, the pipe that the README says is named" (
  seed: u32,
) {
  outcome = likely_outcome(seed)
  works = outcome.works
  for tap in 0..works.site.taps.size {
    blocks = reached_from(works.network, tap, :uphill, :any_pipes)
      .filter(node => outcome.spilled_by(node) > 0)
      .map(net => model_net_block(works, net, tap))
    if blocks.has(none) { continue }
    for shortage in outcome.shortages.filter(shortage => shortage.tap == tap) {
      if shortage.reason is :stranded(link) { expect blocks.has(link) }
    }
  }
}

test "a tap that's cut off is told of its pipe, and never of tank room or another net" (seed: u32) {
  outcome = likely_outcome(seed)
  works = outcome.works
  blocks = List.filled_by(works.site.taps.size, tap => {
    first_block(works.network, tap, :uphill, ways_to_tanks(works.network, tap, :uphill))
  })

  for (shortage, diagnosis) in diagnosed(outcome) {
    (story, advice) = (diagnosis.story, diagnosis.advice)
    if blocks[shortage.tap] is not none {
      expect not advice.contains("tank room") and not advice.lower_ascii().contains("add a net")
    }

    is_out_of_water =
      story.starts_with("The tanks ran out, after") or story.starts_with("The nets hadn't")
    if is_out_of_water and blocks[shortage.tap] is some(link) {
      line = works.lines[link]
      (tap, fault) = (works.parts[shortage.tap].name, fault_of(line.link.flow))
      expect advice
        == "No water can reach {tap}, since the pipe from {line.name} {fault}. {model_remedy(works, line)}"
      expect diagnosis.culprit == :pipe(line.number)
    } else {
      expect not advice.contains("No water can reach")
    }
  }
}
