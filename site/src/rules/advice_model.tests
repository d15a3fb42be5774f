// Which tank or net the report names, on scattered plans, compared with a plain reading of
// README.md's rules.
import random
import ./blame { Shortage }
import ./diagnosis { Diagnosis }
import ./faults { fault_of }
import ./findings { findings_of }
import ./outcome { Outcome }
import ./plan { PartId, Pipe, TankSize }
import ./samples { plan_of }
import ./sites { Village, Year }
import ./tank_routes { reaches_tank }
import ./works { Line, Works }

// The pipes join parts at random, so many are blocked or lead the wrong way.
fn scattered_outcome(seed: u32) -> Outcome {
  var rng = random.new(seed)
  site = Village.all[rng.below(4)].site()
  nets = List.filled_by(4, _ => (500 + rng.below(400), 100 + rng.below(400)))
  tanks = List.filled_by(3, _ => (200 + rng.below(500), 100 + rng.below(400), TankSize.barrel))
  ids = plan_of(site.wind, nets, tanks, []).places(site).keys()
  chance = 0.1 + rng.float() * 0.25
  var pipes = List<(PartId, PartId)>()
  for i, from in ids {
    for to in ids[..i] {
      if rng.chance(chance) { pipes.push((from, to)) }
    }
  }

  rng.shuffle(edit pipes)
  Outcome(Works(site, plan_of(site.wind, nets, tanks, pipes)), :ordinary)
}

// These are laid as a player might, mostly from net to tank to tap. So tanks fill and run out,
// while some of the pipes on either side are blocked.
fn likely_outcome(seed: u32) -> Outcome {
  var rng = random.new(seed)
  site = Village.all[rng.below(4)].site()
  nets = List.filled_by(5, _ => (550 + rng.below(350), 100 + rng.below(400)))
  tanks = List.filled_by(2, _ => (350 + rng.below(450), 100 + rng.below(400), TankSize.barrel))
  var plan = plan_of(site.wind, nets, tanks, [])
  ids = plan.places(site).keys()
  for i, from in ids {
    for to in ids[..i] {
      chance = match (from, to) {
        (:net(_), :tap(_)) => 0.02
        (:net(_), :net(_)) => 0.1
        else => 0.5
      }

      if rng.chance(chance) {
        plan.pipes[plan.pipes.size + 1] = Pipe { from, to, has_valves: rng.chance(0.7) }
      }
    }
  }

  Outcome(Works(site, plan), Year.all[rng.below(2)])
}

// `stops` has the kind and the number of each part on the way.
data Trace { end: Size, lines: List<Line> = [], stops: List<(Int, Int)> = [] }

table kind_and_number(id: PartId) -> (Int, Int) {
  :net(number)  => (0, number)
  :tank(number) => (1, number)
  :tap(number)  => (2, number)
}

// The way to each tank by the fewest pipes, open or not. They're listed by that count, and then by
// the tank's number.
fn traces_to_tanks(works: Works, start: Size, goes_up: Bool, goes_down: Bool) -> List<Trace> {
  var traces: List<Trace> = [Trace { end: start }]
  for pipes in 0..works.parts.size {
    var longer = List<Trace>()
    for trace in traces.filter(trace => trace.lines.size == pipes) {
      for line in works.lines {
        (upper, lower) = (line.link.upper, line.link.lower)
        if not (goes_up and trace.end == lower or goes_down and trace.end == upper) { continue }
        end = if trace.end == lower { upper } else { lower }
        stops = trace.stops + [kind_and_number(works.parts[end].id)]
        longer.push(Trace { end, lines: trace.lines + [line], stops })
      }
    }

    for trace in longer.sorted_by(trace => trace.stops) {
      if traces.all(known => known.end != trace.end) { traces.push(trace) }
    }
  }

  traces
    .filter(trace => works.parts[trace.end].id is :tank(_))
    .sorted_by(trace => (trace.lines.size, works.parts[trace.end].id.number()))
}

// Each shortage, with what the report says of it.
fn diagnosed(outcome: Outcome) -> List<(Shortage, Diagnosis)> {
  findings = findings_of(outcome)
  outcome.shortages.map(shortage => {
    tap = outcome.works.parts[shortage.tap].name
    finding = findings.first_where(finding => finding.tap == tap and finding.days.has(shortage.day))
      else panic("every shortage is reported")
    (shortage, finding.diagnosis)
  })
}

// A remedy asks for an end to be moved only if one of them can be.
fn model_remedy(works: Works, line: Line) -> Text {
  flow = line.link.flow
  can_move =
    [line.link.upper, line.link.lower].any(end => works.parts[end].id is :net(_) | :tank(_))
  match (flow.blockage, can_move) {
    (some(:too_flat), true) => "Raise its upper end, or lower the other."
    (some(:too_flat), false) => "Taps can't be moved, so give each tap its own pipe from a tank."
    (some(:ground_too_high), true) => "Bend it round the high ground, or start it higher."
    (some(:ground_too_high), false) =>
      "Bend it round the high ground, or give each tap its own pipe from a tank."
    _ if flow.lost_to_air > 0 => "Fit air valves, or bend it round the humps."
    else => "Widen it, give it more fall, or lay a second route."
  }
}

test "a finding that points to a pipe ends with a remedy that suits the pipe's ends" (seed: u32) {
  outcome = likely_outcome(seed)
  for finding in findings_of(outcome) {
    if finding.diagnosis.culprit is some(:pipe(number)) {
      line = outcome.works.line(number) else panic("the report names a pipe of the plan")
      expect finding.diagnosis.advice.ends_with(model_remedy(outcome.works, line))
    }
  }
}

fn model_plumbing(outcome: Outcome, shortage: Shortage) -> Diagnosis {
  (works, daytime) = (outcome.works, outcome.days[shortage.day].daytime)
  tap = works.parts[shortage.tap]
  above = traces_to_tanks(works, shortage.tap, true, false)
  if above.first_where(trace => daytime.accounts[trace.end].held > 0) is some(trace) {
    line = trace.lines.first_where(line => {
      link = works.lines.find(line) else panic("it's one of the lines")
      daytime.passages[link].liters == line.link.flow.capacity
    }) else panic("some pipe kept the water back")

    (tank, flow) = (works.parts[trace.end], line.link.flow)
    return Diagnosis {
      cause: :plumbing,
      story: "{tank.name} still held water, but the pipe from {line.name} {fault_of(flow)}.",
      advice: model_remedy(works, line),
      culprit: :pipe(line.number),
    }
  }

  tanks = traces_to_tanks(works, shortage.tap, true, true)
    .filter(trace => daytime.accounts[trace.end].held > 0)
    .map(trace => works.parts[trace.end])
  if tanks.first_where(tank => tank.node.height > tap.node.height) is some(tank) {
    return Diagnosis {
      cause: :plumbing,
      story: "{tank.name} still held water, but no pipes run down from it to {tap.name}.",
      advice: "Pipe it down to {tap.name}, round any high ground.",
      culprit: :part(tank.id),
    }
  }

  Diagnosis {
    cause: :plumbing,
    story: "{tanks[0].name} still held water, but it's no higher than {tap.name}, and water can't climb.",
    advice: "Keep more of the water in a tank that's above the tap.",
    culprit: :part(tanks[0].id),
  }
}

test "a plumbing story is of the tank that the README says" (seed: u32) {
  outcome = scattered_outcome(seed)
  for (shortage, diagnosis) in diagnosed(outcome) {
    if diagnosis.cause == :plumbing { expect diagnosis == model_plumbing(outcome, shortage) }
  }
}

fn model_wasted_net(outcome: Outcome, tap: Size) -> Diagnosis? {
  works = outcome.works
  above = traces_to_tanks(works, tap, true, false).map(trace => trace.end)
  for number in works.plan.nets.keys().sorted() {
    net = works.node_of(:net(number)) else panic("every net is built")
    caught = outcome.days.sum(day => day.night.accounts[net].caught)
    if caught == 0 or reaches_tank(works.network, net, :downhill) { continue }

    opening =
      "Too little reached the tanks. Net {number} spilled all of its {caught.with_commas()} L"
    traces = traces_to_tanks(works, net, false, true)
    if traces.is_empty() {
      return Diagnosis {
        cause: :collection,
        story: "{opening}.",
        advice: "Give it a pipe that runs down to a tank.",
        culprit: :part(:net(number)),
      }
    }

    if traces.first_where(trace => above.has(trace.end)) is some(trace) {
      line = trace.lines.filter(line => line.link.flow.blockage is not none)[0]
      return Diagnosis {
        cause: :collection,
        story: "{opening}, since the pipe from {line.name} {fault_of(line.link.flow)}.",
        advice: model_remedy(works, line),
        culprit: :pipe(line.number),
      }
    }
  }

  none
}

test "where too little was caught, the net and the pipe that the README says are named" (
  seed: u32,
) {
  outcome = scattered_outcome(seed)
  for (shortage, diagnosis) in diagnosed(outcome) {
    if shortage.reason != :too_little { continue }
    if model_wasted_net(outcome, shortage.tap) is some(expected) {
      expect diagnosis == expected
    } else {
      expect diagnosis.story.starts_with("The nets hadn't caught enough to last.")
    }
  }
}

// The parts that the start's water could get to, or those whose water could get to it.
fn open_reach(works: Works, start: Size, goes_down: Bool) -> List<Size> {
  var reached: List<Size> = [start]
  for _ in works.parts {
    for link in works.network.links.filter(link => link.flow.blockage is none) {
      (from, to) = if goes_down { (link.upper, link.lower) } else { (link.lower, link.upper) }
      if reached.has(from) and not reached.has(to) { reached.push(to) }
    }
  }

  reached
}

// The pipe to name, if tanks lie between the net and the tap, and it has no open route to any.
fn model_net_block(works: Works, net: Size, tap: Size) -> Line? {
  above = traces_to_tanks(works, tap, true, false).map(trace => trace.end)
  traces = traces_to_tanks(works, net, false, true).filter(trace => above.has(trace.end))
  reached = open_reach(works, net, true)
  if traces.is_empty() or traces.any(trace => reached.has(trace.end)) { return none }
  traces[0].lines.filter(line => line.link.flow.blockage is not none)[0]
}

test "a tap's overflow is never more than was spilled by the nets that weren't cut off" (
  seed: u32,
) {
  outcome = likely_outcome(seed)
  works = outcome.works
  for tap in 0..works.site.taps.size {
    spilled = List
      .filled_by(works.parts.size, node => Size(node))
      .filter(node => model_net_block(works, node, tap) is none)
      .sum(node => outcome.spilled_by(node))
    overflowed = outcome.shortages.filter(
      shortage => shortage.tap == tap and shortage.reason is :tanks_full | :tankless(_)
    )
    expect overflowed.sum(shortage => shortage.liters) <= spilled
  }
}

test "where only nets that are cut off have spilled, the pipe that the README says is named" (
  seed: u32,
) {
  outcome = likely_outcome(seed)
  works = outcome.works
  for tap in 0..works.site.taps.size {
    blocks = works.network.all_routes_from(tap, :uphill)
      .filter(route => outcome.spilled_by(route.end()) > 0)
      .map(route => model_net_block(works, route.end(), tap)?.number)
    if blocks.has(none) { continue }
    for shortage in outcome.shortages.filter(shortage => shortage.tap == tap) {
      if shortage.reason is :stranded(link) { expect blocks.has(works.lines[link].number) }
    }
  }
}

// The pipe to name, if pipes lead down to the tap from a tank, and no such route is open.
fn model_tap_block(works: Works, tap: Size) -> Line? {
  traces = traces_to_tanks(works, tap, true, false)
  reached = open_reach(works, tap, false)
  if traces.is_empty() or traces.any(trace => reached.has(trace.end)) { return none }
  traces[0].lines.filter(line => line.link.flow.blockage is not none)[0]
}

test "a tap that's cut off is told of its pipe, and never of tank room or another net" (seed: u32) {
  outcome = likely_outcome(seed)
  works = outcome.works
  blocks = List.filled_by(works.site.taps.size, tap => model_tap_block(works, tap))
  for (shortage, diagnosis) in diagnosed(outcome) {
    (story, advice) = (diagnosis.story, diagnosis.advice)
    if blocks[shortage.tap] is not none {
      expect not advice.contains("tank room") and not advice.lower_ascii().contains("add a net")
    }

    is_out_of_water =
      story.starts_with("The tanks ran out, after") or story.starts_with("The nets hadn't")
    if is_out_of_water and blocks[shortage.tap] is some(line) {
      (tap, fault) = (works.parts[shortage.tap].name, fault_of(line.link.flow))
      expect advice
        == "No water can reach {tap}, since the pipe from {line.name} {fault}. {model_remedy(works, line)}"
      expect diagnosis.culprit == :pipe(line.number)
    } else {
      expect not advice.contains("No water can reach")
    }
  }
}
