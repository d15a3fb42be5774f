// Seasons on crowded plans, compared with a slow and plain reading of README.md's rules.
import random
import ./blame { Cause, Reason, Shortage }
import ./findings { findings_of }
import ./geometry { Spot }
import ./harvest { Mesh }
import ./network { Heading, Network }
import ./outcome { Outcome }
import ./plan { Pipe, Plan, Tank }
import ./samples { ramp_site }
import ./season { Day }
import ./sites { Site, Tap }
import ./terrain { Terrain }
import ./walks { Way, first_block, kind_and_number, reached_from, steps_on, ways_between }
import ./works { Works }

// The parts stand on a grid, so that many routes are equally long. The slope is gentle enough for
// pipes to reach their limits. Nets and tanks are placed out of order, as after a removal.
fn crowded_works(edit rng: random.Rng) -> Works {
  var site = Site {
    ..ramp_site,
    terrain: Terrain { shore: -9000.0, slope: 0.03 },
    taps: [],
    ordinary_chart: "33333....31..2..",
    drought_chart: "3333........2.......",
  }

  var plan = Plan {}, numbers = List.filled_by(15, i => Size(i + 1))
  rng.shuffle(edit numbers)
  for i, number in numbers {
    (column, row) = (i / 3, i % 3)
    spot = Spot { x: 100 + column * 200, y: 100 + row * 150 }
    match column + rng.below(4) {
      0 | 1 | 2 => site.taps.push(Tap { name: "Tap {i}", spot, needs: 100 + rng.below(300) })
      3 | 5 => plan.tanks[number] = Tank { spot, size: :barrel }
      else => plan.nets[number] = Mesh { spot, facing: 270 }
    }
  }

  places = plan.places(site)
  var pipes = List<Pipe>()
  for from, start in places {
    for to, end in places {
      if (start.x, start.y) >= (end.x, end.y) or start.distance_to(end) > 430.0 { continue }
      if not rng.chance(if end.x - start.x == 200 { 0.5 } else { 0.1 }) { continue }
      bend = Spot { x: (start.x + end.x) / 2, y: rng.below(600) }
      bends: List<Spot> = if rng.chance(0.15) { [bend] } else { [] }
      pipes.push(Pipe { from, to, bends, bore: if rng.chance(0.2) { :wide } else { :thin } })
    }
  }

  Works(site, laid_at_random(plan, pipes, edit rng))
}

fn laid_at_random(plan: Plan, take pipes: List<Pipe>, edit rng: random.Rng) -> Plan {
  rng.shuffle(edit pipes)
  var laid = Plan { ..plan, pipes: Map() }
  for i, pipe in pipes { laid.pipes[i + 1] = pipe }
  laid
}

fn every_open_way(network: Network, way: Way, heading: Heading) -> List<Way> {
  onward = steps_on(network, way, heading, :open_pipes)
  [way] + onward.flat_map(longer => every_open_way(network, longer, heading))
}

// Every way from a net or a tap to a tank, in the order that water tries them.
fn ways_for_water(network: Network, start: Size, heading: Heading) -> List<Way> {
  every_open_way(network, Way { end: start }, heading)
    .filter(way => network.nodes[way.end].role is :tank(_))
    .sorted_by(way => {
      meters = way.links.sum(link => network.links[link].profile.length)
      (meters, kind_and_number(network.nodes[way.end]), way.stops)
    })
}

// `amounts` has what each net caught, or what each tap needs. Returns what each line carried.
fn model_shift(works: Works, edit levels: List<Int>, amounts: [Int], is_night: Bool) -> List<Int> {
  var carried: List<Int> = List.filled(works.lines.size, 0)
  for start in List
      .filled_by(amounts.size, i => i)
      .sorted_by(i => (works.parts[i].node.height, works.parts[i].id.number())) {
    var left = amounts[start]
    if left == 0 { continue }
    for way in ways_for_water(works.network, start, if is_night { :downhill } else { :uphill }) {
      room = works.parts[way.end].node.holds() - levels[way.end]
      var liters = min(left, if is_night { room } else { levels[way.end] })
      for line in way.links {
        liters = min(liters, works.lines[line].link.flow.capacity - carried[line])
      }

      for line in way.links { carried[line] += liters }
      levels[way.end] += if is_night { liters } else { -liters }
      left -= liters
    }
  }

  carried
}

test "water always takes the shortest route that can still carry it" (seed: u32) {
  var rng = random.new(seed)
  works = crowded_works(edit rng)
  var levels: List<Int> = List.filled(works.parts.size, 0)
  for day in Outcome(works, :ordinary).days {
    caught = day.night.accounts.map(account => Int(account.caught))
    needs = works.parts.map(part => Int(part.node.needs()))
    for (shift, amounts, is_night) in [(day.night, caught, true), (day.daytime, needs, false)] {
      carried = model_shift(works, edit levels, amounts, is_night)
      expect shift.levels().map(liters => Int(liters)) == levels
      expect shift.passages.map(passage => Int(passage.liters)) == carried
    }
  }
}

// A pipe's number says when it was laid, so the report is compared by its words, which name it.
fn report_of(outcome: Outcome) -> List<Text> {
  findings_of(outcome).map(finding => {
    diagnosis = finding.diagnosis
    days = finding.days.map(day => "{day}").join(" ")
    "{finding.tap}, {diagnosis.cause.label}, {days}: {diagnosis.story} {diagnosis.advice}"
  })
}

test "the order in which the pipes were laid changes nothing in a season" (seed: u32) {
  var rng = random.new(seed)
  works = crowded_works(edit rng)
  relaid = Works(works.site, laid_at_random(works.plan, works.plan.pipes.values(), edit rng))
  (one, other) = (Outcome(works, :ordinary), Outcome(relaid, :ordinary))
  for i, day in one.days {
    expect day.night.accounts == other.days[i].night.accounts
    expect day.daytime.accounts == other.days[i].daytime.accounts
  }

  expect report_of(one) == report_of(other)
}

fn shuffled<T: Copy>(numbered: Map<Size, T>, edit rng: random.Rng) -> Map<Size, T> {
  var numbers = numbered.keys()
  rng.shuffle(edit numbers)
  Map.of(numbers, number => (number, copy numbered[number]))
}

test "the order in which the nets and tanks were placed changes nothing in a season" (seed: u32) {
  var rng = random.new(seed)
  works = crowded_works(edit rng)
  plan = Plan {
    ..works.plan,
    nets: shuffled(works.plan.nets, edit rng),
    tanks: shuffled(works.plan.tanks, edit rng),
  }

  (one, other) = (Outcome(works, :ordinary), Outcome(Works(works.site, plan), :ordinary))
  for i, day in one.days {
    expect day.night.passages.map(passage => passage.liters)
      == other.days[i].night.passages.map(passage => passage.liters)
    expect day.daytime.passages.map(passage => passage.liters)
      == other.days[i].daytime.passages.map(passage => passage.liters)
  }

  expect report_of(one) == report_of(other)
}

test "the end that a pipe was drawn from changes nothing in a season" (seed: u32) {
  var rng = random.new(seed)
  works = crowded_works(edit rng)
  var plan = copy works.plan
  for _, edit pipe in plan.pipes {
    pipe = Pipe { ..pipe, from: pipe.to, to: pipe.from, bends: pipe.bends.reversed() }
  }

  (one, other) = (Outcome(works, :ordinary), Outcome(Works(works.site, plan), :ordinary))
  expect one.shortages == other.shortages and report_of(one) == report_of(other)
}

// `left` is what hasn't yet been set against a shortage. `unfilled` has the parts that had room.
data Puddle { net: Size, left: Int, unfilled: List<Size> }

// Takes the missing liters from the chosen puddles in turn, if they have that many.
fn cover(edit puddles: List<Puddle>, chosen: [Int], liters: Int) -> Bool {
  if chosen.sum(i => puddles[i].left) < liters { return false }

  var missing = liters
  for i in chosen {
    covered = min(missing, puddles[i].left)
    puddles[i].left -= covered
    missing -= covered
  }

  true
}

fn nets_above(works: Works, tap: Size) -> List<Size> {
  reached_from(works.network, tap, :uphill, :any_pipes)
    .filter(node => works.parts[node].id is :net(_))
}

// The puddles of the tap's nets that overflowed and those that were stranded, in the order of use.
fn puddles_above(works: Works, tap: Size, puddles: [Puddle]) -> (List<Int>, List<Int>) {
  var overflowed = List<Int>(), stranded = List<Int>()
  for net in nets_above(works, tap) {
    ways = ways_between(works.network, net, tap)
    is_cut_off = first_block(works.network, net, :downhill, ways) is not none
    for i, puddle in puddles {
      if puddle.net != net { continue }
      if is_cut_off or ways.any(way => puddle.unfilled.has(way.end)) {
        stranded.push(i)
      } else {
        overflowed.push(i)
      }
    }
  }

  (overflowed, stranded)
}

fn model_cause(works: Works, day: Day, tap: Size, edit puddles: List<Puddle>) -> Cause {
  joined = reached_from(works.network, tap, :either_way, :any_pipes)
  if joined.any(node => day.daytime.accounts[node].held > 0) { return :plumbing }

  nets = nets_above(works, tap)
  if nets.is_empty() { return :collection }
  if nets.all(net => ways_between(works.network, net, tap).is_empty()) { return :storage }

  (overflowed, stranded) = puddles_above(works, tap, puddles)
  if cover(edit puddles, overflowed, day.shortage(tap)) { return :storage }
  _ = cover(edit puddles, stranded + overflowed, day.shortage(tap))
  :collection
}

// Of the full tanks and each net that has none, the report tells of the one that lost the most.
fn expect_main_overflow(works: Works, shortage: Shortage, puddles: [Puddle]) {
  if shortage.reason is not :tanks_full | :tankless(_) { return }

  var lost = Map<Reason, Int>()
  for i in puddles_above(works, shortage.tap, puddles).0 {
    net = puddles[i].net
    reason: Reason = if ways_between(works.network, net, shortage.tap).is_empty() {
      :tankless(net)
    } else {
      :tanks_full
    }

    lost.get_or_insert(reason, 0) += puddles[i].left
  }

  expect lost.get(shortage.reason) == lost.values().max()
}

test "each dry tap is blamed as the README says" (seed: u32) {
  var rng = random.new(seed)
  works = crowded_works(edit rng)
  outcome = Outcome(works, :drought)
  var puddles = List<Puddle>(), causes = List<(Size, Size, Cause)>()
  for number, day in outcome.days {
    unfilled = List
      .filled_by(works.parts.size, node => Size(node))
      .filter(node => day.night.accounts[node].held < works.parts[node].node.holds())
    for net, account in day.night.accounts {
      if account.spilled > 0 {
        puddles.push(Puddle { net, left: account.spilled, unfilled })
      }
    }

    for tap in 0..works.site.taps.size {
      if day.shortage(tap) > 0 {
        expect_main_overflow(works, outcome.shortages[causes.size], puddles)
        causes.push((number, tap, model_cause(works, day, tap, edit puddles)))
      }
    }
  }

  expect outcome.shortages.map(shortage => (shortage.day, shortage.tap, shortage.cause())) == causes
}

// With one tap, no other can have had the water.
test "the nets are said to have caught too little only if they caught less than was needed" (
  seed: u32,
) {
  var rng = random.new(seed)
  crowded = crowded_works(edit rng)
  var site = copy crowded.site
  for i, edit tap in site.taps {
    tap.needs = if i == 0 { 200 + rng.below(1200) } else { 0 }
  }

  works = Works(site, crowded.plan)
  outcome = Outcome(works, :drought)
  for shortage in outcome.shortages.filter(shortage => shortage.reason == :too_little) {
    (so_far, nets) = (outcome.days[..=shortage.day], nets_above(works, 0))
    caught = so_far.sum(day => nets.sum(net => day.night.accounts[net].caught))
    expect caught < site.daily_need() * so_far.size
  }
}

// The claims cover how a story opens. This reads the rest of it back.
test "what the report says happened did happen" (seed: u32) {
  var rng = random.new(seed)
  works = crowded_works(edit rng)
  outcome = Outcome(works, :drought)
  for finding in findings_of(outcome) {
    (story, so_far) = (finding.diagnosis.story, outcome.days[..=finding.days[0]])
    if story.contains("overflowing") {
      expect any day in so_far {
        any node, part in works.parts {
          part.id is :tank(_) and day.night.accounts[node].held == part.node.holds()
        }
      }
    }

    match finding.diagnosis.culprit {
      some(:part(id)) => {
        node = works.node_of(id) else panic("the report names a part of the plan")
        (name, caught) = (works.parts[node].name, outcome.caught_by(node))
        if story.contains("spilled all") {
          expect story.contains("{name} spilled all of its {caught.with_commas()} L")
          expect outcome.days.sum(day => day.night.accounts[node].spilled) == caught
        } else if story.contains("no tank between") {
          spilled = outcome.days.sum(day => day.night.accounts[node].spilled)
          expect story.contains("{name} spilled {spilled.with_commas()} L")
        } else if story.starts_with("{name} still held water") {
          tap = works.parts.first_where(part => part.name == finding.tap) else panic("it's a tap")
          expect story.contains("can't climb") == (works.parts[node].node.height <= tap.node.height)
        } else {
          expect story.contains("{name} lost {outcome.robbed[node].with_commas()} L")
        }
      }
      some(:pipe(number)) => {
        line = works.line(number) else panic("the report names a pipe of the plan")
        (upper, lower) = (works.parts[line.link.upper].name, works.parts[line.link.lower].name)

        // A tap that's cut off keeps its story, and hears of the pipe in the advice.
        advice = finding.diagnosis.advice
        words = if advice.starts_with("No water can reach") { advice } else { story }
        expect words.contains("the pipe from {upper} to {lower} ")
        expect words.contains("carries only {line.link.flow.capacity.with_commas()} L")
          == (line.link.flow.capacity > 0)
      }
      none => expect finding.diagnosis.cause != :plumbing
    }
  }
}
