// Where the water goes on generated plans, compared with a slow and plain reading of README.md's
// rules.
import random
import ./findings { findings_of }
import ./generated { grid_works, laid_at_random }
import ./network { Heading, Network }
import ./outcome { Outcome }
import ./plan { Pipe, Plan }
import ./walks { Way, kind_and_number, steps_on }
import ./works { Works }

fn every_open_way(network: Network, way: Way, heading: Heading) -> List<Way> {
  onward = steps_on(network, way, heading, :open_pipes)
  [way] + onward.flat_map(longer => every_open_way(network, longer, heading))
}

// Every way from a net or a tap to a tank, in the order that water tries them.
fn ways_for_water(network: Network, start: Size, heading: Heading) -> List<Way> {
  every_open_way(network, Way { end: start }, heading)
    .filter(way => network.nodes[way.end].role is :tank(_))
    .sorted_by(way => {
      meters = way.links.sum(link => network.links[link].profile.length)
      (meters, kind_and_number(network.nodes[way.end]), way.stops)
    })
}

// `amounts` has what each net caught, or what each tap needs. Returns what each line carried.
fn model_shift(works: Works, edit levels: List<Int>, amounts: [Int], is_night: Bool) -> List<Int> {
  var carried: List<Int> = List.filled(works.lines.size, 0)
  for start in List
      .filled_by(amounts.size, i => i)
      .sorted_by(i => (works.parts[i].node.height, works.parts[i].id.number())) {
    var left = amounts[start]
    if left == 0 { continue }
    for way in ways_for_water(works.network, start, if is_night { :downhill } else { :uphill }) {
      room = works.parts[way.end].node.holds() - levels[way.end]
      var liters = min(left, if is_night { room } else { levels[way.end] })
      for line in way.links {
        liters = min(liters, works.lines[line].link.flow.capacity - carried[line])
      }

      for line in way.links { carried[line] += liters }
      levels[way.end] += if is_night { liters } else { -liters }
      left -= liters
    }
  }

  carried
}

test "water always takes the shortest route that can still carry it" (seed: u32) {
  var rng = random.new(seed)
  works = grid_works(edit rng)
  var levels: List<Int> = List.filled(works.parts.size, 0)
  for day in Outcome(works, :ordinary).days {
    caught = day.night.accounts.map(account => Int(account.caught))
    needs = works.parts.map(part => Int(part.node.needs()))
    for (shift, amounts, is_night) in [(day.night, caught, true), (day.daytime, needs, false)] {
      carried = model_shift(works, edit levels, amounts, is_night)
      expect shift.levels().map(liters => Int(liters)) == levels
      expect shift.passages.map(passage => Int(passage.liters)) == carried
    }
  }
}

// A pipe's number says when it was laid, so the report is compared by its words, which name it.
fn report_of(outcome: Outcome) -> List<Text> {
  findings_of(outcome).map(finding => {
    diagnosis = finding.diagnosis
    days = finding.days.map(day => "{day}").join(" ")
    "{finding.tap}, {diagnosis.cause.label}, {days}: {diagnosis.story} {diagnosis.advice}"
  })
}

test "the order in which the pipes were laid changes nothing in a season" (seed: u32) {
  var rng = random.new(seed)
  works = grid_works(edit rng)
  relaid = Works(works.site, laid_at_random(works.plan, works.plan.pipes.values(), edit rng))
  (one, other) = (Outcome(works, :ordinary), Outcome(relaid, :ordinary))
  for i, day in one.days {
    expect day.night.accounts == other.days[i].night.accounts
    expect day.daytime.accounts == other.days[i].daytime.accounts
  }

  expect report_of(one) == report_of(other)
}

fn shuffled<T: Copy>(numbered: Map<Size, T>, edit rng: random.Rng) -> Map<Size, T> {
  var numbers = numbered.keys()
  rng.shuffle(edit numbers)
  Map.of(numbers, number => (number, copy numbered[number]))
}

test "the order in which the nets and tanks were placed changes nothing in a season" (seed: u32) {
  var rng = random.new(seed)
  works = grid_works(edit rng)
  plan = Plan {
    ..works.plan,
    nets: shuffled(works.plan.nets, edit rng),
    tanks: shuffled(works.plan.tanks, edit rng),
  }

  (one, other) = (Outcome(works, :ordinary), Outcome(Works(works.site, plan), :ordinary))
  for i, day in one.days {
    expect day.night.passages.map(passage => passage.liters)
      == other.days[i].night.passages.map(passage => passage.liters)
    expect day.daytime.passages.map(passage => passage.liters)
      == other.days[i].daytime.passages.map(passage => passage.liters)
  }

  expect report_of(one) == report_of(other)
}

test "the end that a pipe was drawn from changes nothing in a season" (seed: u32) {
  var rng = random.new(seed)
  works = grid_works(edit rng)
  var plan = copy works.plan
  for _, edit pipe in plan.pipes {
    pipe = Pipe { ..pipe, from: pipe.to, to: pipe.from, bends: pipe.bends.reversed() }
  }

  (one, other) = (Outcome(works, :ordinary), Outcome(Works(works.site, plan), :ordinary))
  expect one.shortages == other.shortages and report_of(one) == report_of(other)
}
