// Plans that are drawn at random, for the models of a season and of its blame.
import random
import ./geometry { Spot }
import ./harvest { Mesh }
import ./outcome { Outcome }
import ./plan { PartId, Pipe, Plan, Tank, TankSize }
import ./samples { plan_of, ramp_site }
import ./sites { Site, Tap, Village, Year }
import ./terrain { Terrain }
import ./works { Works }

// The parts stand on a grid, so that many routes are equally long. The slope is gentle enough for
// pipes to reach their limits. Nets and tanks are placed out of order, as after a removal.
pub fn grid_works(edit rng: random.Rng) -> Works {
  var site = Site {
    ..ramp_site,
    terrain: Terrain { shore: -9000.0, slope: 0.03 },
    taps: [],
    ordinary_chart: "33333....31..2..",
    drought_chart: "3333........2.......",
  }

  var plan = Plan {}, numbers = List.filled_by(15, i => Size(i + 1))
  rng.shuffle(edit numbers)
  for i, number in numbers {
    (column, row) = (i / 3, i % 3)
    spot = Spot { x: 100 + column * 200, y: 100 + row * 150 }
    match column + rng.below(4) {
      0 | 1 | 2 => site.taps.push(Tap { name: "Tap {i}", spot, needs: 100 + rng.below(300) })
      3 | 5 => plan.tanks[number] = Tank { spot, size: :barrel }
      else => plan.nets[number] = Mesh { spot, facing: 270 }
    }
  }

  places = plan.places(site)
  var pipes = List<Pipe>()
  for from, start in places {
    for to, end in places {
      if (start.x, start.y) >= (end.x, end.y) or start.distance_to(end) > 430.0 { continue }
      if not rng.chance(if end.x - start.x == 200 { 0.5 } else { 0.1 }) { continue }
      bend = Spot { x: (start.x + end.x) / 2, y: rng.below(600) }
      bends: List<Spot> = if rng.chance(0.15) { [bend] } else { [] }
      pipes.push(Pipe { from, to, bends, bore: if rng.chance(0.2) { :wide } else { :thin } })
    }
  }

  Works(site, laid_at_random(plan, pipes, edit rng))
}

pub fn laid_at_random(plan: Plan, take pipes: List<Pipe>, edit rng: random.Rng) -> Plan {
  rng.shuffle(edit pipes)
  var laid = Plan { ..plan, pipes: Map() }
  for i, pipe in pipes { laid.pipes[i + 1] = pipe }
  laid
}

// The pipes join parts at random, so many are blocked or lead the wrong way.
pub fn scattered_outcome(seed: u32) -> Outcome {
  var rng = random.new(seed)
  site = Village.all[rng.below(4)].site()
  nets = List.filled_by(4, _ => (500 + rng.below(400), 100 + rng.below(400)))
  tanks = List.filled_by(3, _ => (200 + rng.below(500), 100 + rng.below(400), TankSize.barrel))
  ids = plan_of(site.wind, nets, tanks, []).places(site).keys()
  chance = 0.1 + rng.float() * 0.25
  var pipes = List<(PartId, PartId)>()
  for i, from in ids {
    for to in ids[..i] {
      if rng.chance(chance) { pipes.push((from, to)) }
    }
  }

  rng.shuffle(edit pipes)
  Outcome(Works(site, plan_of(site.wind, nets, tanks, pipes)), :ordinary)
}

// These are laid as a player might, mostly from net to tank to tap. So tanks fill and run out,
// while some of the pipes on either side are blocked.
pub fn likely_outcome(seed: u32) -> Outcome {
  var rng = random.new(seed)
  site = Village.all[rng.below(4)].site()
  nets = List.filled_by(5, _ => (550 + rng.below(350), 100 + rng.below(400)))
  tanks = List.filled_by(2, _ => (350 + rng.below(450), 100 + rng.below(400), TankSize.barrel))
  var plan = plan_of(site.wind, nets, tanks, [])
  ids = plan.places(site).keys()
  for i, from in ids {
    for to in ids[..i] {
      chance = match (from, to) {
        (:net(_), :tap(_)) => 0.02
        (:net(_), :net(_)) => 0.1
        else => 0.5
      }

      if rng.chance(chance) {
        plan.pipes[plan.pipes.size + 1] = Pipe { from, to, has_valves: rng.chance(0.7) }
      }
    }
  }

  Outcome(Works(site, plan), Year.all[rng.below(2)])
}
