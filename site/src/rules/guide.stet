// Help for someone who's starting out: the steps to a working plan, and an example.
import ./geometry { Spot }
import ./harvest { Mesh, aim_of }
import ./plan { Pipe, Plan, Tank }
import ./tank_routes { reaches_tank }
import ./works { Works }

pub table Step | text: Str {
  raise_nets   | "Raise a few nets on the green ridge"
  turn_nets    | "Turn them to face the wind"
  add_tank     | "Stand a tank on the slope below"
  pipe_nets    | "Pipe every net down to a tank"
  pipe_taps    | "Pipe a tank down to every tap"
}

const good_aim = 0.95

pub fn Step.is_done(self, works: Works) -> Bool {
  nets = works.plan.nets
  match self {
    :raise_nets => not nets.is_empty()
    :turn_nets =>
      not nets.is_empty() and nets.all((_, net) => aim_of(net, works.site.wind) >= good_aim)
    :add_tank => not works.plan.tanks.is_empty()
    :pipe_nets => not nets.is_empty() and every node, part in works.parts {
      part.id is not :net(_) or reaches_tank(works.network, node, :downhill)
    }
    :pipe_taps => every node, part in works.parts {
      part.id is not :tap(_) or reaches_tank(works.network, node, :uphill)
    }
  }
}

// A first plan for Caleta Sola. Its tank is too small on purpose, to give the report something to
// say.
pub fn example_plan() -> Plan {
  var plan = Plan {}
  plan.tanks[1] = Tank { spot: Spot { x: 480, y: 300 }, size: :small }
  for i, (x, y) in [(620, 250), (680, 340), (595, 190)] {
    plan.nets[i + 1] = Mesh { spot: Spot { x, y }, facing: 240 }
    plan.pipes[i + 1] = Pipe { from: :net(i + 1), to: :tank(1) }
  }

  plan.pipes[4] = Pipe { from: :tank(1), to: :tap(0) }
  plan.pipes[5] = Pipe { from: :tap(0), to: :tap(1) }
  plan
}
