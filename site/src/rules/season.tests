import ./nearest { room_in }
import ./samples { Sketch, Step, net, piped, season_of, tank, tap }

fn drawn(days: [Day], node: Size) -> List<Liters> {
  days.map(day => day.daytime.accounts[node].used)
}

test "a tank carries a tap through clear weather, until it's empty" {
  network = piped([net(308), tank(204, 500), tap(100, 200)], [(0, 1), (1, 2)])
  days = season_of(network, [700, 0, 0, 0, 250])
  expect drawn(days, 2) == [200, 200, 100, 0, 200]
  expect days.map(day => day.shortage(2)) == [0, 0, 100, 200, 0]
  expect totals(days) == Totals { collected: 950, stored: 50, used: 700, spilled: 200 }
}

test "a net that's piped straight to a tap spills everything" {
  days = season_of(piped([net(300), tap(100, 200)], [(0, 1)]), [700])
  expect totals(days) == Totals { collected: 700, stored: 0, used: 0, spilled: 700 }
}

test "a full tank passes water on, and a tap empties the nearer tank first" {
  nodes = [net(412), tank(308, 300), tank(204, 1000), tap(100, 200)]
  days = season_of(piped(nodes, [(0, 1), (1, 2), (2, 3)]), [600, 0, 0])
  expect days[0].night.levels() == [0, 300, 300, 0]
  expect days.map(day => day.daytime.levels()) == [[0, 300, 100, 0], [0, 200, 0, 0], [0, 0, 0, 0]]
}

test "nets that share a pipe share its limit" {
  nodes = [net(333), net(229), tank(200, 5000)]
  days = season_of(piped(nodes, [(0, 1), (1, 2)]), [400])
  expect days[0].night.passages.map(passage => passage.liters) == [100, 500]
  expect days[0].night.accounts[0].spilled == 300
}

test "when water is short, the lowest tap gets it first" {
  nodes = [net(400), tank(300, 1000), tap(150, 200), tap(100, 200)]
  days = season_of(piped(nodes, [(0, 1), (1, 2), (1, 3)]), [250])
  expect drawn(days, 2) == [50] and drawn(days, 3) == [200]
}

test "a pipe that was full all night can still feed a tap by day" {
  nodes = [net(333), tank(229, 300), tap(200, 300), tank(100, 5000)]
  expect drawn(season_of(piped(nodes, [(0, 1), (1, 2), (2, 3)]), [1000]), 2) == [300]
}

test "a tank below a tap gives it nothing" {
  days = season_of(piped([net(300), tank(100, 500), tap(150, 200)], [(0, 1), (1, 2)]), [400])
  expect drawn(days, 2) == [0] and totals(days).stored == 400
}

test "a season with no nights, or no nodes, is empty" {
  nothing = Totals { collected: 0, stored: 0, used: 0, spilled: 0 }
  expect totals(season_of(piped([net(10)], []), [])) == nothing
  expect totals(season_of(piped([], []), [100])) == nothing
}

// Whether some chain of pipes with room to spare leads down from one node to the other.
fn could_send(shift: Shift, from: Size, to: Size) -> Bool {
  from == to or List.filled_by(shift.passages.size, link => link).any(link => {
    shift.passages[link].from == from
      and shift.spare(link) > 0
      and could_send(shift, shift.passages[link].to, to)
  })
}

test "no water is spilled or held back while a pipe could take it where it's wanted" (
  sketch: Sketch,
  nights: [Step; 4],
) {
  network = sketch.network()
  for day in season_of(network, nights.map(step => Liters(step * 150))) {
    for from in 0..6 {
      for to in 0..6 {
        if day.night.accounts[from].spilled > 0 and room_in(day.night, to) > 0 {
          expect not could_send(day.night, from, to)
        }

        if day.daytime.accounts[from].held > 0 and day.shortage(to) > 0 {
          expect not could_send(day.daytime, from, to)
        }
      }
    }

    expect day.daytime.accounts.all(account => account.spilled == 0)
  }
}
