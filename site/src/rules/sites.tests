// Every medal can be won. These plans were found by a search, and are cheaper than the limits by
// enough to leave a person some room.
import ./geometry { Spot }
import ./outcome { Medal, Outcome }
import ./plan { Pipe, Plan, TankSize }
import ./weather { longest_clear_spell }
import ./works { Works }

fn medals_for(
  village: Village,
  year: Year,
  nets: [(Int, Int)],
  tanks: [(Int, Int, TankSize)],
  pipes: [Pipe],
) -> List<Medal> {
  site = village.site()
  var plan = Plan {}
  for (x, y) in nets { _ = plan.add_net(site, Spot { x, y }, site.wind / 15 * 15) }
  for (x, y, size) in tanks { _ = plan.add_tank(site, Spot { x, y }, size) }
  for pipe in pipes { _ = plan.add_pipe(site, pipe) }
  Outcome(Works(site, plan), year).medals()
}

test "Caleta Sola can be watered thriftily" {
  medals = medals_for(
    :caleta,
    :ordinary,
    [(535, 259), (586, 271), (616, 299)],
    [(485, 269, :medium)],
    [
      Pipe { from: :net(3), to: :net(2) },
      Pipe { from: :tap(0), to: :tank(1) },
      Pipe { from: :net(1), to: :net(2) },
      Pipe { from: :net(1), to: :tank(1) },
      Pipe { from: :tap(0), to: :tap(1) },
    ],
  )
  expect medals == [:running, :thrifty]
}

test "Caleta Sola can be carried through its drought" {
  medals = medals_for(
    :caleta,
    :drought,
    [(612, 235), (555, 262), (617, 279), (648, 306)],
    [(495, 279, :large)],
    [
      Pipe { from: :tap(1), to: :tap(0) },
      Pipe { from: :net(3), to: :net(1) },
      Pipe { from: :net(4), to: :net(3) },
      Pipe { from: :tap(0), to: :tank(1) },
      Pipe { from: :net(2), to: :tank(1) },
      Pipe { from: :net(2), to: :net(3) },
    ],
  )
  expect medals == [:drought_proof]
}

test "Las Jorobas can be watered thriftily" {
  medals = medals_for(
    :jorobas,
    :ordinary,
    [(829, 255), (856, 225), (856, 325), (881, 358)],
    [(827, 296, :large)],
    [
      Pipe { from: :net(3), to: :tank(1), has_valves: true },
      Pipe { from: :tank(1), to: :tap(0) },
      Pipe { from: :net(2), to: :net(1) },
      Pipe { from: :tank(1), to: :net(1), has_valves: true },
      Pipe { from: :tank(1), to: :tap(1) },
      Pipe { from: :net(4), to: :net(3) },
    ],
  )
  expect medals == [:running, :thrifty]
}

test "Las Jorobas can be carried through its drought" {
  medals = medals_for(
    :jorobas,
    :drought,
    [(837, 247), (839, 187), (885, 348), (886, 389), (884, 475)],
    [(830, 307, :large)],
    [
      Pipe { from: :tank(1), to: :tap(1) },
      Pipe { from: :net(2), to: :tank(1) },
      Pipe { from: :tap(0), to: :tank(1) },
      Pipe { from: :net(5), to: :tank(1), has_valves: true },
      Pipe { from: :net(3), to: :net(4) },
      Pipe { from: :tank(1), to: :net(1), has_valves: true },
      Pipe { from: :tank(1), to: :net(3) },
    ],
  )
  expect medals == [:drought_proof]
}

test "El Cuchillo can be watered thriftily" {
  medals = medals_for(
    :cuchillo,
    :ordinary,
    [(504, 335), (516, 293), (790, 289), (774, 326), (745, 359)],
    [(466, 354, :medium), (496, 405, :small)],
    [
      Pipe { from: :tank(2), to: :tank(1) },
      Pipe { from: :net(4), to: :net(3) },
      Pipe { from: :tank(1), to: :net(1) },
      Pipe { from: :tank(1), to: :tap(2) },
      Pipe { from: :tap(0), to: :tap(1), bore: :wide },
      Pipe { from: :tank(2), to: :net(5) },
      Pipe { from: :net(4), to: :net(5) },
      Pipe { from: :tank(2), to: :tap(1) },
      Pipe { from: :net(2), to: :net(1) },
    ],
  )
  expect medals == [:running, :thrifty]
}

test "El Cuchillo can be carried through its drought" {
  medals = medals_for(
    :cuchillo,
    :drought,
    [(493, 302), (512, 338), (773, 347), (801, 305), (766, 264), (744, 306), (484, 262)],
    [(420, 323, :large)],
    [
      Pipe { from: :net(6), to: :net(4) },
      Pipe { from: :net(5), to: :net(7) },
      Pipe { from: :tap(1), to: :tank(1) },
      Pipe { from: :tank(1), to: :net(7) },
      Pipe { from: :net(3), to: :net(2) },
      Pipe { from: :net(1), to: :net(2) },
      Pipe { from: :net(6), to: :net(2) },
      Pipe { from: :net(2), to: :tank(1) },
      Pipe { from: :tap(0), to: :tank(1) },
      Pipe { from: :tank(1), to: :tap(2) },
    ],
  )
  expect medals == [:drought_proof]
}

test "Dos Pueblos can be watered thriftily" {
  medals = medals_for(
    :pueblos,
    :ordinary,
    [(867, 255), (835, 285), (823, 371), (850, 341), (757, 429), (788, 396)],
    [(746, 383, :large), (412, 492, :small)],
    [
      Pipe { from: :net(6), to: :tank(1) },
      Pipe { from: :tank(2), to: :tap(2) },
      Pipe { from: :net(5), to: :tank(1) },
      Pipe { from: :net(2), to: :net(1) },
      Pipe { from: :tap(0), to: :tank(1) },
      Pipe { from: :net(3), to: :net(4) },
      Pipe { from: :tank(2), to: :tap(1) },
      Pipe { from: :net(6), to: :net(3) },
      Pipe { from: :tap(0), to: :tank(2) },
      Pipe { from: :net(2), to: :tank(1) },
    ],
  )
  expect medals == [:running, :thrifty]
}

test "Dos Pueblos can be carried through its drought" {
  medals = medals_for(
    :pueblos,
    :drought,
    [
      (843, 311), (825, 352), (873, 280), (727, 434), (804, 388), (606, 116), (764, 408),
      (574, 140),
    ],
    [(693, 412, :cistern)],
    [
      Pipe { from: :net(4), to: :net(7) },
      Pipe { from: :tank(1), to: :net(8) },
      Pipe { from: :net(7), to: :net(5), bore: :wide },
      Pipe { from: :tap(1), to: :tap(0) },
      Pipe { from: :net(5), to: :net(2), bore: :wide },
      Pipe { from: :net(6), to: :net(8) },
      Pipe { from: :net(1), to: :net(3) },
      Pipe { from: :net(7), to: :tank(1) },
      Pipe { from: :net(1), to: :net(2) },
      Pipe { from: :tap(0), to: :tap(2) },
      Pipe { from: :tank(1), to: :net(4) },
      Pipe { from: :tap(0), to: :tank(1) },
    ],
  )
  expect medals == [:drought_proof]
}

test "every season has 60 nights, and its drought has the longer clear spell" {
  site = each(Village.all).site()
  expect site.nights(:ordinary).size == 60 and site.nights(:drought).size == 60
  expect longest_clear_spell(site.nights(:drought)) > longest_clear_spell(site.nights(:ordinary))
  expect site.thrifty_price < site.budget
  expect Set.of(site.taps.map(tap => tap.name)).size == site.taps.size
  expect site.taps.all(tap => not site.terrain.is_sea(tap.spot))
}
