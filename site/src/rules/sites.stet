// The four villages, with their land, their weather and their money.
import json { Json }
import ./geometry { Bearing, Point, Spot }
import ./hydraulics { Liters }
import ./terrain { Ridge, Terrain }
import ./weather { Night, nights_from }

pub table Year | label: Str {
  ordinary     | "Ordinary year"
  drought      | "Drought year"
}

pub data Tap { name: Text, spot: Spot, needs: Liters }

pub data Site {
  name: Text,
  story: Text,
  terrain: Terrain,
  taps: List<Tap>,
  wind: Bearing,
  swing: Size,
  ordinary_chart: Text,
  drought_chart: Text,
  budget: Int,
  thrifty_price: Int,
}

pub fn Site.nights(self, year: Year) -> List<Night> {
  nights_from(if year == :ordinary { @ordinary_chart } else { @drought_chart }, @wind, @swing)
}

pub fn Site.daily_need(self) -> Int { @taps.sum(tap => tap.needs) }

pub type Village = caleta | jorobas | cuchillo | pueblos

pub Village is Json

pub fn Village.site(self) -> Site {
  match self {
    :caleta => caleta
    :jorobas => jorobas
    :cuchillo => cuchillo
    :pueblos => pueblos
  }
}

// Each end of a ridge is its x, its y and its height.
fn ridge(from: (F64, F64, F64), to: (F64, F64, F64), width: F64) -> Ridge {
  Ridge {
    from: Point { x: from.0, y: from.1 },
    to: Point { x: to.0, y: to.1 },
    from_height: from.2,
    to_height: to.2,
    width,
  }
}

const caleta = Site {
  name: "Caleta Sola",
  story: "A fishing cove under one broad ridge. The water truck has stopped coming, and the fog rolls over the ridge most nights.",
  terrain: Terrain {
    shore: 170.0,
    slope: 0.06,
    roughness: 17.0,
    ridges: [
      ridge((610.0, 130.0, 268.0), (740.0, 440.0, 250.0), 165.0),
      ridge((110.0, 70.0, 38.0), (330.0, 90.0, 30.0), 62.0),
      ridge((170.0, 610.0, 26.0), (400.0, 600.0, 22.0), 48.0),
    ],
  },
  taps: [
    Tap { name: "Plaza", spot: Spot { x: 290, y: 330 }, needs: 300 },
    Tap { name: "Quay", spot: Spot { x: 235, y: 470 }, needs: 150 },
  ],
  wind: 240,
  swing: 12,
  ordinary_chart: "2332321..23322....2332123.......3322.232.....12332......2321",
  drought_chart: "232232...1232.....23221...........232.12.......2232......121",
  budget: 6000,
  thrifty_price: 3400,
}

const jorobas = Site {
  name: "Las Jorobas",
  story: "The best fog is on the far ridge, and two humps lie between it and the village. Cross them and fight the air, or go the long way round.",
  terrain: Terrain {
    shore: 120.0,
    slope: 0.04,
    roughness: 11.0,
    ridges: [
      ridge((850.0, 110.0, 250.0), (880.0, 470.0, 270.0), 105.0),
      ridge((590.0, -40.0, 128.0), (630.0, 440.0, 122.0), 58.0),
      ridge((390.0, 90.0, 92.0), (430.0, 470.0, 108.0), 56.0),
    ],
  },
  taps: [
    Tap { name: "Market", spot: Spot { x: 235, y: 230 }, needs: 400 },
    Tap { name: "School", spot: Spot { x: 215, y: 400 }, needs: 250 },
  ],
  wind: 285,
  swing: 12,
  ordinary_chart: "323321.2332.....12332..2321........23323..122......33221...2",
  drought_chart: "32332..232.......2332..121...........3323..12........2321...",
  budget: 7500,
  thrifty_price: 5600,
}

const cuchillo = Site {
  name: "El Cuchillo",
  story: "This ridge is a knife that points into the wind. There's little room on top, and every net there stands in another's wake.",
  terrain: Terrain {
    shore: 150.0,
    slope: 0.04,
    roughness: 10.0,
    ridges: [
      ridge((520.0, 310.0, 235.0), (810.0, 290.0, 275.0), 108.0),
      ridge((250.0, 320.0, 30.0), (400.0, 320.0, 35.0), 70.0),
      ridge((660.0, 20.0, 60.0), (960.0, 40.0, 85.0), 90.0),
    ],
  },
  taps: [
    Tap { name: "Cannery", spot: Spot { x: 255, y: 500 }, needs: 450 },
    Tap { name: "Clinic", spot: Spot { x: 410, y: 555 }, needs: 200 },
    Tap { name: "Chapel", spot: Spot { x: 270, y: 130 }, needs: 200 },
  ],
  wind: 270,
  swing: 8,
  ordinary_chart: "33232.12332....23321.2232......233232..1221.....23332....122",
  drought_chart: "33232..2332......2332..122.........23323...12.......2332....",
  budget: 9000,
  thrifty_price: 6000,
}

const pueblos = Site {
  name: "Dos Pueblos",
  story: "A port and a hill town share two peaks and a restless wind. The port draws first, and what has run down to it can't climb back.",
  terrain: Terrain {
    shore: 160.0,
    slope: 0.07,
    roughness: 15.0,
    ridges: [
      ridge((500.0, 150.0, 225.0), (600.0, 100.0, 240.0), 120.0),
      ridge((800.0, 400.0, 215.0), (890.0, 250.0, 250.0), 125.0),
      ridge((560.0, 470.0, 105.0), (650.0, 440.0, 85.0), 100.0),
    ],
  },
  taps: [
    Tap { name: "Hill town", spot: Spot { x: 585, y: 470 }, needs: 350 },
    Tap { name: "Port", spot: Spot { x: 240, y: 340 }, needs: 500 },
    Tap { name: "Orchard", spot: Spot { x: 345, y: 540 }, needs: 200 },
  ],
  wind: 310,
  swing: 30,
  ordinary_chart: "2333232.23321.....233232.122..........332332..2321......2332",
  drought_chart: "2333232..2321......23323..12..............33232..221......23",
  budget: 11_000,
  thrifty_price: 7300,
}
