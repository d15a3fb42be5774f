// The fog and the wind of each night in a season.
import random
import ./geometry { Bearing }

// `liters` is what a perfectly placed net combs from one night of it.
pub table Fog | label: Str   | liters: F64 {
  clear       | "Clear"      | 0.0
  light       | "Light fog"  | 160.0
  steady      | "Steady fog" | 320.0
  thick       | "Thick fog"  | 500.0
}

// `wind` is where the wind comes from.
pub data Night { fog: Fog, wind: Bearing }

// A chart has a character for each night: a dot if it's clear, and otherwise 1 to 3 for how thick
// the fog is. The wind strays by up to `swing` degrees, in the same way on every run.
pub fn nights_from(chart: Str, wind: Bearing, swing: Size) -> List<Night> {
  var rng = random.new(wind)
  chart.bytes.map(mark => Night {
    fog: fog_marked(mark),
    wind: (wind + rng.between(-swing, swing)).floor_mod(360),
  })
}

table fog_marked(mark: u8) -> Fog {
  '1'  => :light
  '2'  => :steady
  '3'  => :thick
  else => :clear
}

pub fn longest_clear_spell(nights: [Night]) -> Int {
  nights.split_where(night => night.fog != :clear).map(spell => spell.size).max() else 0
}

expect nights_from("3.12", 0, 0).map(night => night.fog) == [:thick, :clear, :light, :steady]
expect nights_from("1111111111", 0, 10).all(night => night.wind <= 10 or night.wind >= 350)
expect longest_clear_spell(nights_from("3..1...", 0, 0)) == 3
expect longest_clear_spell([]) == 0
