.shadow { fill: #2b1d12; fill-opacity: 0.22 }
.mesh-backing { fill: #1d2b30; fill-opacity: 0.72; stroke: #1d2b30; stroke-linejoin: round }
.threads { fill: none; stroke: #e8f4f4; stroke-opacity: 0.8; stroke-width: 0.9 }
.posts { fill: none; stroke: #4a2f1b; stroke-width: 2.4; stroke-linecap: round }
.gutter { fill: none; stroke: #fff; stroke-width: 2.4; stroke-linecap: round }
.tank-wall { fill: #f4f1e8 }
.tank-water { fill: #2492d1 }
.tank-surface { fill: #8fd3f4 }
.tank-edge { fill: none; stroke: #24363d; stroke-width: 1.5; stroke-linejoin: round }
.tank-lid { fill: #fff; fill-opacity: 0.4 }
.tap circle { fill: #14668f; stroke: #fff; stroke-width: 2 }
.tap.dry circle { fill: #c0392b }
.tap-drop { fill: #fff }
.tap-cross { stroke: #fff; stroke-width: 2.6; stroke-linecap: round }
.mesh-backing.dripping { fill: #1673ad; fill-opacity: 0.9 }
