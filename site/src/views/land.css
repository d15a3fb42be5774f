.land { display: block; width: 100%; background: linear-gradient(#b9d3dc, #f3e6d2 20%) }
.wave { fill: none; stroke: #fff; stroke-opacity: 0.22; stroke-width: 1.2; stroke-linecap: round }
.shallows { fill: none; stroke: #8fd0c8; stroke-opacity: 0.4; stroke-width: 40; stroke-linejoin: round }
.surf { fill: none; stroke: #fff; stroke-opacity: 0.7; stroke-width: 13; stroke-linejoin: round }
.shade { fill: #4a2a18; fill-opacity: 0.11 }
.terrace { stroke: #4a2a18; stroke-opacity: 0.16; stroke-width: 0.6 }
.far-range { fill: #b7aebb; fill-opacity: 0.55 }
.fog-line { stroke: #fff; stroke-opacity: 0.95; stroke-width: 1.4; stroke-dasharray: 1 5; stroke-linecap: round }
