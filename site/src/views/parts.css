.halo { fill: #ffe27a; fill-opacity: 0.55; stroke: #fff; stroke-width: 2 }
.caption {
  font-size: 12px; font-weight: 600; text-anchor: middle; fill: #1d2b30;
  stroke: #fffaf0; stroke-width: 3; stroke-opacity: 0.85; stroke-linejoin: round; paint-order: stroke;
}
.village { font-size: 14px }
.wake path { fill: #8a4a12; fill-opacity: 0.11 }
.ghost-part { opacity: 0.75 }
.ghost-part.refused { opacity: 0.25 }
.readout rect { fill: #17292f; fill-opacity: 0.9 }
.readout text { font-size: 13.5px; text-anchor: middle; fill: #fff }
