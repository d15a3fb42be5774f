path { stroke-linecap: round; stroke-linejoin: round }
.pipe { --bore: 2.8px }
.pipe.thick { --bore: 5px }
.glow, .casing, .bore, .air, .half-laid { fill: none }
.glow { stroke: #ffe27a; stroke-opacity: 0.8; stroke-width: 14 }
.casing { stroke: #1d2b30; stroke-width: calc(var(--bore) + 2.6px) }
.bore { stroke: #45b1ec; stroke-width: var(--bore) }
.blocked .bore { stroke: #e8735f }
.air { stroke: #fff; stroke-width: var(--bore) }
.bubble { fill: #fff; stroke: #1d2b30; stroke-width: 1.4 }
.valve { stroke: #1d2b30; stroke-width: 3 }
.arrow { fill: #1d2b30; stroke: #fffaf0; stroke-width: 1 }
.alarm circle { fill: #c0392b; stroke: #fff; stroke-width: 1.5 }
.alarm path { stroke: #fff; stroke-width: 2.2 }
.bend { fill: #fff; stroke: #14668f; stroke-width: 2.5 }
.half-laid { stroke: #17292f; stroke-width: 3; stroke-dasharray: 2 7 }

.flow-marks { fill: none; stroke: #e6f7ff; stroke-width: var(--bore); stroke-dasharray: 2 10 }

@media (prefers-reduced-motion: no-preference) {
  /* This lasts a little longer than a season, so that a page left open comes to rest. */
  .flow-marks { animation: flow 0.4s linear 40 }
}

@keyframes flow { to { stroke-dashoffset: -12 } }
