.weather, .gloom, svg { position: absolute; inset: 0; width: 100%; height: 100% }
.weather { pointer-events: none }
.sun, .gloom, .banks { transition: opacity 0.7s }

.fog-haze { --fog: 0.42; --gloom: 0; --sun: 0.9 }
.fog-clear { --fog: 0; --gloom: 0; --sun: 1 }
.fog-light { --fog: 0.45; --gloom: 0.1; --sun: 0.3 }
.fog-steady { --fog: 0.72; --gloom: 0.2; --sun: 0 }
.fog-thick { --fog: 1; --gloom: 0.3; --sun: 0 }

.sun {
  position: absolute; top: -7%; left: 23%; width: 16%; aspect-ratio: 1; opacity: var(--sun);
  background: radial-gradient(closest-side, #fff9dd 22%, #ffe9a8aa 26%, #ffe9a800);
}
.gloom { background: #44607a; opacity: var(--gloom) }

.banks { position: absolute; inset: -40% -15%; opacity: var(--fog) }
.banks div {
  position: absolute; left: 0; height: 17%;
  background: radial-gradient(closest-side, #ffffffe0, #ffffff80 45%, #ffffff00);
  animation: drift 42s linear infinite;
}

@keyframes drift {
  from { transform: translateX(-50cqw) }
  to { transform: translateX(125cqw) }
}

@media (prefers-reduced-motion: reduce) {
  .banks div { animation-play-state: paused }
}

.vane circle { fill: #fffdf8; fill-opacity: 0.85 }
.vane path { fill: #14668f; transition: rotate 0.3s }
.vane text { font-size: 15px; font-weight: 600; fill: #1d2b30 }
