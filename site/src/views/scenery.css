svg { position: absolute; inset: 0; width: 100% }
.shade-0 { --paint: #c4573a }
.shade-1 { --paint: #3f8a8c }
.shade-2 { --paint: #d99a35 }
.shade-3 { --paint: #a8483f }
.paint { fill: var(--paint) }
.wall { fill: #fffaf0 }
.door { fill: #5b4636 }
.shadow { fill: #4a2a18; fill-opacity: 0.2 }
.cactus { fill: none; stroke: #5c7345; stroke-width: 1.9; stroke-linecap: round; stroke-linejoin: round }
