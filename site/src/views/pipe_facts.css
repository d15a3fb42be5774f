.side-view { width: 100%; max-width: 30rem; border-radius: 0.5rem; background: #dcebee }
.side-view text { font-size: 10.5px; fill: #33474e }
.side-view .height { font-weight: 600; fill: #3d2712 }
.side-view path { fill: none; stroke-linecap: round; stroke-linejoin: round }
.side-view .ground { fill: #dfbb90 }
.limit { stroke: #14668f; stroke-dasharray: 2 4 }
.limit-label { stroke: #dcebee; stroke-width: 6; stroke-linejoin: round; paint-order: stroke }
.casing { stroke: #1d2b30; stroke-width: 5.5 }
.bore { stroke: #45b1ec; stroke-width: 3 }
.bore.blocked { stroke: #e8735f }
.air { stroke: #fff; stroke-width: 3 }
.valve { stroke: #1d2b30; stroke-width: 2.5 }

.sum { font-size: 0.8125rem; text-align: center }
.fault strong { color: var(--dry) }
.segmented { display: flex }
.segmented button { flex: 1 }
label { margin: 0 }
