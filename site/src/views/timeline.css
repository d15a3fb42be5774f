.timeline { display: grid; gap: 0.6rem; padding: 0.6rem 0.75rem 0.75rem }
.controls { display: flex; flex-wrap: wrap; align-items: center; gap: 0.5rem 0.75rem }
.primary { min-width: 10rem }
.today { flex: 1 1 17rem; margin: 0; font-size: 0.8125rem; line-height: 1.25; text-align: end; color: var(--muted-foreground) }
.today strong { display: block; color: var(--foreground) }

.rows { --names: 4.2rem; position: relative; display: grid; grid-template-columns: var(--names) minmax(0, 1fr); gap: 3px 0; align-items: center }
.rows > span { font-size: 0.75rem; line-height: 1; color: var(--muted-foreground) }
.rows svg { width: 100%; border-radius: 2px; background: color-mix(in srgb, var(--desk) 60%, transparent) }
.fogs { height: 1.5rem; fill: light-dark(#7f949c, #aebfc5) }
.stores { height: 2.4rem; shape-rendering: crispEdges }
.tap-days { height: 0.85rem }
.stale :is(.stores, .tap-days) { opacity: 0.4 }

:is(.stores, .tap-days) rect { fill: var(--ink) }
.store { --ink: var(--water) }
.spill { --ink: var(--spill) }
.served { --ink: color-mix(in srgb, var(--water) 35%, transparent) }

.legend {
  display: flex; flex-wrap: wrap; justify-content: end; gap: 0 0.9rem; margin: -0.2rem 0; padding: 0;
  list-style: none; font-size: 0.75rem; color: var(--muted-foreground);
}
.legend li { margin: 0 }
.legend i { display: inline-block; width: 0.6rem; height: 0.6rem; margin-inline-end: 0.3rem; background: var(--ink) }

/* The slider lies over the rows, and its thumb is a frame round one day. */
input {
  position: absolute; inset: -3px 0 -3px var(--names); width: calc(100% - var(--names)); height: calc(100% + 6px);
  margin: 0; border-radius: 0; appearance: none; background: none; cursor: ew-resize;
}
input::-webkit-slider-runnable-track { height: 100%; background: none }
input::-moz-range-track { height: 100%; background: none }
input::-webkit-slider-thumb {
  appearance: none; width: calc(100% / 60); height: 100%; margin: 0;
  border: 2px solid var(--foreground); border-radius: 3px; background: none; box-shadow: none;
}
input::-moz-range-thumb {
  box-sizing: border-box; width: calc(100% / 60); height: 100%;
  border: 2px solid var(--foreground); border-radius: 3px; background: none; box-shadow: none;
}

@media (width < 46rem) {
  .today { text-align: start; min-height: 3lh }
  .primary, .segmented, .segmented button { flex: 1 1 auto }
}
