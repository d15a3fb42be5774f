@import "stet/look";

@palette { color: #14668f; gray: warm }

:root {
  --font-heading: "Iowan Old Style", "Palatino Linotype", Palatino, Georgia, "Liberation Serif", serif;
  --desk: light-dark(#f1ebdf, #14191b);
  --sheet: light-dark(#fffdf8, #1e2528);
  --water: light-dark(#1f86c2, #57b6e8);
  --dry: light-dark(#b5301f, #ff8f7d);
  --collection: light-dark(#c77d0a, #f0b040);
  --storage: light-dark(#7a4fc0, #b495f0);
  --spill: light-dark(#2fb5a3, #5fe0cd);
  --sidebar-width: 21.5rem;
}

.dry-collection { --ink: var(--collection) }
.dry-storage { --ink: var(--storage) }
.dry-plumbing { --ink: var(--dry) }

html, body { background: var(--desk) }

/* The map's width is held back on a short screen, to leave room for the season below it. */
main {
  max-width: clamp(70rem, (100dvh - 18.5rem) * 1.68 + var(--sidebar-width) + 3rem, 110rem);
  margin-inline: auto;
  padding: 0 1rem 2rem;
}

.masthead { display: flex; flex-wrap: wrap; align-items: center; gap: 0 1.5rem; padding-block: 0.5rem }
.masthead h1 { margin: 0 auto 0 0; font-size: 1.6rem; letter-spacing: -0.01em }
.masthead [role="tablist"] { margin: 0; border: 0; box-shadow: none }

.pips { display: inline-flex; gap: 2px }
.pips:empty { display: none }
.pips i { width: 0.5rem; height: 0.5rem; border-radius: 50%; background: #dda225 }

.desk {
  display: grid; grid-template: "board sidebar" auto "accounts sidebar" 1fr / minmax(0, 1fr) var(--sidebar-width);
  gap: 1rem; align-items: start; margin: 0; padding: 0;
}
.sheet { background: var(--sheet); border-radius: 0.75rem; box-shadow: 0 1px 3px #2b1d1226 }
.board { grid-area: board; overflow: hidden }
.sidebar { grid-area: sidebar; display: grid; gap: 0.75rem; min-width: 0 }
.sidebar .sheet { display: grid; gap: 0.7rem; padding: 0.9rem 1rem }
.sidebar :is(h2, h3, p, ul, ol, dl) { margin: 0 }
.sidebar h2 { font-size: 1.3rem }

.gauge { height: 0.4rem; overflow: hidden; border-radius: 1rem; background: var(--desk) }
.gauge > div { height: 100%; background: var(--water) }

@media (width < 62rem) {
  main { padding-inline: 0.5rem }
  
  /* In one column, a part's settings come straight after the map that it was chosen on. */
  .desk { display: flex; flex-direction: column; align-items: stretch; gap: 0.75rem }
  .board, .sidebar { display: contents }
  .drawing-board, .timeline { overflow: hidden; background: var(--sheet); border-radius: 0.75rem }
  .drawing-board, .inspector, .budget { order: -1 }
  .masthead { gap: 0 }
  .masthead h1 { font-size: 1.4rem }
  .masthead [role="tablist"] { order: 1; flex-basis: 100%; gap: 0.7rem }
  .masthead [role="tab"] { gap: 0.2rem; font-size: 0.8125rem }
}
