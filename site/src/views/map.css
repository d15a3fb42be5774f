/* The frame shrinks to fit what is in it, so the map asks for all the width there is. */
.map { position: relative; width: 100vw; max-width: 100%; overflow: hidden; container-type: inline-size }

/* The plan has a layer of its own, so that changing it doesn't repaint the land. */
#works {
  position: absolute; inset: 0; width: 100%; will-change: transform;
  cursor: crosshair; touch-action: none; user-select: none;
}
#works.over-part { cursor: pointer }
#works :global(*) { pointer-events: none }
#works:focus:not(:focus-visible) { outline: none }
#works:focus-visible { outline-offset: -3px }

.crosshair { stroke: #17292f; stroke-width: 2.5; stroke-linecap: round }
