.map { position: relative; overflow: hidden; container-type: inline-size }

/* The plan has a layer of its own, so that changing it doesn't repaint the land. */
#works {
  position: absolute; inset: 0; width: 100%; will-change: transform;
  cursor: crosshair; touch-action: none; user-select: none;
}
#works.over-part { cursor: pointer }
#works :global(*) { pointer-events: none }
