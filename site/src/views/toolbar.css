.toolbar { display: flex; align-items: center; gap: 0.25rem; padding: 0.4rem 0.5rem }
.segmented { flex: none }
.segmented [aria-pressed="true"] { background: var(--primary); color: var(--primary-foreground) }
.hint { flex: 1; margin: 0 0.5rem; font-size: 0.8125rem; line-height: 1.2; color: var(--muted-foreground) }

@media (width < 46rem) {
  .toolbar { flex-wrap: wrap; gap: 0 }
  .segmented { margin-inline-end: auto }
  .segmented button { padding-inline: 0.4rem; gap: 0.2rem }
  .hint { order: 1; flex-basis: 100%; min-height: 2lh; margin: 0.4rem 0.25rem 0 }
}
