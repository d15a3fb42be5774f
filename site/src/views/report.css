.outdated { padding: 0.4rem 0.6rem; border-radius: 0.4rem; background: var(--desk); font-size: 0.8125rem }

.ledger { display: grid; gap: 0.35rem }
.used { --ink: var(--water) }
.stored { --ink: light-dark(#17455e, #c6e8fa) }
.spilled { --ink: var(--spill) }
.split-bar { display: flex; height: 0.7rem; overflow: hidden; border-radius: 1rem; background: var(--desk) }
.split-bar div { background: var(--ink) }
.ledger dl { display: flex; justify-content: space-between }
.ledger dt { font-size: 0.75rem; font-weight: 400; color: var(--muted-foreground) }
.ledger dt::before { content: ""; display: inline-block; width: 0.6rem; height: 0.6rem; margin-inline-end: 0.3rem; background: var(--ink) }
.ledger dd { margin: 0; font-variant-numeric: tabular-nums }

.findings { display: grid; gap: 0.8rem; padding: 0; list-style: none }
.findings:empty { display: none }
.findings li { margin: 0; padding-inline-start: 0.7rem; border-inline-start: 4px solid var(--ink) }
.findings h3 { font-size: 0.95rem }
.when { font-size: 0.8125rem }

.report .awards { display: flex; gap: 1rem; margin-block: 0.6rem; padding: 0; list-style: none; font-weight: 600 }
.awards li { display: flex; align-items: center; gap: 0.4rem; margin: 0 }
