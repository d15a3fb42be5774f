.sheet.budget { gap: 0.35rem; padding-block: 0.65rem 0.8rem }
.spent { display: flex; justify-content: space-between; align-items: baseline; color: var(--muted-foreground) }
.spent strong { font-size: 1.2rem; color: var(--foreground) }
.over .left { color: var(--dry); font-weight: 600 }
.over .gauge > div { background: var(--dry) }
