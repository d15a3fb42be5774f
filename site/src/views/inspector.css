header { display: flex; align-items: start }
hgroup { flex: 1; margin: 0 }
.detail { font-size: 0.8125rem }

.shares { display: grid; grid-template-columns: auto 1fr; gap: 0.3rem 0.75rem }
.shares dt { color: var(--muted-foreground); font-weight: 400 }
.shares dd {
  display: grid; grid-template-columns: 1fr 2.6rem; align-items: center;
  margin: 0; text-align: end; font-variant-numeric: tabular-nums;
}
.gauge.poor > div { background: var(--collection) }

.turning { display: flex; justify-content: space-between; align-items: center; text-align: center }
.turning small { display: block }

.sizes { display: grid; grid-template-columns: repeat(3, 1fr); gap: 0.35rem }
.sizes button { flex-direction: column; gap: 0; height: auto; padding: 0.35rem 0 }
.sizes small { color: inherit; font-weight: 400; opacity: 0.8 }
.sizes [aria-pressed="true"] { background: var(--primary); color: var(--primary-foreground) }

.joined { display: flex; flex-wrap: wrap; gap: 0.35rem }
