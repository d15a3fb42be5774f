.comparison { outline: none }
.comparing { display: flex; align-items: center; gap: 0.75rem }
.comparing label { flex: 1; margin: 0; font-size: 0.8125rem; font-weight: 400; font-variant-numeric: tabular-nums }
.comparing progress { width: 100% }

.offers, .no-offers { padding: 0.7rem 0 0 }
.offers { display: grid; gap: 0.5rem; list-style: none }
.offers li { display: flex; align-items: center; gap: 0.6rem; margin: 0; padding: 0.5rem 0.6rem; border: 2px solid var(--desk); border-radius: 0.5rem }
.offers p { flex: 1 }
.offers strong { display: block }
.caveat { color: var(--dry) }
.liters { white-space: nowrap }
