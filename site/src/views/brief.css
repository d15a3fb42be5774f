.steps, .medals { display: grid; padding: 0.7rem 0 0; border-top: 1px solid var(--border); list-style: none }
.steps { gap: 0.3rem }
.medals { gap: 0.5rem }
li { display: flex; align-items: center; gap: 0.55rem; margin: 0 }
.steps :global(svg) { color: var(--muted-foreground) }
.steps .done { color: var(--muted-foreground) }
.steps .done :global(svg) { color: var(--water) }
.medals small { display: block; font-size: 0.78rem }

.medal {
  display: grid; place-items: center; flex: none; width: 2rem; height: 2rem;
  border: 1.5px dashed var(--input); border-radius: 50%; color: var(--muted-foreground);
}
.medal.gold { border: 1.5px solid #b9831a; background: linear-gradient(140deg, #ffe9a0, #eeb235); color: #543a05 }
