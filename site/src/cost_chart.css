.chart { display: grid; gap: 1.125rem; margin: 0; padding: 0 }
li { display: grid; gap: .3rem; margin: 0 }
li p { display: flex; flex-wrap: wrap; align-items: center; gap: .125rem .5rem; max-width: none; margin: 0 }
li small { color: var(--muted-foreground) }
.name { color: inherit; font-weight: 500; text-decoration-color: var(--border); overflow-wrap: anywhere }
strong { margin-inline-start: auto; font-size: 1.125rem; font-variant-numeric: tabular-nums }

.track { display: flex; height: 1.5rem; border-inline-start: 2px solid var(--muted-foreground); print-color-adjust: exact }
.bar { background: color-mix(in oklab, var(--muted-foreground) 35%, var(--background)) }
.bar:last-child { border-start-end-radius: 5px; border-end-end-radius: 5px }
.cheapest .bar { background: var(--muted-foreground) }
.cheapest:first-child .bar, .pair .bar { background: var(--primary) }
.pair .bar + .bar { background: var(--second-stop) }

.partial .bar { border: 1px solid var(--border); background: repeating-linear-gradient(135deg, var(--border) 0 4px, transparent 4px 9px) }
.partial strong { color: var(--muted-foreground); font-size: 1em; font-weight: 400 }

@media (prefers-reduced-motion: no-preference) {
  .bar { transition: width .25s }
}

/* The chart stays in view beside a long list. */
@media (min-width: 56rem) {
  .costs { position: sticky; top: 4.5rem }
}
