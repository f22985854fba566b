.receipt { display: grid; gap: .75rem; border-top: 5px solid var(--primary); border-start-start-radius: 0; border-start-end-radius: 0; break-inside: avoid }
.receipt + .receipt { border-top-color: var(--second-stop) }
hgroup { margin: 0 }
ul { margin: 0; padding: 0; list-style: none }
ul > :global(li) { margin: 0; border-top: 1px dashed var(--border) }

.pick { padding-block: .5rem }
.cost, .total { font-variant-numeric: tabular-nums }

.total { display: flex; align-items: baseline; justify-content: space-between; max-width: none; margin: 0; padding-top: .625rem; border-top: 2px solid var(--foreground) }
.total strong { font-size: 1.375rem }
