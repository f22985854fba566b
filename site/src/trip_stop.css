.pick { display: grid; grid-template-columns: minmax(0, 1fr) auto; grid-template-rows: auto 1fr; gap: .125rem .75rem; margin: 0; padding-block: .5rem; border-top: 1px dashed var(--border) }
.pick > label { display: flex; grid-row: span 2; align-items: start; gap: .75rem; width: 100%; font-size: 1em; cursor: pointer }
.pick > label > input { flex: none; width: 1.75rem; height: 1.75rem; margin: 0 }
.what { display: grid; justify-items: start; overflow-wrap: anywhere }
.what b { font-weight: 600 }
.what small { font-size: .9em }
.in-cart .what { color: var(--muted-foreground); text-decoration: line-through }
.cost { font-variant-numeric: tabular-nums; text-align: end }
.pick > button { grid-column: 2; min-width: 6.5rem; min-height: 2.75rem }
button.done { min-height: 3rem; margin: 0 }
