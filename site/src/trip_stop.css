.pick { display: grid; grid-template-columns: minmax(0, 1fr) auto; grid-template-rows: auto 1fr; gap: .125rem .75rem; padding-block: .5rem }
.check-off { grid-row: span 2 }
.check-off > :global(input) { flex: none; width: 1.75rem; height: 1.75rem; margin: 0 }
.cost { font-variant-numeric: tabular-nums; text-align: end }
.pick > button { grid-column: 2; min-width: 6.5rem; min-height: 2.75rem }
button.done { min-height: 3rem; margin: 0 }
