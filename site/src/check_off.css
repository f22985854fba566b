label { display: flex; align-items: start; gap: .75rem; width: 100%; font-size: 1em; cursor: pointer }
b { font-weight: 600 }
.what { display: grid; flex: 1; justify-items: start; overflow-wrap: anywhere }
.what :global(small) { font-size: .9em }
.in-cart > :global(span) { color: var(--muted-foreground); text-decoration: line-through }
