.shelf { display: grid; grid-template-columns: 11rem 1fr; gap: .5rem 1rem; padding-block: .625rem }
h3 { padding-top: .5rem; font-family: var(--font-sans); font-size: 1rem; overflow-wrap: anywhere }
h3 :global(a) { color: inherit; text-decoration-color: var(--border) }
.tags { display: grid; grid-template-columns: repeat(auto-fill, minmax(10.25rem, 1fr)); gap: .625rem }

.tag { display: grid; gap: .125rem; padding: .625rem; border: 1px solid var(--tag-edge); border-radius: var(--radius); background: var(--tag) }
.tag p { display: flex; flex-wrap: wrap; align-items: baseline; justify-content: space-between; gap: 0 .5rem; margin: 0 }
.tag small { color: var(--muted-foreground) }
.price { font-size: 1.375rem; font-variant-numeric: tabular-nums }
.pack { font-weight: 600 }
.byline { overflow: hidden; text-overflow: ellipsis; white-space: nowrap }
.tag-buttons { display: flex; gap: .375rem; margin-top: .375rem }
.tag-buttons button { flex: 1; gap: .25rem; padding-inline: .25rem; border: 1px solid var(--border) }
.tag-buttons button:not(:hover) { background: var(--card) }

.stale { border-color: var(--border); background: var(--muted) }
.stale .price { color: var(--muted-foreground); font-weight: 400 }
.stale .unit-price { color: var(--foreground); font-weight: 600 }

.add-tag { height: auto; min-height: 2.75rem; border: 1px dashed var(--border); background: none; box-shadow: none; color: var(--muted-foreground) }
.add-tag:hover { border-color: var(--primary); color: var(--primary-text) }

@media (max-width: 44rem) {
  .shelf { grid-template-columns: 1fr }
}
