.picker { display: grid }
.items { margin: 0; padding: 0; list-style: none; outline: none }
.item { display: grid; grid-template-columns: auto 1fr 4.25rem 5.5rem auto; gap: 0 .375rem; align-items: center; padding-block: .5rem .125rem; border-bottom: 1px solid var(--border) }
.item input, .item select { width: 100%; min-width: 0 }
.item input { text-align: end }
.item > .link { grid-area: 2 / 1; min-height: 1.875rem; font-size: .875em }

/* This fits beside that button. It comes as a field is left, and mustn't move what's being pressed. */
.item :global(.field-error) { grid-area: 2 / 2 / auto / -1; margin: 0; font-size: .75rem; line-height: 1.125; text-align: end }

.name { grid-column: span 2; overflow-wrap: anywhere }
.suggestions { --gap: .375rem }
.suggestions:empty { display: none }
