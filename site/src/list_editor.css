.picker { display: grid }
.items { margin: 0; padding: 0; list-style: none; outline: none }
.item { display: grid; grid-template-columns: 1fr 4.25rem 5.5rem auto; gap: .25rem .375rem; align-items: center; padding-block: .375rem; border-bottom: 1px solid var(--border) }
.item input, .item select { width: 100%; min-width: 0 }
.item input { text-align: end }
.item > button { align-self: center }
.item :global(.field-error) { grid-area: 2 / 1 / auto / -1 }
.about { display: grid; justify-items: start }
.about > button { min-height: 1.5rem; font-size: .875em }
.name { overflow-wrap: anywhere }
.suggestions { --gap: .375rem }
.suggestions:empty { display: none }
