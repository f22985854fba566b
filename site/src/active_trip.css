/* This stays just under the bar at the top of the screen. */
.summary { position: sticky; top: 3.25rem; z-index: 1; display: grid; grid-template-columns: auto auto; gap: .5rem 1rem; padding: .75rem 1rem; border-radius: var(--radius); background: var(--tint); font-variant-numeric: tabular-nums }
.summary p { display: grid; align-content: start; max-width: none; margin: 0 }
.summary p + p { text-align: end }
.summary b { font-size: 1.125rem; font-weight: 600 }
.summary progress { grid-column: 1 / -1; width: 100% }

.still-needed { background: var(--tag) }
.still-needed ul { margin: .75rem 0 0; padding: 0; list-style: none }
.still-needed li { display: flex; align-items: center; justify-content: space-between; gap: .75rem; margin: 0; padding-block: .5rem; border-top: 1px dashed var(--tag-edge); overflow-wrap: anywhere }
.still-needed :global(button) { flex: none; min-width: 6.5rem; min-height: 2.75rem; border: 1px solid var(--tag-edge) }

.trip-buttons { display: grid; gap: .75rem; max-width: 28rem }
.trip-buttons button { min-height: 3rem }

/* Finishing can't be undone, so it's kept clear of Undo. */
.trip-buttons button + .primary { margin-top: 1.25rem }
