@import "stet/look";

@palette { color: #2f7d32; gray: warm }

:root {
  --radius: 10px;
  --font-size: 15px;
  --font-heading: "Iowan Old Style", Charter, "Bitstream Charter", Georgia, serif;
  --tint: color-mix(in oklab, var(--primary) 11%, var(--background));
  --second-stop: #e9a23b;
  --tag: light-dark(#fff8dc, #2b2717);
  --tag-edge: light-dark(#ecd98f, #554b22);
}

mark { padding: .1875rem .375rem; border-radius: 6px; background: var(--tint); color: var(--primary-text); font-weight: 600 }
.own-name { max-width: 10rem; overflow: hidden; text-overflow: ellipsis }
.short-form { max-width: 28rem }
.field-pair { display: grid; grid-template-columns: 1fr 7rem; gap: .75rem; align-items: start }

/* A question or a message may have a long name or address in it, which is never cut off. */
dialog h2, .toast { overflow-wrap: anywhere }

/* This keeps a toast clear of the menu at the foot of a phone. */
.toasts { --toasts-inset: auto 1rem 4.75rem auto }
.toasts.for-thumbs button { min-width: 2.75rem; min-height: 2.75rem }

/* An open dialog holds the toasts. This one is at the foot of the screen, so they go to the top. */
.paid-sheet .toasts { --toasts-inset: 1rem 1rem auto auto }

/* On a phone, a row with a column for each store becomes a card, whose labels are stores' names. */
.by-store td::before { min-width: 11rem }

/* My list */
.verdict { display: flex; flex-wrap: wrap; align-items: center; gap: 1rem; min-height: 8.25rem; padding: 1.25rem 1.5rem; border-radius: calc(var(--radius) * 1.5); background: var(--tint) }
.verdict.unanswered { background: var(--tag) }
.verdict > div { display: grid; flex: 1 1 20rem; gap: .25rem }
.verdict > div > h2 { margin: 0 0 .25rem; font-family: var(--font-heading); font-size: clamp(1.375rem, 3vw, 1.875rem); line-height: 1.2 }
.verdict > div > p { margin: 0 }
.verdict > div > small { color: var(--muted-foreground) }
.retired-staple { display: flex; flex-wrap: wrap; align-items: center; gap: .375rem .75rem; margin-top: .375rem; overflow-wrap: anywhere }
.retired-staple p { margin: 0 }
.retired-staple button { height: auto; max-width: 100%; padding-block: .5rem; border: 1px solid var(--tag-edge); white-space: normal }
.retired-staple button:not(:hover) { background: var(--card) }
.list-and-costs { display: grid; grid-template-columns: minmax(0, 26rem) minmax(0, 1fr); gap: 1rem; align-items: start }

@media (max-width: 56rem) {
  .list-and-costs { grid-template-columns: minmax(0, 1fr) }
}

/* My trip */
.receipts { display: grid; grid-template-columns: repeat(auto-fill, minmax(min(24rem, 100%), 1fr)); gap: 1rem; align-items: start }
.start-trip { width: min(28rem, 100%); min-height: 3rem }
:root:has(.trip-buttons) { scroll-padding-top: 9rem }
.paid-form { max-width: 28rem; margin-inline: auto; overflow-wrap: anywhere }
.paid-form :is(input, button) { min-height: 2.75rem }

/* Past trips */
.past-trip { min-width: 0 }
.past-trip > summary > span { display: flex; flex: 1; flex-wrap: wrap; justify-content: space-between; gap: 0 1rem }
.past-trip > .stack > .row > button { min-height: 2.75rem }

/* At this width the rows become cards. Each has its item and store, and below them its packs and costs. */
@media (max-width: 48rem) {
  .bought tbody tr { display: flex; flex-flow: row wrap; align-items: baseline; justify-content: end; gap: 0 .625rem; padding-block: .5rem }
  .bought tbody tr > * { display: block; flex: initial; min-width: 0; margin: 0; padding: 0; overflow-wrap: anywhere }
  .bought tbody td::before { content: none }
  .bought tbody tr::before { content: ""; flex-basis: 100%; order: 1; height: 0; margin: 0 }
  .bought tbody tr > :nth-child(n + 3) { order: 2; font-size: .8125rem }
  .bought tbody tr > :is(:first-child, :nth-child(3)) { flex: auto }
  .bought td.planned { color: var(--muted-foreground) }
  .bought td.planned::after { content: " planned" }
  .bought td.paid::after { content: " paid" }
}

/* Prices. An address has a line of its own, so that no name can pass for one, and is never cut off. */
.reporter { overflow-wrap: anywhere }
.reporter > span { display: block; color: var(--muted-foreground) }

/* Stores */
.shelf-search { width: min(22rem, 100%) }
.aisle > h2 { color: var(--primary-text); font-size: .875rem; letter-spacing: .06em; text-transform: uppercase }
.store-cards { display: grid; grid-template-columns: repeat(auto-fill, minmax(min(24rem, 100%), 1fr)); gap: 1rem; padding: 0 }
.store-cards label { color: var(--muted-foreground); font-weight: 400 }
.shelves { padding: 0; list-style: none }

/* Signing in */
.welcome { display: grid; grid-template-columns: repeat(auto-fit, minmax(min(20rem, 100%), 1fr)); gap: 2.5rem; align-content: center; align-items: center; max-width: 60rem; min-height: 100dvh; margin-inline: auto; padding: 1.5rem }
.welcome .brand { display: flex; align-items: center; gap: .5rem; color: var(--primary-text); font-size: 1.125rem; font-weight: 600 }
.welcome h1 { font-size: clamp(2rem, 5vw, 3.25rem); line-height: 1.1 }
.welcome ul { display: grid; gap: .75rem; padding: 0; color: var(--muted-foreground) }
.welcome li { display: flex; gap: .75rem }
.welcome li svg { flex: none; margin-top: .2em; color: var(--primary-text) }
.sign-in { width: 100%; max-width: 24rem; margin-inline: auto }
.signed-out { visibility: hidden }
.sign-in-again { width: 26rem; border: 0; background: none; box-shadow: none }
.sign-in-again[open] { display: grid; gap: 1rem }
.sign-in-again > .row { order: -1 }
.sign-in-again::backdrop { background: var(--background) }
fieldset[name=code] { display: contents }

/* People. An address comes first and is never cut off. A name is clipped, since its accents can pile up over other lines. */
.person > * { overflow-wrap: anywhere }
.person > .address { font-weight: 600 }
.person-name { overflow: hidden }

@media (max-width: 48rem) {
  .list > li > .person { flex-basis: 100% }
}

/* Organizing */
.subnav { display: flex; gap: 1.5rem; border-bottom: 1px solid var(--border) }
.subnav a { padding-block: .5rem; color: var(--muted-foreground); font-weight: 500; text-decoration: none }
.subnav a[aria-current] { color: var(--foreground); box-shadow: 0 2px var(--primary) }
