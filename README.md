# Neighborhood Price Book

Neighbors report the pack sizes and prices that they see on the shelf, and each keeps a private shopping list. The app charts what that list costs at every store, finds the cheapest pair of stores, and says what to buy at each and whether the extra stop is worth the trip. NOTES.md has its rules, and the questions that the brief left open.

## Starting it
It's written in Stet, and needs Node 22.15 or later to build and test.

    ADMIN_EMAIL=you@example.com ADMIN_PASSWORD=… stet run --watch

Open http://127.0.0.1:8081 and sign in. Under Organize, list your stores and staples or load the sample, and make other people organizers. Neighbors join with a mailed code, which `stet run` prints. Admins can demote or disable each other. The server also starts with no settings, but then has no organizer.

    stet prove --thorough
    stet test --thorough --scripts
    stet accept    # after a saved type changes

## What's proved
- **Lists are private.** Nothing that someone else puts on their list changes the list or the comparison that you're sent (src/privacy.stet). Only one function can open a list, and only for its owner. That no other reply gives one away is only tested.
- **No mutation breaks the rules on saved data** (src/state.stet). Only its owner changes a list, and only an organizer changes stores and staples. A staple is never deleted, and keeps its measure. Nobody forges, postdates or edits a report, only its reporter or an organizer removes one, and it's of a listed store and staple, in that staple's measure.
- **Prices are the latest, and recent** (src/shelves.stet). Given a shelf's reports in order, a pack is on offer exactly if the last report of its size has a price and is at most 30 days old. Fetching those reports in order is only tested.
- **Whole packs cover each amount** (src/packs.stet). They're all on offer, and the cost is their sum. No one size covers it for less, and nor does any mix that keeps each size within the search's own `mix_limit`, which is 40 packs on a shelf of three sizes. Converting between units is only tested.
- **The cheapest store and pair have a price for everything** (src/trips.stet). Given each item's cost at each store, no other store or pair that prices the whole list costs less, and one is found whenever there is one. Each item is bought where it's cheaper.
- **A saving is the difference between the two totals,** and a stop is called worth it exactly when it saves something, and at least what the shopper asks.

## What's only tested
- src/comparison.stet, which joins those steps. It's compared with a plain model on generated reports, and run on the built server with 15 stores and 80 staples.
- Everything on the page. Its figures, tables and bars are read back and compared with answers that were worked out by hand.
- Unit prices, accounts and each refusal's words, and what happens with lost replies, restarts and people who act at once.

## Reading it
Start at src/state.stet and src/access.stet, and then follow a price through shelves, packs, trips and comparison. share/ has the units and money that both sides use, and the page starts in site/src/app.stet.

The page uses Stet's look, data_table, dialog, toasts, tabs, menus, combobox and relative_time. Stet has no part for charts, so the bars are our own. Organize has links in place of the tabs widget, since each of its parts is a screen with its own address.

## Putting it online
Stet's pages are experimental.

For a hosting service, run `stet release --verify --target x86_64-linux-gnu` and then `stet deploy docker`, which adds a Dockerfile and out/backup. Ship everything in out/, and give it these settings. `stet doc DEPLOY BACKUPS` has the rest.
- HOST=0.0.0.0 serves other machines, and PORT is 8080 by default. HOSTS lists the names that people call it by, separated by commas, such as notes.example.com or a router's nas.lan or nas.fritz.box. The server refuses any other, apart from an address or a local name such as localhost.
- STET_BEHIND_PROXY=https says that a proxy in front of it handles TLS. With no proxy, as on a local network, set it to `none`. Passwords and cookies then travel unencrypted.
- DATA is the folder that it saves in, which has to be on a disk that lasts. After the first start, set DATA_THERE=1, so that it won't start empty if that disk is missing. Back it up with `out/backup --from FOLDER --to NEW_FOLDER`, and never with cp.
- ADMIN_EMAIL and ADMIN_PASSWORD add an admin. Use an address that's yours, since its mail can reset the password. If no admin can sign in, a new address adds another.
- SMTP is the mail relay's HOST:PORT, and SMTP_LOGIN is user:password@HOST if it needs a login. MAIL_FROM is the sender's address, and SITE_URL is where a mail's links lead.
