# Neighborhood Price Book

Neighbors report the pack sizes and prices that they see on the shelf, and each keeps a private shopping list. The app charts what that list costs at every store, finds the cheapest pair of stores, and says what to buy at each and whether the extra stop is worth the trip. An item that can wait is marked for later, and is left out of the totals and routes, though nothing is named the cheapest without a price for it. A shopper can then start that trip, which stays put while they shop, and is kept with what they paid once they finish. NOTES.md has its rules.

## Who may do what
- A **visitor** can join or sign in, and sees nothing else. Anyone with a working email address may join.
- A **shopper** sees the stores, the staples and every price report, with its reporter's name. They report prices, take back their own reports, keep one list, and take it on trips.
- An **organizer** is a shopper who also lists the stores and staples, removes anyone's wrong report, invites and disables shoppers, and can load sample data into an empty book.
- An **admin** is an organizer who also gives out roles. Admins can demote or disable each other.

## Starting it
It's written in Stet, and needs Node 22.15 or later to build and test.

    ADMIN_EMAIL=you@example.com ADMIN_PASSWORD=… stet run --watch

Open http://127.0.0.1:8081 and sign in. Under Organize, list your stores and staples or load the sample, and make other people organizers. Neighbors join with a mailed code, which `stet run` prints. The server also starts with no settings, but then has no organizer.

    stet prove --thorough
    stet test --thorough --scripts
    stet accept    # after a saved type changes

## Known limits
- **Above $200 for one item, the search for packs is limited,** so a dearer store can be named the cheapest, with no warning. For such an item, look at the shelves on its page under Prices.
- **False reports count at once,** and anyone may join. One can steer everyone's comparison, or several can fill a shelf. Report the right price or "No longer sold", which also works on a report that's too far back to be listed. An organizer can disable the reporter and remove all their reports, and share/joining.stet can require an invitation.
- **A retired staple's wrong price still counts,** until it lapses, and no screen removes that one report. An organizer can restore the staple, remove the report and retire it again.
- **A delayed uncheck from an earlier trip can land on the next one,** if another device started that meanwhile. Check the item again.
- **On a phone, a refusal's message can cover the field for what you paid.** Dismiss it first.
- **Reloading while the Undo toast of a report, "Same", "Not here" or "Done here" shows gives a needless warning** that the change may not have been saved. It was. Wait for the toast to go, or ignore the warning.
- **Searching a staple's reports doesn't find "$0.12" or "No longer sold".** Leave out the dollar sign, and sort by price to bring the "No longer sold" rows together.

## What's proved
The proofs are about the server, so they don't cover what the page shows, or a press that never reaches the server. They don't rule out a panic or a call that never ends, and they take Stet's word for its store and for who is signed in.

**The comparison that you're sent** (`mine` in src/comparison.stet), whatever is saved:
- **It has your list, less what's marked for later.** Each unmarked item whose staple is in the book, retired or not, is there once, with its amount and check mark, and nothing else is. So a marked item is in no total and on no route, and you're told how many there are. If all are marked, there's no comparison. The lines below are about the unmarked items, apart from the next.
- **A store or a pair is only sent as the cheapest if it has a recent price for everything on your list, marked or not.** A pair needs one at either store. Otherwise its route comes with marked items that it really has no price for. That it names all of those, and that the page badges just the routes that come with none, is only tested.
- **Prices are the latest, and recent.** Each pack's price was reported at that store in the last 30 days, and its size hasn't been reported there since. No such price is overlooked, and a retired store has none. If two reports of one size disagree and have exactly the same time, it's only tested that the one saved last counts.
- **Whole packs cover each amount,** and the cost is their sum. Units convert by their legal definitions (share/amounts.stet).
- **If an item is shown at $200 or less, no packs at that store cover it for less.** Above that, no one size does, and nor does any mix within NOTES.md's limits. A mix beyond those can be cheaper, and then the route can go to the wrong store. On a shelf with over 12 sizes, those mixes are only tested.
- **A route buys each item at exactly one stop,** and enough of it, at that store's recent prices. Each stop's items add up to its total, and the stops add up to the route's.
- **No store that prices every item is cheaper than the route with one stop, and no such pair is cheaper than both routes,** going by those costs. There's a route with one stop whenever a store prices everything. There's one with two exactly when a pair prices everything for less than any such store.
- **Whether a second stop is worth it follows from that store and that pair** (src/route_choice.stet). With both, the saving is the difference of their totals, and it's worth it exactly if that's at least what you ask a stop to save. With only a store, a second stop saves nothing. With only a pair, the list takes two stops. With neither, there aren't enough prices.
- **The chart has each store in use once,** with the total of what it prices, and each item that it doesn't.

**Changes to your list and your trip.** These proofs are about the new list that a change works out, if the saved ones followed these rules, as an empty list does. That it's then saved just so, and that nothing else overwrites it, is only tested (`save` in src/lists.stet).
- **You can only check off the amount that's on your list** (src/lists.stet). That the page sends the amount that it shows, and that a new amount unchecks the item, is only tested.
- **"Buy later" and "Buy now" keep every item on your list, in its amount,** and mark or uncheck no other. No item is ever both marked and checked. That a mark lasts through a new amount, canceling and "Buy again" is only tested.
- **On a trip, each item is at one of your stops, in enough whole packs, or else still needed and unchecked.** One that's marked for later is always still needed, so it adds nothing to the total. Nothing unchecked is at a closed stop or has an amount paid, and nothing is on the trip that isn't on your list. Every change keeps all of this true, Undo included.
- **When an item needs a stop, it goes to the one that covers it for least** (src/placing.stet), with packs and prices as in the comparison. That leaves out closed stops, retired stores, and any where you've said "Not here" for it. It's still needed only if none of the rest has a price. Three things are only tested: which changes make an item need a stop, who wins a tie, and that the trip remembers your closed stops and each "Not here".
- **Changing one item moves no other.** Adding, removing, restoring, checking, unchecking, marking or unmarking an item, changing its amount, typing what you paid and "Not here" all keep the trip's stores, and every other item's store, packs and cost. "Not here" never leaves its item at that store.
- **Closing a stop moves only what's unchecked there.** That "Done here" closes the stop that you pressed, and does nothing more, is only tested.
- **Undoing a removal brings back what was removed** (src/lists.stet). Removing an item answers with its saved amount, check mark and mark for later. Restoring that answer lists the item with just those, and changes no other, unless it has been listed again. The exception is that it comes back unchecked if no stop of a trip has it. That the page passes the answer back, and that a valid Undo isn't refused, is only tested.
- **A finished trip has as bought just the items that "Finish trip" sent as checked,** in those amounts, and just the checked items leave your list (src/past_trips.stet). That's checked on every call, by refusing any other. That the page sends the boxes that it shows, and that matching ones aren't refused, is only tested.

**A trip that you've started is sent to you as it's saved** (`mine` in src/shopping.stet), whatever has been reported or retired since, and however much time has passed. Each item is at its saved stop with its saved packs, or under "Still needed". It counts for what you paid, or else its planned cost, and those add up to each stop's total and the trip's.

**A store can have recent prices for up to 12 sizes of a staple** before a new size is refused (src/reports.stet). A price for a size that already has one is always taken, and so is "No longer sold". The only other refusals are of a store or a staple that isn't in use, and of a pack that doesn't suit the staple. Refusing to remove a report, for lack of room, is only tested.

**The query for reporters' email addresses sends a shopper none** (src/reports.stet). That no other route sends one, and that organizers get the right ones, is only tested.

**Lists and trips are private** (src/privacy.stet). Only one function can open a list, a trip or past trips, and only for their owner. Whatever someone else has on theirs, and whether they have any, you get the same answer to every request about lists, trips, the comparison, reports, the price book, stores, staples or the sample. No such request copies them anywhere that isn't private, though for `reports/remove_all_by` and `sample/load` that's only tested. The proof covers the requests that are listed in that file (for `reports/reporter_emails`, just the function that it reads reports with), and says nothing of timing.

**No change breaks the rules on saved data** (src/state.stet). Only their owner changes a list, a trip or past trips, and only an organizer changes stores and staples. A staple is never deleted, and keeps its measure. Nobody makes a report under another's account (though names needn't be unique), postdates one or edits one, only its reporter or an organizer removes one, and it's of a listed store and staple, in that staple's measure. A new amount on a list is of a staple in the book, in its measure (as given to `save` in src/lists.stet). All of this is about changes, so it doesn't cover rows that another release saved.

## What's checked as it runs
Each change is checked against the rules in src/state.stet before it's saved. One of those is only checked, and not proved: that only an organizer sets someone else's name.

## What's only tested
- Which store or pair wins a tie, the order of the chart, the stops and the items, and the names that they show. src/comparison_model.tests compares `comparison.mine` on a saved list with a plain model, in random towns with five stores, five sizes and every unit. The built server is also run with 15 stores and 80 staples, and with a shelf of 2,000 sizes.
- The rest of a trip: that it starts as the plan that you saw, each refusal, "Now $1.50", the amount so far, that Undo is exact and which changes stop it, canceling, what a past trip records, the limit of 50 and "Buy again". src/trip_model.tests compares most of that with a plain model, over random steps. The built server also takes 80 items on 51 trips, and marks them all for later on another.
- That the routes for accounts give no list or trip away, and that only organizers see email addresses. src/privacy.tests plays each scene twice and compares every route's replies, varying whether there's a list, its staples, an amount, a check mark, a mark for later, the least saving, whether its owner has gone shopping, an address, or which of two namesakes made a report.
- That each mutation accepts a valid request, and saves what was asked for.
- Everything on the page. Its figures, tables and bars are read back and compared with answers that were worked out by hand. Random scenes also check that a finished trip follows the boxes that showed, that a row saves the number and unit that were entered, and that a removal's Undo loses no change, all on bad networks, and that no name disturbs an address on People.
- The price book's screens and unit prices, accounts and each refusal's words, and what happens with lost replies, restarts and people who act at once.

## Reading it
Start at src/state.stet and src/access.stet, and then follow a price through shelves, packs, route_choice and comparison. Those four end with what their claims mean, and src/proofs/ has the comparison's lemmas. packs gets its exact answers from budgets. A trip that has started is in shopping and placing, and a finished one in past_trips. share/ has the units and money that both sides use, and the page starts in site/src/app.stet.

The page uses Stet's look, data_table, dialog, toasts, tabs, menus, combobox and relative_time. Stet has no part for charts, so the bars are our own. Organize has links in place of the tabs widget, since each of its parts is a screen with its own address. A stop's items are a checklist and not a data_table, whose cards would take several lines for each on a phone. A past trip is a data_table, whose cards site/style.css cuts to two lines.

## Putting it online
Stet's pages are experimental.

For a hosting service, run `stet release --verify --target x86_64-linux-gnu` and then `stet deploy docker`, which adds a Dockerfile and out/backup. Ship everything in out/, and give it these settings. `stet doc DEPLOY BACKUPS` has the rest.
- HOST=0.0.0.0 serves other machines, and PORT is 8080 by default. HOSTS lists the names that people call it by, separated by commas, such as notes.example.com or a router's nas.lan or nas.fritz.box. The server refuses any other, apart from an address or a local name such as localhost.
- STET_BEHIND_PROXY=https says that a proxy in front of it handles TLS. With no proxy, as on a local network, set it to `none`. Passwords and cookies then travel unencrypted.
- DATA is the folder that it saves in, which has to be on a disk that lasts. After the first start, set DATA_THERE=1, so that it won't start empty if that disk is missing. Back it up with `out/backup --from FOLDER --to NEW_FOLDER`, and never with cp. A release from before "Buy later" won't open what this one has saved, so back up before you upgrade.
- ADMIN_EMAIL and ADMIN_PASSWORD add an admin. Use an address that's yours, since its mail can reset the password. If no admin can sign in, a new address adds another.
- SMTP is the mail relay's HOST:PORT, and SMTP_LOGIN is user:password@HOST if it needs a login. MAIL_FROM is the sender's address, and SITE_URL is where a mail's links lead.
