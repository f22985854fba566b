# Neighborhood Price Book

This web app tells you whether a second grocery store would save enough to be worth the trip. Neighbors report the pack sizes and prices that they see on the shelf, and each keeps a private shopping list. The app charts what your list costs at every store, finds the cheapest pair of stores, and says what to buy at each. You can mark an item for later, which leaves it out of the totals. When you start a trip, its stores and prices stay put while you check items off, and once you finish, it's kept with what you paid.

## Trying it
The app is written in Stet, and needs Node 22.15 or later to build and test. From this folder, start a server with an admin:

    ADMIN_EMAIL=admin@example.com ADMIN_PASSWORD=try-the-price-book stet run

1. When it prints `ready 8080`, open http://127.0.0.1:8080 and sign in with that address and password.
2. Go to Organize, and press "Load sample data".
3. Go to My list, and press the buttons for Apples, Bananas, Potatoes, Sandwich bread, Chicken thighs, Butter, Large eggs and Whole milk. Each is added in its usual amount.

The banner then says:

> **Worth the trip: a second stop saves $6.30**
>
> It's $20.12 at Bargain Barn and Green Grocer Co-op, or $26.42 at Northside Foods alone.

"See what to buy" shows the packs to get at each store, and lets you start the trip.

The server saves in data/, and the sample only loads into an empty book, so delete that folder to start afresh. For a real neighborhood, list your own stores and staples under Organize. Neighbors join with a mailed code, which `stet run` prints until mail is set up.

## Who may do what
- A **visitor** can join or sign in, and sees nothing else. Anyone with a working email address may join.
- A **shopper** sees the stores, the staples and every price report, with its reporter's name. They report prices, take back their own reports, keep one list, and take it on trips.
- An **organizer** is a shopper who also lists the stores and staples, removes anyone's wrong report, invites and disables shoppers, and can load sample data into an empty book.
- An **admin** is an organizer who also gives out roles. Admins can demote or disable each other.

## Known limits
- **Above $200 for one item, the search for packs is limited,** so a dearer store can be named the cheapest, with no warning. For such an item, look at the shelves on its page under Prices.
- **False reports count at once,** and anyone may join. One can steer everyone's comparison, or several can fill a shelf. Report the right price or "No longer sold", which also works on a report that's too far back to be listed. An organizer can disable the reporter and remove all their reports, and share/joining.stet can require an invitation.
- **A retired staple's wrong price still counts,** until it lapses, and no screen removes that one report. An organizer can restore the staple, remove the report and retire it again.
- **A delayed uncheck from an earlier trip can land on the next one,** if another device started that meanwhile. Check the item again.
- **On a phone, a refusal's message can cover the field for what you paid.** Dismiss it first.
- **Reloading while the Undo toast of a report, "Same", "Not here" or "Done here" shows gives a needless warning** that the change may not have been saved. It was. Wait for the toast to go, or ignore the warning.
- **Searching a staple's reports doesn't find "$0.12" or "No longer sold".** Leave out the dollar sign, and sort by price to bring the "No longer sold" rows together.

## What's proved
These hold for every input, on the server. The proofs don't cover the page or rule out a panic or a call that never ends, and they take Stet's word for its store and for who is signed in.

**The comparison** (src/comparison.stet)
- It has each unmarked item on your list once, in its amount, and the chart has each store in use, with its total and the items that it has no price for.
- Each price was reported at that store in the last 30 days, and its size hasn't been reported there since. No such price is overlooked, unless another report of the same moment disagrees.
- Whole packs cover each amount. If an item is shown at $200 or less, no packs at that store cover it for less. Above that, no one size does, and on a shelf of up to 12 sizes, nor does any mix within NOTES.md's limits.
- A route buys each item at exactly one stop, and its costs add up. Going by those costs, no store that prices every item beats the one-stop route, and no such pair beats both routes.
- The saving is the difference between the routes, and is worth the trip exactly if it's at least what you ask of a stop.
- A route is sent as the cheapest only if its stores have a recent price for everything on your list, marked or not. Otherwise it comes with marked items that they really have no price for.

**Each change to a list or a trip,** up to the point where it's saved, and starting from lists that follow these rules (src/lists.stet, src/placing.stet)
- You can only check off the amount that's on your list. Marking an item for later keeps every item and amount, and no item is both marked and checked.
- On a trip, each item is at one of your stops in enough whole packs, or else is still needed and unchecked. No marked item is at a stop, and nothing unchecked is at a closed one.
- An item that's placed goes to the cheapest stop that the trip still allows for it. Changing one item moves no other, and closing a stop moves only what's unchecked there.
- Removing an item answers with its amount and marks, and restoring that answer brings them back, unless it has been listed again. It comes back unchecked if it's still needed.

**The rest**
- A started trip is sent to you with its saved stops, packs and costs, whatever has been reported since (src/shopping.stet).
- A valid price is refused only if it's for a new size, on a shelf where 12 or more count (src/reports.stet).
- The query for reporters' email addresses sends a shopper none.
- Only their owner can open a list, a trip or past trips. Whatever is on someone else's, you get the same reply from each query and mutation that src/privacy.stet calls.
- Only their owner changes those, and only an organizer changes stores and staples. Nobody forges, postdates or edits a report, and only its reporter or an organizer removes one (src/state.stet).

Two rules are checked on every call: a finished trip has as bought just the items that "Finish trip" sent as checked, and only an organizer sets someone else's name.

## What's only tested
Take anything that isn't listed above as tested but not proved. That includes:
- **Everything on the page,** such as its figures, its badges and what each press sends. Scenes read it back, on slow and broken networks too.
- **Ties, order and names in the comparison,** which src/comparison_model.tests checks against a plain model in random towns.
- **The rest of a trip,** such as starting it, which changes place an item afresh, its Undo, canceling, past trips and "Buy again". src/trip_model.tests checks most of that against a plain model.
- **That a valid change is accepted and saved,** and what happens with lost replies, restarts and people who act at once.
- **Accounts, the price book's screens, and the rest of privacy.** src/privacy.tests plays each scene twice with a different secret, and compares all that outsiders are sent.
- **Size.** test/large_neighborhood.py runs the built server with 15 stores, 80 staples, 51 trips and a shelf of 2,000 sizes.

## Working on it
NOTES.md has the rules. `stet run --watch` serves the app at http://127.0.0.1:8081, and follows your edits. A change has to pass the first two of these commands, and needs the third if it changes a saved type:

    stet prove --thorough
    stet test --thorough --scripts
    stet accept

Start reading at src/state.stet and src/access.stet. Then follow a price through shelves, packs, route_choice and comparison, which ends in *routes*: plans that follow the latest prices. Starting a route makes a *trip*, which is in shopping and placing, and then in past_trips once it's finished. Most of those files end with what their claims mean. share/ has the units and money that both sides use, and the page starts in site/src/app.stet.

Each .tests file is named for its subject, and the helpers that several of them use are in src/helpers/.

The page uses Stet's look, data_table, dialog, toasts, tabs, menus, combobox and relative_time. Stet has no part for charts, so the bars are our own. Organize has links in place of the tabs widget, since each of its parts is a screen with its own address. A stop's items are a checklist and not a data_table, whose cards would take several lines for each on a phone. A past trip is a data_table, whose cards site/style.css cuts to two lines.

## Putting it online
Stet's pages are experimental.

For a hosting service, run `stet release --verify --target x86_64-linux-gnu` and then `stet deploy docker`, which adds a Dockerfile and out/backup. Ship everything in out/, and give it these settings. `stet doc DEPLOY BACKUPS` has the rest.
- HOST=0.0.0.0 serves other machines, and PORT is 8080 by default. HOSTS lists the names that people call it by, separated by commas, such as notes.example.com or a router's nas.lan or nas.fritz.box. The server refuses any other, apart from an address or a local name such as localhost.
- STET_BEHIND_PROXY=https says that a proxy in front of it handles TLS. With no proxy, as on a local network, set it to `none`. Passwords and cookies then travel unencrypted.
- DATA is the folder that it saves in, which has to be on a disk that lasts. After the first start, set DATA_THERE=1, so that it won't start empty if that disk is missing. Back it up with `out/backup --from FOLDER --to NEW_FOLDER`, and never with cp. A release from before "Buy later" won't open what this one has saved, so back up before you upgrade.
- ADMIN_EMAIL and ADMIN_PASSWORD add an admin. Use an address that's yours, since its mail can reset the password. If no admin can sign in, a new address adds another.
- SMTP is the mail relay's HOST:PORT, and SMTP_LOGIN is user:password@HOST if it needs a login. MAIL_FROM is the sender's address, and SITE_URL is where a mail's links lead.
