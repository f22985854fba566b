# Notes

## Open question
- During a trip, should undoing a removal also bring back the item's old stop and planned cost? Today it brings back what My list shows and the check mark, and the item is placed afresh like any that's added. That's only different if a price, a store or a stop has changed since it was last placed.

## Who may do what
- A **visitor** can join or sign in, and sees nothing else. Anyone with a working email address may join.
- A **shopper** sees the stores, the staples and every price report, with its reporter's name. They report prices, take back their own reports, keep one list, and take it on trips.
- An **organizer** is a shopper who also lists the stores and staples, removes anyone's wrong report, invites and disables shoppers, and can load sample data into an empty book.
- An **admin** is an organizer who also gives out roles.

## Rules that always hold
1. Only I can see or change my shopping list. Organizers and admins can't.
2. A cost buys whole packs, and enough of them to cover the amount that I need.
3. A pack costs what was last reported for that size at that store. An older or cheaper report never stands in for it.
4. A store or a pair with no price from the last month for something on my list, retired or not, is never named the cheapest.
5. No store that prices all my unmarked items costs less for them than the one-stop route does, and no pair less than the cheaper route. Only a route's store or pair is ever named the cheapest.
6. The extra stop's saving is the one-stop route's total less the two-stop route's.
7. Only an organizer lists or changes stores and staples.
8. Nobody else reports a price from my account, dates one in the future, or edits a report.
9. Only I or an organizer can remove my report.
10. A report is about a store and a staple in the book, in a unit that suits that staple.
11. A staple is never deleted, and never changes between weight, volume and count, since private lists may have amounts of it.
12. A shelf with fewer than 12 sizes that count never refuses a price for lack of room.
13. No shopper is ever sent anyone else's email address.
14. During a trip, each item on my list is in exactly one place: under "Still needed", or at one of the stores that I started with, in enough whole packs. Nothing unchecked is at a closed stop.
15. Once I've started, only what I do to my list or trip changes where an item is bought, its packs or its cost. So rule 3 applies as an item is placed, and not afterward.
16. Only I can see my trips, or tell that I have any. Organizers and admins can't.
17. An item that's marked for later adds nothing to the cost of my list or of the trip that I'm on, and is at no stop.
18. Only I mark or unmark an item. Doing so never takes it off my list or changes its amount, and on a trip it moves no other item.
19. A finished trip has as bought exactly the items that I saw checked when I pressed "Finish trip".
20. Undoing a removal brings back exactly what I removed: its amount, its check mark and its mark for later.

## Other rules that people will notice
- A month is 30 days of 24 hours, counted from when a price was reported.
- Prices are plain US dollars, with no tax, coupons or multi-buy deals.
- Amounts run from 0.1 to 9,999, with up to two decimals, and counted things come in whole numbers. Prices run from $0.01 to $999.99.
- Units convert exactly, so 16 oz and 1 lb are the same pack, and 453 g doesn't cover 1 lb. Loose produce is reported as a pack, such as 1 lb.
- Brands aren't told apart. A report is dated when it's sent. Of two with exactly the same time, the one that was saved last is the latest.
- Each report counts at once, and there's no daily limit on them.
- "Same" reports a price again, so that it counts for another month. "No longer sold" stops a pack counting at once.
- A price that's too old to count is still shown on its shelf, grayed, until it's 180 days old.
- When a report is removed, the one before it is the latest again. A staple's page lists its last 200 reports. An older one can still count, and can be overridden but not removed singly on the page.
- Two people may share a name. So in a staple's list of reports, organizers and admins see each reporter's email address with the name, even if the reporter is disabled. Shoppers see only the name.
- On People, each row begins with its address, on a line of its own that no name can change. No name is refused for what it holds. Changing someone's role, or removing all their reports, asks first, by address alone: "Make mal@example.com an admin?"
- A disabled person's reports still count, until an organizer removes them, which they can do all at once.
- A shelf is one staple at one store. A size counts there if its latest report is a price from the last month, so one that's marked gone or has lapsed holds no place.
- A new price for a size that counts is always taken, and so is "No longer sold". While 12 or more count, a price for any other size is refused, even by "Same": "This shelf is full. Mark a size as no longer sold to make room."
- Removing one report is refused in those words too, whoever asks, if it would bring a size back while 12 or more count.
- Removing all of a disabled person's reports is never refused for room. Every price that it brings back counts, even beyond 12.
- A cost may mix pack sizes, so 18 eggs can be a pack of 12 and a pack of 6. An item's cost of up to $200 is the very cheapest. Above that the search is limited, and can miss it.
- For an item that costs over $200, each size is tried alone, in any number. A mix has any number of the best-value size, and of each other size up to 500 packs if the shelf has 2 sizes, 40 for 3, 12 for 4, 6 for 5, 4 for 6, 2 for 7 or 8, and 1 for 9 to 12. With more sizes than that, every mix of up to $200 is tried, and a dearer one has just one pack of one other size.
- The best-value size is the one with the lowest exact price for its amount, or the larger in a tie.
- A pair needs a price for each item at either store, so it can cover a list that no single store does. One item is never split between two stores.
- A second stop is worth the trip if it saves at least what the shopper asks of it, which is $5.00 until they change it.
- The comparison follows the latest prices, so a new report can move an item to another store, even one that's checked off. A trip that has started doesn't.
- An item that costs the same at both stores of a pair is bought at the first by name.
- Of stores or pairs that cost the same, the first by name gets the route. No pair is shown unless it's cheaper than every store that prices all the unmarked items.
- A store that lacks a price for an unmarked item is charted last, with a hatched bar for the part that it does price.
- Stores and staples are retired, and can be restored. No two in use share a name. A retired store is in no comparison. A retired staple takes no reports, but stays on lists and still needs a price, until each owner removes it. Marking it for later brings back the routes, but not their badges.
- For each unmarked, retired item that no store in use has a recent price for, the banner on My list, and on My trip until I start, says that nobody can report it, and has a button that takes it off the list. The banner only asks for reports of staples in use.
- On My list, a number and a unit that don't suit stay in their fields, unsaved, with the reason. Changing either one saves both, if they then suit, and the message goes. A reload shows what's saved.
- Until I start a trip, changing an item's amount unchecks it. A check mark for the old amount that arrives later is refused. If two devices set an amount, the last one stands.
- A removal's Undo has the item as it was after everything that I did before removing it, however slow the network. A change that was refused, or that the page gave up on and said so, doesn't count. If the item has been added again, Undo leaves that one alone. A retired staple can't be brought back.
- Sample reports are in the name of the organizer who loaded them. Retiring the sample's stores takes their prices out of use.

## Buying later
- "Buy later" leaves an item in its place on My list, marked "Later", until I press "Buy now". The mark lasts through a new amount, finishing, canceling and "Buy again". Lists that were saved before there were marks have none.
- Removing an item forgets its mark, so it's unmarked if I add it again. The removal's Undo brings it back as it was, still marked.
- The chart, "Item by item", the routes and the saving go by the unmarked items. The banner adds "Leaves out 1 item for later."
- A marked item is still listed, so rule 4 covers it. If none of a route's stores has a recent price for one, the route is still offered and can be started. Its bar has no badge, and says "No recent price for Tea (for later)". The badge passes to no other store or pair, even one that costs the same, and no other bar names marked items.
- If every item is marked, the banner says only "Everything on your list is for later." There's no chart and no route, so no trip can be started. One that's under way goes on.
- Marking an item unchecks it. Checking it off is refused, whatever amount or stop the page showed: "Rice is marked for later."
- On a trip, a marked item is under "Still needed", marked "Later", and has "Buy now" there too. It's one of the items that the total leaves out, and a past trip has it as not bought.
- Marking an item that's already marked changes nothing, and nor does "Buy now" for one that isn't.

## Trips
- I have one trip at a time, across my devices: "You're already on a trip."
- "Start this trip" fixes a route's stores, items, amounts, packs and prices, and check marks carry over. If the comparison no longer has a route with just those five, it's refused: "This plan has changed. Look it over and start again." A new name, a check mark, or the same price for the same size in another unit isn't a change.
- During a trip, My trip shows only that trip, and calls nothing the cheapest. There's no "Uncheck all". My list still compares the latest prices, and links to the trip.
- Each pack of an unchecked item says "Now $1.50" if its price has changed, or "No recent price" if it no longer counts or its store is retired.
- An unmarked item is placed afresh when I add it, undo its removal, change its amount, or press "Not here" or "Buy now", and whenever it stands unchecked at a closed stop. No other item moves, not even one that's still needed and now has a price.
- It goes to the open stop that covers it for least at the latest prices, or the first by name in a tie, and that's its planned cost. Retired stores are skipped, and so is any where I've said "Not here" for it on this trip, even if I've since removed it and added it again.
- If no stop will do, it's under "Still needed", where it costs nothing and can't be checked, even by undoing a removal from before the trip. The total says how many items it leaves out.
- "Done here" closes a stop. Only Undo opens it again.
- Undo restores the trip to exactly what it was before the latest "Not here" or "Done here", and goes back no further. It's refused once I've changed an item, an amount, a check mark, a mark for later or what I paid, even if I've changed that back. Reports, retirements and time don't stop it.
- A check mark or a "Not here" from a trip's page that shows the item at a stop that it has left is refused. So are "Not here", "Done here", Undo, what I paid, "Finish trip" and "Cancel trip", once that trip has ended.
- Stops stay in the route's order. Undo is in a toast, and at the foot of My trip for as long as it would work.
- For a checked item I can type what I paid in all, from $0.00 to $9,999.99, or leave it blank. Totals use that, or else its planned cost. Unchecking forgets it. No toast covers that field or its buttons, though a refusal's message can.
- A checked item can't be removed or marked for later, and its amount can't be changed: "Uncheck Rice on your trip first." Removing any other takes it off the trip.
- Nothing on a trip makes a price report.
- "Finish trip" goes by the boxes that my page shows, and needs one that's checked. Check marks that are only slow count, and so do another device's once my page shows them. Checked items leave my list, and the rest stay.
- If the saved check marks differ from those, or are for other amounts, finishing is refused: "Your check marks have changed. Look them over and finish again." The trip stays open, and shows what's saved.
- "Cancel trip" asks first, records nothing, and leaves every item on my list, unchecked.
- "Past trips" has my last 50, newest first, and I can delete any. Each is dated when I finished it, and keeps the names and figures that it had then. Where I typed nothing, what I paid is the planned cost. On a phone, each item takes two lines, unless its names or packs are too long to fit.
- "Buy again" adds a past trip's bought items in their amounts, and during a trip they're placed like any other. It leaves alone those already listed. Of the rest, it skips retired staples, and says which.
