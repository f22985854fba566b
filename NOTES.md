# Notes

## Rules that always hold
1. Only I can see or change my list and my trips, or tell that I have any. Organizers and admins can't.
2. A cost buys whole packs, and enough of them to cover the amount that I need.
3. A pack costs what was last reported for that size at that store. An older or cheaper report never stands in for it.
4. A store or a pair with no price from the last month for something on my list is never named the cheapest, even if that item is retired or marked for later.
5. No store that prices all my unmarked items costs less for them than the one-stop route does, and no pair less than the cheaper route. Only a route's store or pair is ever named the cheapest.
6. The extra stop's saving is the one-stop route's total less the two-stop route's.
7. Only an organizer lists or changes stores and staples.
8. Nobody else reports a price from my account, dates one in the future, or edits a report. Only I or an organizer can remove my report.
9. A report is about a store and a staple in the book, in a unit that suits that staple.
10. A staple is never deleted, and never changes between weight, volume and count, since private lists may have amounts of it.
11. A shelf, which is one staple at one store, is full just while 12 or more sizes count there. A size counts if its latest report is a price from the last month. A full shelf refuses only a price for another size, even by "Same", and the removal of one report that would bring a size back, whoever asks: "This shelf is full. Mark a size as no longer sold to make room." Removing all of a disabled person's reports can take a shelf beyond 12, and every price then counts.
12. No shopper is ever sent anyone else's email address.
13. During a trip, each item on my list is in exactly one place: under "Still needed", or at one of the stores that I started with, in enough whole packs. Nothing unchecked is at a closed stop.
14. Once I've started, only what I do to my list or trip changes where an item is bought, its packs or its cost. So rule 3 applies as an item is placed, and not afterward.
15. An item that's marked for later adds nothing to the cost of my list or of the trip that I'm on, and is at no stop.
16. Only I mark or unmark an item. Doing so never takes it off my list or changes its amount, and on a trip it moves no other item.
17. A finished trip has as bought exactly the items that my page showed as checked when I pressed "Finish trip", and there has to be one. Those leave my list, and the rest stay. Check marks that are only slow count, and so do another device's once my page shows them. If the saved ones differ, or are for other amounts, the trip stays open and shows what's saved: "Your check marks have changed. Look them over and finish again."
18. Undoing a removal brings back exactly what I removed: its amount, its check mark and its mark for later, as they were after all that I did before removing it, however slow the network. A change that was refused, or that the page gave up on and said so, doesn't count. During a trip the item is placed afresh, and is unchecked if no stop will do. Undo leaves alone an item that has been added again, and can't bring back a retired staple.

## Other rules that people will notice

### Prices and reports
- A month is 30 days of 24 hours, counted from when a price was reported.
- Prices are plain US dollars, from $0.01 to $999.99, with no tax, coupons or multi-buy deals. Brands aren't told apart.
- Amounts run from 0.1 to 9,999, with up to two decimals, and counted things come in whole numbers.
- Units convert exactly, so 16 oz and 1 lb are the same pack, and 453 g doesn't cover 1 lb. Loose produce is reported as a pack, such as 1 lb.
- A report is dated when it's sent, and there's no daily limit. Of two with exactly the same time, the one that was saved last is the latest.
- "Same" reports a price again, so that it counts for another month. "No longer sold" stops a pack counting at once.
- A price that's too old to count is still shown on its shelf, grayed, until it's 180 days old.
- When a report is removed, the one before it is the latest again.
- A staple's page lists its last 200 reports. An older one can still count, but can't be removed singly on the page.
- Sample reports are in the name of the organizer who loaded them.

### People, stores and staples
- Two people may share a name, and no name is refused for what it holds. So in a staple's list of reports, organizers and admins see each reporter's email address too, even if the reporter is disabled.
- On People, each row begins with its address, on a line of its own that no name can change. Changing someone's role, or removing all their reports, asks first, by address alone: "Make mal@example.com an admin?"
- A disabled person's reports still count, until an organizer removes them.
- Stores and staples are retired, and can be restored. No two in use share a name.
- A retired store is in no comparison. A retired staple takes no reports, but stays on lists and still needs a price, until each owner removes it.

### My list
- A number and a unit that don't suit stay in their fields, unsaved, with the reason. Changing either one saves both, if they then suit, and the message goes. A reload shows what's saved.
- Until I start a trip, changing an item's amount unchecks it. A check mark for the old amount that arrives later is refused. If two devices set an amount, the last one stands.
- "Buy later" unchecks an item and leaves it in its place, marked "Later", until I press "Buy now". Checking it off is refused, whatever amount or stop the page showed: "Rice is marked for later."
- The mark lasts through a new amount, finishing, canceling and "Buy again", but an item that I remove and add again has none. Marking a marked item changes nothing, and nor does "Buy now" for an unmarked one.

### The comparison
- A cost may mix pack sizes, so 18 eggs can be a pack of 12 and a pack of 6.
- For an item that costs over $200, each size is tried alone, in any number. A mix has any number of the best-value size, and of each other size up to 500 packs if the shelf has 2 sizes, 40 for 3, 12 for 4, 6 for 5, 4 for 6, 2 for 7 or 8, and 1 for 9 to 12. With more sizes than that, every mix of up to $200 is tried, and a dearer one has just one pack of one other size. The best-value size has the lowest exact price for its amount, or is the larger in a tie.
- A pair needs a price for each item at either store, so it can serve a list that no single store does. One item is never split between two stores.
- A tie goes to the first by name, whether it's between stores, between pairs, or between a pair's two stores for one item. No pair is shown unless it's cheaper than every store that prices all the unmarked items.
- A second stop is worth the trip if it saves at least what the shopper asks of it, which is $5.00 until they change it.
- The comparison follows the latest prices, even during a trip, so a new report can move an item to another store, even one that's checked off.
- A store that lacks a price for an unmarked item is charted last, with a hatched bar for the part that it does price.
- The chart, "Item by item", the routes and the saving go by the unmarked items, and the banner adds "Leaves out 1 item for later." If every item is marked, it says only "Everything on your list is for later." There's then no chart and no route to start, though a trip that's under way goes on.
- If none of a route's stores has a recent price for a marked item, the route is still offered and can be started. Its bar has no badge, and says "No recent price for Tea (for later)". The badge passes to no other store or pair, even one that costs the same, and no other bar names marked items.
- For each unmarked, retired item that no store in use has a recent price for, the banner on My list, and on My trip until I start, says that nobody can report it, and has a button that takes it off the list. The banner only asks for reports of staples in use.

### Trips
- I have one trip at a time, across my devices: "You're already on a trip."
- "Start this trip" fixes a route's stores, items, amounts, packs and prices, and check marks carry over. If the comparison no longer has a route with just those five, it's refused: "This plan has changed. Look it over and start again." A new name, a check mark, or the same price for the same size in another unit isn't a change.
- During a trip, My trip shows only that trip, with its stops in the route's order. It calls nothing the cheapest, and has no "Uncheck all". My list links to it.
- Each pack of an unchecked item says "Now $1.50" if its price has changed, or "No recent price" if it no longer counts or its store is retired.
- An unmarked item is placed afresh when I add it, even by "Buy again", change its amount, or press "Not here" or "Buy now", and whenever it stands unchecked at a closed stop. No other item moves, not even one that's still needed and now has a price.
- An item is placed at the open stop that covers it for least at the latest prices, or the first by name in a tie, and that's its planned cost. Retired stores are skipped, and so is any where I've said "Not here" for it on this trip, even if I've since removed it and added it again.
- If no stop will do, an item is under "Still needed", where it costs nothing and can't be checked. A marked item is there too, with "Later" and "Buy now". The total says how many items it leaves out, and a past trip has them as not bought.
- "Done here" closes a stop, and only Undo opens it again.
- Undo restores the trip to exactly what it was before the latest "Not here" or "Done here", and goes back no further. It's in a toast, and at the foot of My trip for as long as it would work. It's refused once I've changed an item, an amount, a check mark, a mark for later or what I paid, even if I've changed that back. Reports, retirements and time don't stop it.
- A check mark or a "Not here" from a trip's page that shows the item at a stop that it has left is refused. So are "Not here", "Done here", Undo, what I paid, "Finish trip" and "Cancel trip", once that trip has ended.
- For a checked item I can type what I paid in all, from $0.00 to $9,999.99, or leave it blank. Totals and past trips use that, or else its planned cost. Unchecking forgets it. No toast covers that field or its buttons.
- A checked item can't be removed or marked for later, and its amount can't be changed: "Uncheck Rice on your trip first." Removing any other takes it off the trip.
- Nothing on a trip makes a price report.
- "Cancel trip" asks first, records nothing, and leaves every item on my list, unchecked.
- "Past trips" has my last 50, newest first, and I can delete any. Each is dated when I finished it, and keeps the names and figures that it had then. On a phone, each item takes two lines, unless its names or packs are too long to fit.
- "Buy again" adds a past trip's bought items in their amounts, and leaves alone those already listed. Of the rest, it skips retired staples, and says which.
