# Reviews

## 2027-01-08, after "Buy later"

### What I tried
- **The built server,** against a separate model, over about 4,400 random reports, list changes, marks and trip steps. That included eight kills and restarts, three starts of one trip at once, and a second user. Every answer matched, and nothing panicked.
- **Size:** 80 items at 15 stores, with 12 sizes on every shelf. The comparison and starting a trip each took under 0.8 s.
- **The page,** in scenes and in Chromium: slow and lost connections, a second device, half-typed forms through a reload or Back, odd amounts and names, prices that lapse on an open page, invitations to addresses in use, and phones from 320 wide.

### Bugs
Each was seen in Chromium, and begins with the ticket's prices and Ann's list: 2 lb of Rice, and 1 lb each of Beans and Coffee.

1. **"Finish trip" can record a checked item as not bought, for good.**
   - Input: Ann starts the two stops and checks off Rice. Her signal goes, and she checks off Coffee. 20 seconds later, with both boxes checked, she presses "Finish trip". The signal returns 20 seconds after that.
   - Right: the past trip has Rice and Coffee for $9.00, and both leave her list (NOTES.md: "Checked items leave my list"). Or else the trip stays open, so that she can check Coffee again.
   - Seen: the trip finishes with "$2.00 paid" and "Not bought: Beans and Coffee", and Coffee stays on her list. The only message is "The server can't be reached. Please try again.", which names no item, and a finished trip can't be changed. With an outage of 20 seconds in all, both items leave her list.

2. **A refusal's message covers the field for what I paid.**
   - Input: on a screen 390 by 800, Ann starts the two stops, presses "Not here" on Beans, checks off Rice, and presses the toast's Undo, which is refused. She opens "What I paid" for Rice, even two minutes later.
   - Right: she can see what she types. The ticket asks for that, and NOTES.md says "No toast covers that field or its buttons."
   - Seen: "Your trip has changed since, so that can't be undone." lies over the lower two thirds of the field, where the digits go, until she dismisses it. The messages for two check marks that were lost with the signal hide the whole field and its label.

3. **Undoing a removal loses an amount that was just typed.**
   - Input: on My list, Ann types 5 for Rice, presses its remove button straight away, and then presses Undo. This needs no fault in the network.
   - Right: Rice is back at 5 lb, which is what she removed (NOTES.md: "The removal's Undo brings it back as it was").
   - Seen: it's back at 2 lb, with no message. It's the same in a scene where she presses Enter first, the server has saved 5 lb, and only its reply is slow. Likewise, if "Buy later" takes a second to arrive and she removes Rice meanwhile, Undo brings it back unmarked, and it's in her totals.

### For the owner to decide
These follow NOTES.md or aren't ruled out by it, but could hurt someone. I saw each one.
- **Over $200 for one item, the wrong store can be named the cheapest, with no warning.** Ann needs 24 lb. Barn has 10 lb at $90, 7 lb at $64, and seven sizes from 1.1 to 1.7 lb at $20 a pound. Deli has 24 lb at $230. Barn is shown at $244 and Deli wins, though 10 + 7 + 7 lb at Barn is $218.
- **Any neighbor can steer everyone's comparison, and anyone may join.** One report of 9,999 lb of Rice for $0.01 made its store the cheapest. After 200 more reports of Rice it still counted, but was no longer in the list where an organizer removes reports. "No longer sold" did stop it. One person can also fill a shelf with made-up sizes, so that a real one is refused.
- **A store with no price for a marked item can be named the cheapest.** This is NOTES.md's open question. The banner does say that an item is left out.
- **An uncheck from an earlier trip can land on the next one.** Ann's uncheck of Rice was delayed 20 seconds, while another device canceled the trip, started a new one and checked off Rice. Rice ended up unchecked. NOTES.md has most other presses refused once their trip has ended.

## 2027-01-08, a second look
No code has changed since the review above, so its findings still stand.

### What I tried
- **Saved data:** upgrades from the releases before trips and before "Buy later", with a page left open, and going back to each. Also a journal that's cut short, emptied or has one bit changed, and two servers on one folder. Nothing was lost, and each start that would have lost something was refused. I didn't try `out/backup`.
- **Accounts:** joining with an invited, taken or disabled address, an organizer acting on an admin's invitation, a session that ends under an open form, Back after signing out, and markup in names.
- **Size:** 150,000 reports on one shelf, where the comparison took 0.2 s and removing them all took 2.5 s. Also 52 trips of 400 items, and 9,999 gal in packs of 0.1 mL.
- **The page,** in Chromium: reporting prices and undoing that, two organizers editing one staple, double taps, a German browser, another time zone, and the tables' search, sorting and pages while their rows change.

### Bugs
Each was seen in Chromium. I found none in the server.

1. **Entering 1.5 dozen eggs saves 12 dozen.**
   - Input: with the sample data, Ann adds Large eggs, which start at 12 ct. She fills in the row from left to right: she types 1.5, moves to the unit, and a second later picks "dozen".
   - Right: her list has 1.5 dozen, for $5.08 at Northside Foods. That's 18 eggs, so it's a whole number, as NOTES.md asks.
   - Seen: as she leaves the number, it goes back to 12. Picking the unit then saves 12 dozen, which she never entered, and the banner says $31.08 at Bargain Barn. She's told "Enter a whole number of Large eggs." and that "1.5" may not have been saved. Half a dozen goes the same way. With replies 1.5 s late, the same steps do save 1.5 dozen, but show both messages anyway.

2. **A change that was saved is said to be perhaps unsaved.**
   - Input: Ann reports a price, or presses "Same", "Not here" or "Done here". The toast says that it's done. She reloads the page in the 10 seconds that it shows.
   - Right: the page just reloads, as it does once the toast has gone, or after removing an item. Nothing is waiting to be saved.
   - Seen: the browser asks whether to leave, and the new page says "Your last change may not have been saved before you left. Please check." The change was saved each time.

3. **Searching a staple's reports doesn't find a price as it's shown.**
   - Input: Coffee has a report of $0.12, and another of "No longer sold". An organizer types either one in the search under "Latest reports".
   - Right: that report is found, since its row shows just those words.
   - Seen: "No results". "0.12" does find the first.

### For the owner to decide
I saw each of these.
- **A wrong price for a retired staple still counts, and no screen can remove it.** Bo reports Coffee at Deli for $0.12 in place of $12.00, and an organizer then retires Coffee. Ann is sent to Deli for it. Coffee's page says only "An organizer has retired Coffee.", even to Bo and the admin, and "No longer sold" is refused. The report can be reached by restoring Coffee.
- **On People, a name can pass for someone else's address.** A stranger joined from mal@example.com as "Ann (ann@example.com)", followed by U+202E, which reverses text. The admin sees "Ann (ann@example.com)(moc.elpmaxe@lam)", beside a "Make admin" that doesn't ask first. A staple's list of reports avoids this, by giving the address a line of its own.
