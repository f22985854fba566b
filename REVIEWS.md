# Reviews

## 2027-01-08, after "Buy later"

### What I tried
- **The built server,** against a separate model, over about 4,400 random reports, list changes, marks and trip steps. That included eight kills and restarts, three starts of one trip at once, and a second user. Every answer matched, and nothing panicked.
- **Size:** 80 items at 15 stores, with 12 sizes on every shelf. The comparison and starting a trip each took under 0.8 s.
- **The page,** in scenes and in Chromium: slow and lost connections, a second device, half-typed forms through a reload or Back, odd amounts and names, prices that lapse on an open page, invitations to addresses in use, and phones from 320 wide.

### Bugs
Each was seen in Chromium, and begins with the ticket's prices and Ann's list: 2 lb of Rice, and 1 lb each of Beans and Coffee.

1. **"Finish trip" can record a checked item as not bought, for good.**
   - Input: Ann starts the two stops and checks off Rice. Her signal goes, and she checks off Coffee. 20 seconds later, with both boxes checked, she presses "Finish trip". The signal returns 20 seconds after that.
   - Right: the past trip has Rice and Coffee for $9.00, and both leave her list (NOTES.md: "Checked items leave my list"). Or else the trip stays open, so that she can check Coffee again.
   - Seen: the trip finishes with "$2.00 paid" and "Not bought: Beans and Coffee", and Coffee stays on her list. The only message is "The server can't be reached. Please try again.", which names no item, and a finished trip can't be changed. With an outage of 20 seconds in all, both items leave her list.

2. **A refusal's message covers the field for what I paid.**
   - Input: on a screen 390 by 800, Ann starts the two stops, presses "Not here" on Beans, checks off Rice, and presses the toast's Undo, which is refused. She opens "What I paid" for Rice, even two minutes later.
   - Right: she can see what she types. The ticket asks for that, and NOTES.md says "No toast covers that field or its buttons."
   - Seen: "Your trip has changed since, so that can't be undone." lies over the lower two thirds of the field, where the digits go, until she dismisses it. The messages for two check marks that were lost with the signal hide the whole field and its label.

3. **Undoing a removal loses an amount that was just typed.**
   - Input: on My list, Ann types 5 for Rice, presses its remove button straight away, and then presses Undo. This needs no fault in the network.
   - Right: Rice is back at 5 lb, which is what she removed (NOTES.md: "The removal's Undo brings it back as it was").
   - Seen: it's back at 2 lb, with no message. It's the same in a scene where she presses Enter first, the server has saved 5 lb, and only its reply is slow. Likewise, if "Buy later" takes a second to arrive and she removes Rice meanwhile, Undo brings it back unmarked, and it's in her totals.

### For the owner to decide
These follow NOTES.md or aren't ruled out by it, but could hurt someone. I saw each one.
- **Over $200 for one item, the wrong store can be named the cheapest, with no warning.** Ann needs 24 lb. Barn has 10 lb at $90, 7 lb at $64, and seven sizes from 1.1 to 1.7 lb at $20 a pound. Deli has 24 lb at $230. Barn is shown at $244 and Deli wins, though 10 + 7 + 7 lb at Barn is $218.
- **Any neighbor can steer everyone's comparison, and anyone may join.** One report of 9,999 lb of Rice for $0.01 made its store the cheapest. After 200 more reports of Rice it still counted, but was no longer in the list where an organizer removes reports. "No longer sold" did stop it. One person can also fill a shelf with made-up sizes, so that a real one is refused.
- **A store with no price for a marked item can be named the cheapest.** This is NOTES.md's open question. The banner does say that an item is left out.
- **An uncheck from an earlier trip can land on the next one.** Ann's uncheck of Rice was delayed 20 seconds, while another device canceled the trip, started a new one and checked off Rice. Rice ended up unchecked. NOTES.md has most other presses refused once their trip has ended.
