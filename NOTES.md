# Notes

## Open questions
The brief leaves these open. Each has the answer that the app gives today.

- **How long is "the last month"?** 30 days of 24 hours, counted from when the price was reported.
- **Does each store of a pair need a price for every item?** No. Each item needs one at either store, so a pair can cover a list that no single store does.
- **May a cost mix pack sizes?** Yes. 18 eggs can be a pack of 12 and a pack of 6. One item is never split between two stores.
- **When is a second stop "worth the trip"?** When it saves at least what the shopper asks of it, which is $5.00 until they change it.
- **Who is a neighbor?** Anyone who joins with a working email address. An organizer can disable a shopper.

## Who may do what
- A **visitor** can join or sign in, and sees nothing else.
- A **shopper** sees the stores, the staples and every price report, with its reporter's name. They report prices, take back their own reports, and keep one list.
- An **organizer** is a shopper who also lists the stores and staples, removes anyone's wrong report, invites and disables shoppers, and can load sample data into an empty book.
- An **admin** is an organizer who also gives out roles.

## Rules that always hold
1. Only I can see or change my shopping list. Organizers and admins can't.
2. A cost buys whole packs, and enough of them to cover the amount that I need.
3. A pack costs what was last reported for that size at that store. An older or cheaper report never stands in for it.
4. A store or a pair with no price from the last month for something on my list is never named the cheapest.
5. No store that prices my whole list costs less than the one that's named the cheapest, and the same goes for pairs.
6. The extra stop's saving is the cheapest store's total less the cheapest pair's.
7. Only an organizer lists or changes stores and staples.
8. Nobody reports a price in my name, dates one in the future, or edits a report.
9. Only I or an organizer can remove my report.
10. A report is about a store and a staple in the book, in a unit that suits that staple.
11. A staple is never deleted, and never changes between weight, volume and count, since private lists may have amounts of it.
