// A shopper's own list. No export here takes an owner, so there's no way to ask for someone else's.
import calls { Edit }
import server/backend { Tx, User }
import server/private_rows { Private }
import ../share/amounts { Amount }
import ./access
import ./placing
import ./staples { Staple }
import ./state { ShoppingList, State, Undo }

pub type Need = state.Need
pub type Saving = state.Saving

pub data Item { staple: Staple, amount: Amount, is_in_cart: Bool, is_for_later: Bool }

// The user's items, by aisle. A retired staple stays on a list until its owner removes it.
pub fn items_of(db: State, user: User) -> List<Item> {
  claim are_items_of(result, access.own_list(db, user), db)

  list = access.own_list(db, user)
  staples.all(db).filter_map(staple => {
    Need { amount, is_in_cart, is_for_later } = try list.needs.get(staple.id)
    some(Item { staple, amount, is_in_cart, is_for_later })
  })
}

// Those that aren't marked for later.
pub fn items_for_now(db: State, user: User) -> List<Item> {
  claim are_items_for_now(result, access.own_list(db, user), db)

  items_of(db, user).filter(item => not item.is_for_later)
}

pub fn staples_for_later(db: State, user: User) -> List<Staple> {
  claim are_staples_for_later(result, access.own_list(db, user), db)

  items_of(db, user).filter(item => item.is_for_later).map(item => item.staple)
}

// Saving ends the chance to undo a trip's last press, unless it's given an `undo` to keep. So a
// mutation that changes nothing returns without saving.
pub fn save(edit db: State, tx: Tx, take list: ShoppingList, take undo: Undo? = none) {
  // Any other item would be left out of the comparison, or have a volume covered by a weight.
  proved require every id, need in list.needs {
    suits_a_staple(db, id, need.amount) or is_already_saved(db, id, need.amount)
  }

  // No mutation leaves a list at odds with its trip, or an item both checked and for later. A list
  // with no trip and nothing for later is sound to begin with.
  proved require if are_all_sound(db) { is_sound_in(db, with_undo(list, undo)) }

  db.lists.put(tx.user_id, Private(tx.user_id, with_undo(list, undo)))
}

fn with_undo(take list: ShoppingList, take undo: Undo?) -> ShoppingList {
  if edit list.trip is some(trip) { trip.undo = undo }
  list
}

pub fn need_in(list: ShoppingList, staple_id: Str) -> Need {
  list.needs.get(staple_id) else fail calls.invalid("That's no longer on your list.")
}

// Lists or changes one item, or with none removes it. Any trip that's under way follows suit.
pub fn set_need(edit list: ShoppingList, db: State, staple_id: Text, need: Need?, now: Moment) {
  was = list.needs.get(staple_id)
  if edit list.trip is some(trip) { placing.follow(edit trip, db, staple_id, was, need, now) }
  if need is some(kept) { list.needs[staple_id] = kept } else { list.needs.swap_remove(staple_id) }
}

pub fn uncheck_all(edit list: ShoppingList) {
  for _, edit need in list.needs { need.is_in_cart = false }
}

pub fn check_not_bought(db: State, list: ShoppingList, staple_id: Str) {
  if list.trip is not none and list.needs.get(staple_id)?.is_in_cart == true {
    fail calls.invalid("Uncheck {staples.find(db, staple_id).details.name} on your trip first.")
  }
}

export query mine(user: User, db: State) -> List<Item> { items_of(db, user) }

export mutation add(user: User, edit db: State, edit tx: Tx, staple_id: Text, amount: Amount) {
  claim before save(_, _, saved) {
    placing.moves_no_other(access.own_list(old db, user), saved, staple_id)
  }

  check_may_list(db, staple_id, amount)

  // If another device has added it meanwhile, the amount that was chosen there stands.
  var list = access.own_list(db, user)
  if list.needs.has(staple_id) { return }
  set_need(edit list, db, staple_id, Need { amount }, tx.now)
  save(edit db, tx, list)
}

// Undoes a removal, given what `remove` returned. It's one change, so no part of it can be lost.
export mutation restore(user: User, edit db: State, edit tx: Tx, staple_id: Text, need: Need) {
  spec listed = access.own_list(old db, user)
  claim before save(_, _, saved) { placing.moves_no_other(listed, saved, staple_id) }
  claim if succeeds { (save called) == not listed.needs.has(staple_id) }
  claim before save(_, _, saved) {
    is_back(need, saved, staple_id) and every id: Text {
      id == staple_id or saved.needs.get(id) == listed.needs.get(id)
    }
  }

  check_may_list(db, staple_id, need.amount)
  var list = access.own_list(db, user)
  if list.needs.has(staple_id) { return }

  // Whether it may be checked depends on where it's placed, so its check mark comes back second.
  set_need(edit list, db, staple_id, Need { ..need, is_in_cart: false }, tx.now)
  if need.is_in_cart and not need.is_for_later and not is_still_needed(list, staple_id) {
    set_need(edit list, db, staple_id, need, tx.now)
  }

  save(edit db, tx, list)
}

fn check_may_list(db: State, staple_id: Str, amount: Amount) {
  staple = staples.find(db, staple_id)
  staple.check_active()
  staple.check_amount(amount)
}

fn is_still_needed(list: ShoppingList, staple_id: Str) -> Bool {
  list.trip is some(trip) and not trip.itinerary.placed.has(staple_id)
}

// This takes the item out of the cart, since what's there may no longer be enough.
export mutation set_amount(
  user: User,
  edit db: State,
  edit tx: Tx,
  staple_id: Text,
  amount: Amount,
) {
  claim before save(_, _, saved) {
    placing.moves_no_other(access.own_list(old db, user), saved, staple_id)
  }

  staples.find(db, staple_id).check_amount(amount)
  var list = access.own_list(db, user)
  need = need_in(list, staple_id)
  if need.amount == amount { return }
  check_not_bought(db, list, staple_id)
  set_need(edit list, db, staple_id, Need { ..need, amount, is_in_cart: false }, tx.now)
  save(edit db, tx, list)
}

export mutation set_for_later(
  user: User,
  edit db: State,
  edit tx: Tx,
  staple_id: Text,
  is_for_later: Bool,
) {
  spec listed = access.own_list(old db, user)
  claim before save(_, _, saved) { placing.moves_no_other(listed, saved, staple_id) }
  claim before save(_, _, saved) {
    saved.needs.get(staple_id)?.is_for_later == is_for_later and every id: Text {
      id == staple_id or saved.needs.get(id) == listed.needs.get(id)
    }
  }

  // Nobody has to remember an item or its amount.
  claim before save(_, _, saved) {
    every id: Text { saved.needs.get(id)?.amount == listed.needs.get(id)?.amount }
  }

  var list = access.own_list(db, user)
  need = need_in(list, staple_id)
  if need.is_for_later == is_for_later { return }
  check_not_bought(db, list, staple_id)
  set_need(edit list, db, staple_id, Need { ..need, is_for_later, is_in_cart: false }, tx.now)
  save(edit db, tx, list)
}

// Returns what was removed, which a page with changes on their way can't know by itself.
export mutation remove(user: User, edit db: State, edit tx: Tx, staple_id: Text) -> Need? {
  claim if succeeds { result == access.own_list(old db, user).needs.get(staple_id) }
  claim before save(_, _, saved) {
    placing.moves_no_other(access.own_list(old db, user), saved, staple_id)
  }

  var list = access.own_list(db, user)
  check_not_bought(db, list, staple_id)
  removed = try list.needs.get(staple_id)
  set_need(edit list, db, staple_id, none, tx.now)
  save(edit db, tx, list)
  removed
}

export mutation set_least_saving(
  user: User,
  edit db: State,
  edit tx: Tx,
  change: Edit<Saving>,
) -> Saving {
  list = access.own_list(db, user)
  least_saving = change.over(list.least_saving)

  // This is no change to the trip.
  save(edit db, tx, ShoppingList { ..list, least_saving }, undo: list.trip?.undo)
  least_saving
}

// On a trip, `seen_at` is the store where the page shows the item.
export mutation set_in_cart(
  user: User,
  edit db: State,
  edit tx: Tx,
  staple_id: Text,
  seen: Amount,
  is_in_cart: Bool,
  seen_at: Text? = none,
) {
  claim before save(_, _, saved) {
    placing.moves_no_other(access.own_list(old db, user), saved, staple_id)
  }

  // Only the amount that the shopper saw can be checked off.
  spec listed = access.own_list(old db, user).needs.get(staple_id)
  claim if succeeds and is_in_cart { listed?.amount == seen }

  var list = access.own_list(db, user)
  need = need_in(list, staple_id)
  if is_in_cart {
    check_may_check_off(list, staples.find(db, staple_id), seen, seen_at)
  }

  if need.is_in_cart == is_in_cart { return }
  set_need(edit list, db, staple_id, Need { ..need, is_in_cart }, tx.now)
  save(edit db, tx, list)
}

fn check_may_check_off(list: ShoppingList, staple: Staple, seen: Amount, seen_at: Text?) {
  name = staple.details.name
  Need { amount, is_for_later, .. } = need_in(list, staple.id)
  if is_for_later { fail calls.invalid("{name} is marked for later.") }
  if amount != seen {
    fail calls.invalid("Your list now has {amount.label()} of {name}, so it wasn't checked off.")
  }

  if is_still_needed(list, staple.id) {
    fail calls.invalid("{name} isn't at any stop of your trip, so it wasn't checked off.")
  }

  if seen_at is not none and seen_at != list.trip?.itinerary.placed.get(staple.id)?.store_id {
    fail calls.invalid("{name} is no longer at that stop, so it wasn't checked off.")
  }
}

// The list itself stays, for the next trip.
export mutation empty_cart(user: User, edit db: State, edit tx: Tx) {
  var list = access.own_list(db, user)
  if list.trip is not none {
    fail calls.invalid("On a trip, uncheck items one at a time.")
  }

  uncheck_all(edit list)
  save(edit db, tx, list)
}

// ## What the claims mean

// These are the list's items, each once, with its amount and its marks.
pub spec fn are_items_of(items: [Item], list: ShoppingList, db: State) -> Bool {
  items.all_distinct(item => item.staple.id)
    and (every item in items { is_item_of(item, list) })
    and every id, _ in list.needs {
      if db.staples.row(id) is not none {
        any item in items { item.staple.id == id }
      }
    }
}

// The same, for just the items that aren't marked for later.
pub spec fn are_items_for_now(items: [Item], list: ShoppingList, db: State) -> Bool {
  items.all_distinct(item => item.staple.id)
    and (every item in items { is_item_of(item, list) and not item.is_for_later })
    and every id, need in list.needs {
      if db.staples.row(id) is not none and not need.is_for_later {
        any item in items { item.staple.id == id }
      }
    }
}

pub spec fn are_staples_for_later(found: [Staple], list: ShoppingList, db: State) -> Bool {
  (every staple in found { list.needs.get(staple.id)?.is_for_later == true })
    and every id, need in list.needs {
      if db.staples.row(id) is not none and need.is_for_later {
        any staple in found { staple.id == id }
      }
    }
}

spec fn is_item_of(item: Item, list: ShoppingList) -> Bool {
  Item { staple, amount, is_in_cart, is_for_later } = item
  list.needs.get(staple.id) == Need { amount, is_in_cart, is_for_later }
}

// An item is back as it was, but for a check mark that it may not have: one that's for later, or is
// still needed on a trip, is never checked.
spec fn is_back(removed: Need, list: ShoppingList, staple_id: Text) -> Bool {
  if removed.is_for_later or list.trip?.itinerary.placed.has(staple_id) == false {
    list.needs.get(staple_id) == Need { ..removed, is_in_cart: false }
  } else {
    list.needs.get(staple_id) == removed
  }
}

spec fn suits_a_staple(db: State, staple_id: Text, amount: Amount) -> Bool {
  db.staples.row(staple_id) is some(staple) and staple.measure() == amount.unit.measure
}

// It suited its staple when it was first saved, and `State.rules` keeps that true.
spec fn is_already_saved(db: State, staple_id: Text, amount: Amount) -> Bool {
  any owner: Text {
    any list: ShoppingList {
      db.lists.row(owner) == Private(owner, list) and list.needs.get(staple_id)?.amount == amount
    }
  }
}

pub spec fn are_all_sound(db: State) -> Bool {
  every owner: Text {
    every list: ShoppingList {
      if db.lists.row(owner) == Private(owner, list) { is_sound_in(db, list) }
    }
  }
}

spec fn is_sound_in(db: State, list: ShoppingList) -> Bool {
  placing.fits_its_trip(list) and every id, need in list.needs {
    db.staples.row(id) is not none and not (need.is_for_later and need.is_in_cart)
  }
}
