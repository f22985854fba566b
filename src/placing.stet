// Where an item goes, during a trip.
import ../share/amounts { Amount }
import ./packs
import ./shelves
import ./state { ActiveTrip, Itinerary, Need, Placement, ShoppingList, State }
import ./stores

// What a change to one item of the list does to its trip. None means that the item isn't listed.
pub fn follow(
  edit trip: ActiveTrip,
  db: State,
  staple_id: Text,
  was: Need?,
  need: Need?,
  now: Moment,
) {
  to_buy = amount_to_buy(need) else {
    trip.itinerary.placed.swap_remove(staple_id)
    return
  }

  if amount_to_buy(was) != to_buy {
    place(edit trip, db, staple_id, to_buy, now)
  } else if need?.is_in_cart == false {
    put_back(edit trip, db, staple_id, to_buy, now)
  }
}

fn amount_to_buy(need: Need?) -> Amount? {
  if need is some(listed) and not listed.is_for_later { listed.amount } else { none }
}

// Puts the item at the stop that now covers it for least. If no stop will do, it's still needed.
fn place(edit trip: ActiveTrip, db: State, staple_id: Text, amount: Amount, now: Moment) {
  claim moves_only(old trip, trip, staple_id)
  claim is_best(trip.itinerary.placed.get(staple_id), old trip, db, staple_id, amount, now)

  if cheapest_stop(trip, db, staple_id, amount, now) is some(placement) {
    trip.itinerary.placed[staple_id] = placement
  } else {
    trip.itinerary.placed.swap_remove(staple_id)
  }
}

// Places an item afresh, and never again at this store.
pub fn with_item_missing(
  take trip: ActiveTrip,
  db: State,
  store_id: Text,
  staple_id: Text,
  amount: Amount,
  now: Moment,
) -> ActiveTrip {
  trip.itinerary.not_here.add((store_id, staple_id))
  place(edit trip, db, staple_id, amount, now)
  trip
}

// Closes a stop, and places afresh each item that's unchecked there.
pub fn with_stop_closed(
  take trip: ActiveTrip,
  db: State,
  store_id: Text,
  needs: Map<Text, Need>,
  now: Moment,
) -> ActiveTrip {
  claim result.store_ids == old trip.store_ids and identical(result.undo, old trip.undo)
  claim if fits(old trip.itinerary, old trip.store_ids, needs) {
    fits(result.itinerary, result.store_ids, needs)
  }

  // Nothing else moves.
  claim every id: Text {
    if needs.get(id)?.is_in_cart != false
        or (old trip).itinerary.placed.get(id)?.store_id != store_id {
      result.itinerary.placed.get(id) == (old trip).itinerary.placed.get(id)
    }
  }

  trip.itinerary.closed.add(store_id)
  spec before = trip
  for staple_id, need in needs {
    invariant differ_only_in_places(before, trip)
    invariant every id: Text {
      if not _rest.has(id)
          and needs.get(id)?.is_in_cart == false
          and before.itinerary.placed.get(id)?.store_id == store_id {
        needs.get(id)?.is_for_later == true or item_fits(trip.itinerary, trip.store_ids, needs, id)
      } else {
        identical(trip.itinerary.placed.get(id), before.itinerary.placed.get(id))
      }
    }

    if not need.is_in_cart and trip.itinerary.placed.get(staple_id)?.store_id == store_id {
      place(edit trip, db, staple_id, need.amount, now)
    }
  }

  trip
}

// For an item that's unchecked. What was paid is forgotten, and it leaves a closed stop.
fn put_back(edit trip: ActiveTrip, db: State, staple_id: Text, amount: Amount, now: Moment) {
  edit placement = trip.itinerary.placed.get(staple_id) else return
  placement.paid = none
  if trip.itinerary.closed.has(placement.store_id) { place(edit trip, db, staple_id, amount, now) }
}

// The stores come by name, so the first of those wins a tie.
fn cheapest_stop(
  trip: ActiveTrip,
  db: State,
  staple_id: Text,
  amount: Amount,
  now: Moment,
) -> Placement? {
  claim is_best(result, trip, db, staple_id, amount, now)

  choices = stores.active(db).filter_map(store => {
    if not may_try(trip, store.id, staple_id) { return none }
    basket = try packs.cheapest_basket(shelves.offers_at(db, store.id, staple_id, now), amount)
    some(Placement { store_id: store.id, basket })
  })

  choices.min_by(choice => choice.basket.cost)
}

fn may_try(trip: ActiveTrip, store_id: Text, staple_id: Text) -> Bool {
  trip.store_ids.has(store_id)
    and not trip.itinerary.closed.has(store_id)
    and not trip.itinerary.not_here.has((store_id, staple_id))
}

// ## What the claims mean

// The list fits its trip, and would after an Undo too.
pub spec fn fits_its_trip(list: ShoppingList) -> Bool {
  trip = list.trip else return true
  trip.store_ids.all_distinct(id => id)
    and fits(trip.itinerary, trip.store_ids, list.needs)
    and if trip.undo is some(kept) { fits(kept.before, trip.store_ids, list.needs) }
}

pub spec fn fits(itinerary: Itinerary, store_ids: [Text], needs: Map<Text, Need>) -> Bool {
  every id: Text { item_fits(itinerary, store_ids, needs, id) }
}

// An item at a stop is on the list, in enough packs, and isn't for later. One that's still needed
// isn't checked.
spec fn item_fits(
  itinerary: Itinerary,
  store_ids: [Text],
  needs: Map<Text, Need>,
  id: Text,
) -> Bool {
  placement = itinerary.placed.get(id) else return needs.get(id)?.is_in_cart != true
  needs.get(id) is some(need)
    and not need.is_for_later
    and store_ids.has(placement.store_id)
    and covers(placement.basket, need.amount)
    and if not need.is_in_cart {
      placement.paid is none and not itinerary.closed.has(placement.store_id)
    }
}

pub spec fn covers(basket: packs.Basket, amount: Amount) -> Bool {
  basket.purchases.sum(bought => bought.count * bought.offer.pack.size()) >= amount.size()
}

// The trip keeps its stops, and every other item keeps its store, its packs and its cost.
pub spec fn moves_no_other(before: ShoppingList, after: ShoppingList, staple_id: Text) -> Bool {
  was = before.trip else return after.trip is none
  after.trip is some(trip) and trip.store_ids == was.store_ids and every id: Text {
    id == staple_id or trip.itinerary.placed.get(id) == was.itinerary.placed.get(id)
  }
}

spec fn moves_only(before: ActiveTrip, after: ActiveTrip, staple_id: Text) -> Bool {
  differ_only_in_places(before, after) and every id: Text {
    id == staple_id or identical(after.itinerary.placed.get(id), before.itinerary.placed.get(id))
  }
}

spec fn differ_only_in_places(before: ActiveTrip, after: ActiveTrip) -> Bool {
  itinerary = Itinerary { ..before.itinerary, placed: after.itinerary.placed }
  identical(after, ActiveTrip { ..before, itinerary })
}

// The item is at a stop that will do, with its cheapest packs there, and no such stop costs less.
// It's still needed only if none of them has a price.
spec fn is_best(
  found: Placement?,
  trip: ActiveTrip,
  db: State,
  staple_id: Text,
  amount: Amount,
  now: Moment,
) -> Bool {
  (if found is some(placement) {
    will_do(trip, db, placement.store_id, staple_id)
      and is_basket_at(placement.basket, db, placement.store_id, staple_id, amount, now)
      and covers(placement.basket, amount)
      and placement.paid is none
  })
    and every store_id: Text {
      if will_do(trip, db, store_id, staple_id) {
        any other: packs.Basket? {
          is_basket_at(other, db, store_id, staple_id, amount, now)
            and if other is some(basket) {
              found is some(placement) and placement.basket.cost <= basket.cost
            }
        }
      }
    }
}

spec fn will_do(trip: ActiveTrip, db: State, store_id: Text, staple_id: Text) -> Bool {
  trip.store_ids.has(store_id)
    and stores.is_in_use(db, store_id)
    and not (trip.itinerary.closed.has(store_id)
      or trip.itinerary.not_here.has((store_id, staple_id)))
}

spec fn is_basket_at(
  basket: packs.Basket?,
  db: State,
  store_id: Text,
  staple_id: Text,
  amount: Amount,
  now: Moment,
) -> Bool {
  any offers: List<shelves.Offer> {
    shelves.are_on_offer(offers, db, store_id, staple_id, now)
      and packs.is_cheapest(basket, offers, amount)
  }
}
