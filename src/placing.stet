// Where an item goes, during a trip.
import ../share/amounts { Amount }
import ./packs
import ./shelves
import ./state { ActiveTrip, Need, Placement, State }
import ./stores

// Puts the item at the stop that now covers it for least. If no stop will do, it's still needed.
pub fn place(edit trip: ActiveTrip, db: State, staple_id: Text, amount: Amount, now: Moment) {
  if cheapest_stop(trip, db, staple_id, amount, now) is some(placement) {
    trip.itinerary.placed[staple_id] = placement
  } else {
    trip.itinerary.placed.swap_remove(staple_id)
  }
}

// Closes a stop, and places afresh each item that's unchecked there.
pub fn with_stop_closed(
  take trip: ActiveTrip,
  db: State,
  store_id: Text,
  needs: Map<Text, Need>,
  now: Moment,
) -> ActiveTrip {
  trip.itinerary.closed.add(store_id)
  for staple_id, need in needs {
    if not need.is_in_cart and trip.itinerary.placed.get(staple_id)?.store_id == store_id {
      place(edit trip, db, staple_id, need.amount, now)
    }
  }

  trip
}

// Call this when an item is unchecked. What was paid is forgotten, and it leaves a closed stop.
pub fn put_back(edit trip: ActiveTrip, db: State, staple_id: Text, amount: Amount, now: Moment) {
  edit placement = trip.itinerary.placed.get(staple_id) else return
  placement.paid = none
  if trip.itinerary.closed.has(placement.store_id) { place(edit trip, db, staple_id, amount, now) }
}

// The stores come by name, so the first of those wins a tie.
fn cheapest_stop(
  trip: ActiveTrip,
  db: State,
  staple_id: Text,
  amount: Amount,
  now: Moment,
) -> Placement? {
  choices = stores.active(db).filter_map(store => {
    if not may_try(trip, store.id, staple_id) { return none }
    basket = try packs.cheapest_basket(shelves.offers_at(db, store.id, staple_id, now), amount)
    some(Placement { store_id: store.id, basket })
  })

  choices.min_by(choice => choice.basket.cost)
}

fn may_try(trip: ActiveTrip, store_id: Text, staple_id: Text) -> Bool {
  trip.store_ids.has(store_id)
    and not trip.itinerary.closed.has(store_id)
    and not trip.itinerary.not_here.has((store_id, staple_id))
}
