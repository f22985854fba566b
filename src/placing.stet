// Where an item goes, during a trip.
import ../share/amounts { Amount }
import ./packs
import ./shelves
import ./state { ActiveTrip, Placement, State }
import ./stores

// Puts the item at the stop that now covers it for least. If no stop will do, it's still needed.
pub fn place(edit trip: ActiveTrip, db: State, staple_id: Text, amount: Amount, now: Moment) {
  if cheapest_stop(trip, db, staple_id, amount, now) is some(placement) {
    trip.itinerary.placed[staple_id] = placement
  } else {
    trip.itinerary.placed.swap_remove(staple_id)
  }
}

// The stores come by name, so the first of those wins a tie.
fn cheapest_stop(
  trip: ActiveTrip,
  db: State,
  staple_id: Text,
  amount: Amount,
  now: Moment,
) -> Placement? {
  choices = stores.active(db).filter_map(store => {
    if not trip.store_ids.has(store.id) { return none }
    basket = try packs.cheapest_basket(shelves.offers_at(db, store.id, staple_id, now), amount)
    some(Placement { store_id: store.id, basket })
  })

  choices.min_by(choice => choice.basket.cost)
}
