// The trip that a shopper has started. It's saved with their list, and isn't planned anew.
import calls { Edit }
import server/backend { Now, Tx, User }
import ../share/amounts { Amount }
import ../share/money { Price, Usd }
import ./access
import ./comparison { PlannedPick, Route }
import ./lists { Item }
import ./packs { Purchase }
import ./placing
import ./shelves
import ./staples
import ./state { ActiveTrip, Itinerary, Placement, Press, ShoppingList, State, Undo }
import ./stores { Store }

pub type Paid = state.Paid

// ## Starting

export mutation start(user: User, edit db: State, edit tx: Tx, seen: Route) -> Text {
  var list = access.own_list(db, user)
  if list.trip is not none { fail calls.invalid("You're already on a trip.") }
  route = route_like(seen, db, user, tx.now)
    else fail calls.invalid("This plan has changed. Look it over and start again.")

  id = tx.new_id()
  store_ids = route.stops.map(stop => stop.store.id)
  list.trip = ActiveTrip { id, store_ids, itinerary: Itinerary { placed: placements_on(route) } }
  lists.save(edit db, tx, list)
  id
}

// What's saved is the server's own route, since `seen` is whatever the browser sent.
fn route_like(seen: Route, db: State, user: User, now: Moment) -> Route? {
  claim if succeeds and result is some(route) { is_route_for(route, access.own_list(db, user), db) }

  compared = try comparison.mine(user, db, now)
  prove every line in compared.lines {
    every _, basket in line.baskets { placing.covers(basket, line.item.amount) }
  }

  route = try if seen.stops.size == 1 { compared.one_stop } else { compared.two_stops }
  prove every stop in route.stops {
    every pick in stop.picks { placing.covers(pick.basket, pick.item.amount) }
  }

  if terms_of(route) == terms_of(seen) { route } else { none }
}

// One size of pack on a route. Names, check marks and the order of things are no part of a plan.
data Term { store_id: Text, staple_id: Text, amount: Amount, size: Size, count: Size, price: Price }

fn terms_of(route: Route) -> Set<Term> {
  Set.of(route.stops.flat_map(stop => stop.picks.flat_map(pick => terms_for(pick, stop.store.id))))
}

fn terms_for(pick: PlannedPick, store_id: Str) -> List<Term> {
  pick.basket.purchases.map(bought => Term {
    store_id,
    staple_id: pick.item.staple.id,
    amount: pick.item.amount,
    size: bought.offer.pack.size(),
    count: bought.count,
    price: bought.offer.price,
  })
}

fn placements_on(route: Route) -> Map<Text, Placement> {
  claim every id, placement in result { is_on(route, id, placement) }
  claim every stop in route.stops {
    every pick in stop.picks { result.has(pick.item.staple.id) }
  }

  var placed = Map<Text, Placement>()
  for stop in route.stops {
    for pick in stop.picks {
      placed[pick.item.staple.id] = Placement { store_id: stop.store.id, basket: pick.basket }
    }
  }

  placed
}

// ## Looking at it

// `price_now` is none if the pack no longer counts, or its store is retired.
pub data Packs { planned: Purchase, price_now: Price? }

// `cost` is what was paid, or else what was planned.
pub data TripPick { item: Item, packs: List<Packs>, paid: Paid?, cost: Usd }

pub data TripStop { store: Store, is_closed: Bool, picks: List<TripPick>, total: Usd }
pub data Undoable { id: Text, press: Press }

// `spent` is the part of the total that's checked off.
pub data Trip {
  id: Text,
  stops: List<TripStop>,
  still_needed: List<Item>,
  spent: Usd,
  total: Usd,
  undoable: Undoable?,
}

// Returns none until a trip is started.
export query mine(user: User, db: State, now: Now) -> Trip? {
  spec saved = access.own_list(db, user).trip
  claim if succeeds { (result is none) == (saved is none) }
  claim if succeeds and result is some(sent) and saved is some(kept) {
    shows(sent, kept, lists.items_of(db, user))
  }

  // Nobody is sent to buy what they've put off.
  claim if succeeds and result is some(sent) and placing.fits_its_trip(access.own_list(db, user)) {
    every stop in sent.stops {
      every pick in stop.picks { not pick.item.is_for_later }
    }
  }

  trip = try access.own_list(db, user).trip
  items = lists.items_of(db, user)
  visited = trip.store_ids.map(id => stores.find(db, id))
  stops = visited.map(store => TripStop(db, store, trip.itinerary, items, now))
  Trip {
    id: trip.id,
    still_needed: items.filter(item => not trip.itinerary.placed.has(item.staple.id)),
    spent: stops.sum(stop => total_of(stop.picks.filter(pick => pick.item.is_in_cart))),
    total: stops.sum(stop => stop.total),
    stops,
    undoable: trip.undo.map(kept => Undoable { id: kept.id, press: kept.press }),
  }
}

fn total_of(picks: [TripPick]) -> Usd { picks.sum(pick => pick.cost) }

fn TripStop.new(
  db: State,
  store: Store,
  itinerary: Itinerary,
  items: [Item],
  now: Moment,
) -> TripStop {
  claim result.store == store and shows_stop(result, itinerary, items)

  picks = items.filter_map(item => {
    placement = try itinerary.placed.get(item.staple.id)
    if placement.store_id != store.id { return none }
    offers = if store.is_retired {
      []
    } else {
      shelves.offers_at(db, store.id, item.staple.id, now)
    }

    some(TripPick(item, placement, offers))
  })

  TripStop { store, is_closed: itinerary.closed.has(store.id), total: total_of(picks), picks }
}

fn TripPick.new(item: Item, placement: Placement, offers: [shelves.Offer]) -> TripPick {
  TripPick {
    item,
    packs: placement.basket.purchases.map(planned => Packs {
      planned,
      price_now: offers.first_where(offer => offer.pack.size() == planned.offer.pack.size())?.price,
    }),
    paid: placement.paid,
    cost: placement.cost(),
  }
}

// ## On the way round

const trip_has_ended = "That trip has already ended."

// A press names its trip, so that one from an old page can't land on a later trip.
pub fn trip_in(list: ShoppingList, trip_id: Str) -> ActiveTrip {
  if list.trip is some(trip) and trip.id == trip_id { return trip }
  fail calls.invalid(trip_has_ended)
}

// `store` is none if the item is now still needed.
pub data Moved { store: Store?, undo_id: Text }

export mutation not_here(
  user: User,
  edit db: State,
  edit tx: Tx,
  trip_id: Text,
  store_id: Text,
  staple_id: Text,
) -> Moved {
  claim before lists.save(_, _, saved) {
    placing.moves_no_other(access.own_list(old db, user), saved, staple_id)
  }

  // Nobody is told to look again where they didn't find it.
  claim before lists.save(_, _, saved) {
    saved.trip?.itinerary.placed.get(staple_id)?.store_id != store_id
  }

  list = access.own_list(db, user)
  var trip = trip_in(list, trip_id)
  need = lists.need_in(list, staple_id)
  lists.check_not_bought(db, list, staple_id)
  if trip.itinerary.placed.get(staple_id)?.store_id != store_id {
    fail calls.invalid("{staples.find(db, staple_id).details.name} is no longer at that stop.")
  }

  kept = Undo { id: tx.new_id(), press: :not_here, before: trip.itinerary }
  trip = placing.with_item_missing(trip, db, store_id, staple_id, need.amount, tx.now)
  lists.save(edit db, tx, ShoppingList { ..list, trip }, undo: kept)
  store = trip.itinerary.placed.get(staple_id).map(placement => stores.find(db, placement.store_id))
  Moved { store, undo_id: kept.id }
}

// Returns the id to undo it by.
export mutation done_here(
  user: User,
  edit db: State,
  edit tx: Tx,
  trip_id: Text,
  store_id: Text,
) -> Text {
  list = access.own_list(db, user)
  var trip = trip_in(list, trip_id)
  if not trip.store_ids.has(store_id) { fail calls.invalid("That store isn't on your trip.") }
  if trip.itinerary.closed.has(store_id) { fail calls.invalid("You're already done there.") }

  kept = Undo { id: tx.new_id(), press: :done_here, before: trip.itinerary }
  trip = placing.with_stop_closed(trip, db, store_id, list.needs, tx.now)
  lists.save(edit db, tx, ShoppingList { ..list, trip }, undo: kept)
  kept.id
}

export mutation undo(user: User, edit db: State, edit tx: Tx, undo_id: Text) {
  list = access.own_list(db, user)
  trip = list.trip else fail calls.invalid(trip_has_ended)
  if trip.undo is some(kept) and kept.id == undo_id {
    restored = ActiveTrip { ..trip, itinerary: kept.before }
    return lists.save(edit db, tx, ShoppingList { ..list, trip: restored })
  }

  fail calls.invalid("Your trip has changed since, so that can't be undone.")
}

export mutation set_paid(
  user: User,
  edit db: State,
  edit tx: Tx,
  trip_id: Text,
  staple_id: Text,
  change: Edit<Paid?>,
) -> Paid? {
  claim before lists.save(_, _, saved) {
    placing.moves_no_other(access.own_list(old db, user), saved, staple_id)
  }

  list = access.own_list(db, user)
  var trip = trip_in(list, trip_id)
  if not lists.need_in(list, staple_id).is_in_cart {
    fail calls.invalid("Check off {staples.find(db, staple_id).details.name} first.")
  }

  edit placement = trip.itinerary.placed.get(staple_id) else panic("a checked item is at a stop")
  paid = change.over(placement.paid)
  if paid == placement.paid { return paid }
  placement.paid = paid
  lists.save(edit db, tx, ShoppingList { ..list, trip })
  paid
}

export mutation cancel(user: User, edit db: State, edit tx: Tx, trip_id: Text) {
  var list = access.own_list(db, user)
  _ = trip_in(list, trip_id)
  list.trip = none
  lists.uncheck_all(edit list)
  lists.save(edit db, tx, list)
}

// ## What the claims mean

spec fn is_route_for(route: Route, list: ShoppingList, db: State) -> Bool {
  route.stops.all_distinct(stop => stop.store.id)
    and (every stop in route.stops {
      every pick in stop.picks {
        list.needs.get(pick.item.staple.id) is some(need)
          and not need.is_for_later
          and placing.covers(pick.basket, need.amount)
      }
    })
    and every id, need in list.needs {
      if db.staples.row(id) is not none and not need.is_for_later {
        any stop in route.stops {
          any pick in stop.picks { pick.item.staple.id == id }
        }
      }
    }
}

spec fn is_on(route: Route, staple_id: Text, placement: Placement) -> Bool {
  any stop in route.stops {
    any pick in stop.picks {
      pick.item.staple.id == staple_id
        and placement == Placement { store_id: stop.store.id, basket: pick.basket }
    }
  }
}

// Each item is shown once, where it's saved and with its saved packs, whatever the book says now.
spec fn shows(sent: Trip, saved: ActiveTrip, items: [Item]) -> Bool {
  sent.stops.map(stop => stop.store.id) == saved.store_ids
    and (every stop in sent.stops { shows_stop(stop, saved.itinerary, items) })
    and sent.still_needed == items.filter(item => not saved.itinerary.placed.has(item.staple.id))
    and sent.total.units == sent.stops.sum(stop => stop.total.units)
}

spec fn shows_stop(stop: TripStop, saved: Itinerary, items: [Item]) -> Bool {
  stop.picks.map(pick => pick.item)
      == items.filter(item => saved.placed.get(item.staple.id)?.store_id == stop.store.id)
    and (every pick in stop.picks {
      saved.placed.get(pick.item.staple.id) is some(placement) and shows_pick(pick, placement)
    })
    and stop.is_closed == saved.closed.has(stop.store.id)
    and stop.total.units == stop.picks.sum(pick => pick.cost.units)
}

spec fn shows_pick(pick: TripPick, saved: Placement) -> Bool {
  pick.packs.map(it => it.planned) == saved.basket.purchases
    and pick.paid == saved.paid
    and pick.cost.units == (saved.paid?.units else saved.basket.cost.units)
}
