// Finishing a trip, and the record that it leaves.
import calls
import server/backend { Tx, User }
import server/private_rows { Private }
import ../share/amounts { Amount }
import ../share/money { Usd }
import ./access
import ./lists { Item, Need }
import ./packs { Purchase }
import ./shopping
import ./staples
import ./state { ActiveTrip, ShoppingList, State }
import ./stores

const most_kept = 50

pub data Bought {
  staple_id: Text,
  name: Text,
  amount: Amount,
  store: Text,
  packs: List<Purchase>,
  planned: Usd,
  paid: Usd,
}

pub data PastTrip {
  key id: Text,
  finished_at: Moment,
  bought: List<Bought>,
  not_bought: List<Text>,
  planned: Usd,
  paid: Usd,
}

fn Bought.new(saved: state.Bought) -> Bought {
  state.Bought { staple_id, name, amount, store, basket, paid } = saved
  Bought { staple_id, name, amount, store, packs: basket.purchases, planned: basket.cost, paid }
}

fn PastTrip.new(saved: state.PastTrip) -> PastTrip {
  PastTrip {
    id: saved.id,
    finished_at: saved.finished_at,
    bought: saved.bought.map(item => Bought(item)),
    not_bought: saved.not_bought,
    planned: saved.bought.sum(item => item.basket.cost),
    paid: saved.bought.sum(item => item.paid),
  }
}

// The newest comes first.
export query mine(user: User, db: State) -> List<PastTrip> {
  access.own_past_trips(db, user).map(saved => PastTrip(saved))
}

// `seen` has the amount of each item that the page showed as checked, by staple id.
export mutation finish(
  user: User,
  edit db: State,
  edit tx: Tx,
  trip_id: Text,
  seen: Map<Text, Amount>,
) {
  // Checked items leave the list, and the rest stay as they are.
  spec listed = access.own_list(old db, user).needs
  claim before lists.save(_, _, saved) {
    saved.trip is none and every id: Text {
      if listed.get(id)?.is_in_cart == true {
        not saved.needs.has(id)
      } else {
        saved.needs.get(id) == listed.get(id)
      }
    }
  }

  // The trip is recorded with just the items that the shopper saw checked, in those amounts.
  claim before save(_, _, past) {
    past.first() is some(newest) and newest.id == trip_id and has_bought_just(newest, seen)
  }

  var list = access.own_list(db, user)
  finished = record_of(db, shopping.trip_in(list, trip_id), lists.items_of(db, user), tx.now)
  if Map.of(finished.bought, item => (item.staple_id, item.amount)) != seen {
    fail calls.invalid("Your check marks have changed. Look them over and finish again.")
  }

  if finished.bought.is_empty() {
    fail calls.invalid("Check off something that you've bought first.")
  }

  var past = access.own_past_trips(db, user)
  past.insert(0, finished)
  past.truncate(most_kept)
  save(edit db, tx, past)

  list.trip = none
  list.needs.retain((_, need) => not need.is_in_cart)
  lists.save(edit db, tx, list)
}

fn record_of(db: State, trip: ActiveTrip, items: [Item], now: Moment) -> state.PastTrip {
  bought = items.filter(item => item.is_in_cart).map(item => {
    placement = trip.itinerary.placed.get(item.staple.id) else panic("a checked item is at a stop")
    state.Bought {
      staple_id: item.staple.id,
      name: item.staple.details.name,
      amount: item.amount,
      store: stores.find(db, placement.store_id).details.name,
      basket: placement.basket,
      paid: placement.cost(),
    }
  })

  left = items.filter(item => not item.is_in_cart)
  state.PastTrip {
    id: trip.id,
    finished_at: now,
    bought,
    not_bought: left.map(item => item.staple.details.name),
  }
}

// The names are the past trip's. Items that were already listed are in neither.
pub data Relisted { added: List<Text> = [], retired: List<Text> = [] }

export mutation buy_again(user: User, edit db: State, edit tx: Tx, trip_id: Text) -> Relisted {
  past = access.own_past_trips(db, user)
  trip = past.first_where(it => it.id == trip_id)
    else fail calls.not_found("That trip is no longer kept.")

  (list, relisted) = with_items(access.own_list(db, user), db, trip.bought, tx.now)
  if not relisted.added.is_empty() { lists.save(edit db, tx, list) }
  relisted
}

fn with_items(
  take list: ShoppingList,
  db: State,
  bought: [state.Bought],
  now: Moment,
) -> (ShoppingList, Relisted) {
  var relisted = Relisted {}
  for item in bought {
    if list.needs.has(item.staple_id) { continue }
    staple = staples.find(db, item.staple_id)
    if staple.is_retired {
      relisted.retired.push(item.name)
    } else {
      staple.check_amount(item.amount)
      lists.set_need(edit list, db, item.staple_id, Need { amount: item.amount }, now)
      relisted.added.push(item.name)
    }
  }

  (list, relisted)
}

export mutation delete(user: User, edit db: State, edit tx: Tx, trip_id: Text) {
  save(edit db, tx, access.own_past_trips(db, user).filter(trip => trip.id != trip_id))
}

fn save(edit db: State, tx: Tx, take past: List<state.PastTrip>) {
  db.past_trips.put(tx.user_id, Private(tx.user_id, past))
}

// ## What the claims mean

spec fn has_bought_just(trip: state.PastTrip, seen: Map<Text, Amount>) -> Bool {
  (every item in trip.bought { seen.get(item.staple_id) == item.amount }) and every id, _ in seen {
    any item in trip.bought { item.staple_id == id }
  }
}
