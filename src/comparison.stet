// What a shopper's own list costs at each store, and where to buy it.
import server/backend { Now, User }
import ../share/money { Usd }
import ./access
import ./lists { Item, Saving }
import ./packs { Basket }
import ./shelves
import ./state { State }
import ./stores { Store }
import ./trips { Costs, Trip, Verdict }

// `baskets` is by store id, and leaves out the stores with no price from the last month.
pub data Line { item: Item, baskets: Map<Text, Basket> }

// `total` leaves out the items that are named in `unpriced`.
pub data StoreCost { store: Store, total: Usd, unpriced: List<Text> }

pub data Pick { item: Item, basket: Basket }
pub data Stop { store: Store, picks: List<Pick>, total: Usd }
pub data Route { stops: List<Stop>, total: Usd }

pub data Comparison {
  lines: List<Line>,
  costs: List<StoreCost>,  // Those with every price come first, from the cheapest.
  one_stop: Route?,
  two_stops: Route?,  // This is none if no pair is cheaper than one store.
  verdict: Verdict,
  least_saving: Saving,
}

// Returns none if the list is empty.
export query mine(user: User, db: State, now: Now) -> Comparison? {
  spec list = access.own_list(db, user)
  claim succeeds and if result is none { lists.are_items_of([], list, db) }

  // There's a line for each item on the saved list, with its packs at each store in use.
  claim if succeeds and result is some(sent) {
    lists.are_items_of(sent.lines.map(line => line.item), list, db)
      and every line in sent.lines { is_priced(line, db, now) }
  }

  compared = stores.active(db)
  lines = lists.items_of(db, user).map(item => Line(db, item, compared, now))
  if lines.is_empty() { return none }
  compare(lines, compared, access.own_list(db, user).least_saving)
}

fn compare(lines: [Line], compared: [Store], least_saving: Saving) -> Comparison {
  (items, store_ids) = (lines.map(line => line.costs()), compared.map(store => store.id))
  (alone, paired) = (trips.cheapest_store(items, store_ids), trips.cheapest_pair(items, store_ids))
  verdict = trips.verdict(alone?.total, paired?.total, least_saving)
  costs = compared.map(store => StoreCost(store, lines))
  Comparison {
    lines,
    costs: costs.sorted_by(cost => (cost.unpriced.size, cost.total)),
    one_stop: alone.map(trip => Route(trip, lines, compared)),
    two_stops: if verdict is :saves_nothing {
      none
    } else {
      paired.map(trip => Route(trip, lines, compared))
    },
    verdict,
    least_saving,
  }
}

fn Line.new(db: State, item: Item, compared: [Store], now: Moment) -> Line {
  claim result.item == item
  claim every store in compared {
    is_cheapest_at(result.baskets.get(store.id), item, store.id, db, now)
  }

  claim every id, _ in result.baskets {
    any store in compared { store.id == id }
  }

  var baskets = Map<Text, Basket>()
  for store in compared {
    offers = shelves.offers_at(db, store.id, item.staple.id, now)
    if packs.cheapest_basket(offers, item.amount) is some(basket) { baskets[store.id] = basket }
  }

  Line { item, baskets }
}

fn Line.costs(self) -> Costs {
  var costs = Costs()
  for store_id, basket in @baskets { costs[store_id] = basket.cost }
  costs
}

fn StoreCost.new(store: Store, lines: [Line]) -> StoreCost {
  unpriced = lines.filter(line => not line.baskets.has(store.id))
  StoreCost {
    store,
    total: lines.sum(line => line.baskets.get(store.id)?.cost else 0),
    unpriced: unpriced.map(line => line.item.staple.details.name),
  }
}

// The stop where the most is spent comes first.
fn Route.new(trip: Trip, lines: [Line], compared: [Store]) -> Route {
  visited = compared.filter(store => trip.bought_at.has(store.id))
  stops = visited.map(store => Stop(store, trip, lines))
  Route { stops: stops.sorted_by(stop => -stop.total.units), total: trip.total }
}

fn Stop.new(store: Store, trip: Trip, lines: [Line]) -> Stop {
  var picks = List<Pick>()
  for at, line in lines {
    if trip.bought_at[at] != store.id { continue }
    basket = line.baskets.get(store.id) else panic("a trip only buys what has a price")
    picks.push(Pick { item: line.item, basket })
  }

  Stop { store, total: picks.sum(pick => pick.basket.cost), picks }
}

// ## What the claims mean

spec fn is_priced(line: Line, db: State, now: Moment) -> Bool {
  every store_id: Text {
    if stores.is_in_use(db, store_id) {
      is_cheapest_at(line.baskets.get(store_id), line.item, store_id, db, now)
    } else {
      not line.baskets.has(store_id)
    }
  }
}

spec fn is_cheapest_at(
  basket: Basket?,
  item: Item,
  store_id: Text,
  db: State,
  now: Moment,
) -> Bool {
  any offers: List<shelves.Offer> {
    shelves.are_on_offer(offers, db, store_id, item.staple.id, now)
      and packs.is_cheapest(basket, offers, item.amount)
  }
}
