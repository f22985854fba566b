// What a shopper's own list costs at each store, and where to buy it.
part proofs/comparison

import server/backend { Now, User }
import ../share/amounts { Amount }
import ../share/money { Usd }
import ./access
import ./lists { Item, Saving }
import ./packs { Basket }
import ./route_choice { Choice, Costs, Verdict }
import ./shelves
import ./staples { Staple }
import ./state { ShoppingList, State }
import ./stores { Store }

// `baskets` is by store id, and leaves out the stores with no price from the last month.
pub data Line { item: Item, baskets: Map<Text, Basket> }

// `total` leaves out the items that are named in `unpriced`.
pub data StoreCost { store: Store, total: Usd, unpriced: List<Text> }

pub data PlannedPick { item: Item, basket: Basket }
pub data PlannedStop { store: Store, picks: List<PlannedPick>, total: Usd }

// A route is only a plan, which follows the latest prices. Starting it makes a `shopping.Trip`.
pub data Route { stops: List<PlannedStop>, total: Usd, standing: Standing }

// Whether a route is named the cheapest. If it isn't, it's still offered, and nothing else is named
// in its place.
pub type Standing =
  | cheapest
  | lacks(later: List<Staple>)  // None of its stores has a price for these marked items.

pub data Comparison {
  lines: List<Line>,
  costs: List<StoreCost>,  // Those with every price come first, from the cheapest.
  one_stop: Route?,
  two_stops: Route?,  // This is none if no pair is cheaper than one store.
  verdict: Verdict,
  least_saving: Saving,
  later_count: Size,  // The items that are marked for later are in no line, cost or stop.
}

// Returns none if the list is empty, or all of it is for later.
export query mine(user: User, db: State, now: Now) -> Comparison? {
  spec list = access.own_list(db, user)
  claim succeeds and if result is none { lists.are_items_for_now([], list, db) }

  // There's a line for each unmarked item on the saved list, with its packs at each store in use.
  claim if succeeds and result is some(sent) {
    lists.are_items_for_now(sent.lines.map(line => line.item), list, db)
      and every line in sent.lines { is_priced(line, db, now) }
  }

  // Each item is bought at exactly one stop, and the stops add up to the total.
  claim if succeeds and result is some(sent) {
    (if sent.one_stop is some(route) { buys_each_once(route, sent.lines) })
      and if sent.two_stops is some(route) { buys_each_once(route, sent.lines) }
  }

  // No store or pair is cheaper than the routes that are offered.
  claim if succeeds and result is some(sent) {
    is_cheapest_store(sent.one_stop, sent.lines)
      and is_cheapest_pair(sent.two_stops, sent.one_stop, sent.lines)
  }

  // The verdict is on those two routes, and on the least saving that this shopper has saved.
  claim if succeeds and result is some(sent) {
    sent.least_saving == list.least_saving
      and sent.verdict
        == route_choice.verdict(sent.one_stop?.total, sent.two_stops?.total, list.least_saving)
  }

  // The chart has each store in use once, with its total and all that it lacks a price for.
  claim if succeeds and result is some(sent) {
    sent.costs.all_distinct(cost => cost.store.id)
      and (every id: Text {
        stores.is_in_use(db, id) == any cost in sent.costs { cost.store.id == id }
      })
      and every cost in sent.costs { is_cost_of(cost, sent.lines) }
  }

  // Nobody who follows a route comes home short, or is sent to a store for an old price.
  claim if succeeds and result is some(sent) {
    is_safe_to_follow(sent.one_stop, list, db, now)
      and is_safe_to_follow(sent.two_stops, list, db, now)
  }

  // Nothing is named the cheapest without a recent price for all that's listed, marked or not.
  claim if succeeds and result is some(sent) {
    (if sent.one_stop?.standing == :cheapest { prices_whole_list(sent.one_stop, list, db, now) })
      and if sent.two_stops?.standing == :cheapest {
        prices_whole_list(sent.two_stops, list, db, now)
      }
  }

  // And a route only loses that name for a marked item that it really has no price for.
  claim if succeeds and result is some(sent) {
    lacks_what_it_says(sent.one_stop, list, db, now)
      and lacks_what_it_says(sent.two_stops, list, db, now)
  }

  // Nobody is sent to buy what they've put off, and they're told how many items that leaves out.
  claim if succeeds and result is some(sent) {
    buys_nothing_for_later(sent.one_stop, list)
      and buys_nothing_for_later(sent.two_stops, list)
      and sent.later_count == list.needs.values().count(need => need.is_for_later)
  }

  compared = stores.active(db)
  lines = lists.items_for_now(db, user).map(item => Line(db, item, compared, now))
  if lines.is_empty() { return none }
  proof whole_routes_are_safe(lines, list, db, now)
  ShoppingList { needs, least_saving, .. } = access.own_list(db, user)
  later = lists.staples_for_later(db, user)
  (one_stop, two_stops) = cheapest_routes(lines, compared, later, db, now)
  Comparison {
    costs: store_costs(lines, compared),
    verdict: route_choice.verdict(one_stop?.total, two_stops?.total, least_saving),
    lines,
    one_stop,
    two_stops,
    least_saving,
    later_count: needs.count((_, need) => need.is_for_later),
  }
}

// The route with one stop, and the one with two. The staples in `later` only affect their standing.
fn cheapest_routes(
  lines: [Line],
  compared: [Store],
  later: [Staple],
  db: State,
  now: Moment,
) -> (Route?, Route?) {
  proved require compared.all_distinct(store => store.id)
  proved require lines.all_distinct(line => line.item.staple.id)
  proved require not lines.is_empty()
  proved require every line in lines {
    every id, _ in line.baskets {
      any store in compared { store.id == id }
    }
  }

  claim is_cheapest_store(result.0, lines)
  claim is_cheapest_pair(result.1, result.0, lines)
  claim if result.0 is some(route) { buys_each_once(route, lines) }
  claim if result.1 is some(route) { buys_each_once(route, lines) }
  claim if result.0 is some(route) { is_standing_of(route.standing, route.stops, later, db, now) }
  claim if result.1 is some(route) { is_standing_of(route.standing, route.stops, later, db, now) }

  (items, store_ids) = (lines.map(line => line.costs()), compared.map(store => store.id))
  proof costs_stand_for_lines(items, lines)
  alone = route_choice.cheapest_store(items, store_ids)
  paired = route_choice.cheapest_pair(items, store_ids)
  proof other_stores_are_no_help(items, store_ids, alone, paired)
  one_stop = alone.map(choice => Route(choice, lines, compared, later, db, now))
  if alone is some(store) and paired is some(pair) and store.total <= pair.total {
    return (one_stop, none)
  }

  (one_stop, paired.map(choice => Route(choice, lines, compared, later, db, now)))
}

fn store_costs(lines: [Line], compared: [Store]) -> List<StoreCost> {
  claim is_permutation(result.map(cost => cost.store), compared)
  claim every cost in result { is_cost_of(cost, lines) }

  compared.map(store => StoreCost(store, lines)).sorted_by(cost => (cost.unpriced.size, cost.total))
}

fn Line.new(db: State, item: Item, compared: [Store], now: Moment) -> Line {
  claim result.item == item
  claim every store in compared {
    is_cheapest_at(result.baskets.get(store.id), item, store.id, db, now)
  }

  claim every id, _ in result.baskets {
    any store in compared { store.id == id }
  }

  var baskets = Map<Text, Basket>()
  for store in compared {
    offers = shelves.offers_at(db, store.id, item.staple.id, now)
    if packs.cheapest_basket(offers, item.amount) is some(basket) { baskets[store.id] = basket }
  }

  Line { item, baskets }
}

fn Line.costs(self) -> Costs {
  claim every store_id: Text { result.get(store_id) == @baskets.get(store_id)?.cost }

  var costs = Costs()
  for store_id, basket in @baskets { costs[store_id] = basket.cost }
  costs
}

fn StoreCost.new(store: Store, lines: [Line]) -> StoreCost {
  claim result.store == store and is_cost_of(result, lines)

  unpriced = lines.filter(line => not line.baskets.has(store.id))
  StoreCost {
    store,
    total: lines.sum(line => line.baskets.get(store.id)?.cost else 0),
    unpriced: unpriced.map(line => line.item.staple.details.name),
  }
}

// The stop where the most is spent comes first.
fn Route.new(
  choice: Choice,
  lines: [Line],
  compared: [Store],
  later: [Staple],
  db: State,
  now: Moment,
) -> Route {
  proved require compared.all_distinct(store => store.id)
  proved require lines.all_distinct(line => line.item.staple.id)
  proved require every id in choice.bought_at {
    any store in compared { store.id == id }
  }

  proved require is_choice_for(choice, lines)
  claim buys_each_once(result, lines) and result.total == choice.total
  claim result.stops.size == stop_count(choice)
  claim is_standing_of(result.standing, result.stops, later, db, now)

  visited = compared.filter(store => choice.bought_at.has(store.id))
  stops =
    visited.map(store => PlannedStop(store, choice, lines)).sorted_by(stop => -stop.total.units)
  proof stops_are_counted(stops, choice)
  proof stops_make_the_choice(stops, choice, lines)
  Route { standing: standing_of(stops, later, db, now), stops, total: choice.total }
}

fn standing_of(stops: [PlannedStop], later: [Staple], db: State, now: Moment) -> Standing {
  claim is_standing_of(result, stops, later, db, now)

  lacked =
    later.filter(staple => not stops.any(stop => is_on_shelf(stop.store.id, staple.id, db, now)))
  if lacked.is_empty() { :cheapest } else { :lacks(lacked) }
}

fn is_on_shelf(store_id: Text, staple_id: Text, db: State, now: Moment) -> Bool {
  claim if result {
    has_recent_price(store_id, staple_id, db, now)
  } else {
    shelves.are_on_offer([], db, store_id, staple_id, now)
  }

  not shelves.offers_at(db, store_id, staple_id, now).is_empty()
}

fn PlannedStop.new(store: Store, choice: Choice, lines: [Line]) -> PlannedStop {
  proved require lines.all_distinct(line => line.item.staple.id)
  claim result.store == store and is_stop_of(result, choice, lines)

  var picks = List<PlannedPick>()
  for at, line in lines {
    invariant are_picks_at(store.id, picks, choice, lines, at)

    if choice.bought_at[at] != store.id { continue }
    basket = line.baskets.get(store.id) else panic("a choice only buys what has a price")
    picks.push(PlannedPick { item: line.item, basket })
  }

  PlannedStop { store, total: picks.sum(pick => pick.basket.cost), picks }
}

// ## What the claims mean

spec fn is_priced(line: Line, db: State, now: Moment) -> Bool {
  every store_id: Text {
    if stores.is_in_use(db, store_id) {
      is_cheapest_at(line.baskets.get(store_id), line.item, store_id, db, now)
    } else {
      not line.baskets.has(store_id)
    }
  }
}

spec fn is_cheapest_at(
  basket: Basket?,
  item: Item,
  store_id: Text,
  db: State,
  now: Moment,
) -> Bool {
  any offers: List<shelves.Offer> {
    shelves.are_on_offer(offers, db, store_id, item.staple.id, now)
      and packs.is_cheapest(basket, offers, item.amount)
  }
}

spec fn is_cost_of(cost: StoreCost, lines: [Line]) -> Bool {
  missing = lines.filter(line => not line.baskets.has(cost.store.id))
  cost.total.units == lines.sum(line => cents_at(line, cost.store.id))
    and cost.unpriced == missing.map(line => line.item.staple.details.name)
}

spec fn buys_each_once(route: Route, lines: [Line]) -> Bool {
  (every line in lines {
    route.stops.sum(stop => count_for(stop.picks, line.item.staple.id)) == 1
  })
    and route.stops.all_distinct(stop => stop.store.id)
    and (every stop in route.stops { is_receipt(stop, lines) })
    and route.total.units == route.stops.sum(stop => stop.total.units)
}

spec fn count_for(picks: [PlannedPick], staple_id: Text) -> Int {
  picks.count(pick => pick.item.staple.id == staple_id)
}

// Each pick is a line's item, with that line's packs at this store, and they add up to the total.
spec fn is_receipt(stop: PlannedStop, lines: [Line]) -> Bool {
  stop.total.units == stop.picks.sum(pick => pick.basket.cost.units)
    and every pick in stop.picks { is_from_a_line(pick, stop.store.id, lines) }
}

spec fn is_from_a_line(pick: PlannedPick, store_id: Text, lines: [Line]) -> Bool {
  any line in lines {
    line.item == pick.item and line.baskets.get(store_id) == pick.basket
  }
}

// If any store has a price for everything, the route is one stop, and no such store costs less.
spec fn is_cheapest_store(found: Route?, lines: [Line]) -> Bool {
  (if found is some(route) { route.stops.size == 1 }) and every store_id: Text {
    if have_every_price(lines, store_id, store_id) {
      costs_at_most(found, least_total(lines, store_id, store_id))
    }
  }
}

// No pair costs less than both routes. A second route has two stops, and beats any one store.
spec fn is_cheapest_pair(found: Route?, one_stop: Route?, lines: [Line]) -> Bool {
  (if found is some(route) {
    route.stops.size == 2 and not costs_at_most(one_stop, route.total.units)
  })
    and every first: Text {
      every second: Text {
        if have_every_price(lines, first, second) {
          total = least_total(lines, first, second)
          costs_at_most(found, total) or costs_at_most(one_stop, total)
        }
      }
    }
}

spec fn costs_at_most(found: Route?, cents: Int) -> Bool {
  found is some(route) and route.total.units <= cents
}

// Between them, these stores have a price for everything. They may be the same store.
spec fn have_every_price(lines: [Line], first: Text, second: Text) -> Bool {
  every line in lines { line.baskets.has(first) or line.baskets.has(second) }
}

spec fn least_total(lines: [Line], first: Text, second: Text) -> Int {
  lines.sum(line => least_cents(line, first, second))
}

spec fn least_cents(line: Line, first: Text, second: Text) -> Int {
  if not line.baskets.has(first) { return cents_at(line, second) }
  if not line.baskets.has(second) { return cents_at(line, first) }
  min(cents_at(line, first), cents_at(line, second))
}

spec fn cents_at(line: Line, store_id: Text) -> Int {
  line.baskets.get(store_id)?.cost.units else 0
}

spec fn buys_nothing_for_later(found: Route?, list: ShoppingList) -> Bool {
  route = found else return true
  every stop in route.stops {
    every pick in stop.picks { list.needs.get(pick.item.staple.id)?.is_for_later == false }
  }
}

spec fn is_standing_of(
  standing: Standing,
  stops: [PlannedStop],
  later: [Staple],
  db: State,
  now: Moment,
) -> Bool {
  match standing {
    :cheapest => every staple in later {
      any stop in stops { has_recent_price(stop.store.id, staple.id, db, now) }
    }
    :lacks(lacked) => not lacked.is_empty() and every staple in lacked {
      later.has(staple)
        and every stop in stops { shelves.are_on_offer([], db, stop.store.id, staple.id, now) }
    }
  }
}

// These three go by what's saved alone, and not by the comparison's lines.
spec fn prices_whole_list(found: Route?, list: ShoppingList, db: State, now: Moment) -> Bool {
  route = found else return true
  every staple_id, _ in list.needs {
    if db.staples.row(staple_id) is not none {
      any stop in route.stops { has_recent_price(stop.store.id, staple_id, db, now) }
    }
  }
}

spec fn lacks_what_it_says(found: Route?, list: ShoppingList, db: State, now: Moment) -> Bool {
  route = found else return true
  :lacks(lacked) = route.standing else return true
  not lacked.is_empty() and every staple in lacked {
    list.needs.get(staple.id)?.is_for_later == true
      and every stop in route.stops { shelves.are_on_offer([], db, stop.store.id, staple.id, now) }
  }
}

spec fn is_safe_to_follow(found: Route?, list: ShoppingList, db: State, now: Moment) -> Bool {
  route = found else return true
  every staple_id, need in list.needs {
    if db.staples.row(staple_id) is not none and not need.is_for_later {
      any stop in route.stops { supplies(stop, staple_id, need.amount, db, now) }
    }
  }
}

spec fn has_recent_price(store_id: Text, staple_id: Text, db: State, now: Moment) -> Bool {
  any offer: shelves.Offer { shelves.is_recent_price(db, store_id, staple_id, offer, now) }
}

spec fn supplies(
  stop: PlannedStop,
  staple_id: Text,
  needed: Amount,
  db: State,
  now: Moment,
) -> Bool {
  any pick in stop.picks {
    pick.item.staple.id == staple_id
      and is_enough(pick.basket, stop.store.id, staple_id, needed, db, now)
  }
}

spec fn is_enough(
  basket: Basket,
  store_id: Text,
  staple_id: Text,
  needed: Amount,
  db: State,
  now: Moment,
) -> Bool {
  stores.is_in_use(db, store_id)
    and basket.purchases.sum(bought => bought.count * bought.offer.pack.size()) >= needed.size()
    and every bought in basket.purchases {
      shelves.is_recent_price(db, store_id, staple_id, bought.offer, now)
    }
}
