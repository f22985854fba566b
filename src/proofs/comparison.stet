// The lemmas that take a choice of stores, which only has costs and store ids, to the route that's
// sent.
part of comparison

spec fn cents_on(choice: Choice, lines: [Line], at: Int) -> Int {
  if 0 <= at < min(lines.size, choice.bought_at.size) {
    cents_at(lines[at], choice.bought_at[at])
  } else {
    0
  }
}

spec fn is_choice_for(choice: Choice, lines: [Line]) -> Bool {
  choice.bought_at.size == lines.size
    and (every id in choice.bought_at { id == choice.first or id == choice.second })
    and choice.total.units == range_list(0, lines.size).sum(at => cents_on(choice, lines, at))
}

proof fn costs_stand_for_lines(items: [Costs], lines: [Line]) {
  require items.size == lines.size
  require every at in 0..lines.size {
    every store_id: Text {
      items[at].get(store_id) == lines[at].baskets.get(store_id)?.cost
    }
  }

  claim every first: Text {
    every second: Text {
      route_choice.have_every_price(items, first, second) == have_every_price(lines, first, second)
        and route_choice.least_total(items, first, second) == least_total(lines, first, second)
    }
  }

  claim every choice: Choice {
    if route_choice.buys_each_for_least(choice, items) { is_choice_for(choice, lines) }
  } by {
    prove every at in 0..lines.size {
      cents_on(choice, lines, at)
        == route_choice.least_cents(items[at], choice.first, choice.second)
    }
  }
}

// These are what the choice buys at this store, of the lines that come before `end`.
spec fn are_picks_at(
  store_id: Text,
  picks: [PlannedPick],
  choice: Choice,
  lines: [Line],
  end: Int,
) -> Bool {
  (every pick in picks { is_from_a_line(pick, store_id, lines) })
    and picks.sum(pick => pick.basket.cost.units)
      == range_list(0, end).sum(at => if choice.bought_at.get(at) == store_id {
        cents_on(choice, lines, at)
      } else {
        0
      })
    and every at in 0..lines.size {
      count_for(picks, lines[at].item.staple.id)
        == if at < end and choice.bought_at.get(at) == store_id { 1 } else { 0 }
    }
}

spec fn is_stop_of(stop: PlannedStop, choice: Choice, lines: [Line]) -> Bool {
  stop.total.units == stop.picks.sum(pick => pick.basket.cost.units)
    and are_picks_at(stop.store.id, stop.picks, choice, lines, lines.size)
}

proof fn stops_make_the_choice(stops: [PlannedStop], choice: Choice, lines: [Line]) {
  require stops.all_distinct(stop => stop.store.id)
  require every stop in stops { is_stop_of(stop, choice, lines) }
  require is_choice_for(choice, lines)
  require every at in 0..lines.size { visits(stops, choice.bought_at.get(at)) }
  claim stops.sum(stop => stop.total.units) == choice.total.units
  claim every line in lines {
    stops.sum(stop => count_for(stop.picks, line.item.staple.id)) == 1
  }

  stops_share_the_lines(stops, choice, lines)
}

spec fn visits(stops: [PlannedStop], store_id: Text?) -> Bool {
  any stop in stops { store_id == stop.store.id }
}

proof fn stops_share_the_lines(stops: [PlannedStop], choice: Choice, lines: [Line]) {
  require stops.all_distinct(stop => stop.store.id)
  require every stop in stops { is_stop_of(stop, choice, lines) }
  claim stops.sum(stop => stop.total.units)
    == range_list(0, lines.size).sum(at => if visits(stops, choice.bought_at.get(at)) {
      cents_on(choice, lines, at)
    } else {
      0
    })

  claim every at in 0..lines.size {
    stops.sum(stop => count_for(stop.picks, lines[at].item.staple.id))
      == if visits(stops, choice.bought_at.get(at)) { 1 } else { 0 }
  }

  if stops.size > 0 { stops_share_the_lines(stops[1..], choice, lines) }
}

spec fn stop_count(choice: Choice) -> Int {
  if choice.bought_at.is_empty() { return 0 }
  if route_choice.uses_both(choice) { 2 } else { 1 }
}

proof fn stops_are_counted(stops: [PlannedStop], choice: Choice) {
  require stops.all_distinct(stop => stop.store.id)
  require every stop in stops { choice.bought_at.has(stop.store.id) }
  require every id in choice.bought_at {
    visits(stops, id) and (id == choice.first or id == choice.second)
  }

  claim stops.size == stop_count(choice)
}

// Only the stores that were compared have any prices.
proof fn other_stores_are_no_help(
  items: [Costs],
  store_ids: [Text],
  alone: Choice?,
  paired: Choice?,
) {
  require not items.is_empty()
  require every costs in items {
    every id: Text { store_ids.has(id) or not costs.has(id) }
  }

  require every id in store_ids { route_choice.is_no_worse(alone, items, id, id) }
  require every first in store_ids {
    every second in store_ids {
      first == second or route_choice.is_no_worse(paired, items, first, second)
    }
  }

  claim every id: Text { route_choice.is_no_worse(alone, items, id, id) }

  claim every first: Text {
    every second: Text {
      route_choice.is_no_worse(paired, items, first, second)
        or route_choice.is_no_worse(alone, items, first, second)
    }
  }
}

proof fn whole_routes_are_safe(lines: [Line], list: ShoppingList, db: State, now: Moment) {
  require lists.are_items_for_now(lines.map(line => line.item), list, db)
  require every line in lines { is_priced(line, db, now) }
  claim every route: Route {
    if buys_each_once(route, lines) { is_safe_to_follow(route, list, db, now) }
  } by {
    prove every line in lines {
      any stop in route.stops {
        supplies(stop, line.item.staple.id, line.item.amount, db, now)
      }
    } by {
      line_is_supplied(line, route, lines, db, now)
    }
  }
}

proof fn line_is_supplied(line: Line, route: Route, lines: [Line], db: State, now: Moment) {
  require lines.all_distinct(it => it.item.staple.id) and lines.has(line)
  require buys_each_once(route, lines) and every other in lines { is_priced(other, db, now) }

  spec id = line.item.staple.id
  claim any stop in route.stops { supplies(stop, id, line.item.amount, db, now) }

  prove any stop in route.stops { count_for(stop.picks, id) > 0 }
  prove every stop in route.stops {
    if count_for(stop.picks, id) > 0 { supplies(stop, id, line.item.amount, db, now) }
  }
}
