// Choosing a route's stores: the cheapest one, the cheapest pair, and whether the extra stop pays.
import ../share/money { Usd }

// What one item of a list costs, by store id. A store with no price from the last month is absent.
pub type Costs = Map<Text, Usd>

// Two stores, or one if they're the same. `bought_at` has the store for each item.
pub data Choice { first: Text, second: Text, bought_at: List<Text>, total: Usd }

// Buys each item wherever it's cheaper, or at the first store in a tie. Returns none if neither
// store has a price for some item.
pub fn choose_between(items: [Costs], first: Text, second: Text) -> Choice? {
  claim (result is not none) == have_every_price(items, first, second)
  claim if result is some(choice) {
    choice.first == first and choice.second == second and buys_each_for_least(choice, items)
  }

  var choice = Choice { first, second, bought_at: [], total: 0 }
  for at, costs in items {
    // The choice is right for the items so far.
    invariant choice.first == first
      and choice.second == second
      and buys_each_for_least(choice, items[..at])

    (store, cost) = try cheaper_of(costs, first, second)
    choice.bought_at.push(store)
    choice.total += cost
  }

  choice
}

fn cheaper_of(costs: Costs, first: Text, second: Text) -> (Text, Usd)? {
  match (costs.get(first), costs.get(second)) {
    (some(here), some(there)) if there < here => (second, there)
    (some(here), _) => (first, here)
    (none, some(there)) => (second, there)
    (none, none) => none
  }
}

// In a tie, the earlier store wins.
pub fn cheapest_store(items: [Costs], stores: [Text]) -> Choice? {
  claim if result is some(choice) {
    choice.first == choice.second
      and stores.has(choice.first)
      and buys_each_for_least(choice, items)
  }

  claim every store in stores { is_no_worse(result, items, store, store) }

  // A store can't win by having no price for something.
  claim if result is some(choice) {
    every costs in items { costs.has(choice.first) }
  }

  stores.filter_map(store => choose_between(items, store, store)).min_by(choice => choice.total)
}

// In a tie, the pair with the earlier stores wins.
pub fn cheapest_pair(items: [Costs], stores: [Text]) -> Choice? {
  claim if result is some(choice) {
    stores.has(choice.first) and stores.has(choice.second) and buys_each_for_least(choice, items)
  }

  claim every i in 0..stores.size {
    every j in i + 1..stores.size { is_no_worse(result, items, stores[i], stores[j]) }
  }

  claim every first in stores {
    every second in stores { first == second or is_no_worse(result, items, first, second) }
  } by {
    order_is_ignored(items, first, second)
  }

  // A pair that buys everything at one of its stores costs what that store does alone.
  claim if result is some(choice)
      and not uses_both(choice)
      and choice.bought_at.first() is some(store) {
    have_every_price(items, store, store) and choice.total.units == least_total(items, store, store)
  }

  // A pair can't win by having no price for something.
  claim if result is some(choice) {
    every costs in items { costs.has(choice.first) or costs.has(choice.second) }
  }

  var best: Choice? = none
  for i in 0..stores.size {
    for j in i + 1..stores.size {
      choice = choose_between(items, stores[i], stores[j]) else continue
      if best is some(earlier) and earlier.total <= choice.total { continue }
      best = choice
    }
  }

  best
}

pub type Verdict =
  | not_covered      // No store or pair has a price for everything.
  | needs_two_stops  // Only a pair does.
  | saves_nothing
  | not_worth_it(saving: Usd)
  | worth_it(saving: Usd)

// Judges the extra stop by the totals of the cheapest store and the cheapest pair.
pub fn verdict(one_stop: Usd?, two_stops: Usd?, least_saving: Usd) -> Verdict {
  claim if result is :worth_it(saving) | :not_worth_it(saving) {
    one_stop is some(alone) and two_stops is some(paired) and saving == alone - paired
  }

  claim (result is :worth_it(_))
    == (one_stop is some(alone)
      and two_stops is some(paired)
      and paired < alone
      and paired + least_saving <= alone)

  claim (result is :not_worth_it(_))
    == (one_stop is some(alone)
      and two_stops is some(paired)
      and paired < alone < paired + least_saving)

  claim (result is :saves_nothing)
    == (one_stop is some(alone) and if two_stops is some(paired) { alone <= paired })

  claim (result is :needs_two_stops) == (one_stop is none and two_stops is not none)
  claim (result is :not_covered) == (one_stop is none and two_stops is none)

  // Nobody is sent to a second store for nothing.
  claim if result is :worth_it(saving) { saving > 0 }

  match (one_stop, two_stops) {
    (none, none) => :not_covered
    (none, some(_)) => :needs_two_stops
    (some(alone), some(paired)) if paired < alone => {
      saving = alone - paired
      if saving >= least_saving { :worth_it(saving) } else { :not_worth_it(saving) }
    }
    else => :saves_nothing
  }
}

// ## What the claims mean

// Between them, these stores have a price for everything.
pub spec fn have_every_price(items: [Costs], first: Text, second: Text) -> Bool {
  every costs in items { costs.has(first) or costs.has(second) }
}

pub spec fn least_cents(costs: Costs, first: Text, second: Text) -> Int {
  (here, there) = (costs.get(first)?.units, costs.get(second)?.units)
  min(here else there else 0, there else here else 0)
}

pub spec fn least_total(items: [Costs], first: Text, second: Text) -> Int {
  items.sum(costs => least_cents(costs, first, second))
}

// Each item is bought at one of the choice's stores that has a price for it, and the lower price.
pub spec fn buys_each_for_least(choice: Choice, items: [Costs]) -> Bool {
  choice.total.units == least_total(items, choice.first, choice.second)
    and choice.bought_at.size == items.size
    and every at in 0..items.size {
      (choice.bought_at[at] == choice.first or choice.bought_at[at] == choice.second)
        and items[at].get(choice.bought_at[at])?.units
          == least_cents(items[at], choice.first, choice.second)
    }
}

// If these stores price the whole list, then a choice was found, and it costs no more than they do.
pub spec fn is_no_worse(found: Choice?, items: [Costs], first: Text, second: Text) -> Bool {
  if have_every_price(items, first, second) {
    found is some(choice) and choice.total.units <= least_total(items, first, second)
  } else {
    true
  }
}

pub spec fn uses_both(choice: Choice) -> Bool {
  choice.first != choice.second
    and choice.bought_at.has(choice.first)
    and choice.bought_at.has(choice.second)
}

proof fn order_is_ignored(items: [Costs], first: Text, second: Text) {
  claim least_total(items, first, second) == least_total(items, second, first)
}
