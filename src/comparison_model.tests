// Compares what `comparison.mine` sends with a slow model of SPEC.md and NOTES.md, in random towns.
// The model shares no code with the app, not even the sizes of its units.
import calls { Edit }
import random { Rng }
import server/backend
import server/saved_state
import ../share/amounts { Amount, Unit }
import ../share/money { Usd }
import ./comparison { Comparison, Route }
import ./helpers/book { amount, today }
import ./lists
import ./route_choice { Verdict }
import ./state { State }

// ## A town

// These are in order by name, which isn't the order of their bytes.
const store_names: List<Text> = ["acme", "Barn", "Éco", "Mart 2", "Mart 10"]

data Good { name: Text, packs: List<Amount>, needs: List<Amount> }

// The first two packs of each are the same size, so a shelf has up to five. No need takes over six
// packs, so every mix is one that NOTES.md promises.
const goods: List<Good> = [
  Good {
    name: "Eggs",
    packs: [
      amount(12, :count), amount(1, :dozen), amount(4, :count), amount(6, :count),
      amount(18, :count), amount(2.5, :dozen),
    ],
    needs: [amount(1, :count), amount(13, :count), amount(1.5, :dozen), amount(22, :count)],
  },
  Good {
    name: "Milk",
    packs: [
      amount(1, :quart), amount(2, :pint), amount(1, :liter), amount(1_500, :ml),
      amount(64, :fl_oz), amount(1, :gallon),
    ],
    needs: [amount(946, :ml), amount(947, :ml), amount(2, :liter), amount(1.5, :gallon)],
  },
  Good {
    name: "Rice",
    packs: [
      amount(1, :lb), amount(16, :oz), amount(500, :g), amount(2, :lb), amount(1, :kg),
      amount(5, :lb),
    ],
    needs: [amount(453, :g), amount(454, :g), amount(1.5, :kg), amount(96, :oz)],
  },
  Good { name: "Tea", packs: [amount(100, :g), amount(0.1, :kg)], needs: [amount(4, :oz)] },
]

// A sighting with no price says that the pack is gone.
data Sighted { store: Text, good: Text, pack: Amount, price: Usd?, age: Duration }
data Wanted { good: Text, amount: Amount, is_in_cart: Bool }

// `open` has the stores that aren't retired, and `sightings` is in the order that they were saved.
// The items that are marked for later are in `later`, and not in `list`.
data ModelTown {
  open: List<Text>,
  sightings: List<Sighted>,
  list: List<Wanted>,
  later: List<Wanted> = [],
  least_saving: Usd,
}

fn one_of<T: Copy>(edit rng: Rng, choices: [T]) -> T { choices[rng.below(choices.size)] }

// Prices are a few cents, and there are few ages, so that both often tie.
fn random_sighting(edit rng: Rng) -> Sighted {
  good = one_of(edit rng, goods)
  pack = one_of(edit rng, good.packs)
  cents = 1 + 2 * size_of(pack) / size_of(good.packs[0]) + rng.below(3)
  Sighted {
    store: one_of(edit rng, store_names),
    good: good.name,
    pack,
    price: if rng.chance(0.15) { none } else { Usd.units(cents) },
    age: one_of(edit rng, [0s, 1ms, 240h, 720h, 720h + 1ms]),
  }
}

fn random_town(edit rng: Rng) -> ModelTown {
  var town = ModelTown { open: [], sightings: [], list: [], least_saving: Usd.units(rng.below(4)) }
  for name in store_names {
    if rng.chance(0.8) { town.open.push(name) }
  }

  for _ in 0..rng.below(120) { town.sightings.push(random_sighting(edit rng)) }
  for good in goods {
    if rng.chance(0.25) { continue }
    needed = one_of(edit rng, good.needs)
    town.list.push(Wanted { good: good.name, amount: needed, is_in_cart: rng.chance(0.5) })
  }

  for good in goods {
    if town.list.any(wanted => wanted.good == good.name) or rng.chance(0.3) { continue }
    town.later.push(Wanted { good: good.name, amount: good.needs[0], is_in_cart: rng.chance(0.5) })
  }

  town
}

// ## The model

data Bar { store: Text, total: Usd, unpriced: List<Text> }
data Visit { store: Text, goods: List<Text>, total: Usd }
data Outing { visits: List<Visit>, total: Usd }

data Answer {
  list: List<Wanted>,
  chart: List<Bar>,
  one_stop: Outing?,
  two_stops: Outing?,
  verdict: Verdict,
  least_saving: Usd,
  later_count: Size,
  one_stop_lacks: List<Text>,
  two_stops_lacks: List<Text>,
}

// In nanograms, tenths of a picoliter, or items.
table unit_size(unit: Unit) -> Int {
  :g      => 1_000_000_000
  :kg     => 1_000_000_000_000
  :oz     => 28_349_523_125
  :lb     => 453_592_370_000
  :ml     => 10_000_000_000
  :liter  => 10_000_000_000_000
  :fl_oz  => 295_735_295_625
  :pint   => 4_731_764_730_000
  :quart  => 9_463_529_460_000
  :gallon => 37_854_117_840_000
  :count  => 1
  :dozen  => 12
}

fn size_of(measured: Amount) -> Int { measured.quantity.units * unit_size(measured.unit) }

// The least that covers `needed`, found by trying every number of every pack.
fn least_to_cover(shelf: [(Int, Usd)], needed: Int) -> Usd? {
  if needed <= 0 { return 0 }
  (size, price) = try shelf.first()
  with_one = price + (least_to_cover(shelf, needed - size) else never)
  min(with_one, least_to_cover(shelf[1..], needed) else with_one)
}

fn ModelTown.cost(self, wanted: Wanted, store: Str) -> Usd? {
  var latest = Map<Int, Sighted>()
  for sighted in @sightings {
    if sighted.store != store or sighted.good != wanted.good { continue }
    if latest.get(size_of(sighted.pack)) is some(other) and other.age < sighted.age { continue }
    latest[size_of(sighted.pack)] = sighted
  }

  var shelf = List<(Int, Usd)>()
  for size, sighted in latest {
    if sighted.price is some(price) and sighted.age <= 24h * 30 { shelf.push((size, price)) }
  }

  least_to_cover(shelf, size_of(wanted.amount))
}

fn ModelTown.bar(self, store: Str) -> Bar {
  unpriced = @list.filter(wanted => @cost(wanted, store) is none).map(wanted => wanted.good)
  Bar { store, total: @list.sum(wanted => @cost(wanted, store) else 0), unpriced }
}

// Here and below, `min_by` and `sorted_by` settle a tie by name, since that's the order they get.
fn ModelTown.outing(self, stores: [Text]) -> Outing? {
  var visits = stores.map(store => Visit { store, goods: [], total: 0 })
  for wanted in @list {
    var choices = List<(Size, Usd)>()
    for at, store in stores { choices.push((at, @cost(wanted, store) else continue)) }
    (at, cost) = try choices.min_by(choice => choice.1)
    visits[at].goods.push(wanted.good)
    visits[at].total += cost
  }

  Outing { visits: visits.sorted_by(it => -it.total.units), total: visits.sum(it => it.total) }
}

fn ModelTown.single_outings(self) -> List<Outing> { @open.filter_map(store => @outing([store])) }

fn ModelTown.paired_outings(self) -> List<Outing> {
  var outings = List<Outing>()
  for at, first in @open {
    for second in @open[at + 1..] { outings.push(@outing([first, second]) else continue) }
  }

  outings
}

// What keeps an outing from being named the cheapest.
fn ModelTown.lacks(self, found: Outing?) -> List<Text> {
  outing = found else return []
  (@list + @later)
    .filter(wanted => outing.visits.all(visit => @cost(wanted, visit.store) is none))
    .map(wanted => wanted.good)
}

fn ModelTown.answer(self) -> Answer? {
  if @list.is_empty() { return none }
  singles = @single_outings()
  pairs = @paired_outings().filter(pair => singles.all(single => pair.total < single.total))
  (one_stop, two_stops) = (singles.min_by(it => it.total), pairs.min_by(it => it.total))
  verdict: Verdict = match (one_stop?.total, two_stops?.total) {
    (none, none) => :not_covered
    (none, some(_)) => :needs_two_stops
    (some(_), none) => :saves_nothing
    (some(one), some(two)) if one - two < @least_saving => :not_worth_it(one - two)
    (some(one), some(two)) => :worth_it(one - two)
  }

  chart = @open.map(store => @bar(store)).sorted_by(bar => (bar.unpriced.size, bar.total))
  Answer {
    list: @list,
    chart,
    one_stop,
    two_stops,
    verdict,
    least_saving: @least_saving,
    later_count: @later.size,
    one_stop_lacks: @lacks(one_stop),
    two_stops_lacks: @lacks(two_stops),
  }
}

// ## The app

// A store's id is its name, so the ids aren't in order by name.
fn saved_book(town: ModelTown) -> State {
  var db = State {}
  for name in store_names {
    db.stores.put(name, state.Store { name, address: "", is_retired: not town.open.has(name) })
  }

  for good in goods {
    db.staples.put(good.name, state.Staple {
      name: good.name,
      aisle: :pantry,
      usual: good.packs[0],
    })
  }

  for at, sighted in town.sightings {
    db.reports.put(at.zero_pad(3), state.Report {
      store_id: sighted.store,
      staple_id: sighted.good,
      pack: sighted.pack,
      price: if sighted.price is some(price) { price } else { none },
      reporter_id: "bo",
      reported_at: today - sighted.age,
    })
  }

  db
}

fn save_list(edit db: State, owner: Str, town: ModelTown) {
  user = backend.fake_user(owner)
  var tx = saved_state.fake_tx(owner, today)
  _ = lists.set_least_saving(user, edit db, edit tx, Edit.of(5.00, town.least_saving))
  for wanted in town.later + town.list.reversed() {
    lists.add(user, edit db, edit tx, wanted.good, wanted.amount)
    lists.set_in_cart(user, edit db, edit tx, wanted.good, wanted.amount, wanted.is_in_cart)
  }

  for wanted in town.later {
    lists.set_for_later(user, edit db, edit tx, wanted.good, true)
  }
}

fn Outing.new(route: Route) -> Outing {
  visits = route.stops.map(stop => Visit {
    store: stop.store.details.name,
    goods: stop.picks.map(pick => pick.item.staple.details.name),
    total: stop.total,
  })

  Outing { visits, total: route.total }
}

fn lacked_by(route: Route?) -> List<Text> {
  if route?.standing is some(:lacks(later)) {
    expect not later.is_empty()
    return later.map(staple => staple.details.name)
  }

  []
}

fn Answer.new(sent: Comparison) -> Answer {
  Answer {
    list: sent.lines.map(line => Wanted {
      good: line.item.staple.details.name,
      amount: line.item.amount,
      is_in_cart: line.item.is_in_cart,
    }),
    chart: sent.costs.map(cost => Bar {
      store: cost.store.details.name,
      total: cost.total,
      unpriced: cost.unpriced,
    }),
    one_stop: sent.one_stop.map(route => Outing(route)),
    two_stops: sent.two_stops.map(route => Outing(route)),
    verdict: sent.verdict,
    least_saving: sent.least_saving,
    later_count: sent.later_count,
    one_stop_lacks: lacked_by(sent.one_stop),
    two_stops_lacks: lacked_by(sent.two_stops),
  }
}

test "the comparison of a saved list agrees with a plain model" (seed: u32) {
  var rng = random.new(seed)
  town = random_town(edit rng)
  var db = saved_book(town)
  save_list(edit db, "ann", town)
  save_list(edit db, "bo", random_town(edit rng))

  // A retired staple stays on lists, and still needs a price.
  _ = db.staples.update(one_of(edit rng, goods).name, staple => { staple.is_retired = true })
  sent = comparison.mine(backend.fake_user("ann"), db, today)
  expect sent.map(it => Answer(it)) == town.answer()
}

fn has_a_tie(outings: [Outing], winner: Outing?) -> Bool {
  outings.count(outing => outing.total == winner?.total) > 1
}

test "the random towns have every verdict, ties, and routes with and without a marked item's price" {
  towns = List.filled_by(100, seed => {
    var rng = random.new(seed)
    random_town(edit rng)
  })

  verdicts = towns.filter_map(town => town.answer()?.verdict)
  expect verdicts.has(:not_covered)
    and verdicts.has(:needs_two_stops)
    and verdicts.has(:saves_nothing)
  expect verdicts.has(:not_worth_it(0.01))
  expect towns.any(town => town.answer()?.verdict == :worth_it(town.least_saving))
  expect towns.any(town => has_a_tie(town.single_outings(), town.answer()?.one_stop))
  expect towns.any(town => has_a_tie(town.paired_outings(), town.answer()?.two_stops))

  answers = towns.filter_map(town => town.answer()).filter(answer => answer.later_count > 0)
  for is_named in [false, true] {
    expect answers.any(it => it.one_stop is not none and it.one_stop_lacks.is_empty() == is_named)
    expect answers.any(it => it.two_stops is not none and it.two_stops_lacks.is_empty() == is_named)
  }
}
