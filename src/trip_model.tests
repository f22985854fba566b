// Takes random steps in the app and in a plain model of NOTES.md's rules for trips, and compares
// the two after each. Every pack is one pound, since comparison_model.tests checks the choice
// of packs.
import calls { Edit }
import random { Rng }
import server/backend
import server/saved_state
import ../share/money { Usd }
import ./comparison
import ./helpers/book { in_pounds, report, today }
import ./lists
import ./past_trips
import ./shopping
import ./state { State }

// Each name is its own id. Both lists are in order by name, which isn't the order of their bytes.
const store_names: List<Text> = ["acme", "Barn", "Mart"]
const goods: List<Text> = ["Beans", "Oats", "Rice", "Tea"]

type Step =
  | report(store: Text, good: Text, cents: Int?)
  | retire_store(store: Text, is_retired: Bool)
  | retire_good(good: Text, is_retired: Bool)
  | add(good: Text, pounds: Int)
  | set_amount(good: Text, pounds: Int)
  | remove(good: Text)
  | restore  // Undoes the latest removal, however long ago that was.
  | set_checked(good: Text, is_checked: Bool)
  | set_for_later(good: Text, is_for_later: Bool)
  | pay(good: Text, cents: Int?)
  | not_here(store: Text, good: Text)
  | done_here(store: Text)
  | undo
  | start
  | cancel
  | finish(misread: Text?)  // The page shows this item's box wrongly.
  | buy_again

fn random_step(edit rng: Rng) -> Step {
  (store, good) = (store_names[rng.below(3)], goods[rng.below(4)])
  cents = if rng.chance(0.15) { none } else { some(1 + rng.below(3)) }
  match rng.below(52) {
    0..=7 => :report(store, good, cents)
    8 => :retire_store(store, rng.chance(0.3))
    9 => :retire_good(good, rng.chance(0.3))
    10..=14 => :add(good, 1 + rng.below(2))
    15..=17 => :set_amount(good, 1 + rng.below(2))
    18..=19 => :remove(good)
    20..=24 => :set_checked(good, rng.chance(0.5))
    25..=27 => :pay(good, cents.map(it => it - 1))
    28..=31 => :not_here(store, good)
    32..=33 => :done_here(store)
    34..=38 => :undo
    39..=40 => :start
    41 => :cancel
    42 => :finish(none)
    48 => :finish(good)
    43..=47 => :set_for_later(good, rng.chance(0.4))
    49..=50 => :restore
    else => :buy_again
  }
}

// ## The model

data Entry {
  pounds: Int,
  is_checked: Bool = false,
  is_for_later: Bool = false,
  store: Text? = none,
  planned: Int = 0,
  paid: Int? = none,
}

// `stops` is empty until a trip starts.
data Mine {
  entries: Map<Text, Entry> = Map(),
  stops: List<Text> = [],
  closed: Set<Text> = Set(),
  not_here: Set<(Text, Text)> = Set(),
}

// `past` has what each finished trip bought, and the names of what it didn't.
data Model {
  prices: Map<(Text, Text), Int> = Map(),
  retired: Set<Text> = Set(),
  mine: Mine = Mine {},
  undone: Mine? = none,
  removed: (Text, Entry)? = none,
  past: List<(Map<Text, Entry>, List<Text>)> = [],
}

fn Model.price(self, store: Text, good: Text) -> Int? {
  if @retired.has(store) { none } else { @prices.get((store, good)) }
}

fn Model.place(edit self, good: Text, pounds: Int) {
  if @mine.entries.get(good)?.is_for_later == true {
    @mine.entries[good] = Entry { pounds, is_for_later: true }
    return
  }

  var entry = Entry { pounds }
  for store in store_names {
    if not @mine.stops.has(store) or @mine.closed.has(store) or @mine.not_here.has((store, good)) {
      continue
    }

    planned = pounds * (@price(store, good) else continue)
    if entry.store is none or planned < entry.planned { entry = Entry { pounds, store, planned } }
  }

  @mine.entries[good] = entry
}

// Returns false if the step is refused. `offered` has the stores of the route that would start.
fn Model.accepts(edit self, step: Step, offered: [Text]) -> Bool {
  before = copy @mine
  if not @apply(step, offered) { return false }
  for good, entry in copy @mine.entries {
    if not entry.is_checked and @mine.closed.has(entry.store else "") { @place(good, entry.pounds) }
  }

  if @mine != before {
    @undone = if step is :not_here(_, _) | :done_here(_) { before } else { none }
  }

  true
}

fn Model.apply(edit self, step: Step, offered: [Text]) -> Bool {
  (entries, is_on_trip) = (copy @mine.entries, not @mine.stops.is_empty())
  match step {
    :report(store, good, some(cents)) => @prices[(store, good)] = cents
    :report(store, good, none) => _ = @prices.swap_remove((store, good))
    :retire_store(name, true) | :retire_good(name, true) => _ = @retired.add(name)
    :retire_store(name, false) | :retire_good(name, false) => _ = @retired.swap_remove(name)
    :add(good, pounds) => {
      if @retired.has(good) { return false }
      if not entries.has(good) { @place(good, pounds) }
    }
    :set_amount(good, pounds) => {
      entry = entries.get(good) else return false
      if entry.pounds == pounds { return true }
      if is_on_trip and entry.is_checked { return false }
      @place(good, pounds)
    }
    :remove(good) => {
      if is_on_trip and entries.get(good)?.is_checked == true { return false }
      if @mine.entries.swap_remove(good) is some(entry) { @removed = (good, entry) }
    }
    :restore => {
      (good, entry) = copy (@removed else return true)
      if @retired.has(good) { return false }
      if entries.has(good) { return true }
      @mine.entries[good] = entry
      @place(good, entry.pounds)
      _ = @apply(:set_checked(good, entry.is_checked), [])
    }
    :set_checked(good, is_checked) => {
      entry = entries.get(good) else return false
      if is_on_trip and is_checked and entry.store is none { return false }
      if is_checked and entry.is_for_later { return false }
      @mine.entries[good] = Entry {
        ..entry,
        is_checked,
        paid: if is_checked { entry.paid } else { none },
      }
    }
    :set_for_later(good, is_for_later) => {
      entry = entries.get(good) else return false
      if is_for_later and is_on_trip and entry.is_checked { return false }
      if entry.is_for_later == is_for_later { return true }
      @mine.entries[good] = Entry { pounds: entry.pounds, is_for_later }
      @place(good, entry.pounds)
    }
    :pay(good, paid) => {
      entry = entries.get(good) else return false
      if not is_on_trip or not entry.is_checked { return false }
      @mine.entries[good] = Entry { ..entry, paid }
    }
    :not_here(store, good) => {
      entry = entries.get(good) else return false
      if entry.is_checked or entry.store != store { return false }
      @mine.not_here.add((store, good))
      @place(good, entry.pounds)
    }
    :done_here(store) => {
      if not @mine.stops.has(store) or @mine.closed.has(store) { return false }
      @mine.closed.add(store)
    }
    :undo => @mine = @undone else return false
    :start => {
      if is_on_trip or offered.is_empty() { return false }
      @mine.stops = offered
      for good, entry in entries {
        @place(good, entry.pounds)
        _ = @apply(:set_checked(good, entry.is_checked), [])
      }
    }
    :cancel => {
      if not is_on_trip { return false }
      @mine = Mine { entries }
      for good, entry in entries { @place(good, entry.pounds) }
    }
    :finish(misread) => return is_on_trip and misread is none and @finish(entries)
    :buy_again => {
      (bought, _) = copy (@past.first() else return false)
      for good, entry in bought {
        if not entries.has(good) and not @retired.has(good) { @place(good, entry.pounds) }
      }
    }
  }

  true
}

fn Model.finish(edit self, entries: Map<Text, Entry>) -> Bool {
  if not entries.any((_, entry) => entry.is_checked) { return false }
  @mine = Mine { entries }
  var bought = Map<Text, Entry>()
  for good, entry in entries {
    if entry.is_checked {
      bought[good] = Entry { ..entry, paid: entry.paid else entry.planned }
      @mine.entries.swap_remove(good)
    } else {
      @place(good, entry.pounds)
    }
  }

  @past.insert(0, (bought, @mine.entries.keys().sorted()))
  true
}

// ## The app

data App {
  db: State = State {},
  now: Moment = today,
  undo_id: Text = "",
  removed: (Text, lists.Need)? = none,
}

fn App.new() -> App {
  var app = App {}
  for name in store_names { app.db.stores.put(name, state.Store { name, address: "" }) }
  for name in goods {
    app.db.staples.put(name, state.Staple { name, aisle: :pantry, usual: in_pounds(1) })
  }

  app
}

fn App.route(self) -> comparison.Route? {
  compared = try comparison.mine(backend.fake_user("ann"), @db, @now)
  if compared.two_stops is none { compared.one_stop } else { compared.two_stops }
}

fn App.trip(self) -> shopping.Trip? { shopping.mine(backend.fake_user("ann"), @db, @now) }

fn App.apply(edit self, step: Step) {
  @now += 1s
  (ann, trip_id) = (backend.fake_user("ann"), Text(@trip()?.id else ""))
  var tx = saved_state.fake_tx("ann", @now)
  match step {
    :report(store_id, staple_id, cents) => @db.reports.put(tx.new_id(), state.Report {
      store_id,
      staple_id,
      pack: in_pounds(1),
      price: if cents is some(it) { Usd.units(it) } else { none },
      reporter_id: "bo",
      reported_at: @now,
    })
    :retire_store(id, to) => _ = @db.stores.update(id, store => { store.is_retired = to })
    :retire_good(id, to) => _ = @db.staples.update(id, staple => { staple.is_retired = to })
    :add(good, pounds) => lists.add(ann, edit @db, edit tx, good, in_pounds(pounds))
    :set_amount(good, pounds) => lists.set_amount(ann, edit @db, edit tx, good, in_pounds(pounds))
    :remove(good) => if lists.remove(ann, edit @db, edit tx, good) is some(need) {
      @removed = (good, need)
    }
    :restore => if copy @removed is some((good, need)) {
      lists.restore(ann, edit @db, edit tx, good, need)
    }
    :set_checked(good, to) => {
      seen = in_pounds(@entries().get(good)?.pounds else 1)
      lists.set_in_cart(ann, edit @db, edit tx, good, seen, to)
    }
    :set_for_later(good, to) => lists.set_for_later(ann, edit @db, edit tx, good, to)
    :pay(good, cents) => {
      change = Edit.of(as_paid(@entries().get(good)?.paid), as_paid(cents))
      _ = shopping.set_paid(ann, edit @db, edit tx, trip_id, good, change)
    }
    :not_here(store, good) =>
      @undo_id = shopping.not_here(ann, edit @db, edit tx, trip_id, store, good).undo_id
    :done_here(store) => @undo_id = shopping.done_here(ann, edit @db, edit tx, trip_id, store)
    :undo => shopping.undo(ann, edit @db, edit tx, @undo_id)
    :start => {
      seen = @route() else comparison.Route { stops: [], total: 0, standing: :cheapest }
      _ = shopping.start(ann, edit @db, edit tx, seen)
    }
    :cancel => shopping.cancel(ann, edit @db, edit tx, trip_id)
    :finish(misread) => {
      entries = @entries()
      checked = goods.filter(good => (entries.get(good)?.is_checked == true) != (misread == good))
      seen = Map.of(checked, good => (good, in_pounds(entries.get(good)?.pounds else 1)))
      past_trips.finish(ann, edit @db, edit tx, trip_id, seen)
    }
    :buy_again => {
      newest = Text(past_trips.mine(ann, @db).first()?.id else "")
      _ = past_trips.buy_again(ann, edit @db, edit tx, newest)
    }
  }
}

fn App.accepts(edit self, step: Step) -> Bool {
  @apply(step) catch _ { return false }
  true
}

fn as_paid(cents: Int?) -> shopping.Paid? { Usd.units(try cents) }

fn Entry.new(item: lists.Item) -> Entry {
  Entry {
    pounds: item.amount.quantity.units / 100,
    is_checked: item.is_in_cart,
    is_for_later: item.is_for_later,
  }
}

fn App.entries(self) -> Map<Text, Entry> {
  trip = @trip() else return Map.of(
    lists.mine(backend.fake_user("ann"), @db),
    item => (item.staple.id, Entry(item)),
  )
  var found = Map.of(trip.still_needed, item => (item.staple.id, Entry(item)))
  for stop in trip.stops {
    for pick in stop.picks {
      found[pick.item.staple.id] = Entry {
        ..Entry(pick.item),
        store: stop.store.id,
        planned: pick.packs.sum(it => it.planned.count * it.planned.offer.price.units),
        paid: pick.paid?.units,
      }
    }
  }

  found
}

fn App.past(self) -> List<(Map<Text, Entry>, List<Text>)> {
  past_trips.mine(backend.fake_user("ann"), @db).map(trip => {
    bought = Map.of(
      trip.bought,
      it => (
        it.name,
        Entry {
          pounds: it.amount.quantity.units / 100,
          is_checked: true,
          store: it.store,
          planned: it.planned.units,
          paid: it.paid.units,
        },
      ),
    )

    (bought, trip.not_bought)
  })
}

fn expect_same_figures(trip: shopping.Trip, model: Model) {
  entries = model.mine.entries.values()
  expect trip.total.units == entries.sum(it => it.paid else it.planned)
  expect trip.spent.units == entries.filter(it => it.is_checked).sum(it => it.paid else it.planned)
  expect (trip.undoable is none) == (model.undone is none)
  expect trip.stops.map(stop => stop.store.id) == model.mine.stops
  for stop in trip.stops {
    expect stop.is_closed == model.mine.closed.has(stop.store.id)
    for pick in stop.picks {
      expect pick.packs.map(it => it.price_now?.units)
        == [model.price(stop.store.id, pick.item.staple.id)]
    }
  }
}

test "trips agree with a plain model" (seed: u32) {
  set_time_limit(2m)
  var rng = random.new(seed), app = App(), model = Model {}
  for _ in 0..250 {
    step = random_step(edit rng)
    offered = app.route()?.stops.map(stop => stop.store.id) else []
    expect app.accepts(step) == model.accepts(step, offered)
    expect app.entries() == model.mine.entries and app.past() == model.past
    if app.trip() is some(trip) {
      expect_same_figures(trip, model)
    } else {
      expect model.mine.stops.is_empty()
    }
  }
}
