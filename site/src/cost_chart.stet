// A bar for what the list costs at each store, and one for the cheapest pair.
import locale
import ../../share/money { Usd, dollars }
import ../../src/comparison { Comparison, Route, StoreCost }
import ../../src/staples { Staple }

const most_names = 3

pub view CostChart(compared: Comparison) {
  live longest =
    max(compared.costs.map(cost => cost.total).max() else 0, compared.two_stops?.total else 0)
  live one_stop_id = compared.one_stop?.stops.first()?.store.id

  <div class="card stack costs">
    <h2>"What your list costs"</h2>
    <ul class="chart">
      if compared.two_stops is some(route) {
        <PairBar route={route} lacks={compared.two_stops_lacks} longest={@longest}/>
      }
      for cost in compared.costs key cost.store.id {
        <StoreBar
          cost={cost}
          is_one_stop={cost.store.id == @one_stop_id}
          lacks={compared.one_stop_lacks}
          longest={@longest}
        />
      }
    </ul>
    <small class="muted">
      "In whole packs, at the latest prices that neighbors reported in the last 30 days."
    </small>
  </div>
}

view PairBar(route: Route, lacks: [Staple], longest: Usd) {
  <li class="pair">
    <p>
      <span class="name">{route.stops.map(stop => stop.store.details.name).join(" + ")}</span>
      if lacks.is_empty() { <span class="badge success">"Cheapest pair"</span> }
      <strong>{dollars(route.total)}</strong>
    </p>
    <div class="track">
      for stop in route.stops key stop.store.id { <Bar amount={stop.total} longest={longest}/> }
    </div>
    <small>
      {route.stops.map(stop => "{dollars(stop.total)} at {stop.store.details.name}").join(", ")}
    </small>
    <NoPriceForLater lacks={lacks}/>
  </li>
}

// `lacks` is about the route with one stop, which may be at another store.
view StoreBar(cost: StoreCost, is_one_stop: Bool, lacks: [Staple], longest: Usd) {
  live is_cheapest = is_one_stop and lacks.is_empty()
  live is_partial = not cost.unpriced.is_empty()

  <li class.cheapest={@is_cheapest} class.partial={@is_partial}>
    <p>
      <a class="name" href="/stores/{cost.store.id}">{cost.store.details.name}</a>
      if @is_cheapest { <span class="badge">"Cheapest store"</span> }
      <strong>
        if cost.total == 0 {
          "No prices"
        } else if @is_partial {
          "{dollars(cost.total)} for part of it"
        } else {
          {dollars(cost.total)}
        }
      </strong>
    </p>
    <div class="track"><Bar amount={cost.total} longest={longest}/></div>
    if @is_partial {
      <small>"No recent price for {some_names(cost.unpriced)}"</small>
    }
    if is_one_stop { <NoPriceForLater lacks={lacks}/> }
  </li>
}

view NoPriceForLater(lacks: [Staple]) {
  if lacks.is_empty() { return }

  names = some_names(lacks.map(staple => staple.details.name))

  <small>"No recent price for {names} (for later)"</small>
}

view Bar(amount: Usd, longest: Usd) {
  if amount == 0 { return }

  percent = (F64(amount.units) / F64(longest.units) * 1_000.0).round() / 10.0

  <div class="bar" style.width="{percent}%"></div>
}

// As in "Rice, Oats, and 4 more".
pub fn some_names(names: [Text]) -> Text {
  if names.size <= most_names { return locale.list(names) }
  shown = names[..most_names - 1]
  locale.list(shown + ["{names.size - shown.size} more"])
}
