// A bar for what the list costs at each store, and one for the cheapest pair.
import ../../share/money { Usd, dollars }
import ../../src/comparison { Comparison, Route, Standing, StoreCost }
import ../../src/staples { Staple }
import ./wording { some_names }

pub view CostChart(compared: Comparison) {
  live longest =
    max(compared.costs.map(cost => cost.total).max() else 0, compared.two_stops?.total else 0)

  <div class="card stack costs">
    <h2>"What your list costs"</h2>
    <ul class="chart">
      if compared.two_stops is some(route) {
        <PairBar route={route} longest={@longest}/>
      }
      for cost in compared.costs key cost.store.id {
        <StoreBar cost={cost} standing={standing_at(cost.store.id, compared)} longest={@longest}/>
      }
    </ul>
    <small class="muted">
      "In whole packs, at the latest prices that neighbors reported in the last 30 days."
    </small>
  </div>
}

// Only the store with the one-stop route has a standing.
fn standing_at(store_id: Str, compared: Comparison) -> Standing? {
  route = try compared.one_stop
  if route.stops.first()?.store.id == store_id { route.standing } else { none }
}

view PairBar(route: Route, longest: Usd) {
  <li class="pair">
    <p>
      <span class="name">{route.stops.map(stop => stop.store.details.name).join(" + ")}</span>
      if route.standing is :cheapest { <span class="badge success">"Cheapest pair"</span> }
      <strong>{dollars(route.total)}</strong>
    </p>
    <div class="track">
      for stop in route.stops key stop.store.id { <Bar amount={stop.total} longest={longest}/> }
    </div>
    <small>
      {route.stops.map(stop => "{dollars(stop.total)} at {stop.store.details.name}").join(", ")}
    </small>
    if route.standing is :lacks(later) { <NoPriceForLater later={later}/> }
  </li>
}

view StoreBar(cost: StoreCost, standing: Standing?, longest: Usd) {
  live is_cheapest = standing is some(:cheapest)
  live is_partial = not cost.unpriced.is_empty()

  <li class.cheapest={@is_cheapest} class.partial={@is_partial}>
    <p>
      <a class="name" href="/stores/{cost.store.id}">{cost.store.details.name}</a>
      if @is_cheapest { <span class="badge">"Cheapest store"</span> }
      <strong>
        if cost.total == 0 {
          "No prices"
        } else if @is_partial {
          "{dollars(cost.total)} for part of it"
        } else {
          {dollars(cost.total)}
        }
      </strong>
    </p>
    <div class="track"><Bar amount={cost.total} longest={longest}/></div>
    if @is_partial {
      <small>"No recent price for {some_names(cost.unpriced)}"</small>
    }
    if standing is some(:lacks(later)) { <NoPriceForLater later={later}/> }
  </li>
}

view NoPriceForLater(later: [Staple]) {
  names = some_names(later.map(staple => staple.details.name))

  <small>"No recent price for {names} (for later)"</small>
}

view Bar(amount: Usd, longest: Usd) {
  if amount == 0 { return }

  percent = (F64(amount.units) / F64(longest.units) * 1_000.0).round() / 10.0

  <div class="bar" style.width="{percent}%"></div>
}
