// My trip: the plan of what to buy at each store, or the trip itself once it has been started.
import icons { Icon }
import router
import widgets/tabs
import ../../share/money { dollars }
import ../../src/comparison { Comparison, Route }
import ../../src/lists
import ../../src/shopping
import ./active_trip { ActiveTrip }
import ./item_costs { ItemCosts }
import ./layout { Shell }
import ./receipt { Receipt }
import ./verdict { AllForLaterBanner, VerdictBanner }

table Stops | label: Str {
  one       | "One stop"
  two       | "Two stops"
}

// `stops` is in the address, so a choice against the verdict lasts through a reload.
view TripScreen(edit stops: Stops? = none) at "/trip" in Shell {
  live items = await Server.lists.mine()
  live compared = await Server.comparison.mine()
  live trip = await Server.shopping.mine()

  <title>"My trip"</title>
  <header>
    <h1>"My trip"</h1>
    if @trip is none
        and @compared is some(compared)
        and compared.lines.any(line => line.item.is_in_cart) {
      <button on.click={await Server.lists.empty_cart()}>"Uncheck all"</button>
    }
    <a class="button" href="/trip/past">"Past trips"</a>
  </header>
  if @trip is some(trip) {
    <ActiveTrip trip={trip} key={trip.id}/>
  } else if @compared is some(compared) {
    <VerdictBanner compared={compared}/>
    <Routes compared={compared} chosen={edit @stops}/>
    <section>
      <h2>"Item by item"</h2>
      <ItemCosts compared={compared}/>
    </section>
  } else if @items.any(item => item.is_for_later) {
    <AllForLaterBanner/>
  } else {
    <div class="empty">
      <Icon name={icons.route}/>
      <p>"Once there's something on your list, this says what to buy where."</p>
      <a class="button primary" href="/">"Start your list"</a>
    </div>
  }
}

fn route_with(compared: Comparison, stops: Stops) -> read Route? {
  if stops is :one { compared.one_stop } else { compared.two_stops }
}

view Routes(compared: Comparison, edit chosen: Stops?) {
  live possible = Stops.all.filter(stops => route_with(compared, stops) is not none)
  live advised: Stops = if compared.verdict is :worth_it(_) | :needs_two_stops {
    :two
  } else {
    :one
  }

  live shown = @possible.first_where(stops => stops == @chosen) else @advised

  route = route_with(compared, @shown) else return

  <div class="stack">
    <tabs.Tabs
      id="routes"
      aria-label="Stops"
      items={@possible}
      selected={@shown}
      on.select={@chosen = value}
    >
      view label(stops) {
        if route_with(compared, stops) is some(offered) {
          "{stops.label}: {dollars(offered.total)}"
        }
      }
    </tabs.Tabs>
    <tabs.Panel id="routes" class="receipts">
      for stop in route.stops key stop.store.id { <Receipt stop={stop}/> }
    </tabs.Panel>
    <button
      class="primary start-trip"
      on.click={
        _ = await Server.shopping.start(route)
        router.push("/trip")  // This goes back to the top, where the trip begins.
      }
    >
      "Start this trip"
    </button>
  </div>
}
