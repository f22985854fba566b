// The trips that a shopper has finished, and what each one cost.
import fields
import icons { Icon }
import locale
import extra/data_table { column }
import widgets/dialog
import widgets/toasts
import ../../share/money { Usd, dollars }
import ../../src/past_trips { PastTrip }
import ./layout { Shell }
import ./wording { packs_label, some_names }

view PastTripsScreen() at "/trip/past" in Shell {
  live trips = await Server.past_trips.mine()

  <title>"Past trips"</title>
  <header>
    <hgroup>
      <h1>"Past trips"</h1>
      <p><Icon name={icons.lock}/>" Only you can see them. Your last 50 are kept."</p>
    </hgroup>
  </header>
  if @trips.is_empty() {
    <div class="empty">
      <Icon name={icons.receipt}/>
      <p>"Once you finish a trip, this shows what you bought and what you paid."</p>
      <a class="button primary" href="/trip">"Go to my trip"</a>
    </div>
  }
  <div class="stack">
    for at, trip in @trips { <TripCard trip={trip} is_newest={at == 0}/> }
  </div>
}

view TripCard(trip: PastTrip, is_newest: Bool) {
  live date = locale.moment_date(trip.finished_at)

  // Fifty tables would be slow to draw, so each waits until it's asked for.
  var was_opened = false

  fn delete() {
    detail = "Your list stays as it is."
    if await dialog.confirm(
      "Delete the trip of {@date}?",
      detail,
      accept: "Delete it",
      is_destructive: true,
    ) {
      await Server.past_trips.delete(trip.id)
    }
  }

  <details class="card past-trip" open={is_newest}>
    <summary on.click={@was_opened = true}>
      <span>
        <b>{@date}</b><span>"{dollars(trip.paid)} paid, {dollars(trip.planned)} planned"</span>
      </span>
    </summary>
    if is_newest or @was_opened {
      <div class="stack">
        <BoughtItems trip={trip}/>
        if not trip.not_bought.is_empty() { <p>"Not bought: {locale.list(trip.not_bought)}"</p> }
        <div class="row">
          <button
            class="primary"
            aria-label="Buy again: {@date}"
            on.click={await buy_again(trip.id)}
          >
            "Buy again"
          </button>
          <button aria-label="Delete the trip of {@date}" on.click={await delete()}>
            "Delete"
          </button>
        </div>
      </div>
    }
  </details>
}

fn buy_again(trip_id: Text) {
  past_trips.Relisted { added, retired } = await Server.past_trips.buy_again(trip_id)
  if not added.is_empty() {
    toasts.show("Added {some_names(added)} to your list.", kind: :success)
  } else if retired.is_empty() {
    toasts.show("All of that is already on your list.")
  }

  if retired.is_empty() { return }
  why = if retired.size == 1 { "was skipped because it's" } else { "were skipped because they're" }
  toasts.show("{locale.list(retired)} {why} retired.", kind: :warning, duration: 15s)
}

data Row { id: Text, item: Text, store: Text, packs: Text, planned: Usd, paid: Usd }
Row is fields.Fields

view BoughtItems(trip: PastTrip) {
  live rows = trip.bought.map(bought => Row {
    id: bought.staple_id,
    item: "{bought.name} ({bought.amount.label()})",
    store: bought.store,
    packs: bought.packs.map(packs_label).join(", "),
    planned: bought.planned,
    paid: bought.paid,
  })

  live columns = [
    column("item", "Item", cell_class: "wrap"),
    column("store", "Store", cell_class: "wrap"),
    column("packs", "Packs", sortable: false, cell_class: "wrap"),
    column("planned", "Planned", cell_class: "planned"),
    column("paid", "Paid", cell_class: "paid"),
  ]
  live table = data_table.table(@rows, row => row.id, @columns)

  <data_table.Table table={@table} label="What you bought" class="bought">
    view cell(row, field) {
      match field {
        "planned" => "{dollars(row.planned)}"
        "paid" => "{dollars(row.paid)}"
        else => "{@table.cell_text(row, field)}"
      }
    }
  </data_table.Table>
  if @table.page_count > 1 { <data_table.Footer table={@table}/> }
}
