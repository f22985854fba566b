// The trip that's under way, as it's used in a store.
import router
import widgets/dialog
import ../../share/amounts { Amount }
import ../../share/money { dollars }
import ../../src/lists { Item }
import ../../src/shopping { Trip, Undoable }
import ../../src/past_trips
import ./check_off { NameAndAmount, shows_checked }
import ./list_editor { LaterButton }
import ./trip_stop { TripReceipt }

pub view ActiveTrip(trip: Trip) {
  live seen = check_marks_shown(trip)

  <Progress trip={trip}/>
  <div class="receipts">
    for stop in trip.stops key stop.store.id { <TripReceipt trip_id={trip.id} stop={stop}/> }
    if not trip.still_needed.is_empty() { <StillNeeded items={trip.still_needed}/> }
  </div>
  <div class="trip-buttons">
    if trip.undoable is some(undoable) { <UndoButton undoable={undoable}/> }
    <button class="primary" disabled={@seen.is_empty()} on.click={await finish(trip.id, @seen)}>
      "Finish trip"
    </button>
    if @seen.is_empty() {
      <small class="muted">"To finish, check off what you've bought."</small>
    }
    <button on.click={await cancel(trip.id)}>"Cancel trip"</button>
  </div>
}

// These include any that are still on their way, and might yet be lost.
fn check_marks_shown(trip: Trip) -> Map<Text, Amount> {
  items = trip.stops.flat_map(stop => stop.picks.map(pick => pick.item))
  Map.of(items.filter(item => shows_checked(item)), item => (item.staple.id, item.amount))
}

view Progress(trip: Trip) {
  checked = trip.stops.sum(stop => stop.picks.count(pick => pick.item.is_in_cart))
  listed = trip.stops.sum(stop => stop.picks.size) + trip.still_needed.size

  <div class="summary">
    <p>
      <b>"{checked} of {listed} checked"</b>
      <small>"{dollars(trip.spent)} so far"</small>
    </p>
    <p>
      <b>"Total {dollars(trip.total)}"</b>
      if not trip.still_needed.is_empty() {
        <small>"Leaves out {trip.still_needed.size.with_noun("item", "items")}"</small>
      }
    </p>
    <progress aria-label="Items checked" value={checked} max={listed}></progress>
  </div>
}

view StillNeeded(items: [Item]) {
  <article class="card still-needed">
    <hgroup><h2>"Still needed"</h2><p>"These stay on your list for another trip."</p></hgroup>
    <ul>
      for item in items key item.staple.id {
        <li>
          <span>
            <NameAndAmount item={item}/>
            if item.is_for_later { " " <span class="badge">"Later"</span> }
          </span>
          if item.is_for_later { <LaterButton item={item}/> }
        </li>
      }
    </ul>
  </article>
}

// This outlasts the toast, since nothing else opens a stop that was closed by a slip of the thumb.
view UndoButton(undoable: Undoable) {
  <button
    on.click={
      trip_stop.offer_undo.stop()
      await Server.shopping.undo(undoable.id)
    }
  >
    if undoable.press is :not_here { "Undo “Not here”" } else { "Undo “Done here”" }
  </button>
}

fn finish(trip_id: Text, seen: Map<Text, Amount>) {
  await Server.past_trips.finish(trip_id, seen)
  trip_stop.offer_undo.stop()
  router.push("/trip/past")
}

fn cancel(trip_id: Text) {
  if await dialog.confirm(
    "Cancel this trip?",
    "Nothing is recorded, and every item stays on your list, unchecked.",
    accept: "Cancel it",
    decline: "Keep shopping",
    is_destructive: true,
  ) {
    await Server.shopping.cancel(trip_id)
    trip_stop.offer_undo.stop()
  }
}
