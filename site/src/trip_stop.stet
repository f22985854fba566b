// One stop of the trip that's under way. Its controls are large enough for a thumb.
import widgets/toasts
import ../../share/money { dollars }
import ../../src/shopping { Packs, TripPick, TripStop }
import ./check_off { CheckOff, shows_checked }
import ./paid_editor { PaidEditor }
import ./receipt { ReceiptCard }
import ./wording { packs_label }

pub view TripReceipt(trip_id: Text, stop: TripStop) {
  live name = stop.store.details.name

  <ReceiptCard store={stop.store} item_count={stop.picks.size} total={stop.total}>
    for pick in stop.picks key pick.item.staple.id {
      <TripRow trip_id={trip_id} store_id={stop.store.id} pick={pick}/>
    }
    view buttons() {
      if stop.is_closed {
        <p class="status success">"You're done at {@name}."</p>
      } else {
        <button
          class="done"
          aria-label="Done here: {@name}"
          on.click={await done_here(trip_id, stop)}
        >
          "Done here"
        </button>
      }
    }
  </ReceiptCard>
}

view TripRow(trip_id: Text, store_id: Text, pick: TripPick) {
  live name = pick.item.staple.details.name
  live is_in_cart = shows_checked(pick.item)
  var is_editing = false

  <li class="pick">
    <CheckOff class="check-off" item={pick.item} seen_at={store_id}>
      for i, packs in pick.packs key i {
        <small>{packs_label(packs.planned)}</small>
        if not @is_in_cart and price_news(packs) is some(news) {
          <span class="badge warning">{news}</span>
        }
      }
    </CheckOff>
    <span class="cost">{dollars(pick.cost)}</span>
    if not @is_in_cart {
      <button aria-label="Not here: {@name}" on.click={await not_here(trip_id, store_id, pick)}>
        "Not here"
      </button>
    } else {
      <button aria-label="What I paid for {@name}" on.click={@is_editing = true}>
        "What I paid"
      </button>
    }
    if @is_editing {
      <PaidEditor trip_id={trip_id} pick={pick} on.close={@is_editing = false}/>
    }
  </li>
}

fn price_news(packs: Packs) -> Text? {
  price = packs.price_now else return "No recent price"
  if price == packs.planned.offer.price { none } else { "Now {dollars(price)}" }
}

// These are outside the row, which may be gone before its toast is.
fn not_here(trip_id: Text, store_id: Text, pick: TripPick) {
  moved = await Server.shopping.not_here(trip_id, store_id, pick.item.staple.id)
  place = moved.store?.details.name else "“Still needed”"
  offer_undo("{pick.item.staple.details.name} moved to {place}.", moved.undo_id)
}

fn done_here(trip_id: Text, stop: TripStop) {
  undo_id = await Server.shopping.done_here(trip_id, stop.store.id)
  offer_undo("Done at {stop.store.details.name}.", undo_id)
}

pub action offer_undo(news: Text, undo_id: Text) {
  restart if running

  if await toasts.show_with_button(news, "Undo") { Server.shopping.undo(undo_id) }
}
