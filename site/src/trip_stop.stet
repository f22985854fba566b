// One stop of the trip that's under way. Its controls are large enough for a thumb.
import ../../share/money { dollars }
import ../../src/lists
import ../../src/shopping { Packs, Pick, Stop }
import ./receipt { ReceiptCard, packs_label }

pub view TripStop(stop: Stop) {
  <ReceiptCard store={stop.store} item_count={stop.picks.size} total={stop.total}>
    for pick in stop.picks key pick.item.staple.id { <PickRow pick={pick}/> }
  </ReceiptCard>
}

view PickRow(pick: Pick) {
  live id = pick.item.staple.id
  live name = pick.item.staple.details.name

  // A box is checked at once, since the signal in a store may be weak.
  live is_in_cart = Server.lists.set_in_cart.pending_for(@id)?.is_in_cart else pick.item.is_in_cart

  <li class="pick" class.in-cart={@is_in_cart}>
    <label>
      <input
        type="checkbox"
        aria-label="{@name} in the cart"
        checked={@is_in_cart}
        on.change={Server.lists.set_in_cart(@id, pick.item.amount, checked)}
      />
      <span class="what">
        <span><b>{@name}</b>" "<span class="muted">"({pick.item.amount.label()})"</span></span>
        for i, packs in pick.packs key i {
          <small>{packs_label(packs.planned)}</small>
          if not @is_in_cart and price_news(packs) is some(news) {
            <span class="badge warning">{news}</span>
          }
        }
      </span>
    </label>
    <span class="cost">{dollars(pick.planned)}</span>
  </li>
}

fn price_news(packs: Packs) -> Text? {
  price = packs.price_now else return "No recent price"
  if price == packs.planned.offer.price { none } else { "Now {dollars(price)}" }
}
