// What to buy at one store, laid out as its receipt will be.
import ../../share/money { dollars }
import ../../src/comparison { Pick, Stop }
import ../../src/lists

pub view Receipt(stop: Stop) {
  <article class="card receipt">
    <hgroup><h2>{stop.store.details.name}</h2><p>{stop.store.details.address}</p></hgroup>
    <ul>
      for pick in stop.picks key pick.item.staple.id { <PickRow pick={pick}/> }
    </ul>
    <p class="total">
      <span>{stop.picks.size.with_noun("item", "items")}</span>
      <strong>{dollars(stop.total)}</strong>
    </p>
    <a href="/stores/{stop.store.id}">"See a different price? Report it"</a>
  </article>
}

view PickRow(pick: Pick) {
  live id = pick.item.staple.id
  live name = pick.item.staple.details.name

  // A box is checked at once, since the signal in a store may be weak.
  live is_in_cart = Server.lists.set_in_cart.pending_for(@id)?.is_in_cart else pick.item.is_in_cart

  <li>
    <label class="pick" class.in-cart={@is_in_cart}>
      <input
        type="checkbox"
        aria-label="{@name} in the cart"
        checked={@is_in_cart}
        on.change={Server.lists.set_in_cart(@id, pick.item.amount, checked)}
      />
      <span class="what">
        <span><b>{@name}</b>" "<span class="muted">"({pick.item.amount.label()})"</span></span>
        for i, bought in pick.basket.purchases key i {
          <small>
            "{bought.count} × {bought.offer.pack.label()} at {dollars(bought.offer.price)}"
          </small>
        }
      </span>
      <span class="cost">{dollars(pick.basket.cost)}</span>
    </label>
  </li>
}
