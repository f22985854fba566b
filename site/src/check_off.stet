// An item's checkbox and its words, which the plan and the trip share.
import ../../src/lists { Item }

// A box is checked at once, since the signal in a store may be weak.
pub fn shows_checked(item: Item) -> Bool {
  Server.lists.set_in_cart.pending_for(item.staple.id)?.is_in_cart else item.is_in_cart
}

// `children` goes below the item's name, and `beside` at the end of the label, so pressing either
// one presses the box. On a trip, `seen_at` is the store where the item is shown.
pub view CheckOff(
  item: Item,
  children: view(),
  beside: view() = view() {},
  seen_at: Text? = none,
  ...label,
) {
  live is_in_cart = shows_checked(item)

  <label class.in-cart={@is_in_cart} ...>
    <input
      type="checkbox"
      aria-label="{item.staple.details.name} in the cart"
      checked={@is_in_cart}
      on.change={Server.lists.set_in_cart(item.staple.id, item.amount, checked, seen_at)}
    />
    <span class="what">
      <span><NameAndAmount item={item}/></span>
      children()
    </span>
    beside()
  </label>
}

pub view NameAndAmount(item: Item) {
  <b>{item.staple.details.name}</b>" "<span class="muted">"({item.amount.label()})"</span>
}
