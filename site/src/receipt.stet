// What the plan has for one store, laid out as its receipt will be.
import ../../share/money { Usd, dollars }
import ../../src/comparison { PlannedPick, PlannedStop }
import ../../src/stores { Store }
import ./check_off { CheckOff }
import ./wording { packs_label }

pub view Receipt(stop: PlannedStop) {
  <ReceiptCard store={stop.store} item_count={stop.picks.size} total={stop.total}>
    for pick in stop.picks key pick.item.staple.id { <PlannedRow pick={pick}/> }
  </ReceiptCard>
}

// `children` has an `<li>` for each item.
pub view ReceiptCard(
  store: Store,
  item_count: Size,
  total: Usd,
  children: view(),
  buttons: view() = view() {},
) {
  <article class="card receipt">
    <hgroup><h2>{store.details.name}</h2><p>{store.details.address}</p></hgroup>
    <ul>children()</ul>
    <p class="total">
      <span>{item_count.with_noun("item", "items")}</span>
      <strong>{dollars(total)}</strong>
    </p>
    buttons()
    <a href="/stores/{store.id}">"See a different price? Report it"</a>
  </article>
}

view PlannedRow(pick: PlannedPick) {
  <li>
    <CheckOff class="pick" item={pick.item}>
      for i, bought in pick.basket.purchases key i { <small>{packs_label(bought)}</small> }
      view beside() { <span class="cost">{dollars(pick.basket.cost)}</span> }
    </CheckOff>
  </li>
}
