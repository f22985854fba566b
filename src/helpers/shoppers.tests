// One shopper's list and trips, by way of the server.
import calls { Edit }
import server/scenarios { TestClient }
import ../../share/amounts { Amount }
import ../comparison
import ../lists
import ../past_trips
import ../shopping

// Their saved list, with a line such as "2 lb Rice, checked" for each item.
pub fn listed(shopper: TestClient) -> List<Text> {
  shopper.send(Server.lists.mine()).map(item => {
    var line = "{item.amount.label()} {item.staple.details.name}"
    if item.is_in_cart { line += ", checked" }
    if item.is_for_later { line += ", later" }
    line
  })
}

// What an up-to-date page sends with "Finish trip".
pub fn check_marks(shopper: TestClient) -> Map<Text, Amount> {
  checked = shopper.send(Server.lists.mine()).filter(item => item.is_in_cart)
  Map.of(checked, item => (item.staple.id, item.amount))
}

// Uses each export for trips, and leaves one trip finished and another under way, whose id it
// gives.
pub fn go_shopping(shopper: TestClient) -> Text {
  route = shopper.send(Server.comparison.mine())?.one_stop else panic("a store has a price")
  (store, item) = (route.stops[0].store.id, route.stops[0].picks[0].item)
  canceled = shopper.send(Server.shopping.start(route))
  _ = shopper.send(Server.shopping.done_here(canceled, store))
  shopper.send(Server.shopping.cancel(canceled))
  shopper.send(Server.lists.empty_cart())

  trip = shopper.send(Server.shopping.start(route))
  moved = shopper.send(Server.shopping.not_here(trip, store, item.staple.id))
  shopper.send(Server.shopping.undo(moved.undo_id))
  shopper.send(Server.lists.set_in_cart(item.staple.id, item.amount, true, store))
  _ = shopper.send(Server.shopping.set_paid(trip, item.staple.id, Edit.of(none, some(7.80))))
  _ = shopper.send(Server.shopping.done_here(trip, store))
  shopper.send(Server.past_trips.finish(trip, check_marks(shopper)))
  _ = shopper.send(Server.past_trips.buy_again(trip))
  shopper.send(Server.shopping.start(route))
}
