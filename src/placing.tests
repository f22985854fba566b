import calls { Edit }
import test_tabs
import server/scenarios
import ./helpers/book { amount, pound, report }
import ./helpers/screens { places, summary }
import ./helpers/town { set_up_town }
import ./lists
import ./main { play }

with scenarios, test_tabs

test "a new item goes to a stop of the trip, or is still needed, and nothing else moves" {
  play(() => {
    town = set_up_town()
    tab = town.tab_on_trip()
    _ = report(town.bo, town.mart, town.rice, pound, 0.10)
    for step in ["My list", "Add Oats", "Add Tea"] { tab.click(step) }
    _ = report(town.bo, town.mart, town.tea, pound, 1.00)
    tab.click("Back to my trip")
    expect places(tab)
      == "Mart | Coffee | $7.00 | Barn | Beans | $2.00 | Oats | $2.00 | Rice | $2.00"
        + " | Still needed | Tea"
    expect summary(tab) == "0 of 5 checked | $0.00 so far | Total $13.00 | Leaves out 1 item"
    expect not tab.is_visible("Tea in the cart")
    expect town.ann.send(Server.lists.set_in_cart(town.tea, pound, true)) fails e
      and e.message == "Tea isn't at any stop of your trip, so it wasn't checked off."

    town.ann.send(Server.lists.set_amount(town.tea, amount(1.5, :lb)))
    tab.reload()
    expect places(tab).starts_with("Mart | Coffee | $7.00 | Tea | $2.00 | Barn")
    expect summary(tab).ends_with("Total $15.00") and not tab.is_visible("Still needed")
  })
}

test "a tie goes to the first stop by name, unless that's retired" {
  (barn_name, is_retired, stop_number) =
    each(("barn", false, 1), ("Zoo", false, 0), ("Barn", true, 0))
  play(() => {
    town = set_up_town()
    _ = town.start()
    barn = stores.Details { name: "Barn", address: "" }
    renamed = stores.Details { ..barn, name: barn_name }
    _ = town.admin.send(Server.stores.update(town.barn, Edit.of(barn, renamed)))
    town.admin.send(Server.stores.set_retired(town.barn, is_retired))
    _ = report(town.bo, town.mart, town.oats, pound, 2.00)
    town.ann.send(Server.lists.add(town.oats, pound))
    trip = town.trip() else never
    expect trip.stops[stop_number].picks.any(pick => pick.item.staple.id == town.oats)
  })
}
