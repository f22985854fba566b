import test_tabs { css }
import server/scenarios
import ./helpers/book { amount, pound, report }
import ./helpers/screens { buy_again_button, places, record, summary, type_paid }
import ./helpers/shoppers { check_marks, listed }
import ./helpers/town { Town, set_up_town }
import ./comparison
import ./main { play }
import ./shopping
import ./staples

with scenarios, test_tabs

// ## What a past trip shows

const rice_and_coffee = "Mar 1, 2027 | $9.80 paid, $9.00 planned"
  + " | Coffee (1 lb) | Mart | 1 × 1 lb at $7.00 | $7.00 | $7.80"
  + " | Rice (2 lb) | Barn | 2 × 1 lb at $1.00 | $2.00 | $2.00"
  + " | Not bought: Beans"

test "a finished trip shows what was planned and paid, and the rest stays listed" {
  play(() => {
    town = set_up_town()
    tab = town.tab_on_trip()
    for step in ["Rice in the cart", "Coffee in the cart"] { tab.click(step) }
    for (typed, refusal) in [
      ("10,000", "Enter an amount from $0.00 to $9,999.99."),
      ("-0.01", "Enter an amount from $0.00 to $9,999.99."),
      ("7.805", "with at most 2 decimal places."),
    ] {
      type_paid(tab, "Coffee", typed)
      expect tab.has_text(css(".field-error"), refusal)
      tab.click("Cancel")
    }

    type_paid(tab, "Coffee", "7.80")
    expect summary(tab) == "2 of 3 checked | $9.80 so far | Total $11.80"
    tab.set_network(each(:ok, :lost_reply(1)))
    tab.click("Finish trip")
    scenarios.wait(10s)
    expect tab.address() == "/trip/past" and record(tab) == rice_and_coffee
    expect listed(town.ann) == ["1 lb Beans"]
  })
}

test "the last 50 trips are kept, newest first, and any can be deleted" {
  play(() => {
    town = set_up_town()
    ann = town.ann
    var ids = List<Text>()
    for _ in 0..51 {
      ids.insert(0, town.start())
      ann.send(Server.lists.set_in_cart(town.coffee, pound, true))
      ann.send(Server.past_trips.finish(ids[0], check_marks(ann)))
      ann.send(Server.lists.add(town.coffee, pound))
    }

    expect ann.send(Server.past_trips.mine()).map(trip => trip.id) == ids[..50]
    tab = ann.open_tab("/trip/past")
    expect tab.count(css(".past-trip")) == 50
    tab.click(css(".past-trip:nth-child(21) summary"))
    tab.click(css(".past-trip:nth-child(21) button", text: "Delete"))
    tab.click("Delete it")
    expect ann.send(Server.past_trips.mine()).map(trip => trip.id) == ids[..20] + ids[21..50]
  })
}

test "on a phone, a past trip takes two lines for each item" {
  play(() => {
    tab = set_up_town().tab_on_trip()
    tab.resize(390, 800)
    for step in ["Rice in the cart", "Not here: Beans"] { tab.click(step) }
    type_paid(tab, "Rice", "2.40")
    tab.click("Finish trip")
    cells = css(".bought tbody tr > *")
    expect tab.texts(cells) == ["Rice (2 lb)", "Barn", "2 × 1 lb at $1.00", "$2.00", "$2.40"]

    // A line is about 20 pixels high.
    boxes = tab.bounding_boxes(cells)
    expect boxes.map(box => ((box.y - boxes[0].y) / 20.0).round()) == [0.0, 0.0, 1.0, 1.0, 1.0]
    expect boxes.all(box => box.height < 30.0)
    expect not tab.overflows_horizontally(css("html, .bought"))
  })
}

// ## "Buy again"

// Ann buys the Rice as planned, and pays $7.80 for the Coffee.
fn buy_rice_and_coffee(town: Town) {
  trip_id = town.start()
  town.ann.send(Server.lists.set_in_cart(town.rice, amount(2, :lb), true))
  town.ann.send(Server.lists.set_in_cart(town.coffee, pound, true))
  _ = town.ann.send(Server.shopping.set_paid(trip_id, town.coffee, calls.Edit.of(none, some(7.80))))
  town.ann.send(Server.past_trips.finish(trip_id, check_marks(town.ann)))
}

test "a past trip never changes, and Buy again skips what's listed or retired" {
  play(() => {
    town = set_up_town()
    buy_rice_and_coffee(town)
    _ = report(town.bo, town.barn, town.rice, pound, 1.50)
    town.admin.send(Server.staples.set_retired(town.coffee, true))
    tab = town.ann.open_tab("/trip/past")
    expect record(tab) == rice_and_coffee

    tab.click(buy_again_button)
    expect listed(town.ann) == ["1 lb Beans", "2 lb Rice"]
      and tab.is_visible("Added Rice to your list.")
    expect tab.is_visible("Coffee was skipped because it's retired.")

    town.ann.send(Server.lists.set_amount(town.rice, amount(5, :lb)))
    for step in [buy_again_button, "Delete the trip of Mar 1, 2027", "Delete it"] {
      tab.click(step)
    }

    expect record(tab) == "" and listed(town.ann) == ["1 lb Beans", "5 lb Rice"]
  })
}

test "if all that was bought is retired, Buy again says only that" {
  play(() => {
    town = set_up_town()
    buy_rice_and_coffee(town)
    for id in [town.rice, town.coffee] { town.admin.send(Server.staples.set_retired(id, true)) }
    tab = town.ann.open_tab("/trip/past")
    tab.click(buy_again_button)
    expect tab.texts(css(".toast")) == ["Coffee and Rice were skipped because they're retired. ×"]
    expect listed(town.ann) == ["1 lb Beans"]
  })
}

test "Buy again stops a trip's Undo only if it adds something" {
  play(() => {
    town = set_up_town()
    buy_rice_and_coffee(town)
    (ann, past_id) = (town.ann, copy town.ann.send(Server.past_trips.mine())[0].id)
    route = ann.send(Server.comparison.mine())?.one_stop else panic("Barn has Beans")
    trip_id = ann.send(Server.shopping.start(route))
    for (missing, will_add) in [(town.beans, true), (town.rice, false)] {
      _ = ann.send(Server.shopping.not_here(trip_id, town.barn, missing))
      _ = ann.send(Server.past_trips.buy_again(past_id))
      expect (town.trip()?.undoable is none) == will_add
    }
  })
}

test "during a trip, Buy again places each item that it adds" {
  play(() => {
    town = set_up_town()
    buy_rice_and_coffee(town)
    tab = town.ann.open_tab("/trip")
    for step in ["Start this trip", "Past trips", buy_again_button, buy_again_button] {
      tab.click(step)
    }

    expect tab.is_visible("All of that is already on your list.")
    tab.click("My trip")
    expect places(tab) == "Barn | Beans | $2.00 | Coffee | $14.00 | Rice | $2.00"
  })
}
