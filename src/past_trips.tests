import random
import tasks
import test_tabs { BrowserTab, css }
import server/scenarios { becomes_true, wait }
import ../share/amounts { Amount }
import ./helpers/book { amount, pound, report }
import ./helpers/screens { buy_again_button, places, record, summary, type_paid }
import ./helpers/shoppers { check_marks, listed }
import ./helpers/town { Town, set_up_town }
import ./helpers/users { signed_in }
import ./main { play }
import ./shopping
import ./staples

with scenarios, test_tabs

const rice_and_coffee = "Mar 1, 2027 | $9.80 paid, $9.00 planned"
  + " | Coffee (1 lb) | Mart | 1 × 1 lb at $7.00 | $7.00 | $7.80"
  + " | Rice (2 lb) | Barn | 2 × 1 lb at $1.00 | $2.00 | $2.00"
  + " | Not bought: Beans"

test "case 6: a finished trip shows what was planned and paid, and the rest stays listed" {
  play(() => {
    town = set_up_town()
    tab = town.tab_on_trip()
    for step in ["Rice in the cart", "Coffee in the cart"] { tab.click(step) }
    for (typed, refusal) in [
      ("10,000", "Enter an amount from $0.00 to $9,999.99."),
      ("-0.01", "Enter an amount from $0.00 to $9,999.99."),
      ("7.805", "with at most 2 decimal places."),
    ] {
      type_paid(tab, "Coffee", typed)
      expect tab.has_text(css(".field-error"), refusal)
      tab.click("Cancel")
    }

    type_paid(tab, "Coffee", "7.80")
    expect summary(tab) == "2 of 3 checked | $9.80 so far | Total $11.80"
    tab.set_network(each(:ok, :lost_reply(1)))
    tab.click("Finish trip")
    scenarios.wait(10s)
    expect tab.address() == "/trip/past" and record(tab) == rice_and_coffee
    expect listed(town.ann) == ["1 lb Beans"]
  })
}

// Ann buys the Rice as planned, and pays $7.80 for the Coffee.
fn buy_rice_and_coffee(town: Town) {
  trip_id = town.start()
  town.ann.send(Server.lists.set_in_cart(town.rice, amount(2, :lb), true))
  town.ann.send(Server.lists.set_in_cart(town.coffee, pound, true))
  _ = town.ann.send(Server.shopping.set_paid(trip_id, town.coffee, calls.Edit.of(none, some(7.80))))
  town.ann.send(Server.past_trips.finish(trip_id, check_marks(town.ann)))
}

test "case 7: a past trip never changes, and Buy again skips what's listed or retired" {
  play(() => {
    town = set_up_town()
    buy_rice_and_coffee(town)
    _ = report(town.bo, town.barn, town.rice, pound, 1.50)
    town.admin.send(Server.staples.set_retired(town.coffee, true))
    tab = town.ann.open_tab("/trip/past")
    expect record(tab) == rice_and_coffee

    tab.click(buy_again_button)
    expect listed(town.ann) == ["1 lb Beans", "2 lb Rice"]
      and tab.is_visible("Added Rice to your list.")
    expect tab.is_visible("Coffee was skipped because it's retired.")

    town.ann.send(Server.lists.set_amount(town.rice, amount(5, :lb)))
    for step in [buy_again_button, "Delete the trip of Mar 1, 2027", "Delete it"] {
      tab.click(step)
    }

    expect record(tab) == "" and listed(town.ann) == ["1 lb Beans", "5 lb Rice"]
  })
}

test "during a trip, Buy again places each item that it adds" {
  play(() => {
    town = set_up_town()
    buy_rice_and_coffee(town)
    tab = town.ann.open_tab("/trip")
    for step in ["Start this trip", "Past trips", buy_again_button, buy_again_button] {
      tab.click(step)
    }

    expect tab.is_visible("All of that is already on your list.")
    tab.click("My trip")
    expect places(tab) == "Barn | Beans | $2.00 | Coffee | $14.00 | Rice | $2.00"
  })
}

test "case 8: a canceled trip leaves nothing behind" {
  play(() => {
    town = set_up_town()
    tab = town.tab_on_trip()
    expect tab.is_disabled("Finish trip")
    for step in ["Rice in the cart", "Not here: Beans", "Cancel trip", "Keep shopping"] {
      tab.click(step)
    }

    expect summary(tab) == "1 of 3 checked | $2.00 so far | Total $14.00"

    for step in ["Cancel trip", "Cancel it"] { tab.click(step) }
    expect listed(town.ann) == ["1 lb Beans", "1 lb Coffee", "2 lb Rice"]
      and not tab.is_visible("Undo")
    expect tab.texts(css("[role=tab]")) == ["One stop: $18.00", "Two stops: $11.00"]
    tab.click("Start this trip")
    expect places(tab) == "Mart | Coffee | $7.00 | Barn | Beans | $2.00 | Rice | $2.00"
    tab.click("Past trips")
    expect record(tab) == "" and tab.is_visible("Go to my trip")
  })
}

test "a trip that's finished on two devices at once is recorded once" {
  play(() => {
    town = set_up_town()
    (trip_id, devices) = (town.start(), [copy town.ann, signed_in("ann")])
    expect town.ann.send(Server.past_trips.finish(trip_id, Map())) fails e
      and e.message == "Check off something that you've bought first."

    town.ann.send(Server.lists.set_in_cart(town.coffee, pound, true))
    seen = check_marks(town.ann)
    simulate(only: [], () => {
      replies =
        tasks.map_index(2, i => devices[i].post_call(Server.past_trips.finish(trip_id, seen)))
      expect replies.count(reply => reply.status() == 200) == 1
      expect replies.count(reply => reply.contains("That trip has already ended.")) == 1
    })

    expect town.ann.send(Server.past_trips.mine()).map(trip => trip.paid) == [7.00]
    expect town.trip() is none and listed(town.ann) == ["1 lb Beans", "2 lb Rice"]
  })
}

const marks_have_changed = "Your check marks have changed. Look them over and finish again."

fn checked_on(tab: BrowserTab) -> List<Text> {
  ["Beans", "Coffee", "Rice"]
    .filter(name => tab.is_checked("{name} in the cart"))
    .map(it => Text(it))
}

// Each past trip's bought items, and what was paid.
fn finished(town: Town) -> List<Text> {
  town.ann.send(Server.past_trips.mine()).map(trip => {
    "{trip.bought.map(item => item.name).join(" and ")} for {trip.paid}"
  })
}

// Ann presses Coffee's box as her signal goes, and "Finish trip" halfway through the outage.
fn finish_in_an_outage(tab: BrowserTab, outage: Duration) {
  tab.set_network(:offline)
  tab.click("Coffee in the cart")
  wait(outage / 2)
  tab.click("Finish trip")
  wait(outage / 2)
  tab.set_network(:ok)
  wait(20s)
}

test "a trip isn't finished without a check mark that was lost, but a slow one counts" {
  outage = each(40s, 20s)
  play(() => {
    town = set_up_town()
    tab = town.tab_on_trip()
    tab.click("Rice in the cart")
    finish_in_an_outage(tab, outage)
    if outage == 40s {
      expect finished(town).is_empty() and tab.has_text(css("body"), marks_have_changed)
      expect checked_on(tab) == ["Rice"]
      for step in ["Coffee in the cart", "Finish trip"] { tab.click(step) }
    }

    expect finished(town) == ["Coffee and Rice for 9.00"] and listed(town.ann) == ["1 lb Beans"]
    expect tab.address() == "/trip/past" and not tab.has_text(css("body"), marks_have_changed)
  })
}

test "nor is it finished after an uncheck was lost, but another device's check mark counts" {
  play(() => {
    town = set_up_town()
    tab = town.tab_on_trip()
    for step in ["Rice in the cart", "Coffee in the cart"] { tab.click(step) }
    finish_in_an_outage(tab, 40s)
    expect finished(town).is_empty() and tab.has_text(css("body"), marks_have_changed)
    expect checked_on(tab) == ["Coffee", "Rice"]

    tab.click("Coffee in the cart")
    signed_in("ann").open_tab("/trip").click("Beans in the cart")
    expect becomes_true(10s, () => checked_on(tab) == ["Beans", "Rice"])
    tab.click("Finish trip")
    expect finished(town) == ["Beans and Rice for 4.00"] and listed(town.ann) == ["1 lb Coffee"]
  })
}

test "a trip can be finished while its only check mark is on its way" {
  play(() => {
    town = set_up_town()
    tab = town.tab_on_trip()
    tab.set_network(:late_request(1s))
    tab.click("Coffee in the cart")
    expect tab.is_enabled("Finish trip") and town.trip()?.spent == 0
    tab.click("Finish trip")
    wait(5s)
    expect finished(town) == ["Coffee for 7.00"]
  })
}

test "a check mark for another amount isn't the one that Ann saw" {
  play(() => {
    town = set_up_town()
    tab = town.tab_on_trip()
    tab.click("Coffee in the cart")
    tab.set_network(:late_request(1s))
    tab.click("Finish trip")
    town.ann.send(Server.lists.set_in_cart(town.coffee, pound, false))
    town.ann.send(Server.lists.set_amount(town.coffee, amount(5, :lb)))
    town.ann.send(Server.lists.set_in_cart(town.coffee, amount(5, :lb), true))
    wait(5s)
    expect finished(town).is_empty() and tab.has_text(css("body"), marks_have_changed)
  })
}

// Each box is pressed on Ann's page or on another device, while her signal comes and goes.
fn shop_at_random(town: Town, tab: BrowserTab, edit rng: random.Rng) {
  boxes: List<(Text, Text, Amount)> = [
    ("Beans", town.beans, pound),
    ("Coffee", town.coffee, pound),
    ("Rice", town.rice, amount(2, :lb)),
  ]

  phone = signed_in("ann")
  for _ in 0..8 {
    (name, id, needed) = boxes[rng.below(3)]
    match rng.below(8) {
      0..=2 => tab.click("{name} in the cart")
      3 => phone.send(Server.lists.set_in_cart(id, needed, rng.chance(0.6)))
      4 => tab.set_network(:offline)
      5 => tab.set_network(
        if rng.chance(0.5) { :late_request(1s) } else { :late_reply(1s) },
        optional: true,
      )
      else => wait(1s * rng.below(25))
    }
  }
}

test "whatever the network does, a trip has as bought just what Ann saw checked" (seed: u32) {
  set_time_limit(2m)
  play(() => {
    var rng = random.new(seed)
    town = set_up_town()
    tab = town.tab_on_trip()
    shop_at_random(town, tab, edit rng)
    seen = checked_on(tab)
    may_finish = tab.is_enabled("Finish trip")
    if may_finish { tab.click("Finish trip") }
    wait(1s * rng.below(25))
    tab.set_network(:ok)
    wait(1m)
    expect may_finish != seen.is_empty()
    if not may_finish { return }
    if town.ann.send(Server.past_trips.mine()) is [trip] {
      expect trip.bought.map(item => item.name) == seen
    } else {
      saved = town.ann.send(Server.lists.mine()).filter(item => item.is_in_cart)
      expect checked_on(tab) == saved.map(item => item.staple.details.name)
      expect checked_on(tab) != seen and tab.has_text(css("body"), marks_have_changed)
    }
  })
}

test "case 8: the last 50 trips are kept, newest first, and any can be deleted" {
  play(() => {
    town = set_up_town()
    ann = town.ann
    var ids = List<Text>()
    for _ in 0..51 {
      ids.insert(0, town.start())
      ann.send(Server.lists.set_in_cart(town.coffee, pound, true))
      ann.send(Server.past_trips.finish(ids[0], check_marks(ann)))
      ann.send(Server.lists.add(town.coffee, pound))
    }

    expect ann.send(Server.past_trips.mine()).map(trip => trip.id) == ids[..50]
    tab = ann.open_tab("/trip/past")
    expect tab.count(css(".past-trip")) == 50
    tab.click(css(".past-trip:nth-child(21) summary"))
    tab.click(css(".past-trip:nth-child(21) button", text: "Delete"))
    tab.click("Delete it")
    expect ann.send(Server.past_trips.mine()).map(trip => trip.id) == ids[..20] + ids[21..50]
  })
}

test "on a phone, a past trip takes two lines for each item" {
  play(() => {
    tab = set_up_town().tab_on_trip()
    tab.resize(390, 800)
    for step in ["Rice in the cart", "Not here: Beans"] { tab.click(step) }
    type_paid(tab, "Rice", "2.40")
    tab.click("Finish trip")
    cells = css(".bought tbody tr > *")
    expect tab.texts(cells) == ["Rice (2 lb)", "Barn", "2 × 1 lb at $1.00", "$2.00", "$2.40"]

    // A line is about 20 pixels high.
    boxes = tab.bounding_boxes(cells)
    expect boxes.map(box => ((box.y - boxes[0].y) / 20.0).round()) == [0.0, 0.0, 1.0, 1.0, 1.0]
    expect boxes.all(box => box.height < 30.0)
    expect not tab.overflows_horizontally(css("html, .bought"))
  })
}
