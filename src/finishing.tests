// "Finish trip", which goes by the check marks that the page shows.
import random
import tasks
import test_tabs { BrowserTab, css }
import server/scenarios { becomes_true, wait }
import ../share/amounts { Amount }
import ./helpers/book { amount, pound }
import ./helpers/shoppers { check_marks, listed }
import ./helpers/town { Town, set_up_town }
import ./helpers/users { signed_in }
import ./lists
import ./main { play }
import ./past_trips

with scenarios, test_tabs

test "a trip that's finished on two devices at once is recorded once" {
  play(() => {
    town = set_up_town()
    (trip_id, devices) = (town.start(), [copy town.ann, signed_in("ann")])
    expect town.ann.send(Server.past_trips.finish(trip_id, Map())) fails e
      and e.message == "Check off something that you've bought first."

    town.ann.send(Server.lists.set_in_cart(town.coffee, pound, true))
    seen = check_marks(town.ann)
    simulate(only: [], () => {
      replies =
        tasks.map_index(2, i => devices[i].post_call(Server.past_trips.finish(trip_id, seen)))
      expect replies.count(reply => reply.status() == 200) == 1
      expect replies.count(reply => reply.contains("That trip has already ended.")) == 1
    })

    expect town.ann.send(Server.past_trips.mine()).map(trip => trip.paid) == [7.00]
    expect town.trip() is none and listed(town.ann) == ["1 lb Beans", "2 lb Rice"]
  })
}

const check_marks_have_changed = "Your check marks have changed. Look them over and finish again."

fn checked_on(tab: BrowserTab) -> List<Text> {
  ["Beans", "Coffee", "Rice"]
    .filter(name => tab.is_checked("{name} in the cart"))
    .map(it => Text(it))
}

// Each past trip's bought items, and what was paid.
fn finished(town: Town) -> List<Text> {
  town.ann.send(Server.past_trips.mine()).map(trip => {
    "{trip.bought.map(item => item.name).join(" and ")} for {trip.paid}"
  })
}

// Ann presses Coffee's box as her signal goes, and "Finish trip" halfway through the outage.
fn finish_in_an_outage(tab: BrowserTab, outage: Duration) {
  tab.set_network(:offline)
  tab.click("Coffee in the cart")
  wait(outage / 2)
  tab.click("Finish trip")
  wait(outage / 2)
  tab.set_network(:ok)
  wait(20s)
}

test "a trip isn't finished without a check mark that was lost, but a slow one counts" {
  outage = each(40s, 20s)
  play(() => {
    town = set_up_town()
    tab = town.tab_on_trip()
    tab.click("Rice in the cart")
    finish_in_an_outage(tab, outage)
    if outage == 40s {
      expect finished(town).is_empty() and tab.has_text(css("body"), check_marks_have_changed)
      expect checked_on(tab) == ["Rice"]
      for step in ["Coffee in the cart", "Finish trip"] { tab.click(step) }
    }

    expect finished(town) == ["Coffee and Rice for 9.00"] and listed(town.ann) == ["1 lb Beans"]
    expect tab.address() == "/trip/past" and not tab.has_text(css("body"), check_marks_have_changed)
  })
}

test "a trip isn't finished after an uncheck was lost, but another device's check mark counts" {
  play(() => {
    town = set_up_town()
    tab = town.tab_on_trip()
    for step in ["Rice in the cart", "Coffee in the cart"] { tab.click(step) }
    finish_in_an_outage(tab, 40s)
    expect finished(town).is_empty() and tab.has_text(css("body"), check_marks_have_changed)
    expect checked_on(tab) == ["Coffee", "Rice"]

    tab.click("Coffee in the cart")
    signed_in("ann").open_tab("/trip").click("Beans in the cart")
    expect becomes_true(10s, () => checked_on(tab) == ["Beans", "Rice"])
    tab.click("Finish trip")
    expect finished(town) == ["Beans and Rice for 4.00"] and listed(town.ann) == ["1 lb Coffee"]
  })
}

test "a trip can be finished while its only check mark is on its way" {
  play(() => {
    town = set_up_town()
    tab = town.tab_on_trip()
    tab.set_network(:late_request(1s))
    tab.click("Coffee in the cart")
    expect tab.is_enabled("Finish trip") and town.trip()?.spent == 0
    tab.click("Finish trip")
    wait(5s)
    expect finished(town) == ["Coffee for 7.00"]
  })
}

test "a check mark for another amount isn't the one that Ann saw" {
  play(() => {
    town = set_up_town()
    tab = town.tab_on_trip()
    tab.click("Coffee in the cart")
    tab.set_network(:late_request(1s))
    tab.click("Finish trip")
    town.ann.send(Server.lists.set_in_cart(town.coffee, pound, false))
    town.ann.send(Server.lists.set_amount(town.coffee, amount(5, :lb)))
    town.ann.send(Server.lists.set_in_cart(town.coffee, amount(5, :lb), true))
    wait(5s)
    expect finished(town).is_empty() and tab.has_text(css("body"), check_marks_have_changed)
  })
}

// Each box is pressed on Ann's page or on another device, while her signal comes and goes.
fn shop_at_random(town: Town, tab: BrowserTab, edit rng: random.Rng) {
  boxes: List<(Text, Text, Amount)> = [
    ("Beans", town.beans, pound),
    ("Coffee", town.coffee, pound),
    ("Rice", town.rice, amount(2, :lb)),
  ]

  phone = signed_in("ann")
  for _ in 0..8 {
    (name, id, needed) = boxes[rng.below(3)]
    match rng.below(8) {
      0..=2 => tab.click("{name} in the cart")
      3 => phone.send(Server.lists.set_in_cart(id, needed, rng.chance(0.6)))
      4 => tab.set_network(:offline)
      5 => tab.set_network(
        if rng.chance(0.5) { :late_request(1s) } else { :late_reply(1s) },
        optional: true,
      )
      else => wait(1s * rng.below(25))
    }
  }
}

test "whatever the network does, a trip has as bought just what Ann saw checked" (seed: u32) {
  set_time_limit(2m)
  play(() => {
    var rng = random.new(seed)
    town = set_up_town()
    tab = town.tab_on_trip()
    shop_at_random(town, tab, edit rng)
    seen = checked_on(tab)
    may_finish = tab.is_enabled("Finish trip")
    if may_finish { tab.click("Finish trip") }
    wait(1s * rng.below(25))
    tab.set_network(:ok)
    wait(1m)
    expect may_finish != seen.is_empty()
    if not may_finish { return }
    if town.ann.send(Server.past_trips.mine()) is [trip] {
      expect trip.bought.map(item => item.name) == seen
    } else {
      saved = town.ann.send(Server.lists.mine()).filter(item => item.is_in_cart)
      expect checked_on(tab) == saved.map(item => item.staple.details.name)
      expect checked_on(tab) != seen and tab.has_text(css("body"), check_marks_have_changed)
    }
  })
}
