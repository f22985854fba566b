// Marking an item for later, on the list, in the comparison and on a trip.
import test_tabs { BrowserTab, css }
import server/scenarios { kill, wait }
import ./account { signed_in }
import ./comparison { chart, verdict }
import ./lists
import ./main { play }
import ./shopping { Town, pound, set_up_town }
import ./staples { amount }
import ./reports

with scenarios, test_tabs

const rice_is_marked = "Rice is marked for later."

fn listed(town: Town) -> List<Text> {
  town.ann.send(Server.lists.mine()).map(item => {
    var line = "{item.amount.label()} {item.staple.details.name}"
    if item.is_in_cart { line += ", checked" }
    if item.is_for_later { line += ", later" }
    line
  })
}

// Each row of My list, with its badges and its button.
fn rows(tab: BrowserTab) -> Text { tab.texts(css(".item .about > *")).join(" | ") }

fn type_amount(tab: BrowserTab, name: Str, typed: Str) {
  tab.type("Amount of {name}", typed)
  tab.press("enter")
}

// ## The list

test "a marked item keeps its place, and its mark lasts until Buy now" {
  play(() => {
    town = set_up_town()
    tab = town.ann.open_tab("/")
    tab.click("Buy later: Coffee")
    type_amount(tab, "Coffee", "2")
    expect rows(tab) == "Beans | Buy later | Coffee Later | Buy now | Rice | Buy later"
    expect listed(town) == ["1 lb Beans", "2 lb Coffee, later", "2 lb Rice"]

    tab.click("Buy now: Coffee")
    expect rows(tab) == "Beans | Buy later | Coffee | Buy later | Rice | Buy later"
    expect listed(town) == ["1 lb Beans", "2 lb Coffee", "2 lb Rice"]
  })
}

test "marking an item unchecks it, and then no amount of it can be checked off" {
  play(() => {
    town = set_up_town()
    town.ann.send(Server.lists.set_in_cart(town.rice, amount(2, :lb), true))
    town.ann.send(Server.lists.set_for_later(town.rice, false))
    expect listed(town)[2] == "2 lb Rice, checked"

    town.ann.send(Server.lists.set_for_later(town.rice, true))
    for seen in [amount(2, :lb), pound] {
      expect town.ann.send(Server.lists.set_in_cart(town.rice, seen, true)) fails e
        and e.message == rice_is_marked
    }

    town.ann.send(Server.lists.empty_cart())
    expect listed(town)[2] == "2 lb Rice, later"
  })
}

test "nobody else marks or unmarks Ann's items" {
  play(() => {
    town = set_up_town()
    town.ann.send(Server.lists.set_for_later(town.beans, true))
    town.bo.send(Server.lists.add(town.rice, pound))
    town.bo.send(Server.lists.set_for_later(town.rice, true))
    expect town.admin.send(Server.lists.set_for_later(town.beans, false)) fails e
      and e.message == "That's no longer on your list."
    expect listed(town) == ["1 lb Beans, later", "1 lb Coffee", "2 lb Rice"]
  })
}

// ## The comparison

const one_stop_is_enough = "One stop is enough: a second saves nothing"
const leaves_out_one = "Leaves out 1 item for later."
const all_is_for_later = "Everything on your list is for later."

test "case 1: the comparison goes by the other items, on any device and after a restart" {
  play(() => {
    tab = set_up_town().ann.open_tab("/")
    tab.click("Buy later: Coffee")
    bars: List<Text> = ["Barn | Cheapest store | $4.00", "Deli | $9.00", "Mart | $13.00"]
    banner: List<Text> = [one_stop_is_enough, "It's $4.00 at Barn.", leaves_out_one]
    expect chart(tab) == bars and verdict(tab) == banner
    tab.click("My trip")
    expect tab.texts(css(".by-store a")) == ["Beans", "Rice"] and verdict(tab) == banner
    tab.close()

    kill()
    scenarios.start([])
    other_tab = signed_in("ann").open_tab("/")
    expect chart(other_tab) == bars and verdict(other_tab) == banner
    type_amount(other_tab, "Coffee", "2")
    expect chart(other_tab) == bars and verdict(other_tab) == banner

    other_tab.click("Buy now: Coffee")
    expect verdict(other_tab) == [
      "Worth the trip: a second stop saves $9.00",
      "It's $18.00 at Mart and Barn, or $27.00 at Mart alone.",
    ]
  })
}

test "case 2: a check mark that arrives after its item was marked is refused" {
  play(() => {
    town = set_up_town()
    (tab, other_tab) = (town.ann.open_tab("/trip"), signed_in("ann").open_tab("/trip"))
    other_tab.set_network(:late_request(5s))
    other_tab.click("Rice in the cart")
    for step in ["Rice in the cart", "My list", "Buy later: Rice"] { tab.click(step) }
    expect verdict(tab) == [
      "Not worth the trip: a second stop saves only $3.00",
      "It's $9.00 at Mart and Barn, or $12.00 at Mart alone.",
      leaves_out_one,
    ]

    other_tab.set_network(:ok)
    wait(10s)
    expect other_tab.has_text(css("body"), rice_is_marked)

    tab.click("Buy now: Rice")
    expect listed(town) == ["1 lb Beans", "1 lb Coffee", "2 lb Rice"]
    expect verdict(tab)[0] == "Worth the trip: a second stop saves $7.00"
  })
}

test "case 3: with everything marked there's no chart and no route, and removing forgets a mark" {
  play(() => {
    town = set_up_town()
    (seen, tab) = (town.two_stops(), town.ann.open_tab("/"))
    for name in ["Rice", "Beans", "Coffee"] { tab.click("Buy later: {name}") }
    for screen in ["My trip", "My list"] {
      tab.click(screen)
      expect tab.texts(css(".verdict")) == [all_is_for_later]
      expect tab.count(css(".costs, .receipt, .start-trip, .empty, table")) == 0
    }

    for route in [seen, comparison.Route { stops: [], total: 0 }] {
      expect town.ann.send(Server.shopping.start(route)) fails e
        and e.message == shopping.plan_has_changed
    }

    for step in ["Remove Beans", "Add Beans"] { tab.click(step) }
    expect listed(town) == ["1 lb Beans", "1 lb Coffee, later", "2 lb Rice, later"]
    expect verdict(tab)[1..] == ["It's $2.00 at Barn.", "Leaves out 2 items for later."]
  })
}

test "a marked item needs no price, whether or not it's retired" {
  is_retired = each(false, true)
  play(() => {
    town = set_up_town()
    town.ann.send(Server.lists.add(town.tea, pound))
    _ = town.bo.send(Server.reports.mark_gone(town.deli, town.tea, pound))
    town.admin.send(Server.staples.set_retired(town.tea, is_retired))
    tab = town.ann.open_tab("/")
    tab.click("Buy later: Tea")
    expect verdict(tab)[1..]
      == ["It's $11.00 at Mart and Barn, or $18.00 at Barn alone.", leaves_out_one]

    tab.click("Buy now: Tea")
    expect verdict(tab)[0] == "There aren't enough recent prices to say"
  })
}
