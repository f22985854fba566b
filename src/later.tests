// Marking an item for later: on the list, in the routes and on a trip. What that does to the
// chart's badges is in comparison.tests.
import tasks
import test_tabs { BrowserTab, css }
import server/scenarios { kill, wait }
import ./comparison
import ./helpers/book { amount, pound }
import ./helpers/screens {
  banner, buy_again_button, cannot_undo, chart, places, plan_has_changed, record, rice_is_bought,
  summary, type_amount,
}
import ./helpers/shoppers { listed }
import ./helpers/town { set_up_town }
import ./helpers/users { signed_in }
import ./lists
import ./main { play }
import ./reports
import ./shopping
import ./staples

with scenarios, test_tabs

const rice_is_marked = "Rice is marked for later."
const leaves_out_one = "Leaves out 1 item for later."

// Each row of My list, with its badges and its button.
fn rows(tab: BrowserTab) -> Text { tab.texts(css(".item .name, .item .link")).join(" | ") }

// ## The list

test "a marked item keeps its place, and its mark lasts until Buy now" {
  play(() => {
    town = set_up_town()
    tab = town.ann.open_tab("/")
    tab.click("Buy later: Coffee")
    type_amount(tab, "Coffee", "2")
    expect rows(tab) == "Beans | Buy later | Coffee Later | Buy now | Rice | Buy later"
    expect listed(town.ann) == ["1 lb Beans", "2 lb Coffee, later", "2 lb Rice"]

    tab.click("Buy now: Coffee")
    expect rows(tab) == "Beans | Buy later | Coffee | Buy later | Rice | Buy later"
    expect listed(town.ann) == ["1 lb Beans", "2 lb Coffee", "2 lb Rice"]
  })
}

test "marking an item unchecks it, and then no amount of it can be checked off" {
  play(() => {
    town = set_up_town()
    town.ann.send(Server.lists.set_in_cart(town.rice, amount(2, :lb), true))
    town.ann.send(Server.lists.set_for_later(town.rice, false))
    expect listed(town.ann)[2] == "2 lb Rice, checked"

    town.ann.send(Server.lists.set_for_later(town.rice, true))
    for seen in [amount(2, :lb), pound] {
      expect town.ann.send(Server.lists.set_in_cart(town.rice, seen, true)) fails e
        and e.message == rice_is_marked
    }

    town.ann.send(Server.lists.empty_cart())
    expect listed(town.ann)[2] == "2 lb Rice, later"
  })
}

test "a check mark that arrives after its item was marked is refused" {
  play(() => {
    town = set_up_town()
    (tab, other_tab) = (town.ann.open_tab("/trip"), signed_in("ann").open_tab("/trip"))
    other_tab.set_network(:late_request(5s))
    other_tab.click("Rice in the cart")
    for step in ["Rice in the cart", "My list", "Buy later: Rice"] { tab.click(step) }
    expect banner(tab) == [
      "Not worth the trip: a second stop saves only $3.00",
      "It's $9.00 at Mart and Barn, or $12.00 at Mart alone.",
      leaves_out_one,
    ]

    other_tab.set_network(:ok)
    wait(10s)
    expect other_tab.has_text(css("body"), rice_is_marked)

    tab.click("Buy now: Rice")
    expect listed(town.ann) == ["1 lb Beans", "1 lb Coffee", "2 lb Rice"]
    expect banner(tab)[0] == "Worth the trip: a second stop saves $7.00"
  })
}

test "nobody else marks or unmarks Ann's items" {
  play(() => {
    town = set_up_town()
    town.ann.send(Server.lists.set_for_later(town.beans, true))
    town.bo.send(Server.lists.add(town.rice, pound))
    town.bo.send(Server.lists.set_for_later(town.rice, true))
    expect town.admin.send(Server.lists.set_for_later(town.beans, false)) fails e
      and e.message == "That's no longer on your list."
    expect listed(town.ann) == ["1 lb Beans, later", "1 lb Coffee", "2 lb Rice"]
  })
}

// ## The comparison

const one_stop_is_enough = "One stop is enough: a second saves nothing"
const all_is_for_later = "Everything on your list is for later."

test "the comparison goes by the unmarked items, on any device and after a restart" {
  play(() => {
    tab = set_up_town().ann.open_tab("/")
    tab.click("Buy later: Coffee")
    bars: List<Text> = ["Barn | Cheapest store | $4.00", "Deli | $9.00", "Mart | $13.00"]
    sentences: List<Text> = [one_stop_is_enough, "It's $4.00 at Barn.", leaves_out_one]
    expect chart(tab) == bars and banner(tab) == sentences
    tab.click("My trip")
    expect tab.texts(css(".by-store a")) == ["Beans", "Rice"] and banner(tab) == sentences
    tab.close()

    kill()
    scenarios.start([])
    other_tab = signed_in("ann").open_tab("/")
    expect chart(other_tab) == bars and banner(other_tab) == sentences
    type_amount(other_tab, "Coffee", "2")
    expect chart(other_tab) == bars and banner(other_tab) == sentences

    other_tab.click("Buy now: Coffee")
    expect banner(other_tab) == [
      "Worth the trip: a second stop saves $9.00",
      "It's $18.00 at Mart and Barn, or $27.00 at Mart alone.",
    ]
  })
}

test "with everything marked there's no chart and no route, and removing forgets a mark" {
  play(() => {
    town = set_up_town()
    (seen, tab) = (town.two_stops(), town.ann.open_tab("/"))
    for name in ["Rice", "Beans", "Coffee"] { tab.click("Buy later: {name}") }
    for screen in ["My trip", "My list"] {
      tab.click(screen)
      expect tab.texts(css(".verdict")) == [all_is_for_later]
      expect tab.count(css(".costs, .receipt, .start-trip, .empty, table")) == 0
    }

    for route in [seen, comparison.Route { stops: [], total: 0, standing: :cheapest }] {
      expect town.ann.send(Server.shopping.start(route)) fails e and e.message == plan_has_changed
    }

    for step in ["Remove Beans", "Add Beans"] { tab.click(step) }
    expect listed(town.ann) == ["1 lb Beans", "1 lb Coffee, later", "2 lb Rice, later"]
    expect banner(tab)[1..] == ["It's $2.00 at Barn.", "Leaves out 2 items for later."]
  })
}

test "the routes need no price for a marked item, whether or not it's retired" {
  is_retired = each(false, true)
  play(() => {
    town = set_up_town()
    town.ann.send(Server.lists.add(town.tea, pound))
    _ = town.bo.send(Server.reports.mark_gone(town.deli, town.tea, pound))
    town.admin.send(Server.staples.set_retired(town.tea, is_retired))
    tab = town.ann.open_tab("/")
    tab.click("Buy later: Tea")
    expect banner(tab)[1..]
      == ["It's $11.00 at Mart and Barn, or $18.00 at Barn alone.", leaves_out_one]

    tab.click("Buy now: Tea")
    expect banner(tab)[0] == "There aren't enough recent prices to say"
  })
}

// ## Trips

test "a marked item is still needed, whatever its amount, until Buy now places it" {
  screen = each("My list", "My trip")
  play(() => {
    town = set_up_town()
    tab = signed_in("ann").open_tab("/trip")
    tab.set_network(:late_request(2s))
    tab.click("Start this trip")
    town.ann.send(Server.lists.set_for_later(town.beans, true))
    tab.set_network(:ok)
    wait(5s)
    expect tab.has_text(css("body"), plan_has_changed)

    for step in ["Two stops: $9.00", "Start this trip"] { tab.click(step) }
    without_beans = "Mart | Coffee | $7.00 | Barn | Rice | $2.00 | Still needed | Beans | Later"
    expect places(tab) == without_beans
    tab.click("My list")
    type_amount(tab, "Beans", "2")
    tab.click("My trip")
    expect places(tab) == without_beans and tab.has_text(css(".still-needed"), "(2 lb)")
    expect summary(tab) == "0 of 3 checked | $0.00 so far | Total $9.00 | Leaves out 1 item"

    for step in [screen, "Buy now: Beans", "My trip"] { tab.click(step) }
    expect places(tab) == "Mart | Coffee | $7.00 | Barn | Beans | $4.00 | Rice | $2.00"
    expect summary(tab).ends_with("Total $13.00")
  })
}

test "marking moves no other item, and lasts through the trip's end and Buy again" {
  play(() => {
    town = set_up_town()
    tab = town.tab_on_trip()
    for step in ["Rice in the cart", "My list", "Buy later: Rice"] { tab.click(step) }
    expect tab.has_text(css("body"), rice_is_bought)

    for step in ["My trip", "Not here: Beans", "My list", "Buy later: Coffee", "My trip", "Undo"] {
      tab.click(step)
    }

    expect tab.has_text(css("body"), cannot_undo)
    expect places(tab)
      == "Mart | Beans | $5.00 | Barn | Rice | $2.00 | Still needed | Coffee | Later"
    expect summary(tab) == "1 of 3 checked | $2.00 so far | Total $7.00 | Leaves out 1 item"

    tab.click("Finish trip")
    expect record(tab)
      == "Mar 1, 2027 | $2.00 paid, $2.00 planned"
        + " | Rice (2 lb) | Barn | 2 × 1 lb at $1.00 | $2.00 | $2.00 | Not bought: Beans and Coffee"
    tab.click("My list")
    expect listed(town.ann) == ["1 lb Beans", "1 lb Coffee, later"]
    expect banner(tab)[1..] == ["It's $2.00 at Barn.", leaves_out_one]

    for step in ["Add Rice", "Buy later: Rice", "My trip", "Past trips", buy_again_button] {
      tab.click(step)
    }

    both_marked: List<Text> = ["1 lb Beans", "1 lb Coffee, later", "1 lb Rice, later"]
    expect listed(town.ann) == both_marked
    for step in ["My trip", "Start this trip"] { tab.click(step) }
    expect summary(tab).ends_with("Total $2.00 | Leaves out 2 items")
    for step in ["Cancel trip", "Cancel it"] { tab.click(step) }
    expect town.trip() is none and listed(town.ann) == both_marked
  })
}

test "if one device marks an item as another checks it off on a trip, only one of them does" {
  play(() => {
    town = set_up_town()
    (_, phone) = (town.start(), signed_in("ann"))
    simulate(only: [], () => {
      replies = tasks.map_index(2, i => if i == 0 {
        town.ann.post_call(Server.lists.set_for_later(town.rice, true))
      } else {
        phone.post_call(Server.lists.set_in_cart(town.rice, amount(2, :lb), true, town.barn))
      })

      if replies[0].contains(rice_is_bought) {
        expect listed(town.ann)[2] == "2 lb Rice, checked" and town.trip()?.total == 11.00
      } else {
        expect replies[1].contains(rice_is_marked)
        expect listed(town.ann)[2] == "2 lb Rice, later" and town.trip()?.total == 9.00
      }
    })
  })
}
