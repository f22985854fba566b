// Removing an item from a list, and undoing that.
import test_tabs { BrowserTab, css }
import server/scenarios { becomes_true, wait }
import ./helpers/book { add_staple, amount, pound, report }
import ./helpers/screens { banner, places, summary, type_amount }
import ./helpers/shoppers { listed }
import ./helpers/town { set_up_town }
import ./helpers/users { joined, signed_in }
import ./lists
import ./main { play }

with scenarios, test_tabs

fn remove_and_undo(tab: BrowserTab, name: Str) {
  tab.click("Remove {name}")
  expect becomes_true(1m, () => tab.is_visible("Undo"))
  tab.click("Undo")
  wait(10s)
}

test "undoing a removal leaves every part of any list as it was" {
  (removed, is_in_cart) = (each(0..2), each(false, true))
  play(() => {
    (admin, ann) = (signed_in("admin"), joined("ann"))
    for at, needed in [amount(1.5, :dozen), amount(750, :g)] {
      id = add_staple(admin, "Staple {at}", needed.unit)
      ann.send(Server.lists.add(id, needed))
      ann.send(Server.lists.set_in_cart(id, needed, is_in_cart == (at == removed)))
    }

    (before, tab) = (ann.send(Server.lists.mine()), ann.open_tab("/"))
    tab.click("Remove Staple {removed}")
    tab.click("Undo")
    expect ann.send(Server.lists.mine()) == before
  })
}

test "undoing a removal brings an item back marked, unless it has been added again" {
  play(() => {
    town = set_up_town()
    tab = town.ann.open_tab("/")
    for step in ["Buy later: Rice", "Remove Rice", "Undo"] { tab.click(step) }
    expect listed(town.ann)[2] == "2 lb Rice, later"

    for step in ["Remove Rice", "Add Rice", "Undo"] { tab.click(step) }
    expect listed(town.ann)[2] == "1 lb Rice"
  })
}

test "Undo doesn't check off an item that has been added again" {
  play(() => {
    town = set_up_town()
    town.ann.send(Server.lists.set_in_cart(town.beans, pound, true))
    tab = town.ann.open_tab("/")
    for step in ["Remove Beans", "Add Beans", "Undo"] { tab.click(step) }
    expect listed(town.ann)[0] == "1 lb Beans"
  })
}

test "during a trip, Undo places the item afresh, and moves no other" {
  play(() => {
    town = set_up_town()
    tab = town.tab_on_trip()
    _ = report(town.bo, town.mart, town.beans, pound, 1.00)
    _ = report(town.bo, town.mart, town.rice, pound, 0.50)
    tab.reload()
    expect places(tab) == "Mart | Coffee | $7.00 | Barn | Beans | $2.00 | Rice | $2.00"

    for step in ["My list", "Remove Beans", "Undo", "My trip"] { tab.click(step) }
    expect places(tab) == "Mart | Beans | $1.00 | Coffee | $7.00 | Barn | Rice | $2.00"
    expect summary(tab).ends_with("Total $10.00")
  })
}

test "Undo brings back an amount that was typed just before the removal" {
  is_slow = each(false, true)
  play(() => {
    town = set_up_town()
    tab = town.ann.open_tab("/")
    tab.type("Amount of Rice", "5")
    if is_slow {
      tab.set_network(:late_reply(1.5s))
      tab.press("enter")
    }

    remove_and_undo(tab, "Rice")
    expect listed(town.ann)[2] == "5 lb Rice"
    expect banner(tab)[1] == "It's $14.00 at Barn and Mart, or $21.00 at Barn alone."
  })
}

test "Undo brings back a mark that was still on its way" {
  play(() => {
    town = set_up_town()
    tab = town.ann.open_tab("/")
    tab.set_network(:late_request(1s))
    tab.click("Buy later: Rice")
    remove_and_undo(tab, "Rice")
    expect listed(town.ann)[2] == "2 lb Rice, later"
    expect banner(tab)[1] == "It's $9.00 at Mart and Barn, or $12.00 at Mart alone."
  })
}

test "Undo doesn't bring back a change that was refused" {
  play(() => {
    town = set_up_town()
    _ = town.start()
    town.ann.send(Server.lists.set_in_cart(town.rice, amount(2, :lb), true))
    tab = town.ann.open_tab("/")
    tab.set_network(:late_reply(1.5s))
    tab.type("Amount of Rice", "5")
    tab.press("tab")
    wait(500ms)  // By now it has been refused, but the page hasn't heard.
    town.ann.send(Server.lists.set_in_cart(town.rice, amount(2, :lb), false))
    remove_and_undo(tab, "Rice")
    expect listed(town.ann)[2] == "2 lb Rice"
  })
}

type Start = plain | checked | marked
type Entry = nothing | typed | entered | unit | refused
type Signal = good | late_request | late_reply | lost_request | lost_reply | outage

fn enter(tab: BrowserTab, entry: Entry) {
  match entry {
    :nothing => {}
    :typed => tab.type("Amount of Rice", "5")
    :entered => type_amount(tab, "Rice", "3")
    :unit => tab.type("Unit of Rice", "kg")
    :refused => type_amount(tab, "Rice", "0")
  }
}

fn set_signal(tab: BrowserTab, signal: Signal) {
  match signal {
    :good => {}
    :late_request => tab.set_network(:late_request(1.5s))
    :late_reply => tab.set_network(:late_reply(1.5s))
    :lost_request => tab.set_network(:lost_request(2))
    :lost_reply => tab.set_network(:lost_reply(2))
    :outage => tab.set_network(:offline)
  }
}

// Bo has the same Rice and does the same to it, on a good network, but never removes it.
test "after any changes, on any network, a removal and its Undo leave no trace" (
  start: Start,
  entries: [Entry; 2],
  presses_later: Bool,
  signal: Signal,
) {
  set_time_limit(2m)
  play(() => {
    town = set_up_town()
    town.bo.send(Server.lists.add(town.rice, amount(2, :lb)))
    tabs = [copy town.bo, copy town.ann].map(shopper => {
      shopper.send(Server.lists.set_in_cart(town.rice, amount(2, :lb), start is :checked))
      shopper.send(Server.lists.set_for_later(town.rice, start is :marked))
      shopper.open_tab("/")
    })

    set_signal(tabs[1], signal)
    for tab in tabs {
      enter(tab, entries[0])
      if presses_later { tab.click(css(".items li:last-child .link")) }
      enter(tab, entries[1])
    }

    tabs[0].press("tab")
    tabs[1].click("Remove Rice")
    wait(3s)
    tabs[1].set_network(:ok)
    expect becomes_true(1m, () => tabs[1].is_visible("Undo"))
    tabs[1].click("Undo")
    wait(10s)
    expect town.ann.send(Server.lists.mine())[2..] == town.bo.send(Server.lists.mine())
  })
}
