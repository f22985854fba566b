// Marking an item for later, on the list, in the comparison and on a trip.
import test_tabs { BrowserTab, css }
import server/scenarios
import ./account { signed_in }
import ./lists
import ./main { play }
import ./shopping { Town, pound, set_up_town }
import ./staples { amount }

with scenarios, test_tabs

const rice_is_marked = "Rice is marked for later."

fn listed(town: Town) -> List<Text> {
  town.ann.send(Server.lists.mine()).map(item => {
    var line = "{item.amount.label()} {item.staple.details.name}"
    if item.is_in_cart { line += ", checked" }
    if item.is_for_later { line += ", later" }
    line
  })
}

// Each row of My list, with its badges and its button.
fn rows(tab: BrowserTab) -> Text { tab.texts(css(".item .about > *")).join(" | ") }

fn type_amount(tab: BrowserTab, name: Str, typed: Str) {
  tab.type("Amount of {name}", typed)
  tab.press("enter")
}

// ## The list

test "a marked item keeps its place, and its mark lasts until Buy now" {
  play(() => {
    town = set_up_town()
    tab = town.ann.open_tab("/")
    tab.click("Buy later: Coffee")
    type_amount(tab, "Coffee", "2")
    expect rows(tab) == "Beans | Buy later | Coffee Later | Buy now | Rice | Buy later"
    expect listed(town) == ["1 lb Beans", "2 lb Coffee, later", "2 lb Rice"]

    tab.click("Buy now: Coffee")
    expect rows(tab) == "Beans | Buy later | Coffee | Buy later | Rice | Buy later"
    expect listed(town) == ["1 lb Beans", "2 lb Coffee", "2 lb Rice"]
  })
}

test "marking an item unchecks it, and then no amount of it can be checked off" {
  play(() => {
    town = set_up_town()
    town.ann.send(Server.lists.set_in_cart(town.rice, amount(2, :lb), true))
    town.ann.send(Server.lists.set_for_later(town.rice, false))
    expect listed(town)[2] == "2 lb Rice, checked"

    town.ann.send(Server.lists.set_for_later(town.rice, true))
    for seen in [amount(2, :lb), pound] {
      expect town.ann.send(Server.lists.set_in_cart(town.rice, seen, true)) fails e
        and e.message == rice_is_marked
    }

    town.ann.send(Server.lists.empty_cart())
    expect listed(town)[2] == "2 lb Rice, later"
  })
}

test "nobody else marks or unmarks Ann's items" {
  play(() => {
    town = set_up_town()
    town.ann.send(Server.lists.set_for_later(town.beans, true))
    town.bo.send(Server.lists.add(town.rice, pound))
    town.bo.send(Server.lists.set_for_later(town.rice, true))
    expect town.admin.send(Server.lists.set_for_later(town.beans, false)) fails e
      and e.message == "That's no longer on your list."
    expect listed(town) == ["1 lb Beans, later", "1 lb Coffee", "2 lb Rice"]
  })
}
