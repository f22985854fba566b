import calls { Edit }
import tasks
import test_tabs { BrowserTab, css }
import server/scenarios { becomes_true, kill, wait }
import ./helpers/book { add_staple, amount, pound, report }
import ./helpers/screens {
  cannot_undo, places, plan_has_changed, record, rice_is_bought, summary, type_paid,
}
import ./helpers/shoppers { listed }
import ./helpers/town { set_up_town }
import ./helpers/users { signed_in }
import ./lists
import ./main { play }
import ./past_trips
import ./reports
import ./staples
import ./stores

with scenarios, test_tabs

// ## Starting

const already_on_a_trip = "You're already on a trip."

test "only the plan that Ann sees can be started, and only once" {
  play(() => {
    town = set_up_town()
    (tab, other_tab) = (town.ann.open_tab("/trip"), signed_in("ann").open_tab("/trip?stops=one"))
    tab.click("Rice in the cart")
    tab.set_network(:late_request(2s))
    tab.click("Start this trip")
    _ = report(town.bo, town.mart, town.coffee, pound, 7.50)
    tab.set_network(:ok)
    wait(5s)
    expect tab.has_text(css("body"), plan_has_changed) and tab.is_visible("Two stops: $11.50")

    _ = report(town.bo, town.barn, town.rice, pound, 1.00)
    _ = report(town.bo, town.deli, town.beans, pound, 2.50)
    other_tab.set_network(:late_request(3s))
    other_tab.click("Start this trip")
    tab.click("Start this trip")
    expect summary(tab) == "1 of 3 checked | $2.00 so far | Total $11.50"
    expect tab.is_checked("Rice in the cart") and not tab.is_visible("Uncheck all")

    other_tab.set_network(:ok)
    wait(5s)
    expect other_tab.has_text(css("body"), already_on_a_trip)
    expect places(other_tab) == "Mart | Coffee | $7.50 | Barn | Beans | $2.00 | Rice | $2.00"
  })
}

test "the one stop can be started too" {
  play(() => {
    tab = set_up_town().ann.open_tab("/trip")
    tab.click("One stop: $18.00")
    tab.click("Start this trip")
    expect places(tab) == "Barn | Beans | $2.00 | Coffee | $14.00 | Rice | $2.00"
    expect summary(tab) == "0 of 3 checked | $0.00 so far | Total $18.00"
    expect tab.count(css(".verdict, table, [role=tab]")) == 0
  })
}

type PlanChange = store | added_item | removed_item | amount | pack | price | empty_list

test "a start is refused if any part of the plan has changed, even at the same total" {
  change = each(PlanChange.all)
  play(() => {
    town = set_up_town()
    (ann, seen) = (town.ann, town.two_stops())
    match change {
      :store => _ = report(town.bo, town.deli, town.coffee, pound, 7.00)
      :added_item => ann.send(Server.lists.add(town.oats, pound))
      :removed_item => _ = ann.send(Server.lists.remove(town.beans))
      :amount => ann.send(Server.lists.set_amount(town.rice, amount(1.5, :lb)))
      :pack => {
        _ = town.bo.send(Server.reports.mark_gone(town.barn, town.beans, pound))
        _ = report(town.bo, town.barn, town.beans, amount(2, :lb), 2.00)
      }
      :price => {
        _ = report(town.bo, town.barn, town.rice, pound, 0.75)
        _ = report(town.bo, town.barn, town.beans, pound, 2.50)
      }
      :empty_list => for id in [town.rice, town.beans, town.coffee] {
        _ = ann.send(Server.lists.remove(id))
      }
    }

    expect ann.send(Server.shopping.start(seen)) fails e and e.message == plan_has_changed
    expect town.trip() is none
  })
}

test "a new name, a check mark or another unit for the same pack doesn't stop a start" {
  play(() => {
    town = set_up_town()
    seen = town.two_stops()
    beans = staples.Details { name: "Beans", aisle: :pantry, usual: pound }
    renamed = staples.Details { ..beans, name: "White beans" }
    _ = town.admin.send(Server.staples.update(town.beans, Edit.of(beans, renamed)))
    _ = report(town.bo, town.barn, town.rice, amount(16, :oz), 1.00)
    town.ann.send(Server.lists.set_in_cart(town.coffee, pound, true))
    _ = town.ann.send(Server.shopping.start(seen))
    expect town.trip()?.total == 11.00 and town.trip()?.spent == 7.00
  })
}

test "of two devices that start at once, only one does" {
  play(() => {
    town = set_up_town()
    (devices, seen) = ([copy town.ann, signed_in("ann")], town.two_stops())
    simulate(only: [], () => {
      replies = tasks.map_index(2, i => devices[i].post_call(Server.shopping.start(seen)))
      expect replies.count(reply => reply.status() == 200) == 1
      expect replies.count(reply => reply.contains(already_on_a_trip)) == 1
    })
  })
}

// ## Prices that change during a trip

test "reports, a retirement, a restart and a month move nothing" {
  play(() => {
    town = set_up_town()
    tab = town.tab_on_trip()
    _ = report(town.bo, town.deli, town.coffee, pound, 1.00)
    _ = report(town.bo, town.barn, town.rice, pound, 1.50)
    _ = town.bo.send(Server.reports.mark_gone(town.barn, town.beans, pound))
    town.admin.send(Server.stores.set_retired(town.mart, true))
    expected = "Mart | Coffee | No recent price | $7.00"
      + " | Barn | Beans | No recent price | $2.00 | Rice | Now $1.50 | $2.00"
    expect becomes_true(10s, () => places(tab) == expected)
    expect tab.texts(css(".what small, .total strong"))
      == ["1 × 1 lb at $7.00", "$7.00", "1 × 1 lb at $2.00", "2 × 1 lb at $1.00", "$4.00"]
    tab.close()

    kill()
    scenarios.start([])
    other_tab = signed_in("ann").open_tab("/")
    expect other_tab.is_visible("It's $7.00 at Deli and Barn, or $10.00 at Deli alone.")
    other_tab.click("Back to my trip")
    expect places(other_tab) == expected and summary(other_tab).ends_with("Total $11.00")
    other_tab.close()

    wait(24h * 31)
    later_tab = signed_in("ann").open_tab("/trip")
    expect places(later_tab) == expected.replace("Now $1.50", "No recent price")
    expect summary(later_tab).ends_with("Total $11.00")
    later_tab.click("My list")
    expect later_tab.is_visible("There aren't enough recent prices to say")
    expect later_tab.count(css(".chart .badge")) == 0
  })
}

test "each size of pack has its own news, until its item is checked" {
  play(() => {
    town = set_up_town()
    _ = report(town.bo, town.barn, town.rice, amount(2, :lb), 1.50)
    town.ann.send(Server.lists.set_amount(town.rice, amount(3, :lb)))
    _ = town.start()
    _ = report(town.bo, town.barn, town.rice, amount(16, :oz), 0.90)
    tab = town.ann.open_tab("/trip")
    expect tab.texts(css(".pick:nth-child(2) .what > *"))
      == ["Rice (3 lb)", "1 × 2 lb at $1.50", "1 × 1 lb at $1.00", "Now $0.90"]
    tab.click("Rice in the cart")
    expect not tab.is_visible("Now $0.90")
  })
}

// ## "Not here", "Done here" and their Undo

test "Not here moves an item on, and only Undo moves it back" {
  play(() => {
    town = set_up_town()
    (tab, reported) = (town.tab_on_trip(), town.bo.send(Server.reports.history(town.beans)))
    tab.click("Not here: Beans")
    expect places(tab) == "Mart | Beans | $5.00 | Coffee | $7.00 | Barn | Rice | $2.00"
    expect summary(tab).ends_with("Total $14.00") and tab.is_visible("Beans moved to Mart.")

    tab.click("Not here: Beans")
    expect places(tab) == "Mart | Coffee | $7.00 | Barn | Rice | $2.00 | Still needed | Beans"
    expect summary(tab).ends_with("Total $9.00 | Leaves out 1 item")
    expect town.bo.send(Server.reports.history(town.beans)) == reported

    _ = report(town.bo, town.mart, town.beans, pound, 6.00)
    tab.click("Undo")
    expect places(tab) == "Mart | Beans | Now $6.00 | $5.00 | Coffee | $7.00 | Barn | Rice | $2.00"
  })
}

test "nothing unchecked stays at a closed stop, or goes there" {
  play(() => {
    town = set_up_town()
    tab = town.tab_on_trip()
    tab.click("Rice in the cart")
    expect not tab.is_visible("Not here: Rice")
    tab.click("Done here: Barn")
    expect places(tab) == "Mart | Beans | $5.00 | Coffee | $7.00 | Barn | Rice | $2.00"
    expect tab.is_visible("You're done at Barn.") and not tab.is_visible("Done here: Barn")

    for step in ["My list", "Add Oats", "Add Tea", "Back to my trip"] { tab.click(step) }
    expect places(tab)
      == "Mart | Beans | $5.00 | Coffee | $7.00 | Oats | $3.00"
        + " | Barn | Rice | $2.00 | Still needed | Tea"
    expect summary(tab) == "1 of 5 checked | $2.00 so far | Total $17.00 | Leaves out 1 item"
    expect not tab.is_visible("Undo “Done here”")
    tab.click("Undo")
    expect tab.has_text(css("body"), cannot_undo)

    tab.click("Not here: Coffee")
    expect summary(tab).ends_with("Total $10.00 | Leaves out 2 items")
    tab.click("Rice in the cart")
    expect places(tab)
      == "Mart | Beans | $5.00 | Oats | $3.00 | Rice | $8.00"
        + " | Barn | Still needed | Coffee | Tea"
    expect summary(tab) == "0 of 5 checked | $0.00 so far | Total $16.00 | Leaves out 2 items"
  })
}

test "Undo restores the trip exactly, even after a reload" {
  (press, subject) = each(("Not here", "Beans"), ("Done here", "Barn"))
  play(() => {
    town = set_up_town()
    tab = town.tab_on_trip()
    before = town.trip()
    tab.click("{press}: {subject}")
    tab.reload()
    tab.click("Undo “{press}”")
    expect town.trip() == before

    // Barn is open again, and may be tried for Beans.
    town.ann.send(Server.lists.set_amount(town.beans, amount(2, :lb)))
    expect town.trip()?.total == 13.00
  })
}

test "a new least saving leaves Undo possible" {
  play(() => {
    town = set_up_town()
    undo_id = town.ann.send(Server.shopping.done_here(town.start(), town.barn))
    _ = town.ann.send(Server.lists.set_least_saving(Edit.of(5.00, 10.00)))
    town.ann.send(Server.shopping.undo(undo_id))
    expect town.trip()?.total == 11.00
  })
}

test "a request that changes nothing leaves Undo possible" {
  play(() => {
    town = set_up_town()
    undo_id = town.ann.send(Server.shopping.done_here(town.start(), town.barn))
    _ = town.ann.send(Server.lists.remove(town.oats))
    town.ann.send(Server.shopping.undo(undo_id))
    expect town.trip()?.total == 11.00
  })
}

test "marking or unmarking stops Undo, unless the item was that way already" {
  (was_marked, is_marked) = (each(false, true), each(false, true))
  play(() => {
    town = set_up_town()
    (ann, trip_id) = (town.ann, town.start())

    // Neither stop has Tea, so it's still needed either way.
    ann.send(Server.lists.add(town.tea, pound))
    ann.send(Server.lists.set_for_later(town.tea, was_marked))
    undo_id = ann.send(Server.shopping.done_here(trip_id, town.barn))
    ann.send(Server.lists.set_for_later(town.tea, is_marked))
    expect ann.post_call(Server.shopping.undo(undo_id)).contains(cannot_undo)
      == (was_marked != is_marked)
    expect town.trip()?.stops[1].is_closed == (was_marked != is_marked)
  })
}

// ## Checked items, and what was paid

// What's in an `.in-cart` is struck through.
test "an item's cost is part of its checkbox on the plan, but not on the trip" {
  play(() => {
    (tab, cost) = (set_up_town().ann.open_tab("/trip"), css(".cost", text: "$7.00"))
    tab.click(cost)
    expect tab.is_checked("Coffee in the cart")
    expect tab.texts(css(".in-cart b, .in-cart .cost")) == ["Coffee", "$7.00"]

    tab.click("Start this trip")
    expect summary(tab).starts_with("1 of 3 checked")
    expect tab.texts(css(".in-cart b, .in-cart .cost")) == ["Coffee"]
    tab.click(cost)
    expect tab.is_checked("Coffee in the cart") and summary(tab).starts_with("1 of 3 checked")
  })
}

test "a trip has no Uncheck all, even for a page that still shows it" {
  play(() => {
    town = set_up_town()
    town.ann.send(Server.lists.set_in_cart(town.beans, pound, true))
    _ = town.start()
    expect town.ann.send(Server.lists.empty_cart()) fails e
      and e.message == "On a trip, uncheck items one at a time."
    expect town.trip()?.spent == 2.00
  })
}

test "a checked item stays as it is, and counts for what was paid" {
  play(() => {
    town = set_up_town()
    tab = town.tab_on_trip()
    tab.click("Rice in the cart")
    type_paid(tab, "Rice", "2.40")
    expect summary(tab) == "1 of 3 checked | $2.40 so far | Total $11.40"
    expect tab.texts(css(".total strong")) == ["$7.00", "$4.40"]

    tab.click("My list")
    tab.click("Remove Rice")
    expect tab.has_text(css("body"), rice_is_bought)
    tab.reload()
    tab.type("Amount of Rice", "3")
    tab.press("enter")
    expect tab.has_text(css("body"), rice_is_bought)
    expect tab.value("Amount of Rice") == "2"

    _ = report(town.bo, town.mart, town.rice, amount(3, :lb), 2.50)
    for step in ["My trip", "Rice in the cart"] { tab.click(step) }
    expect places(tab) == "Mart | Coffee | $7.00 | Barn | Beans | $2.00 | Rice | $2.00"

    town.ann.send(Server.lists.set_amount(town.rice, amount(3, :lb)))
    tab.reload()
    expect places(tab) == "Mart | Coffee | $7.00 | Rice | $2.50 | Barn | Beans | $2.00"
    expect tab.is_visible("1 × 3 lb at $2.50") and summary(tab).ends_with("Total $11.50")

    for step in ["My list", "Remove Beans", "My trip"] { tab.click(step) }
    expect summary(tab) == "0 of 2 checked | $0.00 so far | Total $9.50"
  })
}

test "what was paid can be anything from nothing to $9,999.99, or be left blank again" {
  (typed, total) = each(("0", "$9.00"), ("9,999.99", "$10,008.99"), ("", "$11.00"))
  play(() => {
    tab = set_up_town().tab_on_trip()
    tab.click("Rice in the cart")
    type_paid(tab, "Rice", "2.40")
    type_paid(tab, "Rice", typed)
    expect summary(tab).ends_with("Total {total}")
  })
}

// ## Presses that arrive late

test "a press that arrives after its item has moved does nothing at the next store" {
  button = each("Beans in the cart", "Not here: Beans")
  play(() => {
    town = set_up_town()
    (trip_id, tab) = (town.start(), town.ann.open_tab("/trip"))
    tab.set_network(:late_request(3s))
    tab.click(button)
    _ = town.ann.send(Server.shopping.not_here(trip_id, town.barn, town.beans))
    moved = town.trip()
    tab.set_network(:ok)
    wait(10s)
    expect tab.has_text(css("body"), "Beans is no longer at that stop") and town.trip() == moved
  })
}

test "a press on a trip that has ended doesn't touch the next one" {
  play(() => {
    town = set_up_town()
    (ann, ended) = (town.ann, town.start())
    ann.send(Server.shopping.cancel(ended))
    _ = town.start()
    before = town.trip()
    replies = [
      ann.post_call(Server.shopping.not_here(ended, town.barn, town.beans)),
      ann.post_call(Server.shopping.done_here(ended, town.barn)),
      ann.post_call(Server.shopping.set_paid(ended, town.beans, Edit.of(none, some(1.00)))),
      ann.post_call(Server.past_trips.finish(ended, Map())),
      ann.post_call(Server.shopping.cancel(ended)),
    ]
    expect replies.all(reply => reply.contains("That trip has already ended."))
    expect town.trip() == before
  })
}

// ## Canceling

test "a canceled trip leaves nothing behind" {
  play(() => {
    town = set_up_town()
    tab = town.tab_on_trip()
    expect tab.is_disabled("Finish trip")
    for step in ["Rice in the cart", "Not here: Beans", "Cancel trip", "Keep shopping"] {
      tab.click(step)
    }

    expect summary(tab) == "1 of 3 checked | $2.00 so far | Total $14.00"

    for step in ["Cancel trip", "Cancel it"] { tab.click(step) }
    expect listed(town.ann) == ["1 lb Beans", "1 lb Coffee", "2 lb Rice"]
      and not tab.is_visible("Undo")
    expect tab.texts(css("[role=tab]")) == ["One stop: $18.00", "Two stops: $11.00"]
    tab.click("Start this trip")
    expect places(tab) == "Mart | Coffee | $7.00 | Barn | Beans | $2.00 | Rice | $2.00"
    tab.click("Past trips")
    expect record(tab) == "" and tab.is_visible("Go to my trip")
  })
}

test "a trip whose list has been emptied can still be found and canceled" {
  play(() => {
    tab = set_up_town().tab_on_trip()
    for step in ["My list", "Remove Rice", "Remove Beans", "Remove Coffee", "Back to my trip"] {
      tab.click(step)
    }

    expect places(tab) == "Mart | Barn"
      and summary(tab) == "0 of 0 checked | $0.00 so far | Total $0.00"
    for step in ["Cancel trip", "Cancel it"] { tab.click(step) }
    expect tab.is_visible("Start your list")
  })
}

// ## On a phone

test "on a small phone, each button fits a thumb, and the total stays in view" {
  play(() => {
    town = set_up_town()
    long_one = add_staple(town.admin, "W".repeat(40), :lb)
    _ = report(town.bo, town.barn, long_one, pound, 999.99)
    town.ann.send(Server.lists.add(long_one, amount(9_999, :lb)))
    tab = town.tab_on_trip()
    tab.resize(320, 600)
    for step in ["Rice in the cart", "Not here: Beans"] { tab.click(step) }
    expect not tab.overflows_horizontally(css("html, .receipt, .summary"))
    targets = tab.bounding_boxes(css("main button, .pick > label, .toast button"))
    expect targets.size == 15 and targets.all(box => box.width >= 44.0 and box.height >= 44.0)

    tab.focus("Cancel trip")
    (bar, totals) = (tab.bounding_box(css(".shell > header")), tab.bounding_box(css(".summary")))
    expect totals.y == bar.height
  })
}

// The shorter screen is what a keyboard leaves. With a weak signal, the toast comes second.
test "on a phone, the Undo toast never covers the form for what was paid" {
  (height, has_weak_signal) = each((800, false), (800, true), (420, false))
  play(() => {
    tab = set_up_town().tab_on_trip()
    tab.resize(390, height)
    tab.click("Rice in the cart")
    if has_weak_signal { tab.set_network(:late_request(1s)) }
    for step in ["Not here: Beans", "What I paid for Rice"] { tab.click(step) }
    tab.set_network(:ok)
    wait(3s)
    expect tab.is_visible("Undo")
    expect not tab.bounding_box(css(".toast")).overlaps(tab.bounding_box(css(".paid-form")))

    tab.type("Paid in all ($)", "2.40")
    tab.click("Save")
    expect summary(tab) == "1 of 3 checked | $2.40 so far | Total $14.40"
  })
}
