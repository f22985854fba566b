import calls { Edit }
import test_tabs { BrowserTab, css }
import server/scenarios { TestClient, becomes_true, wait }
import ../share/amounts { Quantity }
import ../share/money { Price }
import ./helpers/book { add_staple, add_store, amount, mart_and_rice, pound, report }
import ./helpers/screens { banner, chart }
import ./helpers/users { joined, signed_in }
import ./main { play }
import ./reports
import ./staples
import ./stores

with scenarios, test_tabs

data MixedPacks {
  ann: TestClient,
  barn: Text,
  deli: Text,
  mart: Text,
  eggs: Text,
  milk: Text,
  rice: Text,
}

// Unlike the town's, these shelves have packs of several sizes and units. Ann needs 18 eggs, a
// gallon of milk and 3 lb of rice. The Mart is the cheapest store, but isn't in the cheapest pair.
//
//           Barn              Deli                     Mart
//   Eggs    no price          3.00 + 2.00 = 5.00       2 × 3.50 = 7.00
//   Milk    2.50              2 × 3.00 = 6.00          4.00
//   Rice    2 × 0.75 = 1.50   3 × 3.00 = 9.00          5.00
//   Total   4.00              20.00                    16.00
fn MixedPacks.new() -> MixedPacks {
  (admin, ann) = (signed_in("admin"), joined("ann"))
  (mart, barn, deli) =
    (add_store(admin, "Mart"), add_store(admin, "Barn"), add_store(admin, "Deli"))
  eggs = add_staple(admin, "Eggs", :count)
  milk = add_staple(admin, "Milk", :gallon)
  rice = add_staple(admin, "Rice", :lb)
  _ = report(ann, deli, eggs, amount(1, :dozen), 3.00)
  _ = report(ann, deli, eggs, amount(6, :count), 2.00)
  _ = report(ann, mart, eggs, amount(12, :count), 3.50)
  _ = report(ann, barn, milk, amount(1, :gallon), 2.50)
  _ = report(ann, deli, milk, amount(2, :liter), 3.00)
  _ = report(ann, mart, milk, amount(1, :gallon), 4.00)
  _ = report(ann, barn, rice, amount(2, :lb), 0.75)
  _ = report(ann, deli, rice, amount(16, :oz), 3.00)
  _ = report(ann, mart, rice, amount(5, :lb), 5.00)
  ann.send(Server.lists.add(rice, amount(3, :lb)))
  ann.send(Server.lists.add(eggs, amount(18, :count)))
  ann.send(Server.lists.add(milk, amount(1, :gallon)))
  MixedPacks { ann, barn, deli, mart, eggs, milk, rice }
}

// ## The chart

test "the chart has each store's cost in whole packs, drawn to scale" {
  play(() => {
    tab = MixedPacks().ann.open_tab("/")
    expect chart(tab) == [
      "Deli + Barn | Cheapest pair | $9.00",
      "Mart | Cheapest store | $16.00",
      "Deli | $20.00",
      "Barn | $4.00 for part of it",
    ]
    expect tab.texts(css(".chart small"))
      == ["$5.00 at Deli, $4.00 at Barn", "No recent price for Eggs"]

    for (row, part, percent) in [(1, 1, 25), (1, 2, 20), (2, 1, 80), (3, 1, 100), (4, 1, 20)] {
      style = tab.attribute(css(".chart li:nth-child({row}) .bar:nth-child({part})"), "style")
      expect (style else "").contains("width: {percent}%")
    }
  })
}

test "the chart follows a changed amount, and a neighbor's higher price" {
  play(() => {
    mixed = MixedPacks()
    tab = mixed.ann.open_tab("/")
    tab.type("Amount of Rice", "5.5")
    tab.press("tab")
    expect chart(tab)[..2]
      == ["Deli + Barn | Cheapest pair | $9.75", "Mart | Cheapest store | $21.00"]

    _ = report(joined("bo"), mixed.mart, mixed.rice, amount(80, :oz), 9.50)
    expect becomes_true(
      10s,
      () => chart(tab)[1..3] == ["Deli | Cheapest store | $29.00", "Mart | $30.00"],
    )
  })
}

test "a store is no longer the cheapest once one of its prices is over a month old" {
  play(() => {
    mixed = MixedPacks()
    wait(24h * 30 - 5m)
    ann = signed_in("ann")
    expect ann.send(Server.comparison.mine())?.verdict == :worth_it(7.00)
    for staple in [(mixed.milk, amount(1, :gallon)), (mixed.rice, amount(3, :lb))] {
      _ = report(ann, mixed.mart, staple.0, staple.1, 1.00)
      _ = report(ann, mixed.deli, staple.0, staple.1, 6.00)
    }

    _ = report(ann, mixed.deli, mixed.eggs, amount(12, :count), 4.00)
    tab = ann.open_tab("/")
    expect chart(tab).has("Mart | Cheapest store | $9.00")
    wait(6m)
    expect chart(tab) == [
      "Deli + Mart | Cheapest pair | $10.00",
      "Deli | Cheapest store | $20.00",
      "Mart | $2.00 for part of it",
      "Barn | No prices",
    ]
  })
}

test "a store stays the cheapest when a ninth size is reported there" {
  play(() => {
    admin = signed_in("admin")
    (mart, deli) = (add_store(admin, "Mart"), add_store(admin, "Deli"))
    soda = add_staple(admin, "Soda", :count)
    admin.send(Server.lists.add(soda, amount(26, :count)))
    _ = report(admin, deli, soda, amount(30, :count), 12.49)
    shelf: List<(Quantity, Price)> = [
      (1, 1.00), (4, 3.79), (6, 4.99), (8, 5.99), (12, 6.99), (15, 8.49), (18, 8.99), (24, 9.99),
      (36, 15.99),
    ]

    for (cans, price) in shelf { _ = report(admin, mart, soda, amount(cans, :count), price) }

    // That's a case of 24, and two single cans.
    expect chart(admin.open_tab("/")) == ["Mart | Cheapest store | $11.99", "Deli | $12.49"]
  })
}

test "a retired store leaves the chart, but a retired staple is still counted" {
  play(() => {
    (mixed, admin) = (MixedPacks(), signed_in("admin"))
    admin.send(Server.stores.set_retired(mixed.barn, true))
    admin.send(Server.staples.set_retired(mixed.rice, true))
    tab = mixed.ann.open_tab("/")
    expect chart(tab)
      == ["Mart + Deli | Cheapest pair | $14.00", "Mart | Cheapest store | $16.00", "Deli | $20.00"]
    expect tab.is_visible("Retired")
  })
}

test "the page shows the largest cost that an item can have" {
  play(() => {
    (mixed, admin) = (MixedPacks(), signed_in("admin"))
    oil = add_staple(admin, "Oil", :gallon)
    _ = report(admin, mixed.mart, oil, amount(0.1, :ml), 999.99)
    admin.send(Server.lists.add(oil, amount(9_999, :gallon)))

    // That takes 378,503,325 packs.
    expect chart(admin.open_tab("/"))[0] == "Mart | Cheapest store | $378,499,539,966.75"
  })
}

test "a long list of missing prices is cut short" {
  play(() => {
    (mixed, admin) = (MixedPacks(), signed_in("admin"))
    for name in ["Jam", "Oats", "Tea"] {
      mixed.ann.send(Server.lists.add(add_staple(admin, name, :oz), amount(1, :oz)))
    }

    expect mixed.ann.open_tab("/").texts(css(".chart small"))[1..]
      == ["No recent price for Jam, Oats, and Tea", "No recent price for Eggs, Jam, and 2 more"]
  })
}

// ## The verdict

test "whether a stop is worth it depends on what the shopper asks of it" {
  play(() => {
    tab = MixedPacks().ann.open_tab("/")
    expect banner(tab) == [
      "Worth the trip: a second stop saves $7.00",
      "It's $9.00 at Deli and Barn, or $16.00 at Mart alone.",
    ]

    tab.click("Change that")
    tab.type("It has to save at least ($)", "-1")
    tab.click("Save")
    expect tab.is_visible("Enter an amount from $0 to $999.99.")
    tab.type("It has to save at least ($)", "7.01")
    tab.click("Save")
    expect banner(tab)[0] == "Not worth the trip: a second stop saves only $7.00"
    expect tab.has_text(css(".verdict"), "at least $7.01.")
  })
}

test "no pair is named if one store is as cheap" {
  play(() => {
    tab = MixedPacks().ann.open_tab("/")
    tab.click("Remove Eggs")
    expect banner(tab) == ["One stop is enough: a second saves nothing", "It's $4.00 at Barn."]
    expect chart(tab) == ["Barn | Cheapest store | $4.00", "Mart | $9.00", "Deli | $15.00"]
  })
}

test "as packs go, first no store is the cheapest, and then no pair" {
  play(() => {
    MixedPacks { ann, deli, mart, eggs, milk, .. } = MixedPacks()
    _ = ann.send(Server.reports.mark_gone(mart, eggs, amount(12, :count)))
    _ = ann.send(Server.reports.mark_gone(deli, milk, amount(2, :liter)))
    tab = ann.open_tab("/")
    expect banner(tab) == [
      "This list takes two stops",
      "It's $9.00 at Deli and Barn. No one store has a recent price for everything.",
    ]
    expect tab.texts(css(".chart .badge")) == ["Cheapest pair"]

    _ = ann.send(Server.reports.mark_gone(deli, eggs, amount(12, :count)))
    _ = ann.send(Server.reports.mark_gone(deli, eggs, amount(6, :count)))
    tab.reload()
    expect banner(tab)[1].starts_with("No store has a price from the last month for Eggs.")
    expect tab.count(css(".chart .badge")) == 0
  })
}

test "an empty book and an empty list each say what to do next" {
  play(() => {
    tab = joined("bo").open_tab("/")
    expect tab.is_visible("An organizer has to list some stores and staples first.")
    _ = MixedPacks()
    tab.reload()
    expect banner(tab)[0] == "What do you need?" and chart(tab).is_empty()
  })
}

// ## Retired staples

const no_verdict = "There aren't enough recent prices to say"
const oats_is_retired = "Oats has been retired, so nobody can report its price."

fn banner_and_buttons(tab: BrowserTab) -> List<Text> {
  tab.texts(css(".verdict h2, .verdict p, .verdict button"))
}

test "a retired staple with no price holds up a list, until its owner takes it off" {
  play(() => {
    ((mart, rice), ann, admin) = (mart_and_rice(), joined("ann"), signed_in("admin"))
    (oats, beans) = (add_staple(admin, "Oats", :lb), add_staple(admin, "Beans", :lb))
    _ = report(ann, mart, rice, pound, 1.00)
    for staple in [rice, oats, beans] { ann.send(Server.lists.add(staple, pound)) }
    admin.send(Server.staples.set_retired(oats, true))
    tab = ann.open_tab("/")
    expect banner_and_buttons(tab) == [
      no_verdict,
      "No store has a price from the last month for Beans. Report what's missing, or take it off your list.",
      oats_is_retired,
      "Take Oats off my list",
    ]
    expect chart(tab) == ["Mart | $1.00 for part of it"]

    tab.click("Remove Beans")
    tab.click(each("My list", "My trip"))
    expect banner_and_buttons(tab) == [no_verdict, oats_is_retired, "Take Oats off my list"]
    tab.click("Take Oats off my list")
    expect banner_and_buttons(tab)[1..] == ["It's $1.00 at Mart."]
    tab.click("My list")
    expect chart(tab) == ["Mart | Cheapest store | $1.00"]
  })
}

test "a retired staple is costed like any other, until its price lapses" {
  play(() => {
    ((mart, rice), ann, admin) = (mart_and_rice(), joined("ann"), signed_in("admin"))
    oats = add_staple(admin, "Oats", :lb)
    _ = report(ann, mart, rice, pound, 1.00)
    _ = report(ann, mart, oats, pound, 2.00)
    for staple in [rice, oats] { ann.send(Server.lists.add(staple, pound)) }
    admin.send(Server.staples.set_retired(oats, true))
    tab = ann.open_tab("/")
    expect banner_and_buttons(tab)[1..] == ["It's $3.00 at Mart."]
    expect chart(tab) == ["Mart | Cheapest store | $3.00"]
    tab.close()

    wait(24h * 31)
    ann_later = signed_in("ann")
    _ = report(ann_later, mart, rice, pound, 1.00)
    later_tab = ann_later.open_tab("/")
    expect banner_and_buttons(later_tab) == [no_verdict, oats_is_retired, "Take Oats off my list"]
    expect chart(later_tab) == ["Mart | $1.00 for part of it"]
  })
}

test "if a list would take three stops, that's said once its retired staple is off it" {
  play(() => {
    admin = signed_in("admin")
    for name in ["Barn", "Deli", "Mart"] {
      staple = add_staple(admin, "{name} bread", :lb)
      _ = report(admin, add_store(admin, name), staple, pound, 1.00)
      admin.send(Server.lists.add(staple, pound))
    }

    oats = add_staple(admin, "Oats", :lb)
    admin.send(Server.lists.add(oats, pound))
    admin.send(Server.staples.set_retired(oats, true))
    tab = admin.open_tab("/")
    expect banner_and_buttons(tab) == [no_verdict, oats_is_retired, "Take Oats off my list"]
    tab.click("Take Oats off my list")
    expect banner_and_buttons(tab)
      == [no_verdict, "No store or pair has a price from the last month for everything."]
  })
}

type Pricing = recent | unreported | gone | at_a_retired_store
data Listed { is_retired: Bool, pricing: Pricing }

test "all that the banner advises can be done, and then a store is named" (
  listed: [Listed; 3],
  is_on_trip: Bool,
) {
  set_time_limit(2m)
  play(() => {
    ((mart, rice), admin) = (mart_and_rice(), signed_in("admin"))
    deli = add_store(admin, "Deli")
    _ = report(admin, mart, rice, pound, 1.00)
    admin.send(Server.lists.add(rice, pound))
    names = ["Beans", "Jam", "Oats"]
    ids = names.map(name => add_staple(admin, name, :lb))
    for at, id in ids {
      admin.send(Server.lists.add(id, pound))
      pricing = listed[at].pricing
      if pricing is :recent | :gone { _ = report(admin, mart, id, pound, 1.00) }
      if pricing is :gone { _ = admin.send(Server.reports.mark_gone(mart, id, pound)) }
      if pricing is :at_a_retired_store { _ = report(admin, deli, id, pound, 1.00) }
      admin.send(Server.staples.set_retired(id, listed[at].is_retired))
    }

    admin.send(Server.stores.set_retired(deli, true))
    tab = admin.open_tab(if is_on_trip { "/trip" } else { "/" })
    for at, name in names {
      advice = banner(tab).filter(sentence => sentence.contains(name))
      if listed[at].pricing is :recent {
        expect advice.is_empty()
        continue
      }

      expect banner(tab)[0] == no_verdict
      if listed[at].is_retired {
        expect advice == ["{name} has been retired, so nobody can report its price."]
        tab.click("Take {name} off my list")
      } else {
        expect advice.size == 1 and advice[0].contains("Report what's missing")
        _ = report(admin, mart, ids[at], pound, 1.00)
        wait(5s)
      }
    }

    kept = 1 + listed.count(it => it.pricing is :recent or not it.is_retired)
    expect banner_and_buttons(tab)[1..] == ["It's ${kept}.00 at Mart."]
  })
}

// ## The trip

fn receipt(tab: BrowserTab, number: Int) -> Text {
  within = ".receipt:nth-child({number})"
  tab.texts(css("{within} h2, {within} .what > *, {within} .cost, {within} .total > *")).join(" | ")
}

test "the trip says which packs to buy at each stop" {
  play(() => {
    tab = MixedPacks().ann.open_tab("/")
    tab.click("See what to buy")
    expect tab.texts(css("[role=tab]")) == ["One stop: $16.00", "Two stops: $9.00"]
    expect receipt(tab, 1)
      == "Deli | Eggs (18 ct) | 1 × 1 dozen at $3.00 | 1 × 6 ct at $2.00 | $5.00 | 1 item | $5.00"
    expect receipt(tab, 2)
      == "Barn | Milk (1 gal) | 1 × 1 gal at $2.50 | $2.50"
        + " | Rice (3 lb) | 2 × 2 lb at $0.75 | $1.50 | 2 items | $4.00"

    tab.click("One stop: $16.00")
    tab.reload()
    expect tab.texts(css(".receipt h2, .receipt .cost, .total strong"))
      == ["Mart", "$7.00", "$4.00", "$5.00", "$16.00"]
  })
}

test "the trip has one stop at first if the second isn't worth it" {
  play(() => {
    ann = MixedPacks().ann
    _ = ann.send(Server.lists.set_least_saving(Edit.of(5.00, 10.00)))
    expect ann.open_tab("/trip").texts(css(".receipt h2")) == ["Mart"]
  })
}

test "the table has each item's cost at each store" {
  play(() => {
    tab = MixedPacks().ann.open_tab("/trip")
    expect tab.texts(css("tr > *")).chunks(5).map(cells => cells.join(" | ")) == [
      "Staple | You need | Mart | Deli | Barn",
      "Eggs | 18 ct | $7.00 | $5.00 | No price",
      "Milk | 1 gal | $4.00 | $6.00 | $2.50",
      "Rice | 3 lb | $5.00 | $9.00 | $1.50",
    ]
    expect tab.texts(css("mark")) == ["$5.00", "$2.50", "$1.50"]
  })
}

test "a checked box lasts until its amount changes, or all are unchecked" {
  play(() => {
    mixed = MixedPacks()
    tab = mixed.ann.open_tab("/trip")
    tab.click("Eggs in the cart")
    tab.click("Rice in the cart")
    mixed.ann.send(Server.lists.set_amount(mixed.rice, amount(4, :lb)))
    tab.reload()
    expect tab.texts(css(".in-cart b")) == ["Eggs"] and tab.is_checked("Eggs in the cart")
    tab.click("Uncheck all")
    expect not tab.is_checked("Eggs in the cart") and tab.count(css(".pick")) == 3
  })
}

test "a check mark that arrives late doesn't check off a larger amount" {
  play(() => {
    mixed = MixedPacks()
    tab = mixed.ann.open_tab("/trip")
    tab.set_network(:late_request(3s))
    tab.click("Rice in the cart")
    mixed.ann.send(Server.lists.set_amount(mixed.rice, amount(10, :lb)))
    tab.set_network(:ok)
    wait(10s)
    expect not tab.is_checked("Rice in the cart")
    expect tab.has_text(css("body"), "Your list now has 10 lb of Rice, so it wasn't checked off.")
  })
}
