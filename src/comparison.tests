import calls { Edit }
import test_tabs { BrowserTab, css }
import server/scenarios { TestClient, becomes_true, wait }
import ../share/amounts { Quantity }
import ../share/money { Price }
import ./helpers/book { add_staple, add_store, amount, pound, report }
import ./helpers/screens { banner, chart, summary }
import ./helpers/town { set_up_town }
import ./helpers/users { joined, signed_in }
import ./main { play }
import ./price_book
import ./reports
import ./sample
import ./staples
import ./stores

with scenarios, test_tabs

data MixedPacks {
  ann: TestClient,
  barn: Text,
  deli: Text,
  mart: Text,
  eggs: Text,
  milk: Text,
  rice: Text,
}

// Unlike the town's, these shelves have packs of several sizes and units. Ann needs 18 eggs, a
// gallon of milk and 3 lb of rice. The Mart is the cheapest store, but isn't in the cheapest pair.
//
//           Barn              Deli                     Mart
//   Eggs    no price          3.00 + 2.00 = 5.00       2 × 3.50 = 7.00
//   Milk    2.50              2 × 3.00 = 6.00          4.00
//   Rice    2 × 0.75 = 1.50   3 × 3.00 = 9.00          5.00
//   Total   4.00              20.00                    16.00
fn MixedPacks.new() -> MixedPacks {
  (admin, ann) = (signed_in("admin"), joined("ann"))
  (mart, barn, deli) =
    (add_store(admin, "Mart"), add_store(admin, "Barn"), add_store(admin, "Deli"))
  eggs = add_staple(admin, "Eggs", :count)
  milk = add_staple(admin, "Milk", :gallon)
  rice = add_staple(admin, "Rice", :lb)
  _ = report(ann, deli, eggs, amount(1, :dozen), 3.00)
  _ = report(ann, deli, eggs, amount(6, :count), 2.00)
  _ = report(ann, mart, eggs, amount(12, :count), 3.50)
  _ = report(ann, barn, milk, amount(1, :gallon), 2.50)
  _ = report(ann, deli, milk, amount(2, :liter), 3.00)
  _ = report(ann, mart, milk, amount(1, :gallon), 4.00)
  _ = report(ann, barn, rice, amount(2, :lb), 0.75)
  _ = report(ann, deli, rice, amount(16, :oz), 3.00)
  _ = report(ann, mart, rice, amount(5, :lb), 5.00)
  ann.send(Server.lists.add(rice, amount(3, :lb)))
  ann.send(Server.lists.add(eggs, amount(18, :count)))
  ann.send(Server.lists.add(milk, amount(1, :gallon)))
  MixedPacks { ann, barn, deli, mart, eggs, milk, rice }
}

// ## The chart

test "the chart has each store's cost in whole packs, drawn to scale" {
  play(() => {
    tab = MixedPacks().ann.open_tab("/")
    expect chart(tab) == [
      "Deli + Barn | Cheapest pair | $9.00",
      "Mart | Cheapest store | $16.00",
      "Deli | $20.00",
      "Barn | $4.00 for part of it",
    ]
    expect tab.texts(css(".chart small"))
      == ["$5.00 at Deli, $4.00 at Barn", "No recent price for Eggs"]

    for (row, part, percent) in [(1, 1, 25), (1, 2, 20), (2, 1, 80), (3, 1, 100), (4, 1, 20)] {
      style = tab.attribute(css(".chart li:nth-child({row}) .bar:nth-child({part})"), "style")
      expect (style else "").contains("width: {percent}%")
    }
  })
}

test "the chart follows a changed amount, and a neighbor's higher price" {
  play(() => {
    mixed = MixedPacks()
    tab = mixed.ann.open_tab("/")
    tab.type("Amount of Rice", "5.5")
    tab.press("tab")
    expect chart(tab)[..2]
      == ["Deli + Barn | Cheapest pair | $9.75", "Mart | Cheapest store | $21.00"]

    _ = report(joined("bo"), mixed.mart, mixed.rice, amount(80, :oz), 9.50)
    expect becomes_true(
      10s,
      () => chart(tab)[1..3] == ["Deli | Cheapest store | $29.00", "Mart | $30.00"],
    )
  })
}

test "a retired store leaves the chart, but a retired staple is still counted" {
  play(() => {
    (mixed, admin) = (MixedPacks(), signed_in("admin"))
    admin.send(Server.stores.set_retired(mixed.barn, true))
    admin.send(Server.staples.set_retired(mixed.rice, true))
    tab = mixed.ann.open_tab("/")
    expect chart(tab)
      == ["Mart + Deli | Cheapest pair | $14.00", "Mart | Cheapest store | $16.00", "Deli | $20.00"]
    expect tab.is_visible("Retired")
  })
}

test "the page shows the largest cost that an item can have" {
  play(() => {
    (mixed, admin) = (MixedPacks(), signed_in("admin"))
    oil = add_staple(admin, "Oil", :gallon)
    _ = report(admin, mixed.mart, oil, amount(0.1, :ml), 999.99)
    admin.send(Server.lists.add(oil, amount(9_999, :gallon)))

    // That takes 378,503,325 packs.
    expect chart(admin.open_tab("/"))[0] == "Mart | Cheapest store | $378,499,539,966.75"
  })
}

test "a long list of missing prices is cut short" {
  play(() => {
    (mixed, admin) = (MixedPacks(), signed_in("admin"))
    for name in ["Jam", "Oats", "Tea"] {
      mixed.ann.send(Server.lists.add(add_staple(admin, name, :oz), amount(1, :oz)))
    }

    expect mixed.ann.open_tab("/").texts(css(".chart small"))[1..]
      == ["No recent price for Jam, Oats, and Tea", "No recent price for Eggs, Jam, and 2 more"]
  })
}

// ## Naming the cheapest

test "a store is no longer the cheapest once one of its prices is over a month old" {
  play(() => {
    mixed = MixedPacks()
    wait(24h * 30 - 5m)
    ann = signed_in("ann")
    expect ann.send(Server.comparison.mine())?.verdict == :worth_it(7.00)
    for staple in [(mixed.milk, amount(1, :gallon)), (mixed.rice, amount(3, :lb))] {
      _ = report(ann, mixed.mart, staple.0, staple.1, 1.00)
      _ = report(ann, mixed.deli, staple.0, staple.1, 6.00)
    }

    _ = report(ann, mixed.deli, mixed.eggs, amount(12, :count), 4.00)
    tab = ann.open_tab("/")
    expect chart(tab).has("Mart | Cheapest store | $9.00")
    wait(6m)
    expect chart(tab) == [
      "Deli + Mart | Cheapest pair | $10.00",
      "Deli | Cheapest store | $20.00",
      "Mart | $2.00 for part of it",
      "Barn | No prices",
    ]
  })
}

test "a store stays the cheapest when a ninth size is reported there" {
  play(() => {
    admin = signed_in("admin")
    (mart, deli) = (add_store(admin, "Mart"), add_store(admin, "Deli"))
    soda = add_staple(admin, "Soda", :count)
    admin.send(Server.lists.add(soda, amount(26, :count)))
    _ = report(admin, deli, soda, amount(30, :count), 12.49)
    shelf: List<(Quantity, Price)> = [
      (1, 1.00), (4, 3.79), (6, 4.99), (8, 5.99), (12, 6.99), (15, 8.49), (18, 8.99), (24, 9.99),
      (36, 15.99),
    ]

    for (cans, price) in shelf { _ = report(admin, mart, soda, amount(cans, :count), price) }

    // That's a case of 24, and two single cans.
    expect chart(admin.open_tab("/")) == ["Mart | Cheapest store | $11.99", "Deli | $12.49"]
  })
}

test "as packs go, first no store is the cheapest, and then no pair" {
  play(() => {
    MixedPacks { ann, deli, mart, eggs, milk, .. } = MixedPacks()
    _ = ann.send(Server.reports.mark_gone(mart, eggs, amount(12, :count)))
    _ = ann.send(Server.reports.mark_gone(deli, milk, amount(2, :liter)))
    tab = ann.open_tab("/")
    expect banner(tab) == [
      "This list takes two stops",
      "It's $9.00 at Deli and Barn. No one store has a recent price for everything.",
    ]
    expect tab.texts(css(".chart .badge")) == ["Cheapest pair"]

    _ = ann.send(Server.reports.mark_gone(deli, eggs, amount(12, :count)))
    _ = ann.send(Server.reports.mark_gone(deli, eggs, amount(6, :count)))
    tab.reload()
    expect banner(tab)[1].starts_with("No store has a price from the last month for Eggs.")
    expect tab.count(css(".chart .badge")) == 0
  })
}

const both_are_named: List<Text> = [
  "Mart + Barn | Cheapest pair | $11.00",
  "Barn | Cheapest store | $18.00",
  "Mart | $20.00",
  "Deli | $21.00",
]

const neither_is_named: List<Text> = [
  "Mart + Barn | $11.00",
  "Barn | $18.00",
  "Mart | $20.00",
  "Deli | $21.00",
]

// What each bar says that it has no price for.
fn missing_prices(tab: BrowserTab) -> List<Text> {
  List.filled_by(tab.count(css(".chart li")), i => {
    notes = tab.texts(css(".chart li:nth-child({i + 1}) small"))
    notes.filter_map(note => note.strip_prefix("No recent price for ").map(it => Text(it))).join("")
  })
}

test "a route with no price for a marked item is offered, but nothing is named the cheapest" {
  (route, total) = each(("One stop", "$18.00"), ("Two stops", "$11.00"))
  play(() => {
    tab = set_up_town().ann.open_tab("/")
    for step in ["Add Tea", "Buy later: Tea"] { tab.click(step) }
    expect chart(tab) == neither_is_named and tab.count(css(".chart .cheapest")) == 0
    expect missing_prices(tab) == ["Tea (for later)", "Tea (for later)", "", ""]
    expect banner(tab) == [
      "Worth the trip: a second stop saves $7.00",
      "It's $11.00 at Mart and Barn, or $18.00 at Barn alone.",
      "Leaves out 1 item for later.",
    ]

    for step in ["My trip", "{route}: {total}", "Start this trip"] { tab.click(step) }
    expect summary(tab).ends_with("Total {total} | Leaves out 1 item")
  })
}

test "on the sample, no store is the cheapest once Ground coffee is marked" {
  play(() => {
    admin = signed_in("admin")
    admin.send(Server.sample.load())
    for staple in admin.send(Server.staples.list()) {
      admin.send(Server.lists.add(staple.id, staple.details.usual))
    }

    tab = admin.open_tab("/")
    tab.click("Buy later: Ground coffee")
    expect chart(tab)[1..3] == ["Bargain Barn | $46.13", "Northside Foods | $49.17"]
    expect missing_prices(tab)[1..3] == ["Ground coffee (for later)", ""]
    expect not tab.is_visible("Cheapest store")
  })
}

test "a pair needs a marked item's price at either store, and it lapses like any other" {
  play(() => {
    town = set_up_town()
    town.add_for_later(town.tea)
    _ = report(town.bo, town.mart, town.tea, pound, 5.00)
    tab = town.ann.open_tab("/")
    expect chart(tab) == both_are_named[..1] + neither_is_named[1..]
    expect missing_prices(tab) == ["", "Tea (for later)", "", ""]

    _ = report(town.bo, town.barn, town.tea, pound, 5.00)
    expect becomes_true(10s, () => chart(tab) == both_are_named)
    expect missing_prices(tab) == ["", "", "", ""]
    tab.close()

    wait(24h * 20)
    bo = signed_in("bo")
    for id in [town.rice, town.beans, town.coffee] {
      for shelf in bo.send(Server.price_book.of_staple(id)).shelves {
        for tag in shelf.tags { _ = report(bo, shelf.store.id, id, tag.pack, tag.price) }
      }
    }

    wait(24h * 11)
    expect chart(signed_in("ann").open_tab("/")) == neither_is_named
  })
}

test "a marked item that nobody prices holds back both badges, retired or not, until it's removed" {
  is_retired = each(false, true)
  play(() => {
    town = set_up_town()
    salt = add_staple(town.admin, "Salt", :lb)
    town.add_for_later(salt)
    town.admin.send(Server.staples.set_retired(salt, is_retired))
    tab = town.ann.open_tab("/")
    expect chart(tab) == neither_is_named
    expect missing_prices(tab) == ["Salt (for later)", "Salt (for later)", "", ""]
    tab.click("Remove Salt")
    expect chart(tab) == both_are_named and missing_prices(tab) == ["", "", "", ""]
  })
}

test "a bar names several marked items as other bars do, and leaves out those that it prices" {
  play(() => {
    town = set_up_town()
    for id in [town.oats, town.tea] { town.add_for_later(id) }
    for (name, expected) in [
      ("Salt", "Salt and Tea (for later)"),
      ("Jam", "Jam, Salt, and Tea (for later)"),
      ("Yeast", "Jam, Salt, and 2 more (for later)"),
    ] {
      town.add_for_later(add_staple(town.admin, name, :lb))
      expect missing_prices(town.ann.open_tab("/")) == [expected, expected, "", ""]
    }
  })
}

test "only a route's own bar names a marked item, and a tie between pairs goes by name" {
  play(() => {
    town = set_up_town()
    town.ann.send(Server.lists.add(town.tea, pound))
    tab = town.ann.open_tab("/")
    expect banner(tab) == [
      "Worth the trip: a second stop saves $5.00",
      "It's $20.00 at Deli and Barn, or $25.00 at Deli alone.",
    ]
    expect tab.texts(css(".chart .badge")) == ["Cheapest pair", "Cheapest store"]

    town.add_for_later(add_staple(town.admin, "Salt", :lb))
    tab.reload()
    expect chart(tab) == [
      "Deli + Barn | $20.00",
      "Deli | $25.00",
      "Barn | $18.00 for part of it",
      "Mart | $20.00 for part of it",
    ]
    expect missing_prices(tab) == ["Salt (for later)", "Salt (for later)", "Tea", "Tea"]
  })
}

test "the badge doesn't pass to a store that costs the same, and does price the marked item" {
  play(() => {
    town = set_up_town()
    town.add_for_later(town.tea)
    _ = report(town.bo, town.deli, town.coffee, pound, 9.00)
    expect chart(town.ann.open_tab("/"))
      == ["Mart + Barn | $11.00", "Barn | $18.00", "Deli | $18.00", "Mart | $20.00"]
  })
}

// ## The banner

test "whether a stop is worth it depends on what the shopper asks of it" {
  play(() => {
    tab = MixedPacks().ann.open_tab("/")
    expect banner(tab) == [
      "Worth the trip: a second stop saves $7.00",
      "It's $9.00 at Deli and Barn, or $16.00 at Mart alone.",
    ]

    tab.click("Change that")
    tab.type("It has to save at least ($)", "-1")
    tab.click("Save")
    expect tab.is_visible("Enter an amount from $0 to $999.99.")
    tab.type("It has to save at least ($)", "7.01")
    tab.click("Save")
    expect banner(tab)[0] == "Not worth the trip: a second stop saves only $7.00"
    expect tab.has_text(css(".verdict"), "at least $7.01.")
  })
}

test "no pair is named if one store is as cheap" {
  play(() => {
    tab = MixedPacks().ann.open_tab("/")
    tab.click("Remove Eggs")
    expect banner(tab) == ["One stop is enough: a second saves nothing", "It's $4.00 at Barn."]
    expect chart(tab) == ["Barn | Cheapest store | $4.00", "Mart | $9.00", "Deli | $15.00"]
  })
}

test "an empty book and an empty list each say what to do next" {
  play(() => {
    tab = joined("bo").open_tab("/")
    expect tab.is_visible("An organizer has to list some stores and staples first.")
    _ = MixedPacks()
    tab.reload()
    expect banner(tab)[0] == "What do you need?" and chart(tab).is_empty()
  })
}

// ## The plan on My trip, before it's started

fn receipt(tab: BrowserTab, number: Int) -> Text {
  within = ".receipt:nth-child({number})"
  tab.texts(css("{within} h2, {within} .what > *, {within} .cost, {within} .total > *")).join(" | ")
}

test "the plan says which packs to buy at each stop" {
  play(() => {
    tab = MixedPacks().ann.open_tab("/")
    tab.click("See what to buy")
    expect tab.texts(css("[role=tab]")) == ["One stop: $16.00", "Two stops: $9.00"]
    expect receipt(tab, 1)
      == "Deli | Eggs (18 ct) | 1 × 1 dozen at $3.00 | 1 × 6 ct at $2.00 | $5.00 | 1 item | $5.00"
    expect receipt(tab, 2)
      == "Barn | Milk (1 gal) | 1 × 1 gal at $2.50 | $2.50"
        + " | Rice (3 lb) | 2 × 2 lb at $0.75 | $1.50 | 2 items | $4.00"

    tab.click("One stop: $16.00")
    tab.reload()
    expect tab.texts(css(".receipt h2, .receipt .cost, .total strong"))
      == ["Mart", "$7.00", "$4.00", "$5.00", "$16.00"]
  })
}

test "the plan has one stop at first if the second isn't worth it" {
  play(() => {
    ann = MixedPacks().ann
    _ = ann.send(Server.lists.set_least_saving(Edit.of(5.00, 10.00)))
    expect ann.open_tab("/trip").texts(css(".receipt h2")) == ["Mart"]
  })
}

test "the table has each item's cost at each store" {
  play(() => {
    tab = MixedPacks().ann.open_tab("/trip")
    expect tab.texts(css("tr > *")).chunks(5).map(cells => cells.join(" | ")) == [
      "Staple | You need | Mart | Deli | Barn",
      "Eggs | 18 ct | $7.00 | $5.00 | No price",
      "Milk | 1 gal | $4.00 | $6.00 | $2.50",
      "Rice | 3 lb | $5.00 | $9.00 | $1.50",
    ]
    expect tab.texts(css("mark")) == ["$5.00", "$2.50", "$1.50"]
  })
}
