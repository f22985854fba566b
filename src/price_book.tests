import test_tabs { BrowserTab, css }
import server/scenarios { becomes_true, wait }
import ./helpers/book { add_staple, add_store, amount, mart_and_rice, pound, report }
import ./helpers/screens { tags }
import ./helpers/town { set_up_town }
import ./helpers/users { id_of, invited, joined, joined_as, signed_in }
import ./main { play }
import ./people
import ./reports
import ./roles
import ./staples
import ./stores

with scenarios, test_tabs

// Each report's price and reporter, from the newest.
fn reporters(tab: BrowserTab) -> List<Text> {
  tab.texts(css("tbody tr > *")).chunks(6).map(cells => "{cells[2]} by {cells[3]}")
}

test "a shopper reports a pack, changes its price, and undoes that" {
  play(() => {
    _ = mart_and_rice()
    tab = joined("ann").open_tab("/stores")
    tab.click("Report prices at Mart")
    tab.click("Add a pack of Rice at Mart")
    tab.type("Pack size", "32")
    tab.type("Unit", "oz")
    tab.type("Price of one pack ($)", "0")
    tab.click("Report price")
    expect tab.is_visible("Enter a price from $0.01 to $999.99.")
    tab.type("Price of one pack ($)", "2.5")
    expect tab.is_visible("That's $1.25/lb.")
    tab.click("Report price")
    expect tags(tab) == ["$2.50", "32 oz", "$1.25/lb"]

    tab.click("Change 32 oz of Rice at Mart")
    tab.type("Price of one pack ($)", "1.99")
    tab.click("Report price")
    expect tags(tab) == ["$1.99", "32 oz", "99.5¢/lb"]
    tab.click("Undo")
    expect tags(tab) == ["$2.50", "32 oz", "$1.25/lb"]

    tab.click("Change 32 oz of Rice at Mart")
    tab.click("No longer sold")
    expect tags(tab).is_empty() and not tab.is_visible("Report price")
  })
}

test "a price stops counting after a month, until a neighbor says that it's the same" {
  play(() => {
    (mart, rice) = mart_and_rice()
    _ = add_staple(signed_in("admin"), "Oats", :lb)
    _ = report(joined("ann"), mart, rice, pound, 1.50)
    wait(24h * 31)
    tab = joined("bo").open_tab("/stores")
    expect tab.has_text(css("main"), "0 of 2 staples priced")
    tab.click("Report prices at Mart")
    expect tags(tab) == ["$1.50", "1 lb", "Too old to count"]
      and tab.has_text(css(".byline"), "· ann")
    tab.click("Same price for 1 lb of Rice at Mart")
    expect tags(tab) == ["$1.50", "1 lb", "$1.50/lb"] and tab.has_text(css(".byline"), "· bo")
    tab.click("Stores")
    expect tab.has_text(css("main"), "1 of 2 staples priced")
  })
}

test "an old price leaves its shelf after 180 days, but stays among the reports" {
  play(() => {
    tea = set_up_town().tea
    wait(24h * 179)
    tab = signed_in("ann").open_tab("/prices/{tea}")
    expect tags(tab) == ["$4.00", "1 lb", "Too old to count"]
    tab.close()

    wait(24h * 2)
    later_tab = signed_in("ann").open_tab("/prices/{tea}")
    expect tags(later_tab).is_empty() and reporters(later_tab) == ["$4.00 by bo"]
  })
}

test "a report is saved once, whatever the network does" {
  play(() => {
    ((mart, rice), ann) = (mart_and_rice(), joined("ann"))
    _ = report(ann, mart, rice, pound, 1.50)
    tab = ann.open_tab("/stores/{mart}")
    tab.set_network(each(:lost_request(1), :lost_reply(1), :repeat(5s)))
    tab.click("Same price for 1 lb of Rice at Mart")
    wait(45s)
    expect ann.send(Server.reports.history(rice)).size == 2
  })
}

test "a shopper is told if a staple is retired while their report is on its way" {
  play(() => {
    ((mart, rice), ann, admin) = (mart_and_rice(), joined("ann"), signed_in("admin"))
    _ = report(ann, mart, rice, pound, 1.50)
    tab = ann.open_tab("/stores/{mart}")
    tab.set_network(:late_request(2s))
    tab.click("Same price for 1 lb of Rice at Mart")
    admin.send(Server.staples.set_retired(rice, true))
    expect becomes_true(10s, () => tab.has_text(css("body"), "An organizer has retired Rice."))
  })
}

test "the book has each store's best fresh unit price, and marks the lowest" {
  play(() => {
    ((mart, rice), admin) = (mart_and_rice(), signed_in("admin"))
    (deli, barn) = (add_store(admin, "Deli"), add_store(admin, "Barn"))
    _ = report(admin, barn, rice, pound, 0.10)
    wait(24h * 31)
    ann = joined("ann")
    _ = report(ann, mart, rice, pound, 2.00)
    _ = report(ann, mart, rice, amount(5, :lb), 6.00)
    _ = report(ann, deli, rice, pound, 1.50)
    tab = ann.open_tab("/prices")
    expect tab.texts(css("thead th")) == ["Staple", "Aisle", "Barn", "Deli", "Mart"]
    expect tab.texts(css("tbody tr > *")) == ["Rice", "Pantry", "No price", "$1.50/lb", "$1.20/lb"]
    expect tab.texts(css("mark")) == ["$1.20/lb"]

    _ = report(joined("bo"), deli, rice, pound, 1.10)
    expect becomes_true(10s, () => tab.texts(css("mark")) == ["$1.10/lb"])
  })
}

test "an organizer removes a wrong report, and the price before it counts again" {
  play(() => {
    ((mart, rice), ann) = (mart_and_rice(), joined("ann"))
    _ = report(ann, mart, rice, pound, 1.50)
    _ = report(joined("bo"), mart, rice, pound, 0.15)
    expect not ann.open_tab("/prices/{rice}").is_visible("Remove bo's report of 1 lb at Mart")

    tab = signed_in("admin").open_tab("/prices")
    tab.click("Rice")
    expect tab.texts(css("tbody tr > *"))[..5]
      == ["Mart", "1 lb", "$0.15", "bo (bo@example.com)", "Mar 1, 2027"]
    tab.click("Remove bo's report of 1 lb at Mart")
    tab.click("Remove it")
    expect tags(tab) == ["$1.50", "1 lb", "$1.50/lb"]
  })
}

fn addresses_sent(tab: BrowserTab) -> Int {
  tab.received_text().split_text("@example.com").list().size - 1
}

test "an organizer can tell two Anns' reports apart, and a shopper can't" {
  play(() => {
    ((mart, rice), (olga, olga_id)) = (mart_and_rice(), invited("olga", :organizer))
    _ = report(joined_as("Ann", mailbox: "ann"), mart, rice, pound, 1.00)
    _ = report(joined_as("Ann", mailbox: "other"), mart, rice, pound, 0.01)
    tab = olga.open_tab("/prices/{rice}")
    told_apart: List<Text> = ["$0.01 by Ann (other@example.com)", "$1.00 by Ann (ann@example.com)"]
    expect reporters(tab) == told_apart
    olga.send(Server.people.set_disabled(id_of(olga, "other"), true))
    tab.reload()
    expect reporters(tab) == told_apart

    alike: List<Text> = ["$0.01 by Ann", "$1.00 by Ann"]
    bos_tab = joined("bo").open_tab("/prices/{rice}")
    expect reporters(bos_tab) == alike and addresses_sent(bos_tab) == 0

    signed_in("admin").send(Server.people.set_role(olga_id, :shopper))
    already_sent = addresses_sent(tab)
    _ = report(joined("cy"), mart, rice, pound, 2.00)
    expect becomes_true(10s, () => reporters(tab) == ["$2.00 by cy"] + alike)
    tab.reload()
    expect reporters(tab)[1..] == alike and addresses_sent(tab) == already_sent
  })
}

test "each report leads organizers to its reporter under People, and gives shoppers just a name" {
  play(() => {
    ((mart, rice), admin, role) = (mart_and_rice(), signed_in("admin"), each(roles.Role.all))
    tab = invited("viewer", role).0.open_tab("/prices/{rice}")

    // They all come after the page was opened, and one tries to pass for another.
    _ = joined_as("Admin (admin@example.com)", mailbox: "mal")
    for their_role in roles.Role.all { _ = invited("new-{their_role.name}", their_role) }
    var expected = List<Text>()
    for person in admin.send(Server.people.list()) {
      _ = report(signed_in(person.email.cut('@').0), mart, rice, pound, 1.00)
      if person.name.starts_with("new-") { admin.send(Server.people.set_disabled(person.id, true)) }
      address = if role is :shopper { "" } else { " ({person.email})" }
      expected.insert(0, "$1.00 by {person.name}{address}")
    }

    wait(5s)
    expect reporters(tab) == expected
  })
}

test "a reporter's long address is shown in full on a phone, and can be searched for" {
  play(() => {
    (mart, rice) = mart_and_rice()
    _ = report(joined_as("Ann", mailbox: "ann"), mart, rice, pound, 1.00)
    _ = report(joined_as("Ann", mailbox: "stranger".repeat(7)), mart, rice, pound, 0.01)
    tab = signed_in("admin").open_tab("/prices/{rice}")
    tab.resize(320, 700)
    expect tab.is_visible("({"stranger".repeat(7)}@example.com)")
    expect not tab.overflows_horizontally(css("html, tbody tr, tbody td, .reporter > span"))
    expect tab.bounding_boxes(css(".reporter > span")).all(box => box.x + box.width <= 320.0)

    tab.type(css("input[type=search]"), "stranger@")
    expect becomes_true(5s, () => reporters(tab).map(row => Text(row[..5])) == ["$0.01"])
  })
}

test "a store's shelves are by aisle, and can be searched" {
  play(() => {
    (mart, _) = mart_and_rice()
    _ = add_staple(signed_in("admin"), "Yams", :lb, :produce)
    tab = joined("ann").open_tab("/stores/{mart}")
    expect tab.texts(css("main h2, main h3")) == ["Produce", "Yams", "Pantry", "Rice"]
    tab.type("Find a staple", "ric")
    expect tab.texts(css("main h2, main h3")) == ["Pantry", "Rice"]
    tab.type("Find a staple", "caviar")
    expect tab.is_visible("No staple matches. An organizer can add one.")
  })
}

test "an old link to a retired store or staple says what happened" {
  play(() => {
    ((mart, rice), admin) = (mart_and_rice(), signed_in("admin"))
    admin.send(Server.stores.set_retired(mart, true))
    admin.send(Server.staples.set_retired(rice, true))
    expect admin.open_tab("/stores/{mart}").is_visible("An organizer has retired Mart.")
    expect admin.open_tab("/prices/{rice}").is_visible("An organizer has retired Rice.")
  })
}

test "a retired staple is no longer counted, shown or suggested" {
  play(() => {
    ((mart, rice), admin) = (mart_and_rice(), signed_in("admin"))
    _ = add_staple(admin, "Oats", :lb)
    _ = report(admin, mart, rice, pound, 1.50)
    admin.send(Server.staples.set_retired(rice, true))
    tab = admin.open_tab("/stores")
    expect tab.has_text(css("main"), "0 of 1 staple priced")
    addresses: List<Text> = ["/", "/prices", "/stores/{mart}"]
    for address in addresses {
      tab.visit(address)
      expect tab.has_text(css("main"), "Oats") and not tab.has_text(css("main"), "Rice")
    }
  })
}
