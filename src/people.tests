import test_tabs { BrowserTab, css }
import server/scenarios { anonymous, checkpoint }
import ./helpers/shoppers { listed }
import ./helpers/town { set_up_town }
import ./helpers/users { id_of, invited, joined_as, mailed_code, signed_in }
import ./main { play }
import ./people
import ./reset
import ./roles { Role }

test "an admin invites an organizer, demotes them, and disables them" with scenarios, test_tabs {
  play(() => {
    (office, since) = (signed_in("admin").open_tab("/account"), checkpoint())
    office.click("Organize")
    office.click("People")
    office.type("Their name", "ann")
    office.type("Their email", "ann@example.com")
    office.type("Their role", "organizer")
    office.click("Invite")
    anonymous().send(Server.reset.set_password(mailed_code("ann", since), "a-password"))

    ann = signed_in("ann")
    expect ann.send(Server.people.list()).size == 2
    office.click("Make ann@example.com shopper")
    office.click("Change their role")
    expect ann.send(Server.people.list()) fails e and e.kind is :forbidden
    office.click("Disable ann@example.com")
    expect ann.send(Server.people.list()) fails e and e.kind is :signed_out
  })
}

// U+202E reverses the text that follows it.
const false_name = "Ann (ann@example.com)\u{202E}"

fn mals_role() -> Role? {
  everyone = signed_in("admin").send(Server.people.list())
  everyone.first_where(person => person.email == "mal@example.com")?.role
}

fn question(tab: BrowserTab) -> List<Text> { tab.texts(css("dialog h2")) }

// Nothing else in the row is level with it.
fn has_its_own_line(tab: BrowserTab, address: Str) -> Bool {
  line = tab.bounding_box(css(".list li > div > *", text: address))
  level = tab.bounding_boxes(css(".list li > div > *"))
    .filter(box => { box.y < line.y + line.height and line.y < box.y + box.height })

  level == [line]
}

test "a stranger's address has a line of its own" with scenarios, test_tabs {
  width = each(1_280, 390)
  play(() => {
    _ = joined_as(false_name, mailbox: "mal")
    tab = signed_in("admin").open_tab("/organize/people")
    tab.resize(width, 800)
    expect tab.is_visible("mal@example.com") and has_its_own_line(tab, "mal@example.com")
  })
}

test "a new role, or removing someone's reports, is asked about by address"
    with scenarios, test_tabs {
  play(() => {
    _ = joined_as(false_name, mailbox: "mal")
    tab = signed_in("admin").open_tab("/organize/people")
    for (role, article) in [(Role.admin, "an"), (Role.organizer, "an"), (Role.shopper, "a")] {
      before = mals_role()
      tab.click("Make mal@example.com {role.name}")
      expect mals_role() == before
        and question(tab) == ["Make mal@example.com {article} {role.name}?"]
      tab.click("Cancel")
      expect mals_role() == before
      for step in ["Make mal@example.com {role.name}", "Change their role"] { tab.click(step) }
      expect mals_role() == role
    }

    for step in ["Disable mal@example.com", "Remove the reports of mal@example.com"] {
      tab.click(step)
    }

    expect question(tab) == ["Remove every price that mal@example.com has reported?"]
    tab.click("Remove them")
    expect tab.is_visible("The reports of mal@example.com have been removed.")
  })
}

test "on a phone, a long address is shown in full wherever it's named" with scenarios, test_tabs {
  play(() => {
    _ = joined_as("Ann", mailbox: "stranger".repeat(7))
    (tab, address) =
      (signed_in("admin").open_tab("/organize/people"), "{"stranger".repeat(7)}@example.com")
    tab.resize(390, 800)
    for step in [
      "Disable {address}",
      "Remove the reports of {address}",
      "Remove them",
      "Make {address} admin",
    ] {
      tab.click(step)
    }

    expect question(tab) == ["Make {address} an admin?"] and tab.has_text(css(".toast"), address)
    expect not tab.overflows_horizontally(css("html, .address, dialog, dialog h2, .toast"))
  })
}

// These can turn text around, break or fill a line, pile up over the next one, or pass for an
// address.
table Trick | text: Str {
  override  | "\u{202E}"
  isolate   | "\u{2067}"
  escape    | "\u{2069}\u{202C}\u{202E}"
  hebrew    | "\u{5D0}\u{5D1} "
  new_line  | "\n\u{2029}"
  wide      | "WWWWWWWWWWWWWWWWWWWWWWWW"
  piled     | "a\u{30D}\u{30D}\u{30D}\u{30D}\u{30D}\u{30D}\u{30D}\u{30D}\u{30D}\u{30D}"
  address   | " ann@example.com "
}

test "no name is refused, changes its row's address or gets into a question" (
  tricks: [Trick; 4],
  is_on_phone: Bool,
) with scenarios, test_tabs {
  set_time_limit(5m)
  play(() => {
    _ = joined_as("Ann" + tricks.map(trick => trick.text).join(""), mailbox: "mal")
    _ = joined_as("Ann", mailbox: "lam")
    tab = signed_in("admin").open_tab("/organize/people")
    tab.resize(if is_on_phone { 390 } else { 1_280 }, 800)
    expect tab.is_visible("mal@example.com") and has_its_own_line(tab, "mal@example.com")
    expect not tab.overflows_horizontally(css("html, .list li, .list li > div > *"))

    // It's drawn like an honest neighbor's address, which has the same letters.
    boxes = ["mal", "lam"].map(
      it => tab.bounding_box(css(".list li > div > *", text: "{it}@example.com"))
    )
    expect boxes[0].x == boxes[1].x and boxes[0].height == boxes[1].height

    tab.click("Disable mal@example.com")
    for button in ["Make mal@example.com admin", "Remove the reports of mal@example.com"] {
      tab.click(button)
      expect tab.has_text(css("dialog"), " mal@example.com ")
        and not tab.has_text(css("dialog"), "Ann")
      tab.click("Cancel")
    }

    expect mals_role() == :shopper
  })
}

test "organizers can't give a role, or change their equals or an admin" with scenarios {
  play(() => {
    ((ann, _), _) = (invited("ann", :organizer), invited("bo", :organizer))
    inviting = Server.people.invite("cy", "cy@example.com", :organizer)
    expect ann.send(inviting) fails e and e.kind is :forbidden
    for person in ann.send(Server.people.list()) {
      expect ann.send(Server.people.set_disabled(person.id, true)) fails e and e.kind is :forbidden
    }
  })
}

test "someone who is disabled and then enabled signs in again, and has their list"
    with scenarios, test_tabs {
  play(() => {
    town = set_up_town()
    tab = town.admin.open_tab("/organize/people")
    for step in ["Disable ann@example.com", "Enable ann@example.com"] {
      tab.click(step)
      expect listed(town.ann) fails e and e.kind is :signed_out
    }

    expect listed(signed_in("ann")) == ["1 lb Beans", "1 lb Coffee", "2 lb Rice"]
  })
}

test "an invitation has a row until it's deleted" with scenarios, test_tabs {
  play(() => {
    tab = signed_in("admin").open_tab("/organize/people")
    tab.type("Their name", "Cy")
    tab.type("Their email", "cy@example.com")
    tab.click("Invite")
    expect tab.texts(css(".person > *"))[3..] == ["cy@example.com", "Cy", "shopper, invited"]
    tab.click("Delete cy@example.com")
    expect tab.texts(css(".address")) == ["admin@example.com"]
  })
}

test "an admin can disable another, even the first, but not themselves" with scenarios {
  play(() => {
    ((ann, ann_id), first) = (invited("ann", :admin), signed_in("admin"))
    ann.send(Server.people.set_disabled(id_of(ann, "admin"), true))
    expect first.send(Server.people.list()) fails e and e.kind is :signed_out
    expect ann.send(Server.people.set_disabled(ann_id, true)) fails e and e.kind is :forbidden
  })
}
