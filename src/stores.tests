import test_tabs { css, open_tab }
import server/scenarios { anonymous }
import ./helpers/book { add_store }
import ./helpers/users { invited, join_by_form, joined, signed_in }
import ./main { play }

test "a newcomer sees the stores by name, until they sign out" with scenarios, test_tabs {
  play(() => {
    for name in ["Mart", "corner shop", "Deli"] { _ = add_store(signed_in("admin"), name) }
    tab = open_tab("/stores")
    join_by_form(tab, "ann")
    expect tab.texts(css("li h2")) == ["corner shop", "Deli", "Mart"]
    tab.click("Account menu")
    tab.click("Sign out")
    expect tab.is_visible("Sign in") and not tab.is_visible("Deli")
  })
}

test "a shopper can't change the stores, and a visitor can't see them" with scenarios, test_tabs {
  play(() => {
    (ann, mart) = (joined("ann"), add_store(signed_in("admin"), "Mart"))
    renaming = Edit.of(Details { name: "Mart", address: "" }, Details { name: "Mine", address: "" })
    expect add_store(ann, "Deli") fails e and e.kind is :forbidden
    expect ann.send(Server.stores.update(mart, renaming)) fails e and e.kind is :forbidden
    expect ann.send(Server.stores.set_retired(mart, true)) fails e and e.kind is :forbidden
    expect anonymous().send(Server.stores.list()) fails e and e.kind is :signed_out

    tab = ann.open_tab("/organize")
    expect tab.is_visible("This part is for organizers.")
    expect not tab.is_visible("Organize") and not tab.is_visible("Add a store")
  })
}

test "an organizer adds, edits, retires and restores a store" with scenarios, test_tabs {
  play(() => {
    tab = invited("olu", :organizer).0.open_tab("/organize")
    tab.click("Add a store")
    tab.type("Name", " ")
    tab.click("Add store")
    expect tab.is_visible("Enter a name of up to 40 characters.")
    tab.type("Name", "Mart")
    tab.click("Add store")
    tab.click("Edit Mart")
    tab.type("Address", "1 Elm St")
    tab.click("Save")
    expect tab.texts(css("li small")) == ["1 Elm St"]
    tab.click("Retire Mart")
    expect tab.is_visible("Retired")
    tab.click("Restore Mart")
    expect not tab.is_visible("Retired")
  })
}

test "no two stores in use have the same name" with scenarios {
  play(() => {
    admin = signed_in("admin")
    mart = add_store(admin, "Mart")
    expect add_store(admin, " MART") fails e and e.message == "There's already a store called Mart."
    admin.send(Server.stores.set_retired(mart, true))
    _ = add_store(admin, "mart")
    expect admin.send(Server.stores.set_retired(mart, false)) fails e
      and e.message == "There's already a store called mart."
  })
}

test "an edit from a screen that's behind doesn't undo another organizer's" with scenarios {
  play(() => {
    (admin, (olu, _)) = (signed_in("admin"), invited("olu", :organizer))
    (mart, seen) = (add_store(admin, "Mart"), Details { name: "Mart", address: "" })
    _ = olu.send(Server.stores.update(mart, Edit.of(seen, Details { ..seen, name: "Big Mart" })))
    late = Server.stores.update(mart, Edit.of(seen, Details { ..seen, address: "1 Elm St" }))
    expect admin.send(late) fails e and e.code == "changed_elsewhere"
  })
}
