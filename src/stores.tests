import test_tabs { css, open_tab }
import server/scenarios { TestClient, anonymous }
import ./account { join_by_form, joined, signed_in }
import ./main { play }

pub fn add_store(organizer: TestClient, name: Str) -> Text {
  organizer.send(Server.stores.add(Details { name, address: "" }))
}

test "a newcomer sees the stores by name, until they sign out" with scenarios, test_tabs {
  play(() => {
    for name in ["Mart", "corner shop", "Deli"] { _ = add_store(signed_in("admin"), name) }
    tab = open_tab("/")
    join_by_form(tab, "ann")
    expect tab.texts(css("li h2")) == ["corner shop", "Deli", "Mart"]
    tab.click("Account menu")
    tab.click("Sign out")
    expect tab.is_visible("Sign in") and not tab.is_visible("Deli")
  })
}

test "a shopper can't add a store, and a visitor can't see any" with scenarios {
  play(() => {
    expect add_store(joined("ann"), "Mart") fails e and e.kind is :forbidden
    expect anonymous().send(Server.stores.list()) fails e and e.kind is :signed_out
  })
}
