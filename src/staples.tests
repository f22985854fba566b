import test_tabs { css }
import server/scenarios
import ./helpers/book { add_staple, amount }
import ./helpers/users { joined, signed_in }
import ./main { play }

with scenarios

const rice = Details { name: "Rice", aisle: :pantry, usual: amount(1, :lb) }

test "an organizer adds and edits a staple, and they're listed by aisle" with test_tabs {
  play(() => {
    admin = signed_in("admin")
    _ = add_staple(admin, "Beans", :oz)
    tab = admin.open_tab("/organize/staples")
    tab.click("Add a staple")
    tab.type("Name", "beans")
    tab.type("Aisle", "dairy")
    tab.type("Usual amount", "0")
    tab.type("Unit", "gallon")
    tab.click("Add staple")
    expect tab.is_visible("Enter a number from 0.1 to 9,999.")
    tab.type("Usual amount", "0.5")
    tab.click("Add staple")
    expect tab.is_visible("There's already a staple called Beans.")
    tab.type("Name", "Milk")
    tab.click("Add staple")
    expect tab.texts(css("li small"))
      == ["Dairy and eggs · usually 0.5 gal", "Pantry · usually 1 oz"]

    tab.click("Edit Beans")
    tab.type("Usual amount", "15")
    tab.click("Save")
    tab.click("Retire Milk")
    expect tab.is_visible("Pantry · usually 15 oz") and tab.is_visible("Restore Milk")
  })
}

test "a staple can change its unit, but not its measure" {
  play(() => {
    admin = signed_in("admin")
    id = add_staple(admin, "Rice", :lb)
    by_volume = Edit.of(rice, Details { ..rice, usual: amount(1, :liter) })
    expect admin.send(Server.staples.update(id, by_volume)) fails e
      and e.message.starts_with("Rice is measured by weight.")
    _ = admin.send(Server.staples.update(id, Edit.of(rice, Details {
      ..rice,
      usual: amount(1, :kg),
    })))
  })
}

test "a shopper can't change the staples" {
  play(() => {
    (ann, id) = (joined("ann"), add_staple(signed_in("admin"), "Rice", :lb))
    renaming = Edit.of(rice, Details { ..rice, name: "Oats" })
    expect add_staple(ann, "Oats", :lb) fails e and e.kind is :forbidden
    expect ann.send(Server.staples.update(id, renaming)) fails e and e.kind is :forbidden
    expect ann.send(Server.staples.set_retired(id, true)) fails e and e.kind is :forbidden
  })
}
