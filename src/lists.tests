import tasks
import test_tabs { css }
import server/scenarios { kill, start, wait }
import ./helpers/book { add_staple, amount, mart_and_rice }
import ./helpers/shoppers { listed }
import ./helpers/town { set_up_town }
import ./helpers/users { joined, signed_in }
import ./main { play }
import ./sample
import ./staples

with scenarios, test_tabs

// ## Items

test "a shopper adds staples, changes an amount, removes one and undoes that" {
  play(() => {
    signed_in("admin").send(Server.sample.load())
    ann = joined("ann")
    tab = ann.open_tab("/")
    tab.type("Add a staple", "milk")
    tab.press("enter")
    tab.click("Add Apples")
    expect tab.texts(css(".item .name")) == ["Apples", "Whole milk"]
      and not tab.is_visible("Add Apples")
    expect tab.value("Amount of Apples") == "1"

    tab.type("Amount of Whole milk", "lots")
    tab.press("tab")
    expect tab.is_visible("Enter a plain number such as 1.50, with at most 2 decimal places.")
    tab.type("Amount of Whole milk", "0")
    tab.press("tab")
    expect tab.is_visible("Enter a number from 0.1 to 9,999.")
    tab.type("Amount of Whole milk", "2.5")
    tab.type("Unit of Whole milk", "liter")
    expect listed(ann) == ["1 lb Apples", "2.5 L Whole milk"]
    expect not tab.is_visible("Enter a number from 0.1 to 9,999.")

    milk = copy ann.send(Server.lists.mine())[1]
    ann.send(Server.lists.set_in_cart(milk.staple.id, milk.amount, true))
    tab.reload()
    tab.click("Remove Whole milk")
    expect listed(ann) == ["1 lb Apples"]
    tab.click("Undo")
    expect listed(ann) == ["1 lb Apples", "2.5 L Whole milk, checked"]
  })
}

test "each shopper has their own list, which lasts through a restart" {
  play(() => {
    ((_, rice), ann, bo) = (mart_and_rice(), joined("ann"), joined("bo"))
    ann.send(Server.lists.add(rice, amount(3, :lb)))
    expect bo.send(Server.lists.set_amount(rice, amount(9, :lb))) fails e
      and e.message == "That's no longer on your list."
    expect bo.send(Server.lists.remove(rice)) is none
    bo.send(Server.lists.add(rice, amount(1, :kg)))
    kill()
    start([])
    expect listed(ann) == ["3 lb Rice"]
      and listed(bo) == ["1 kg Rice"]
      and listed(signed_in("admin")).is_empty()
  })
}

test "a list takes no amount in the wrong measure, and no retired staple" {
  play(() => {
    ((_, rice), ann) = (mart_and_rice(), joined("ann"))
    expect ann.send(Server.lists.add(rice, amount(1, :liter))) fails e
      and e.message == "Measure Rice by weight."
    ann.send(Server.lists.add(rice, amount(3, :lb)))
    expect ann.send(Server.lists.set_amount(rice, amount(1, :liter))) fails e
      and e.message == "Measure Rice by weight."

    signed_in("admin").send(Server.staples.set_retired(rice, true))
    expect joined("bo").send(Server.lists.add(rice, amount(1, :lb))) fails e
      and e.message == "An organizer has retired Rice."
    expect listed(ann) == ["3 lb Rice"]
  })
}

test "two devices can add at once, and adding again doesn't change an amount" {
  play(() => {
    (admin, ann) = (signed_in("admin"), joined("ann"))
    ids = ["Oats", "Rice"].map(name => add_staple(admin, name, :lb))
    devices = [copy ann, signed_in("ann")]
    simulate(only: [], () => {
      _ = tasks.map_index(2, i => devices[i].post_call(Server.lists.add(ids[i], amount(3, :lb))))
    })

    ann.send(Server.lists.add(ids[0], amount(1, :lb)))
    expect listed(ann) == ["3 lb Oats", "3 lb Rice"]
  })
}

// ## Check marks, before a trip is started

test "a checked box lasts until its amount changes, or all are unchecked" {
  play(() => {
    town = set_up_town()
    tab = town.ann.open_tab("/trip")
    tab.click("Coffee in the cart")
    tab.click("Rice in the cart")
    town.ann.send(Server.lists.set_amount(town.rice, amount(4, :lb)))
    tab.reload()
    expect tab.texts(css(".in-cart b")) == ["Coffee"] and tab.is_checked("Coffee in the cart")
    tab.click("Uncheck all")
    expect not tab.is_checked("Coffee in the cart") and tab.count(css(".pick")) == 3
  })
}

test "a check mark that arrives late doesn't check off a larger amount" {
  play(() => {
    town = set_up_town()
    tab = town.ann.open_tab("/trip")
    tab.set_network(:late_request(3s))
    tab.click("Rice in the cart")
    town.ann.send(Server.lists.set_amount(town.rice, amount(10, :lb)))
    tab.set_network(:ok)
    wait(10s)
    expect not tab.is_checked("Rice in the cart")
    expect tab.has_text(css("body"), "Your list now has 10 lb of Rice, so it wasn't checked off.")
  })
}
