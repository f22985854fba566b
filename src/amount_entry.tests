// Entering a number and a unit in a row of My list.
import random
import test_tabs { BrowserTab, css, open_blank_tab }
import server/scenarios { TestClient, becomes_true, wait }
import ./helpers/book { add_staple, amount, mart_and_rice }
import ./helpers/shoppers { listed }
import ./helpers/users { joined, sign_in_by_form, signed_in }
import ./lists
import ./main { play }
import ./sample

with scenarios, test_tabs

test "an amount is saved as the shopper writes it, with the unit that they then pick" {
  (language, typed, unit, expected) =
    each(("en-US", "1,000", "g", "1000 g Rice"), ("de", "1,5", "kg", "1.5 kg Rice"))
  play(() => {
    (_, ann, tab) = (mart_and_rice(), joined("ann"), open_blank_tab())
    tab.set_language(language)
    tab.visit("/")
    sign_in_by_form(tab, "ann", "a-password")
    tab.click("Add Rice")
    tab.type("Amount of Rice", typed)
    tab.type("Unit of Rice", unit)
    expect listed(ann) == [expected]
  })
}

test "no unit is saved with a number that the row no longer shows" {
  play(() => {
    (_, ann) = (mart_and_rice(), joined("ann"))
    tab = ann.open_tab("/")
    tab.click("Add Rice")
    tab.type("Amount of Rice", each("500g", "10000", ""))
    tab.type("Unit of Rice", "g")
    expect listed(ann) == ["1 lb Rice"]
    tab.type("Amount of Rice", "500")
    tab.press("enter")
    expect listed(ann) == ["500 g Rice"]
  })
}

const half_an_egg = "Enter a whole number of Large eggs."

// Everything that the page is warning of, at a field or anywhere else.
fn messages(tab: BrowserTab) -> List<Text> {
  tab.texts(css(".field-error, .form-error, #notices > *"))
}

fn amount_shown(tab: BrowserTab, name: Str) -> Text {
  "{tab.value("Amount of {name}")} {tab.value("Unit of {name}")}"
}

// Returns Ann, and her page with 12 ct of the sample's eggs.
fn needing_eggs() -> (TestClient, BrowserTab) {
  signed_in("admin").send(Server.sample.load())
  ann = joined("ann")
  tab = ann.open_tab("/")
  tab.type("Add a staple", "Large eggs")
  tab.press("enter")
  (ann, tab)
}

test "a number that doesn't suit its unit waits for the unit that's picked next" {
  ((typed, cost), is_slow) = (each(("1.5", "$5.08"), ("0.5", "$1.89")), each(false, true))
  play(() => {
    (ann, tab) = needing_eggs()
    if is_slow { tab.set_network(:late_reply(1.5s)) }
    tab.type("Amount of Large eggs", typed)
    tab.press("tab")
    wait(1s)
    expect amount_shown(tab, "Large eggs") == "{typed} count" and messages(tab) == [half_an_egg]
    expect listed(ann) == ["12 ct Large eggs"]

    tab.type("Unit of Large eggs", "dozen")
    wait(5s)
    expect listed(ann) == ["{typed} dozen Large eggs"] and messages(tab).is_empty()
    expect tab.is_visible("It's {cost} at Northside Foods.")
  })
}

test "a number that suits neither unit isn't saved, even by coming back to the page" {
  way_back = each("reload", "back", "link")
  play(() => {
    (ann, tab) = needing_eggs()
    tab.type("Amount of Large eggs", "1.3")
    tab.type("Unit of Large eggs", "dozen")
    expect amount_shown(tab, "Large eggs") == "1.3 dozen" and messages(tab) == [half_an_egg]

    if way_back != "reload" { tab.click("Prices") }
    match way_back {
      "reload" => tab.reload()
      "back" => tab.back()
      else => tab.click("My list")
    }

    wait(5s)
    expect listed(ann) == ["12 ct Large eggs"]
    if way_back == "reload" { expect amount_shown(tab, "Large eggs") == "12 count" }
  })
}

test "a unit that doesn't suit its number waits for the number that's typed next" {
  play(() => {
    (ann, tab) = needing_eggs()
    tab.type("Unit of Large eggs", "dozen")
    tab.type("Amount of Large eggs", "1.5")
    tab.type("Unit of Large eggs", "count")
    tab.type("Amount of Large eggs", "18")
    tab.press("enter")
    expect listed(ann) == ["18 ct Large eggs"] and messages(tab).is_empty()
  })
}

test "Back doesn't save a refused number with the unit that the row had before" {
  play(() => {
    (ann, tab) = needing_eggs()
    tab.type("Amount of Large eggs", "1.5")
    tab.type("Unit of Large eggs", "dozen")
    tab.reload()
    tab.type("Unit of Large eggs", "count")
    tab.type("Amount of Large eggs", "0.5")
    tab.click("Prices")
    tab.back()
    wait(5s)
    expect listed(ann) == ["1.5 dozen Large eggs"]
  })
}

test "a refused number and its message go when their item is removed" {
  play(() => {
    (ann, tab) = needing_eggs()
    tab.type("Amount of Large eggs", "1.5")
    for step in ["Remove Large eggs", "Undo"] { tab.click(step) }
    expect listed(ann) == ["12 ct Large eggs"] and messages(tab).is_empty()
  })
}

test "leaving a row that's saved sends nothing, so another device's amount stands" {
  play(() => {
    (ann, tab) = needing_eggs()
    tab.type("Amount of Large eggs", "1.5")
    tab.type("Unit of Large eggs", "dozen")
    tab.focus("Amount of Large eggs")
    eggs = ann.send(Server.lists.mine())[0].staple.id
    tab.set_network(:offline)
    ann.send(Server.lists.set_amount(eggs, amount(6, :count)))
    tab.press("tab")
    tab.set_network(:ok)
    wait(10s)
    expect listed(ann) == ["6 ct Large eggs"]
  })
}

// Each number, with the units in which it's a whole number of eggs.
const numbers: List<(Text, List<Text>)> = [
  ("12", ["count", "dozen"]),
  ("3", ["count", "dozen"]),
  ("1.5", ["dozen"]),
  ("0.25", ["dozen"]),
  ("1.3", []),
  ("0", []),
  ("lots", []),
]

test "a row keeps what's entered in any order, and saves the last number and unit that suited" (
  seed: u32,
) {
  set_time_limit(2m)
  play(() => {
    var rng = random.new(seed), number = 0, unit = "count", expected = "12 ct Large eggs"
    (ann, tab) = needing_eggs()
    for _ in 0..8 {
      if rng.chance(0.4) {
        tab.set_network(
          if rng.chance(0.5) { :late_request(1.5s) } else { :late_reply(1.5s) },
          optional: true,
        )
      }

      if rng.chance(0.6) {
        number = rng.below(numbers.size)
        tab.type("Amount of Large eggs", numbers[number].0)
        tab.press(if rng.chance(0.5) { "enter" } else { "tab" })
      } else {
        unit = if unit == "count" { "dozen" } else { "count" }
        tab.type("Unit of Large eggs", unit)
      }

      (typed, suits) = (numbers[number].0, numbers[number].1.has(unit))
      if suits {
        expected = "{typed} {unit.replace("count", "ct")} Large eggs"
      }

      wait(1s * rng.below(3))
      expect amount_shown(tab, "Large eggs") == "{typed} {unit}"
      expect tab.count(css(".field-error")) == if suits { 0 } else { 1 }
    }

    wait(20s)
    expect listed(ann) == [expected] and messages(tab) == tab.texts(css(".field-error"))
  })
}

test "a message about an amount doesn't move the button that's being pressed" {
  play(() => {
    signed_in("admin").send(Server.sample.load())
    tab = joined("ann").open_tab("/")
    tab.resize(each(390, 1_280), 800)
    for name in ["Apples", "Butter"] { tab.click("Add {name}") }
    height = tab.bounding_box(css(".items")).height
    tab.type("Amount of Apples", "lots")
    tab.click("Buy later: Butter")
    expect tab.count(css(".field-error")) == 1 and tab.is_visible("Buy now: Butter")
    expect tab.bounding_box(css(".items")).height == height
  })
}

test "a row ends up showing what's saved, after slow saves, a refusal or another device" {
  play(() => {
    (eggs, ann) = (add_staple(signed_in("admin"), "Eggs", :count), joined("ann"))
    tab = ann.open_tab("/")
    tab.click("Add Eggs")
    tab.set_network(:late_request(2s))
    tab.type("Unit of Eggs", "dozen")
    tab.type("Amount of Eggs", "1.5")
    tab.press("enter")
    tab.set_network(:ok)
    wait(10s)
    expect listed(ann) == ["1.5 dozen Eggs"]

    tab.type("Unit of Eggs", "count")
    expect tab.has_text(css("body"), "Enter a whole number of Eggs.")
    expect tab.value("Amount of Eggs") == "1.5" and tab.value("Unit of Eggs") == "count"

    ann.send(Server.lists.set_amount(eggs, amount(6, :count)))
    expect becomes_true(10s, () => tab.value("Amount of Eggs") == "6")
    expect tab.value("Unit of Eggs") == "count"
  })
}
