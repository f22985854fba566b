import test_tabs { css }
import server/scenarios
import ./helpers/screens { banner, chart }
import ./helpers/users { joined, signed_in }
import ./main { play }

test "an organizer can load the sample, but only into an empty book" with scenarios, test_tabs {
  play(() => {
    expect joined("ann").send(Server.sample.load()) fails e and e.kind is :forbidden
    admin = signed_in("admin")
    tab = admin.open_tab("/organize")
    tab.click("Load sample data")
    expect tab.count(css(".list li")) == 4 and not tab.is_visible("Load sample data")
    expect admin.send(Server.sample.load()) fails e
      and e.message.starts_with("Sample data can only")
  })
}

// This is README.md's example.
test "on the sample, a second stop saves $6.30 on eight staples" with scenarios, test_tabs {
  play(() => {
    tab = signed_in("admin").open_tab("/")
    for step in ["Organize", "Load sample data", "My list"] { tab.click(step) }
    for name in [
      "Apples", "Bananas", "Potatoes", "Sandwich bread", "Chicken thighs", "Butter", "Large eggs",
      "Whole milk",
    ] {
      tab.click("Add {name}")
    }

    expect banner(tab) == [
      "Worth the trip: a second stop saves $6.30",
      "It's $20.12 at Bargain Barn and Green Grocer Co-op, or $26.42 at Northside Foods alone.",
    ]
    expect chart(tab) == [
      "Bargain Barn + Green Grocer Co-op | Cheapest pair | $20.12",
      "Northside Foods | Cheapest store | $26.42",
      "Green Grocer Co-op | $27.52",
      "Bargain Barn | $28.28",
      "Elm Street Market | $32.62",
    ]
  })
}
