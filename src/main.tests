// Scenes run the real main on a simulated network, disk and clock.
import test_tabs { css }
import server/scenarios
import ./helpers/users { joined, signed_in }
import ./sample

// Starts the server and runs a scene. Put any settings that the server needs here, as in "LIMIT=5".
pub fn play(scene: fn()) {
  settings: [Str] = [
    "ADMIN_EMAIL=admin@example.com",
    "ADMIN_PASSWORD=a-password",
    "SMTP={scenarios.mail_relay_address("smtp")}",
    "MAIL_FROM=app@example.com",
    "SITE_URL=https://app.example",
  ]

  scenarios.run(main, settings: settings, scene)
}

test "each link in the menu leads to its screen" with scenarios, test_tabs {
  play(() => {
    tab = signed_in("admin").open_tab("/account")
    for name in ["My list", "My trip", "Prices", "Stores", "Organize"] {
      tab.click(name)
      expect tab.texts(css("header [aria-current], h1")) == [name, name]
    }
  })
}

test "a shopper who presses things at random breaks nothing" with scenarios, test_tabs {
  set_time_limit(5m)
  play(() => {
    signed_in("admin").send(Server.sample.load())
    tab = joined("ann").open_tab("/")
    for name in ["Apples", "Butter"] { tab.click("Add {name}") }
    tab.run_random_steps(40)
  })
}
