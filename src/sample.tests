import test_tabs { css }
import server/scenarios
import ./helpers/users { joined, signed_in }
import ./main { play }

test "an organizer can load the sample, but only into an empty book" with scenarios, test_tabs {
  play(() => {
    expect joined("ann").send(Server.sample.load()) fails e and e.kind is :forbidden
    admin = signed_in("admin")
    tab = admin.open_tab("/organize")
    tab.click("Load sample data")
    expect tab.count(css(".list li")) == 4 and not tab.is_visible("Load sample data")
    expect admin.send(Server.sample.load()) fails e
      and e.message.starts_with("Sample data can only")
  })
}
