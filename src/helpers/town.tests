// The town that most scenes about lists and trips are set in.
import test_tabs { BrowserTab }
import server/scenarios { TestClient }
import ../../share/money { Price }
import ../comparison { Route }
import ../lists
import ../shopping { Trip }
import ./book { add_staple, add_store, amount, pound, report }
import ./users { joined, signed_in }

pub data Town {
  admin: TestClient,
  ann: TestClient,
  bo: TestClient,
  barn: Text,
  deli: Text,
  mart: Text,
  rice: Text,
  beans: Text,
  coffee: Text,
  oats: Text,
  tea: Text,
}

// Ann needs 2 lb of Rice, and a pound each of Beans and Coffee. That's $18 at Barn, or $11 if she
// buys the Coffee at Mart. Bo has reported each price, for a pack of 1 lb at Barn, Deli and Mart.
pub fn set_up_town() -> Town {
  (admin, ann, bo) = (signed_in("admin"), joined("ann"), joined("bo"))
  (mart, deli, barn) =
    (add_store(admin, "Mart"), add_store(admin, "Deli"), add_store(admin, "Barn"))
  shelves: List<(Text, List<Price?>)> = [
    ("Rice", [1, 3, 4]),
    ("Beans", [2, 3, 5]),
    ("Coffee", [14, 12, 7]),
    ("Oats", [2, 1, 3]),
    ("Tea", [none, 4, none]),
  ]

  ids = shelves.map(((name, prices)) => {
    id = add_staple(admin, name, :lb)
    for at, store in [barn, deli, mart] {
      if prices[at] is some(price) { _ = report(bo, store, id, pound, price) }
    }

    id
  })

  [rice, beans, coffee, oats, tea] = ids else never
  ann.send(Server.lists.add(rice, amount(2, :lb)))
  for id in [beans, coffee] { ann.send(Server.lists.add(id, pound)) }
  Town { admin, ann, bo, barn, deli, mart, rice, beans, coffee, oats, tea }
}

pub fn Town.two_stops(self) -> Route {
  @ann.send(Server.comparison.mine())?.two_stops else panic("no pair is offered")
}

// Returns the trip's id.
pub fn Town.start(self) -> Text { @ann.send(Server.shopping.start(@two_stops())) }

pub fn Town.trip(self) -> Trip? { @ann.send(Server.shopping.mine()) }

// Ann's page, just after she has started the two stops.
pub fn Town.tab_on_trip(self) -> BrowserTab {
  _ = @start()
  @ann.open_tab("/trip")
}

pub fn Town.add_for_later(self, staple_id: Text) {
  @ann.send(Server.lists.add(staple_id, pound))
  @ann.send(Server.lists.set_for_later(staple_id, true))
}
