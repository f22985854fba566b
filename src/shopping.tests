import calls { Edit }
import tasks
import server/scenarios { TestClient }
import ./account { joined, signed_in }
import ./main { play }
import ./reports { report }
import ./staples { add_staple, amount }
import ./stores { add_store }

with scenarios

pub const pound = amount(1, :lb)

pub data Town {
  admin: TestClient,
  ann: TestClient,
  bo: TestClient,
  barn: Text,
  deli: Text,
  mart: Text,
  rice: Text,
  beans: Text,
  coffee: Text,
  oats: Text,
  tea: Text,
}

// Ann needs 2 lb of Rice, and a pound each of Beans and Coffee. That's $18 at Barn, or $11 if she
// buys the Coffee at Mart.
pub fn set_up_town() -> Town {
  (admin, ann, bo) = (signed_in("admin"), joined("ann"), joined("bo"))
  (mart, deli, barn) =
    (add_store(admin, "Mart"), add_store(admin, "Deli"), add_store(admin, "Barn"))
  shelves: List<(Text, List<Price?>)> = [
    ("Rice", [1, 3, 4]),
    ("Beans", [2, 3, 5]),
    ("Coffee", [14, 12, 7]),
    ("Oats", [2, 1, 3]),
    ("Tea", [none, 4, none]),
  ]

  ids = shelves.map(((name, prices)) => {
    id = add_staple(admin, name, :lb)
    for at, store in [barn, deli, mart] {
      if prices[at] is some(price) { _ = report(bo, store, id, pound, price) }
    }

    id
  })

  [rice, beans, coffee, oats, tea] = ids else never
  ann.send(Server.lists.add(rice, amount(2, :lb)))
  for id in [beans, coffee] { ann.send(Server.lists.add(id, pound)) }
  Town { admin, ann, bo, barn, deli, mart, rice, beans, coffee, oats, tea }
}

pub fn Town.two_stops(self) -> Route {
  @ann.send(Server.comparison.mine())?.two_stops else panic("no pair is offered")
}

// Returns the trip's id.
pub fn Town.start(self) -> Text { @ann.send(Server.shopping.start(@two_stops())) }

pub fn Town.trip(self) -> Trip? { @ann.send(Server.shopping.mine()) }

// ## Starting

const plan_has_changed = "This plan has changed. Look it over and start again."
const already_on_a_trip = "You're already on a trip."

type PlanChange = store | added_item | removed_item | amount | pack | price | empty_list

test "a start is refused if any part of the plan has changed, even at the same total" {
  change = each(PlanChange.all)
  play(() => {
    town = set_up_town()
    (ann, seen) = (town.ann, town.two_stops())
    match change {
      :store => _ = report(town.bo, town.deli, town.coffee, pound, 7.00)
      :added_item => ann.send(Server.lists.add(town.oats, pound))
      :removed_item => ann.send(Server.lists.remove(town.beans))
      :amount => ann.send(Server.lists.set_amount(town.rice, amount(1.5, :lb)))
      :pack => {
        _ = town.bo.send(Server.reports.mark_gone(town.barn, town.beans, pound))
        _ = report(town.bo, town.barn, town.beans, amount(2, :lb), 2.00)
      }
      :price => {
        _ = report(town.bo, town.barn, town.rice, pound, 0.75)
        _ = report(town.bo, town.barn, town.beans, pound, 2.50)
      }
      :empty_list => for id in [town.rice, town.beans, town.coffee] {
        ann.send(Server.lists.remove(id))
      }
    }

    expect ann.send(Server.shopping.start(seen)) fails e and e.message == plan_has_changed
    expect town.trip() is none
  })
}

test "a new name, a check mark or another unit for the same pack doesn't stop a start" {
  play(() => {
    town = set_up_town()
    seen = town.two_stops()
    beans = staples.Details { name: "Beans", aisle: :pantry, usual: pound }
    renamed = staples.Details { ..beans, name: "White beans" }
    _ = town.admin.send(Server.staples.update(town.beans, Edit.of(beans, renamed)))
    _ = report(town.bo, town.barn, town.rice, amount(16, :oz), 1.00)
    town.ann.send(Server.lists.set_in_cart(town.coffee, pound, true))
    _ = town.ann.send(Server.shopping.start(seen))
    expect town.trip()?.total == 11.00 and town.trip()?.spent == 7.00
  })
}

test "of two devices that start at once, only one does" {
  play(() => {
    town = set_up_town()
    (devices, seen) = ([copy town.ann, signed_in("ann")], town.two_stops())
    simulate(only: [], () => {
      replies = tasks.map_index(2, i => devices[i].post_call(Server.shopping.start(seen)))
      expect replies.count(reply => reply.status() == 200) == 1
      expect replies.count(reply => reply.contains(already_on_a_trip)) == 1
    })
  })
}

test "a press on a trip that has ended doesn't touch the next one" {
  play(() => {
    town = set_up_town()
    (ann, ended) = (town.ann, town.start())
    ann.send(Server.shopping.cancel(ended))
    _ = town.start()
    before = town.trip()
    replies = [ann.post_call(Server.shopping.cancel(ended))]
    expect replies.all(reply => reply.contains("That trip has already ended."))
    expect town.trip() == before
  })
}
