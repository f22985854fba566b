// The limit of twelve sizes on a shelf.
import calls
import random
import tasks
import test_tabs { css }
import server/backend
import server/saved_state
import server/scenarios { TestClient, wait }
import ../share/amounts { Amount }
import ../share/money { Price }
import ./comparison
import ./helpers/book { add_staple, add_store, amount, in_pounds, mart_and_rice, pound, report }
import ./helpers/screens { tags }
import ./helpers/users { invited, joined, signed_in }
import ./lists
import ./main { play }
import ./people
import ./price_book
import ./reports { Sighting }
import ./shelves
import ./state { State }

with scenarios, test_tabs

const shelf_is_full = "This shelf is full. Mark a size as no longer sold to make room."

test "a shelf with twelve sizes takes new prices, but no more sizes" {
  play(() => {
    ((mart, rice), ann) = (mart_and_rice(), joined("ann"))
    for pounds in 1..=12 { _ = report(ann, mart, rice, in_pounds(pounds), 1.00) }

    expect report(ann, mart, rice, amount(13, :lb), 1.00) fails e and e.message == shelf_is_full
    _ = report(ann, mart, rice, amount(16, :oz), 2.00)
  })
}

// Mart's shelf of chicken. Ann has priced twelve trays there at $3.00 each, and needs 3 lb.
data Trays { ann: TestClient, mart: Text, chicken: Text }

// The trays are numbers 1 to 12, and weigh from 1.01 lb to 1.12 lb.
fn tray(number: Int) -> Amount { amount(amounts.Hundredths.units(100 + number), :lb) }

fn Trays.new() -> Trays {
  (admin, ann) = (signed_in("admin"), joined("ann"))
  (mart, chicken) = (add_store(admin, "Mart"), add_staple(admin, "Chicken", :lb))
  for number in 1..=12 { _ = report(ann, mart, chicken, tray(number), 3.00) }
  ann.send(Server.lists.add(chicken, amount(3, :lb)))
  Trays { ann, mart, chicken }
}

fn Trays.price(self, pack: Amount, price: Price) { _ = report(@ann, @mart, @chicken, pack, price) }

fn Trays.mark_gone(self, pack: Amount) -> Text {
  @ann.send(Server.reports.mark_gone(@mart, @chicken, pack))
}

// The tags that aren't grayed, from the smallest.
fn Trays.counting(self) -> List<Text> {
  shelf = @ann.send(Server.price_book.of_staple(@chicken)).shelves[0]
  shelf.tags.filter(tag => tag.is_fresh).map(tag => "{tag.pack.label()} at {tag.price}")
}

// What Ann is told to buy.
fn Trays.bought(self) -> Text {
  route = @ann.send(Server.comparison.mine())?.one_stop else return "nothing"
  purchases = route.stops[0].picks[0].basket.purchases
  packs = purchases.map(it => "{it.count} × {it.offer.pack.label()}")
  "{packs.sorted().join(" + ")} = {route.total}"
}

test "a shelf whose sizes are all gone takes a new one" {
  play(() => {
    shelf = Trays()
    for number in 1..=12 { _ = shelf.mark_gone(tray(number)) }
    shelf.price(amount(2, :lb), 6.00)
    expect shelf.bought() == "2 × 2 lb = 12.00"
  })
}

test "a size that's marked gone gives up its place, and needs one to come back" {
  play(() => {
    shelf = Trays()
    expect shelf.price(amount(2, :lb), 5.00) fails e and e.message == shelf_is_full
    shelf.price(tray(5), 2.90)
    gone = shelf.mark_gone(tray(1))
    shelf.price(amount(2, :lb), 5.00)
    expect shelf.bought() == "1 × 1.05 lb + 1 × 2 lb = 7.90"

    for person in [copy shelf.ann, invited("olga", :organizer).0] {
      expect person.send(Server.reports.remove(gone)) fails e and e.message == shelf_is_full
    }

    expect shelf.ann.send(Server.reports.history(shelf.chicken)).any(past => past.id == gone)
    expect shelf.price(tray(1), 3.10) fails e and e.message == shelf_is_full
    _ = shelf.mark_gone(tray(2))
    shelf.ann.send(Server.reports.remove(gone))
    expect shelf.counting().size == 12 and shelf.counting()[0] == "1.01 lb at 3.00"
  })
}

test "removing all of a prankster's reports brings back every price, even beyond twelve" {
  play(() => {
    (shelf, (mal, mal_id), (olga, _)) = (Trays(), invited("mal"), invited("olga", :organizer))
    _ = mal.send(Server.reports.mark_gone(shelf.mart, shelf.chicken, tray(1)))
    shelf.price(amount(2, :lb), 5.00)
    olga.send(Server.people.set_disabled(mal_id, true))
    olga.send(Server.reports.remove_all_by(mal_id))
    expect shelf.counting().size == 13 and shelf.bought().ends_with(" + 1 × 2 lb = 8.00")

    for number in [1, 2] {
      expect shelf.price(amount(5, :lb), 9.00) fails e and e.message == shelf_is_full
      _ = shelf.mark_gone(tray(number))
    }

    shelf.price(amount(5, :lb), 9.00)
  })
}

test "a price that has lapsed holds no place, and needs one to be the same again" {
  play(() => {
    var shelf = Trays()
    wait(24h * 31)
    shelf.ann = signed_in("ann")
    for number in 1..=12 { shelf.price(amount(tray(number).quantity + 1, :lb), 5.00) }

    tab = shelf.ann.open_tab("/stores/{shelf.mart}")
    tab.click("Same price for 1.01 lb of Chicken at Mart")
    expect tab.has_text(css("body"), shelf_is_full) and tab.count(css(".tag.stale")) == 12
  })
}

test "a shelf takes a new price after its old tags are cleared away" {
  play(() => {
    ((mart, rice), ann) = (mart_and_rice(), joined("ann"))
    for pounds in 1..=12 { _ = report(ann, mart, rice, in_pounds(pounds), 1.00) }

    wait(24h * 31)
    tab = joined("bo").open_tab("/stores/{mart}")
    for pounds in 1..=12 {
      tab.click("Change {pounds} lb of Rice at Mart")
      tab.click("No longer sold")
    }

    tab.click("Add a pack of Rice at Mart")
    tab.type("Pack size", "1.5")
    tab.type("Price of one pack ($)", "3")
    tab.click("Report price")
    expect tags(tab) == ["$3.00", "1.5 lb", "$2.00/lb"]
  })
}

test "the page says why, if there's no room to undo, remove or add" {
  play(() => {
    shelf = Trays()
    tab = shelf.ann.open_tab("/prices/{shelf.chicken}")
    tab.click("Change 1.01 lb of Chicken at Mart")
    tab.click("No longer sold")
    shelf.price(amount(2, :lb), 5.00)
    wait(1s)
    match each("undo", "remove", "add") {
      "undo" => tab.click("Undo")
      "remove" => {
        tab.click(css("tbody tr:nth-child(2) button"))
        tab.click("Remove it")
      }
      else => {
        tab.click("Add a pack of Chicken at Mart")
        tab.type("Pack size", "1.01")
        tab.type("Price of one pack ($)", "3")
        tab.click("Report price")
      }
    }

    expect tab.has_text(css("body"), shelf_is_full) and shelf.counting()[0] == "1.02 lb at 3.00"
  })
}

test "of two new sizes and an undo at the same moment, just one gets the last place" {
  play(() => {
    shelf = Trays()
    gone = shelf.mark_gone(tray(1))
    simulate(only: [], () => {
      replies = tasks.map_index(3, i => {
        if i == 0 { return shelf.ann.post_call(Server.reports.remove(gone)) }
        sighting = Sighting { pack: tray(12 + i), price: 3.00 }
        shelf.ann.post_call(Server.reports.add(shelf.mart, shelf.chicken, sighting))
      })

      expect replies.count(reply => reply.contains(shelf_is_full)) == 2
    })

    expect shelf.counting().size == 12
  })
}

data Sent { id: Text, pounds: Int, has_price: Bool, day: Int }

// The sizes whose latest report is a price from the last 30 days.
fn sizes_that_count(sent: [Sent], day: Int) -> List<Int> {
  List.filled_by(20, i => i + 1).filter(pounds => {
    sent.last_where(it => it.pounds == pounds) is some(last)
      and last.has_price
      and last.day >= day - 30
  })
}

test "a change is refused just if it adds a size to twelve or more that count" (seed: u32) {
  var rng = random.new(seed), db = State {}, sent = List<Sent>(), day = 100
  db.stores.put("mart", state.Store { name: "Mart", address: "" })
  db.staples.put("rice", state.Staple { name: "Rice", aisle: :pantry, usual: pound })
  for _ in 0..5 {
    day += [1, 15, 30, 31][rng.below(4)]
    var tx = saved_state.fake_tx("ann", Moment.epoch() + 24h * day)
    for _ in 0..50 {
      (counting, pounds) = (sizes_that_count(sent, day), 1 + rng.below(20))
      pack = if rng.chance(0.5) {
        in_pounds(pounds)
      } else {
        amount(pound.quantity * pounds * 16, :oz)
      }

      if not sent.is_empty() and rng.chance(0.25) {
        var rest = copy sent
        id = rest.remove(sent.size - 1 - rng.below(min(sent.size, 40))).id
        if counting.size < 12 or sizes_that_count(rest, day).all(it => counting.has(it)) {
          reports.remove(backend.fake_user("ann"), edit db, tx.now, id)
        } else {
          expect reports.remove(
            backend.fake_user("ann"),
            edit db,
            tx.now,
            id,
          ) fails calls.CallError(e) and e.message == shelf_is_full

          // Removing all of someone's reports does this anyway, which overfills the shelf.
          db.reports.remove(id)
        }

        sent = rest
      } else if rng.chance(0.3) {
        id = reports.mark_gone(edit db, edit tx, "mart", "rice", pack)
        sent.push(Sent { id, pounds, has_price: false, day })
      } else if counting.size < 12 or counting.has(pounds) {
        id = reports.add(edit db, edit tx, "mart", "rice", Sighting { pack, price: 1.00 })
        sent.push(Sent { id, pounds, has_price: true, day })
      } else {
        expect reports.add(edit db, edit tx, "mart", "rice", Sighting { pack, price: 1.00 }) fails _
      }

      expect shelves.offers_at(db, "mart", "rice", tx.now).size == sizes_that_count(sent, day).size
    }
  }
}
