import server/saved_state
import ./helpers/book { amount, pound, today }
import ./reports { Sighting }

const sack = amount(5, :lb)

fn seen(pack: Amount, price: Price?, age: Duration) -> Report {
  Report {
    store_id: "mart",
    staple_id: "rice",
    pack,
    price,
    reporter_id: "ann",
    reported_at: today - age,
  }
}

fn prices(shelf: [Report]) -> List<Price> { offers(shelf, today).map(offer => offer.price) }

test "the latest price of each size counts, even if an earlier one was lower" {
  expect prices([seen(pound, 1.00, 9h), seen(sack, 4.00, 5h), seen(pound, 1.50, 1h)])
    == [4.00, 1.50]
}

test "a pack is the same whichever unit it's reported in" {
  expect prices([seen(pound, 1.00, 1h), seen(amount(16, :oz), 1.50, 1h)]) == [1.50]
}

test "a price counts for exactly 30 days" {
  expect prices([seen(sack, 4.00, 720h + 1ms), seen(pound, 1.00, 720h)]) == [1.00]
}

test "a pack that's gone has no price until it's seen again" {
  expect prices([seen(pound, 1.00, 9h), seen(pound, none, 5h)]).is_empty()
  expect prices([seen(pound, none, 5h), seen(pound, 1.20, 1h)]) == [1.20]
}

test "a price that's newer than a query's clock counts" {
  expect prices([seen(pound, 1.00, 9h), seen(pound, 1.20, -1s)]) == [1.20]
}

// The proof of `offers_at` leaves this case open.
test "of reports made at the same moment, the one that's saved last counts" {
  var db = State {}, tx = saved_state.fake_tx("ann", today)
  db.stores.put("mart", state.Store { name: "Mart", address: "" })
  db.staples.put("rice", state.Staple { name: "Rice", aisle: :pantry, usual: pound })
  for cents in [100, 300, 200] {
    sighting = Sighting { pack: pound, price: money.Usd.units(cents) }
    _ = reports.add(edit db, edit tx, "mart", "rice", sighting)
  }

  expect offers_at(db, "mart", "rice", today) == [Offer { pack: pound, price: 2.00 }]
  _ = reports.mark_gone(edit db, edit tx, "mart", "rice", pound)
  expect offers_at(db, "mart", "rice", today).is_empty()
}

expect prices([]).is_empty()
