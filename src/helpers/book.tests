// Filling the price book with stores, staples and reports.
import server/scenarios { TestClient }
import ../../share/aisles { Aisle }
import ../../share/amounts { Amount, Hundredths, Quantity, Unit }
import ../../share/money { Price }
import ../reports { Sighting }
import ../staples
import ../stores
import ./users { signed_in }

// For a test that runs with no server, and so has no clock.
pub const today = Moment.epoch() + 24h * 1_000

pub fn amount(quantity: Quantity, unit: Unit) -> Amount { Amount { quantity, unit } }

pub fn in_pounds(pounds: Int) -> Amount { amount(Hundredths.units(100 * pounds), :lb) }

pub const pound = amount(1, :lb)

pub fn add_store(organizer: TestClient, name: Str) -> Text {
  organizer.send(Server.stores.add(stores.Details { name, address: "" }))
}

pub fn add_staple(organizer: TestClient, name: Str, unit: Unit, aisle: Aisle = :pantry) -> Text {
  organizer.send(Server.staples.add(staples.Details { name, aisle, usual: amount(1, unit) }))
}

pub fn report(
  shopper: TestClient,
  store_id: Str,
  staple_id: Str,
  pack: Amount,
  price: Price,
) -> Text {
  shopper.send(Server.reports.add(store_id, staple_id, Sighting { pack, price }))
}

// Lists one store and one staple, and returns their ids.
pub fn mart_and_rice() -> (Text, Text) {
  admin = signed_in("admin")
  (add_store(admin, "Mart"), add_staple(admin, "Rice", :lb))
}
