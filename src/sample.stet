// A made-up neighborhood, which an organizer can load to try the app.
import calls
import server/backend { Staff, Tx }
import ../share/aisles { Aisle }
import ../share/amounts { Amount, Quantity, Unit }
import ../share/money { Price }
import ./state { Name, Report, Staple, State, Store }

const sample_stores: List<Store> = [
  Store { name: "Bargain Barn", address: "900 Depot Road" },
  Store { name: "Elm Street Market", address: "41 Elm Street" },
  Store { name: "Green Grocer Co-op", address: "7 Orchard Lane" },
  Store { name: "Northside Foods", address: "2200 North Avenue" },
]

// `prices` has one for each store above. A pack's reports are `days_ago` old, or a few days more.
data SamplePack { pack: Amount, prices: List<Price?>, days_ago: Int }
data SampleStaple { name: Name, aisle: Aisle, packs: List<SamplePack> }

fn pack(
  quantity: Quantity,
  unit: Unit,
  take prices: List<Price?>,
  days_ago: Int = 1,
) -> SamplePack {
  SamplePack { pack: Amount { quantity, unit }, prices, days_ago }
}

// Its first pack is its usual amount.
fn staple(name: Name, aisle: Aisle, take packs: List<SamplePack>) -> SampleStaple {
  SampleStaple { name, aisle, packs }
}

const sample_staples: List<SampleStaple> = [
  staple("Apples", :produce, [
    pack(1, :lb, [none, 2.29, 1.19, 1.99]),
    pack(3, :lb, [5.49, 5.99, 2.99, 4.99], days_ago: 4),
  ]),
  staple("Bananas", :produce, [pack(1, :lb, [0.65, 0.79, 0.49, 0.69])]),
  staple("Potatoes", :produce, [
    pack(5, :lb, [4.49, 4.99, 2.79, 3.99], days_ago: 6),
    pack(10, :lb, [6.99, none, none, 7.49]),
  ]),
  staple("Sandwich bread", :bakery, [pack(20, :oz, [1.89, 3.49, 3.99, 2.79], days_ago: 2)]),
  staple("Chicken thighs", :meat, [
    pack(1.5, :lb, [6.49, 6.99, 4.49, 5.49]),
    pack(4, :lb, [14.99, none, none, 12.49], days_ago: 9),
  ]),
  staple("Butter", :dairy, [
    pack(1, :lb, [3.69, 5.49, 5.29, 4.49], days_ago: 12),
    pack(8, :oz, [none, 2.99, 2.89, 2.69], days_ago: 3),
  ]),
  staple("Large eggs", :dairy, [
    pack(12, :count, [2.59, 3.99, 4.29, 3.19]),
    pack(6, :count, [none, 2.29, 2.39, 1.89], days_ago: 5),
    pack(18, :count, [3.79, none, none, 4.59], days_ago: 38),
  ]),
  staple("Whole milk", :dairy, [
    pack(1, :gallon, [2.99, 4.59, 4.99, 3.79]),
    pack(0.5, :gallon, [1.89, 2.69, 2.99, 2.29], days_ago: 7),
  ]),
  staple("Olive oil", :pantry, [
    pack(500, :ml, [5.99, 8.99, 8.49, 7.49], days_ago: 15),
    pack(1, :liter, [10.99, none, 14.99, 13.99], days_ago: 8),
  ]),
  staple("Spaghetti", :pantry, [pack(1, :lb, [0.99, 1.99, 2.29, 1.39], days_ago: 10)]),
  staple("White rice", :pantry, [
    pack(2, :lb, [1.79, 2.99, 2.79, 2.29], days_ago: 3),
    pack(5, :lb, [3.49, 6.49, 5.99, 4.79], days_ago: 11),
  ]),
  staple("Ground coffee", :drinks, [
    pack(12, :oz, [none, 9.99, 7.49, 8.49], days_ago: 2),
    pack(24, :oz, [11.99, none, none, none], days_ago: 44),
  ]),
  staple("Frozen peas", :frozen, [pack(12, :oz, [1.09, 2.19, 2.49, 1.59], days_ago: 18)]),
  staple("Toilet paper rolls", :household, [
    pack(12, :count, [7.99, 12.99, none, 9.99], days_ago: 13),
    pack(4, :count, [none, 4.99, none, 3.99], days_ago: 13),
  ]),
]

// Made-up prices mustn't mix with real ones, so the book has to be empty.
export mutation load(_: Staff, edit db: State, edit tx: Tx) {
  if db.stores.size() > 0 or db.staples.size() > 0 {
    fail calls.invalid("Sample data can only be loaded while there are no stores or staples.")
  }

  var store_ids = List<Text>()
  for store in sample_stores {
    id = tx.new_id()
    db.stores.insert(id, store)
    store_ids.push(id)
  }

  for sample in sample_staples {
    id = tx.new_id()
    db.staples.insert(id, Staple {
      name: sample.name,
      aisle: sample.aisle,
      usual: sample.packs[0].pack,
    })

    for sample_pack in sample.packs { add_reports(edit db, edit tx, store_ids, id, sample_pack) }
  }
}

fn add_reports(edit db: State, edit tx: Tx, store_ids: [Text], staple_id: Str, sample: SamplePack) {
  for i, price in sample.prices {
    if price is none { continue }
    db.reports.insert(tx.new_id(), Report {
      store_id: store_ids[i],
      staple_id,
      pack: sample.pack,
      price,
      reporter_id: tx.user_id,
      reported_at: tx.now - 24h * (sample.days_ago + i),
    })
  }
}
