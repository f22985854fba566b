// The prices that neighbors have reported, arranged for the screens that show them.
import server/backend { Now, User }
import ../share/amounts { Amount }
import ../share/money { Price, UnitPrice }
import ./account
import ./shelves
import ./staples { Staple }
import ./state { State }
import ./stores { Store }

// The latest price of one pack. One that isn't fresh is shown, but counts toward nothing.
pub data PriceTag {
  pack: Amount,
  price: Price,
  unit_price: UnitPrice,
  reporter: Text,
  reported_at: Moment,
  is_fresh: Bool,
}

// One staple at one store, with its smallest pack first.
pub data Shelf { store: Store, staple: Staple, tags: List<PriceTag> }

fn Shelf.new(db: State, store: Store, staple: Staple, now: Moment) -> Shelf {
  reports = shelves.latest(db.shelf(store.id, staple.id, since: now - shelves.half_year))
  tags = reports.sorted_by(report => report.pack.size()).filter_map(report => {
    price = try report.price
    some(PriceTag {
      pack: report.pack,
      price,
      unit_price: money.unit_price(price, report.pack, staple.details.usual.unit),
      reporter: account.name_of(db, report.reporter_id),
      reported_at: report.reported_at,
      is_fresh: shelves.is_fresh(report.reported_at, now),
    })
  })

  Shelf { store, staple, tags }
}

// `priced` is how many of the staples have a price from the last month at this store.
pub data Coverage { store: Store, priced: Size, staple_count: Size }

export query coverage(_: User, db: State, now: Now) -> List<Coverage> {
  followed = staples.active(db)
  stores.active(db).map(store => Coverage {
    store,
    priced: followed.count(
      staple => not shelves.offers_at(db, store.id, staple.id, now).is_empty()
    ),
    staple_count: followed.size,
  })
}

pub data StoreShelves { store: Store, shelves: List<Shelf> }

export query at_store(_: User, db: State, now: Now, store_id: Text) -> StoreShelves {
  store = stores.find(db, store_id)
  store.check_active()
  StoreShelves { store, shelves: staples.active(db).map(staple => Shelf(db, store, staple, now)) }
}

pub data StapleShelves { staple: Staple, shelves: List<Shelf> }

export query of_staple(_: User, db: State, now: Now, staple_id: Text) -> StapleShelves {
  staple = staples.find(db, staple_id)
  staple.check_active()
  StapleShelves { staple, shelves: stores.active(db).map(store => Shelf(db, store, staple, now)) }
}

// `lowest` has each store's lowest unit price from the last month, in the order of the stores.
pub data UnitPrices { staple: Staple, lowest: List<UnitPrice?> }
pub data Overview { stores: List<Store>, rows: List<UnitPrices> }

export query overview(_: User, db: State, now: Now) -> Overview {
  compared = stores.active(db)
  rows = staples.active(db).map(staple => UnitPrices {
    staple,
    lowest: compared.map(store => lowest_unit_price(db, store, staple, now)),
  })

  Overview { stores: compared, rows }
}

fn lowest_unit_price(db: State, store: Store, staple: Staple, now: Moment) -> UnitPrice? {
  offers = shelves.offers_at(db, store.id, staple.id, now)
  offers.map(offer => money.unit_price(offer.price, offer.pack, staple.details.usual.unit)).min()
}
