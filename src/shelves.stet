// What's on a shelf now, going by its reports. A shelf is one staple at one store, and each
// function here takes its reports oldest first.
import ../share/amounts { Amount }
import ../share/money { Price }
import ./state { Report, State }

const day = 24h

// How long a price counts.
pub const month = day * 30

// How long a price is still shown, so that neighbors can check it and bring it up to date.
pub const half_year = day * 180

// A pack that can be bought at a price from the last month.
pub data Offer { pack: Amount, price: Price }

pub fn is_fresh(reported_at: Moment, now: Moment) -> Bool { now - reported_at <= month }

// The last report of each pack size, however old it is. 16 oz and 1 lb are the same size.
pub fn latest(reports: [Report]) -> List<Report> {
  claim every found in result {
    any at in 0..reports.size { found == reports[at] and is_last_word(reports, at) }
  }

  claim every at in 0..reports.size {
    if is_last_word(reports, at) { result.has(reports[at]) }
  }

  claim result.all_distinct(report => report.pack.size())

  // This doesn't compare each pair of reports, since any number of sizes can be marked as gone.
  var last_at = Map<Size, Size>()
  for at, report in reports {
    invariant every earlier in 0..at {
      last_at.get(reports[earlier].pack.size()) is some(last)
        and earlier <= last < at
        and reports[last].pack.size() == reports[earlier].pack.size()
    }

    last_at[report.pack.size()] = at
  }

  var kept = List<Report>()
  for at, report in reports {
    invariant kept.all_distinct(found => found.pack.size())
    invariant every found in kept { last_at.get(found.pack.size()) is some(last) and last < at }

    if last_at.get(report.pack.size()) == at { kept.push(report) }
  }

  kept
}

pub fn offers(reports: [Report], now: Moment) -> List<Offer> {
  // Every offer comes from the last report of its size, which is at most 30 days old.
  claim every offer in result {
    any at in 0..reports.size { vouches_for(reports, at, offer, now) }
  }

  // And no such report is overlooked.
  claim every at in 0..reports.size {
    every offer: Offer {
      if vouches_for(reports, at, offer, now) { result.has(offer) }
    }
  }

  claim result.all_distinct(offer => offer.pack.size())

  latest(reports).filter_map(report => offer_in(report, now))
}

pub fn offers_at(db: State, store_id: Str, staple_id: Str, now: Moment) -> List<Offer> {
  claim are_on_offer(result, db, store_id, staple_id, now)

  recent = db.shelf(store_id, staple_id, since: now - month)
  proof each_size_has_a_last_word(recent)
  offers(recent, now)
}

fn offer_in(report: Report, now: Moment) -> Offer? {
  if not is_fresh(report.reported_at, now) { return none }
  Offer { pack: report.pack, price: try report.price }
}

// ## What the claims mean

spec fn is_last_word(reports: [Report], at: Int) -> Bool {
  0 <= at < reports.size and every later in at + 1..reports.size {
    reports[later].pack.size() != reports[at].pack.size()
  }
}

spec fn vouches_for(reports: [Report], at: Int, offer: Offer, now: Moment) -> Bool {
  is_last_word(reports, at)
    and reports[at].pack == offer.pack
    and reports[at].price == offer.price
    and now - reports[at].reported_at <= 720h
}

// These are the shelf's recent prices, with one for each size.
pub spec fn are_on_offer(
  found: [Offer],
  db: State,
  store_id: Str,
  staple_id: Str,
  now: Moment,
) -> Bool {
  found.all_distinct(offer => offer.pack.size())
    and (every offer in found { is_recent_price(db, store_id, staple_id, offer, now) })
    and every offer: Offer {
      if is_undisputed_price(db, store_id, staple_id, offer, now) { found.has(offer) }
    }
}

// A neighbor saw this pack at this price in the last 30 days, and nobody has reported its size
// there since.
pub spec fn is_recent_price(
  db: State,
  store_id: Str,
  staple_id: Str,
  offer: Offer,
  now: Moment,
) -> Bool {
  any report: Report {
    db.has_report(report)
      and report.is_of(store_id, staple_id)
      and shows(report, offer)
      and now - report.reported_at <= 720h
      and every other: Report {
        if db.has_report(other) and is_same_pack(other, report) {
          other.reported_at <= report.reported_at
        }
      }
  }
}

// Nor did anyone report otherwise at the very same moment. The one that was saved last then
// counts, but a proof can't tell which that is.
spec fn is_undisputed_price(
  db: State,
  store_id: Str,
  staple_id: Str,
  offer: Offer,
  now: Moment,
) -> Bool {
  any report: Report {
    db.has_report(report)
      and report.is_of(store_id, staple_id)
      and shows(report, offer)
      and now - report.reported_at <= 720h
      and every other: Report {
        if db.has_report(other) and is_same_pack(other, report) {
          other.reported_at < report.reported_at or shows(other, offer)
        }
      }
  }
}

spec fn shows(report: Report, offer: Offer) -> Bool {
  report.pack == offer.pack and report.price == offer.price
}

spec fn is_same_pack(one: Report, other: Report) -> Bool {
  one.is_of(other.store_id, other.staple_id) and one.pack.size() == other.pack.size()
}

proof fn each_size_has_a_last_word(reports: [Report]) {
  claim every report in reports {
    any at in 0..reports.size {
      is_last_word(reports, at) and reports[at].pack.size() == report.pack.size()
    }
  } by {
    prove reports.find_last_where(it => it.pack.size() == report.pack.size()) is some(at)
      and is_last_word(reports, at)
  }
}
